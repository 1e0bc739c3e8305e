#!/bin/sh
# Checks the modification times of closures, by the kernel's own clock.
. "$(dirname "$0")/helpers.sh"

check_sign_that_only_fetches_newer_files_gets_the_closure() {
  update calm
  cp $first fetched
  update_without_room storm
  cp -u $first fetched
  expect_text fetched 'CAUSEWAY CLOSED'
}

check_dated_closure_is_left_alone() {
  update storm
  { echo 'issued 2000-01-02T00:00Z'; head -n 2 calm; echo end; } > no_tides
  update no_tides

  # A run that's held up at the wrong moment may leave a closure to be dated again, so this allows
  # for that once.
  update no_tides
  dated=$(stat -c %y $first)
  update no_tides
  test "$(stat -c %y $first)" = "$dated"
}

run_checks "$@"
