#!/bin/sh
# Updates the signs while the kernel refuses to write the tables, or the report.
. "$(dirname "$0")/helpers.sh"

# The first day's own window is still safe, but its line about the second isn't.
check_closure_is_the_very_file_made_earlier() {
  update storm
  expect_text $first "Tomorrow's first window is 10:00 to 11:59."
  notice=$(stat -c %i $second_notice)

  update_without_room calm
  expect_text report 'exit 1'
  expect_text report 'closed    2999-03-01-walkers.txt shows its closure notice'
  expect_text report 'closed    2999-03-02-walkers.txt shows its closure notice'
  expect_text $first 'CAUSEWAY CLOSED'
  expect_text $second 'CAUSEWAY CLOSED'
  test "$(stat -c %i $second)" = "$notice"

  # The signs reopen once there's room.
  update calm
}

check_safe_table_stays_up() {
  update calm
  update_without_room storm
  expect_text report 'exit 1'
  expect_text report 'kept      2999-03-02-walkers.txt shows an older table that is still safe'
  expect_text $second 'Set out 10:00 to 10:59'
}

check_refused_report_does_not_stop_the_update() {
  update calm
  update_without_room storm

  "$PROGRAM" calm signs > /dev/full 2> errors || echo "exit $?" >> errors
  expect_text errors 'exit 4'
  expect_text errors 'published 2999-03-01-walkers.txt'
  expect_text $first 'Set out 10:00 to 11:59'
}

run_checks "$@"
