#!/bin/sh
# Checks what a run does after waiting for the folder, and that stalled output holds none up.
. "$(dirname "$0")/helpers.sh"

check_forecast_is_read_when_its_turn_comes() {
  update calm
  cp calm latest
  hold_lock
  in_background update latest
  sleep 1
  mv storm latest
  release_lock
  wait $!
  expect_text $first 'Set out 10:00 to 10:59'
}

check_folder_swapped_during_the_wait_is_updated() {
  update calm
  hold_lock
  in_background update storm
  sleep 1
  cp -a signs copy
  mv signs old
  mv copy signs
  release_lock
  wait $!
  expect_text $first 'Set out 10:00 to 10:59'
}

check_link_repointed_during_the_wait_is_followed() {
  update calm
  ln -s signs link
  hold_lock
  in_background update storm link
  sleep 1
  cp -a signs copy
  ln -sfn copy link
  release_lock
  wait $!
  expect_text link/2999-03-01-walkers.txt 'Set out 10:00 to 10:59'
}

check_stalled_report_does_not_hold_up_the_next_update() {
  update storm
  stall_pipe
  in_background timeout 60 "$PROGRAM" calm signs > stalled
  timeout 60 sh -c "until grep -q 'Set out 10:00 to 11:59' $first; do sleep 0.1; done"

  # This gives up sooner than the stalled run, whose end would release any lock that it still had.
  timeout 30 "$PROGRAM" storm signs > report
  expect_text $first 'Set out 10:00 to 10:59'
  close_pipe
  code=0
  wait $! || code=$?
  test $code = 4
}

check_stalled_log_does_not_hold_up_a_run_that_has_waited_long() {
  update calm
  stall_pipe
  hold_lock
  in_background update storm 2> stalled
  sleep 12
  release_lock
  wait $!
  expect_text report 'withdrew  2999-03-01-walkers.txt'
}

run_checks "$@"
