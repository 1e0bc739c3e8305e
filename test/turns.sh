#!/bin/sh
# Checks that the forecast with the latest time of issue has the last word.
. "$(dirname "$0")/helpers.sh"

# Prints the forecast $2, with the time of day $1 as its time of issue.
issued() { echo "issued 2000-01-01T$1Z"; cat "$2"; }

pipe_in() { issued "$1" "$2" | timeout 60 "$PROGRAM" - signs; }

check_time_is_remembered_without_room() {
  pipe_in 05:00 calm > report
  issued 07:00 storm | update_without_room -
  expect_text report 'exit 1'

  pipe_in 06:00 calm > report || echo "exit $?" >> report
  expect_text report 'not published: the signs follow a forecast issued 2000-01-01T07:00Z'
  expect_text report 'exit 5'
  expect_text $first 'CAUSEWAY CLOSED'

  # This is how README.md says to make the folder forget.
  rm -r signs/.issued
  update calm
  expect_text $first 'Set out 10:00 to 11:59'
}

# The kernel may give the lock to either. The older has no surge on either day, since it withdraws
# what it makes unsafe even when it's out of turn.
check_newer_of_two_waiting_runs_has_the_last_word() {
  update calm
  forecast 0 0 > still
  for hour in 10 11 12 13 14 15 16 17; do
    hold_lock
    in_background pipe_in $hour:00 still > /dev/null
    in_background pipe_in $hour:00:01 storm > report
    sleep 0.2
    release_lock
    wait
    expect_text report 'acknowledged'
    expect_text $first 'Set out 10:00 to 10:59'
  done
}

run_checks "$@"
