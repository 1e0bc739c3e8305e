#!/bin/sh
# Runs the built program, $PROGRAM, on a real disk. It starts in an empty folder.
set -eu

# Prints a forecast in which the tide is low from 10:00 to 13:00 on two days, with a surge at noon.
forecast() {
  printf 'walkers minutes 60 limit 1.5\nvehicles minutes 15 limit 2\n'
  for day in 2999-03-01 2999-03-02; do
    for hour in 10 11 12 13; do echo "tide ${day}T$hour:00Z 1"; done
    echo "surge ${day}T12:00Z ${day}T13:00Z $1"
    shift
  done
  echo end
}

expect_text() {
  grep -qF -- "$2" "$1" || { echo "expected '$2' in $1, but got: $(cat "$1")"; exit 1; }
}

forecast 0 0.5 > calm
forecast 0.5 0 > storm
mkdir signs
"$PROGRAM" calm signs > report
expect_text report 'acknowledged: no unsafe times are published'
expect_text signs/2999-03-01-walkers.txt 'Set out 10:00 to 11:59'

"$PROGRAM" - signs < storm > report
expect_text report 'withdrew  2999-03-01-walkers.txt'
expect_text signs/2999-03-01-walkers.txt 'Set out 10:00 to 10:59'
