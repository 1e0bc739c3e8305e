#!/bin/sh
# Publishes and withdraws tables, whatever has taken their place in the folder.
. "$(dirname "$0")/helpers.sh"

check_storm_withdraws_and_publishes() {
  update calm
  expect_text report 'acknowledged: no unsafe times are published'
  expect_text $first 'Set out 10:00 to 11:59'

  update - < storm
  expect_text report 'withdrew  2999-03-01-walkers.txt'
  expect_text $first 'Set out 10:00 to 10:59'
}

# They're neither followed nor waited on.
check_link_and_pipe_in_place_of_tables_are_replaced() {
  update calm
  cp $first elsewhere
  ln -sf ../elsewhere $first
  rm $second
  mkfifo $second

  update storm
  test ! -L $first
  expect_text $first 'Set out 10:00 to 10:59'
  expect_text $second 'Set out 10:00 to 11:59'
  expect_text elsewhere 'Set out 10:00 to 11:59'
}

check_link_and_pipe_in_place_of_notices_are_replaced() {
  update calm
  cp $first elsewhere
  update storm
  ln -sf ../elsewhere $first_notice
  rm $second_notice
  mkfifo $second_notice

  update storm
  expect_text $first_notice 'CAUSEWAY CLOSED'
  test -f $second_notice
  expect_text elsewhere 'Set out 10:00 to 11:59'
}

# Neither would fit in memory.
check_huge_table_and_notice_keep_no_unsafe_table_up() {
  update storm
  truncate -s 1T $first $first_notice

  update calm
  expect_text report 'removed   2999-03-01-walkers.txt'
  expect_text report 'withdrew  2999-03-02-walkers.txt'
  expect_text $first 'Set out 10:00 to 11:59'
}

run_checks "$@"
