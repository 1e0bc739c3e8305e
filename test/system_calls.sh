#!/bin/sh
# Has strace fail the program's writes, or its setting of times. Checks the order of its calls, what
# it reports and leaves behind, and that the next update puts the times right.
. "$(dirname "$0")/helpers.sh"

if ! strace -o /dev/null true 2> /dev/null; then
  echo "strace isn't available" > "${SKIP_FILE:-/dev/stderr}"
  exit 0
fi

# Puts up two days' tables, and then runs `rough`, which makes both of the walkers' unsafe. Its
# writes fail for lack of space, and any arguments go to strace too. The calls go to `trace`.
trace_withdrawal() {
  forecast 0 0 | update -
  forecast 0.5 0.5 > rough
  sleep 0.1
  touch before
  code=0
  strace -o trace -e inject=pwrite64:error=ENOSPC "$@" "$PROGRAM" rough signs > report || code=$?
  test $code = 1
}

# Both renames and their sync come before anything is created, written, dated or removed.
check_withdrawal_comes_before_any_other_change() {
  trace_withdrawal
  changes='rename|unlink|link|mkdir|f?truncate|fallocate|fsync|utimens|p?write'
  grep -E "^($changes|open.*O_(CREAT|WRONLY|RDWR))" trace | head -n 3 |
    sed -E 's/\(.*"(.*)", .*"(.*)".*/ \1 \2/; s/\(.*//; s/^renameat2?/rename/' > calls
  diff - calls <<END
rename .2999-03-01-walkers.notice 2999-03-01-walkers.txt
rename .2999-03-02-walkers.notice 2999-03-02-walkers.txt
fsync
END
}

check_failed_writes_are_reported_and_leave_nothing_behind() {
  trace_withdrawal
  test "$(grep -c '^closed .*the disk is full$' report)" = 2
  test -z "$(ls -A signs | grep -vE '\.(txt|notice)$')"
}

check_undated_closures_stay_up_and_the_next_update_dates_them() {
  trace_withdrawal -e inject=utimensat:error=EIO
  test "$(cut -d ' ' -f 1 report | paste -s -d ' ')" = \
    'withdrew withdrew undated undated closed unchanged closed unchanged acknowledged:'
  grep -q '^undated   2999-03-01-walkers.txt' report
  grep -q 'but 4 writes failed$' report

  update_without_room rough
  grep -q 'but 2 writes failed$' report
  expect_text $first 'CAUSEWAY CLOSED'
  test $first -nt before
}

run_checks "$@"
