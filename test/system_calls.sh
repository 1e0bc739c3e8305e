#!/bin/sh
# Checks the order of the built program's system calls, while the kernel says that the disk is full.
set -eu

if ! strace -o /dev/null true 2> /dev/null; then
  echo "strace isn't available" > "$SKIP_FILE"
  exit 0
fi

# Prints a forecast for two days, in which the walkers' crossing takes $1 minutes.
forecast() {
  printf 'walkers minutes %s limit 2\nvehicles minutes 15 limit 2\n' "$1"
  for day in 01 02; do
    for hour in 10 11 12; do echo "tide 2999-03-${day}T$hour:00Z 1"; done
  done
  echo end
}

mkdir signs
forecast 60 | "$PROGRAM" - signs > /dev/null
forecast 90 > slower
code=0
strace -o trace -e inject=pwrite64:error=ENOSPC "$PROGRAM" slower signs > report || code=$?
test $code = 1
test "$(grep -c '^closed .*the disk is full$' report)" = 2

# Both renames and their sync come before anything is created, written, dated or removed.
changes='rename|unlink|link|mkdir|f?truncate|fallocate|fsync|utimens|p?write|open.*O_(CREAT|WRONLY|RDWR)'
grep -E "^($changes)" trace |
  head -n 3 | sed -E 's/\(.*"(.*)", .*"(.*)".*/ \1 \2/; s/\(.*//; s/^renameat2?/rename/' > calls
diff - calls <<END
rename .2999-03-01-walkers.notice 2999-03-01-walkers.txt
rename .2999-03-02-walkers.notice 2999-03-02-walkers.txt
fsync
END

# The writes that failed have left nothing behind.
test -z "$(ls -A signs | grep -vE '\.(txt|notice)$')"

# If no time can be set, the closures stay up, and the next update dates them.
forecast 60 | "$PROGRAM" - signs > /dev/null
sleep 0.1
touch before
code=0
strace -o trace -e inject=utimensat:error=EIO -e inject=pwrite64:error=ENOSPC \
  "$PROGRAM" slower signs > report || code=$?
test $code = 1
test "$(cut -d ' ' -f 1 report | paste -s -d ' ')" = \
  'withdrew withdrew undated undated closed unchanged closed unchanged acknowledged:'
grep -q '^undated   2999-03-01-walkers.txt' report
grep -q 'but 4 writes failed$' report
(ulimit -f 0; "$PROGRAM" slower signs || true) | grep -q 'but 2 writes failed$'
grep -q 'CAUSEWAY CLOSED' signs/2999-03-01-walkers.txt
test signs/2999-03-01-walkers.txt -nt before
