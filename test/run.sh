#!/bin/sh
# Runs the built program, $PROGRAM, on a real disk. It starts in an empty folder.
set -eu

# Prints a forecast in which the tide is low from 10:00 to 13:00 on two days, with a surge at noon.
forecast() {
  printf 'walkers minutes 60 limit 1.5\nvehicles minutes 15 limit 2\n'
  for day in 2999-03-01 2999-03-02; do
    for hour in 10 11 12 13; do echo "tide ${day}T$hour:00Z 1"; done
    echo "surge ${day}T12:00Z ${day}T13:00Z $1"
    shift
  done
  echo end
}

expect_text() {
  grep -qF -- "$2" "$1" || { echo "expected '$2' in $1, but got: $(cat "$1")"; exit 1; }
}

first=signs/2999-03-01-walkers.txt
second=signs/2999-03-02-walkers.txt
forecast 0 0.5 > calm
forecast 0.5 0 > storm
mkdir signs
"$PROGRAM" calm signs > report
expect_text report 'acknowledged: no unsafe times are published'
expect_text $first 'Set out 10:00 to 11:59'

"$PROGRAM" - signs < storm > report
expect_text report 'withdrew  2999-03-01-walkers.txt'
expect_text $first 'Set out 10:00 to 10:59'

# When the kernel refuses every write, the notice that goes up is the very file made earlier. The
# first day's own window is still safe, but its line about the second isn't.
expect_text $first "Tomorrow's first window is 10:00 to 11:59."
notice=$(stat -c %i signs/.2999-03-02-walkers.notice)
(ulimit -f 0; "$PROGRAM" calm signs || echo "exit $?") | cat > report
expect_text report 'exit 1'
expect_text report 'closed    2999-03-01-walkers.txt shows its closure notice'
expect_text report 'closed    2999-03-02-walkers.txt shows its closure notice'
expect_text $first 'CAUSEWAY CLOSED'
expect_text $second 'CAUSEWAY CLOSED'
test "$(stat -c %i $second)" = "$notice"

# A sign that only fetches newer files gets a closure.
"$PROGRAM" calm signs > report
cp $first fetched
(ulimit -f 0; "$PROGRAM" storm signs || true) | cat > report
cp -u $first fetched
expect_text fetched 'CAUSEWAY CLOSED'

# A table that's still safe stays up.
"$PROGRAM" calm signs > report
(ulimit -f 0; "$PROGRAM" storm signs || echo "exit $?") | cat > report
expect_text report 'exit 1'
expect_text report 'kept      2999-03-02-walkers.txt shows an older table that is still safe'
expect_text $second 'Set out 10:00 to 10:59'

# A report that can't be written has its own exit code, and doesn't stop the update.
"$PROGRAM" calm signs > /dev/full 2> errors || echo "exit $?" >> errors
expect_text errors 'exit 4'
expect_text errors 'published 2999-03-01-walkers.txt'
expect_text $first 'Set out 10:00 to 11:59'

# A link or a pipe in a table's place is replaced, and is neither followed nor waited on.
cp $first elsewhere
ln -sf ../elsewhere $first
rm $second
mkfifo $second
timeout 60 "$PROGRAM" storm signs > report
test ! -L $first
expect_text $first 'Set out 10:00 to 10:59'
expect_text $second 'Set out 10:00 to 11:59'
expect_text elsewhere 'Set out 10:00 to 11:59'

# So is one in a notice's place.
ln -sf ../elsewhere signs/.2999-03-01-walkers.notice
rm signs/.2999-03-02-walkers.notice
mkfifo signs/.2999-03-02-walkers.notice
timeout 60 "$PROGRAM" storm signs > report
expect_text signs/.2999-03-01-walkers.notice 'CAUSEWAY CLOSED'
test -f signs/.2999-03-02-walkers.notice
expect_text elsewhere 'Set out 10:00 to 11:59'

# A table or a notice that's too large for memory doesn't keep the next unsafe table up.
truncate -s 1T $first signs/.2999-03-01-walkers.notice
timeout 60 "$PROGRAM" calm signs > report
expect_text report 'removed   2999-03-01-walkers.txt'
expect_text report 'withdrew  2999-03-02-walkers.txt'
expect_text $first 'Set out 10:00 to 11:59'

# A run that has to wait for the folder publishes the forecast as it is when its turn comes.
cp calm latest
exec 9< signs
flock 9
timeout 60 "$PROGRAM" latest signs > report 9<&- &
sleep 1
cp storm next
mv next latest
exec 9<&-
wait $!
expect_text $first 'Set out 10:00 to 10:59'

# It updates the folder that has the name by then, whether that was swapped or a link was repointed.
ln -s signs link
for name in signs link; do
  "$PROGRAM" calm signs > report
  exec 9< signs
  flock 9
  timeout 60 "$PROGRAM" storm $name > report 9<&- &
  sleep 1
  cp -a signs copy
  if [ $name = link ]; then ln -sfn copy link; else mv signs old; mv copy signs; fi
  exec 9<&-
  wait $!
  expect_text $name/2999-03-01-walkers.txt 'Set out 10:00 to 10:59'
done

# A run whose report isn't being read doesn't hold up the next update.
mkfifo stalled
exec 8<> stalled
dd if=/dev/zero of=stalled bs=4096 count=1000 oflag=nonblock 2> /dev/null || true
timeout 60 "$PROGRAM" calm signs > stalled 8<&- &
timeout 60 sh -c "until grep -q 11:59 $first; do sleep 0.1; done"
timeout 30 "$PROGRAM" storm signs > report
expect_text $first 'Set out 10:00 to 10:59'
exec 8<&-
code=0
wait $! || code=$?
test $code = 4

# Nor does a log that isn't being read hold up a run that has waited long for its turn.
"$PROGRAM" calm signs > report
exec 8<> stalled
dd if=/dev/zero of=stalled bs=4096 count=1000 oflag=nonblock 2> /dev/null || true
exec 9< signs
flock 9
timeout 40 "$PROGRAM" storm signs > report 2> stalled 8<&- 9<&- &
sleep 12
exec 9<&-
wait $! || echo "exit $?" >> report
expect_text report 'withdrew  2999-03-01-walkers.txt'

# When the kernel refuses every write, a storm's time of issue still shuts out an older forecast.
issued() { echo "issued 2000-01-01T$1Z"; cat "$2"; }
issued 05:00 calm | "$PROGRAM" - signs > report
(ulimit -f 0; issued 07:00 storm | "$PROGRAM" - signs || echo "exit $?") | cat > report
expect_text report 'exit 1'
issued 06:00 calm | "$PROGRAM" - signs > report || echo "exit $?" >> report
expect_text report 'not published: the signs follow a forecast issued 2000-01-01T07:00Z'
expect_text report 'exit 5'
expect_text $first 'CAUSEWAY CLOSED'

# The folder can be made to forget, as README.md says.
rm -r signs/.issued
"$PROGRAM" calm signs > report
expect_text $first 'Set out 10:00 to 11:59'

# However the kernel orders the runs that wait, the newest forecast has the last word. The older one
# has no surge on either day, since it withdraws what it makes unsafe even when it's out of turn.
forecast 0 0 > still
for hour in 10 11 12 13 14 15 16 17; do
  exec 9< signs
  flock 9
  (exec 9<&-; issued $hour:00 still | timeout 60 "$PROGRAM" - signs > /dev/null) &
  (exec 9<&-; issued $hour:00:01 storm | timeout 60 "$PROGRAM" - signs > report) &
  sleep 0.2
  exec 9<&-
  wait
  expect_text report 'acknowledged'
  expect_text $first 'Set out 10:00 to 10:59'
done

# Once a closure is dated, later updates leave it alone. A run that's held up at the wrong moment may
# leave one to be dated again, so this allows for that once.
close_all() { { echo "issued 2000-01-02T00:00Z"; head -n 2 calm; echo end; } | "$PROGRAM" - signs; }
close_all > report
close_all > report
dated=$(stat -c %y $first)
close_all > report
test "$(stat -c %y $first)" = "$dated"
