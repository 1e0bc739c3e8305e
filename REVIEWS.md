# Reviews

## 2027-01-09, of 0e93c3d
One bug was found, and it needs the signs' folder to be replaced. The cases below use these forecasts:

    forecast() {
      printf 'walkers minutes 60 limit 1.8\nvehicles minutes 15 limit 2.1\n'
      for d in 09 10; do for h in 09 10 11 12; do echo "tide 2027-01-${d}T$h:00Z $1"; done; done
      echo end
    }
    forecast 1 > calm; forecast 3 > storm

### Bug: a storm is acknowledged with unsafe times up, if the folder was replaced while it waited
**Input.** Someone takes the folder's lock, so that no update is running, and moves the signs to a
copy, as they might when the disk is full. A storm's forecast arrives meanwhile, and waits its turn.

    mkdir signs; tmp/main calm signs
    exec 9< signs; flock 9
    tmp/main storm signs 9<&- & sleep 1
    cp -a signs new; mv signs old; mv new signs
    exec 9<&-; wait $!; echo "exit $?"
    cat signs/2027-01-09-walkers.txt

**The right answer** is that the table no longer offers a time, or else that the run isn't
acknowledged. SPEC.md acknowledges an update "only when no published window exceeds the newly
calculated safe ones". README.md assumes that nothing changes the folder *during* an update, but
this change was made under the lock, before the update began.

**What it did.** It reported four tables as `withdrew` and `published`, printed `acknowledged: no
unsafe times are published`, and exited with 0. The table in signs/ still said `Set out 09:00 to
10:59`, with the water 1.2 m over the limit. Only old/ had changed. The same happens if `signs` is a
link that's pointed at the copy. If the old folder is deleted instead, the exit code is rightly 3.

### For the owner to decide
Each of these was seen, and may be deliberate. The first five can leave unsafe times on a sign.
1. **Should a reader be able to hold up a storm?** A shared lock on the folder, as from `flock -s`,
   needs only read access. While one was held, `storm` waited in silence and the calm tables stayed up.
2. **Should a storm's forecast that's out of turn leave some trace?** After `calm` with a time of
   issue, `storm` with none closed the signs and exited with 5. Running the same `calm` again, as a
   timer would, reopened them and exited with 0.
3. **Should heights that skip a high water be noticed?** Hourly heights of 1.38, 1.79, 1.79 and 1.38
   fit a tide that peaks at 1.84. With a limit of 1.8, walkers were offered the whole of that peak.
   README.md asks for every high water, but a plain hourly list doesn't have them.
4. **Should a surge be `unused` if it falls in a gap between tide heights?** One for 21:00 to 23:00 on
   the 9th, in place of 09:00 to 11:00, left `calm`'s tables `unchanged`, with no warning.
5. **Should a storm's forecast with a harmless slip still withdraw?** One stray byte after `end` had
   it refused, with exit code 2 and the calm tables up.
6. **Should a sign reopen if the publisher may edit the folder, but not the table?** With files of
   mode 644 that another user owns, or tables of mode 444 since before the last update, `storm` closed
   every sign. Each later run then said `closed … access is denied`, and exited with 1. For that code
   README.md says to run it again when there's room, which doesn't help. Deleting the tables did.
7. **Should one unsafe minute tomorrow close today's sign?** With writes refused, a surge in the first
   minute of the 10th's window closed the 9th too. This is NOTES.md's first open question.
8. **Should a late, older forecast close days that it doesn't reach?** One for the 9th alone, with the
   same calm heights, was out of turn, and closed both days of the newer one until that was run again.
9. **Is a `Do not cross.` table ever `kept`?** It was when it was already right, its notice was lost
   and writes were refused. The ticket says `closed`. This is NOTES.md's second open question.
10. **Should the line about tomorrow follow on a day that's been dropped?** A `Do not cross.` table
    for the 9th still gave `10:00 to 10:59`, after a forecast for the 10th alone opened it at 09:00.

### What else was tried, with nothing found
- 1,791 runs of up to four forecasts, over 597 zones, against a new model in Python. They had clock
  changes, gaps, ties with the limit, changes of zone and refused writes. Ten differed, in Moldova,
  Western Sahara and Canada. That looks like Python's older clock rules (2025b, against 2026f), but
  there was no second copy of 2026f to confirm it.
- 2,574 runs with a disk error, a lack of space, an interruption or a fatal signal at each file system
  call in turn. None was acknowledged with an unsafe table up or tore a file, no single fault cost a
  safe table, and the next run always put the tables right. Lasting errors can leave a hidden
  temporary file behind. No disk was really filled, and no power was cut.
- A forecast and a table cut at every byte, or given twice. Odd numbers, times, zones, encodings and
  line ends, and the years 0 and 9999. The report piped back in, and closed standard streams.
- Links to the forecast and the folder, and a forecast that's replaced during the wait. Dangling and
  hard links, names that resemble a table's or aren't UTF-8, one folder inside another, unreadable
  files, a read-only folder and few file descriptors.
- Forty runs at once, beside a reader. The newest forecast had the last word.
- A year of heights and surges by the minute (38 MB) took up to 3.5 s and 107 MB. Ten years by the
  hour took 21 s to publish.

## 2027-01-09, of 3e22f05
A second review of the same code, which looked where the first didn't. **It found no new bug.** The
one above is still there. The cases below use `calm` and `storm` from above.

### For the owner to decide
Each of these was seen, and none breaks a stated rule. All but the last can leave unsafe times in
front of a walker.

11. **Should a closure look newer than the table that it replaces?** A notice keeps the date on which
    it was prepared, so a withdrawal moves the file's modification time *back*. A sign that only
    takes a newer file then keeps the unsafe table, and README.md doesn't warn of that.

        mkdir signs; tmp/main calm signs; cp signs/2027-01-09-walkers.txt shown
        (ulimit -f 0; tmp/main storm signs) | cat    # acknowledged, with every sign closed
        cp -u signs/2027-01-09-walkers.txt shown; cat shown    # Set out 09:00 to 10:59

    Python's `http.server` likewise answered `304 Not Modified` to a sign that had the calm table.
    It only shows when no new table follows the closure, as on a full disk or out of turn, so a
    trial on a healthy disk would pass.
12. **Is a minute fine enough for a time of issue?** `calm` and then `storm` were piped in a second
    apart while the folder was busy, each stamped by README.md's `date -u +'issued %FT%RZ'`. Both
    exited with 0, and in seven tries of ten the sign ended up with the calm times. That's the fault
    that times of issue were added to mend. Equal times have no order, as asked, but seconds are
    refused, so a correction within the minute has to be stamped with a later minute by hand.
13. **Should a forgotten `zone` line always be noticed?** Twice, signs in British summer time went
    back to UTC with exit code 0 and no `rezoned` line, and so gave their times an hour early.
    - The new forecast began on the day after the old one ended, as a weekly one would.
    - It lacked `issued` too, so it closed the signs and exited with 5. Once that line was added, as
      README.md says to do, there was no table left to compare the zone with.
14. **Should impossible heights be refused?** With `-99`, a common mark for a missing reading, in
    place of `storm`'s heights from 09:00 to 11:00 on the 9th, walkers were offered `09:00 to 09:59`.
    With `limit 180`, as in centimetres, they were offered `09:00 to 10:59`. Both exited with 0.
15. **Should a storm ever wait in silence?** Besides question 1, these kept the calm tables up:
    - `flock signs tmp/main storm signs`, a usual way to keep a timer's runs apart, waited for its
      own parent until it was killed. README.md doesn't say that the lock is an flock on that folder.
    - A year's forecast that was being published, with each sync slowed by 20 ms, held one up for 61 s.
    - A write lease on one table or notice, as a file server may take, held one up for 45 s when its
      holder didn't answer.
    - A pipe that stayed open after the `end` line held one up until it closed.
    - With `fchmod` refused, a run printed `A saved file has fewer permissions…` while it had the
      lock. Its standard error wasn't being read, so the storm behind it waited too.
16. **Should exit code 4 hide 1 and 5?** With `>> log 2>&1` and writes refused, the log stayed empty.
    The code was 4 both for a forecast whose writes failed and for a storm's that was out of turn. So
    nothing said that the storm wasn't remembered, and that a calm forecast could undo it.
17. **Should a withdrawal undo a `chmod`?** Tables were opened up from mode 600 to 644, and their
    notices weren't. After `storm`, the new tables were 600 again, with exit code 0, so a sign that's
    another user would show closed. NOTES.md and README.md both name this gap.

### What else was tried, with nothing found
- The first review's ten differences in clock rules, over 2025 to 2027. Node's rules (2026a) agree
  with the program on Moldova. Morocco and Western Sahara differ from both Node and Python from
  2026-09-21, and Vancouver, Edmonton, Inuvik and Winnipeg from 2026-11-01. That fits changes made
  after 2026a, but **it's still unconfirmed.** Canada's 19 other zones agree with both.
- 480 runs with writes cut short at each size from 0 to 159 bytes. Every file, table's line in the
  report and exit code was right, and the next run put the tables right.
- Other kernels and file systems, imitated by refusing a call for a whole run: no `openat2`, `statx`,
  locks, attributes, `fchmod`, syncs or renames. Each worked, or said that it had failed.
- Files and folders that are immutable or append-only, ACLs and default ACLs, tables that a sign has
  locked, and closures and notices that are all hard links to one file.
- Several names, stray names and a far future time in `.issued`. The last closes the signs, with exit
  code 5, until the folder is made to forget.
- Empty, dashed and non-UTF-8 arguments, `..` after a link, a deleted working folder and an empty
  environment. Standard input as a socket, a terminal, a non-blocking pipe or a half-read file.
- 38 ways to write a time, such as week dates, `24:00`, `09.30` and leap seconds.
- A century of old closures (0.3 s), a year in a local zone, also in 9997 (under 1 s), and a year
  with a crossing that's longer than the forecast (up to 6 s).

As before, no disk was really filled, and no power was cut.
