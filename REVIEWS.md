# Reviews

## 2027-01-09, of 0e93c3d
One bug was found, and it needs the signs' folder to be replaced. The cases below use these forecasts:

    forecast() {
      printf 'walkers minutes 60 limit 1.8\nvehicles minutes 15 limit 2.1\n'
      for d in 09 10; do for h in 09 10 11 12; do echo "tide 2027-01-${d}T$h:00Z $1"; done; done
      echo end
    }
    forecast 1 > calm; forecast 3 > storm

### Bug: a storm is acknowledged with unsafe times up, if the folder was replaced while it waited
**Input.** Someone takes the folder's lock, so that no update is running, and moves the signs to a
copy, as they might when the disk is full. A storm's forecast arrives meanwhile, and waits its turn.

    mkdir signs; tmp/main calm signs
    exec 9< signs; flock 9
    tmp/main storm signs 9<&- & sleep 1
    cp -a signs new; mv signs old; mv new signs
    exec 9<&-; wait $!; echo "exit $?"
    cat signs/2027-01-09-walkers.txt

**The right answer** is that the table no longer offers a time, or else that the run isn't
acknowledged. SPEC.md acknowledges an update "only when no published window exceeds the newly
calculated safe ones". README.md assumes that nothing changes the folder *during* an update, but
this change was made under the lock, before the update began.

**What it did.** It reported four tables as `withdrew` and `published`, printed `acknowledged: no
unsafe times are published`, and exited with 0. The table in signs/ still said `Set out 09:00 to
10:59`, with the water 1.2 m over the limit. Only old/ had changed. The same happens if `signs` is a
link that's pointed at the copy. If the old folder is deleted instead, the exit code is rightly 3.

### For the owner to decide
Each of these was seen, and may be deliberate. The first five can leave unsafe times on a sign.
1. **Should a reader be able to hold up a storm?** A shared lock on the folder, as from `flock -s`,
   needs only read access. While one was held, `storm` waited in silence and the calm tables stayed up.
2. **Should a storm's forecast that's out of turn leave some trace?** After `calm` with a time of
   issue, `storm` with none closed the signs and exited with 5. Running the same `calm` again, as a
   timer would, reopened them and exited with 0.
3. **Should heights that skip a high water be noticed?** Hourly heights of 1.38, 1.79, 1.79 and 1.38
   fit a tide that peaks at 1.84. With a limit of 1.8, walkers were offered the whole of that peak.
   README.md asks for every high water, but a plain hourly list doesn't have them.
4. **Should a surge be `unused` if it falls in a gap between tide heights?** One for 21:00 to 23:00 on
   the 9th, in place of 09:00 to 11:00, left `calm`'s tables `unchanged`, with no warning.
5. **Should a storm's forecast with a harmless slip still withdraw?** One stray byte after `end` had
   it refused, with exit code 2 and the calm tables up.
6. **Should a sign reopen if the publisher may edit the folder, but not the table?** With files of
   mode 644 that another user owns, or tables of mode 444 since before the last update, `storm` closed
   every sign. Each later run then said `closed … access is denied`, and exited with 1. For that code
   README.md says to run it again when there's room, which doesn't help. Deleting the tables did.
7. **Should one unsafe minute tomorrow close today's sign?** With writes refused, a surge in the first
   minute of the 10th's window closed the 9th too. This is NOTES.md's first open question.
8. **Should a late, older forecast close days that it doesn't reach?** One for the 9th alone, with the
   same calm heights, was out of turn, and closed both days of the newer one until that was run again.
9. **Is a `Do not cross.` table ever `kept`?** It was when it was already right, its notice was lost
   and writes were refused. The ticket says `closed`. This is NOTES.md's second open question.
10. **Should the line about tomorrow follow on a day that's been dropped?** A `Do not cross.` table
    for the 9th still gave `10:00 to 10:59`, after a forecast for the 10th alone opened it at 09:00.

### What else was tried, with nothing found
- 1,791 runs of up to four forecasts, over 597 zones, against a new model in Python. They had clock
  changes, gaps, ties with the limit, changes of zone and refused writes. Ten differed, in Moldova,
  Western Sahara and Canada. That looks like Python's older clock rules (2025b, against 2026f), but
  there was no second copy of 2026f to confirm it.
- 2,574 runs with a disk error, a lack of space, an interruption or a fatal signal at each file system
  call in turn. None was acknowledged with an unsafe table up or tore a file, no single fault cost a
  safe table, and the next run always put the tables right. Lasting errors can leave a hidden
  temporary file behind. No disk was really filled, and no power was cut.
- A forecast and a table cut at every byte, or given twice. Odd numbers, times, zones, encodings and
  line ends, and the years 0 and 9999. The report piped back in, and closed standard streams.
- Links to the forecast and the folder, and a forecast that's replaced during the wait. Dangling and
  hard links, names that resemble a table's or aren't UTF-8, one folder inside another, unreadable
  files, a read-only folder and few file descriptors.
- Forty runs at once, beside a reader. The newest forecast had the last word.
- A year of heights and surges by the minute (38 MB) took up to 3.5 s and 107 MB. Ten years by the
  hour took 21 s to publish.
