# causeway

Signs at a tidal causeway read their crossing times from files, and a stale file can send walkers
into the sea. This Linux program turns the warden's forecast into a table of safe times for each day,
one for walkers and one for vehicles.

Each table has a hidden closure notice beside it. An update first renames that notice over every table
that has become unsafe, which needs no free space. Only then does it write the new tables. So a full
disk can close a sign, but it can't leave one stale.

**Read the [warnings](#warnings-for-the-warden) before you run it for real signs.** [NOTES.md](NOTES.md)
has the finer rules.

## Publishing a forecast
The program takes a forecast, or `-` for standard input, and the folder that the signs read.

    stet build
    mkdir tmp/signs
    cat > tmp/calm <<END
    issued 2027-01-08T18:00:05Z     # when this forecast was made
    zone Europe/London              # whose clocks the tables follow
    walkers  minutes 90 limit 1.8   # how long a crossing takes, and the height to stay below
    vehicles minutes 15 limit 2.1
    tide 2027-01-09T09:00Z 2.0
    tide 2027-01-09T10:00Z 1.4
    tide 2027-01-09T11:00Z 1.0
    tide 2027-01-09T12:00Z 1.1
    tide 2027-01-09T13:00Z 1.6
    surge 2027-01-09T12:30Z 2027-01-09T18:00Z +0.3   # added to the tide between these times
    end
    END
    tmp/main tmp/calm tmp/signs
    cat tmp/signs/2027-01-09-walkers.txt

That prints a report, and then the walkers' table.

    published 2027-01-09-walkers.txt
    published 2027-01-09-vehicles.txt
    acknowledged: no unsafe times are published
    Causeway crossing times for walkers on 2027-01-09 (Europe/London)
    Set out 10:00 to 10:59
    Do not set out at any other time.

Three hours later, a storm is forecast. Its surge is higher, and begins at 10:30.

    sed 's/18:00:05Z/21:00:00Z/; s/12:30Z/10:30Z/; s/+0.3/+0.45/' tmp/calm > tmp/storm
    tmp/main tmp/storm tmp/signs
    cat tmp/signs/2027-01-09-walkers.txt

The walkers' table is withdrawn and replaced. The vehicles' table is still right.

    withdrew  2027-01-09-walkers.txt
    published 2027-01-09-walkers.txt
    unchanged 2027-01-09-vehicles.txt
    acknowledged: no unsafe times are published
    Causeway crossing times for walkers on 2027-01-09 (Europe/London)
    Do not cross.

Heights are in metres above one datum, and times need `Z` or an offset such as `+01:00`. Give the tide
heights in order, and at most an hour apart. Surges go in order too, and can't overlap.

If the next day's table has a window, a table ends with the first one, as in
`Tomorrow's first window is 03:00 to 03:29.` People will set out by that line, so the table is withdrawn
if the line becomes unsafe.

## Reading the result
| A report line begins | It means |
|-|-|
| `withdrew` | The table was unsafe, and its closure notice replaced it. |
| `removed` | The table was unsafe, and its notice couldn't be used. |
| `published`, `unchanged` | The new table is up. |
| `closed` | A write failed, and the sign has its notice, no file, or an older table that says `Do not cross.` |
| `kept` | A write failed, and the sign shows the right table, or an older one with some safe times. |
| `UNSAFE` | The file couldn't be withdrawn or checked. |
| `undated` | The closure's time couldn't be set, so a sign may miss it. This counts as a failed write. |
| `unsaved` | The time of issue couldn't be remembered. This counts as a failed write. |
| `rezoned` | One of the forecast's days had a table in another zone. Check that you meant to change it. |
| `unused` | The surge is outside the tide heights, and had no effect. |
| `not published` | The forecast is [out of turn](#times-of-issue). |

| Exit code | It means |
|-|-|
| 0 | The update is acknowledged, and every table is up. |
| 1 | It's acknowledged, but some writes failed. Make room, or [mend the permissions](#the-folder), and run it again. |
| 2 | The forecast or the folder couldn't be used, and **the old tables are all still up.** |
| 3 | The update failed, and **unsafe times may be up.** |
| 4 | No unsafe times are up, but standard output failed, so the report went to standard error. |
| 5 | The forecast is out of turn. What it makes unsafe is down, and nothing was published. |
| Any other | The program was killed or it crashed, and **unsafe times may be up.** |

## Warnings for the warden

### The forecast
- **Include every high water.** Between two tide heights the higher one counts, so a peak that you leave
  out isn't seen.
- **Mark a missing height or correction with -20 m or lower,** such as `-99`. The water then counts as
  unsafe. No other false height is noticed, such as `0`, `-9.99` or one in feet.
- **Check each surge's dates.** A wrong one is only noticed if it falls outside all the tide heights.
- **Give the `zone` line every time,** or the tables go back to UTC. That's only reported if the update
  is acknowledged, and one of its days still had a table in the old zone.

### The signs
- A sign reads `DAY-walkers.txt` or `DAY-vehicles.txt`. **It has to choose the day by the local date,
  and show "closed" if the file is missing or unreadable.**
- **Have it compare the file's contents if you can.** A closure is dated so that it looks newer than its
  table, but a sign that compares whole seconds, as HTTP's `If-Modified-Since` does, can miss that.
- **Don't move a table's time ahead of the clock.** If the run that withdraws it is killed, or can't date
  the closure, the closure may stay older than the table was. A sign that only fetches newer files
  would then keep the unsafe table.

### Times of issue
**Give each forecast a time of issue,** as `date -u +'issued %FT%TZ'` does, since runs that wait for each
other go in no set order. The folder remembers the latest time. A forecast is *out of turn* if the
folder has a time and the forecast has an earlier one or none, or if its time is more than five minutes
ahead of the clock. It still withdraws what it makes unsafe, but it publishes nothing, so those signs
stay closed until you run a forecast that's in turn.

- An equal time is in turn, so a forecast can be run again. But **forecasts with equal times have no
  order.** Whichever runs last wins, as it does in a folder that has never had a time.
- **A storm that wasn't remembered holds back no other forecast,** so a calm one can put back what it
  withdrew. That happens if it was out of turn, a table was stuck, or its time was `unsaved`. Mend the
  cause, and run the storm again.
- To make the folder forget its time, run `rm -r signs/.issued` while no update is running.

### The folder
- **Any flock on the folder holds up every update, in silence.** That includes a shared one, which only
  needs read access, and one that the run's parent holds, as in `flock signs tmp/main forecast signs`.
- **To move the signs,** hold an flock on the old folder while you swap it or repoint a link. Name the
  folder as the signs do, since `.` follows the old one wherever it goes.
- If you change who may read the tables, change the hidden `.*.notice` files too. If you change who may
  update the folder, change `.issued` too.
- **A write fails with `access is denied` if you can't keep a file's group or ACL.** Run it as root or as
  a member of that group, or give the table and its notice a group that you and the signs are in. You
  can also delete both, if your umask lets the signs read the next table.
- Nothing else may change the folder's files during an update.
- The file system has to keep the times that it's given, and to rename when it's full, which Btrfs may
  not. It also has to sync folders. If it can't, no error says so, and a power cut may undo a
  withdrawal or bring back an earlier time of issue.

### When a country changes its clock rules
**The rules are built into the program, and no error says that they're stale.** Updating the machine's own
zone files changes nothing. Before the change takes effect, rebuild with a Stet that has the new rules
(see `stet doc tzdata`), run the latest forecast again, and update the signs' own rules. If you can't,
close the signs when the clocks change, or name a zone that has the right offset. `Etc/GMT-1` is an hour
*ahead* of UTC.

## What is proved
`stet prove` checks these for every input.

- A forecast is only accepted if it has its `end` line, and limits below 20 m. Nothing that its lines give
  is lost or made up.
- A new table offers a time exactly when the forecast water stays below the limit for the whole
  crossing, however the clocks change. No crossing that it offers relies on a missing reading. Its line
  about tomorrow gives the next table's first window.
- A file passes as safe exactly when it's the closure notice, or reads as a table whose every time is
  safe, both in its own zone and in the forecast's.
- Nothing is saved or acknowledged until every listed table has passed, been found missing or been
  taken down, and the folder has been synced. That withdrawal writes no data, and only takes down
  files that didn't pass or couldn't be read.
- Afterward, each closure is given a time no earlier than the clock or the time noted for its table,
  unless it's found to be dated already or is reported as `undated`.
- Only a forecast that's in turn publishes, and it first tries to have its time remembered. That time
  never moves back.
- Only closure notices and new tables are saved, each as a whole file, and no table before its notice.
  Every day is tried, nearest first. After a table's write has failed, the update is only acknowledged
  if that file then passes or is missing.
- An update is only acknowledged if the folder that it locked has the given name both before and after.
- The report has a line for each table that was taken down or tried, whose first word says what became
  of it. Once the command line is accepted, exit codes 0 to 5 mean what's said above.

One rule is checked on every call instead: a file only reads as a table if it's byte for byte what the
program would write for those times.

The proofs stop at the calls that read, save, rename, remove, date and sync. They say which calls are
made and in what order, but not what the disk then holds. Nor do they rule out a crash.

## What is only tested
`stet test --scripts` runs the tests, on a simulated disk and on the real one.

- A well-formed forecast is accepted, a wrong one is explained, and no comment can hide a line. Stet's
  library is trusted to read a single time or height.
- Each zone has the right clock rules. Ten awkward zones are compared with Python's.
- A table that the program wrote reads back. If it didn't, a safe table would be closed.
- After a kill, a power cut, a disk error or a lack of space, no file is torn, safe tables are still up,
  and the next run finds the remembered time.
- The lock is held for the whole update, so two updates at once act as if one followed the other. It's
  released before the report is printed.
- Files keep their permissions. The right time is noted for each table, a closure that needs dating is
  recognised, and whatever replaces a table is no older than it.
- Tables come down nearest day first, and one that's stuck doesn't keep the others up.
- The rest of the report's wording and its order are right, and its last line agrees with the exit code.
- Generated forecasts agree with a plain model, and a year of tables agrees with its tide curve.

A module's own tests are beside it in src/. Those of the whole program are in src/end_to_end/, with a
file for each subject, and test/helpers.sh says how to run one check of the built program.
