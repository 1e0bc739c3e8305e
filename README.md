# causeway

Publishes safe crossing times for the signs at a tidal causeway, on Linux. It withdraws the unsafe
times before it writes anything, so a full disk can close a sign but can't leave it stale.

Each table has a hidden closure notice beside it, which was written before the table went up. An
update renames that notice over every table that the new forecast makes unsafe, and syncs the
folder. Only then does it date those closures, remember the forecast's time of issue, and write new
notices and tables, nearest day first.

## Running it
Build it with `stet build`, which writes tmp/main. It takes a forecast, or `-` for standard input,
and the folder that the signs read.

    cat > forecast <<END
    issued 2027-01-08T18:00:05Z     # optional, but it keeps an older forecast from undoing this one
    zone Europe/London              # whose clocks the tables follow. Without it, they're in UTC
    walkers  minutes 90 limit 1.8   # how long a crossing takes, and the height to stay below
    vehicles minutes 15 limit 2.1
    tide 2027-01-09T09:00Z 2.0
    tide 2027-01-09T10:00Z 1.4
    tide 2027-01-09T11:00Z 1.0
    tide 2027-01-09T12:00Z 1.1
    tide 2027-01-09T13:00Z 1.6
    surge 2027-01-09T12:30Z 2027-01-09T18:00Z +0.3   # added to the tide between these times
    end
    END
    mkdir signs
    tmp/main forecast signs
    cat signs/2027-01-09-walkers.txt

That prints a report, and then the table:

    published 2027-01-09-walkers.txt
    published 2027-01-09-vehicles.txt
    acknowledged: no unsafe times are published
    Causeway crossing times for walkers on 2027-01-09 (Europe/London)
    Set out 10:00 to 10:59
    Do not set out at any other time.

Heights are in metres above one datum, to the millimetre. Times need `Z` or an offset such as
`+01:00`. Give the tide heights in order, at most an hour apart and including every high water.
Closer ones give wider windows. Surges go in order too, and can't overlap. A forecast with no tide
heights closes everything.

**A tide height of -20 m or lower, such as `-99`, marks a missing reading.** The water is then
unknown, and so unsafe, from the height before it to the one after. A correction of -20 m or lower
does the same throughout its surge. A limit of 20 m or more is a wrong line. **No other false height
is noticed,** such as a `0` or a `-9.99` for a missing reading, or one in feet.

A surge that ends at or before the first tide height, or begins at or after the last, is reported as
`unused`. **No other misdating is noticed,** such as a surge on the wrong one of the forecast's days.

A sign reads `DAY-walkers.txt` or `DAY-vehicles.txt`, and **has to show "closed" if that's missing.**
**It has to choose its file by the local date,** which is the date in the forecast's zone.
If you change who may read the tables, change the hidden `.*.notice` files too. If you change
who may update the folder, change the hidden folder `.issued` too.

A sign may fetch only newer files, as `cp -u` does. By the end of an update, a closure's modification
time is no earlier than its withdrawal, or than the table that it replaced. A new table's is no
earlier than the file that it replaced. **A sign that compares whole seconds can still miss a change,**
as with HTTP's `If-Modified-Since`, so have it compare the contents if you can. **Don't move a table's
time ahead of the clock.** If the run that withdraws it is killed, or can't date the closure, the
closure may stay older than the table was.

Whoever may change the folder can replace its tables, even if they're read-only or another user's. A
new table keeps the old one's mode, group and ACL, and its owner too if you're root. **The write fails
with `access is denied` if you can't keep a group that matters,** which is one that you aren't in, on a
file that has an ACL or gives its group other rights than everyone else. It also fails if the ACL can't
be copied. Another user's closure is then `undated` too. Running it again won't help until you do one of
these:
- Run it as a member of that group, or as root.
- Have the table and its `.*.notice` given a group that you're in, and that the signs can read by.
- Delete them both. The next table then has the permissions that your umask gives, so see that the
  signs can read it.

Updates take turns by an flock on the signs' folder, and wait in silence for as long as it takes. So
**any flock on that folder holds up every update,** even a shared one, which only needs read access,
or one that the run's own parent holds. `flock signs tmp/main forecast signs` waits for ever.

To move the signs to another folder, hold an flock on the old one while you swap them or repoint a
link. A run that's waiting updates whichever folder has the name when its turn comes, under that
folder's own lock, and exits with 2 if there's none. Name the folder as the signs do, since `.` follows
the old one wherever it goes.

Runs that wait for each other go in no set order, so **give each forecast a time of issue,** as in
`date -u +'issued %FT%TZ'`. It may have whole seconds, unlike the time of a tide or a surge. The folder
remembers the latest, to the second. A forecast is *out of turn* if the folder remembers a time and it
has an earlier one or none, or if its time is more than five minutes ahead of the clock. It then still
withdraws the tables that it makes unsafe, and dates their closures, but publishes nothing and isn't
remembered. To reopen those signs, run a forecast that's in turn.

An equal time is in turn, so a forecast can be run again. But **forecasts with equal times have no
order:** whichever runs last wins, as it does in a folder that has never had a time. To make a folder
forget its time, run `rm -r signs/.issued` while no update is running.

**A storm's forecast that wasn't remembered holds back no other,** so a calm one that's in turn can
put back what it withdrew. That happens if it was out of turn, if a table was stuck, or if its time
was `unsaved`. Put that right, by mending its time of issue or the folder, and run it again.

| A report line begins | It means |
|-|-|
| `withdrew` | The table was unsafe, and its closure notice replaced it |
| `removed` | The table was unsafe, and its notice couldn't be used |
| `undated` | The closure's time couldn't be set, so a sign may miss it. That counts as a failed write, and the next update tries again |
| `published`, `unchanged` | The new table is up |
| `closed` | A write failed, and the sign has its notice, no file, or an older table that says `Do not cross.` |
| `kept` | A write failed, and the sign shows the right table, or an older one with some safe times on its own day |
| `UNSAFE` | The file couldn't be withdrawn or checked |
| `unsaved` | The time of issue couldn't be remembered, which counts as a failed write |
| `rezoned` | One of the forecast's days had a table in another zone. Check that you meant to change it |
| `unused` | The surge is outside the tide heights, and had no effect |
| `not published` | The forecast is out of turn. This takes the place of the acknowledgement |

| Exit code | It means |
|-|-|
| 0 | Acknowledged, and every table is up |
| 1 | Acknowledged, but some writes failed. Run it again when there's room, or see above if access is denied |
| 2 | Not acknowledged: the forecast or the folder couldn't be used, and **the old tables are all still up** |
| 3 | Not acknowledged: **unsafe times may be up,** as when the folder was replaced during the update, or the remembered time couldn't be read |
| 4 | No unsafe times are up, but standard output failed, so the report went to standard error |
| 5 | Not acknowledged: the forecast is out of turn. What it makes unsafe is down, and nothing was published |
| Any other | It was killed or it crashed: **unsafe times may be up** |

## Tomorrow's first window
If the next date's table has a window, a table ends with the first one, even if it says `Do not cross.`

    Causeway crossing times for walkers on 2026-07-01 (Europe/London)
    Set out 14:00 to 14:29
    Do not set out at any other time.
    Tomorrow's first window is 03:00 to 03:29.

The window is whole, even if it carries on from today's at `00:00`. There's no line if the next date
has no window or gets no table, so the forecast's last day never has one. A table that lacks the line
isn't withdrawn for that, and gets it at the next update that covers its day.

People will set out by that line, so **a table is withdrawn if its line about tomorrow is unsafe,**
even if its own windows are safe. That includes a forecast which stops short of that window. The
table is then published again, but on a full disk, or if the forecast is out of turn, it stays closed.

## Local time
A table's day and times are those of the zone in its title. **Give the `zone` line in every
forecast,** with IANA's name for it, spelt exactly: one without it goes back to UTC. Times in a
forecast still need their offset, and the report stays in UTC. Unless the zone is `UTC`, the tide
heights have to be in the UTC years 1980 to 9998.

**A forgotten `zone` line is only reported as `rezoned` if one of the forecast's days still has a table
in the old zone,** and the update is acknowledged. So it goes unreported if the new days don't overlap
the old, or if those signs were closed first, as by a run that was out of turn.

A time that the clocks skip is never offered, and one that happens twice is offered only if it's safe
both times. When the zone changes, an old table is withdrawn unless each of its times would be
offered both in its own zone and in the new one.

**The clock rules are built into the program,** from the copy of IANA's tz database that comes with
Stet. `stet doc tzdata.version` says which release that is. The machine's own zone files and `TZ`
aren't used, so updating them changes nothing here, and no error says that the rules are stale.

**When a country changes its rules,** do this before the change takes effect:
1. Build the program again, with a Stet whose copy has the change. `stet doc tzdata` also says how to
   make a newer copy yourself.
2. Run the latest forecast again. That withdraws the tables that the new rules make unsafe, and
   writes new ones.
3. See that the signs have the new rules too, since they choose their files by the local date.

If you can't rebuild in time, close the signs when the clocks change, or from then on name a zone
that has the right offset. `Etc/GMT-1` is always an hour *ahead* of UTC.

## What's proved
**From the warden's file to a table**
- A forecast is only accepted if it has an `end` line. Nothing that its lines give is lost, and
  nothing is added, apart from UTC if it gives no zone. Reading a single time or height is left to
  Stet's library. That a comment can't hide another line is only tested.
- Both its limits are below 20 m. Unless its zone is UTC, its tide heights are all in the years 1980
  to 9998.
- A run makes at most one update, from the whole of the forecast that was named. It first takes the
  folder's lock, and then reads the clock.
- The folder that it updates was seen to have the given name after its lock was taken. The update
  only succeeds if that's seen again afterward.
- A new table offers a time on its own day exactly when it's safe to set out then: the clocks show
  that time on that date, and each time they do, the forecast water stays below the limit for the
  whole crossing. That holds however the clocks change. Between two tide heights, the forecast water
  is the higher one plus any surge, so a high water that you leave out isn't seen.
- No crossing that it offers has a minute between a missing tide height and the one before or after
  it, or in a surge whose correction is missing.
- Its windows are in clock order, and no two overlap or could be joined.
- Its window for tomorrow is the first of the same traveller's new table for the next date, and is
  safe on that date. It's missing only if that table has no window, or the date has no tide height.
- Its text gives just those windows, and the forecast's zone.

**Withdrawing**
- A file passes as safe exactly when it's the closure notice, or reads as a table whose every time
  would be offered both in its title's zone and in the forecast's. The times in its line about
  tomorrow are judged on the next date.
- Every table's name is recognised, and no notice has the name of a table or of another notice.
- The withdrawal takes down only the tables that didn't pass, or couldn't be read in three tries. It
  writes no data, and removes a table only if its notice wasn't ready or a rename failed.
- No file is saved, and no update is acknowledged, until every table in the folder's listing has
  passed, been found missing or been taken down, and the folder has then been synced.

**Dating closures**
- Nothing is dated until the withdrawal is over. Then every closure that it found or put up is dated,
  or was found to be dated already, or is noted as undated. That holds even if the withdrawal failed.
- The time that's set is no earlier than the clock, or than the time that the withdrawal noted for the
  table. That it notes the right one, and telling that a closure is dated already, are only tested.
- Dating only sets times and syncs. Once the withdrawal has succeeded, it may also save a closure over
  a closure.

**Taking turns**
- Every update runs the withdrawal, whatever its time of issue, and only looks at the folder's time
  once that has succeeded. The folder's time is the latest that's named in the listing of `.issued`.
- A forecast is out of turn exactly when the folder remembers a time and the forecast has an earlier
  one or none, or when its time is more than five minutes ahead of the clock.
- A forecast that's out of turn only withdraws, and dates closures. So does any forecast, if the
  folder's time can't be read.
- An update tries to remember its time of issue before it writes a hidden notice or a table. The
  folder's time never moves back. Once it has one, moving it on is a rename and a sync, and creates
  nothing.
- A mistyped time of issue can't shut out a forecast that's issued and run five minutes or more after
  the mistyped one was run. That relies on the machine's clock being right.

**Writing and reporting**
- All that's saved is closure notices and new tables, each by a save that's atomic and synced. No
  table is saved until its notice has been saved or read back.
- The only other changes after the withdrawal are to set files' times, to remember the time of issue,
  to copy permissions, and to remove something other than a regular file from a notice's place.
- For a forecast that's in turn, both tables of every local day that has a tide height are tried:
  those of today's local date, those of the days ahead, and then those of past days, latest first. A
  failed write doesn't stop the rest.
- After a table's write has failed, the update is only acknowledged if that file then passes or is missing.
- The report has a line for each table that was tried, whose first word says what became of it. An
  older table is only called `kept` if it offers a time on its own day.
- An update notes each table that it took down, each undated closure, and a time of issue that it
  couldn't remember. If it's acknowledged, it also notes each surge that's outside the tide heights,
  and each other zone in which it found a table for one of the forecast's days. That all these reach
  the report is only tested.
- No surge is called unused if it covers a minute that's safe.
- If standard output refuses the report, all of it is sent to standard error.
- Once the command line is accepted, the exit code says how the update went. Codes 0, 1, 4 and 5 are
  only given after one that succeeded: 0 and 1 only if it was in turn, 0 only if no write failed, and
  5 only if it was out of turn. 2 is only given if no update began, and 3 whenever one failed.
  `--help` exits with 0 too. That the report's last line agrees with the code is only tested.

The proofs stop at the calls that read, save, rename, remove, date and sync. They say which are made,
and in what order, but not what the disk then holds. Nor do they rule out a crash, as from a lack of
memory.

## What's checked at run time
- A file only reads as a table if it's byte for byte the text of the zone and the windows that were
  read from it.

## What's only tested
- That a well-formed forecast is accepted, what's said of a wrong one, and that a wrong command line
  exits with 2.
- Which zones' names are known, and that a second `zone` line is refused.
- That each zone other than UTC gets the right clock rules. The built program's tables are compared
  with Python's for ten zones, whose clocks change by anything from a quarter of an hour to a day, and
  across midnight.
- That a table which the program wrote reads back, with or without a line about tomorrow, and isn't
  too large to read. If it didn't, a safe table would be closed.
- That the lock is held for the whole update, and released before the report is printed, and that a
  long wait for it prints nothing. That a run goes on to a folder that has taken the name meanwhile.
- That a closure has the permissions that its table had at the last update: its mode, owner and group.
  That read-only files and other users' are replaced, unless their group matters and can't be kept.
- That a new table is no older than the file that it replaced, and that the next update dates a closure
  after a failure, a kill or a power cut.
- That tables come down nearest day first, that one which is stuck doesn't keep the others up, and
  the wording and order of the report, apart from how a table's line begins.
- That the next run finds the time that the last one remembered, so that no older forecast puts up a
  table: in any order, on a full disk, and after a kill or a power cut. That includes a time that
  was remembered before times had seconds.
- What's on the disk after a kill, a power cut, a disk error or a lack of space, including that a
  safe table stays up and that no file is torn, and two updates at once. Those run on a simulated
  disk, as do runs of generated forecasts whose tables and reports are compared with a plain model's.
- The built program, with writes that the kernel refuses, with links, pipes and huge files in the
  folder, and against a year of tide curves and surges.

All of it assumes that nothing else changes what's in the folder during an update, and that the file
system keeps the times that it's given. It has to be able to rename when it's full, both over an
existing name and within a folder that has one file. A copy-on-write one such as Btrfs may not. It also
has to be able to sync a folder. Where it can't, no error says so, and a power cut may undo a
withdrawal, or bring back an earlier time of issue.
