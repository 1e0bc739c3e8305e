# Notes

## Open questions
There are none.

## Rules that must always hold
1. Whenever the local clock shows a date and time that a new table offers, I can set out and be
   across before the water reaches my limit, on the nights when the clocks change too. No such
   crossing relies on a missing reading.
2. An update is acknowledged only when no file in the folder that my signs read offers a departure
   that the new forecast doesn't allow, and a power cut afterward can't bring one back.
3. Every unsafe table is down before anything is written, and taking it down needs no free space.
   That includes a table that a change of zone makes unsafe by either clock. Setting a closure's time
   isn't writing.
4. No well-formed time of issue, and nothing that the folder remembers, keeps an unsafe table up.
   Dating a closure never delays or prevents a withdrawal.
5. No table goes up until its closure notice is ready on the disk.
6. An old table that is still safe stays up if its replacement can't be written.
7. A sign never reads half a file.
8. Tables are written nearest day first, and I'm told of each one that couldn't be.
9. Once a time of issue is remembered, no forecast issued earlier puts up a table, in whatever order
   the runs go, and even if the disk was full for the newer one.
10. A new table's line about tomorrow matches the first window of the next day's new table, and is
    missing only if there's no such window. It has no effect on the day's own windows.

## Other rules
These are the rules that neither SPEC.md nor README.md gives.

### The forecast
- A forecast with any wrong line is refused whole, as is a named one that isn't a regular file. A
  comment is wrong if it has a zero byte, or a line break with no line feed, such as a lone carriage
  return or U+2028. White space at its end is fine.
- Heights are to the millimetre. Tides and surges are at whole minutes. A time of issue is at a whole
  second, in the UTC years 0 to 9999.
- There's at most one `zone` line, with IANA's name spelt exactly. Two names for one clock, such as
  `GB` and `Europe/London`, are two zones. Unless the name is `UTC`, a tide height outside the UTC years
  1980 to 9998 has the forecast refused, at its `end`. `TZ` is ignored.
- The water is unknown, and so unsafe, between heights that are over an hour apart, from the height
  before a missing one to the height after it, and throughout a surge whose correction is missing.
- A missing height otherwise counts as a height: it has to be in order and in the allowed years, gives
  its day tables, and can keep a surge from being `unused`. The report doesn't mention it.

### The tables
- Each local day that has a tide height gets both tables, even if they only say not to cross. Today's
  are written first, then those of the days ahead, and then those of past days, latest first.
- Water that's exactly at the limit is unsafe. A crossing is timed in real minutes, as is the hour
  between heights, and may end on the next day.
- A time that the clocks skip is never offered, and one that happens twice is offered only if it's safe
  both times. Windows are in clock order, are as long as they can be, and include the whole of their
  last minute.
- The line about tomorrow gives the same traveller's whole window on the next date, even if that
  carries on from today's, today's says not to cross, or that date's table couldn't be written.
- A table that's already right isn't written again, but its notice is if that's lost or damaged.

### Withdrawing
- A forecast replaces the last one. A table is unsafe if it offers a time that the forecast doesn't
  cover, even in the past or in its line about tomorrow. So a forecast with no tide heights closes
  every sign that offers a time.
- A table that's withdrawn for that line alone stays closed on a full disk, or out of turn. One that
  lacks the line, or gives a safe window that's no longer the first or whole, isn't unsafe. It's only
  rewritten if its own day is in the forecast.
- A file with a table's name is unsafe if it can't be read in three tries, names an unknown zone, is
  over 64 KiB, or is a link or a pipe. Files with other names are left alone.
- A link, a pipe or an empty folder in a notice's place is replaced. A folder with anything in it is
  never removed: in a notice's place it fails that table's write, and in a table's it's stuck.
- Notices for old days are never cleared away. They may be deleted by hand.

### Dating closures
- Every update dates each closure that needs it, on any day, even if it's out of turn or fails. One
  that's dated is left alone, until something such as a `chmod` or a copy of the folder makes it look
  undated. Its time may be a millisecond ahead of the clock.
- Another user's closure is dated by replacing it with a copy, even by a forecast that's out of turn.
  The owner has settled that. It's `undated` if there's no room, if its group or ACL can't be kept, or
  if the withdrawal failed (rule 3).
- After a kill or a failure to date it, a closure is dated by the clock, and by the time that its table
  had at its last update. So it may stay older than a table whose time was moved ahead since then, or
  whose notice couldn't be given that time. The owner has settled that too.
- A closure is also `undated` if its table's time couldn't be read. An `undated` closure is still
  replaced by its new table.
- A file that's written is never older than the one that it replaces, even if that's ahead of the clock.

### The folder and its permissions
- The signs' folder is never created. A run that has waited updates whichever folder then has the name,
  under that folder's own lock, and exits with 2 if there's none.
- Whoever may change the folder can replace its tables, even if they're read-only or another user's.
- A new table keeps the old one's mode, group and ACL, and its owner if the run is root's. Each update
  gives those to the notices of its days too, and writes another user's notice afresh to do so. A
  withdrawal undoes any change to the table's permissions since then.
- A group only has to be kept if the file has an ACL, or gives its group other rights than everyone else.
- A day's first table has the permissions that the umask gives. So does one that follows a table that
  was removed, as another user's of mode 600 is, since neither it nor its notice can be read.
- A folder's first time of issue needs room for the hidden folder `.issued`. That gets the mode of the
  signs' folder, and its group and owner if it may. If something other than a folder has that name,
  it's left alone, and each time of issue is `unsaved`.

### The report and the exit code
- The lines come in this order: withdrawals, `undated`, `unsaved`, tables, `rezoned`, `unused`, and
  then the acknowledgement or `not published`. `rezoned` and `unused` only come with an acknowledgement.
- There's one `rezoned` line for each other zone, in byte order. A file that's damaged or unreadable,
  or names an unknown zone, gives none.
- A surge is `unused` if it ends at or before the first tide height, or begins at or after the last.
- After a failed write, an older table is `kept` only if it offers a time on its own day. One that's
  exactly right is `kept` even if it says `Do not cross.`
- The report's times are in UTC, and show their seconds unless those are `:00`.
- If a table is stuck, the folder can't be listed or synced at the first try, or the remembered time
  can't be read, the exit code is 3 and nothing is published. What can come down still does.
- The exit code is also 3 if the folder loses its name during the update. The report is then of what
  was done in that folder, and the one that has taken the name isn't touched.
- Exit code 3 outranks 4, 4 outranks 5, and 5 outranks 1. With 3 there's no `not published` line. A
  wrong command line exits with 2, and `--help` with 0.
