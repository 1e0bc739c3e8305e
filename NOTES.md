# Notes

## Open questions
There are none.

## Rules that must always hold
1. Whenever the local clock shows a date and time that a new table offers, I can set out and be
   across before the water reaches my limit, on the nights when the clocks change too.
2. An update is acknowledged only when no file offers a departure that the new forecast doesn't
   allow, and a power cut afterward can't bring one back.
3. Every unsafe table is down before anything is written, and taking it down needs no free space.
   Setting a closure's time isn't writing.
4. No table goes up until its closure notice is ready on the disk.
5. An old table that is still safe stays up if its replacement can't be written.
6. A sign never reads half a file.
7. Tables are written nearest day first, and I'm told of each one that couldn't be.
8. Once a time of issue is remembered, no forecast issued earlier puts up a table, in whatever order
   the runs go, and even if the disk was full for the newer one.
9. No well-formed time of issue, and nothing that the folder remembers, keeps an unsafe table up.
10. A change of zone never leaves up a table that's unsafe by either clock, and taking it down needs
    no free space.
11. A new table's line about tomorrow matches the first window of the next day's new table, and is
    missing only if there's no such window. It has no effect on the day's own windows.
12. An acknowledgement is about the folder that my signs read.
13. No crossing that's offered relies on a missing reading.
14. Dating a closure never delays or prevents a withdrawal.

## Other rules
- A forecast replaces the last one. A table that offers a departure which the new forecast doesn't
  cover is withdrawn, even if that time has passed.
- Days and times in the tables are those of the forecast's zone, which each title names. With no
  `zone` line that's `UTC`, whatever the last forecast had. Times in the report are always UTC.
- A second `zone` line is wrong, and so is a name that isn't IANA's, spelt exactly. Unless the zone
  is `UTC`, a tide height outside the UTC years 1980 to 9998 has the forecast refused, at its `end`.
- Two names for the same clock are two zones. Going from `GB` to `Europe/London` rewrites the tables
  and is reported as `rezoned`, and `Etc/UTC` is held to the years 1980 to 9998.
- A crossing's duration, and the hour allowed between tide heights, are real minutes.
- A time that the clocks skip is never offered. One that happens twice on a date is offered only if
  it's safe both times. Every other safe minute is offered, in windows that are in clock order, never
  overlap, and are as long as they can be.
- A table in another zone is safe only if each of its times would be offered for that date both in
  its title's zone and in the forecast's. A forecast that's out of turn goes by that too.
- An acknowledged report has a `rezoned` line for each other zone that a table of the forecast's days
  had when the update began. They're in byte order, after the tables and before any `unused` line.
- A file whose title has an unknown zone isn't a table, and is unsafe. It gives no `rezoned` line,
  and nor does a table that's damaged, or can't be read in three tries.
- Between two tide heights, the higher one counts. If they're over an hour apart, the water is
  unknown, and unsafe.
- A missing tide height still has to be in order and in the allowed years, gives its day tables, and
  counts in deciding whether a surge is `unused`. The report doesn't mention it.
- Water that's exactly at the limit is unsafe. A window includes the whole of its last minute.
- A crossing may end on the next day, if the forecast reaches that far.
- Each local day that has a tide height gets both tables, even if they only say not to cross.
- A table ends with the first window of the same traveller's table for the next date in the calendar,
  whole, even if it says not to cross. There's no line if that date has no window, or no tide height.
  It doesn't depend on whether that date's table could be written.
- That line offers its times on the next date. So a table is unsafe if the forecast doesn't allow
  them all, by both clocks, or no longer reaches them.
- Today's sign closes even if only that line is unsafe. The table is `withdrew` and then `published`,
  but on a full disk, or out of turn, it stays closed, since taking out one line needs a write.
- A table isn't unsafe for lacking the line, or because its safe window is no longer the first or
  whole. It's rewritten if its own day is in the forecast, and is otherwise left as it is.
- If a write fails, an older table that says `Do not cross.` is `closed`, with or without the line.
  One that's exactly right, and whose notice or sync has failed, is `kept`.
- The local date sets the order of the tables: today, the days ahead, and then past days, latest first.
- A forecast with any wrong line, or with no `end`, is refused whole. A comment is wrong if it may
  hide another line: if it has a zero byte, or a line break with no line feed, such as a lone carriage
  return or U+2028. White space at its end is fine.
- A forecast that's refused changes nothing, so the old tables stay up even if it was a storm's.
- A sign shows closed if its file is missing or unreadable. An unsafe table is removed only as the
  last resort, when its closure notice is lost or can't be renamed.
- A file with a table's name is unsafe if it can't be read in three tries, was edited out of the
  table's exact form, is over 64 KiB, or is a link or a pipe. Files with other names are left alone.
- If an unsafe table can't be taken down, the others still are, and are dated, but nothing is written.
- A time of issue with a fraction of a second other than zero, or outside the years 0 to 9999 in UTC,
  is a wrong line. The report shows its seconds unless they're `:00`.
- If the remembered time can't be read, unsafe tables still come down and are dated, but nothing is
  published, and the exit code is 3.
- A storm's forecast that wasn't remembered holds back no other. If it was out of turn, or a table
  was stuck, or its time was `unsaved`, a calm forecast that's in turn can put back what it withdrew.
- With exit code 3 there's no `not published` line. Unused surges are only reported with an
  acknowledgement. After the withdrawals come any `undated` lines, then `unsaved`, then the tables.
- A folder's first time of issue needs room for the hidden folder `.issued`. That gets the mode of the
  signs' folder, and its group and owner if it may. If something other than a folder has that name,
  it's left alone, nothing is remembered, and each time of issue is `unsaved`.
- If the folder can't be listed or synced at the first try, the update fails, and nothing is written.
- One failed write doesn't stop the later ones. If its file then can't be confirmed as safe, the
  update isn't acknowledged.
- A table that's already right isn't written again, but its notice is if that's lost or damaged.
- A notice has its table's permissions, as they were at the last update. So if a table has been
  opened up to a sign since then, a withdrawal undoes that.
- Each update gives the notices of its days their tables' mode, group and ACL, and owner if it may.
  Another user's notice is written afresh if it needs changing. If the group or the ACL of either file
  matters and can't be kept, that table's write fails.
- A day's first table has the permissions that the umask gives. So does one that follows a table that
  was removed, as another user's of mode 600 is, since neither it nor its notice can be read.
- A link, a pipe or an empty folder in a notice's place is replaced. A folder with anything in it is
  never removed: in a notice's place it fails that table's write, and in a table's it's stuck.
- Every update dates each closure that needs it, on any day. One that's dated is left alone, until
  something such as a `chmod` or a copy of the folder makes it look undated. Its time may be a
  millisecond ahead of the clock.
- Another user's closure is dated by replacing it with a copy, even by a forecast that's out of turn.
  The owner has settled that. The copy needs room, and isn't made beside a stuck table (rule 3), so
  the closure is then `undated`.
- After a kill or a failure to date it, a closure is dated by the clock, and by the time that its table
  had at its last update. So it may stay older than a table whose time was moved ahead since then, or
  whose notice couldn't be given that time. The owner has settled that too.
- An `undated` closure is still replaced by its new table, and still counts as a failed write. It
  doesn't change exit code 3 or 5. A closure is also `undated` if its table's time couldn't be read.
- A file that's written is never older than the one that it replaces, even if that's ahead of the clock.
- Closure notices for old days are never cleared away. They may be deleted by hand.
- The signs' folder is never created. A forecast that's named has to be a regular file.
- If the folder loses its name during an update, the exit code is 3, in turn or not. The report is of
  what was done in that folder, and the one that has taken the name isn't touched.
