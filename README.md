# causeway

Publishes safe crossing times for the signs at a tidal causeway, on Linux. It withdraws the unsafe
times before it writes anything, so a full disk can close a sign but can't leave it stale.

Each table has a hidden closure notice beside it, which was written before the table went up. An
update renames that notice over every table that the new forecast makes unsafe, and syncs the
folder. Only then does it write new notices and tables, nearest day first.

## Running it
Build it with `stet build`, which writes tmp/main. It takes a forecast, or `-` for standard input,
and the folder that the signs read.

    cat > forecast <<END
    walkers  minutes 90 limit 1.8   # how long a crossing takes, and the height to stay below
    vehicles minutes 15 limit 2.1
    tide 2027-01-09T09:00Z 2.0
    tide 2027-01-09T10:00Z 1.4
    tide 2027-01-09T11:00Z 1.0
    tide 2027-01-09T12:00Z 1.1
    tide 2027-01-09T13:00Z 1.6
    surge 2027-01-09T12:30Z 2027-01-09T18:00Z +0.3   # added to the tide between these times
    end
    END
    mkdir signs
    tmp/main forecast signs
    cat signs/2027-01-09-walkers.txt

That prints a report, and then the table:

    published 2027-01-09-walkers.txt
    published 2027-01-09-vehicles.txt
    acknowledged: no unsafe times are published
    Causeway crossing times for walkers on 2027-01-09 (UTC)
    Set out 10:00 to 10:59
    Do not set out at any other time.

Heights are in metres above one datum, to the millimetre. Times need `Z` or an offset such as
`+01:00`. Give the tide heights in order, at most an hour apart and including every high water.
Closer ones give wider windows. Surges go in order too, and can't overlap. A forecast with no tide
heights closes everything.

A sign reads `DAY-walkers.txt` or `DAY-vehicles.txt`, and **has to show "closed" if that's missing.**

| A report line begins | It means |
|-|-|
| `withdrew` | The table was unsafe, and its closure notice replaced it |
| `removed` | The table was unsafe, and its notice couldn't be used |
| `published`, `unchanged` | The new table is up |
| `closed` | A write failed, and the sign offers no times |
| `kept` | A write failed, and the sign shows a table that is safe |
| `UNSAFE` | The file couldn't be withdrawn or checked |

| Exit code | It means |
|-|-|
| 0 | Acknowledged, and every table is up |
| 1 | Acknowledged, but some writes failed. Run it again when there's room |
| 2 | Not acknowledged: the input was wrong, and the old tables are all still up |
| 3 | Not acknowledged: **unsafe times may be up** |
| 4 | No unsafe times are up, but the report couldn't be printed |

## What's proved
- A new table offers exactly the departures for which the forecast water stays below the limit for
  the whole crossing.
- A file passes as safe exactly when it's the closure notice, or reads as a table that offers no
  other departures.
- The withdrawal takes down only the tables that didn't pass or couldn't be read. It writes no data,
  and removes a table only if its notice wasn't ready or a rename failed.
- Nothing is written, and no update is acknowledged, until every table in the folder's listing has
  passed or been taken down, and the folder has then been synced.
- All that's saved is closure notices and new tables, and no table is saved until its notice has
  been saved or read back.

## What's only tested
- Reading the forecast, naming the files, turning windows into text and back, and the report. That a
  file is byte for byte the table that it was read as is checked on every read.
- That every forecast day is written, and nearest first. Only the sort is proved.
- What's on the disk after a kill, a power cut, a disk error or a lack of space, including that a
  safe table stays up, and two updates at once. Those run on a simulated disk.
- The built program, with writes that the kernel refuses, and against a year of tide curves.

All of it assumes that nothing else changes the folder during an update, and that the file system
can rename over an existing name when it's full, which a copy-on-write one such as Btrfs may not.
