import tzdata
import ./helpers { forecast_for, in_utc, table_until, vehicles, walkers, zone_named }

test "a table lists its windows, or says not to cross" {
  offered = [Window { first: 0, last: 65 }, Window { first: 600, last: 1439 }]
  expect walkers(1).table_text(in_utc(offered)) == """
    Causeway crossing times for walkers on 2027-03-01 (UTC)
    Set out 00:00 to 01:05
    Set out 10:00 to 23:59
    Do not set out at any other time.

    """
  expect vehicles(2).table_text(in_utc([]))
    == "Causeway crossing times for vehicles on 2027-03-02 (UTC)\nDo not cross.\n"
}

test "tomorrow's first window comes after either warning" {
  offered: List<Window> = each([], [Window { first: 840, last: 869 }])
  table = Table { ..in_utc(offered), tomorrow: Window { first: 180, last: 209 } }
  expect walkers(1).table_text(table)
    == walkers(1).table_text(in_utc(offered)) + "Tomorrow's first window is 03:00 to 03:29.\n"
}

test "a table and its name read back" (slot: Slot, offered: List<Window>, tomorrow: Window?) {
  table = Table { ..in_utc(offered), tomorrow }
  expect slot.read_table(slot.table_text(table)) == table
  expect Slot.from_file_name(slot.file_name()) == slot
  expect Slot.from_file_name(slot.notice_name()) is none
}

test "every minute of the day reads back" {
  offered = List.filled_by(minutes_per_day, minute => Window { first: minute, last: minute })
  expect walkers(1).read_table(walkers(1).table_text(in_utc(offered))) == in_utc(offered)
}

test "every zone's name is in its title, and reads back" {
  for name in tzdata.names() {
    table = Table { zone: zone_named(name), offered: [] }
    text = walkers(1).table_text(table)
    expect text == "Causeway crossing times for walkers on 2027-03-01 ({name})\nDo not cross.\n"
    expect walkers(1).read_table(text) == table
  }
}

// A change to either would lose every notice that an earlier version has left ready.
test "the closure notice keeps its text and its name" {
  expect closure_notice == "CAUSEWAY CLOSED\nDo not cross. No safe times are available.\n"
  expect walkers(1).notice_name() == ".2027-03-01-walkers.notice"
}

test "other names aren't tables" {
  name = each("", "README", "2027-03-01-walkers", ".2027-03-01-walkers.txt", "2027-03-01-cows.txt")
  expect Slot.from_file_name(name) is none
}

test "a file is judged by what it offers" {
  (slot, forecast) = (walkers(1), forecast_for([(1, "0")]))
  expect slot.judge(table_until(slot, "11:58"), forecast) == :outdated
  expect slot.judge(table_until(slot, "11:59"), forecast) == :current
  expect slot.judge(table_until(slot, "12:00"), forecast) == :unsafe
  expect slot.judge(slot.table_text(in_utc([])), forecast) == :empty
  expect slot.judge(closure_notice, forecast) == :closed
}

// Walkers may set out from 10:00 to 11:59 in UTC, which is 11:00 to 12:59 in Paris.
test "a table in another zone has to be safe by both clocks" {
  (titled, forecast_in) = each(("UTC", "Europe/Paris"), ("Europe/Paris", "UTC"))
  (first, last, standing) =
    each((660, 719, Standing.outdated), (659, 719, Standing.unsafe), (660, 720, Standing.unsafe))
  forecast = Forecast { ..forecast_for([(1, "0")]), zone: zone_named(forecast_in) }
  table = Table { zone: zone_named(titled), offered: [Window { first, last }] }
  expect walkers(1).judge(walkers(1).table_text(table), forecast) == standing
}

test "a table that lacks tomorrow's window is safe, but isn't current" {
  (slot, forecast) = (walkers(1), forecast_for([(1, "0"), (2, "0.5")]))
  expect slot.judge(table_until(slot, "11:59", "10:59"), forecast) == :current
  expect slot.judge(table_until(slot, "11:59"), forecast) == :outdated
}

test "a new table looks no further than the next date" {
  expect walkers(1).new_table(forecast_for([(1, "0"), (3, "0")])).tomorrow is none
  expect walkers(2).new_table(forecast_for([(1, "0"), (2, "0")])).tomorrow is none
}

test "tomorrow's window has to be safe tomorrow, for the same traveller" {
  forecast = forecast_for([(1, "0"), (2, "0.5")])
  expect walkers(1).judge(table_until(walkers(1), "11:59", "10:58"), forecast) == :outdated
  expect walkers(1).judge(table_until(walkers(1), "11:59", "11:00"), forecast) == :unsafe
  expect vehicles(1).judge(table_until(vehicles(1), "12:44", "11:00"), forecast) == :outdated

  // The forecast doesn't reach the 3rd.
  expect walkers(2).judge(table_until(walkers(2), "10:59", "10:00"), forecast) == :unsafe
}

test "a table that says not to cross is empty whatever it says of tomorrow, unless that's unsafe" {
  (last, standing) = each((658, Standing.empty), (660, Standing.unsafe))
  table = Table { ..in_utc([]), tomorrow: Window { first: 600, last } }
  expect walkers(1).judge(walkers(1).table_text(table), forecast_for([(2, "0.5")])) == standing
}

test "tomorrow's window has to be safe by both clocks" {
  (titled, forecast_in) = each(("UTC", "Europe/Paris"), ("Europe/Paris", "UTC"))
  (first, last, standing) =
    each((660, 719, Standing.empty), (659, 719, Standing.unsafe), (660, 720, Standing.unsafe))
  forecast = Forecast { ..forecast_for([(2, "0")]), zone: zone_named(forecast_in) }
  table = Table { zone: zone_named(titled), offered: [], tomorrow: Window { first, last } }
  expect walkers(1).judge(walkers(1).table_text(table), forecast) == standing
}

test "a window after the calendar's last day is unsafe" {
  slot = Slot.from_file_name("9999-12-31-walkers.txt") else panic("a slot")
  table = Table { ..in_utc([]), tomorrow: Window { first: 600, last: 600 } }
  expect slot.judge(slot.table_text(table), forecast_for([(1, "0")])) == :unsafe
}

test "a line about tomorrow that's damaged, repeated or out of place is unsafe" {
  (slot, forecast) = (walkers(1), forecast_for([(1, "0"), (2, "0")]))
  (table, line) = (table_until(slot, "11:00"), "Tomorrow's first window is 10:00 to 11:00.\n")
  expect slot.judge(table + line, forecast) == :outdated
  for size in 1..line.size { expect slot.judge(table + line[..size], forecast) == :unsafe }
  bad = each(
    table + line + line,
    table + line.replace("10:00", "11:01"),
    table.replace("Do not", "{line}Do not"),
    closure_notice + line,
  )
  expect slot.judge(bad, forecast) == :unsafe
}

test "a table with the right times in another zone isn't current" {
  forecast = Forecast { ..forecast_for([(1, "0")]), zone: zone_named("Europe/London") }
  expect walkers(1).judge(table_until(walkers(1), "11:59"), forecast) == :outdated
  expect walkers(2).judge(walkers(2).table_text(in_utc([])), forecast) == :empty
}

test "a title with an unknown zone is unsafe, even if no time is offered" {
  name = each("Europe/Atlantis", "utc", "", "UTC) (UTC")
  text = walkers(1).table_text(in_utc([])).replace("UTC", name)
  expect walkers(1).judge(text, forecast_for([(1, "0")])) == :unsafe
}

test "a table at either end of the calendar is judged, in any zone" {
  slot = Slot.from_file_name("{each("0000-01-01", "9999-12-31")}-walkers.txt") else panic("a slot")
  for name in tzdata.names() {
    table = Table { zone: zone_named(name), offered: [Window { first: 0, last: 1439 }] }
    expect slot.judge(slot.table_text(table), forecast_for([(1, "0")])) == :unsafe
  }
}

test "a day that's no longer forecast may offer nothing" {
  (slot, forecast) = (walkers(2), forecast_for([(1, "0")]))
  expect slot.judge(table_until(slot, "10:00"), forecast) == :unsafe
  expect slot.judge(slot.table_text(in_utc([])), forecast) == :current
}

test "a file that's damaged, added to or in the wrong slot is unsafe" {
  (slot, forecast) = (walkers(1), forecast_for([(1, "0")]))
  good = table_until(slot, "11:00")
  for size in 0..good.size { expect slot.judge(good[..size], forecast) == :unsafe }
  bad = each(
    good + "Or at 15:00\n",
    closure_notice + "Set out 15:00 to 16:00\n",
    table_until(slot, "09:00"),
    table_until(walkers(2), "11:00"),
    table_until(vehicles(1), "11:00"),
  )
  expect slot.judge(bad, forecast) == :unsafe
  expect slot.judge([0xff], forecast) == :unsafe
}

test "today comes first, and days that have passed come last" {
  slots = [walkers(1), walkers(2), walkers(9), walkers(4), vehicles(4), walkers(3)]
  expect nearest_first(slots, helpers.march(3))
    == [walkers(3), walkers(4), vehicles(4), walkers(9), walkers(2), walkers(1)]
}
