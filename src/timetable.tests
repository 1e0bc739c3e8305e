import ./helpers { forecast_for, table_until, vehicles, walkers }

test "a table lists its windows, or says not to cross" {
  expect walkers(1).table_text([Window { first: 0, last: 65 }, Window { first: 600, last: 1439 }])
    == """
      Causeway crossing times for walkers on 2027-03-01 (UTC)
      Set out 00:00 to 01:05
      Set out 10:00 to 23:59
      Do not set out at any other time.

      """
  expect vehicles(2).table_text([])
    == "Causeway crossing times for vehicles on 2027-03-02 (UTC)\nDo not cross.\n"
}

test "a table and its name read back" (slot: Slot, offered: List<Window>) {
  expect slot.read_table(slot.table_text(offered)) == offered
  expect Slot.from_file_name(slot.file_name()) == slot
  expect Slot.from_file_name(slot.notice_name()) is none
}

test "every minute of the day reads back" {
  offered = List.filled_by(minutes_per_day, minute => Window { first: minute, last: minute })
  expect walkers(1).read_table(walkers(1).table_text(offered)) == offered
}

// A change to either would lose every notice that an earlier version has left ready.
test "the closure notice keeps its text and its name" {
  expect closure_notice == "CAUSEWAY CLOSED\nDo not cross. No safe times are available.\n"
  expect walkers(1).notice_name() == ".2027-03-01-walkers.notice"
}

test "other names aren't tables" {
  name = each("", "README", "2027-03-01-walkers", ".2027-03-01-walkers.txt", "2027-03-01-cows.txt")
  expect Slot.from_file_name(name) is none
}

test "a file is judged by what it offers" {
  (slot, forecast) = (walkers(1), forecast_for([(1, "0")]))
  expect slot.judge(table_until(slot, "11:58"), forecast) == :outdated
  expect slot.judge(table_until(slot, "11:59"), forecast) == :current
  expect slot.judge(table_until(slot, "12:00"), forecast) == :unsafe
  expect slot.judge(slot.table_text([]), forecast) == :empty
  expect slot.judge(closure_notice, forecast) == :closed
}

test "a day that's no longer forecast may offer nothing" {
  (slot, forecast) = (walkers(2), forecast_for([(1, "0")]))
  expect slot.judge(table_until(slot, "10:00"), forecast) == :unsafe
  expect slot.judge(slot.table_text([]), forecast) == :current
}

test "a file that's damaged, added to or in the wrong slot is unsafe" {
  (slot, forecast) = (walkers(1), forecast_for([(1, "0")]))
  good = table_until(slot, "11:00")
  for size in 0..good.size { expect slot.judge(good[..size], forecast) == :unsafe }
  bad = each(
    good + "Or at 15:00\n",
    closure_notice + "Set out 15:00 to 16:00\n",
    table_until(slot, "09:00"),
    table_until(walkers(2), "11:00"),
    table_until(vehicles(1), "11:00"),
  )
  expect slot.judge(bad, forecast) == :unsafe
  expect slot.judge([0xff], forecast) == :unsafe
}

test "today comes first, and days that have passed come last" {
  slots = [walkers(1), walkers(2), walkers(9), walkers(4), vehicles(4), walkers(3)]
  expect nearest_first(slots, helpers.march(3))
    == [walkers(3), walkers(4), vehicles(4), walkers(9), walkers(2), walkers(1)]
}
