import system { FakeDisk }
import ./helpers { forecast_for, in_utc, march, put_up, shown, table_until, vehicles, walkers }
import ./tides { Crossing, Reading, Water }
import ./timetable { Table, closure_notice }
import ./windows { Window }

with Fs, Disk, FileInfo, FileControl = FakeDisk.new()

fn withdraw_for(forecast: Forecast) -> Sweep {
  withdraw_unsafe(io.Folder.open_to_edit("signs"), forecast, march(1))
}

// Withdraws what a surge on the 1st and 2nd makes unsafe for walkers.
fn withdraw_for_surge() -> Sweep { withdraw_for(forecast_for([(1, "0.5"), (2, "0.5")])) }

// Fails if the withdrawal does.
fn outcomes_of_surge() -> List<(Slot, WithdrawalOutcome)> {
  sweep = withdraw_for_surge()
  if sweep.failure is some(e) { fail e }
  sweep.withdrawals.map(each => (each.slot, each.outcome))
}

test "on a full disk, unsafe tables are closed and the rest are left alone" {
  put_up(walkers(1), "UTC", ["10:00 to 11:59"])
  put_up(vehicles(1), "UTC", ["10:00 to 12:44"])
  put_up(walkers(2), "UTC", ["10:00 to 10:30"])
  put_up(vehicles(3), "UTC", ["10:00 to 12:44"])
  io.save("signs/README", "not a table")
  Fs.free_bytes = 0

  expect outcomes_of_surge() == [(walkers(1), :closed), (vehicles(3), :closed)]
  expect shown(each(walkers(1), vehicles(3))) == closure_notice
  expect shown(vehicles(1)) == table_until(vehicles(1), "12:44")
  expect shown(walkers(2)) == table_until(walkers(2), "10:30")
  expect Fs.files.has("signs/README")
}

test "a withdrawal survives a power cut" {
  put_up(walkers(1), "UTC", ["10:00 to 11:59"])
  _ = outcomes_of_surge()
  Disk.restart(each(0..10))
  expect shown(walkers(1)) == closure_notice
}

test "what a killed run renamed is made durable by the next" {
  put_up(walkers(1), "UTC", ["10:00 to 11:59"])
  expect take_down(io.Folder.open_to_edit("signs"), walkers(1)) == :closed
  expect outcomes_of_surge().is_empty()
  Disk.restart(each(0..10))
  expect shown(walkers(1)) == closure_notice
}

test "a table whose notice is lost or damaged is removed" {
  put_up(walkers(1), "UTC", ["10:00 to 11:59"])
  notice: Path = "signs/{walkers(1).notice_name()}"
  if each(true, false) { io.remove(notice) } else { io.save(notice, "Set out at any time\n") }
  expect outcomes_of_surge() == [(walkers(1), :removed)]
  expect shown(walkers(1)) is none
}

test "a table whose notice can't be renamed is removed" {
  put_up(walkers(1), "UTC", ["10:00 to 11:59"])
  Fs.failing_changes = [0, 0, 0]
  expect outcomes_of_surge() == [(walkers(1), :removed)]
  expect shown(walkers(1)) is none
}

test "a table that won't come down is a failure, but doesn't keep the others up" {
  put_up(walkers(1), "UTC", ["10:00 to 11:59"])
  put_up(walkers(2), "UTC", ["10:00 to 11:59"])
  Fs.failing_changes = [0, 0, 0, 0]  // Each rename fails, and then the removal.
  sweep = withdraw_for_surge()
  expect sweep.failure is not none
  expect sweep.withdrawals.map(each => each.outcome) is [:stuck(_), :closed]
  Disk.restart(each(0..10))
  expect shown(walkers(2)) == closure_notice
}

test "a sync that fails is a failure" {
  put_up(walkers(1), "UTC", ["10:00 to 11:59"])
  Fs.failing_syncs = 1
  expect outcomes_of_surge() fails io.Error { .. }
}

test "a passing error doesn't cost a safe table or a notice" {
  put_up(walkers(1), "UTC", ["10:00 to 11:59"])
  put_up(walkers(2), "UTC", ["10:00 to 10:30"])
  Fs.failing_calls = [each(0..40)]
  _ = outcomes_of_surge() catch _ { [] }
  Fs.failing_calls = []
  _ = outcomes_of_surge()
  expect shown(walkers(1)) == closure_notice
  expect shown(walkers(2)) == table_until(walkers(2), "10:30")
}

test "a table that can't be read at all is closed" {
  put_up(walkers(2), "UTC", ["10:00 to 10:30"])
  for _ in 0..attempts { Fs.read.answer_next(:failed(:other)) }
  expect outcomes_of_surge() == [(walkers(2), :closed)]
}

test "a table's zone is found by any of the tries to read it, and otherwise isn't known" {
  put_up(walkers(1), "UTC", ["10:00 to 10:30"])
  errors = each(0..=attempts)
  for _ in 0..errors { Fs.read.answer_next(:failed(:other)) }
  forecast = Forecast { ..forecast_for([(1, "0")]), zone: helpers.zone_named("Europe/London") }
  sweep = withdraw_for(forecast)
  expect sweep.failure is none
  if errors < attempts {
    expect sweep.withdrawals.is_empty()
    expect sweep.foreign == [ForeignTable { slot: walkers(1), zone: Zone.utc() }]
  } else {
    expect shown(walkers(1)) == closure_notice and sweep.foreign.is_empty()
  }
}

test "the longest table isn't too large to read" {
  var water = Water.new()
  for hour in 0..=25 {
    expect water.add_reading(Reading { at: march(1).day_number() * 1440 + hour * 60, height: 0.0 })
  }

  crossing = Crossing { minutes: 1, limit: 1.0 }
  offered = List.filled_by(720, i => Window { first: 2 * i, last: 2 * i })
  signs = io.Folder.open_or_create("signs")
  table = Table { ..in_utc(offered), tomorrow: offered[0] }
  signs.save(vehicles(1).file_name(), vehicles(1).table_text(table))
  forecast = Forecast { walkers: crossing, vehicles: crossing, water }
  expect inspect(signs, vehicles(1), forecast)?.standing == :outdated
}
