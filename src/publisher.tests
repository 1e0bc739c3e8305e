import file_details
import system { FakeDisk }
import tasks
import unix { FileControl }
import ./helpers {
  forecast_for, hidden_notice, march, modified, shown, table_until, vehicles, walkers, zone_named,
}
import ./units { IssueTime }

with Fs, Disk, FileInfo, FileControl = FakeDisk.new()

fn run_update(forecast: Forecast, edit progress: Progress, now: Moment = march(1).start_of_day()) {
  _ = update(io.Folder.open_or_create("signs"), forecast, now, edit progress)
}

fn progress_of(forecast: Forecast, now: Moment = march(1).start_of_day()) -> Progress {
  var progress = Progress {}
  run_update(forecast, edit progress, now)
  progress
}

fn update_for(days: [(Int, Str)]) -> List<Write> { progress_of(forecast_for(days)).writes }

fn outcomes_for(days: [(Int, Str)]) -> List<WriteOutcome> {
  update_for(days).map(write => write.outcome)
}

test "each table goes up with a notice beside it, nearest day first" {
  forecast = forecast_for([(1, "0"), (2, "0"), (3, "1")])
  writes = progress_of(forecast, now: march(2).start_of_day()).writes
  expect writes.map(write => write.slot)
    == [walkers(2), vehicles(2), walkers(3), vehicles(3), walkers(1), vehicles(1)]
  expect writes.all(write => write.outcome is :written)
  expect writes.all(write => hidden_notice(write.slot) == closure_notice)
  expect shown(walkers(2)) == table_until(walkers(2), "11:59", tomorrow: "10:59")
  expect shown(vehicles(3)) == table_until(vehicles(3), "11:44")
}

// Kiritimati is 14 hours ahead, so its 3rd begins at 10:00 on the 2nd in UTC, as does a day's tide.
test "the days, and which of them is today, go by the zone" {
  zone = zone_named("Pacific/Kiritimati")
  forecast = Forecast { ..forecast_for([(1, "0"), (2, "0"), (3, "0")]), zone }
  (utc_time, days) = each((9h + 59m, [2, 3, 4]), (10h, [3, 4, 2]))
  progress = progress_of(forecast, now: march(2).start_of_day() + utc_time)
  expect progress.writes.map(write => write.slot)
    == days.flat_map(day => [walkers(day), vehicles(day)])
}

test "the same forecast again needs no room" {
  _ = update_for([(1, "0")])
  Fs.free_bytes = 0
  expect outcomes_for([(1, "0")]) == [:unchanged, :unchanged]
}

test "a notice is replaced once it has been used" {
  _ = update_for([(1, "0")])
  expect outcomes_for([(1, "0.5")]) == [:written, :unchanged]
  expect shown(walkers(1)) == table_until(walkers(1), "10:59")
  expect hidden_notice(walkers(1)) == closure_notice
}

test "a damaged notice is mended, even if its table is unchanged" {
  _ = update_for([(1, "0")])
  io.save("signs/{walkers(1).notice_name()}", "CAUSE")
  expect outcomes_for([(1, "0")]) == [:unchanged, :unchanged]
  expect hidden_notice(walkers(1)) == closure_notice
}

test "a link in a notice's place doesn't keep its sign closed" {
  io.make_folders("signs")
  file_details.make_symlink("nowhere", "signs/{walkers(1).notice_name()}")
  expect outcomes_for([(1, "0")]) == [:written, :written]
}

type Intruder = nothing | other_text | huge_file | link_to_notice | broken_link | pipe | folder

fn Intruder.put_at(self, path: Path) {
  io.remove(path)
  match self {
    :nothing => {}
    :other_text => io.save(path, "Set out at any time\n")
    :huge_file => io.save(path, closure_notice.repeat(2000))
    :link_to_notice => file_details.make_symlink("../elsewhere", path)
    :broken_link => file_details.make_symlink("nowhere", path)
    :pipe => file_details.make_pipe(path, 0o644)
    :folder => io.make_folders(path)
  }
}

test "whatever has taken a table's or a notice's place, one update mends it" {
  slot = walkers(1)
  io.save("elsewhere", closure_notice)
  _ = update_for([(1, "0")])
  each(Intruder.all).put_at("signs/{slot.notice_name()}")
  if each(false, true) { each(Intruder.all).put_at("signs/{slot.file_name()}") }

  expect outcomes_for([(1, "0")]) is [:written | :unchanged, :unchanged]
  expect shown(slot) == table_until(slot, "11:59")

  Fs.free_bytes = 0
  _ = update_for([])
  expect shown(slot) == closure_notice
  expect io.read_text("elsewhere") == closure_notice
}

test "an old table that's still safe stays up if its replacement can't be written" {
  _ = update_for([(1, "0.5")])
  Fs.free_bytes = 0
  expect outcomes_for([(1, "0")]) is [:failed(io.Error { reason: :full, .. }, some(:outdated)), _]
  expect shown(walkers(1)) == table_until(walkers(1), "10:59")
}

test "a table isn't written if its notice can't be" {
  io.make_folders("signs/{walkers(1).notice_name()}/in the way")
  expect outcomes_for([(1, "0")]) is [:failed(_, none), :written]
  expect shown(walkers(1)) is none
}

test "nothing is written while an unsafe table is stuck" {
  io.make_folders("signs/{walkers(2).file_name()}/in the way")
  expect update_for([(1, "0")]) fails io.Error { .. }
  expect Fs.files.is_empty()
}

test "a failed write whose file can't be checked fails the update, after the later writes" {
  Fs.denied = ["signs/{walkers(1).file_name()}"]
  var progress = Progress {}
  forecast = forecast_for([(1, "0")])
  expect run_update(forecast, edit progress) fails io.Error { reason: :denied, .. }
  expect progress.writes.map(write => write.outcome) is [:failed(_, some(:unsafe)), :written]
}

fn update_issued_at(issued: IssueTime, surge: Str) {
  _ = progress_of(Forecast { ..forecast_for([(1, surge)]), issued })
}

test "wherever the power is cut, a new table is only up if its time is remembered" {
  update_issued_at(1, "0")
  Disk.power_loss_after = each(0..20)
  update_issued_at(2, "0.5") catch _ {}
  Disk.restart(each(0..10))
  if shown(walkers(1)) == table_until(walkers(1), "10:59") {
    expect memory.recall(io.Folder.open_to_read("signs")) == 2
  }
}

test "a time isn't remembered while an unsafe table is stuck" {
  io.make_folders("signs/{walkers(2).file_name()}/in the way")
  expect update_issued_at(1, "0") fails io.Error { .. }
  expect memory.recall(io.Folder.open_to_read("signs")) is none
}

test "whatever has taken the remembered time's place, an unsafe table comes down" {
  _ = update_for([(1, "0")])
  each(Intruder.all).put_at("signs/.issued")
  update_issued_at(1, "0.5")
  expect shown(walkers(1)) == table_until(walkers(1), "10:59")
}

// The mode, the owner and the group of a slot's table.
fn permissions_of(slot: Slot) -> (Int, Int, Int) {
  table = file_details.metadata_of(io.open("signs/{slot.file_name()}"))
  (table.mode, table.user, table.group)
}

test "a first table has the umask's permissions, and so has its closure" {
  // An earlier run, with another umask, only had room for the notice.
  Fs.default_umask = 0o077
  Fs.free_bytes = closure_notice.size
  expect outcomes_for([(1, "0")]) is [:failed(_, none), _]

  Fs.default_umask = 0o022
  Fs.free_bytes = 1000
  _ = update_for([(1, "0")])
  expect permissions_of(walkers(1)) == (0o644, 0, 0)
  _ = update_for([])
  expect permissions_of(each(walkers(1), vehicles(1))) == (0o644, 0, 0)
}

test "tables go up on a disk that has no permissions" {
  Fs.fixed_mode = 0o700
  expect outcomes_for([(1, "0")]) == [:written, :written]
  expect outcomes_for([(1, "0.5")]) == [:written, :unchanged]
}

test "two wardens in one group can take turns" {
  Fs.default_umask = 0o007
  io.make_folders("signs")
  file_details.chown("signs", 0, 50)
  (Fs.user, Fs.group) = (1001, 50)
  expect outcomes_for([(1, "0.5")]) == [:written, :written]
  for (user, surge) in [(1002, "0"), (1001, "0.5"), (1002, "0")] {
    Fs.user = user
    expect outcomes_for([(1, surge)]) == [:written, :unchanged]
  }
}

// `chmod 644 signs/*` passes over the notices, which are hidden.
test "a table that was opened up to the signs is still readable after a withdrawal" {
  Fs.default_umask = 0o077
  _ = update_for([(1, "0")])
  file_details.chmod("signs/{walkers(1).file_name()}", 0o644)
  _ = update_for([(1, "0")])
  expect outcomes_for([(1, "0.5")]) == [:written, :unchanged]
  expect permissions_of(walkers(1)) == (0o644, 0, 0)
}

test "read-only tables reopen after a storm, and are still read-only" {
  _ = update_for([(1, "0")])
  file_details.chmod("signs/{walkers(1).file_name()}", 0o444)
  _ = update_for([(1, "0")])
  _ = update_for([])
  expect outcomes_for([(1, "0")]) == [:written, :written]
  expect permissions_of(walkers(1)) == (0o444, 0, 0)
}

// What may happen to the folder between updates.
type Event =
  | run(has_surge: Bool)
  | set_umask(is_private: Bool)
  | set_mode(is_private: Bool, is_read_only: Bool)
  | give_away(user: u8, group: u8)
  | lose_table
  | lose_notice
  | damage_notice

fn Event.happen(self, slot: Slot) {
  table: Path = "signs/{slot.file_name()}"
  match self {
    :run(has_surge) => _ = update_for([(1, if has_surge { "0.5" } else { "0" })])
    :set_umask(is_private) => Fs.default_umask = if is_private { 0o077 } else { 0o022 }
    :set_mode(is_private, is_read_only) => if io.exists(table) {
      mode = if is_private { 0o640 } else { 0o664 }
      file_details.chmod(table, if is_read_only { mode & 0o444 } else { mode })
    }
    :give_away(user, group) => if io.exists(table) { file_details.chown(table, user, group) }
    :lose_table => io.remove(table)
    :lose_notice => io.remove("signs/{slot.notice_name()}")
    :damage_notice => if edit Fs.files.get("signs/{slot.notice_name()}") is some(text) {
      text.clear()
    }
  }
}

test "whoever can read a table after an update can read its closure" (events: List<Event>) {
  slot = walkers(1)
  _ = update_for([(1, "0.5")])
  for event in events { event.happen(slot) }

  // The last update may have room for the notice alone.
  Fs.free_bytes = each(closure_notice.size, 1000)
  _ = update_for([(1, "0")])
  if shown(slot) is none { return }
  before = permissions_of(slot)
  io.sync("signs/{slot.file_name()}")
  Disk.restart(each(0..3))

  Fs.free_bytes = 0
  _ = update_for([])
  expect shown(slot) == closure_notice
  expect permissions_of(slot) == before
}

test "whatever has happened to its files, a sign reopens when there's room" (events: List<Event>) {
  _ = update_for([(1, "0.5")])
  for event in events { event.happen(walkers(1)) }
  expect outcomes_for([(1, "0")]) is [:written | :unchanged, :unchanged]
  expect shown(walkers(1)) == table_until(walkers(1), "11:59")
}

fn undated_after(days: [(Int, Str)]) -> List<Slot> {
  progress = progress_of(forecast_for(days))
  expect progress.failed_writes() == progress.undated.size
  progress.undated.map(closure => closure.slot)
}

// Puts up the tables for the 1st, and returns the time a minute later.
fn publish_and_wait() -> Moment {
  _ = update_for([(1, "0")])
  _ = tasks.sleep(1m)
  Clock.now()
}

test "a closure that can't be dated stays up, and the next update dates it" {
  start = publish_and_wait()
  FileControl.set_times_in.answer_next(:failed(:other))
  expect undated_after([]).size == 1
  expect shown(each(walkers(1), vehicles(1))) == closure_notice

  Fs.free_bytes = 0
  expect undated_after([]).is_empty()
  expect modified(walkers(1)) > start and modified(vehicles(1)) > start
}

test "a closure whose time may not be set is replaced by a copy" {
  start = publish_and_wait()
  FileControl.set_times_in.answer_next(:failed(:denied))
  expect undated_after([]).is_empty()
  slot = each(walkers(1), vehicles(1))
  expect shown(slot) == closure_notice and modified(slot) > start
}

test "no copy is written while an unsafe table is stuck" {
  _ = publish_and_wait()
  io.make_folders("signs/{walkers(2).file_name()}/in the way")
  FileControl.set_times_in.answer_next(:failed(:denied))
  writes = Disk.write_at.calls.size
  expect undated_after([]) fails io.Error { .. }
  expect Disk.write_at.calls.size == writes
}

test "a closure that can't be dated doesn't keep its new table down" {
  _ = publish_and_wait()
  FileControl.set_times_in.answer_next(:failed(:other))
  expect undated_after([(1, "0.5")]) == [walkers(1)]
  expect shown(walkers(1)) == table_until(walkers(1), "10:59")
}
