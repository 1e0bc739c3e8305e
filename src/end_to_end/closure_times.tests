// Whatever replaces an unsafe table looks newer than it, to a sign that only fetches newer files.
import file_details
import io
import system
import server/scenarios { CommandResult, main_host, run_command }
import ../helpers { forecast_text, modified, shown, walkers }
import ../main { by_hand, long_storm, set_free_bytes, with_tool }
import ../timetable { Slot, closure_notice }

fn machine_time() -> Moment { by_hand(() => Clock.now()) }

fn set_modified(slot: Slot, to: Moment) {
  at = system.FileTime.of(to)
  by_hand(() => file_details.set_times("signs/{slot.file_name()}", at, at))
}

fn is_gone_or_dated(since: Moment) -> Bool {
  shown(walkers(1)) is none or modified(walkers(1)) >= since
}

// What may keep a new table from following a closure.
type Hindrance = nothing | full_disk | out_of_turn | stuck_table | unreadable_time | dropped_day

// Runs a forecast that makes the walkers' table for the 1st unsafe.
fn Hindrance.run_storm(self) -> CommandResult {
  var forecast = long_storm()
  match self {
    :nothing => {}
    :full_disk => set_free_bytes(0)
    :out_of_turn => forecast = "issued 2099-01-01T00:00Z\n" + forecast
    :stuck_table => scenarios.write_file("signs/{walkers(3).file_name()}/in the way", "")
    :unreadable_time => main_host().edit_disk((edit disk) => disk.denied = ["signs/.issued"])
    :dropped_day => forecast = forecast_text([(2, "0")])
  }

  run_command("- signs", input: forecast)
}

test "a closure on a full disk looks newer than the table that it replaced" with scenarios {
  with_tool(() => {
    expect run_command("calm signs").exit_code == 0
    table = modified(walkers(1))
    scenarios.wait(1m)
    set_free_bytes(0)
    expect run_command("storm signs").exit_code == 1
    expect shown(walkers(1)) == closure_notice
    expect modified(walkers(1)) > table
  })
}

test "whatever takes an unsafe table's place looks newer than it, and than the withdrawal"
    with scenarios {
  with_tool(() => {
    expect run_command("calm signs").exit_code == 0
    set_modified(walkers(1), machine_time() + each(-24h, 0s, 24h))
    table = modified(walkers(1))
    scenarios.wait(1m)
    start = machine_time()
    expect not each(Hindrance.all).run_storm().stdout.contains("undated")
    scenarios.power_loss()
    expect shown(walkers(1))?.contains("Set out 10:00 to 11:59") == false
    expect modified(walkers(1)) > max(table, start)
  })
}

test "after a kill, a power cut or a failing disk, the next update dates the closure"
    with scenarios {
  with_tool(() => {
    expect run_command("calm signs").exit_code == 0
    table = modified(walkers(1))
    scenarios.wait(1m)
    start = machine_time()
    first = simulate(() => Hindrance.out_of_turn.run_storm())
    scenarios.power_loss()

    // If the clock was set back, the withdrawal may have been before `start`.
    since = if machine_time() < start { table } else { start }
    if first.exit_code == 5 and not first.stdout.contains("undated") {
      expect is_gone_or_dated(since)
    }

    expect Hindrance.out_of_turn.run_storm().exit_code == 5
    expect is_gone_or_dated(since)
  })
}

test "a killed run's closure is no older than its table, even if that was ahead of the clock"
    with scenarios {
  with_tool(() => {
    expect run_command("calm signs").exit_code == 0
    if each(false, true) {
      scenarios.move_clock(-1h)
    } else {
      set_modified(walkers(1), machine_time() + 1h)
      expect run_command("calm signs").exit_code == 0
    }

    // This is as far as the killed run got.
    table = modified(walkers(1))
    by_hand(() => io.rename("signs/{walkers(1).notice_name()}", "signs/{walkers(1).file_name()}"))
    expect Hindrance.out_of_turn.run_storm().exit_code == 5
    expect modified(walkers(1)) >= table
  })
}
