// Runs the real main on a simulated machine. The tests that use this are in end_to_end/, which has
// a file for each subject.
import time
import server/scenarios { CommandResult, main_host, run_command }
import ./helpers { forecast_text, shown, vehicles, walkers }
import ./timetable { Slot }

// From `calm` to `storm`, the walkers' window shrinks on the 1st and grows on the 2nd. The
// vehicles' windows don't change.
pub fn with_tool(scene: fn()) {
  calm = forecast_text([(1, "0"), (2, "0.5")])
  storm = forecast_text([(1, "0.5"), (2, "0")])
  scenarios.run(main, autostart: false, files: [("calm", calm), ("storm", storm)], () => {
    main_host().run_function(() => io.make_folders("signs") catch e { panic("{e}") })
    scene()
  })
}

pub fn set_free_bytes(size: Int) { main_host().edit_disk((edit disk) => disk.free_bytes = size) }

// The listing doesn't have this name, so the withdrawal passes, and only the write finds the fault.
pub fn deny_first_table() {
  main_host().edit_disk((edit disk) => disk.denied = ["signs/2027-03-01-walkers.txt"])
}

// Acts on the machine's files, as the warden would by hand.
pub fn by_hand<T: Owned>(act: fn() -> T fails io.Error) -> T {
  main_host().run_function(() => act() catch e { panic("{e}") })
}

// Like `storm`, but it also adds a day.
pub fn long_storm() -> Text { forecast_text([(1, "0.5"), (2, "0"), (3, "0")]) }

// A forecast for the 1st, issued at that time of its morning. A test's clock starts at 09:00.
pub fn issued_at(clock: Str, surge: Str) -> Text {
  "issued 2027-03-01T{clock}Z\n" + forecast_text([(1, surge)])
}

pub fn acknowledged_after(lines: [Str]) -> CommandResult {
  CommandResult { stdout: "{lines.join("\n")}\nacknowledged: no unsafe times are published\n" }
}

pub fn last_line(slot: Slot) -> Text? { try (try shown(slot)).lines().last() }

pub const slots = [walkers(1), vehicles(1), walkers(2), vehicles(2), walkers(3), vehicles(3)]

pub const london: Str = "Europe/London"

// Pipes in a tide of 1 m from 09:00 to 12:00 on 8 January, between these other lines.
pub fn run_january(before: Str, after: Str = "") -> CommandResult {
  var text = "walkers minutes 90 limit 1.8\nvehicles minutes 15 limit 2.1\n{before}\n"
  for hour in 9..=12 { text.add("tide 2027-01-08T{hour.zero_pad(2)}:00Z 1.0\n") }
  run_command("- signs", input: "{text}{after}\nend\n")
}

// Pipes in these lines, and a tide of 1 m at `start` and in each of the `hours` after it.
pub fn run_low_tide(lines: Str, start: Str, hours: Int = 3) -> CommandResult {
  var text = "walkers minutes 90 limit 1.800\nvehicles minutes 15 limit 2.100\n{lines}\n"
  first = time.parse("{start}:00Z") else panic("the time is well formed")
  for hour in 0..=hours { text.add("tide {first + 1h * hour} 1.000\n") }
  run_command("- signs", input: "{text}end\n")
}

// Pipes in these lines and tide heights, for crossings of 30 and 15 minutes.
pub fn run_tides(lines: Str, tides: [Str]) -> CommandResult {
  crossings = "walkers minutes 30 limit 1.8\nvehicles minutes 15 limit 2.1\n"
  heights = tides.map(tide => "tide {tide}\n").join("")
  run_command("- signs", input: "{crossings}{lines}\n{heights}end\n")
}

// Pipes in these lines, and then these heights for each hour from 09:00 on 8 January.
pub fn run_heights(heights: [Str], vehicles_limit: Str = "2.1", lines: Str = "") -> CommandResult {
  var text = "walkers minutes 60 limit 1.8\nvehicles minutes 15 limit {vehicles_limit}\n{lines}"
  for i, height in heights {
    text.add("tide 2027-01-08T{(9 + i).zero_pad(2)}:00Z {height}\n")
  }

  run_command("- signs", input: "{text}end\n")
}
