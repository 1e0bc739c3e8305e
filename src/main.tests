// Runs the real main on a simulated machine. The tests that use this are in end_to_end/, which has
// a file for each subject.
import time
import server/scenarios { CommandResult, main_host, run_command }
import ./helpers { forecast_text, shown, vehicles, walkers }
import ./timetable { Slot }

// Every slot that `calm`, `storm` or `long_storm` reaches.
pub const slots = [walkers(1), vehicles(1), walkers(2), vehicles(2), walkers(3), vehicles(3)]

// From `calm` to `storm`, the walkers' window shrinks on the 1st and grows on the 2nd. The
// vehicles' windows don't change.
pub fn with_tool(scene: fn()) {
  calm = forecast_text([(1, "0"), (2, "0.5")])
  storm = forecast_text([(1, "0.5"), (2, "0")])
  scenarios.run(main, autostart: false, files: [("calm", calm), ("storm", storm)], () => {
    main_host().run_function(() => io.make_folders("signs") catch e { panic("{e}") })
    scene()
  })
}

pub fn set_free_bytes(size: Int) { main_host().edit_disk((edit disk) => disk.free_bytes = size) }

// The listing doesn't have this name, so the withdrawal passes, and only the write finds the fault.
pub fn deny_first_table() {
  main_host().edit_disk((edit disk) => disk.denied = ["signs/2027-03-01-walkers.txt"])
}

// Acts on the machine's files, as the warden would by hand.
pub fn by_hand<T: Owned>(act: fn() -> T fails io.Error) -> T {
  main_host().run_function(() => act() catch e { panic("{e}") })
}

// Like `storm`, but it also adds a day.
pub fn long_storm() -> Text { forecast_text([(1, "0.5"), (2, "0"), (3, "0")]) }

// A forecast for the 1st, issued at that time of its morning. A test's clock starts at 09:00.
pub fn issued_at(clock: Str, surge: Str) -> Text {
  "issued 2027-03-01T{clock}Z\n" + forecast_text([(1, surge)])
}

// Pipes in a forecast that has just these lines, and then its `end`.
pub fn run_forecast(lines: [Str]) -> CommandResult {
  run_command("- signs", input: "{lines.join("\n")}\nend\n")
}

// The lines for tide heights that are an hour apart, from a time in UTC such as "2027-01-08T09:00".
pub fn hourly_tides(start: Str, heights: [Str]) -> Text {
  first = time.parse("{start}:00Z") else panic("the time is well formed")
  List.filled_by(heights.size, hour => "tide {first + 1h * hour} {heights[hour]}").join("\n")
}

// The lines for a tide that stays at 1 m for this many hours.
pub fn low_tide(start: Str, hours: Size) -> Text {
  hourly_tides(start, List.filled(hours + 1, "1.0"))
}

pub fn acknowledged_after(lines: [Str]) -> CommandResult {
  CommandResult { stdout: "{lines.join("\n")}\nacknowledged: no unsafe times are published\n" }
}

pub fn last_line(slot: Slot) -> Text? { try (try shown(slot)).lines().last() }
