// A table's line about tomorrow: what it says, and when it has the table withdrawn.
import server/scenarios { CommandResult, run_command }
import ../helpers { date_named, forecast_text, put_up, shown, vehicles_on, walkers, walkers_on }
import ../main {
  acknowledged_after, hourly_tides, last_line, low_tide, run_forecast, set_free_bytes, with_tool,
}
import ../timetable { Slot, closure_notice }

const crossings: Str = "walkers minutes 30 limit 1.8\nvehicles minutes 15 limit 2.1"
const london: Str = "Europe/London"

// This takes the end off the walkers' first window on 2 July, and changes no other window.
const dawn_surge: Str = "surge 2026-07-02T02:50Z 2026-07-02T03:00Z 0.9"

// The tide is low for an hour on 1 July, and twice on the 2nd. `after_dawn` has any heights for the
// hours after the first of those.
fn run_july(lines: Str = "", after_dawn: [Str] = []) -> CommandResult {
  run_forecast([
    crossings,
    "zone {london}",
    lines,
    low_tide("2026-07-01T13:00", hours: 1),
    low_tide("2026-07-02T02:00", hours: 1),
    hourly_tides("2026-07-02T04:00", after_dawn),
    low_tide("2026-07-02T14:00", hours: 1),
  ])
}

fn put_up_july(has_lines: Bool) {
  for (first, end) in [(walkers_on("2026-07-01"), "29"), (vehicles_on("2026-07-01"), "44")] {
    (afternoon, dawn, later) = ("14:00 to 14:{end}", "03:00 to 03:{end}", "15:00 to 15:{end}")
    put_up(first, london, [afternoon], if has_lines { dawn[..] } else { none })
    put_up(Slot { ..first, day: date_named("2026-07-02") }, london, [dawn, later])
  }
}

test "a table ends with tomorrow's first window, and follows it as it grows" with scenarios {
  with_tool(() => {
    put_up_july(has_lines: true)
    expect run_july() == acknowledged_after([
      "unchanged 2026-07-02-walkers.txt",
      "unchanged 2026-07-02-vehicles.txt",
      "unchanged 2026-07-01-walkers.txt",
      "unchanged 2026-07-01-vehicles.txt",
    ])
    expect run_july(after_dawn: ["2.0"]) == acknowledged_after([
      "unchanged 2026-07-02-walkers.txt",
      "published 2026-07-02-vehicles.txt",
      "unchanged 2026-07-01-walkers.txt",
      "published 2026-07-01-vehicles.txt",
    ])
    expect last_line(vehicles_on("2026-07-01")) == "Tomorrow's first window is 03:00 to 04:44."
  })
}

test "tables from before there was such a line get it, and aren't withdrawn" with scenarios {
  with_tool(() => {
    put_up_july(has_lines: false)
    expect run_july() == acknowledged_after([
      "unchanged 2026-07-02-walkers.txt",
      "unchanged 2026-07-02-vehicles.txt",
      "published 2026-07-01-walkers.txt",
      "published 2026-07-01-vehicles.txt",
    ])
    expect last_line(walkers_on("2026-07-01")) == "Tomorrow's first window is 03:00 to 03:29."
  })
}

test "tomorrow's window is whole, even if it carries on from today's into a new year"
    with scenarios {
  with_tool(() => {
    put_up(walkers_on("2025-12-31"), "UTC", [], tomorrow: "00:00 to 00:29")
    put_up(vehicles_on("2025-12-31"), "UTC", ["23:00 to 23:59"], tomorrow: "00:00 to 00:44")
    put_up(walkers_on("2026-01-01"), "UTC", ["00:00 to 00:29"])
    put_up(vehicles_on("2026-01-01"), "UTC", ["00:00 to 00:44"])
    tides = hourly_tides("2025-12-31T23:00", ["2.0", "1.0", "1.0"])
    expect run_forecast([crossings, tides]) == acknowledged_after([
      "unchanged 2026-01-01-walkers.txt",
      "unchanged 2026-01-01-vehicles.txt",
      "unchanged 2025-12-31-walkers.txt",
      "unchanged 2025-12-31-vehicles.txt",
    ])
  })
}

test "there's no line if the next date has no window, or gets no table" with scenarios {
  with_tool(() => {
    put_up(walkers_on("2026-07-01"), "UTC", ["09:00 to 09:29"])
    put_up(vehicles_on("2026-07-01"), "UTC", ["09:00 to 09:44"], tomorrow: "10:00 to 10:44")
    put_up(walkers_on("2026-07-02"), "UTC", [])
    put_up(vehicles_on("2026-07-02"), "UTC", ["10:00 to 10:44"])
    result = run_forecast([
      crossings,
      low_tide("2026-07-01T09:00", hours: 1),
      hourly_tides("2026-07-02T10:00", ["2.0", "2.0"]),
      low_tide("2026-07-04T11:00", hours: 1),
    ])
    expect result == acknowledged_after([
      "published 2026-07-04-walkers.txt",
      "published 2026-07-04-vehicles.txt",
      "unchanged 2026-07-02-walkers.txt",
      "unchanged 2026-07-02-vehicles.txt",
      "unchanged 2026-07-01-walkers.txt",
      "unchanged 2026-07-01-vehicles.txt",
    ])
  })
}

test "tomorrow's first window ends where the clocks go forward" with scenarios {
  with_tool(() => {
    put_up(walkers_on("2026-03-28"), london, [], tomorrow: "00:00 to 00:59")
    put_up(vehicles_on("2026-03-28"), london, [], tomorrow: "00:00 to 00:59")
    tides = "tide 2026-03-28T18:00Z 4.0\n" + low_tide("2026-03-29T00:00", hours: 2)
    expect run_forecast([crossings, "zone {london}", tides]) == acknowledged_after([
      "published 2026-03-29-walkers.txt",
      "published 2026-03-29-vehicles.txt",
      "unchanged 2026-03-28-walkers.txt",
      "unchanged 2026-03-28-vehicles.txt",
    ])
  })
}

test "the calendar's last day has no line" with scenarios {
  with_tool(() => {
    expect run_forecast([crossings, low_tide("9999-12-31T22:59", hours: 1)]).exit_code == 0
    expect last_line(walkers_on("9999-12-31")) == "Do not set out at any other time."
  })
}

test "a surge tomorrow withdraws today's table, and then its line follows" with scenarios {
  with_tool(() => {
    put_up_july(has_lines: true)
    expect run_july(dawn_surge) == acknowledged_after([
      "withdrew  2026-07-02-walkers.txt",
      "withdrew  2026-07-01-walkers.txt",
      "published 2026-07-02-walkers.txt",
      "unchanged 2026-07-02-vehicles.txt",
      "published 2026-07-01-walkers.txt",
      "unchanged 2026-07-01-vehicles.txt",
    ])
    expect last_line(walkers_on("2026-07-01")) == "Tomorrow's first window is 03:00 to 03:19."
  })
}

test "an unsafe line comes down on a full disk, and for a forecast that's out of turn"
    with scenarios {
  with_tool(() => {
    put_up_july(has_lines: true)
    set_free_bytes(0)
    (issue, exit_code) = each(("", 1), ("issued 2099-01-01T00:00Z", 5))
    expect run_july("{issue}\n{dawn_surge}").exit_code == exit_code
    scenarios.power_loss()
    expect shown(walkers_on("2026-07-01")) == closure_notice
    expect last_line(vehicles_on("2026-07-01")) == "Tomorrow's first window is 03:00 to 03:44."
  })
}

test "whatever fails, an unsafe line is down before a write or an acknowledgement" with scenarios {
  with_tool(() => {
    put_up_july(has_lines: true)
    result = simulate(() => run_july(dawn_surge))
    scenarios.power_loss()
    is_written = shown(walkers_on("2026-07-02"))?.contains("03:19") == true
    if result.exit_code is 0 | 1 or is_written {
      expect shown(walkers_on("2026-07-01"))?.contains("03:29") != true
    }
  })
}

test "a day that's no longer forecast keeps its line only while that's safe" with scenarios {
  with_tool(() => {
    put_up(walkers(1), "UTC", [], tomorrow: "10:00 to 11:30")
    before = shown(walkers(1))
    expect run_command("- signs", input: forecast_text([(2, "0")])).exit_code == 0
    expect shown(walkers(1)) == before
    expect run_command("- signs", input: forecast_text([(2, "0.5")])).exit_code == 0
    expect shown(walkers(1)) == closure_notice
  })
}

test "on a full disk, a table is kept if its line is missing, or is still safe" with scenarios {
  with_tool(() => {
    put_up_july(has_lines: each(false, true))
    before = shown(vehicles_on("2026-07-01"))
    set_free_bytes(0)
    result = run_july(after_dawn: ["2.0"])
    expect result.stdout.contains("kept      2026-07-01-vehicles.txt")
    expect shown(vehicles_on("2026-07-01")) == before
  })
}

test "a failed write leaves an older table that says not to cross closed, line or not"
    with scenarios {
  with_tool(() => {
    tomorrow: Str? = each(none, "10:00 to 10:30")
    put_up(walkers(1), "UTC", [], tomorrow)
    before = shown(walkers(1))
    set_free_bytes(0)
    result = run_command("- signs", input: forecast_text([(1, "0"), (2, "0")]))
    expect result.stdout.starts_with("closed    2027-03-01-walkers.txt shows an older table that")
    expect shown(walkers(1)) == before
  })
}

test "a table that rightly says not to cross is kept if only its notice fails" with scenarios {
  with_tool(() => {
    put_up(walkers(1), "UTC", [], tomorrow: "10:00 to 10:29")
    scenarios.write_file("signs/{walkers(1).notice_name()}", "")
    set_free_bytes(0)
    tides = "tide 2027-03-01T10:00Z 4\n" + low_tide("2027-03-02T10:00", hours: 1)
    result = run_forecast([crossings, tides])
    expect result.stdout.starts_with("kept      2027-03-01-walkers.txt shows the right times")
  })
}
