// Tables follow the forecast's zone, and a change of zone leaves up only what's safe by both
// clocks.
import server/scenarios { CommandResult }
import ../helpers { put_up, shown, vehicles, vehicles_on, walkers_on }
import ../main {
  acknowledged_after, deny_first_table, hourly_tides, low_tide, run_forecast, set_free_bytes,
  with_tool,
}
import ../timetable { closure_notice }

const crossings: Str = "walkers minutes 90 limit 1.8\nvehicles minutes 15 limit 2.1"
const london: Str = "Europe/London"

// With a low tide from 09:00 in UTC, only the vehicles' is safe if it's read as summer time.
fn put_up_july_in_utc() {
  put_up(walkers_on("2026-07-01"), "UTC", ["09:00 to 10:29"])
  put_up(vehicles_on("2026-07-01"), "UTC", ["10:00 to 11:44"])
}

test "a summer evening's tide reaches into the next local day" with scenarios {
  with_tool(() => {
    put_up(walkers_on("2026-07-01"), london, ["21:30 to 22:59"])
    put_up(vehicles_on("2026-07-01"), london, ["21:30 to 23:59"])
    put_up(vehicles_on("2026-07-02"), london, ["00:00 to 00:14"])
    tide = low_tide("2026-07-01T20:30", hours: 3)
    expect run_forecast([crossings, "zone {london}", tide]) == acknowledged_after([
      "published 2026-07-02-walkers.txt",
      "unchanged 2026-07-02-vehicles.txt",
      "unchanged 2026-07-01-walkers.txt",
      "published 2026-07-01-vehicles.txt",
    ])
  })
}

test "the tables for the night when the clocks go forward" with scenarios {
  with_tool(() => {
    put_up(walkers_on("2026-03-29"), london, ["00:00 to 00:59", "02:00 to 02:29"])
    put_up(vehicles_on("2026-03-29"), london, ["00:00 to 00:59", "02:00 to 03:44"])
    tide = low_tide("2026-03-29T00:00", hours: 3)
    expect run_forecast([crossings, "zone {london}", tide]) == acknowledged_after([
      "unchanged 2026-03-29-walkers.txt",
      "unchanged 2026-03-29-vehicles.txt",
    ])
  })
}

test "the tables for the night when the clocks go back" with scenarios {
  with_tool(() => {
    put_up(walkers_on("2026-10-25"), london, ["01:21 to 01:29"])
    put_up(vehicles_on("2026-10-25"), london, ["00:00 to 01:04", "01:21 to 02:44"])
    surge = "surge 2026-10-25T00:20Z 2026-10-25T00:21Z 2.000"
    tide = low_tide("2026-10-24T23:00", hours: 4)
    expect run_forecast([crossings, "zone {london}", surge, tide]) == acknowledged_after([
      "unchanged 2026-10-25-walkers.txt",
      "unchanged 2026-10-25-vehicles.txt",
    ])
  })
}

test "an unknown zone makes a file unsafe, and a forecast wrong" with scenarios {
  with_tool(() => {
    put_up(walkers_on("2026-07-01"), "UTC", ["09:00 to 10:29"])
    put_up(vehicles_on("2026-07-01"), "Europe/Atlantis", ["10:00 to 10:30"])
    tide = low_tide("2026-07-01T09:00", hours: 3)
    expect run_forecast([crossings, "zone UTC", tide]) == acknowledged_after([
      "withdrew  2026-07-01-vehicles.txt",
      "unchanged 2026-07-01-walkers.txt",
      "published 2026-07-01-vehicles.txt",
    ])
    expect run_forecast([crossings, "zone Europe/Londn", tide]) == CommandResult {
      exit_code: 2,
      stderr: "causeway: not acknowledged, and nothing was changed: line 3 of the forecast: "
        + "expected an IANA zone's name, spelt exactly, as in Europe/London\n",
    }
  })
}

test "safe tables in other zones are replaced, and each zone is reported" with scenarios {
  with_tool(() => {
    put_up(walkers_on("2026-12-01"), "UTC", ["09:00 to 10:29"])
    put_up(vehicles_on("2026-12-01"), "Europe/Lisbon", ["09:00 to 11:44"])
    tide = low_tide("2026-12-01T09:00", hours: 3)
    expect run_forecast([crossings, "zone {london}", tide]) == acknowledged_after([
      "published 2026-12-01-walkers.txt",
      "published 2026-12-01-vehicles.txt",
      "rezoned   from Europe/Lisbon to Europe/London",
      "rezoned   from UTC to Europe/London",
    ])
  })
}

test "a change to summer time, and then a forecast that leaves the zone out" with scenarios {
  with_tool(() => {
    put_up_july_in_utc()
    tables: List<Str> = [
      "withdrew  2026-07-01-walkers.txt",
      "published 2026-07-01-walkers.txt",
      "published 2026-07-01-vehicles.txt",
    ]
    tide = low_tide("2026-07-01T09:00", hours: 3)
    expect run_forecast([crossings, "zone {london}", tide])
      == acknowledged_after(tables + ["rezoned   from UTC to Europe/London"])

    later_tide = hourly_tides("2026-07-01T09:00", ["2.0", "1.0", "1.0", "1.0", "1.0", "1.0"])
    surge = "surge 2025-07-01T09:00Z 2025-07-01T18:00Z 0.300"
    expect run_forecast([crossings, surge, later_tide]) == acknowledged_after(
      tables + [
        "rezoned   from Europe/London to UTC",
        "unused    surge 2025-07-01T09:00Z 2025-07-01T18:00Z is outside the tide heights",
      ]
    )
  })
}

test "on a full disk, a change of zone only leaves up what's safe by both clocks" with scenarios {
  with_tool(() => {
    put_up_july_in_utc()
    safe_table = shown(vehicles_on("2026-07-01"))
    set_free_bytes(0)
    tide = low_tide("2026-07-01T09:00", hours: 3)
    result = run_forecast([crossings, "zone {london}", tide])
    expect result.exit_code == 1
    expect result.stdout.lines().map(line => line.cut(':').0) == [
      "withdrew  2026-07-01-walkers.txt",
      "closed    2026-07-01-walkers.txt shows its closure notice",
      "kept      2026-07-01-vehicles.txt shows an older table that is still safe",
      "rezoned   from UTC to Europe/London",
      "acknowledged",
    ]
    scenarios.power_loss()
    expect shown(walkers_on("2026-07-01")) == closure_notice
    expect shown(vehicles_on("2026-07-01")) == safe_table
  })
}

test "whatever fails in a change of zone, the withdrawal comes first" with scenarios {
  with_tool(() => {
    put_up_july_in_utc()
    on_foot = shown(walkers_on("2026-07-01"))
    tide = low_tide("2026-07-01T09:00", hours: 3)
    result = simulate(() => run_forecast([crossings, "zone {london}", tide]))
    scenarios.power_loss()
    by_road = shown(vehicles_on("2026-07-01"))
    if result.exit_code is 0 | 1 or by_road?.contains(london) == true {
      expect shown(walkers_on("2026-07-01")) != on_foot
    }

    // Even the safe table comes down if it can't be read in three tries, with its zone unknown.
    came_down = ["withdrew ", "removed  "].any(
      verdict => result.stdout.contains("{verdict} 2026-07-01-vehicles.txt")
    )
    if result.exit_code is 0 | 1 and not came_down {
      expect by_road?.contains("Set out 10:00") == true and result.stdout.count("rezoned") == 1
    }
  })
}

test "a forecast that's out of turn withdraws by both clocks, and reports no zone" with scenarios {
  with_tool(() => {
    put_up_july_in_utc()
    tide = low_tide("2026-07-01T09:00", hours: 3)
    result = run_forecast([crossings, "zone {london}", "issued 2099-01-01T00:00Z", tide])
    expect result.exit_code == 5
    expect result.stdout.lines() == [
      "withdrew  2026-07-01-walkers.txt",
      "not published: the time of issue is ahead of the clock",
    ]
  })
}

test "a change of zone isn't reported if the update fails" with scenarios {
  with_tool(() => {
    put_up(vehicles(1), "UTC", ["10:00 to 10:30"])
    deny_first_table()
    tide = low_tide("2027-03-01T09:00", hours: 3)
    result = run_forecast([crossings, "zone {london}", tide])
    expect result.exit_code == 3 and not result.stdout.contains("rezoned")
  })
}

test "no zone is reported for a day that isn't forecast, or a damaged table" with scenarios {
  with_tool(() => {
    put_up(walkers_on("2026-07-01"), "UTC", ["23:00 to 23:10"])
    put_up(walkers_on("2026-07-02"), "Europe/Paris", ["at dawn"])
    tide = low_tide("2026-07-01T23:00", hours: 3)
    expect run_forecast([crossings, "zone {london}", tide]) == acknowledged_after([
      "withdrew  2026-07-02-walkers.txt",
      "withdrew  2026-07-01-walkers.txt",
      "published 2026-07-02-walkers.txt",
      "published 2026-07-02-vehicles.txt",
    ])
  })
}
