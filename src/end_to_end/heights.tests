// Missing readings, limits that are too high, and surges that meet no tide.
import server/scenarios { CommandResult, run_command }
import ../helpers { forecast_text, put_up, vehicles_on, walkers_on }
import ../main {
  acknowledged_after, deny_first_table, hourly_tides, last_line, low_tide, run_forecast, with_tool,
}

fn crossings(vehicles_limit: Str = "2.1") -> Text {
  "walkers minutes 60 limit 1.8\nvehicles minutes 15 limit {vehicles_limit}"
}

test "a mark for a missing reading isn't taken for a low tide" with scenarios {
  with_tool(() => {
    put_up(walkers_on("2027-01-08"), "UTC", ["09:00 to 09:59"])
    put_up(vehicles_on("2027-01-08"), "UTC", [])
    tides = hourly_tides("2027-01-08T09:00", ["-99", "-99", "-99", "3.0"])
    expect run_forecast([crossings(), tides]) == acknowledged_after([
      "withdrew  2027-01-08-walkers.txt",
      "published 2027-01-08-walkers.txt",
      "unchanged 2027-01-08-vehicles.txt",
    ])
    expect last_line(walkers_on("2027-01-08")) == "Do not cross."
  })
}

test "a height is missing at -20 m, and not just above" with scenarios {
  with_tool(() => {
    put_up(walkers_on("2027-01-08"), "UTC", ["09:00 to 09:59", "13:00 to 13:59"])
    put_up(vehicles_on("2027-01-08"), "UTC", ["09:00 to 10:44", "13:00 to 14:44"])
    tides = hourly_tides("2027-01-08T09:00", ["1.0", "-19.999", "1.0", "-20", "1.0", "1.0", "1.0"])
    expect run_forecast([crossings(), tides]) == acknowledged_after([
      "unchanged 2027-01-08-walkers.txt",
      "unchanged 2027-01-08-vehicles.txt",
    ])
  })
}

test "so is a correction, for the whole of its surge" with scenarios {
  with_tool(() => {
    put_up(walkers_on("2027-01-08"), "UTC", ["10:00 to 10:59"])
    put_up(vehicles_on("2027-01-08"), "UTC", ["10:00 to 11:44"])
    surges = "surge 2027-01-08T09:00Z 2027-01-08T10:00Z -20\n"
      + "surge 2027-01-08T10:00Z 2027-01-08T12:00Z -19.999"
    tides = hourly_tides("2027-01-08T09:00", ["3.0", "3.0", "3.0", "3.0"])
    expect run_forecast([crossings(vehicles_limit: "19.999"), surges, tides])
      == acknowledged_after([
        "unchanged 2027-01-08-walkers.txt",
        "unchanged 2027-01-08-vehicles.txt",
      ])
  })
}

test "a limit of 20 m is a wrong line" with scenarios {
  with_tool(() => {
    tide = low_tide("2027-01-08T09:00", hours: 3)
    result = run_forecast([crossings(vehicles_limit: each("20", "180")), tide])
    expect result.exit_code == 2 and result.stdout == "" and result.stderr.contains("line 2")
  })
}

test "a surge in the wrong year is accepted, and reported" with scenarios {
  with_tool(() => {
    expect run_command("- signs", input: forecast_text([(1, "0")])).exit_code == 0
    misdated = forecast_text([(1, "0.5")])
      .replace("2027-03-01T12:00Z 2027-03-01T13:00Z", "2026-03-01T12:00Z 2026-03-01T13:00Z")
    expect run_command("- signs", input: misdated) == CommandResult {
      stdout: """
        unchanged 2027-03-01-walkers.txt
        unchanged 2027-03-01-vehicles.txt
        unused    surge 2026-03-01T12:00Z 2026-03-01T13:00Z is outside the tide heights
        acknowledged: no unsafe times are published

        """,
    }
  })
}

test "unused surges aren't reported without an acknowledgement" with scenarios {
  with_tool(() => {
    deny_first_table()
    (issue, exit_code) = each(("", 3), ("issued 2099-01-01T00:00Z\n", 5))
    leftover = "surge 2026-03-01T12:00Z 2026-03-01T13:00Z 1\n"
    result = run_command("- signs", input: issue + leftover + forecast_text([(1, "0")]))
    expect result.exit_code == exit_code and not result.stdout.contains("unused")
  })
}
