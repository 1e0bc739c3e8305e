// A forecast's time of issue decides whether it's published, but never whether it withdraws.
import io
import server/scenarios { CommandResult, main_host, run_command, start_command }
import ../helpers { forecast_text, hidden_notice, march, shown, table_until, vehicles, walkers }
import ../main {
  acknowledged_after, hourly_tides, issued_at, long_storm, low_tide, run_forecast, set_free_bytes,
  slots, with_tool,
}
import ../timetable { closure_notice }

test "an older, calm forecast doesn't undo a storm's" with scenarios {
  with_tool(() => {
    expect run_command("- signs", input: issued_at("07:00", "0.5")).exit_code == 0
    result = run_command("- signs", input: issued_at("06:59", "0"))
    expect shown(walkers(1)) == table_until(walkers(1), "10:59")
    expect result == CommandResult {
      exit_code: 5,
      stdout: "not published: the signs follow a forecast issued 2027-03-01T07:00Z\n",
    }
  })
}

test "nor does one that was issued a second earlier" with scenarios {
  with_tool(() => {
    expect run_command("- signs", input: issued_at("07:00:05", "0.5")).exit_code == 0
    expect run_command("- signs", input: issued_at("07:00:04", "0")) == CommandResult {
      exit_code: 5,
      stdout: "not published: the signs follow a forecast issued 2027-03-01T07:00:05Z\n",
    }

    expect shown(walkers(1)) == table_until(walkers(1), "10:59")
  })
}

test "a calm forecast and a storm's, a second apart" with scenarios {
  with_tool(() => {
    crossings = "walkers minutes 60 limit 1.8\nvehicles minutes 15 limit 2.1"
    calm = low_tide("2027-01-08T09:00", hours: 3)
    storm = hourly_tides("2027-01-08T09:00", ["2.0", "2.0", "2.0", "2.0"])
    expect run_forecast([crossings, "issued 2027-01-08T07:00:04Z", calm]) == acknowledged_after([
      "published 2027-01-08-walkers.txt",
      "published 2027-01-08-vehicles.txt",
    ])
    expect run_forecast([crossings, "issued 2027-01-08T08:00:05+01:00", storm])
      == acknowledged_after([
        "withdrew  2027-01-08-walkers.txt",
        "published 2027-01-08-walkers.txt",
        "unchanged 2027-01-08-vehicles.txt",
      ])
    expect run_forecast([crossings, "issued 2027-01-08T07:00:04Z", calm]) == CommandResult {
      exit_code: 5,
      stdout: "not published: the signs follow a forecast issued 2027-01-08T07:00:05Z\n",
    }

    fraction = run_forecast([crossings, "issued 2027-01-08T07:00:05.5Z", calm])
    expect fraction.exit_code == 2 and fraction.stdout == "" and fraction.stderr.contains("line 3")
  })
}

test "a morning's forecasts, in and out of turn" with scenarios {
  with_tool(() => {
    scenarios.write_file("signs/about", "The signs read this folder.\n")
    (on_foot, by_road) = ("2027-01-08-walkers.txt\n", "2027-01-08-vehicles.txt\n")
    acknowledged = "acknowledged: no unsafe times are published\n"
    superseded = "not published: the signs follow a forecast issued 2027-01-08T07:00Z\n"
    crossings = "walkers minutes 90 limit 1.8\nvehicles minutes 15 limit 2.1"
    tide = low_tide("2027-01-08T09:00", hours: 3)
    surge = "surge 2027-01-08T09:00Z 2027-01-08T18:00Z"

    expect run_forecast([crossings, "issued 2027-01-08T05:00Z", tide])
      == CommandResult { stdout: "published {on_foot}published {by_road}{acknowledged}" }
    expect run_forecast([crossings, "issued 2027-01-08T08:00+01:00", tide, "{surge} +1.0"])
      == CommandResult {
        stdout: "withdrew  {on_foot}published {on_foot}unchanged {by_road}{acknowledged}",
      }

    expect run_forecast([crossings, "issued 2027-01-08T06:59Z", tide])
      == CommandResult { exit_code: 5, stdout: superseded }
    expect run_forecast([crossings, "issued 2027-01-08T07:00Z", tide, "{surge} +1.0"])
      == CommandResult { stdout: "unchanged {on_foot}unchanged {by_road}{acknowledged}" }
    expect run_forecast([crossings, tide, "{surge} +1.2"])
      == CommandResult { exit_code: 5, stdout: "withdrew  {by_road}{superseded}" }
    expect run_forecast([crossings, "issued 2099-01-08T07:30Z", tide]) == CommandResult {
      exit_code: 5,
      stdout: "not published: the time of issue is ahead of the clock\n",
    }

    surges = """
      surge 2026-01-08T09:00Z 2026-01-08T18:00Z +1.0
      surge 2027-01-08T08:00Z 2027-01-08T09:00Z +1.0
      surge 2027-01-08T11:59Z 2027-01-08T12:00Z +0.1
      surge 2027-01-08T13:00+01:00 2027-01-08T18:00Z +1.0
      """
    expect run_forecast([crossings, "issued 2027-01-08T07:30Z", tide, surges]) == CommandResult {
      stdout: """
        published 2027-01-08-walkers.txt
        published 2027-01-08-vehicles.txt
        unused    surge 2026-01-08T09:00Z 2026-01-08T18:00Z is outside the tide heights
        unused    surge 2027-01-08T08:00Z 2027-01-08T09:00Z is outside the tide heights
        unused    surge 2027-01-08T12:00Z 2027-01-08T18:00Z is outside the tide heights
        {acknowledged}
        """,
    }

    twice = run_forecast([crossings, "issued 2027-01-08T08:00Z", "issued 2027-01-08T08:00Z", tide])
    expect twice.exit_code == 2 and twice.stdout == "" and twice.stderr.contains("line 4")
  })
}

test "a forecast that's out of turn still withdraws, and that's all" with scenarios {
  with_tool(() => {
    expect run_command("- signs", input: issued_at("07:00", "0")).exit_code == 0
    superseded = "the signs follow a forecast issued 2027-03-01T07:00Z"
    (issue, reason) = each(
      ("", superseded),
      ("issued 0000-01-01T00:00Z\n", superseded),
      ("issued 9999-12-31T23:59Z\n", "the time of issue is ahead of the clock"),
    )
    expect run_command("- signs", input: issue + long_storm()) == CommandResult {
      exit_code: 5,
      stdout: "withdrew  2027-03-01-walkers.txt\nnot published: {reason}\n",
    }

    scenarios.power_loss()
    expect shown(walkers(1)) == closure_notice and shown(walkers(2)) is none
    expect hidden_notice(walkers(1)) is none

    // It wasn't remembered, so the first forecast can be run again.
    expect run_command("- signs", input: issued_at("07:00", "0")).exit_code == 0
  })
}

test "of any two times of issue, the later has the last word, even on a full disk" (
  start: u16,
  gap: u8,
) with scenarios {
  with_tool(() => {
    first = march(1).start_of_day() - 1s * Int(start)
    stamped = [(first - 1s, "0"), (first, "0"), (first + 1s * (Int(gap) + 1), "0.5")].map(
      ((at, surge)) => "issued {at}\n" + forecast_text([(1, surge)])
    )
    expect run_command("- signs", input: stamped[0]).exit_code == 0
    set_free_bytes(each(0, 1_000_000))
    for next in each([1, 2], [2, 1]) { _ = run_command("- signs", input: stamped[next]) }
    set_free_bytes(1_000_000)
    expect run_command("- signs", input: stamped[1]).exit_code == 5
    expect shown(walkers(1))?.contains("Set out 10:00 to 11:59") == false
  })
}

test "in any order, and with or without room, the newest forecast has the last word"
    with scenarios {
  with_tool(() => {
    expect run_command("- signs", input: issued_at("05:00", "0")).exit_code == 0
    var waiting: List<(Str, Str)> = [("06:00", "0"), ("07:00", "0.5"), ("08:00", "1")]
    var has_newest_run = false
    while not waiting.is_empty() {
      (clock, surge) = waiting.remove(each(0..waiting.size))
      set_free_bytes(each(0, 1_000_000))
      before = slots.map(shown)
      _ = run_command("- signs", input: issued_at(clock, surge))
      scenarios.power_loss()
      if has_newest_run { expect slots.map(shown) == before }
      if clock == "08:00" { has_newest_run = true }
    }
  })
}

test "of forecasts that wait for the folder together, the newest has the last word" with scenarios {
  with_tool(() => {
    forecasts = [issued_at("06:00", "0"), issued_at("07:00", "0.5"), issued_at("08:00", "1")]
    first = each(0..3)
    runs = main_host().run_function(() => {
      _lock = io.lock("signs/") catch e { panic("{e}") }
      waiting = List.filled_by(3, i => {
        start_command("- signs", piped_input: forecasts[(first + i) % 3].bytes)
      })

      scenarios.wait(1s)
      waiting
    })

    for process in runs { expect process.wait_for_exit(1m) is some(0 | 5) }
    expect shown(walkers(1)) == table_until(walkers(1), "10:59")
    expect shown(vehicles(1)) == table_until(vehicles(1), "11:44")
  })
}

test "two updates at once can't both move the time on from the same one" with scenarios {
  set_time_limit(120s)
  with_tool(() => {
    expect run_command("- signs", input: issued_at("05:00", "0")).exit_code == 0
    (older, newer) = (issued_at("06:00", "0"), issued_at("07:00", "0.5"))
    scenarios.check_concurrent("- signs", "- signs", first_input: older, second_input: newer)
  })
}

test "a time that can't be remembered is a failed write, and the tables still go up"
    with scenarios {
  with_tool(() => {
    expect run_command("calm signs").exit_code == 0
    scenarios.write_file("signs/.issued", "in the way")
    result = run_command("- signs", input: issued_at("07:00", "0.5"))
    expect result.exit_code == 1

    // All four tables come down first, since this forecast doesn't reach the 2nd.
    expect result.stdout.lines()[4..] == [
      "unsaved   the time of issue, so an older forecast could replace this one: "
        + "signs/.issued: it isn't a folder",
      "published 2027-03-01-walkers.txt",
      "published 2027-03-01-vehicles.txt",
      "acknowledged: no unsafe times are published, but 1 write failed",
    ]
  })
}

test "if the folder's time can't be read, unsafe tables come down and none goes up" with scenarios {
  with_tool(() => {
    expect run_command("- signs", input: issued_at("07:00", "0")).exit_code == 0
    main_host().edit_disk((edit disk) => disk.denied = ["signs/.issued"])
    expect run_command("- signs", input: issued_at("06:00", "0.5")) == CommandResult {
      exit_code: 3,
      stdout: "withdrew  2027-03-01-walkers.txt\n",
      stderr: "causeway: NOT ACKNOWLEDGED, unsafe times may be up: signs/.issued: access is denied\n",
    }

    expect shown(walkers(1)) == closure_notice
  })
}

test "no kill, power cut or failing disk makes the folder lose a time" with scenarios {
  with_tool(() => {
    is_first = each(false, true)
    if not is_first {
      expect run_command("- signs", input: issued_at("05:00", "0")).exit_code == 0
    }

    storm = simulate(() => run_command("- signs", input: issued_at("07:00", "0.5")))
    scenarios.power_loss()
    if not is_first {
      expect run_command("- signs", input: issued_at("04:59", "0")).exit_code == 5
    }

    if storm.exit_code is 0 | 1 and not storm.stdout.contains("unsaved") {
      expect run_command("- signs", input: issued_at("06:59", "0")).exit_code == 5
    }

    expect run_command("- signs", input: issued_at("07:00", "0.5")).exit_code == 0
  })
}
