// These tests run the real main on a simulated machine.
import file_details
import random
import sim
import system
import time
import server/scenarios { CommandResult, main_host, read_file, run_command, start_command }
import ./helpers {
  date_named, forecast_text, hidden_notice, march, modified, put_up, shown, table_until, vehicles,
  vehicles_on, walkers, walkers_on,
}
import ./model
import ./timetable { Slot, closure_notice }

// From `calm` to `storm`, the walkers' window shrinks on the 1st and grows on the 2nd. The
// vehicles' windows don't change.
fn with_tool(scene: fn()) {
  calm = forecast_text([(1, "0"), (2, "0.5")])
  storm = forecast_text([(1, "0.5"), (2, "0")])
  scenarios.run(main, autostart: false, files: [("calm", calm), ("storm", storm)], () => {
    main_host().run_function(() => io.make_folders("signs") catch e { panic("{e}") })
    scene()
  })
}

fn set_free_bytes(size: Int) { main_host().edit_disk((edit disk) => disk.free_bytes = size) }

test "an update withdraws, publishes and is acknowledged" with scenarios {
  with_tool(() => {
    expect run_command("calm signs").exit_code == 0
    expect run_command("storm signs") == CommandResult {
      stdout: """
        withdrew  2027-03-01-walkers.txt
        published 2027-03-01-walkers.txt
        unchanged 2027-03-01-vehicles.txt
        published 2027-03-02-walkers.txt
        unchanged 2027-03-02-vehicles.txt
        acknowledged: no unsafe times are published

        """,
    }

    expect shown(walkers(1)) == table_until(walkers(1), "10:59", tomorrow: "11:59")
    expect shown(walkers(2)) == table_until(walkers(2), "11:59")
  })
}

test "on a full disk, the report says what's closed and what was kept" with scenarios {
  with_tool(() => {
    expect run_command("calm signs").exit_code == 0
    set_free_bytes(0)

    // The withdrawn table frees enough room for two notices, but not for a table too. The
    // vehicles' table for the 2nd only lacks the line about the 3rd.
    result = run_command("- signs", input: forecast_text([(1, "0.5"), (2, "0"), (3, "0")]))
    expect result.exit_code == 1 and result.stderr == ""
    expect result.stdout.lines() == [
      "withdrew  2027-03-01-walkers.txt",
      "closed    2027-03-01-walkers.txt shows its closure notice: "
        + "signs/2027-03-01-walkers.txt: the disk is full",
      "unchanged 2027-03-01-vehicles.txt",
      "kept      2027-03-02-walkers.txt shows an older table that is still safe: "
        + "signs/2027-03-02-walkers.txt: the disk is full",
      "kept      2027-03-02-vehicles.txt shows an older table that is still safe: "
        + "signs/2027-03-02-vehicles.txt: the disk is full",
      "closed    2027-03-03-walkers.txt has no file: "
        + "signs/2027-03-03-walkers.txt: the disk is full",
      "closed    2027-03-03-vehicles.txt has no file: "
        + "signs/.2027-03-03-vehicles.notice: the disk is full",
      "acknowledged: no unsafe times are published, but 5 writes failed",
    ]
    expect shown(walkers(1)) == closure_notice
    expect shown(walkers(2)) == table_until(walkers(2), "10:59")
  })
}

test "a sign that's left saying not to cross is reported as closed" with scenarios {
  with_tool(() => {
    too_slow = forecast_text([(1, "0")]).replace("minutes 60", "minutes 600")
    expect run_command("- signs", input: too_slow).exit_code == 0
    set_free_bytes(0)
    report = run_command("calm signs").stdout
    expect shown(walkers(1))?.ends_with("Do not cross.\n") == true
    expect report.starts_with("closed    2027-03-01-walkers.txt")
  })
}

test "a table that can't be withdrawn isn't acknowledged" with scenarios {
  with_tool(() => {
    expect run_command("calm signs").exit_code == 0

    // Each attempt to rename its notice fails, and then so does the removal.
    main_host().edit_disk((edit disk) => disk.failing_changes = [0, 0, 0, 0])
    cause = "signs/2027-03-01-walkers.txt: the system reported an error"
    expect run_command("storm signs") == CommandResult {
      exit_code: 3,
      stdout: "UNSAFE    2027-03-01-walkers.txt couldn't be withdrawn: {cause}\n",
      stderr: "causeway: NOT ACKNOWLEDGED, unsafe times may be up: {cause}\n",
    }
  })
}

// The listing doesn't have this name, so the withdrawal passes, and only the write finds the fault.
fn deny_first_table() {
  main_host().edit_disk((edit disk) => disk.denied = ["signs/2027-03-01-walkers.txt"])
}

test "a failed write whose file can't be confirmed as safe isn't acknowledged" with scenarios {
  with_tool(() => {
    deny_first_table()
    cause = "signs/2027-03-01-walkers.txt: access is denied"
    expect run_command("calm signs") == CommandResult {
      exit_code: 3,
      stdout: """
        UNSAFE    2027-03-01-walkers.txt can't be confirmed as safe: {cause}
        published 2027-03-01-vehicles.txt
        published 2027-03-02-walkers.txt
        published 2027-03-02-vehicles.txt

        """,
      stderr: "causeway: NOT ACKNOWLEDGED, unsafe times may be up: {cause}\n",
    }
  })
}

test "a lost report doesn't hide that unsafe times may be up" with scenarios {
  with_tool(() => {
    deny_first_table()
    process = start_command("calm signs")
    process.close_output()
    expect process.wait_for_exit(1m) == 3
  })
}

test "a forecast with no tides closes everything" with scenarios {
  with_tool(() => {
    expect run_command("calm signs").exit_code == 0
    expect run_command("- signs", input: forecast_text([])).exit_code == 0
    expect shown(each(walkers(1), vehicles(1), walkers(2), vehicles(2))) == closure_notice
  })
}

test "wrong input changes nothing" with scenarios {
  with_tool(() => {
    expect run_command("calm signs").exit_code == 0
    refused = "causeway: not acknowledged, and nothing was changed:"
    expect run_command("storm sings")
      == CommandResult { exit_code: 2, stderr: "{refused} sings: no such file or folder\n" }
    expect run_command("strom signs")
      == CommandResult { exit_code: 2, stderr: "{refused} ./strom: no such file or folder\n" }
    expect run_command("- signs", input: "\nend\n\n") == CommandResult {
      exit_code: 2,
      stderr: "{refused} line 2 of the forecast: both walkers and vehicles need a line before the end\n",
    }

    expect run_command("storm").exit_code == 2
    expect shown(walkers(1)) == table_until(walkers(1), "11:59", tomorrow: "10:59")
  })
}

test "a report that nobody reads doesn't stop the update" with scenarios {
  with_tool(() => {
    process = start_command("calm signs")
    process.close_output()
    expect process.wait_for_exit(1m) == 4
    expect shown(vehicles(2)) == table_until(vehicles(2), "12:44")
  })
}

test "the warden is told of a closed sign even if standard output fails" with scenarios {
  with_tool(() => {
    expect run_command("calm signs").exit_code == 0
    set_free_bytes(0)
    process = start_command("storm signs")
    process.close_output()
    expect process.wait_for_exit(1m) == 4
    expect process.stderr().contains("closed    2027-03-01-walkers.txt")
  })
}

// Any output could block, with unsafe times still up.
test "nothing is printed until the update is over, however long it waits" with scenarios {
  with_tool(() => {
    expect run_command("calm signs").exit_code == 0
    process = main_host().run_function(() => {
      _lock = io.lock("signs/") catch e { panic("{e}") }
      waiting = start_command("storm signs")
      scenarios.wait(each(1s, 30s, 5m))
      expect waiting.exit_code() is none and waiting.stdout() + waiting.stderr() == ""
      waiting
    })

    expect process.wait_for_exit(1m) == 0
    expect shown(walkers(1)) == table_until(walkers(1), "10:59", tomorrow: "11:59")
  })
}

// Acts on the machine's files, as the warden would by hand.
fn by_hand<T: Owned>(act: fn() -> T fails io.Error) -> T {
  main_host().run_function(() => act() catch e { panic("{e}") })
}

fn copy_folder(from: Path, to: Path) {
  io.make_folders(to)
  for name in io.list_names(from) { io.copy_file("{from}/{name}", "{to}/{name}") }
}

test "a folder that's swapped for a copy during the wait is the one that's updated" with scenarios {
  with_tool(() => {
    expect run_command("calm signs").exit_code == 0
    process = by_hand(() => {
      _lock = io.lock("signs/")
      waiting = start_command("storm signs")
      scenarios.wait(1s)
      copy_folder("signs", "new")
      io.rename("signs", "old")
      io.rename("new", "signs")
      waiting
    })

    expect process.wait_for_exit(1m) == 0
    expect shown(walkers(1)) == table_until(walkers(1), "10:59", tomorrow: "11:59")
  })
}

// The ways in which the name site/signs can come to mean another folder.
type Move = rename_over | delete_first | point_link | replace_parent

// Gives the name to the folder `fresh`.
fn Move.make(self, fresh: Str) {
  match self {
    :rename_over | :point_link => io.rename("site/signs", "site/before-{fresh}")
    :delete_first => io.remove_tree("site/signs")
    :replace_parent => {
      io.rename("site", "./before-{fresh}")
      io.make_folders("site")
    }
  }

  if self is :point_link {
    file_details.make_symlink(if fresh == "b" { "../b" } else { "../c" }, "site/signs")
  } else {
    io.rename("./{fresh}", "site/signs")
  }
}

// Publishes the calm forecast in site/signs, and in the spare folders b and c.
fn put_up_site() {
  for folder in ["site/signs", "b", "c"] {
    by_hand(() => io.make_folders(system.any_path(folder)))
    expect run_command("calm {folder}").exit_code == 0
  }
}

fn is_site_calm() -> Bool {
  table = by_hand(() => io.read_text("site/signs/2027-03-01-walkers.txt"))
  table.contains("Set out 10:00 to 11:59")
}

test "however often the name moves, a run waits for the folder that has it, and updates that"
    with scenarios {
  with_tool(() => {
    put_up_site()
    process = by_hand(() => {
      var lock = io.lock("site/signs/")
      waiting = start_command("storm site/signs")
      for fresh in ["b", "c"] {
        scenarios.wait(1s)
        next = io.lock("./{fresh}/")
        each(Move.all).make(fresh)
        lock = next
      }

      scenarios.wait(1s)
      expect waiting.exit_code() is none and is_site_calm()
      _ = take lock
      waiting
    })

    expect process.wait_for_exit(1m) == 0 and not is_site_calm()
  })
}

test "if no folder has the name when a run's turn comes, it changes nothing" with scenarios {
  with_tool(() => {
    expect run_command("calm signs").exit_code == 0
    calm_table = shown(walkers(1))
    process = by_hand(() => {
      _lock = io.lock("signs/")
      waiting = start_command("storm signs")
      scenarios.wait(1s)
      io.rename("signs", "old")
      if each(false, true) { io.save("signs", "not a folder") }
      waiting
    })

    expect process.wait_for_exit(1m) == 2 and process.stdout() == ""
    expect read_file("old/{walkers(1).file_name()}") == calm_table
  })
}

test "an update isn't acknowledged if the name moves while it's under way" with scenarios {
  with_tool(() => {
    put_up_site()
    leftover = "surge 2026-03-01T12:00Z 2026-03-01T13:00Z 1\n"
    process = start_command("- site/signs", piped_input: (leftover + long_storm()).bytes)
    while is_site_calm() { scenarios.wait(1ms) }
    by_hand(() => each(Move.all).make("b"))
    expect process.wait_for_exit(1m) == 3
    expect not process.stdout().contains(each("acknowledged", "unused"))
  })
}

// A forecast for the 1st, issued at that time of its morning. A test's clock starts at 09:00.
fn issued_at(clock: Str, surge: Str) -> Text {
  "issued 2027-03-01T{clock}Z\n" + forecast_text([(1, surge)])
}

test "an older, calm forecast doesn't undo a storm's" with scenarios {
  with_tool(() => {
    expect run_command("- signs", input: issued_at("07:00", "0.5")).exit_code == 0
    result = run_command("- signs", input: issued_at("06:59", "0"))
    expect shown(walkers(1)) == table_until(walkers(1), "10:59")
    expect result == CommandResult {
      exit_code: 5,
      stdout: "not published: the signs follow a forecast issued 2027-03-01T07:00Z\n",
    }
  })
}

test "nor does one that was issued a second earlier" with scenarios {
  with_tool(() => {
    expect run_command("- signs", input: issued_at("07:00:05", "0.5")).exit_code == 0
    expect run_command("- signs", input: issued_at("07:00:04", "0")) == CommandResult {
      exit_code: 5,
      stdout: "not published: the signs follow a forecast issued 2027-03-01T07:00:05Z\n",
    }

    expect shown(walkers(1)) == table_until(walkers(1), "10:59")
  })
}

test "of any two times of issue, the later has the last word, even on a full disk" (
  start: u16,
  gap: u8,
) with scenarios {
  with_tool(() => {
    first = march(1).start_of_day() - 1s * Int(start)
    stamped = [(first - 1s, "0"), (first, "0"), (first + 1s * (Int(gap) + 1), "0.5")].map(
      ((at, surge)) => "issued {at}\n" + forecast_text([(1, surge)])
    )
    expect run_command("- signs", input: stamped[0]).exit_code == 0
    set_free_bytes(each(0, 1_000_000))
    for next in each([1, 2], [2, 1]) { _ = run_command("- signs", input: stamped[next]) }
    set_free_bytes(1_000_000)
    expect run_command("- signs", input: stamped[1]).exit_code == 5
    expect shown(walkers(1))?.contains("Set out 10:00 to 11:59") == false
  })
}

test "a forecast that's out of turn still withdraws, and that's all" with scenarios {
  with_tool(() => {
    expect run_command("- signs", input: issued_at("07:00", "0")).exit_code == 0
    superseded = "the signs follow a forecast issued 2027-03-01T07:00Z"
    (issue, reason) = each(
      ("", superseded),
      ("issued 0000-01-01T00:00Z\n", superseded),
      ("issued 9999-12-31T23:59Z\n", "the time of issue is ahead of the clock"),
    )
    expect run_command("- signs", input: issue + long_storm()) == CommandResult {
      exit_code: 5,
      stdout: "withdrew  2027-03-01-walkers.txt\nnot published: {reason}\n",
    }

    scenarios.power_loss()
    expect shown(walkers(1)) == closure_notice and shown(walkers(2)) is none
    expect hidden_notice(walkers(1)) is none

    // It wasn't remembered, so the first forecast can be run again.
    expect run_command("- signs", input: issued_at("07:00", "0")).exit_code == 0
  })
}

test "exit codes 3 and 4 come before 5" with scenarios {
  with_tool(() => {
    expect run_command("- signs", input: issued_at("07:00", "0")).exit_code == 0
    main_host().edit_disk((edit disk) => disk.failing_changes = [0, 0, 0, 0])
    stuck = run_command("storm signs")
    expect stuck.exit_code == 3 and not stuck.stdout.contains("not published")

    process = start_command("storm signs")
    process.close_output()
    expect process.wait_for_exit(1m) == 4
    expect process.stderr().starts_with("withdrew  2027-03-01-walkers.txt\nnot published: the")
  })
}

test "a time that can't be remembered is a failed write, and the tables still go up"
    with scenarios {
  with_tool(() => {
    expect run_command("calm signs").exit_code == 0
    scenarios.write_file("signs/.issued", "in the way")
    result = run_command("- signs", input: issued_at("07:00", "0.5"))
    expect result.exit_code == 1

    // All four tables come down first, since this forecast doesn't reach the 2nd.
    expect result.stdout.lines()[4..] == [
      "unsaved   the time of issue, so an older forecast could replace this one: "
        + "signs/.issued: it isn't a folder",
      "published 2027-03-01-walkers.txt",
      "published 2027-03-01-vehicles.txt",
      "acknowledged: no unsafe times are published, but 1 write failed",
    ]
  })
}

test "if the folder's time can't be read, unsafe tables come down and none goes up" with scenarios {
  with_tool(() => {
    expect run_command("- signs", input: issued_at("07:00", "0")).exit_code == 0
    main_host().edit_disk((edit disk) => disk.denied = ["signs/.issued"])
    expect run_command("- signs", input: issued_at("06:00", "0.5")) == CommandResult {
      exit_code: 3,
      stdout: "withdrew  2027-03-01-walkers.txt\n",
      stderr: "causeway: NOT ACKNOWLEDGED, unsafe times may be up: signs/.issued: access is denied\n",
    }

    expect shown(walkers(1)) == closure_notice
  })
}

test "no kill, power cut or failing disk makes the folder lose a time" with scenarios {
  with_tool(() => {
    is_first = each(false, true)
    if not is_first {
      expect run_command("- signs", input: issued_at("05:00", "0")).exit_code == 0
    }

    storm = simulate(() => run_command("- signs", input: issued_at("07:00", "0.5")))
    scenarios.power_loss()
    if not is_first {
      expect run_command("- signs", input: issued_at("04:59", "0")).exit_code == 5
    }

    if storm.exit_code is 0 | 1 and not storm.stdout.contains("unsaved") {
      expect run_command("- signs", input: issued_at("06:59", "0")).exit_code == 5
    }

    expect run_command("- signs", input: issued_at("07:00", "0.5")).exit_code == 0
  })
}

test "of forecasts that wait for the folder together, the newest has the last word" with scenarios {
  with_tool(() => {
    forecasts = [issued_at("06:00", "0"), issued_at("07:00", "0.5"), issued_at("08:00", "1")]
    first = each(0..3)
    runs = main_host().run_function(() => {
      _lock = io.lock("signs/") catch e { panic("{e}") }
      waiting = List.filled_by(3, i => {
        start_command("- signs", piped_input: forecasts[(first + i) % 3].bytes)
      })

      scenarios.wait(1s)
      waiting
    })

    for process in runs { expect process.wait_for_exit(1m) is some(0 | 5) }
    expect shown(walkers(1)) == table_until(walkers(1), "10:59")
    expect shown(vehicles(1)) == table_until(vehicles(1), "11:44")
  })
}

test "a surge in the wrong year is accepted, and reported" with scenarios {
  with_tool(() => {
    expect run_command("- signs", input: forecast_text([(1, "0")])).exit_code == 0
    misdated = forecast_text([(1, "0.5")])
      .replace("2027-03-01T12:00Z 2027-03-01T13:00Z", "2026-03-01T12:00Z 2026-03-01T13:00Z")
    expect run_command("- signs", input: misdated) == CommandResult {
      stdout: """
        unchanged 2027-03-01-walkers.txt
        unchanged 2027-03-01-vehicles.txt
        unused    surge 2026-03-01T12:00Z 2026-03-01T13:00Z is outside the tide heights
        acknowledged: no unsafe times are published

        """,
    }
  })
}

test "unused surges aren't reported without an acknowledgement" with scenarios {
  with_tool(() => {
    deny_first_table()
    (issue, exit_code) = each(("", 3), ("issued 2099-01-01T00:00Z\n", 5))
    leftover = "surge 2026-03-01T12:00Z 2026-03-01T13:00Z 1\n"
    result = run_command("- signs", input: issue + leftover + forecast_text([(1, "0")]))
    expect result.exit_code == exit_code and not result.stdout.contains("unused")
  })
}

// Pipes in a tide of 1 m from 09:00 to 12:00 on 8 January, between these other lines.
fn run_january(before: Str, after: Str = "") -> CommandResult {
  var text = "walkers minutes 90 limit 1.8\nvehicles minutes 15 limit 2.1\n{before}\n"
  for hour in 9..=12 { text.add("tide 2027-01-08T{hour.zero_pad(2)}:00Z 1.0\n") }
  run_command("- signs", input: "{text}{after}\nend\n")
}

test "a morning's forecasts, in and out of turn" with scenarios {
  with_tool(() => {
    scenarios.write_file("signs/about", "The signs read this folder.\n")
    (on_foot, by_road) = ("2027-01-08-walkers.txt\n", "2027-01-08-vehicles.txt\n")
    acknowledged = "acknowledged: no unsafe times are published\n"
    superseded = "not published: the signs follow a forecast issued 2027-01-08T07:00Z\n"
    surge = "surge 2027-01-08T09:00Z 2027-01-08T18:00Z"

    expect run_january("issued 2027-01-08T05:00Z")
      == CommandResult { stdout: "published {on_foot}published {by_road}{acknowledged}" }
    expect run_january("issued 2027-01-08T08:00+01:00", "{surge} +1.0") == CommandResult {
      stdout: "withdrew  {on_foot}published {on_foot}unchanged {by_road}{acknowledged}",
    }

    expect run_january("issued 2027-01-08T06:59Z")
      == CommandResult { exit_code: 5, stdout: superseded }
    expect run_january("issued 2027-01-08T07:00Z", "{surge} +1.0")
      == CommandResult { stdout: "unchanged {on_foot}unchanged {by_road}{acknowledged}" }
    expect run_january("", "{surge} +1.2")
      == CommandResult { exit_code: 5, stdout: "withdrew  {by_road}{superseded}" }
    expect run_january("issued 2099-01-08T07:30Z") == CommandResult {
      exit_code: 5,
      stdout: "not published: the time of issue is ahead of the clock\n",
    }

    surges = """
      surge 2026-01-08T09:00Z 2026-01-08T18:00Z +1.0
      surge 2027-01-08T08:00Z 2027-01-08T09:00Z +1.0
      surge 2027-01-08T11:59Z 2027-01-08T12:00Z +0.1
      surge 2027-01-08T13:00+01:00 2027-01-08T18:00Z +1.0
      """
    expect run_january("issued 2027-01-08T07:30Z", surges) == CommandResult {
      stdout: """
        published 2027-01-08-walkers.txt
        published 2027-01-08-vehicles.txt
        unused    surge 2026-01-08T09:00Z 2026-01-08T18:00Z is outside the tide heights
        unused    surge 2027-01-08T08:00Z 2027-01-08T09:00Z is outside the tide heights
        unused    surge 2027-01-08T12:00Z 2027-01-08T18:00Z is outside the tide heights
        {acknowledged}
        """,
    }

    twice = run_january("issued 2027-01-08T08:00Z\nissued 2027-01-08T08:00Z")
    expect twice.exit_code == 2 and twice.stdout == "" and twice.stderr.contains("line 4")
  })
}

// Pipes in these lines, and a tide of 1 m at `start` and in each of the `hours` after it.
fn run_low_tide(lines: Str, start: Str, hours: Int = 3) -> CommandResult {
  var text = "walkers minutes 90 limit 1.800\nvehicles minutes 15 limit 2.100\n{lines}\n"
  first = time.parse("{start}:00Z") else panic("the time is well formed")
  for hour in 0..=hours { text.add("tide {first + 1h * hour} 1.000\n") }
  run_command("- signs", input: "{text}end\n")
}

fn acknowledged_after(lines: [Str]) -> CommandResult {
  CommandResult { stdout: "{lines.join("\n")}\nacknowledged: no unsafe times are published\n" }
}

const london: Str = "Europe/London"

test "a summer evening's tide reaches into the next local day" with scenarios {
  with_tool(() => {
    put_up(walkers_on("2026-07-01"), london, ["21:30 to 22:59"])
    put_up(vehicles_on("2026-07-01"), london, ["21:30 to 23:59"])
    put_up(vehicles_on("2026-07-02"), london, ["00:00 to 00:14"])
    expect run_low_tide("zone {london}", "2026-07-01T20:30") == acknowledged_after([
      "published 2026-07-02-walkers.txt",
      "unchanged 2026-07-02-vehicles.txt",
      "unchanged 2026-07-01-walkers.txt",
      "published 2026-07-01-vehicles.txt",
    ])
  })
}

test "the tables for the night when the clocks go forward" with scenarios {
  with_tool(() => {
    put_up(walkers_on("2026-03-29"), london, ["00:00 to 00:59", "02:00 to 02:29"])
    put_up(vehicles_on("2026-03-29"), london, ["00:00 to 00:59", "02:00 to 03:44"])
    expect run_low_tide("zone {london}", "2026-03-29T00:00") == acknowledged_after([
      "unchanged 2026-03-29-walkers.txt",
      "unchanged 2026-03-29-vehicles.txt",
    ])
  })
}

test "the tables for the night when the clocks go back" with scenarios {
  with_tool(() => {
    put_up(walkers_on("2026-10-25"), london, ["01:21 to 01:29"])
    put_up(vehicles_on("2026-10-25"), london, ["00:00 to 01:04", "01:21 to 02:44"])
    surge = "surge 2026-10-25T00:20Z 2026-10-25T00:21Z 2.000"
    expect run_low_tide("zone {london}\n{surge}", "2026-10-24T23:00", 4) == acknowledged_after([
      "unchanged 2026-10-25-walkers.txt",
      "unchanged 2026-10-25-vehicles.txt",
    ])
  })
}

test "an unknown zone makes a file unsafe, and a forecast wrong" with scenarios {
  with_tool(() => {
    put_up(walkers_on("2026-07-01"), "UTC", ["09:00 to 10:29"])
    put_up(vehicles_on("2026-07-01"), "Europe/Atlantis", ["10:00 to 10:30"])
    expect run_low_tide("zone UTC", "2026-07-01T09:00") == acknowledged_after([
      "withdrew  2026-07-01-vehicles.txt",
      "unchanged 2026-07-01-walkers.txt",
      "published 2026-07-01-vehicles.txt",
    ])
    expect run_low_tide("zone Europe/Londn", "2026-07-01T09:00") == CommandResult {
      exit_code: 2,
      stderr: "causeway: not acknowledged, and nothing was changed: line 3 of the forecast: "
        + "expected an IANA zone's name, spelt exactly, as in Europe/London\n",
    }
  })
}

test "safe tables in other zones are replaced, and each zone is reported" with scenarios {
  with_tool(() => {
    put_up(walkers_on("2026-12-01"), "UTC", ["09:00 to 10:29"])
    put_up(vehicles_on("2026-12-01"), "Europe/Lisbon", ["09:00 to 11:44"])
    expect run_low_tide("zone {london}", "2026-12-01T09:00") == acknowledged_after([
      "published 2026-12-01-walkers.txt",
      "published 2026-12-01-vehicles.txt",
      "rezoned   from Europe/Lisbon to Europe/London",
      "rezoned   from UTC to Europe/London",
    ])
  })
}

// With a low tide from 09:00 in UTC, only the vehicles' is safe if it's read as summer time.
fn put_up_july_in_utc() {
  put_up(walkers_on("2026-07-01"), "UTC", ["09:00 to 10:29"])
  put_up(vehicles_on("2026-07-01"), "UTC", ["10:00 to 11:44"])
}

test "a change to summer time, and then a forecast that leaves the zone out" with scenarios {
  with_tool(() => {
    put_up_july_in_utc()
    tables: List<Str> = [
      "withdrew  2026-07-01-walkers.txt",
      "published 2026-07-01-walkers.txt",
      "published 2026-07-01-vehicles.txt",
    ]
    expect run_low_tide("zone {london}", "2026-07-01T09:00")
      == acknowledged_after(tables + ["rezoned   from UTC to Europe/London"])

    lines = "tide 2026-07-01T09:00Z 2.000\nsurge 2025-07-01T09:00Z 2025-07-01T18:00Z 0.300"
    expect run_low_tide(lines, "2026-07-01T10:00", 4) == acknowledged_after(
      tables + [
        "rezoned   from Europe/London to UTC",
        "unused    surge 2025-07-01T09:00Z 2025-07-01T18:00Z is outside the tide heights",
      ]
    )
  })
}

test "on a full disk, a change of zone only leaves up what's safe by both clocks" with scenarios {
  with_tool(() => {
    put_up_july_in_utc()
    safe_table = shown(vehicles_on("2026-07-01"))
    set_free_bytes(0)
    result = run_low_tide("zone {london}", "2026-07-01T09:00")
    expect result.exit_code == 1
    expect result.stdout.lines().map(line => line.cut(':').0) == [
      "withdrew  2026-07-01-walkers.txt",
      "closed    2026-07-01-walkers.txt shows its closure notice",
      "kept      2026-07-01-vehicles.txt shows an older table that is still safe",
      "rezoned   from UTC to Europe/London",
      "acknowledged",
    ]
    scenarios.power_loss()
    expect shown(walkers_on("2026-07-01")) == closure_notice
    expect shown(vehicles_on("2026-07-01")) == safe_table
  })
}

test "whatever fails in a change of zone, the withdrawal comes first" with scenarios {
  with_tool(() => {
    put_up_july_in_utc()
    on_foot = shown(walkers_on("2026-07-01"))
    result = simulate(() => run_low_tide("zone {london}", "2026-07-01T09:00"))
    scenarios.power_loss()
    by_road = shown(vehicles_on("2026-07-01"))
    if result.exit_code is 0 | 1 or by_road?.contains(london) == true {
      expect shown(walkers_on("2026-07-01")) != on_foot
    }

    // Even the safe table comes down if it can't be read in three tries, with its zone unknown.
    came_down = ["withdrew ", "removed  "].any(
      verdict => result.stdout.contains("{verdict} 2026-07-01-vehicles.txt")
    )
    if result.exit_code is 0 | 1 and not came_down {
      expect by_road?.contains("Set out 10:00") == true and result.stdout.count("rezoned") == 1
    }
  })
}

test "a forecast that's out of turn withdraws by both clocks, and reports no zone" with scenarios {
  with_tool(() => {
    put_up_july_in_utc()
    result = run_low_tide("zone {london}\nissued 2099-01-01T00:00Z", "2026-07-01T09:00")
    expect result.exit_code == 5
    expect result.stdout.lines() == [
      "withdrew  2026-07-01-walkers.txt",
      "not published: the time of issue is ahead of the clock",
    ]
  })
}

test "a change of zone isn't reported if the update fails" with scenarios {
  with_tool(() => {
    put_up(vehicles(1), "UTC", ["10:00 to 10:30"])
    deny_first_table()
    result = run_low_tide("zone {london}", "2027-03-01T09:00")
    expect result.exit_code == 3 and not result.stdout.contains("rezoned")
  })
}

test "no zone is reported for a day that isn't forecast, or a damaged table" with scenarios {
  with_tool(() => {
    put_up(walkers_on("2026-07-01"), "UTC", ["23:00 to 23:10"])
    put_up(walkers_on("2026-07-02"), "Europe/Paris", ["at dawn"])
    expect run_low_tide("zone {london}", "2026-07-01T23:00") == acknowledged_after([
      "withdrew  2026-07-02-walkers.txt",
      "withdrew  2026-07-01-walkers.txt",
      "published 2026-07-02-walkers.txt",
      "published 2026-07-02-vehicles.txt",
    ])
  })
}

// Pipes in these lines and tide heights, for crossings of 30 and 15 minutes.
fn run_tides(lines: Str, tides: [Str]) -> CommandResult {
  crossings = "walkers minutes 30 limit 1.8\nvehicles minutes 15 limit 2.1\n"
  heights = tides.map(tide => "tide {tide}\n").join("")
  run_command("- signs", input: "{crossings}{lines}\n{heights}end\n")
}

// The tide is low for an hour on 1 July, and twice on the 2nd. `after_dawn` follows the first of
// those.
fn run_july(lines: Str = "", after_dawn: [Str] = []) -> CommandResult {
  first: List<Str> = ["2026-07-01T13:00Z 1.0", "2026-07-01T14:00Z 1.0"]
  dawn: List<Str> = ["2026-07-02T02:00Z 1.0", "2026-07-02T03:00Z 1.0"]
  last: List<Str> = ["2026-07-02T14:00Z 1.0", "2026-07-02T15:00Z 1.0"]
  run_tides("zone {london}\n{lines}", first + dawn + after_dawn + last)
}

fn put_up_july(has_lines: Bool) {
  for (first, end) in [(walkers_on("2026-07-01"), "29"), (vehicles_on("2026-07-01"), "44")] {
    (afternoon, dawn, later) = ("14:00 to 14:{end}", "03:00 to 03:{end}", "15:00 to 15:{end}")
    put_up(first, london, [afternoon], if has_lines { dawn[..] } else { none })
    put_up(Slot { ..first, day: date_named("2026-07-02") }, london, [dawn, later])
  }
}

fn last_line(slot: Slot) -> Text? { try (try shown(slot)).lines().last() }

test "a table ends with tomorrow's first window, and follows it as it grows" with scenarios {
  with_tool(() => {
    put_up_july(has_lines: true)
    expect run_july() == acknowledged_after([
      "unchanged 2026-07-02-walkers.txt",
      "unchanged 2026-07-02-vehicles.txt",
      "unchanged 2026-07-01-walkers.txt",
      "unchanged 2026-07-01-vehicles.txt",
    ])
    expect run_july(after_dawn: ["2026-07-02T04:00Z 2.0"]) == acknowledged_after([
      "unchanged 2026-07-02-walkers.txt",
      "published 2026-07-02-vehicles.txt",
      "unchanged 2026-07-01-walkers.txt",
      "published 2026-07-01-vehicles.txt",
    ])
    expect last_line(vehicles_on("2026-07-01")) == "Tomorrow's first window is 03:00 to 04:44."
  })
}

test "tables from before there was such a line get it, and aren't withdrawn" with scenarios {
  with_tool(() => {
    put_up_july(has_lines: false)
    expect run_july() == acknowledged_after([
      "unchanged 2026-07-02-walkers.txt",
      "unchanged 2026-07-02-vehicles.txt",
      "published 2026-07-01-walkers.txt",
      "published 2026-07-01-vehicles.txt",
    ])
    expect last_line(walkers_on("2026-07-01")) == "Tomorrow's first window is 03:00 to 03:29."
  })
}

test "tomorrow's window is whole, even if it carries on from today's into a new year"
    with scenarios {
  with_tool(() => {
    put_up(walkers_on("2025-12-31"), "UTC", [], tomorrow: "00:00 to 00:29")
    put_up(vehicles_on("2025-12-31"), "UTC", ["23:00 to 23:59"], tomorrow: "00:00 to 00:44")
    put_up(walkers_on("2026-01-01"), "UTC", ["00:00 to 00:29"])
    put_up(vehicles_on("2026-01-01"), "UTC", ["00:00 to 00:44"])
    tides: List<Str> = ["2025-12-31T23:00Z 2.0", "2026-01-01T00:00Z 1.0", "2026-01-01T01:00Z 1.0"]
    expect run_tides("", tides) == acknowledged_after([
      "unchanged 2026-01-01-walkers.txt",
      "unchanged 2026-01-01-vehicles.txt",
      "unchanged 2025-12-31-walkers.txt",
      "unchanged 2025-12-31-vehicles.txt",
    ])
  })
}

test "there's no line if the next date has no window, or gets no table" with scenarios {
  with_tool(() => {
    put_up(walkers_on("2026-07-01"), "UTC", ["09:00 to 09:29"])
    put_up(vehicles_on("2026-07-01"), "UTC", ["09:00 to 09:44"], tomorrow: "10:00 to 10:44")
    put_up(walkers_on("2026-07-02"), "UTC", [])
    put_up(vehicles_on("2026-07-02"), "UTC", ["10:00 to 10:44"])
    tides: List<Str> = [
      "2026-07-01T09:00Z 1.0",
      "2026-07-01T10:00Z 1.0",
      "2026-07-02T10:00Z 2.0",
      "2026-07-02T11:00Z 2.0",
      "2026-07-04T11:00Z 1.0",
      "2026-07-04T12:00Z 1.0",
    ]
    expect run_tides("", tides) == acknowledged_after([
      "published 2026-07-04-walkers.txt",
      "published 2026-07-04-vehicles.txt",
      "unchanged 2026-07-02-walkers.txt",
      "unchanged 2026-07-02-vehicles.txt",
      "unchanged 2026-07-01-walkers.txt",
      "unchanged 2026-07-01-vehicles.txt",
    ])
  })
}

test "tomorrow's first window ends where the clocks go forward" with scenarios {
  with_tool(() => {
    put_up(walkers_on("2026-03-28"), london, [], tomorrow: "00:00 to 00:59")
    put_up(vehicles_on("2026-03-28"), london, [], tomorrow: "00:00 to 00:59")
    tides: List<Str> = [
      "2026-03-28T18:00Z 4.0",
      "2026-03-29T00:00Z 1.0",
      "2026-03-29T01:00Z 1.0",
      "2026-03-29T02:00Z 1.0",
    ]
    expect run_tides("zone {london}", tides) == acknowledged_after([
      "published 2026-03-29-walkers.txt",
      "published 2026-03-29-vehicles.txt",
      "unchanged 2026-03-28-walkers.txt",
      "unchanged 2026-03-28-vehicles.txt",
    ])
  })
}

test "the calendar's last day has no line" with scenarios {
  with_tool(() => {
    expect run_tides("", ["9999-12-31T22:59Z 1.0", "9999-12-31T23:59Z 1.0"]).exit_code == 0
    expect last_line(walkers_on("9999-12-31")) == "Do not set out at any other time."
  })
}

// This takes the end off the walkers' first window on 2 July, and changes no other window.
const dawn_surge: Str = "surge 2026-07-02T02:50Z 2026-07-02T03:00Z 0.9"

test "a surge tomorrow withdraws today's table, and then its line follows" with scenarios {
  with_tool(() => {
    put_up_july(has_lines: true)
    expect run_july(dawn_surge) == acknowledged_after([
      "withdrew  2026-07-02-walkers.txt",
      "withdrew  2026-07-01-walkers.txt",
      "published 2026-07-02-walkers.txt",
      "unchanged 2026-07-02-vehicles.txt",
      "published 2026-07-01-walkers.txt",
      "unchanged 2026-07-01-vehicles.txt",
    ])
    expect last_line(walkers_on("2026-07-01")) == "Tomorrow's first window is 03:00 to 03:19."
  })
}

test "an unsafe line comes down on a full disk, and for a forecast that's out of turn"
    with scenarios {
  with_tool(() => {
    put_up_july(has_lines: true)
    set_free_bytes(0)
    (issue, exit_code) = each(("", 1), ("issued 2099-01-01T00:00Z", 5))
    expect run_july("{issue}\n{dawn_surge}").exit_code == exit_code
    scenarios.power_loss()
    expect shown(walkers_on("2026-07-01")) == closure_notice
    expect last_line(vehicles_on("2026-07-01")) == "Tomorrow's first window is 03:00 to 03:44."
  })
}

test "whatever fails, an unsafe line is down before a write or an acknowledgement" with scenarios {
  with_tool(() => {
    put_up_july(has_lines: true)
    result = simulate(() => run_july(dawn_surge))
    scenarios.power_loss()
    is_written = shown(walkers_on("2026-07-02"))?.contains("03:19") == true
    if result.exit_code is 0 | 1 or is_written {
      expect shown(walkers_on("2026-07-01"))?.contains("03:29") != true
    }
  })
}

test "on a full disk, a table is kept if its line is missing, or is still safe" with scenarios {
  with_tool(() => {
    put_up_july(has_lines: each(false, true))
    before = shown(vehicles_on("2026-07-01"))
    set_free_bytes(0)
    result = run_july(after_dawn: ["2026-07-02T04:00Z 2.0"])
    expect result.stdout.contains("kept      2026-07-01-vehicles.txt")
    expect shown(vehicles_on("2026-07-01")) == before
  })
}

test "a failed write leaves an older table that says not to cross closed, line or not"
    with scenarios {
  with_tool(() => {
    tomorrow: Str? = each(none, "10:00 to 10:30")
    put_up(walkers(1), "UTC", [], tomorrow)
    before = shown(walkers(1))
    set_free_bytes(0)
    result = run_command("- signs", input: forecast_text([(1, "0"), (2, "0")]))
    expect result.stdout.starts_with("closed    2027-03-01-walkers.txt shows an older table that")
    expect shown(walkers(1)) == before
  })
}

test "a table that rightly says not to cross is kept if only its notice fails" with scenarios {
  with_tool(() => {
    put_up(walkers(1), "UTC", [], tomorrow: "10:00 to 10:29")
    scenarios.write_file("signs/{walkers(1).notice_name()}", "")
    set_free_bytes(0)
    result = run_tides("", ["2027-03-01T10:00Z 4", "2027-03-02T10:00Z 1", "2027-03-02T11:00Z 1"])
    expect result.stdout.starts_with("kept      2027-03-01-walkers.txt shows the right times")
  })
}

test "a day that's no longer forecast keeps its line only while that's safe" with scenarios {
  with_tool(() => {
    put_up(walkers(1), "UTC", [], tomorrow: "10:00 to 11:30")
    before = shown(walkers(1))
    expect run_command("- signs", input: forecast_text([(2, "0")])).exit_code == 0
    expect shown(walkers(1)) == before
    expect run_command("- signs", input: forecast_text([(2, "0.5")])).exit_code == 0
    expect shown(walkers(1)) == closure_notice
  })
}

// Pipes in these lines, and then these heights for each hour from 09:00 on 8 January.
fn run_heights(heights: [Str], vehicles_limit: Str = "2.1", lines: Str = "") -> CommandResult {
  var text = "walkers minutes 60 limit 1.8\nvehicles minutes 15 limit {vehicles_limit}\n{lines}"
  for i, height in heights {
    text.add("tide 2027-01-08T{(9 + i).zero_pad(2)}:00Z {height}\n")
  }

  run_command("- signs", input: "{text}end\n")
}

test "a mark for a missing reading isn't taken for a low tide" with scenarios {
  with_tool(() => {
    put_up(walkers_on("2027-01-08"), "UTC", ["09:00 to 09:59"])
    put_up(vehicles_on("2027-01-08"), "UTC", [])
    expect run_heights(["-99", "-99", "-99", "3.0"]) == acknowledged_after([
      "withdrew  2027-01-08-walkers.txt",
      "published 2027-01-08-walkers.txt",
      "unchanged 2027-01-08-vehicles.txt",
    ])
    expect last_line(walkers_on("2027-01-08")) == "Do not cross."
  })
}

test "a height is missing at -20 m, and not just above" with scenarios {
  with_tool(() => {
    put_up(walkers_on("2027-01-08"), "UTC", ["09:00 to 09:59", "13:00 to 13:59"])
    put_up(vehicles_on("2027-01-08"), "UTC", ["09:00 to 10:44", "13:00 to 14:44"])
    expect run_heights(["1.0", "-19.999", "1.0", "-20", "1.0", "1.0", "1.0"])
      == acknowledged_after([
        "unchanged 2027-01-08-walkers.txt",
        "unchanged 2027-01-08-vehicles.txt",
      ])
  })
}

test "so is a correction, for the whole of its surge" with scenarios {
  with_tool(() => {
    put_up(walkers_on("2027-01-08"), "UTC", ["10:00 to 10:59"])
    put_up(vehicles_on("2027-01-08"), "UTC", ["10:00 to 11:44"])
    surges = "surge 2027-01-08T09:00Z 2027-01-08T10:00Z -20\n"
      + "surge 2027-01-08T10:00Z 2027-01-08T12:00Z -19.999\n"
    expect run_heights(["3.0", "3.0", "3.0", "3.0"], vehicles_limit: "19.999", lines: surges)
      == acknowledged_after([
        "unchanged 2027-01-08-walkers.txt",
        "unchanged 2027-01-08-vehicles.txt",
      ])
  })
}

test "a calm forecast and a storm's, a second apart" with scenarios {
  with_tool(() => {
    calm: List<Str> = ["1.0", "1.0", "1.0", "1.0"]
    storm: List<Str> = ["2.0", "2.0", "2.0", "2.0"]
    expect run_heights(calm, lines: "issued 2027-01-08T07:00:04Z\n") == acknowledged_after([
      "published 2027-01-08-walkers.txt",
      "published 2027-01-08-vehicles.txt",
    ])
    expect run_heights(storm, lines: "issued 2027-01-08T08:00:05+01:00\n") == acknowledged_after([
      "withdrew  2027-01-08-walkers.txt",
      "published 2027-01-08-walkers.txt",
      "unchanged 2027-01-08-vehicles.txt",
    ])
    expect run_heights(calm, lines: "issued 2027-01-08T07:00:04Z\n") == CommandResult {
      exit_code: 5,
      stdout: "not published: the signs follow a forecast issued 2027-01-08T07:00:05Z\n",
    }

    fraction = run_heights(calm, lines: "issued 2027-01-08T07:00:05.5Z\n")
    expect fraction.exit_code == 2 and fraction.stdout == "" and fraction.stderr.contains("line 3")
  })
}

test "a limit of 20 m is a wrong line" with scenarios {
  with_tool(() => {
    result = run_heights(["1.0", "1.0", "1.0", "1.0"], vehicles_limit: each("20", "180"))
    expect result.exit_code == 2 and result.stdout == "" and result.stderr.contains("line 2")
  })
}

test "a closure on a full disk looks newer than the table that it replaced" with scenarios {
  with_tool(() => {
    expect run_command("calm signs").exit_code == 0
    table = modified(walkers(1))
    scenarios.wait(1m)
    set_free_bytes(0)
    expect run_command("storm signs").exit_code == 1
    expect shown(walkers(1)) == closure_notice
    expect modified(walkers(1)) > table
  })
}

fn machine_time() -> Moment { by_hand(() => Clock.now()) }

fn set_modified(slot: Slot, to: Moment) {
  at = system.FileTime.of(to)
  by_hand(() => file_details.set_times("signs/{slot.file_name()}", at, at))
}

// What may keep a new table from following a closure.
type Hindrance = nothing | full_disk | out_of_turn | stuck_table | unreadable_time | dropped_day

// Runs a forecast that makes the walkers' table for the 1st unsafe.
fn Hindrance.run_storm(self) -> CommandResult {
  var forecast = long_storm()
  match self {
    :nothing => {}
    :full_disk => set_free_bytes(0)
    :out_of_turn => forecast = "issued 2099-01-01T00:00Z\n" + forecast
    :stuck_table => scenarios.write_file("signs/{walkers(3).file_name()}/in the way", "")
    :unreadable_time => main_host().edit_disk((edit disk) => disk.denied = ["signs/.issued"])
    :dropped_day => forecast = forecast_text([(2, "0")])
  }

  run_command("- signs", input: forecast)
}

test "whatever takes an unsafe table's place looks newer than it, and than the withdrawal"
    with scenarios {
  with_tool(() => {
    expect run_command("calm signs").exit_code == 0
    set_modified(walkers(1), machine_time() + each(-24h, 0s, 24h))
    table = modified(walkers(1))
    scenarios.wait(1m)
    start = machine_time()
    expect not each(Hindrance.all).run_storm().stdout.contains("undated")
    scenarios.power_loss()
    expect shown(walkers(1))?.contains("Set out 10:00 to 11:59") == false
    expect modified(walkers(1)) > max(table, start)
  })
}

fn is_gone_or_dated(since: Moment) -> Bool {
  shown(walkers(1)) is none or modified(walkers(1)) >= since
}

test "after a kill, a power cut or a failing disk, the next update dates the closure"
    with scenarios {
  with_tool(() => {
    expect run_command("calm signs").exit_code == 0
    table = modified(walkers(1))
    scenarios.wait(1m)
    start = machine_time()
    first = simulate(() => Hindrance.out_of_turn.run_storm())
    scenarios.power_loss()

    // If the clock was set back, the withdrawal may have been before `start`.
    since = if machine_time() < start { table } else { start }
    if first.exit_code == 5 and not first.stdout.contains("undated") {
      expect is_gone_or_dated(since)
    }

    expect Hindrance.out_of_turn.run_storm().exit_code == 5
    expect is_gone_or_dated(since)
  })
}

test "a killed run's closure is no older than its table, even if that was ahead of the clock"
    with scenarios {
  with_tool(() => {
    expect run_command("calm signs").exit_code == 0
    if each(false, true) {
      scenarios.move_clock(-1h)
    } else {
      set_modified(walkers(1), machine_time() + 1h)
      expect run_command("calm signs").exit_code == 0
    }

    // This is as far as the killed run got.
    table = modified(walkers(1))
    by_hand(() => io.rename("signs/{walkers(1).notice_name()}", "signs/{walkers(1).file_name()}"))
    expect Hindrance.out_of_turn.run_storm().exit_code == 5
    expect modified(walkers(1)) >= table
  })
}

const slots = [walkers(1), vehicles(1), walkers(2), vehicles(2), walkers(3), vehicles(3)]

// Like `storm`, but it also adds a day.
fn long_storm() -> Text { forecast_text([(1, "0.5"), (2, "0"), (3, "0")]) }

// Checks what has to hold however far an update from `calm` to `long_storm` got.
fn expect_rules_kept(exit_code: Int) {
  unsafe_table = table_until(walkers(1), "11:59", tomorrow: "10:59")
  is_withdrawn = shown(walkers(1)) != unsafe_table
  if exit_code is 0 | 1 { expect is_withdrawn }

  // Each file is whole, and the safe ones have stayed up.
  first = table_until(walkers(1), "10:59", tomorrow: "11:59")
  second = table_until(walkers(2), "11:59", tomorrow: "11:59")
  by_road = table_until(vehicles(2), "12:44", tomorrow: "12:44")
  expect [unsafe_table, closure_notice, first].has(shown(walkers(1)) else "no file")
  expect [table_until(walkers(2), "10:59"), second].has(shown(walkers(2)) else "no file")
  expect shown(vehicles(1)) == table_until(vehicles(1), "12:44", tomorrow: "12:44")
  expect [table_until(vehicles(2), "12:44"), by_road].has(shown(vehicles(2)) else "no file")

  is_written = [
    shown(walkers(1)) == first,
    shown(walkers(2)) == second,
    shown(vehicles(2)) == by_road,
    shown(walkers(3)) == table_until(walkers(3), "11:59"),
    shown(vehicles(3)) == table_until(vehicles(3), "12:44"),
  ]
  if is_written.has(true) { expect is_withdrawn }
  if exit_code == 0 { expect not is_written.has(false) }

  // Whatever is up can be closed with no free space.
  standing = slots.filter(slot => shown(slot) is not none)
  set_free_bytes(0)
  expect run_command("- signs", input: forecast_text([])).exit_code == 0
  for slot in standing { expect shown(slot) == closure_notice }
}

test "the rules hold through a kill, a power cut or a failing disk" with scenarios {
  with_tool(() => {
    expect run_command("calm signs").exit_code == 0
    result = simulate(() => run_command("- signs", input: long_storm()))
    scenarios.power_loss()
    expect_rules_kept(result.exit_code)
  })
}

test "after any failure, running it again finishes the update" with scenarios {
  with_tool(() => {
    expect run_command("calm signs").exit_code == 0
    _ = simulate(() => run_command("- signs", input: long_storm()))
    expect run_command("- signs", input: long_storm()).exit_code == 0
    scenarios.power_loss()
    expect_rules_kept(0)
  })
}

test "the rules hold with any amount of free space" with scenarios {
  with_tool(() => {
    expect run_command("calm signs").exit_code == 0
    room = each(0..=20) * 25
    set_free_bytes(room)
    result = run_command("- signs", input: long_storm())
    expect result.exit_code == if result.stdout.contains("the disk is full") { 1 } else { 0 }

    // What room there is goes to the nearest day.
    if shown(walkers(3)) is not none { expect shown(walkers(1)) != closure_notice }
    if room == 500 { expect result.exit_code == 0 }
    expect_rules_kept(result.exit_code)
  })
}

test "the last of the room goes to today, by the clock" with scenarios {
  with_tool(() => {
    today = each(1..=3)
    scenarios.move_clock(24h * (today - 1))
    table = table_until(walkers(today), "11:59", tomorrow: if today < 3 { "11:59" } else { none })
    set_free_bytes(closure_notice.size + table.size)
    days = [(1, "0"), (2, "0"), (3, "0")]
    expect run_command("- signs", input: forecast_text(days)).exit_code == 1
    expect slots.filter(slot => shown(slot) is not none) == [walkers(today)]
  })
}

test "two updates at once act as if one ran after the other" with scenarios {
  set_time_limit(120s)
  with_tool(() => {
    expect run_command("calm signs").exit_code == 0
    scenarios.check_concurrent("storm signs", "calm signs")
  })
}

test "two updates at once can't both move the time on from the same one" with scenarios {
  set_time_limit(120s)
  with_tool(() => {
    expect run_command("- signs", input: issued_at("05:00", "0")).exit_code == 0
    (older, newer) = (issued_at("06:00", "0"), issued_at("07:00", "0.5"))
    scenarios.check_concurrent("- signs", "- signs", first_input: older, second_input: newer)
  })
}

test "in any order, and with or without room, the newest forecast has the last word"
    with scenarios {
  with_tool(() => {
    expect run_command("- signs", input: issued_at("05:00", "0")).exit_code == 0
    var waiting: List<(Str, Str)> = [("06:00", "0"), ("07:00", "0.5"), ("08:00", "1")]
    var has_newest_run = false
    while not waiting.is_empty() {
      (clock, surge) = waiting.remove(each(0..waiting.size))
      set_free_bytes(each(0, 1_000_000))
      before = slots.map(shown)
      _ = run_command("- signs", input: issued_at(clock, surge))
      scenarios.power_loss()
      if has_newest_run { expect slots.map(shown) == before }
      if clock == "08:00" { has_newest_run = true }
    }
  })
}

fn heading(line: Str) -> Text { line.words().list().first_items(2).join(" ") }

test "a run of updates, some on a full disk, agrees with a plain model" (seed: u64) with scenarios {
  with_tool(() => {
    var rng = random.new(seed), files = Map<Text, Text>(), offers = Map<Text, List<Int>>()
    var remembered: Int? = none, titles = Map<Text, model.Place>()
    var promises = Map<Text, List<Int>>()  // the times in each table's line about tomorrow
    places = model.places[..each(1, model.places.size)]
    stamps: List<Int?> = [none, -60, -1, 0, 1, 2, 59, 60, 545 * 60 - 1, 545 * 60, 560 * 60]
    times: List<Int?> = if each(false, true) { stamps } else { [none] }
    for _ in 0..4 {
      issued = times[rng.below(times.size)]
      place = places[rng.below(places.size)]
      weather = model.Weather(edit rng, midnight: [0, 0, 0, 1440][rng.below(4)], issued, place)
      refusal = weather.refusal(remembered)
      if refusal is none { remembered = issued }
      has_room = rng.below(2) == 0
      set_free_bytes(if has_room { 1_000_000 } else { rng.below(300) })
      result = run_command("- signs", input: weather.text)

      var withdrawals = List<Text>(), writes = List<Text>(), rezoned = Set<Text>()
      for sign in model.all_signs() {
        (name, safe) = (sign.name(), weather.safe_departures(sign, place))
        tomorrow = weather.first_window(sign.next())
        if titles.get(name) is some(titled) and files.get(name) != closure_notice {
          if titled != place and weather.days.has(sign.day) {
            rezoned.add("rezoned   from {titled.zone} to {place.zone}")
          }

          if weather.forbids(sign, titled, offers.get(name) else [])
              or weather.forbids(sign.next(), titled, promises.get(name) else []) {
            (files[name], offers[name]) = (closure_notice, [])
            withdrawals.push("withdrew {name}")
          }
        }

        if refusal is none and weather.days.has(sign.day) {
          // The model doesn't count bytes, so it takes the report's word for which writes fitted.
          if not has_room
              and result.stdout.lines()
                .any(line => line.contains(name) and line.ends_with("the disk is full")) {
            is_closed = (offers.get(name) else []).is_empty()
            writes.push("{if is_closed { "closed" } else { "kept" }} {name}")
          } else {
            table = sign.table_for(place, safe, tomorrow)
            is_same = files.get(name) == table
            writes.push("{if is_same { "unchanged" } else { "published" }} {name}")
            (files[name], offers[name], promises[name], titles[name]) =
              (table, safe, tomorrow, place)
          }
        }

        expect read_file("signs/{name}") == files.get(name)
      }

      headings = result.stdout.lines().map(line => heading(line))
      if refusal is some(line) {
        expect result.stdout.lines()[withdrawals.size..] == [line]
        expect result.exit_code == 5
      } else {
        remarks = rezoned.keys().sorted() + weather.unused
        expect headings[withdrawals.size..]
          == writes + remarks.map(line => heading(line)) + ["acknowledged: no"]
        expect result.stdout.contains("{remarks.map(line => line + "\n").join("")}ack")
        expect result.exit_code == if result.stdout.contains("the disk is full") { 1 } else { 0 }
      }

      // Tables come down nearest day first too, but a day's two may do so in either order.
      expect headings[..withdrawals.size].sorted() == withdrawals.sorted()
      for i, line in withdrawals { expect headings[i].cut_last('-').0 == line.cut_last('-').0 }

      scenarios.power_loss()
    }
  })
}
