// These tests run the real main on a simulated machine.
import server/scenarios { CommandResult, main_host, read_file, run_command, start_command }
import ./helpers { forecast_text, table_until, vehicles, walkers }
import ./timetable { Slot, closure_notice }

// From `calm` to `storm`, the walkers' window shrinks on the 1st and grows on the 2nd. The
// vehicles' windows don't change.
fn with_tool(scene: fn()) {
  calm = forecast_text([(1, "0"), (2, "0.5")])
  storm = forecast_text([(1, "0.5"), (2, "0")])
  scenarios.run(main, autostart: false, files: [("calm", calm), ("storm", storm)], () => {
    main_host().run_function(() => io.make_folders("signs") catch e { panic("{e}") })
    scene()
  })
}

fn shown(slot: Slot) -> Text? { read_file("signs/{slot.file_name()}") }

fn set_free_bytes(size: Int) { main_host().edit_disk((edit disk) => disk.free_bytes = size) }

test "an update withdraws, publishes and is acknowledged" with scenarios {
  with_tool(() => {
    expect run_command("calm signs").exit_code == 0
    expect run_command("storm signs") == CommandResult {
      stdout: """
        withdrew  2027-03-01-walkers.txt
        published 2027-03-01-walkers.txt
        unchanged 2027-03-01-vehicles.txt
        published 2027-03-02-walkers.txt
        unchanged 2027-03-02-vehicles.txt
        acknowledged: no unsafe times are published

        """,
    }

    expect shown(walkers(1)) == table_until(walkers(1), "10:59")
    expect shown(walkers(2)) == table_until(walkers(2), "11:59")
  })
}

test "on a full disk, the report says what's closed and what was kept" with scenarios {
  with_tool(() => {
    expect run_command("calm signs").exit_code == 0
    set_free_bytes(0)

    // The withdrawn table frees enough room for a new notice, but not for a table too.
    result = run_command("- signs", input: forecast_text([(1, "0.5"), (2, "0"), (3, "0")]))
    expect result.exit_code == 1 and result.stderr == ""
    expect result.stdout.lines() == [
      "withdrew  2027-03-01-walkers.txt",
      "closed    2027-03-01-walkers.txt shows its closure notice: "
        + "signs/2027-03-01-walkers.txt: the disk is full",
      "unchanged 2027-03-01-vehicles.txt",
      "kept      2027-03-02-walkers.txt shows an older table that is still safe: "
        + "signs/2027-03-02-walkers.txt: the disk is full",
      "unchanged 2027-03-02-vehicles.txt",
      "closed    2027-03-03-walkers.txt has no file: "
        + "signs/.2027-03-03-walkers.notice: the disk is full",
      "closed    2027-03-03-vehicles.txt has no file: "
        + "signs/.2027-03-03-vehicles.notice: the disk is full",
      "acknowledged: no unsafe times are published, but 4 writes failed",
    ]
    expect shown(walkers(1)) == closure_notice
    expect shown(walkers(2)) == table_until(walkers(2), "10:59")
  })
}

test "a table that can't be withdrawn isn't acknowledged" with scenarios {
  with_tool(() => {
    expect run_command("calm signs").exit_code == 0
    main_host().edit_disk((edit disk) => disk.failing_changes = [0, 0])
    cause = "signs/2027-03-01-walkers.txt: the system reported an error"
    expect run_command("storm signs") == CommandResult {
      exit_code: 3,
      stdout: "UNSAFE    2027-03-01-walkers.txt couldn't be withdrawn: {cause}\n",
      stderr: "causeway: NOT ACKNOWLEDGED, unsafe times may be up: {cause}\n",
    }
  })
}

test "a forecast with no tides closes everything" with scenarios {
  with_tool(() => {
    expect run_command("calm signs").exit_code == 0
    expect run_command("- signs", input: forecast_text([])).exit_code == 0
    expect shown(each(walkers(1), vehicles(1), walkers(2), vehicles(2))) == closure_notice
  })
}

test "wrong input changes nothing" with scenarios {
  with_tool(() => {
    expect run_command("calm signs").exit_code == 0
    refused = "causeway: not acknowledged, and nothing was changed:"
    expect run_command("storm sings")
      == CommandResult { exit_code: 2, stderr: "{refused} sings: no such file or folder\n" }
    expect run_command("strom signs")
      == CommandResult { exit_code: 2, stderr: "{refused} ./strom: no such file or folder\n" }
    expect run_command("- signs", input: "\nend\n\n") == CommandResult {
      exit_code: 2,
      stderr: "{refused} line 2 of the forecast: both walkers and vehicles need a line before the end\n",
    }

    expect run_command("storm").exit_code == 2
    expect shown(walkers(1)) == table_until(walkers(1), "11:59")
  })
}

test "a report that nobody reads doesn't stop the update" with scenarios {
  with_tool(() => {
    process = start_command("calm signs")
    process.close_output()
    expect process.wait_for_exit(1m) == 4
    expect shown(vehicles(2)) == table_until(vehicles(2), "12:44")
  })
}
