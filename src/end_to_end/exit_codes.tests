// What the warden is told when the input is wrong, the update fails or the report can't be printed.
import server/scenarios { CommandResult, main_host, run_command, start_command }
import ../helpers { shown, table_until, vehicles, walkers }
import ../main { deny_first_table, issued_at, set_free_bytes, with_tool }

test "wrong input changes nothing" with scenarios {
  with_tool(() => {
    expect run_command("calm signs").exit_code == 0
    refused = "causeway: not acknowledged, and nothing was changed:"
    expect run_command("storm sings")
      == CommandResult { exit_code: 2, stderr: "{refused} sings: no such file or folder\n" }
    expect run_command("strom signs")
      == CommandResult { exit_code: 2, stderr: "{refused} ./strom: no such file or folder\n" }
    expect run_command("- signs", input: "\nend\n\n") == CommandResult {
      exit_code: 2,
      stderr: "{refused} line 2 of the forecast: both walkers and vehicles need a line before the end\n",
    }

    expect run_command("storm").exit_code == 2
    expect shown(walkers(1)) == table_until(walkers(1), "11:59", tomorrow: "10:59")
  })
}

test "a table that can't be withdrawn isn't acknowledged" with scenarios {
  with_tool(() => {
    expect run_command("calm signs").exit_code == 0

    // Each attempt to rename its notice fails, and then so does the removal.
    main_host().edit_disk((edit disk) => disk.failing_changes = [0, 0, 0, 0])
    cause = "signs/2027-03-01-walkers.txt: the system reported an error"
    expect run_command("storm signs") == CommandResult {
      exit_code: 3,
      stdout: "UNSAFE    2027-03-01-walkers.txt couldn't be withdrawn: {cause}\n",
      stderr: "causeway: NOT ACKNOWLEDGED, unsafe times may be up: {cause}\n",
    }
  })
}

test "a failed write whose file can't be confirmed as safe isn't acknowledged" with scenarios {
  with_tool(() => {
    deny_first_table()
    cause = "signs/2027-03-01-walkers.txt: access is denied"
    expect run_command("calm signs") == CommandResult {
      exit_code: 3,
      stdout: """
        UNSAFE    2027-03-01-walkers.txt can't be confirmed as safe: {cause}
        published 2027-03-01-vehicles.txt
        published 2027-03-02-walkers.txt
        published 2027-03-02-vehicles.txt

        """,
      stderr: "causeway: NOT ACKNOWLEDGED, unsafe times may be up: {cause}\n",
    }
  })
}

test "a report that nobody reads doesn't stop the update" with scenarios {
  with_tool(() => {
    process = start_command("calm signs")
    process.close_output()
    expect process.wait_for_exit(1m) == 4
    expect shown(vehicles(2)) == table_until(vehicles(2), "12:44")
  })
}

test "the warden is told of a closed sign even if standard output fails" with scenarios {
  with_tool(() => {
    expect run_command("calm signs").exit_code == 0
    set_free_bytes(0)
    process = start_command("storm signs")
    process.close_output()
    expect process.wait_for_exit(1m) == 4
    expect process.stderr().contains("closed    2027-03-01-walkers.txt")
    expect process.stderr().lines().last()
      == "causeway: the update is over, and its report is above: standard output: it's closed"
  })
}

test "a lost report doesn't hide that unsafe times may be up" with scenarios {
  with_tool(() => {
    deny_first_table()
    process = start_command("calm signs")
    process.close_output()
    expect process.wait_for_exit(1m) == 3
    expect process.stderr().lines()[4..] == [
      "causeway: the report is above: \"standard output\": it's closed",
      "causeway: NOT ACKNOWLEDGED, unsafe times may be up: "
        + "signs/2027-03-01-walkers.txt: access is denied",
    ]
  })
}

test "exit codes 3 and 4 come before 5" with scenarios {
  with_tool(() => {
    expect run_command("- signs", input: issued_at("07:00", "0")).exit_code == 0
    main_host().edit_disk((edit disk) => disk.failing_changes = [0, 0, 0, 0])
    stuck = run_command("storm signs")
    expect stuck.exit_code == 3 and not stuck.stdout.contains("not published")

    process = start_command("storm signs")
    process.close_output()
    expect process.wait_for_exit(1m) == 4
    expect process.stderr().starts_with("withdrew  2027-03-01-walkers.txt\nnot published: the")
  })
}
