// What an update withdraws, publishes and reports, with room and without.
import server/scenarios { CommandResult, run_command }
import ../helpers { forecast_text, shown, table_until, vehicles, walkers }
import ../main { set_free_bytes, slots, with_tool }
import ../timetable { closure_notice }

test "an update withdraws, publishes and is acknowledged" with scenarios {
  with_tool(() => {
    expect run_command("calm signs").exit_code == 0
    expect run_command("storm signs") == CommandResult {
      stdout: """
        withdrew  2027-03-01-walkers.txt
        published 2027-03-01-walkers.txt
        unchanged 2027-03-01-vehicles.txt
        published 2027-03-02-walkers.txt
        unchanged 2027-03-02-vehicles.txt
        acknowledged: no unsafe times are published

        """,
    }

    expect shown(walkers(1)) == table_until(walkers(1), "10:59", tomorrow: "11:59")
    expect shown(walkers(2)) == table_until(walkers(2), "11:59")
  })
}

test "a forecast with no tides closes everything" with scenarios {
  with_tool(() => {
    expect run_command("calm signs").exit_code == 0
    expect run_command("- signs", input: forecast_text([])).exit_code == 0
    expect shown(each(walkers(1), vehicles(1), walkers(2), vehicles(2))) == closure_notice
  })
}

test "on a full disk, the report says what's closed and what was kept" with scenarios {
  with_tool(() => {
    expect run_command("calm signs").exit_code == 0
    set_free_bytes(0)

    // The withdrawn table frees enough room for two notices, but not for a table too. The
    // vehicles' table for the 2nd only lacks the line about the 3rd.
    result = run_command("- signs", input: forecast_text([(1, "0.5"), (2, "0"), (3, "0")]))
    expect result.exit_code == 1 and result.stderr == ""
    expect result.stdout.lines() == [
      "withdrew  2027-03-01-walkers.txt",
      "closed    2027-03-01-walkers.txt shows its closure notice: "
        + "signs/2027-03-01-walkers.txt: the disk is full",
      "unchanged 2027-03-01-vehicles.txt",
      "kept      2027-03-02-walkers.txt shows an older table that is still safe: "
        + "signs/2027-03-02-walkers.txt: the disk is full",
      "kept      2027-03-02-vehicles.txt shows an older table that is still safe: "
        + "signs/2027-03-02-vehicles.txt: the disk is full",
      "closed    2027-03-03-walkers.txt has no file: "
        + "signs/2027-03-03-walkers.txt: the disk is full",
      "closed    2027-03-03-vehicles.txt has no file: "
        + "signs/.2027-03-03-vehicles.notice: the disk is full",
      "acknowledged: no unsafe times are published, but 5 writes failed",
    ]
    expect shown(walkers(1)) == closure_notice
    expect shown(walkers(2)) == table_until(walkers(2), "10:59")
  })
}

test "a sign that's left saying not to cross is reported as closed" with scenarios {
  with_tool(() => {
    too_slow = forecast_text([(1, "0")]).replace("minutes 60", "minutes 600")
    expect run_command("- signs", input: too_slow).exit_code == 0
    set_free_bytes(0)
    report = run_command("calm signs").stdout
    expect shown(walkers(1))?.ends_with("Do not cross.\n") == true
    expect report.starts_with("closed    2027-03-01-walkers.txt")
  })
}

test "the last of the room goes to today, by the clock" with scenarios {
  with_tool(() => {
    today = each(1..=3)
    scenarios.move_clock(24h * (today - 1))
    table = table_until(walkers(today), "11:59", tomorrow: if today < 3 { "11:59" } else { none })
    set_free_bytes(closure_notice.size + table.size)
    days = [(1, "0"), (2, "0"), (3, "0")]
    expect run_command("- signs", input: forecast_text(days)).exit_code == 1
    expect slots.filter(slot => shown(slot) is not none) == [walkers(today)]
  })
}
