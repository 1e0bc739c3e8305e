// Whole reports, word for word, for folders that were put up by hand, some of them damaged.
import io
import server/scenarios { run_command }
import ../helpers { put_up, vehicles_on, walkers_on }
import ../main { acknowledged_after, by_hand, hourly_tides, low_tide, run_forecast, with_tool }

const crossings: Str = "walkers minutes 60 limit 1.8\nvehicles minutes 15 limit 2.1"

// The tables for a low tide from 09:00 to 12:00.
fn put_up_calm(date: Str) {
  put_up(walkers_on(date), "UTC", ["09:00 to 10:59"])
  put_up(vehicles_on(date), "UTC", ["09:00 to 11:44"])
}

fn calm_tide(date: Str) -> Text { low_tide("{date}T09:00", hours: 3) }

// The water is at this height from 09:00 to 12:00.
fn high_tide(date: Str, height: Str) -> Text {
  hourly_tides("{date}T09:00", List.filled(4, height))
}

// Puts a folder that can't be removed where a file should be.
fn block(name: Str) { scenarios.write_file("signs/{name}/note", "in the way\n") }

test "a surge on the second day withdraws the walkers' tables for both" with scenarios {
  with_tool(() => {
    put_up(walkers_on("2026-07-01"), "UTC", ["09:00 to 10:59"], tomorrow: "09:00 to 10:59")
    put_up(vehicles_on("2026-07-01"), "UTC", ["09:00 to 11:44"], tomorrow: "09:00 to 11:44")
    put_up_calm("2026-07-02")
    surge = "surge 2026-07-02T11:30Z 2026-07-02T12:00Z +0.8"
    result = run_forecast([crossings, calm_tide("2026-07-01"), calm_tide("2026-07-02"), surge])
    expect result == acknowledged_after([
      "withdrew  2026-07-02-walkers.txt",
      "withdrew  2026-07-01-walkers.txt",
      "published 2026-07-02-walkers.txt",
      "unchanged 2026-07-02-vehicles.txt",
      "published 2026-07-01-walkers.txt",
      "unchanged 2026-07-01-vehicles.txt",
    ])
  })
}

test "a storm's forecast with no end changes nothing, and nor does the calm one" with scenarios {
  with_tool(() => {
    put_up_calm("2027-01-08")
    result = run_command("- signs", input: "{crossings}\n{high_tide("2027-01-08", "3.0")}\n")
    expect result.exit_code == 2 and result.stdout == "" and result.stderr.contains("line 7")
    expect run_forecast([crossings, calm_tide("2027-01-08")]) == acknowledged_after([
      "unchanged 2027-01-08-walkers.txt",
      "unchanged 2027-01-08-vehicles.txt",
    ])
  })
}

test "a table whose notice was cut short is removed, and other files are ignored" with scenarios {
  with_tool(() => {
    put_up(walkers_on("2026-07-01"), "UTC", ["09:00 to 10:59"])
    put_up(vehicles_on("2026-07-02"), "UTC", ["09:00 to 11:44"])
    scenarios.write_file("signs/.2026-07-02-vehicles.notice", "CAUSEWAY")
    scenarios.write_file("signs/about", "Set out whenever you like.\n")
    expect run_forecast([crossings]) == acknowledged_after([
      "removed   2026-07-02-vehicles.txt, as its closure notice couldn't be used",
      "withdrew  2026-07-01-walkers.txt",
    ])
  })
}

test "a folder in a table's place is stuck, and the other tables still come down" with scenarios {
  with_tool(() => {
    put_up(walkers_on("2026-07-01"), "UTC", ["09:00 to 10:59"])
    block("2026-07-02-walkers.txt")
    result = run_forecast([crossings, high_tide("2026-07-01", "2.0")])
    expect result.exit_code == 3 and result.stderr.contains("NOT ACKNOWLEDGED")
    expect result.stdout.lines() == [
      "UNSAFE    2026-07-02-walkers.txt couldn't be withdrawn: "
        + "signs/2026-07-02-walkers.txt: the folder isn't empty",
      "withdrew  2026-07-01-walkers.txt",
    ]
  })
}

test "a folder in a notice's place fails that table's write" with scenarios {
  with_tool(() => {
    put_up(walkers_on("2027-01-08"), "UTC", ["09:00 to 09:59"])
    by_hand(() => io.remove("signs/.2027-01-08-walkers.notice"))
    block(".2027-01-08-walkers.notice")
    block(".2027-01-08-vehicles.notice")
    result = run_forecast([crossings, calm_tide("2027-01-08")])
    expect result.exit_code == 1
    expect result.stdout.lines() == [
      "kept      2027-01-08-walkers.txt shows an older table that is still safe: "
        + "signs/.2027-01-08-walkers.notice: the folder isn't empty",
      "closed    2027-01-08-vehicles.txt has no file: "
        + "signs/.2027-01-08-vehicles.notice: the folder isn't empty",
      "acknowledged: no unsafe times are published, but 2 writes failed",
    ]
  })
}

test "a file in the remembered time's place doesn't keep the first tables down" with scenarios {
  with_tool(() => {
    scenarios.write_file("signs/.issued", "in the way\n")
    result = run_forecast(["issued 2027-01-08T07:00:05Z", crossings, calm_tide("2027-01-08")])
    expect result.exit_code == 1
    expect result.stdout.lines() == [
      "unsaved   the time of issue, so an older forecast could replace this one: "
        + "signs/.issued: it isn't a folder",
      "published 2027-01-08-walkers.txt",
      "published 2027-01-08-vehicles.txt",
      "acknowledged: no unsafe times are published, but 1 write failed",
    ]
  })
}

test "a time that's remembered in minutes shuts out a forecast from a second before"
    with scenarios {
  with_tool(() => {
    put_up_calm("2027-01-08")
    scenarios.write_file("signs/.issued/29989860", "")
    result =
      run_forecast(["issued 2027-01-08T06:59:59Z", crossings, high_tide("2027-01-08", "2.0")])
    expect result.exit_code == 5
    expect result.stdout.lines() == [
      "withdrew  2027-01-08-walkers.txt",
      "not published: the signs follow a forecast issued 2027-01-08T07:00Z",
    ]
  })
}
