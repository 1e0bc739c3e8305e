// The rules hold however far an update gets, through kills, power cuts and a lack of space.
import server/scenarios { run_command }
import ../helpers { forecast_text, shown, table_until, vehicles, walkers }
import ../main { long_storm, set_free_bytes, slots, with_tool }
import ../timetable { closure_notice }

// Checks what has to hold however far an update from `calm` to `long_storm` got.
fn expect_rules_kept(exit_code: Int) {
  unsafe_table = table_until(walkers(1), "11:59", tomorrow: "10:59")
  is_withdrawn = shown(walkers(1)) != unsafe_table
  if exit_code is 0 | 1 { expect is_withdrawn }

  // Each file is whole, and the safe ones have stayed up.
  first = table_until(walkers(1), "10:59", tomorrow: "11:59")
  second = table_until(walkers(2), "11:59", tomorrow: "11:59")
  by_road = table_until(vehicles(2), "12:44", tomorrow: "12:44")
  expect [unsafe_table, closure_notice, first].has(shown(walkers(1)) else "no file")
  expect [table_until(walkers(2), "10:59"), second].has(shown(walkers(2)) else "no file")
  expect shown(vehicles(1)) == table_until(vehicles(1), "12:44", tomorrow: "12:44")
  expect [table_until(vehicles(2), "12:44"), by_road].has(shown(vehicles(2)) else "no file")

  is_written = [
    shown(walkers(1)) == first,
    shown(walkers(2)) == second,
    shown(vehicles(2)) == by_road,
    shown(walkers(3)) == table_until(walkers(3), "11:59"),
    shown(vehicles(3)) == table_until(vehicles(3), "12:44"),
  ]
  if is_written.has(true) { expect is_withdrawn }
  if exit_code == 0 { expect not is_written.has(false) }

  // Whatever is up can be closed with no free space.
  standing = slots.filter(slot => shown(slot) is not none)
  set_free_bytes(0)
  expect run_command("- signs", input: forecast_text([])).exit_code == 0
  for slot in standing { expect shown(slot) == closure_notice }
}

test "the rules hold through a kill, a power cut or a failing disk" with scenarios {
  with_tool(() => {
    expect run_command("calm signs").exit_code == 0
    result = simulate(() => run_command("- signs", input: long_storm()))
    scenarios.power_loss()
    expect_rules_kept(result.exit_code)
  })
}

test "after any failure, running it again finishes the update" with scenarios {
  with_tool(() => {
    expect run_command("calm signs").exit_code == 0
    _ = simulate(() => run_command("- signs", input: long_storm()))
    expect run_command("- signs", input: long_storm()).exit_code == 0
    scenarios.power_loss()
    expect_rules_kept(0)
  })
}

test "the rules hold with any amount of free space" with scenarios {
  with_tool(() => {
    expect run_command("calm signs").exit_code == 0
    room = each(0..=20) * 25
    set_free_bytes(room)
    result = run_command("- signs", input: long_storm())
    expect result.exit_code == if result.stdout.contains("the disk is full") { 1 } else { 0 }

    // What room there is goes to the nearest day.
    if shown(walkers(3)) is not none { expect shown(walkers(1)) != closure_notice }
    if room == 500 { expect result.exit_code == 0 }
    expect_rules_kept(result.exit_code)
  })
}
