// Updates wait for each other, and only acknowledge the folder that the signs read.
import file_details
import io
import system
import server/scenarios { main_host, read_file, run_command, start_command }
import ../helpers { shown, table_until, walkers }
import ../main { by_hand, long_storm, with_tool }

fn copy_folder(from: Path, to: Path) {
  io.make_folders(to)
  for name in io.list_names(from) { io.copy_file("{from}/{name}", "{to}/{name}") }
}

// The ways in which the name site/signs can come to mean another folder.
type Move = rename_over | delete_first | point_link | replace_parent

// Gives the name to the folder `fresh`.
fn Move.make(self, fresh: Str) {
  match self {
    :rename_over | :point_link => io.rename("site/signs", "site/before-{fresh}")
    :delete_first => io.remove_tree("site/signs")
    :replace_parent => {
      io.rename("site", "./before-{fresh}")
      io.make_folders("site")
    }
  }

  if self is :point_link {
    file_details.make_symlink(if fresh == "b" { "../b" } else { "../c" }, "site/signs")
  } else {
    io.rename("./{fresh}", "site/signs")
  }
}

// Publishes the calm forecast in site/signs, and in the spare folders b and c.
fn put_up_site() {
  for folder in ["site/signs", "b", "c"] {
    by_hand(() => io.make_folders(system.any_path(folder)))
    expect run_command("calm {folder}").exit_code == 0
  }
}

fn is_site_calm() -> Bool {
  table = by_hand(() => io.read_text("site/signs/2027-03-01-walkers.txt"))
  table.contains("Set out 10:00 to 11:59")
}

test "two updates at once act as if one ran after the other" with scenarios {
  set_time_limit(120s)
  with_tool(() => {
    expect run_command("calm signs").exit_code == 0
    scenarios.check_concurrent("storm signs", "calm signs")
  })
}

// Any output could block, with unsafe times still up.
test "nothing is printed until the update is over, however long it waits" with scenarios {
  with_tool(() => {
    expect run_command("calm signs").exit_code == 0
    process = main_host().run_function(() => {
      _lock = io.lock("signs/") catch e { panic("{e}") }
      waiting = start_command("storm signs")
      scenarios.wait(each(1s, 30s, 5m))
      expect waiting.exit_code() is none and waiting.stdout() + waiting.stderr() == ""
      waiting
    })

    expect process.wait_for_exit(1m) == 0
    expect shown(walkers(1)) == table_until(walkers(1), "10:59", tomorrow: "11:59")
  })
}

test "a folder that's swapped for a copy during the wait is the one that's updated" with scenarios {
  with_tool(() => {
    expect run_command("calm signs").exit_code == 0
    process = by_hand(() => {
      _lock = io.lock("signs/")
      waiting = start_command("storm signs")
      scenarios.wait(1s)
      copy_folder("signs", "new")
      io.rename("signs", "old")
      io.rename("new", "signs")
      waiting
    })

    expect process.wait_for_exit(1m) == 0
    expect shown(walkers(1)) == table_until(walkers(1), "10:59", tomorrow: "11:59")
  })
}

test "however often the name moves, a run waits for the folder that has it, and updates that"
    with scenarios {
  with_tool(() => {
    put_up_site()
    process = by_hand(() => {
      var lock = io.lock("site/signs/")
      waiting = start_command("storm site/signs")
      for fresh in ["b", "c"] {
        scenarios.wait(1s)
        next = io.lock("./{fresh}/")
        each(Move.all).make(fresh)
        lock = next
      }

      scenarios.wait(1s)
      expect waiting.exit_code() is none and is_site_calm()
      _ = take lock
      waiting
    })

    expect process.wait_for_exit(1m) == 0 and not is_site_calm()
  })
}

test "if no folder has the name when a run's turn comes, it changes nothing" with scenarios {
  with_tool(() => {
    expect run_command("calm signs").exit_code == 0
    calm_table = shown(walkers(1))
    process = by_hand(() => {
      _lock = io.lock("signs/")
      waiting = start_command("storm signs")
      scenarios.wait(1s)
      io.rename("signs", "old")
      if each(false, true) { io.save("signs", "not a folder") }
      waiting
    })

    expect process.wait_for_exit(1m) == 2 and process.stdout() == ""
    expect read_file("old/{walkers(1).file_name()}") == calm_table
  })
}

test "an update isn't acknowledged if the name moves while it's under way" with scenarios {
  with_tool(() => {
    put_up_site()
    leftover = "surge 2026-03-01T12:00Z 2026-03-01T13:00Z 1\n"
    process = start_command("- site/signs", piped_input: (leftover + long_storm()).bytes)
    while is_site_calm() { scenarios.wait(1ms) }
    by_hand(() => each(Move.all).make("b"))
    expect process.wait_for_exit(1m) == 3
    expect not process.stdout().contains(each("acknowledged", "unused"))
  })
}
