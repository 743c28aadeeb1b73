// Charts whose folders are moved, replaced or copied with hard links.
import file_details
import io
import sim
import server/scenarios { main_host, run_command, write_file }
import ../chart
import ../main { failure, output, pause_anywhere, with_chart, with_machine, writers }
import ../tiling { Tiling }

// Makes an unsettled chart of small tiles, which has space to give back.
fn make_chart(folder: Str, width: Int) {
  tiling = Tiling { width, height: 3, tile_side: 3 }
  main_host().run_function(() => chart.create("./{folder}", tiling))
  _ = output("{folder} add 0,0")
  _ = output("{folder} add {width - 1},2 --steps 1")
}

fn files_of(folder: Str) -> List<List<u8>?> {
  main_host().run_function(() => ["manifest", "tiles"].map(name => {
    path: Path = "./{folder}/{name}"
    if io.exists(path) { io.read(path) } else { none }
  }))
}

fn rename(from: Path, to: Path) { main_host().run_function(() => io.rename(from, to)) }

test "a chart that's set aside during an add stays whole, and so does its successor"
    with scenarios {
  with_chart(() => {
    // By this operation, the waves are under way.
    _ = sim.pause_at_file_operation(
      100,
      1m,
      () => output("c add 0,0 --save-every 10"),
      _ => {
        rename("c", "old")
        _ = output("c create 10 4")
        _ = output("c add 1,1")
      },
    )

    expect output("c at 0,0") == "0,0: distance 2, shoal 1,1, settled\n"
    expect output("old settle") == "took 0 steps, settled\n"
    expect output("old at 69,2") == "69,2: distance 71, shoal 0,0, settled\n"
  })
}

table AnyCommand | arguments: Str {
  create         | "create 2 2"
  add            | "add 2,1 --save-every 8"
  dredge         | "dredge 0,0 --steps 2"
  settle         | "settle"
  compact        | "compact"
  show           | "show --cache 1"
}

test "whenever another chart takes its name, a command works on just one of the two"
    with scenarios {
  set_time_limit(120s)
  command = each(AnyCommand.all)
  is_link = each(false, true)
  with_machine(() => {
    // What the command does to each chart when nothing moves.
    for folder in ["first", "first_alone"] {
      main_host().run_function(() => io.make_folders("./{folder}"))
      if command is not :create { make_chart(folder, 4) }
    }

    for folder in ["second", "second_alone"] { make_chart(folder, 5) }
    before = ["first", "second"].map(folder => files_of(folder))
    alone = ["first", "second"].map(folder => run_command("{folder}_alone {command.arguments}"))

    main_host().run_function(() => {
      if is_link { file_details.make_symlink("first", "c") } else { io.rename("first", "c") }
    })

    (outcome, swap) = pause_anywhere("c {command.arguments}", limit: 100, timeout: 1m, () => {
      main_host().run_function(() => {
        if is_link { io.remove("c") } else { io.rename("c", "first") }
        if is_link { file_details.make_symlink("second", "c") } else { io.rename("second", "c") }
      })
    })

    if not is_link {
      rename("c", if swap is none { "first" } else { "second" })
    }

    after = ["first", "second"].map(folder => files_of(folder))
    outcomes = [[files_of("first_alone"), before[1]], [before[0], files_of("second_alone")]]
    expect any chosen in 0..2 {
      after == outcomes[chosen]
        and outcome.exit_code == alone[chosen].exit_code
        and outcome.stdout == alone[chosen].stdout
    }
  })
}

// Does what `cp -al c copy` does.
fn link_copy() {
  main_host().run_function(() => {
    io.make_folders("copy")
    for name in ["manifest", "tiles"] { file_details.make_hard_link("c/{name}", "copy/{name}") }
  })
}

test "editing a chart doesn't ruin a hard-linked copy" with scenarios {
  with_machine(() => {
    _ = output("c create 10 4")
    _ = output("c add 1,1")
    link_copy()
    outcome = run_command("c add 8,0")
    expect output("copy at 0,0") == "0,0: distance 2, shoal 1,1, settled\n"
    expect outcome.exit_code == 1
  })
}

test "while two folders share their tiles, only queries work, until one of them is deleted"
    with scenarios {
  (used, other) = each(("c", "copy"), ("copy", "c"))
  with_machine(() => {
    for folder in ["c", "alone"] { make_chart(folder, 4) }
    if each(false, true) {
      for folder in ["c", "alone"] { _ = output("{folder} settle") }
    }

    link_copy()
    for writer in writers {
      expect run_command("{used} {writer}") == failure(
        1,
        "the chart shares its tiles with another folder through a hard link, so a change would "
          + "ruin that one (a plain copy, made with cp -r, will work)",
      )
      expect files_of(used) == files_of("alone") and files_of(other) == files_of("alone")
    }

    for query in ["status", "show", "at 1,1", "route 0,2 3,0", "plan 0,2 3,0"] {
      expect output("{used} {query}") == output("alone {query}")
    }

    main_host().run_function(() => io.remove_tree("./{other}"))
    for writer in writers { expect output("{used} {writer}") == output("alone {writer}") }
  })
}

test "whenever a chart's files are linked or moved into another folder, a writer spares that one"
    with scenarios {
  set_time_limit(120s)
  (writer, is_moved) = (each(writers), each(false, true))
  with_machine(() => {
    make_chart("c", 4)
    (_, link) = pause_anywhere("c {writer}", limit: 120, timeout: 1m, () => {
      link_copy()
      if is_moved {
        for name in ["manifest", "tiles"] { main_host().run_function(() => io.remove("c/{name}")) }
      }

      for index, contents in files_of("copy") {
        write_file("plain/{["manifest", "tiles"][index]}", contents else panic("it was linked"))
      }
    })

    if link is not none { expect output("copy show") == output("plain show") }
  })
}
