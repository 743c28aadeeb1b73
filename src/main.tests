// These tests run the real main on a simulated machine.
import server/scenarios { CommandResult, read_file_bytes, run_command, write_file }

// Runs a test's commands on a machine that has an empty chart, c, of two tiles.
fn with_chart(scene: fn()) {
  scenarios.run(main, autostart: false, () => {
    expect run_command("c create 70 3") == CommandResult {}
    scene()
  })
}

// The output of a command that has to succeed.
fn output(arguments: Str, input: Str = "") -> Text {
  outcome = run_command(arguments, input: input)
  expect outcome.exit_code == 0 and outcome.stderr == ""
  outcome.stdout
}

fn failure(exit_code: Int, message: Str) -> CommandResult {
  CommandResult { exit_code, stderr: "shoal: {message}\n" }
}

test "adding and dredging say what changed, and settle" with scenarios {
  with_chart(() => {
    expect output("c status") == "70 by 3, 0 shoals, settled\n"
    expect output("c add 0,0") == "added 1 shoal\ntook 210 steps, settled\n"
    expect output("c add 0,0") == "added 0 shoals\ntook 0 steps, settled\n"
    expect output("c add 69,2:69,0") == "added 3 shoals\ntook 106 steps, settled\n"
    expect output("c dredge 5,1") == "dredged 0 shoals\ntook 0 steps, settled\n"
    expect output("c status") == "70 by 3, 4 shoals, settled\n"
    expect output("c dredge 0,0:69,2") == "dredged 4 shoals\ntook 210 steps, settled\n"
  })
}

test "work that's left is saved, and the next command resumes it" with scenarios {
  with_chart(() => {
    expect output("c add 0,0 --steps 0")
      == "added 1 shoal\ntook 0 steps, unsettled: 0 clearing and 1 spreading, in 1 tile\n"
    expect output("c settle --steps 3 --save-every 2")
      == "took 3 steps, unsettled: 0 clearing and 3 spreading, in 1 tile\n"
    expect output("c status")
      == "70 by 3, 1 shoal, unsettled: 0 clearing and 3 spreading, in 1 tile\n"
    expect output("c settle") == "took 207 steps, settled\n"
    expect output("c settle") == "took 0 steps, settled\n"
  })
}

test "areas can come from a file or standard input" with scenarios {
  with_chart(() => {
    write_file("list", "1,1\r\n\n 2,0:3,1 \n")
    expect output("c add 9,0 --from list").starts_with("added 6 shoals\n")
    expect output("c dredge --from -", input: "2,0:2,2").starts_with("dredged 2 shoals\n")
  })
}

test "a command that's refused changes nothing" with scenarios {
  with_chart(() => {
    expect run_command("c add 1,1 70,0") == failure(2, "70,0 is off the chart, which ends at 69,2")
    expect run_command("c add --from -", input: "1,1\n2 2\n")
      == failure(2, "line 2 of --from must be X,Y or X,Y:X,Y, each from 0 to 65535")
    expect run_command("c create 5 5") == failure(1, `"c/manifest": it already exists`)
    expect run_command("d status") == failure(1, `"d/tiles": no such file or folder`)
    expect run_command("d add 1,1") == failure(1, `"d/": no such file or folder`)
    for arguments in [
      "c add",
      "c add 1",
      "c add -1,0",
      "c add 0,65536",
      "c add 1,1:",
      "d create 0 5",
      "d create 65537 5",
      "c settle --steps -1",
      "c settle --save-every 0",
      "c status --cache 0",
    ] {
      expect run_command(arguments).exit_code == 2
    }

    expect output("c status") == "70 by 3, 0 shoals, settled\n"
  })
}

test "damage is reported" with scenarios {
  with_chart(() => {
    _ = output("c add 0,0 --steps 0")
    (name, message) = each(
      ("c/tiles", "tile 0 of the chart is damaged"),
      ("c/manifest", "the chart's manifest is damaged"),
    )
    var contents = read_file_bytes(name) else panic("the chart has this file")
    contents[20] ^= 1
    write_file(name, contents)
    expect run_command("c settle") == failure(3, message)
  })
}

test "an answer is unsettled only while a wave could reach it" with scenarios {
  with_chart(() => {
    expect output("c at 5,1") == "5,1: distance none, settled\n"
    _ = output("c add 0,0 --steps 0")
    expect output("c at 0,0 5,1")
      == "0,0: distance 0, shoal 0,0, settled\n5,1: distance unknown, unsettled\n"

    _ = output("c settle")
    _ = output("c add 68,0 --steps 0")
    expect output("c at 34,0 35,0")
      == "34,0: distance 34, shoal 0,0, settled\n35,0: distance 35, shoal 0,0, unsettled\n"

    _ = output("c settle")
    _ = output("c dredge 0,0 --steps 0")
    expect output("c at 34,0 35,0")
      == "34,0: distance 34, shoal 0,0, unsettled\n35,0: distance 33, shoal 68,0, settled\n"
    expect output("c at 0,0") == "0,0: distance unknown, unsettled\n"

    _ = output("c settle")
    expect output("c at 0,0") == "0,0: distance 68, shoal 68,0, settled\n"
    expect run_command("c at 1,1 0,3") == failure(2, "0,3 is off the chart, which ends at 69,2")
  })
}

test "a route is unsettled only while a wave could change its tightest spot" with scenarios {
  with_chart(() => {
    expect output("c route 0,2 69,2") == "clearance none, settled\n"
    _ = output("c add 10,1 --steps 0")
    expect output("c route 0,2 69,2") == "clearance unknown, unsettled\n"
    _ = output("c settle")
    expect output("c route 0,2 69,2") == "clearance 1 at 10,2, shoal 10,1, settled\n"

    // This one will be 2 from the route.
    _ = output("c add 60,0 --steps 0")
    expect output("c route 0,2 69,2") == "clearance 1 at 10,2, shoal 10,1, settled\n"

    // This one will tie, which only matters to a route that meets it first.
    _ = output("c add 67,1 --steps 0")
    expect output("c route 0,2 69,2") == "clearance 1 at 10,2, shoal 10,1, settled\n"
    expect output("c route 69,2 0,2") == "clearance 1 at 10,2, shoal 10,1, unsettled\n"
    _ = output("c settle")
    expect output("c route 69,2 0,2") == "clearance 1 at 67,2, shoal 67,1, settled\n"
    expect run_command("c route 0,0 99,0")
      == failure(2, "99,0 is off the chart, which ends at 69,2")
  })
}

test "a route can't slip between shoals that meet at a corner" with scenarios {
  with_chart(() => {
    _ = output("c add 1,0 0,1")
    expect output("c route 2,2 0,0") == "clearance 0 at 0,1, shoal 0,1, settled\n"
    expect output("c route 0,0") == "clearance 1 at 0,0, shoal 1,0, settled\n"
  })
}

test "show draws the distances, and marks the unsettled ones" with scenarios {
  with_chart(() => {
    expect output("c show 0,0:2,0") == " .  .  .\n"
    _ = output("c add 0,0")
    _ = output("c add 4,1 --steps 1")
    expect output("c show 0,0:5,1") == " #  1  2  3? 1  5?\n 1  2  3? 1  #  1\n"
    _ = output("c settle")
    expect output("c show 0,0:5,1") == " #  1  2  2  1  2\n 1  2  2  1  #  1\n"
    expect output("c show").lines().map(line => line.words().count()) == [70, 70, 70]
    expect run_command("c show 0,0:0,3") == failure(2, "0,3 is off the chart, which ends at 69,2")
  })
}
