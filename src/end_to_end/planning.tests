// `plan`.
import server/scenarios { read_file_bytes, run_command }
import ../main { ending, failure, output, with_chart, with_machine }

// Runs a test's commands on a settled chart that has two shoals.
fn with_bay(scene: fn()) {
  with_machine(() => {
    expect output("bay create 9 5") == ""
    expect output("bay add 4,0 4,2") == "added 2 shoals\ntook 45 steps, settled\n"
    scene()
  })
}

test "each stage takes its own widest route" with scenarios {
  with_bay(() => {
    expect run_command("bay plan 0,0 0,3 5,3 5,1") == ending(0, [
      "0,0 0,3: length 3, clearance 4 at 0,0, shoal 4,0, settled",
      "0,3 5,4 5,3: length 7, clearance 2 at 3,3, shoal 4,2, settled",
      "5,3 6,3 6,1 5,1: length 4, clearance 2 at 5,3, shoal 4,2, settled",
    ])
  })
}

test "with a clearance, a stage takes the shortest route, or says what's in the way"
    with scenarios {
  with_bay(() => {
    expect run_command("bay plan 0,3 8,3 8,2 8,2 --clearance 1") == ending(0, [
      "0,3 8,3: length 8, clearance 1 at 4,3, shoal 4,2, settled",
      "8,3 8,2: length 1, clearance 4 at 8,2, shoal 4,2, settled",
      "8,2: length 0, clearance 4 at 8,2, shoal 4,2, settled",
    ])
    expect run_command("bay plan 0,4 8,4 8,0 4,0 --clearance 3") == ending(4, [
      "0,4 to 8,4: no route, widest has clearance 2 at 4,4, shoal 4,2, settled",
      "8,4 8,0: length 4, clearance 4 at 8,2, shoal 4,2, settled",
      "8,0 to 4,0: no route, settled",
    ])
    expect run_command("bay plan 4,1 4,1 4,0 4,0 --clearance 2") == ending(4, [
      "4,1 to 4,1: no route, widest has clearance 1 at 4,1, shoal 4,0, settled",
      "4,1 to 4,0: no route, settled",
      "4,0 to 4,0: no route, settled",
    ])
  })
}

test "a plan touches no avoided cell" with scenarios {
  with_bay(() => {
    expect run_command("bay plan 3,3 5,3 4,4 --avoid 4,3 --avoid 3,4:5,4") == ending(4, [
      "3,3 3,1 5,1 5,3: length 6, clearance 1 at 3,2, shoal 4,2, settled",
      "5,3 to 4,4: no route, settled",
    ])
  })
}

test "while any work is pending, a plan goes around every shoal and is unsettled" with scenarios {
  with_bay(() => {
    expect output("bay add 4,4 --steps 0")
      == "added 1 shoal\ntook 0 steps, unsettled: 0 clearing and 1 spreading, in 1 tile\n"
    files = ["bay/manifest", "bay/tiles"].map(name => read_file_bytes(name))
    expect run_command("bay plan 5,0 5,4 3,4 --clearance 1") == ending(0, [
      "5,0 5,4: length 4, clearance 1 at 5,0, shoal 4,0, unsettled",
      "5,4 5,3 3,3 3,4: length 4, clearance 1 at 4,3, shoal 4,2, unsettled",
    ])
    expect run_command("bay plan 5,0 5,1 4,0 --clearance 2") == ending(4, [
      "5,0 to 5,1: no route, widest has clearance 1 at 5,0, shoal 4,0, unsettled",
      "5,1 to 4,0: no route, unsettled",
    ])
    expect ["bay/manifest", "bay/tiles"].map(name => read_file_bytes(name)) == files
  })
}

test "water that has no distance meets any clearance" with scenarios {
  with_chart(() => {
    command = "c plan 0,0 69,2{each("", " --clearance 9223372036854775807")}"
    expect output(command) == "0,0 69,2: length 71, clearance none, settled\n"
    _ = output("c add 69,0 --steps 0")
    expect output(command) == "0,0 69,2: length 71, clearance unknown, unsettled\n"
  })
}

test "a plan with a bad argument prints nothing" with scenarios {
  with_bay(() => {
    for arguments in ["0,0 1,1 9,4", "0,0 1,1 --avoid 2,2 --avoid 9,4:8,0"] {
      expect run_command("bay plan {arguments}")
        == failure(2, "9,4 is off the chart, which ends at 8,4")
    }

    for arguments in [
      "",
      "0,0",
      "0,0 1,1:2,2",
      "0,0 1,1 --avoid 2",
      "0,0 1,1 --clearance 0",
      "0,0 1,1 --clearance -1",
      "0,0 1,1 --clearance 1.5",
      "0,0 1,1 --clearance",
    ] {
      outcome = run_command("bay plan {arguments}")
      expect outcome.exit_code == 2 and outcome.stdout == ""
    }
  })
}
