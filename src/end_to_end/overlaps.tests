// Commands that run on one chart at the same time.
import tasks
import server/scenarios { check_concurrent, run_command }
import ../geometry { Spot }
import ../main { failure, output, pause_anywhere, with_machine, writers }
import ./cove { agrees, east, expect_settled, west, with_cove }

// Each of these saves one change at most. One that saves more often lets a reader see its work in
// progress.
table Concurrent | arguments: Str {
  add            | "c add 2,0:3,1 --steps 0 --cache 1"
  dredge         | "c dredge 0,0:3,0 --steps 0"
  settle         | "c settle --cache 2"
  compact        | "c compact"
  show           | "c show --cache 1"
  plan           | "c plan 0,2 6,1 1,0 --cache 1"
}

test "two commands at once act as if one ran after the other" with scenarios {
  set_time_limit(120s)
  (first, second) = (each(Concurrent.all), each(Concurrent.all))
  with_cove(() => {
    _ = output("c add 6,0 --steps 1")
    check_concurrent(first.arguments, second.arguments, reads: ["c status", "c show"])
  })
}

test "two writers and a reader run at once, with many saves" with scenarios {
  set_time_limit(120s)
  with_cove(() => {
    commands = ["c add 3,0 --save-every 4", "c dredge {west} --save-every 4", "c show --cache 1"]
    printed = simulate(only: [], () => tasks.map(commands, command => output(command)))
    expect printed[0].starts_with("added 1 shoal\n") and printed[1].starts_with("dredged 1 shoal\n")

    // The reader saw one moment of one of the four charts.
    added = Spot { x: 3, y: 0 }
    charts: [List<Spot>] = [[west, east], [west, east, added], [east], [east, added]]
    expect charts.any(shoals => agrees(printed[2], shoals))
    expect_settled([east, added])
  })
}

test "two jobs that each create a chart and add to it both add" with scenarios {
  set_time_limit(120s)
  with_machine(() => {
    created = simulate(only: [], () => tasks.map(["1,1", "2,2"], spot => {
      outcome = run_command("bay create 5 5")
      expect output("bay add {spot}").starts_with("added 1 shoal\n")
      outcome.exit_code
    }))

    expect created.sorted() == [0, 1]
    expect output("bay status") == "5 by 5, 2 shoals, settled\n"
  })
}

// Each of these is refused once the chart is there.
const refusals: List<Text> = ["create 4 4", "add 9,9", "dredge 0,0 9,9", "at 9,9"]

test "wherever a command is held up on its way to being refused, it makes no other fail"
    with scenarios {
  set_time_limit(120s)
  (held_up, has_chart) = (each(refusals), each(false, true))
  with_machine(() => {
    if has_chart { _ = output("c create 3 3") }
    (first, second) = pause_anywhere("c {held_up}", limit: 40, timeout: 5s, () => {
      creation = run_command("c create 3 3")
      for command in writers + ["add 1,1", "show"] { _ = output("c {command}") }
      creation
    })

    creation = second else return
    expect [first, creation].count(outcome => outcome.exit_code == 0) == Int(not has_chart)
    expect creation.exit_code == 0 or creation == failure(1, `"c/manifest": it already exists`)
    side = if first.exit_code == 0 { 4 } else { 3 }
    expect output("c status") == "{side} by {side}, 2 shoals, settled\n"
  })
}
