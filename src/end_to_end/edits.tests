// `add`, `dredge` and `settle`.
import server/scenarios { write_file }
import ../geometry { Area, Spot }
import ../main { output, with_chart }
import ./cove { cove, expect_settled, with_cove }

test "adding and dredging say what changed, and settle" with scenarios {
  with_chart(() => {
    expect output("c status") == "70 by 3, 0 shoals, settled\n"
    expect output("c add 0,0") == "added 1 shoal\ntook 210 steps, settled\n"
    expect output("c add 0,0") == "added 0 shoals\ntook 0 steps, settled\n"
    expect output("c add 69,2:69,0") == "added 3 shoals\ntook 106 steps, settled\n"
    expect output("c dredge 5,1") == "dredged 0 shoals\ntook 0 steps, settled\n"
    expect output("c status") == "70 by 3, 4 shoals, settled\n"
    expect output("c dredge 0,0:69,2") == "dredged 4 shoals\ntook 210 steps, settled\n"
  })
}

test "work that's left is saved, and the next command resumes it" with scenarios {
  with_chart(() => {
    expect output("c add 0,0 --steps 0")
      == "added 1 shoal\ntook 0 steps, unsettled: 0 clearing and 1 spreading, in 1 tile\n"
    expect output("c settle --steps 3 --save-every 2")
      == "took 3 steps, unsettled: 0 clearing and 3 spreading, in 1 tile\n"
    expect output("c status")
      == "70 by 3, 1 shoal, unsettled: 0 clearing and 3 spreading, in 1 tile\n"
    expect output("c settle") == "took 207 steps, settled\n"
    expect output("c settle") == "took 0 steps, settled\n"
  })
}

test "areas can come from a file or standard input" with scenarios {
  with_chart(() => {
    write_file("list", "1,1\r\n\n 2,0:3,1 \n")
    expect output("c add 9,0 --from list").starts_with("added 6 shoals\n")
    expect output("c dredge --from -", input: "2,0:2,2").starts_with("dredged 2 shoals\n")
  })
}

test "every file of areas is read" with scenarios {
  with_chart(() => {
    write_file("north", "1,0\n")
    write_file("south", "60,2\n")
    expect output("c add --from north --from south").starts_with("added 2 shoals\n")
    expect output("c route 0,0 9,0") == "clearance 0 at 1,0, shoal 1,0, settled\n"
  })
}

type CoveSpot = Spot where cove.has(it)

// The ways to name an area in a command.
type Source = operand | first_file | second_file | standard_input
type Mentions = List<(Source, CoveSpot, CoveSpot)> where 1 <= it.size <= 6

test "an edit changes just the areas that it names, however they're named" (
  is_adding: Bool,
  mentions: Mentions,
) with scenarios {
  var arguments = if is_adding { "c add" } else { "c dredge" }
  var lists = Map<Text, Text>()
  for (source, a, b) in mentions {
    area = if a == b { "{a}" } else { "{a}:{b}" }
    if source is :operand {
      arguments.add(" {area}")
    } else {
      name = if source is :standard_input { "-" } else { source.name }
      arguments.add(" --from {name}")
      lists.get_or_insert(name, "").add("{area}\n")
    }
  }

  with_cove(() => {
    _ = output(if is_adding { "c dredge {cove}" } else { "c add {cove}" })
    for name, list in lists {
      if name != "-" { write_file(name, list) }
    }

    _ = output(arguments, input: lists.get("-") else "")
    expect_settled(cove.spots().filter(spot => {
      is_adding == mentions.any(((_, a, b)) => Area.between(a, b).has(spot))
    }))
  })
}
