// These tests run the real main on a simulated machine.
import random
import sim
import system { FakeDisk, FakeStdout }
import tasks
import server/scenarios {
  CommandResult, check_all_or_nothing, check_concurrent, main_host, power_loss, read_file_bytes,
  remove_file, run_command, set_disk_fault, write_file,
}
import ./cells
import ./model { fresh_distance }

// Runs a test's commands on a machine that has the program, and no charts.
fn with_machine(scene: fn()) { scenarios.run(main, autostart: false, scene) }

// Runs a test's commands on a machine that has an empty chart, c, of two tiles.
fn with_chart(scene: fn()) {
  with_machine(() => {
    expect run_command("c create 70 3") == CommandResult {}
    scene()
  })
}

// The output of a command that has to succeed.
fn output(arguments: Str, input: Str = "") -> Text {
  outcome = run_command(arguments, input: input)
  expect outcome.exit_code == 0 and outcome.stderr == ""
  outcome.stdout
}

fn failure(exit_code: Int, message: Str) -> CommandResult {
  CommandResult { exit_code, stderr: "shoal: {message}\n" }
}

test "adding and dredging say what changed, and settle" with scenarios {
  with_chart(() => {
    expect output("c status") == "70 by 3, 0 shoals, settled\n"
    expect output("c add 0,0") == "added 1 shoal\ntook 210 steps, settled\n"
    expect output("c add 0,0") == "added 0 shoals\ntook 0 steps, settled\n"
    expect output("c add 69,2:69,0") == "added 3 shoals\ntook 106 steps, settled\n"
    expect output("c dredge 5,1") == "dredged 0 shoals\ntook 0 steps, settled\n"
    expect output("c status") == "70 by 3, 4 shoals, settled\n"
    expect output("c dredge 0,0:69,2") == "dredged 4 shoals\ntook 210 steps, settled\n"
  })
}

test "work that's left is saved, and the next command resumes it" with scenarios {
  with_chart(() => {
    expect output("c add 0,0 --steps 0")
      == "added 1 shoal\ntook 0 steps, unsettled: 0 clearing and 1 spreading, in 1 tile\n"
    expect output("c settle --steps 3 --save-every 2")
      == "took 3 steps, unsettled: 0 clearing and 3 spreading, in 1 tile\n"
    expect output("c status")
      == "70 by 3, 1 shoal, unsettled: 0 clearing and 3 spreading, in 1 tile\n"
    expect output("c settle") == "took 207 steps, settled\n"
    expect output("c settle") == "took 0 steps, settled\n"
  })
}

test "areas can come from a file or standard input" with scenarios {
  with_chart(() => {
    write_file("list", "1,1\r\n\n 2,0:3,1 \n")
    expect output("c add 9,0 --from list").starts_with("added 6 shoals\n")
    expect output("c dredge --from -", input: "2,0:2,2").starts_with("dredged 2 shoals\n")
  })
}

test "every file of areas is read" with scenarios {
  with_chart(() => {
    write_file("north", "1,0\n")
    write_file("south", "60,2\n")
    expect output("c add --from north --from south").starts_with("added 2 shoals\n")
    expect output("c route 0,0 9,0") == "clearance 0 at 1,0, shoal 1,0, settled\n"
  })
}

test "a command that's refused changes nothing" with scenarios {
  with_chart(() => {
    expect run_command("c add 1,1 70,0") == failure(2, "70,0 is off the chart, which ends at 69,2")
    expect run_command("c add --from -", input: "1,1\n2 2\n")
      == failure(2, `line 2 of "standard input" must be X,Y or X,Y:X,Y, each from 0 to 65535`)
    write_file("good", "1,1\n2,2\n")
    write_file("bad", "3\n")
    expect run_command("c add --from good --from bad")
      == failure(2, "line 1 of bad must be X,Y or X,Y:X,Y, each from 0 to 65535")
    expect run_command("c create 5 5") == failure(1, `"c/manifest": it already exists`)
    expect run_command("d status") == failure(1, "there's no chart there (make one with create)")
    expect run_command("d add 1,1") == failure(1, "there's no chart there (make one with create)")
    expect run_command("d compact") == failure(1, "there's no chart there (make one with create)")
    for arguments in [
      "c add",
      "c add 1",
      "c add -1,0",
      "c add 0,65536",
      "c add 1,1:",
      "d create 0 5",
      "d create 65537 5",
      "c settle --steps -1",
      "c settle --save-every 0",
      "c status --cache 0",
      "c compact 1,1",
      "c compact --steps 1",
    ] {
      expect run_command(arguments).exit_code == 2
    }

    expect output("c status") == "70 by 3, 0 shoals, settled\n"
  })
}

test "create doesn't hide that a chart has lost its tiles" with scenarios {
  with_chart(() => {
    _ = output("c add 0,0")
    remove_file("c/tiles")
    expect run_command("c create 70 3") == failure(1, `"c/manifest": it already exists`)
    expect run_command("c status") == failure(1, `"c/tiles": no such file or folder`)
  })
}

// Changes a byte in each tile of the chart c whose first cell has this distance.
fn damage_tile(first_distance: Int) {
  var contents = read_file_bytes("c/tiles") else panic("the chart has this file")
  for start in 0..contents.size by 64 * 64 * 8 {
    if cells.unpack(contents.load_le64(start))?.distance == first_distance { contents[start] ^= 4 }
  }

  write_file("c/tiles", contents)
}

test "damage is reported" with scenarios {
  with_chart(() => {
    _ = output("c add 0,0 --steps 0")
    (name, message) = each(
      ("c/tiles", "tile 0 of the chart is damaged"),
      ("c/manifest", "the chart's manifest is damaged"),
    )
    var contents = read_file_bytes(name) else panic("the chart has this file")
    contents[20] ^= 1
    write_file(name, contents)
    expect run_command("c settle") == failure(3, message)
    expect run_command("c compact") == failure(3, message)
  })
}

// The built program saved these after `create 65 2`, `add 0,0 64,1 --steps 0` and
// `dredge 0,0 --steps 0`. The first is from before manifests had `synced_slots`.
const first_manifest: [u8] = embed "samples/manifest-1"
const second_manifest: [u8] = embed "samples/manifest-2"

// The three slots that it wrote, which are zeros but for one cell each.
fn sample_tiles() -> List<u8> {
  var tiles = List.filled(3 * 32_768, u8(0))
  tiles.store_le64(0, 2)
  tiles.store_le64(0x8200, 0x0001_0040_0000_0002)
  tiles.store_le64(0x1_0000, 3)
  tiles
}

test "a chart that an earlier build saved still answers, and resumes its waves" with scenarios {
  with_machine(() => {
    write_file("c/manifest", each(first_manifest, second_manifest))
    write_file("c/tiles", sample_tiles())
    if each(false, true) { expect_compacted("c", "2 tiles", 64) }
    expect output("c status")
      == "65 by 2, 1 shoal, unsettled: 1 clearing and 1 spreading, in 2 tiles\n"
    expect output("c at 0,0 64,1")
      == "0,0: distance unknown, unsettled\n64,1: distance 0, shoal 64,1, settled\n"
    expect output("c settle") == "took 131 steps, settled\n"
    expect output("c at 0,0") == "0,0: distance 65, shoal 64,1, settled\n"
  })
}

test "a wave that meets a damaged tile keeps what it saved, and other tiles still answer"
    with scenarios {
  with_machine(() => {
    _ = output("c create 130 1")
    _ = output("c add 129,0")

    // The last tile is the only one that starts with a distance of 1.
    damage_tile(first_distance: 1)
    damage = failure(3, "tile 2 of the chart is damaged")
    options = "--save-every 10{each("", " --steps 500")}"
    if each(true, false) {
      expect run_command("c add 0,0 {options}")
        == CommandResult { ..damage, stdout: "added 1 shoal\n" }
    } else {
      _ = output("c add 0,0 --steps 0")
      expect run_command("c settle {options}") == damage
    }

    expect output("c at 60,0 61,0")
      == "60,0: distance 60, shoal 0,0, settled\n61,0: distance 68, shoal 129,0, unsettled\n"
    expect run_command("c {each("at 128,0", "route 0,0 129,0", "show", "settle")}") == damage
  })
}

test "a wave beside a damaged tile holds up later ones, whose answers stay marked" with scenarios {
  with_machine(() => {
    _ = output("c create 320 1")
    _ = output("c add 0,0 90,0 110,0 290,0 310,0")

    // The first tile is the only one that starts with a shoal.
    damage_tile(first_distance: 0)
    expect output("c add 296,0") == "added 1 shoal\ntook 9 steps, settled\n"

    stuck = CommandResult {
      ..failure(3, "tile 0 of the chart is damaged"),
      stdout: "added 1 shoal\n",
    }

    expect run_command("c add 100,0") == stuck
    expect run_command("c add 304,0") == stuck
    expect output("c at 305,0 311,0")
      == "305,0: distance 5, shoal 310,0, unsettled\n311,0: distance 1, shoal 310,0, settled\n"
  })
}

test "an answer is unsettled only while a wave could reach it" with scenarios {
  with_chart(() => {
    expect output("c at 5,1") == "5,1: distance none, settled\n"
    _ = output("c add 0,0 --steps 0")
    expect output("c at 0,0 5,1")
      == "0,0: distance 0, shoal 0,0, settled\n5,1: distance unknown, unsettled\n"

    _ = output("c settle")
    _ = output("c add 68,0 --steps 0")
    expect output("c at 34,0 35,0")
      == "34,0: distance 34, shoal 0,0, settled\n35,0: distance 35, shoal 0,0, unsettled\n"

    _ = output("c settle")
    _ = output("c dredge 0,0 --steps 0")
    expect output("c at 34,0 35,0")
      == "34,0: distance 34, shoal 0,0, unsettled\n35,0: distance 33, shoal 68,0, settled\n"
    expect output("c at 0,0") == "0,0: distance unknown, unsettled\n"

    _ = output("c settle")
    expect output("c at 0,0") == "0,0: distance 68, shoal 68,0, settled\n"
    expect run_command("c at 1,1 0,3") == failure(2, "0,3 is off the chart, which ends at 69,2")
  })
}

test "a route is unsettled only while a wave could change its tightest spot" with scenarios {
  with_chart(() => {
    expect output("c route 0,2 69,2") == "clearance none, settled\n"
    _ = output("c add 10,1 --steps 0")
    expect output("c route 0,2 69,2") == "clearance unknown, unsettled\n"
    _ = output("c settle")
    expect output("c route 0,2 69,2") == "clearance 1 at 10,2, shoal 10,1, settled\n"

    // This one will be 2 from the route.
    _ = output("c add 60,0 --steps 0")
    expect output("c route 0,2 69,2") == "clearance 1 at 10,2, shoal 10,1, settled\n"

    // This one will tie, which only matters to a route that meets it first.
    _ = output("c add 67,1 --steps 0")
    expect output("c route 0,2 69,2") == "clearance 1 at 10,2, shoal 10,1, settled\n"
    expect output("c route 69,2 0,2") == "clearance 1 at 10,2, shoal 10,1, unsettled\n"
    _ = output("c settle")
    expect output("c route 69,2 0,2") == "clearance 1 at 67,2, shoal 67,1, settled\n"
    expect run_command("c route 0,0 99,0")
      == failure(2, "99,0 is off the chart, which ends at 69,2")
  })
}

test "a route's clearance covers each of its legs" with scenarios {
  with_chart(() => {
    (shoal, answer) = each(
      ("20,1", "clearance 1 at 20,0, shoal 20,1, settled\n"),
      ("69,1", "clearance 4 at 65,1, shoal 69,1, settled\n"),
      ("50,2", "clearance 0 at 50,2, shoal 50,2, settled\n"),
    )
    _ = output("c add {shoal}")
    expect output("c route 0,0 65,0 65,2 40,2") == answer
  })
}

test "a route can't slip between shoals that meet at a corner" with scenarios {
  with_chart(() => {
    _ = output("c add 1,0 0,1")
    expect output("c route 2,2 0,0") == "clearance 0 at 0,1, shoal 0,1, settled\n"
    expect output("c route 0,0") == "clearance 1 at 0,0, shoal 1,0, settled\n"
  })
}

fn ending(exit_code: Int, lines: [Str]) -> CommandResult {
  CommandResult { exit_code, stdout: lines.map(line => "{line}\n").join("") }
}

// Runs a test's commands on a settled chart that has two shoals.
fn with_bay(scene: fn()) {
  with_machine(() => {
    expect output("bay create 9 5") == ""
    expect output("bay add 4,0 4,2") == "added 2 shoals\ntook 45 steps, settled\n"
    scene()
  })
}

test "each stage takes its own widest route" with scenarios {
  with_bay(() => {
    expect run_command("bay plan 0,0 0,3 5,3 5,1") == ending(0, [
      "0,0 0,3: length 3, clearance 4 at 0,0, shoal 4,0, settled",
      "0,3 5,4 5,3: length 7, clearance 2 at 3,3, shoal 4,2, settled",
      "5,3 6,3 6,1 5,1: length 4, clearance 2 at 5,3, shoal 4,2, settled",
    ])
  })
}

test "with a clearance, a stage takes the shortest route, or says what's in the way"
    with scenarios {
  with_bay(() => {
    expect run_command("bay plan 0,3 8,3 8,2 8,2 --clearance 1") == ending(0, [
      "0,3 8,3: length 8, clearance 1 at 4,3, shoal 4,2, settled",
      "8,3 8,2: length 1, clearance 4 at 8,2, shoal 4,2, settled",
      "8,2: length 0, clearance 4 at 8,2, shoal 4,2, settled",
    ])
    expect run_command("bay plan 0,4 8,4 8,0 4,0 --clearance 3") == ending(4, [
      "0,4 to 8,4: no route, widest has clearance 2 at 4,4, shoal 4,2, settled",
      "8,4 8,0: length 4, clearance 4 at 8,2, shoal 4,2, settled",
      "8,0 to 4,0: no route, settled",
    ])
    expect run_command("bay plan 4,1 4,1 4,0 4,0 --clearance 2") == ending(4, [
      "4,1 to 4,1: no route, widest has clearance 1 at 4,1, shoal 4,0, settled",
      "4,1 to 4,0: no route, settled",
      "4,0 to 4,0: no route, settled",
    ])
  })
}

test "a plan touches no avoided cell" with scenarios {
  with_bay(() => {
    expect run_command("bay plan 3,3 5,3 4,4 --avoid 4,3 --avoid 3,4:5,4") == ending(4, [
      "3,3 3,1 5,1 5,3: length 6, clearance 1 at 3,2, shoal 4,2, settled",
      "5,3 to 4,4: no route, settled",
    ])
  })
}

test "while any work is pending, a plan goes around every shoal and is unsettled" with scenarios {
  with_bay(() => {
    expect output("bay add 4,4 --steps 0")
      == "added 1 shoal\ntook 0 steps, unsettled: 0 clearing and 1 spreading, in 1 tile\n"
    files = ["bay/manifest", "bay/tiles"].map(name => read_file_bytes(name))
    expect run_command("bay plan 5,0 5,4 3,4 --clearance 1") == ending(0, [
      "5,0 5,4: length 4, clearance 1 at 5,0, shoal 4,0, unsettled",
      "5,4 5,3 3,3 3,4: length 4, clearance 1 at 4,3, shoal 4,2, unsettled",
    ])
    expect run_command("bay plan 5,0 5,1 4,0 --clearance 2") == ending(4, [
      "5,0 to 5,1: no route, widest has clearance 1 at 5,0, shoal 4,0, unsettled",
      "5,1 to 4,0: no route, unsettled",
    ])
    expect ["bay/manifest", "bay/tiles"].map(name => read_file_bytes(name)) == files
  })
}

test "water that has no distance meets any clearance" with scenarios {
  with_chart(() => {
    command = "c plan 0,0 69,2{each("", " --clearance 9223372036854775807")}"
    expect output(command) == "0,0 69,2: length 71, clearance none, settled\n"
    _ = output("c add 69,0 --steps 0")
    expect output(command) == "0,0 69,2: length 71, clearance unknown, unsettled\n"
  })
}

test "a plan with a bad argument prints nothing" with scenarios {
  with_bay(() => {
    for arguments in ["0,0 1,1 9,4", "0,0 1,1 --avoid 2,2 --avoid 9,4:8,0"] {
      expect run_command("bay plan {arguments}")
        == failure(2, "9,4 is off the chart, which ends at 8,4")
    }

    for arguments in [
      "",
      "0,0",
      "0,0 1,1:2,2",
      "0,0 1,1 --avoid 2",
      "0,0 1,1 --clearance 0",
      "0,0 1,1 --clearance -1",
      "0,0 1,1 --clearance 1.5",
      "0,0 1,1 --clearance",
    ] {
      outcome = run_command("bay plan {arguments}")
      expect outcome.exit_code == 2 and outcome.stdout == ""
    }
  })
}

test "a damaged tile stops a plan that needs it, and no other" with scenarios {
  with_machine(() => {
    _ = output("c create 192 66")
    _ = output("c add 64,0")

    // The middle one of the northern tiles is the only one that starts with a shoal.
    damage_tile(first_distance: 0)
    damage = failure(3, "tile 1 of the chart is damaged")
    beside = "63,5 63,9: length 4, clearance 6 at 63,5, shoal 64,0, settled\n"
    expect output("c plan 63,5 63,9") == beside
    expect run_command("c plan 63,5 63,9 130,9 131,9") == CommandResult { ..damage, stdout: beside }

    // The only way is through it, and it isn't taken for a wall.
    expect run_command("c plan 0,65 191,65 --avoid 100,64:100,65{each("", " --clearance 1")}")
      == damage

    expect output("c plan 63,63 128,63 --avoid 64,0:127,63")
      == "63,63 63,64 128,64 128,63: length 67, clearance 64 at 63,63, shoal 64,0, settled\n"
    expect run_command("c plan 70,5 71,5 --avoid 71,5")
      == ending(4, ["70,5 to 71,5: no route, settled"])
  })
}

test "show draws the distances, and marks the unsettled ones" with scenarios {
  with_chart(() => {
    expect output("c show 0,0:2,0") == " .  .  .\n"
    _ = output("c add 0,0")
    _ = output("c add 4,1 --steps 1")
    expect output("c show 0,0:5,1") == " #  1  2  3? 1  5?\n 1  2  3? 1  #  1\n"
    _ = output("c settle")
    expect output("c show 0,0:5,1") == " #  1  2  2  1  2\n 1  2  2  1  #  1\n"
    expect output("c show").lines().map(line => line.words().count()) == [70, 70, 70]
    expect run_command("c show 0,0:0,3") == failure(2, "0,3 is off the chart, which ends at 69,2")
  })
}

fn file_size(name: Str) -> Int {
  read_file_bytes(name)?.size else panic("the chart has this file")
}

// Compacts a chart, which then has to take just the space that was printed.
fn expect_compacted(folder: Str, tiles: Str, kibibytes: Int) {
  expect output("{folder} compact") == "compacted to {tiles}, {kibibytes} KiB\n"
  expect file_size("{folder}/tiles") == kibibytes * 1024
}

test "compact leaves the tiles that are in use, and a dredged chart as small as a new one"
    with scenarios {
  with_machine(() => {
    expect output("sound create 200 70") == ""
    new_manifest = read_file_bytes("sound/manifest")
    expect output("sound add 5,5 --steps 0")
      == "added 1 shoal\ntook 0 steps, unsettled: 0 clearing and 1 spreading, in 1 tile\n"
    expect_compacted("sound", "1 tile", 32)
    expect output("sound settle") == "took 14,000 steps, settled\n"
    for _ in 0..2 { expect_compacted("sound", "8 tiles", 256) }
    expect output("sound at 199,69 5,5")
      == "199,69: distance 258, shoal 5,5, settled\n5,5: distance 0, shoal 5,5, settled\n"
    expect output("sound dredge 5,5") == "dredged 1 shoal\ntook 14,000 steps, settled\n"
    expect_compacted("sound", "0 tiles", 0)
    expect read_file_bytes("sound/manifest") == new_manifest
  })
}

test "compact changes no answer, and keeps a tile that has only pending work" with scenarios {
  with_chart(() => {
    _ = output("c add 0,0")
    (work, tiles, kibibytes) = each(
      ("add 68,0", "2 tiles", 64),
      ("add 68,0 --steps 9", "2 tiles", 64),
      ("dredge 0,0 --steps 100", "2 tiles", 64),
      ("dredge 0,0 --steps 209", "1 tile", 32),
    )
    _ = output("c {work}")
    queries = ["status", "show", "at 0,0 34,1 69,2", "route 0,2 69,2", "plan 1,2 69,2"]
    before = queries.map(query => output("c {query}"))
    expect_compacted("c", tiles, kibibytes)
    expect queries.map(query => output("c {query}")) == before
  })
}

test "the help lists compact" with scenarios {
  with_chart(() => expect output("--help").contains("give back the space"))
}

const cove = Area { left: 0, top: 0, right: 6, bottom: 2 }
const west = Spot { x: 0, y: 0 }
const east = Spot { x: 6, y: 2 }

// Runs a test's commands on a settled chart of three small tiles, with shoals at `west` and `east`.
fn with_cove(scene: fn()) {
  with_machine(() => {
    main_host().run_function(() => chart.create("c", Tiling { width: 7, height: 3, tile_side: 3 }))
    _ = output("c add {west} {east}")
    scene()
  })
}

// Whether each cell that `show` didn't mark is what a fresh calculation gives.
fn agrees(shown: Str, shoals: [Spot]) -> Bool {
  spaced = shown.replace("?", "? ")
  labels = spaced.words().list()
  expected = cove.spots().map(spot => match fresh_distance(shoals, spot) {
    none => "."
    some(0) => "#"
    some(distance) => "{distance}"
  })

  labels.size == expected.size
    and every index, label in labels { label.ends_with("?") or label == expected[index] }
}

fn expect_settled(shoals: [Spot]) {
  shown = output("c show")
  expect agrees(shown, shoals) and not shown.contains("?")
}

type CoveSpot = Spot where cove.has(it)

// The ways to name an area in a command.
type Source = operand | first_file | second_file | standard_input
type Mentions = List<(Source, CoveSpot, CoveSpot)> where 1 <= it.size <= 6

test "an edit changes just the areas that it names, however they're named" (
  is_adding: Bool,
  mentions: Mentions,
) with scenarios {
  var arguments = if is_adding { "c add" } else { "c dredge" }
  var lists = Map<Text, Text>()
  for (source, a, b) in mentions {
    area = if a == b { "{a}" } else { "{a}:{b}" }
    if source is :operand {
      arguments.add(" {area}")
    } else {
      name = if source is :standard_input { "-" } else { source.name }
      arguments.add(" --from {name}")
      lists.get_or_insert(name, "").add("{area}\n")
    }
  }

  with_cove(() => {
    _ = output(if is_adding { "c dredge {cove}" } else { "c add {cove}" })
    for name, list in lists {
      if name != "-" { write_file(name, list) }
    }

    _ = output(arguments, input: lists.get("-") else "")
    expect_settled(cove.spots().filter(spot => {
      is_adding == mentions.any(((_, a, b)) => Area.between(a, b).has(spot))
    }))
  })
}

test "whatever fails during a wave, answers are right or marked, and it resumes" with scenarios {
  set_time_limit(120s)
  middle = Spot { x: 3, y: 1 }
  is_adding = each(true, false)
  command = if is_adding { "add {middle}" } else { "dredge {west}" }
  changed: List<Spot> = if is_adding { [west, east, middle] } else { [east] }
  with_cove(() => {
    outcome = simulate(() => run_command("c {command} --cache 2 --save-every 8"))
    was_made = not output("c status").contains(" 2 shoals")
    expect was_made or (outcome.stdout == "" and outcome.exit_code != 0)
    shoals: List<Spot> = if was_made { changed } else { [west, east] }
    expect agrees(output("c show"), shoals)
    if outcome.exit_code == 0 { expect_settled(shoals) }

    _ = output("c settle")
    power_loss()
    expect_settled(shoals)
  })
}

test "a change that's made again after a failed sync survives a power cut" with scenarios {
  with_chart(() => {
    // The first sync is the folder's, and the second is that of the new tile.
    set_disk_fault(:error_after(1))
    expect run_command("c add 0,0") == failure(1, `"c/tiles": the system reported an error`)
    set_disk_fault(:ok)

    expect output("c add 0,0 --steps 0").starts_with("added 1 shoal\n")
    power_loss()
    expect run_command("c at 0,0")
      == CommandResult { stdout: "0,0: distance 0, shoal 0,0, settled\n" }
  })
}

test "whatever fails, each save is made whole or not at all" with scenarios {
  set_time_limit(120s)
  command = each(
    "c add 2,0:3,1 --steps 0 --cache 1",
    "c dredge 0,0:6,2 --steps 0 --cache 1",
    "c settle --cache 2",
  )
  with_cove(() => {
    _ = output("c add 6,0 --steps 1")
    check_all_or_nothing(command, reads: ["c status", "c show"])
  })
}

test "whatever fails, compact changes no answer, and running it again finishes" with scenarios {
  set_time_limit(120s)
  with_chart(() => {
    // This leaves one tile blank, and the other in a slot that has to be given back.
    _ = output("c add 0,0")
    _ = output("c dredge 0,0 --steps 209")
    before = output("c show")
    outcome = simulate(() => run_command("c compact --cache 1"))
    expect output("c show") == before
    if outcome.exit_code == 0 {
      expect outcome.stdout == "compacted to 1 tile, 32 KiB\n"
    } else {
      expect_compacted("c", "1 tile", 32)
    }

    power_loss()
    expect output("c show") == before and file_size("c/tiles") == 32 * 1024
    expect output("c settle") == "took 1 step, settled\n"
  })
}

test "whatever fails, a chart is created whole or not at all" with scenarios {
  with_machine(() => check_all_or_nothing("c create 3 2", reads: ["c status"]))
}

// Each of these saves one change at most. One that saves more often lets a reader see its work in
// progress.
table Concurrent | arguments: Str {
  add            | "c add 2,0:3,1 --steps 0 --cache 1"
  dredge         | "c dredge 0,0:3,0 --steps 0"
  settle         | "c settle --cache 2"
  compact        | "c compact"
  show           | "c show --cache 1"
  plan           | "c plan 0,2 6,1 1,0 --cache 1"
}

test "two commands at once act as if one ran after the other" with scenarios {
  set_time_limit(120s)
  (first, second) = (each(Concurrent.all), each(Concurrent.all))
  with_cove(() => {
    _ = output("c add 6,0 --steps 1")
    check_concurrent(first.arguments, second.arguments, reads: ["c status", "c show"])
  })
}

test "two writers and a reader run at once, with many saves" with scenarios {
  set_time_limit(120s)
  with_cove(() => {
    commands = ["c add 3,0 --save-every 4", "c dredge {west} --save-every 4", "c show --cache 1"]
    printed = simulate(only: [], () => tasks.map(commands, command => output(command)))
    expect printed[0].starts_with("added 1 shoal\n") and printed[1].starts_with("dredged 1 shoal\n")

    // The reader saw one moment of one of the four charts.
    added = Spot { x: 3, y: 0 }
    charts: [List<Spot>] = [[west, east], [west, east, added], [east], [east, added]]
    expect charts.any(shoals => agrees(printed[2], shoals))
    expect_settled([east, added])
  })
}

fn rename(from: Path, to: Path) { main_host().run_function(() => io.rename(from, to)) }

test "a chart that's set aside during an add stays whole, and so does its successor"
    with scenarios {
  with_chart(() => {
    // By this operation, the waves are under way.
    _ = sim.pause_at_file_operation(
      100,
      1m,
      () => output("c add 0,0 --save-every 10"),
      _ => {
        rename("c", "old")
        _ = output("c create 10 4")
        _ = output("c add 1,1")
      },
    )

    expect output("c at 0,0") == "0,0: distance 2, shoal 1,1, settled\n"
    expect output("old settle") == "took 0 steps, settled\n"
    expect output("old at 69,2") == "69,2: distance 71, shoal 0,0, settled\n"
  })
}

// Makes an unsettled chart of small tiles, which has space to give back.
fn make_chart(folder: Str, width: Int) {
  tiling = Tiling { width, height: 3, tile_side: 3 }
  main_host().run_function(() => chart.create("./{folder}", tiling))
  _ = output("{folder} add 0,0")
  _ = output("{folder} add {width - 1},2 --steps 1")
}

fn files_of(folder: Str) -> List<List<u8>?> {
  main_host().run_function(() => ["manifest", "tiles"].map(name => {
    path: Path = "./{folder}/{name}"
    if io.exists(path) { io.read(path) } else { none }
  }))
}

// Runs the test once for each of a command's file operations, of which there have to be fewer than
// `limit`. The command is paused there while `meanwhile` runs, for `timeout` at the longest. The
// second result is none in the runs where the command ended first.
fn pause_anywhere<T>(
  arguments: Str,
  limit: Int,
  timeout: Duration,
  meanwhile: concurrent fn() -> T,
) -> (CommandResult, T?) {
  operation = each(1..=limit)
  results =
    sim.pause_at_file_operation(operation, timeout, () => run_command(arguments), _ => meanwhile())

  if operation == limit { expect results.1 is none }  // So no operation was left out.
  results
}

table AnyCommand | arguments: Str {
  create         | "create 2 2"
  add            | "add 2,1 --save-every 8"
  dredge         | "dredge 0,0 --steps 2"
  settle         | "settle"
  compact        | "compact"
  show           | "show --cache 1"
}

test "whenever another chart takes its name, a command works on just one of the two"
    with scenarios {
  set_time_limit(120s)
  command = each(AnyCommand.all)
  is_link = each(false, true)
  with_machine(() => {
    // What the command does to each chart when nothing moves.
    for folder in ["first", "first_alone"] {
      main_host().run_function(() => io.make_folders("./{folder}"))
      if command is not :create { make_chart(folder, 4) }
    }

    for folder in ["second", "second_alone"] { make_chart(folder, 5) }
    before = ["first", "second"].map(folder => files_of(folder))
    alone = ["first", "second"].map(folder => run_command("{folder}_alone {command.arguments}"))

    main_host().run_function(() => {
      if is_link { file_details.make_symlink("first", "c") } else { io.rename("first", "c") }
    })

    (outcome, swap) = pause_anywhere("c {command.arguments}", limit: 100, timeout: 1m, () => {
      main_host().run_function(() => {
        if is_link { io.remove("c") } else { io.rename("c", "first") }
        if is_link { file_details.make_symlink("second", "c") } else { io.rename("second", "c") }
      })
    })

    if not is_link {
      rename("c", if swap is none { "first" } else { "second" })
    }

    after = ["first", "second"].map(folder => files_of(folder))
    outcomes = [[files_of("first_alone"), before[1]], [before[0], files_of("second_alone")]]
    expect any chosen in 0..2 {
      after == outcomes[chosen]
        and outcome.exit_code == alone[chosen].exit_code
        and outcome.stdout == alone[chosen].stdout
    }
  })
}

// Does what `cp -al c copy` does.
fn link_copy() {
  main_host().run_function(() => {
    io.make_folders("copy")
    for name in ["manifest", "tiles"] { file_details.make_hard_link("c/{name}", "copy/{name}") }
  })
}

test "editing a chart doesn't ruin a hard-linked copy" with scenarios {
  with_machine(() => {
    _ = output("c create 10 4")
    _ = output("c add 1,1")
    link_copy()
    outcome = run_command("c add 8,0")
    expect output("copy at 0,0") == "0,0: distance 2, shoal 1,1, settled\n"
    expect outcome.exit_code == 1
  })
}

const writers: List<Text> = ["add 2,1 --save-every 4", "dredge 0,0", "settle", "compact"]

test "while two folders share their tiles, only queries work, until one of them is deleted"
    with scenarios {
  (used, other) = each(("c", "copy"), ("copy", "c"))
  with_machine(() => {
    for folder in ["c", "alone"] { make_chart(folder, 4) }
    if each(false, true) {
      for folder in ["c", "alone"] { _ = output("{folder} settle") }
    }

    link_copy()
    for writer in writers {
      expect run_command("{used} {writer}") == failure(
        1,
        "the chart shares its tiles with another folder through a hard link, so a change would "
          + "ruin that one (a plain copy, made with cp -r, will work)",
      )
      expect files_of(used) == files_of("alone") and files_of(other) == files_of("alone")
    }

    for query in ["status", "show", "at 1,1", "route 0,2 3,0", "plan 0,2 3,0"] {
      expect output("{used} {query}") == output("alone {query}")
    }

    main_host().run_function(() => io.remove_tree("./{other}"))
    for writer in writers { expect output("{used} {writer}") == output("alone {writer}") }
  })
}

test "whenever a chart's files are linked or moved into another folder, a writer spares that one"
    with scenarios {
  set_time_limit(120s)
  (writer, is_moved) = (each(writers), each(false, true))
  with_machine(() => {
    make_chart("c", 4)
    (_, link) = pause_anywhere("c {writer}", limit: 120, timeout: 1m, () => {
      link_copy()
      if is_moved {
        for name in ["manifest", "tiles"] { main_host().run_function(() => io.remove("c/{name}")) }
      }

      for index, contents in files_of("copy") {
        write_file("plain/{["manifest", "tiles"][index]}", contents else panic("it was linked"))
      }
    })

    if link is not none { expect output("copy show") == output("plain show") }
  })
}

test "two jobs that each create a chart and add to it both add" with scenarios {
  set_time_limit(120s)
  with_machine(() => {
    created = simulate(only: [], () => tasks.map(["1,1", "2,2"], spot => {
      outcome = run_command("bay create 5 5")
      expect output("bay add {spot}").starts_with("added 1 shoal\n")
      outcome.exit_code
    }))

    expect created.sorted() == [0, 1]
    expect output("bay status") == "5 by 5, 2 shoals, settled\n"
  })
}

// Each of these is refused once the chart is there.
const refusals: List<Text> = ["create 4 4", "add 9,9", "dredge 0,0 9,9", "at 9,9"]

test "wherever a command is held up on its way to being refused, it makes no other fail"
    with scenarios {
  set_time_limit(120s)
  (held_up, has_chart) = (each(refusals), each(false, true))
  with_machine(() => {
    if has_chart { _ = output("c create 3 3") }
    (first, second) = pause_anywhere("c {held_up}", limit: 40, timeout: 5s, () => {
      creation = run_command("c create 3 3")
      for command in writers + ["add 1,1", "show"] { _ = output("c {command}") }
      creation
    })

    creation = second else return
    expect [first, creation].count(outcome => outcome.exit_code == 0) == Int(not has_chart)
    expect creation.exit_code == 0 or creation == failure(1, `"c/manifest": it already exists`)
    side = if first.exit_code == 0 { 4 } else { 3 }
    expect output("c status") == "{side} by {side}, 2 shoals, settled\n"
  })
}

const lagoon = Area { left: 0, top: 0, right: 47, bottom: 47 }

// A change to some scattered spots or to a bank, and how many steps its waves get.
data Episode { is_adding: Bool, count: u8, is_bank: Bool, steps: Patience }
type Patience = none_at_all | some_steps(u8) | until_settled
type Episodes = List<Episode> where it.size <= 4

test "after any history, show reads at most a few times the tiles that it would once settled" (
  seed: u32,
  episodes: Episodes,
) with Stdout = FakeStdout.new(), Fs, Disk, FileInfo, FileControl = FakeDisk.new() {
  chart.create("c", Tiling { width: lagoon.width(), height: lagoon.height(), tile_side: 4 })
  var sea = Chart.of(Pager.open_to_write("c", 200)), rng = random.new(seed)
  _ = sea.apply(:add, [Area { ..lagoon, left: lagoon.right, top: lagoon.bottom }])
  _ = sea.advance(100_000)

  // Dredging picks from the same spots, so that it finds shoals there.
  spots = List.filled_by(256, _ => Spot { x: rng.below(48), y: rng.below(48) })
  for episode in episodes {
    areas = if episode.is_bank {
      [Area.between(spots[0], spots[episode.count])]
    } else {
      spots[..=episode.count].map(spot => Area.between(spot, spot))
    }

    _ = sea.apply(if episode.is_adding { :add } else { :dredge }, areas)
    _ = sea.advance(match episode.steps {
      :none_at_all => 0
      :some_steps(steps) => 8 * Int(steps)
      :until_settled => 100_000
    })
  }

  sea.save()

  // With one tile in the cache, each look at a tile is a read. A settled row looks at each of its
  // own tiles once.
  earlier = Disk.read_at.calls.size
  run("c", 1, :show(none))
  expect Disk.read_at.calls.size - earlier <= 3 * lagoon.height() * 12
}

test "a refused create leaves an unsettled chart to be drawn as it was" with scenarios {
  with_machine(() => {
    expect output("pool create 7 3") == ""
    expect output("pool add 1,1") == "added 1 shoal\ntook 21 steps, settled\n"
    expect output("pool add 6,0 --steps 0")
      == "added 1 shoal\ntook 0 steps, unsettled: 0 clearing and 1 spreading, in 1 tile\n"
    expect run_command("pool create 5 5") == failure(1, `"pool/manifest": it already exists`)
    expect output("pool show") == "2 1 2 3 4?5?#\n1 # 1 2 3 4?5?\n2 1 2 3 4 5?6?\n"
  })
}

test "a dredging that's stopped partway marks just the answers that it may change" with scenarios {
  with_machine(() => {
    write_file("survey", "2,1\r\n\n9,0\n")
    expect output("reach create 12 5") == ""
    expect output("reach add 10,0:9,0 --from survey --from -", input: " 6,4 \n2,1\n")
      == "added 4 shoals\ntook 60 steps, settled\n"
    expect output("reach route 0,4 4,2 11,3") == "clearance 2 at 2,3, shoal 2,1, settled\n"
    expect run_command("reach add 3,3 12,0")
      == failure(2, "12,0 is off the chart, which ends at 11,4")
    expect output("reach dredge 2,1 0,4 --steps 1")
      == "dredged 1 shoal\ntook 1 step, unsettled: 4 clearing and 0 spreading, in 1 tile\n"
    expect run_command("reach at 3,1 3,3 5,3 10,0") == ending(0, [
      "3,1: distance unknown, unsettled",
      "3,3: distance 3, shoal 2,1, unsettled",
      "5,3: distance 2, shoal 6,4, settled",
      "10,0: distance 0, shoal 10,0, settled",
    ])
    expect run_command("reach show 9,2:1,0") == ending(0, [
      " 2? .? 2? 3? 4? 3  2  1  #",
      " .? .? .? 2? 3? 3  3  2  1",
      " 2? .? 2? 3? 3  2  3  3  2",
    ])
    expect output("reach status")
      == "12 by 5, 3 shoals, unsettled: 4 clearing and 0 spreading, in 1 tile\n"
  })
}
