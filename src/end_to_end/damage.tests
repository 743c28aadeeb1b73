// Files that have been damaged or lost.
import server/scenarios { CommandResult, read_file_bytes, remove_file, run_command, write_file }
import ../cells
import ../main { ending, failure, output, with_chart, with_machine }

// Changes a byte in each tile of the chart c whose first cell has this distance.
fn damage_tile(first_distance: Int) {
  var contents = read_file_bytes("c/tiles") else panic("the chart has this file")
  for start in 0..contents.size by 64 * 64 * 8 {
    if cells.unpack(contents.load_le64(start))?.distance == first_distance { contents[start] ^= 4 }
  }

  write_file("c/tiles", contents)
}

test "damage is reported" with scenarios {
  with_chart(() => {
    _ = output("c add 0,0 --steps 0")
    (name, message) = each(
      ("c/tiles", "tile 0 of the chart is damaged"),
      ("c/manifest", "the chart's manifest is damaged"),
    )
    var contents = read_file_bytes(name) else panic("the chart has this file")
    contents[20] ^= 1
    write_file(name, contents)
    expect run_command("c settle") == failure(3, message)
    expect run_command("c compact") == failure(3, message)
  })
}

test "create doesn't hide that a chart has lost its tiles" with scenarios {
  with_chart(() => {
    _ = output("c add 0,0")
    remove_file("c/tiles")
    expect run_command("c create 70 3") == failure(1, `"c/manifest": it already exists`)
    expect run_command("c status") == failure(1, `"c/tiles": no such file or folder`)
  })
}

test "a wave that meets a damaged tile keeps what it saved, and other tiles still answer"
    with scenarios {
  with_machine(() => {
    _ = output("c create 130 1")
    _ = output("c add 129,0")

    // The last tile is the only one that starts with a distance of 1.
    damage_tile(first_distance: 1)
    damage = failure(3, "tile 2 of the chart is damaged")
    options = "--save-every 10{each("", " --steps 500")}"
    if each(true, false) {
      expect run_command("c add 0,0 {options}")
        == CommandResult { ..damage, stdout: "added 1 shoal\n" }
    } else {
      _ = output("c add 0,0 --steps 0")
      expect run_command("c settle {options}") == damage
    }

    expect output("c at 60,0 61,0")
      == "60,0: distance 60, shoal 0,0, settled\n61,0: distance 68, shoal 129,0, unsettled\n"
    expect run_command("c {each("at 128,0", "route 0,0 129,0", "show", "settle")}") == damage
  })
}

test "a wave beside a damaged tile holds up later ones, whose answers stay marked" with scenarios {
  with_machine(() => {
    _ = output("c create 320 1")
    _ = output("c add 0,0 90,0 110,0 290,0 310,0")

    // The first tile is the only one that starts with a shoal.
    damage_tile(first_distance: 0)
    expect output("c add 296,0") == "added 1 shoal\ntook 9 steps, settled\n"

    stuck = CommandResult {
      ..failure(3, "tile 0 of the chart is damaged"),
      stdout: "added 1 shoal\n",
    }

    expect run_command("c add 100,0") == stuck
    expect run_command("c add 304,0") == stuck
    expect output("c at 305,0 311,0")
      == "305,0: distance 5, shoal 310,0, unsettled\n311,0: distance 1, shoal 310,0, settled\n"
  })
}

test "a damaged tile stops a plan that needs it, and no other" with scenarios {
  with_machine(() => {
    _ = output("c create 192 66")
    _ = output("c add 64,0")

    // The middle one of the northern tiles is the only one that starts with a shoal.
    damage_tile(first_distance: 0)
    damage = failure(3, "tile 1 of the chart is damaged")
    beside = "63,5 63,9: length 4, clearance 6 at 63,5, shoal 64,0, settled\n"
    expect output("c plan 63,5 63,9") == beside
    expect run_command("c plan 63,5 63,9 130,9 131,9") == CommandResult { ..damage, stdout: beside }

    // The only way is through it, and it isn't taken for a wall.
    expect run_command("c plan 0,65 191,65 --avoid 100,64:100,65{each("", " --clearance 1")}")
      == damage

    expect output("c plan 63,63 128,63 --avoid 64,0:127,63")
      == "63,63 63,64 128,64 128,63: length 67, clearance 64 at 63,63, shoal 64,0, settled\n"
    expect run_command("c plan 70,5 71,5 --avoid 71,5")
      == ending(4, ["70,5 to 71,5: no route, settled"])
  })
}
