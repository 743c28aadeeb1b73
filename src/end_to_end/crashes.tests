// Kills, power cuts and failing disks.
import server/scenarios {
  CommandResult, check_all_or_nothing, power_loss, run_command, set_disk_fault,
}
import ../geometry { Spot }
import ../main { failure, output, with_chart, with_machine }
import ./compacting { expect_compacted, file_size }
import ./cove { agrees, east, expect_settled, west, with_cove }

test "whatever fails during a wave, answers are right or marked, and it resumes" with scenarios {
  set_time_limit(120s)
  middle = Spot { x: 3, y: 1 }
  is_adding = each(true, false)
  command = if is_adding { "add {middle}" } else { "dredge {west}" }
  changed: List<Spot> = if is_adding { [west, east, middle] } else { [east] }
  with_cove(() => {
    outcome = simulate(() => run_command("c {command} --cache 2 --save-every 8"))
    was_made = not output("c status").contains(" 2 shoals")
    expect was_made or (outcome.stdout == "" and outcome.exit_code != 0)
    shoals: List<Spot> = if was_made { changed } else { [west, east] }
    expect agrees(output("c show"), shoals)
    if outcome.exit_code == 0 { expect_settled(shoals) }

    _ = output("c settle")
    power_loss()
    expect_settled(shoals)
  })
}

test "a change that's made again after a failed sync survives a power cut" with scenarios {
  with_chart(() => {
    // The first sync is the folder's, and the second is that of the new tile.
    set_disk_fault(:error_after(1))
    expect run_command("c add 0,0") == failure(1, `"c/tiles": the system reported an error`)
    set_disk_fault(:ok)

    expect output("c add 0,0 --steps 0").starts_with("added 1 shoal\n")
    power_loss()
    expect run_command("c at 0,0")
      == CommandResult { stdout: "0,0: distance 0, shoal 0,0, settled\n" }
  })
}

test "whatever fails, each save is made whole or not at all" with scenarios {
  set_time_limit(120s)
  command = each(
    "c add 2,0:3,1 --steps 0 --cache 1",
    "c dredge 0,0:6,2 --steps 0 --cache 1",
    "c settle --cache 2",
  )
  with_cove(() => {
    _ = output("c add 6,0 --steps 1")
    check_all_or_nothing(command, reads: ["c status", "c show"])
  })
}

test "whatever fails, compact changes no answer, and running it again finishes" with scenarios {
  set_time_limit(120s)
  with_chart(() => {
    // This leaves one tile blank, and the other in a slot that has to be given back.
    _ = output("c add 0,0")
    _ = output("c dredge 0,0 --steps 209")
    before = output("c show")
    outcome = simulate(() => run_command("c compact --cache 1"))
    expect output("c show") == before
    if outcome.exit_code == 0 {
      expect outcome.stdout == "compacted to 1 tile, 32 KiB\n"
    } else {
      expect_compacted("c", "1 tile", 32)
    }

    power_loss()
    expect output("c show") == before and file_size("c/tiles") == 32 * 1024
    expect output("c settle") == "took 1 step, settled\n"
  })
}

test "whatever fails, a chart is created whole or not at all" with scenarios {
  with_machine(() => check_all_or_nothing("c create 3 2", reads: ["c status"]))
}
