// `at`, `route` and `show`, and which of their answers are marked unsettled.
import random
import system { FakeDisk, FakeStdout }
import server/scenarios { run_command, write_file }
import ../chart { Chart }
import ../geometry { Area, Spot }
import ../main { ending, failure, output, show_directly, with_chart, with_machine }
import ../pager { Pager }
import ../tiling { Tiling }

test "an answer is unsettled only while a wave could reach it" with scenarios {
  with_chart(() => {
    expect output("c at 5,1") == "5,1: distance none, settled\n"
    _ = output("c add 0,0 --steps 0")
    expect output("c at 0,0 5,1")
      == "0,0: distance 0, shoal 0,0, settled\n5,1: distance unknown, unsettled\n"

    _ = output("c settle")
    _ = output("c add 68,0 --steps 0")
    expect output("c at 34,0 35,0")
      == "34,0: distance 34, shoal 0,0, settled\n35,0: distance 35, shoal 0,0, unsettled\n"

    _ = output("c settle")
    _ = output("c dredge 0,0 --steps 0")
    expect output("c at 34,0 35,0")
      == "34,0: distance 34, shoal 0,0, unsettled\n35,0: distance 33, shoal 68,0, settled\n"
    expect output("c at 0,0") == "0,0: distance unknown, unsettled\n"

    _ = output("c settle")
    expect output("c at 0,0") == "0,0: distance 68, shoal 68,0, settled\n"
    expect run_command("c at 1,1 0,3") == failure(2, "0,3 is off the chart, which ends at 69,2")
  })
}

test "a route is unsettled only while a wave could change its tightest spot" with scenarios {
  with_chart(() => {
    expect output("c route 0,2 69,2") == "clearance none, settled\n"
    _ = output("c add 10,1 --steps 0")
    expect output("c route 0,2 69,2") == "clearance unknown, unsettled\n"
    _ = output("c settle")
    expect output("c route 0,2 69,2") == "clearance 1 at 10,2, shoal 10,1, settled\n"

    // This one will be 2 from the route.
    _ = output("c add 60,0 --steps 0")
    expect output("c route 0,2 69,2") == "clearance 1 at 10,2, shoal 10,1, settled\n"

    // This one will tie, which only matters to a route that meets it first.
    _ = output("c add 67,1 --steps 0")
    expect output("c route 0,2 69,2") == "clearance 1 at 10,2, shoal 10,1, settled\n"
    expect output("c route 69,2 0,2") == "clearance 1 at 10,2, shoal 10,1, unsettled\n"
    _ = output("c settle")
    expect output("c route 69,2 0,2") == "clearance 1 at 67,2, shoal 67,1, settled\n"
    expect run_command("c route 0,0 99,0")
      == failure(2, "99,0 is off the chart, which ends at 69,2")
  })
}

test "a route's clearance covers each of its legs" with scenarios {
  with_chart(() => {
    (shoal, answer) = each(
      ("20,1", "clearance 1 at 20,0, shoal 20,1, settled\n"),
      ("69,1", "clearance 4 at 65,1, shoal 69,1, settled\n"),
      ("50,2", "clearance 0 at 50,2, shoal 50,2, settled\n"),
    )
    _ = output("c add {shoal}")
    expect output("c route 0,0 65,0 65,2 40,2") == answer
  })
}

test "a route can't slip between shoals that meet at a corner" with scenarios {
  with_chart(() => {
    _ = output("c add 1,0 0,1")
    expect output("c route 2,2 0,0") == "clearance 0 at 0,1, shoal 0,1, settled\n"
    expect output("c route 0,0") == "clearance 1 at 0,0, shoal 1,0, settled\n"
  })
}

test "show draws the distances, and marks the unsettled ones" with scenarios {
  with_chart(() => {
    expect output("c show 0,0:2,0") == " .  .  .\n"
    _ = output("c add 0,0")
    _ = output("c add 4,1 --steps 1")
    expect output("c show 0,0:5,1") == " #  1  2  3? 1  5?\n 1  2  3? 1  #  1\n"
    _ = output("c settle")
    expect output("c show 0,0:5,1") == " #  1  2  2  1  2\n 1  2  2  1  #  1\n"
    expect output("c show").lines().map(line => line.words().count()) == [70, 70, 70]
    expect run_command("c show 0,0:0,3") == failure(2, "0,3 is off the chart, which ends at 69,2")
  })
}

test "a dredging that's stopped partway marks just the answers that it may change" with scenarios {
  with_machine(() => {
    write_file("survey", "2,1\r\n\n9,0\n")
    expect output("reach create 12 5") == ""
    expect output("reach add 10,0:9,0 --from survey --from -", input: " 6,4 \n2,1\n")
      == "added 4 shoals\ntook 60 steps, settled\n"
    expect output("reach route 0,4 4,2 11,3") == "clearance 2 at 2,3, shoal 2,1, settled\n"
    expect run_command("reach add 3,3 12,0")
      == failure(2, "12,0 is off the chart, which ends at 11,4")
    expect output("reach dredge 2,1 0,4 --steps 1")
      == "dredged 1 shoal\ntook 1 step, unsettled: 4 clearing and 0 spreading, in 1 tile\n"
    expect run_command("reach at 3,1 3,3 5,3 10,0") == ending(0, [
      "3,1: distance unknown, unsettled",
      "3,3: distance 3, shoal 2,1, unsettled",
      "5,3: distance 2, shoal 6,4, settled",
      "10,0: distance 0, shoal 10,0, settled",
    ])
    expect run_command("reach show 9,2:1,0") == ending(0, [
      " 2? .? 2? 3? 4? 3  2  1  #",
      " .? .? .? 2? 3? 3  3  2  1",
      " 2? .? 2? 3? 3  2  3  3  2",
    ])
    expect output("reach status")
      == "12 by 5, 3 shoals, unsettled: 4 clearing and 0 spreading, in 1 tile\n"
  })
}

const lagoon = Area { left: 0, top: 0, right: 47, bottom: 47 }

// A change to some scattered spots or to a bank, and how many steps its waves get.
data Episode { is_adding: Bool, count: u8, is_bank: Bool, steps: Patience }
type Patience = none_at_all | some_steps(u8) | until_settled
type Episodes = List<Episode> where it.size <= 4

test "after any history, show reads at most a few times the tiles that it would once settled" (
  seed: u32,
  episodes: Episodes,
) with Stdout = FakeStdout.new(), Fs, Disk, FileInfo, FileControl = FakeDisk.new() {
  chart.create("c", Tiling { width: lagoon.width(), height: lagoon.height(), tile_side: 4 })
  var sea = Chart.of(Pager.open_to_write("c", 200)), rng = random.new(seed)
  _ = sea.apply(:add, [Area { ..lagoon, left: lagoon.right, top: lagoon.bottom }])
  _ = sea.advance(100_000)

  // Dredging picks from the same spots, so that it finds shoals there.
  spots = List.filled_by(256, _ => Spot { x: rng.below(48), y: rng.below(48) })
  for episode in episodes {
    areas = if episode.is_bank {
      [Area.between(spots[0], spots[episode.count])]
    } else {
      spots[..=episode.count].map(Area.of)
    }

    _ = sea.apply(if episode.is_adding { :add } else { :dredge }, areas)
    _ = sea.advance(match episode.steps {
      :none_at_all => 0
      :some_steps(steps) => 8 * Int(steps)
      :until_settled => 100_000
    })
  }

  sea.save()

  // With one tile in the cache, each look at a tile is a read. A settled row looks at each of its
  // own tiles once.
  earlier = Disk.read_at.calls.size
  show_directly("c", cache: 1)
  expect Disk.read_at.calls.size - earlier <= 3 * lagoon.height() * 12
}
