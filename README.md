# shoal

`shoal` is a command for harbor pilots who are planning practice routes. You tell it where the shoals are on a grid of cells. It then says how much open water surrounds any spot, checks how close a route comes to a shoal, and plans the route that keeps farthest from them.

**A clearance isn't a straight-line distance.** Distances are counted in grid steps, which go north, south, east or west. On a diagonal, that can be 1.4 times the straight-line distance, so a shoal that's 10 steps off may be only 7 cells away.

## From a new chart to a route

Build the program with `stet build -o shoal`. Then make a chart, and add its shoals. A chart is a folder, and a spot on it is written `X,Y`, counting east and south from `0,0` in the northwest corner.

```console
$ ./shoal bay create 9 5
$ ./shoal bay add 4,0 4,2
added 2 shoals
took 45 steps, settled
$ ./shoal bay show
 4  3  2  1  #  1  2  3  4
 5  4  3  2  1  2  3  4  5
 4  3  2  1  #  1  2  3  4
 5  4  3  2  1  2  3  4  5
 6  5  4  3  2  3  4  5  6
```

Each `#` is a shoal, and each number is a cell's distance to the nearest one.

To check a route, give `route` its waypoints. It prints the route's *clearance*, which is the smallest distance of any cell that its straight legs touch, even at a corner. It also says where that is, and which shoal is nearest there. Going straight across this bay runs aground:

```console
$ ./shoal bay route 0,2 8,2
clearance 0 at 4,2, shoal 4,2, settled
```

To find a better route, give `plan` your stops. It prints the waypoints of the widest route, which you can check in the same way. With `--clearance`, it finds the shortest route that keeps that much room.

```console
$ ./shoal bay plan 0,2 8,2
0,2 3,4 8,3 8,2: length 12, clearance 2 at 4,4, shoal 4,2, settled
$ ./shoal bay route 0,2 3,4 8,3 8,2
clearance 2 at 4,4, shoal 4,2, settled
$ ./shoal bay plan 0,2 8,2 --clearance 1
0,2 3,1 8,2: length 10, clearance 1 at 4,1, shoal 4,0, settled
$ ./shoal bay plan 0,2 8,2 --clearance 3
0,2 to 8,2: no route, widest has clearance 2 at 4,4, shoal 4,2, settled
```

### Settled and unsettled answers

**Rely on an answer only if its last word is `settled`.** Adding or dredging a shoal starts a *wave*, which repairs the distances around it. The command normally runs its waves to the end. If it's killed or stopped early, any answer that they could still change is marked `unsettled`, until `settle` finishes them.

```console
$ ./shoal bay dredge 4,2 --steps 5
dredged 1 shoal
took 5 steps, unsettled: 6 clearing and 4 spreading, in 1 tile
$ ./shoal bay at 2,3 5,0
2,3: distance unknown, unsettled
5,0: distance 1, shoal 4,0, settled
$ ./shoal bay settle
took 58 steps, settled
$ ./shoal bay route 0,2 8,2
clearance 2 at 4,2, shoal 4,0, settled
```

Where there's no distance to give, an answer says `unknown` while any work is pending, and `none` on a settled chart that has no shoals.

## The commands

| `shoal CHART …` | What it does |
|-|-|
| `create WIDTH HEIGHT` | Makes a chart of open water, up to 65,536 cells on a side |
| `add AREA…`, `dredge AREA…` | Makes cells shallow or deep, saves that, and then settles |
| `settle` | Finishes the waves that are under way |
| `status` | Prints the size, the number of shoals and the pending work |
| `at X,Y…` | Prints each cell's distance and nearest shoal |
| `route X,Y…` | Prints the tightest clearance along straight legs through the waypoints |
| `plan X,Y X,Y…` | Finds waypoints from each stop to the next |
| `show [AREA]` | Draws the distances. `.` has no distance, and `?` follows an unsettled cell |
| `compact` | Gives back the space that the chart doesn't use |

An area is one spot, or two corners written as `X,Y:X,Y`. `add` and `dredge` also read an area from each line of a `--from FILE`, which can be repeated, and `-` is standard input. They and `settle` take `--steps N` to stop after N cells of work, and `--save-every N` to choose how much work a kill can lose. A chart is stored in *tiles* of 64 by 64 cells, and `--cache TILES` limits how many are in memory, which is 128 MiB of them by default. An option's number has to fit in a 64-bit integer.

`create`, `add`, `dredge`, `settle` and `compact` are *writers*, which take turns on a chart. The rest are *queries*, which can run beside them.

| Exit code | What it means |
|-|-|
| 0 | The command worked, whether or not its answer is settled |
| 1 | A file can't be read or written, there's no chart, or its tiles are hard-linked |
| 2 | An argument is bad, or a spot is off the chart |
| 3 | The chart is damaged |
| 4 | A stage of a plan has no route |

### Planning

A *stage* runs from one stop to the next. Each is planned by itself, and gets its own line. It takes the widest route, counting its ends, and the shortest of those. With `--clearance N`, it takes the shortest that keeps N, or else says how wide the widest is. Lengths are in grid steps. A route touches no shoal and no cell of any `--avoid AREA`, even at a corner, and none of its waypoints can be skipped.

A plan goes by what the cells hold so far, and a cell with no distance counts as open water. While any work is pending, every line is unsettled, and a route with no distance on it has `clearance unknown`. A search that comes to a damaged tile stops there.

Most stages are quick, but two kinds are costly, and on the largest charts they may not fit in memory:
- **Between two distant berths,** if each opens away from the other. The search covers the whole rectangle between them, however small the berths are. Add a stop in open water just outside either one.
- **Around something large, or something that's far from both stops,** if a route has to double back to clear it. The search covers every cell that's no farther from the stops than the route is long. Add a stop at the place where you'd round it.

Without `--clearance`, any gap that's tighter than the widest route counts as closed, so shoals can shelter a stop that doesn't look like a berth. A small `--clearance` opens those gaps. Each stage is the best by itself, so an added stop may make the trip longer or tighter.

### Copying a chart

To copy a chart, wait until no `add`, `dredge`, `settle` or `compact` is running on it, and then copy its whole folder with `cp -r bay backup`. Queries and pending work don't matter. **A copy that's made while a command is changing the chart may be damaged,** and `status` won't show that. On Linux, `flock bay cp -r bay backup` takes its turn with the writers, so it's safe at any time.

A copy that's made of hard links, as by `cp -al`, shares the chart's tiles. Queries work on both folders, but `add`, `dredge`, `settle` and `compact` change nothing and exit with 1 until one of the two is deleted. A plain copy of either works as usual.

### Compacting a chart

A chart's folder grows as it's edited. `compact` shrinks it to 32 KiB for each tile that has a shoal, a distance or pending work, plus the small `manifest`. It changes no answer, and pending work stays pending. It works in place, and is safe to kill. If it has space to give back, it first waits until no query is running.

```console
$ ./shoal bay compact
compacted to 1 tile, 32 KiB
```

## What's proved, and what's tested

It's proved that a settled distance or clearance is right, and that pending work won't change it. It's also proved that a planned route touches no shoal and no avoided cell, and that a settled plan is the best there is. That the waves and searches finish, and that a chart survives kills, power cuts and commands that overlap, is only tested.

**The proofs stop short of the files.** They suppose that a tile reads back as it was last written, and that each command starts from a new chart or from what the last one saved. That the cache, a save and `compact` really keep every tile is only tested. The proofs also say nothing about speed, or about a command that fails or panics.

### Proved

These hold for any size of chart, and any order of additions, dredgings and wave steps:
- **A spot's settled answer is right.** It has the distance that a fresh calculation gives, and names a shoal that's really at that distance. A settled `none` means that the chart has no shoals. `show` finds the same answers as `at` (src/soundings.stet).
- **A route's settled clearance is right.** No shoal is nearer than that to any cell that the route touches, and the spot that's named is on the route, at that distance from its shoal (src/routes.stet).
- **Pending work never changes a settled answer,** or makes it unsettled again. A spot or a route is unsettled only if a wave is near enough that it might change the answer, or it has no distance and some wave is left.
- **Adding or dredging changes just the shoals that it names,** and the waves never make or remove any (src/edits.stet).
- **A wave stops at cells that it can't improve or invalidate.** When shoals are dredged from a settled chart, no cell whose own shoal is still there is changed, even for a while (src/stepping.stet and src/sparing.stet).
- **A plan is safe.** Its route runs from one stop to the next, and touches no shoal and no avoided cell, even while work is pending. Its clearance is the one that `route` finds for its waypoints (src/plans.stet).
- **A plan is the best by what the cells hold.** No route is wider, and none that's as wide is shorter. With `--clearance`, it keeps that, and no route that does is shorter. "No route" means that there's none, and "widest has" gives a widest route's clearance. A plan is settled just when the chart is.
- **A spot's or a route's line prints its answer's distance, shoal and last word.** Of a plan's line, only the last word is proved.
- **Work is saved before it's reported,** and every `--save-every` steps. A save syncs `tiles` before it replaces `manifest`. A query never edits a tile or saves.
- **A command opens its chart's folder at most once,** reaches the chart's files only through that, and takes its lock before it writes one.
- **`compact` never runs an edit or the waves.** It drops only tiles that were read as all zeros, moves a tile by writing what it read, and saves the moves before it shortens the file.

The two rules for plans rest on checks that are made on every call: that each leg is clear, and that the legs add up to the least possible length. If either can't be met, `plan` panics and prints no route for that stage.

### Only tested

The tests in src/end_to_end/ run whole commands on a simulated machine, and the scripts in test/ run the built program, at full size and with real kills. They and each module's own tests check the rest:
- The waves finish, and one shoal's wave visits no more cells than it has to. Generated histories are compared with a fresh calculation.
- A plan's search ends and passes its checks. None of its waypoints can be skipped, and they don't depend on a settled chart's history or the cache. "Widest has" names the spot that a plan without `--clearance` would. Generated plans are compared with a search of every possible leg.
- Of several equally tight cells on a route, the first is named.
- Arguments and `--from` files are read correctly, and each answer is handed to its line. A plan's waypoints and numbers, `show`'s drawing, the counts and the exit codes come out right.
- A stage into a berth reads few tiles, and pending work makes `show` at most a few times as costly.
- A save writes every changed tile, and the `manifest` reads back and leads to them. Charts that earlier builds saved can still be read.
- `compact` keeps every tile that's in use, in the space that it printed, and changes no answer, even for a query that's running.
- Kills, power cuts, failing disks and commands that overlap lose no change that was reported. A writer keeps its lock for long enough.
- A command stays with its chart if the folder is moved or replaced, and a writer spares a hard-linked copy, whenever that's made.
- Damage is reported, for changed bytes, a short file and tiles from an older save. The manifest and each tile are checked against their checksums whenever they're read from the disk.

## Time and memory

Each of these figures comes from one run.

On a chart of 8,192 by 8,192, loading 20,000 shoals took 9 s and 140 MB of memory. Dredging one of them then took under 10 ms. Drawing it with the waves half done took 1.3 times as long as once it had settled. Even a small drawing has to read the pending tiles whose waves might reach it.

`compact` holds one tile in memory at a time. It took a chart of 4,096 by 4,096 from 195 to 128 MiB in 0.05 s, and one of 16,384 by 16,384 from 3 to 2 GiB in 4 s.

A long stage is searched from both stops, so the way into a berth costs at most a few times the way out. A long search takes 0.1 to 0.5 s and 10 to 40 MB for each million cells that it covers, and at least 16 KB for each tile that it touches, on top of the `--cache`. That memory is reused for the next stage.

| Chart | Stage | Time | Memory |
|-|-|-|-|
| 65,536 by 65,536 | 20 steps of open water | 0.01 s | Under 15 MB |
| 65,536 by 65,536 | Straight from corner to corner | 0.1 s | 150 MB |
| 65,536 by 65,536 | Into a berth that's 60,000 steps away | 0.2 s | 115 MB |
| 8,192 by 8,192 | Corner to corner, among 20,000 shoals | 0.1 s | 70 MB |
| 4,096 by 4,096 | A channel that winds through every other row | 2.3 s | 250 MB |
| 4,096 by 4,096 | A channel that winds along the diagonals, bending at every step | 5 s | 470 MB |
| 65,536 by 65,536 | Between two berths that are 20,000 steps apart on a diagonal | 17 s | 1.5 GB |
| | The same, with a stop just outside one | 0.04 s | 40 MB |
| 65,536 by 65,536 | Around a wall of 32,000 cells | 30 s | 2.6 GB |
| | The same, with a stop at the wall's end | 0.03 s | 15 MB |

## How it works

- **Waves** are in src/waves.stet. A cell on a wave's edge is either *spreading* its shoal to its neighbors, or *clearing* the ones that depended on it. That state is in the cell, so it's saved with the tile.
- **Tiles** take 8 bytes a cell. src/chart.stet runs the waves a tile at a time, with all clearing before any spreading.
- **Files** are kept by src/pager.stet, whose cache, slots, locks and formats are in src/pager/. A changed tile goes to an unused slot in `tiles`, and a save then replaces `manifest`, which has each tile's slot and checksum. `compact` drops the empty tiles, moves the last ones into the gaps and shortens the file. Each of those steps is saved before the next begins.
- **Answers** come from src/soundings.stet. One is unsettled if some edge cell's distance, plus the steps from there, is small enough to change it. `at` and `route` look for such a cell near each few spots (src/spot_threats.stet), while `show` does so for a whole row of tiles at once (src/band_threats.stet).
- **Plans** are made in src/plans.stet. Following the coasts of what's in the way shows whether a clearance can be kept (src/coasts.stet), and halving finds the widest that can. A* then finds a shortest track of cells (src/tracks.stet), which is straightened into legs (src/sights.stet). If following the coasts or A* takes long, it's also tried from the other stop, and the first to finish is used (src/races.stet).
