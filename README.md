# shoal

Keeps a chart on disk in which every cell knows its nearest shoal, and how many grid steps (north, south, east or west) away it is. Adding or dredging a shoal starts a wave that repairs just the cells that it affects. The waves are saved as they go, so they resume after a kill, and until they finish, any answer that they could change is marked unsettled.

**A clearance isn't a straight-line distance.** On a diagonal, a clearance in grid steps can be 1.4 times the straight-line distance, so a shoal that's 10 steps off may be only 7 cells away.

## Using it

Build it with `stet build -o shoal`. A chart is a folder, and `0,0` is its northwest corner.

```console
$ ./shoal bay create 10 4
$ ./shoal bay add 1,1 8,0:9,0
added 3 shoals
took 40 steps, settled
$ ./shoal bay show
 2  1  2  3  4  3  2  1  #  #
 1  #  1  2  3  4  3  2  1  1
 2  1  2  3  4  5  4  3  2  2
 3  2  3  4  5  6  5  4  3  3
$ ./shoal bay route 0,3 9,3
clearance 2 at 1,3, shoal 1,1, settled
$ ./shoal bay dredge 1,1 --steps 5
dredged 1 shoal
took 5 steps, unsettled: 6 clearing and 0 spreading, in 1 tile
$ ./shoal bay at 4,2 7,2
4,2: distance 4, shoal 1,1, unsettled
7,2: distance 3, shoal 8,0, settled
$ ./shoal bay settle
took 37 steps, settled
$ ./shoal bay route 0,3 9,3
clearance 3 at 8,3, shoal 8,0, settled
```

| `shoal CHART …` | What it does |
|-|-|
| `create WIDTH HEIGHT` | Makes a chart of open water, up to 65,536 cells on a side |
| `add AREA…`, `dredge AREA…` | Makes cells shallow or deep, saves that, and then settles. An area is `X,Y` or two corners, `X,Y:X,Y`. `--from FILE` reads one from each line, and can be repeated. `-` is standard input |
| `settle` | Finishes the waves that are under way, as after a kill |
| `compact` | Gives back the space that the chart doesn't use |
| `status` | Prints the size, the number of shoals and the pending work |
| `at X,Y…` | Prints each cell's distance and nearest shoal |
| `route X,Y…` | Prints the tightest clearance along straight legs through the waypoints |
| `plan X,Y X,Y…` | Finds waypoints from each stop to the next. It takes `--clearance N`, and any number of `--avoid AREA` |
| `show [AREA]` | Draws the distances. `#` is a shoal, `.` has no distance, and `?` follows an unsettled cell |

`add`, `dredge` and `settle` take `--steps N` to stop after N cells of work, and `--save-every N` to choose how much work a kill can lose. `--cache TILES` limits the tiles in memory, which is 128 MiB of them by default. Writers take turns, and queries can run beside them.

The exit code is 1 if a file can't be read or written, there's no chart or its tiles are hard-linked, 2 for a bad argument or a spot off the chart, 3 for a damaged chart, and 4 if a stage of a plan has no route. Being unsettled doesn't change the code, so read an answer's last word.

### Copying

To copy a chart, wait until no `add`, `dredge`, `settle` or `compact` is running on it, and then copy its whole folder with `cp -r bay backup`. Queries and pending work don't matter. **A copy that's made while a command is changing the chart may be damaged,** and `status` won't show that. On Linux, `flock bay cp -r bay backup` takes its turn with the writers, so it's safe at any time.

A copy that's made of hard links, as by `cp -al`, shares the chart's tiles. Queries work on both folders, but `add`, `dredge`, `settle` and `compact` change nothing and exit with 1 until one of the two is deleted. A plain copy of either works as usual.

### Compacting

```console
$ ./shoal bay compact
compacted to 1 tile, 32 KiB
```

A chart's folder grows as it's edited. `compact` shrinks it to 32 KiB for each tile that has a shoal, a distance or pending work, plus the small `manifest`. It changes no answer, and pending work stays pending. It works in place, and is safe to kill. Before it can give space back, it waits until no query is running.

It holds one tile in memory at a time. In one run each, a chart of 4,096 by 4,096 went from 195 to 128 MiB in 0.05 s, and one of 16,384 by 16,384 from 3 to 2 GiB in 4 s.

### Planning

```console
$ ./shoal cove create 9 5
$ ./shoal cove add 4,0 4,2
added 2 shoals
took 45 steps, settled
$ ./shoal cove plan 0,0 0,3 5,3
0,0 0,3: length 3, clearance 4 at 0,0, shoal 4,0, settled
0,3 5,4 5,3: length 7, clearance 2 at 3,3, shoal 4,2, settled
$ ./shoal cove plan 0,4 8,4 8,0 --clearance 3 --avoid 8,0
0,4 to 8,4: no route, widest has clearance 2 at 4,4, shoal 4,2, settled
8,4 to 8,0: no route, settled
```

Each stage is planned by itself, and gets a line. It takes the widest route, counting its ends, and the shortest of those. With `--clearance N`, it takes the shortest that keeps N, or else says how wide the widest is. Lengths are in grid steps. A route touches no shoal and no avoided cell, even at a corner, and none of its waypoints can be skipped.

A plan goes by what the cells hold so far, and a cell with no distance counts as open water. While any work is pending, every line is unsettled. A search that comes to a damaged tile stops there.

**Time and memory.** A long stage is searched from both stops, so the way into a berth costs at most a few times the way out. Two kinds of stage are still costly:
- **Between two distant berths,** if each opens away from the other. The search covers the whole rectangle between them, however small the berths are. Add a stop in open water just outside either one.
- **Around something large, or something that's far from both stops,** if a route has to double back to clear it. The search covers every cell that's no farther from the stops than the route is long. Add a stop at the place where you'd round it.

Without `--clearance`, any gap that's tighter than the widest route counts as closed, so shoals can shelter a stop that doesn't look like a berth. A small `--clearance` opens those gaps. Each stage is the best by itself, so an added stop may make the trip longer or tighter.

A long search takes 0.1 to 0.5 s and 10 to 40 MB for each million cells that it covers, and at least 16 KB for each tile that it touches, on top of the `--cache`. That memory is reused for the next stage, but a costly stage on the largest charts may not fit in memory. In one run each:

| Chart | Stage | Time | Memory |
|-|-|-|-|
| 65,536 by 65,536 | 20 steps of open water | 0.01 s | Under 15 MB |
| 65,536 by 65,536 | Straight from corner to corner | 0.1 s | 150 MB |
| 65,536 by 65,536 | Into a berth that's 60,000 steps away | 0.2 s | 115 MB |
| 8,192 by 8,192 | Corner to corner, among 20,000 shoals | 0.1 s | 70 MB |
| 4,096 by 4,096 | A channel that winds through every other row | 2.3 s | 250 MB |
| 4,096 by 4,096 | A channel that winds along the diagonals, bending at every step | 5 s | 470 MB |
| 65,536 by 65,536 | Between two berths that are 20,000 steps apart on a diagonal | 17 s | 1.5 GB |
| | The same, with a stop just outside one | 0.04 s | 40 MB |
| 65,536 by 65,536 | Around a wall of 32,000 cells | 30 s | 2.6 GB |
| | The same, with a stop at the wall's end | 0.03 s | 15 MB |

## How it works

- **Waves** (src/waves.stet). A cell on a wave's edge is either *spreading* its shoal to its neighbors, or *clearing* the ones that depended on it. That state is in the cell, so it's saved with the tile.
- **Tiles** (src/chart.stet) are 64 by 64 cells, at 8 bytes a cell. The waves run a tile at a time, with all clearing before any spreading.
- **Files** (src/pager.stet). A changed tile goes to an unused slot in `tiles`, and a save then replaces `manifest`, which has each tile's slot and checksum. A writer first cuts off any slots that were added after the last save, since a failed sync may have spoiled them. `compact` drops the empty tiles, moves the last ones into the gaps and shortens the file. Each stage is saved before the next begins.
- **Answers** (src/soundings.stet). One is unsettled if some edge cell's distance, plus the steps from there, is small enough to change it. `show` finds the least such sum for a whole row of tiles at once (src/threats.stet).
- **Plans** (src/plans.stet). Following the coasts of what's in the way shows whether a clearance can be kept (src/coasts.stet), and halving finds the widest that can. A* then finds a shortest track of cells (src/tracks.stet), which is straightened into legs (src/sights.stet). If following the coasts or A* takes long, it's also tried from the other stop, and the first to finish is used (src/races.stet).

In one run on a chart of 8,192 by 8,192, loading 20,000 shoals took 9 s and 140 MB of memory. Dredging one of them then took under 10 ms. Drawing it with the waves half done took 1.3 times as long as once it had settled. Even a small drawing has to read the pending tiles whose waves might reach it.

## What's proved, and what's tested

**The proofs stop short of the files.** They suppose that a tile reads back as it was last written, and that each command starts from a new chart or from what the last one saved. That the cache, a save and `compact` really keep every tile is only tested. The proofs also say nothing about speed, or about a command that fails or panics.

These are proved for any size of chart and tile, and any order of additions, dredgings and wave steps:
- **A spot's settled answer is right.** It has the distance that a fresh calculation gives, and names a shoal that's really at that distance. A settled `none` means that the chart has no shoals (src/soundings.stet).
- **A route's settled clearance is right.** No shoal is nearer than that to any cell that the route touches, and the spot that's named is on the route, at that distance from its shoal (src/routes.stet and src/clearances.stet). A leg has every cell that its line touches, even at a corner, and no others (src/legs.stet).
- **Pending work never changes a settled answer,** nor the spot or shoal that it names, and never makes it unsettled again. A later `add` or `dredge` may.
- **A spot or a route is unsettled only if a wave is near enough that it might change the answer,** or it has no distance and some wave is left. So once none is left, every answer is settled. No such wave is overlooked, and the chart's *header*, which `status` prints from, lists just the tiles that have pending work (src/chart.stet).
- **`show` finds the same answers as `at`,** settled or not, for each row of its area (src/threats.stet).
- **Running the waves a tile at a time is the same as taking those steps on the whole chart.** A step changes only a cell and its neighbors, and depends on nothing that's more than two steps away (src/stepping.stet and src/locality.stet).
- **Adding or dredging makes or removes just the shoals that it names,** and the waves never make or remove any (src/edits.stet).
- **A wave stops at cells that it can't improve or invalidate.** A spreading step changes a neighbor only if that had no distance, or a larger one. A clearing step marks a neighbor for clearing only if that's farther out, and has no other way to its shoal. When shoals are dredged from a settled chart, no cell whose own shoal is still there is cleared, or gets another shoal or distance, even for a while (src/sparing.stet).
- **A plan is safe.** Its route runs from one stop to the next, and touches no shoal and no avoided cell, even while work is pending. Its clearance, spot and shoal are those that `route` finds for its waypoints (src/plans.stet and src/fairways.stet).
- **A plan is the best by what the cells hold.** No route is wider, and none that's as wide is shorter. With `--clearance`, it keeps that, and no route that does is shorter. "No route" means that there's none, and "widest has" gives the clearance of a widest route. A plan is settled just when the chart is, and the cells then hold what a fresh calculation gives.

The two rules for plans rest on checks that are made on every call: that each leg is clear, and that the legs add up to the least possible length. If either can't be met, `plan` panics and prints no route for that stage.

Also proved:
- A cell reads back from its 8 bytes, and the header from its encoding.
- The line for a spot or a route ends in `settled` or `unsettled` as its answer is, and has that answer's distance and shoal. With no distance, it says `none` if it's settled and `unknown` if not. Of a plan's line, only the last word is proved. The waypoints and numbers that it prints are only tested.
- An edit is saved before it's reported. The waves are saved every `--save-every` steps, and before they're reported. A query, including a plan, never edits a tile or saves.
- A command opens its chart's folder at most once, and reaches no file but through that, apart from those that `--from` names. It takes the folder's lock before it saves a file or opens one for writing. That it keeps the lock for long enough is only tested.
- `compact` never runs an edit or the waves, and saves the header that it found. The tiles that it drops as empty were read as all zeros. It moves a tile by writing what it read, and saves the moves before it shortens the file. That it never overwrites or cuts off a tile that's in use is only tested.
- A save syncs `tiles` after its last write there, and then writes and syncs a `manifest` that holds the header. A command that's handed that header starts with the same pending work. That a save writes every changed tile, and that the `manifest` reads back and leads to them, is only tested.

Only tested:
- That the waves move on and finish, and that one shoal's wave visits no more cells than it has to. Waves that run together may step a cell more than once. Generated histories are compared with a fresh calculation, on tiles of 1 to 5 cells and across the seams of 64-cell ones.
- That a plan's search ends and passes its checks, that none of its waypoints can be skipped, that they don't depend on a settled chart's history or the cache, and that "widest has" names the very spot that a plan without `--clearance` would. Generated plans are compared with a search of every possible leg, and test/plans.sh plans at full size. Other tests count the tiles that are read on the way to and from a berth. A plan's exit code is tested by examples.
- The order of the cells along a leg, which decides which of several equally tight ones is named.
- Reading the command line and `--from` files, handing each answer to its line, the drawing that `show` makes of its answers, with its `?` marks, and the counts of shoals and of pending cells.
- That `show` reads at most a few times as many tiles while work is pending. test/shows.sh also times that.
- That `compact` leaves just the tiles that are in use, in the space that it printed, and that every answer is the same afterward, even for a query that was running. test/compacts.sh also tries that at full size, with kills.
- Kills, power cuts, failing disks and commands that overlap, in simulation, including what later commands do with the files that a failed one left. test/kills.sh also kills the built program, and checks spots and routes after each kill.
- That a command stays with its chart if the folder is moved or replaced, at any of its file operations. Likewise, that a writer spares a hard-linked copy, whenever that's made. test/folders.sh also tries both with the built program.
- That damage is reported, for changed bytes, a short file and tiles from an older save.
- That charts which earlier builds saved can still be read.

Checked at run time: the manifest and each tile, against their checksums, whenever they're read from the disk, and that `tiles` is long enough, whenever a writer opens it. That `tiles` is still in the folder and has no other name is checked then, and before and after each save. Each tile's turn is also checked to take at least one step.
