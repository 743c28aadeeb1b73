# shoal

Keeps a chart on disk in which every cell knows its nearest shoal, and how many grid steps (north, south, east or west) away it is. Adding or dredging a shoal starts a wave that repairs just the cells that it affects. The waves are saved as they go, so they resume after a kill, and until they finish, any answer that they could change is marked unsettled.

## Using it

Build it with `stet build -o shoal`. A chart is a folder, and `0,0` is its northwest corner.

```console
$ ./shoal bay create 10 4
$ ./shoal bay add 1,1 8,0:9,0
added 3 shoals
took 40 steps, settled
$ ./shoal bay show
 2  1  2  3  4  3  2  1  #  #
 1  #  1  2  3  4  3  2  1  1
 2  1  2  3  4  5  4  3  2  2
 3  2  3  4  5  6  5  4  3  3
$ ./shoal bay route 0,3 9,3
clearance 2 at 1,3, shoal 1,1, settled
$ ./shoal bay dredge 1,1 --steps 5
dredged 1 shoal
took 5 steps, unsettled: 6 clearing and 0 spreading, in 1 tile
$ ./shoal bay at 4,2 7,2
4,2: distance 4, shoal 1,1, unsettled
7,2: distance 3, shoal 8,0, settled
$ ./shoal bay settle
took 37 steps, settled
$ ./shoal bay route 0,3 9,3
clearance 3 at 8,3, shoal 8,0, settled
```

| `shoal CHART …` | What it does |
|-|-|
| `create WIDTH HEIGHT` | Makes a chart of open water, up to 65,536 cells on a side |
| `add AREA…`, `dredge AREA…` | Makes cells shallow or deep, saves that, and then settles. An area is `X,Y` or two corners, `X,Y:X,Y`. `--from FILE` reads one from each line, and `-` is standard input |
| `settle` | Finishes the waves that are under way, as after a kill |
| `status` | Prints the size, the number of shoals and the pending work |
| `at X,Y…` | Prints each cell's distance and nearest shoal |
| `route X,Y…` | Prints the tightest clearance along straight legs through the waypoints |
| `show [AREA]` | Draws the distances. `#` is a shoal, `.` has no distance, and `?` follows an unsettled cell |

`add`, `dredge` and `settle` take `--steps N` to stop after N cells of work, and `--save-every N` to choose how much work a kill can lose. `--cache TILES` limits the tiles in memory, which is 128 MiB of them by default. Writers take turns, and queries can run beside them.

The exit code is 1 if a file can't be read or written or there's no chart, 2 for a bad argument or a spot off the chart, and 3 for a damaged chart. An unsettled answer exits with 0, so read its last word.

## How it works

- **Waves** (src/waves.stet). A cell on a wave's edge is either *spreading* its shoal to its neighbors, or *clearing* the ones that depended on it. That state is in the cell, so it's saved with the tile.
- **Tiles** (src/chart.stet) are 64 by 64 cells, at 8 bytes a cell. The waves run a tile at a time, with all clearing before any spreading.
- **Files** (src/pager.stet). A changed tile goes to an unused slot in `tiles`, and a save then replaces `manifest`, which has each tile's slot and checksum.
- **Answers** (src/soundings.stet). One is unsettled if some edge cell's distance, plus the steps from there, is small enough to change it.

In one run on a chart of 8,192 by 8,192, loading 20,000 shoals took 9 s and 140 MB of memory. Dredging one of them then took under 10 ms.

## What's proved, and what's tested

Proved, for a chart that's held in memory as one piece, and any order of additions, dredgings and wave steps (src/waves.stet, src/soundness.stet and src/exactness.stet):
- Once no wave is left, every cell has the distance that a fresh calculation gives, and names a shoal that's really at that distance.
- While waves are under way, the same holds for any cell with a distance that no edge threatens.
- Adding or dredging changes just that one shoal, and the waves never make or remove any.
- A spreading step changes a neighbor only if that had no distance, or a larger one.

Also proved: a cell reads back from its 8 bytes, and a save syncs the tiles after its last write to them and before it replaces the manifest.

Only tested:
- That the waves finish, and that dredging clears just the cells that depended on the shoal.
- That running the waves over tiles gives those same answers, and that a query finds every edge that threatens it. Generated histories are compared with a fresh calculation.
- Routes: which cells they touch, their clearance, and when that's settled.
- Kills, power cuts, failing disks and commands that overlap, in simulation. test/kills.sh also kills the built program.

Checked at run time: the manifest and each tile, against their checksums, whenever they're read from the disk.
