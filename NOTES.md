# Notes

## Open questions about the spec
None.

## Rules that must always hold
1. Once the chart has settled, every distance is the one that a fresh calculation gives, and the shoal that a cell names is really there, at that distance.
2. An answer that isn't marked unsettled is right, and finishing the pending work won't change it. That holds after a restart too.
3. A route's clearance is the smallest distance of any cell that it touches.
4. A wave stops at cells that it can't improve or invalidate.
5. A kill, a power cut or a failing disk never loses a change that was reported, and never leaves half of one. The waves go on from their last save.
6. A damaged file is reported, and never turned into an answer.
7. Commands that run at the same time don't lose each other's changes, or see half of one.
8. A planned route never touches a shoal or an avoided cell, even while unsettled, and `route` gives its waypoints the clearance that was printed.
9. A settled plan is the widest route and the shortest of those, or with `--clearance` the shortest that keeps it. None of its waypoints can be skipped. A settled "no route" means that there is none.
10. On a settled chart, the same shoals and arguments always give the same waypoints, whatever its history or `--cache`.
11. Planning never changes the chart.
12. After `compact`, the tiles take just the space that it printed: 32 KiB for each one that has a shoal, a distance or pending work.
13. Every answer is the same after `compact` as before it, down to the shoal that it names and its last word. That holds for a query that's running, and if `compact` is killed or fails.
14. No command harms a chart other than the one that it's working on.
15. Writers take turns, and a refused command never makes another one fail.

## Other rules
- The chart's border isn't a hazard. Only shallow cells count.
- A leg covers every cell that the straight line between two waypoints' centers touches, even at a corner, so a route can't slip between two shoals that meet diagonally.
- When two shoals are equally near, a cell keeps the one that it has. So the shoal that's named can depend on the chart's history, but the distance can't.
- Of several equally tight cells on a route, the first is reported. A route of one waypoint is that cell.
- On a settled chart with no shoals, the distance is `none`. While any work is pending, a cell that has no distance is `unknown` and unsettled.
- An unsettled number is only what the cells hold so far. The final one may be larger or smaller.
- Adding a shoal that's there, or dredging deep water, isn't an error, and isn't counted.
- One command's areas are changed together or not at all. The change is saved before `added` or `dredged` is printed, so it stands even if the waves are then killed or fail.
- Queries never move the waves on. `add`, `dredge` and `settle` all resume whatever is pending.
- A query answers from the last save before it began. While it runs, writers can't reuse space, so `tiles` may grow. Its space is reused, but until `compact`, only what a killed or failed writer added is given back.
- `compact` takes its turn as a writer. If it has space to give back, it waits for a moment when no query is running, however long that takes. It never holds up a query, and after a second of waiting it lets other writers go first.
- `compact` works in place, so the only free space that it needs is for a new `manifest`. If it's killed or fails, running it again finishes the job.
- `compact` reads every stored tile first. If one is damaged, it exits with 3 and leaves the chart as it was.
- A damaged chart isn't repaired. Queries that don't need the damaged tile still work. Edits outside it are still saved, but once a wave has an edge in or beside it, the chart never settles, and the waves everywhere else may wait behind that one for good. A `tiles` that has lost a tile by being cut short stops every writer.
- A command stays with the folder that it opened, wherever that's moved, even while it waits its turn. If the folder is deleted, a writer stops with exit code 1.
- Any second name for `tiles` stops every writer, even a `settle` that has nothing to do. A writer that's already running stops with exit code 1 at its next save, and so does one whose `tiles` has been moved out of the folder or replaced.
- A chart's folder may be a symbolic link, but a `tiles` or `manifest` that is one gives exit code 1.
- `create` takes its turn as a writer, but if the folder already has a chart, it's refused at once.
- A chart that has lost one of its two files gives exit code 1, and `create` refuses its folder.
- To a plan, a cell that's being cleared has no distance, just as `at` and `route` say, so it's open water. While work is pending, a planned route with no distance on it has `clearance unknown`.
- A plan reads only the tiles that its search comes to, from either stop, and never for an avoided cell, so `--avoid` can steer it around a damaged tile. If it does come to one, it stops there, and the lines of the earlier stages stand.
- `--clearance` is read as a 64-bit integer, like the other options.
