# Notes

## Open questions about the spec
None.

## Rules that must always hold
1. An answer that isn't marked unsettled is right, even after a restart, and finishing the pending work won't change it. Its distance is the one that a fresh calculation gives, and the shoal that it names is really there, at that distance. Once the chart has settled, that's so of every cell.
2. A route's clearance is the smallest distance of any cell that it touches.
3. A wave stops at cells that it can't improve or invalidate.
4. A kill, a power cut or a failing disk never loses a change that was reported, and never leaves half of one. The waves go on from their last save.
5. A damaged file is reported, and never turned into an answer.
6. Commands that run at the same time don't lose each other's changes, or see half of one. Writers take turns, and a refused command never makes another one fail.
7. No command harms a chart other than the one that it's working on. A query, including a plan, never changes the chart or moves its waves on.
8. A planned route never touches a shoal or an avoided cell, even while unsettled, and `route` gives its waypoints the clearance that was printed.
9. A settled plan is the widest route and the shortest of those, or with `--clearance` the shortest that keeps it. None of its waypoints can be skipped. A settled "no route" means that there is none.
10. On a settled chart, the same shoals and arguments always give the same waypoints, whatever its history or `--cache`.
11. `compact` changes no answer, down to the shoal that it names and its last word, even for a query that's running, and even if it's killed or fails. Once it has finished, the tiles take just the space that it printed: 32 KiB for each one that has a shoal, a distance or pending work.

## Other rules
### Answers
- The chart's border isn't a hazard. Only shallow cells count.
- When two shoals are equally near, a cell keeps the one that it has. So the shoal that's named can depend on the chart's history, but the distance can't.
- Of several equally tight cells on a route, the first is reported. A route of one waypoint is that cell.
- A cell that's being cleared has no distance, for `at`, `route`, `show` and `plan` alike.
- An unsettled number is only what the cells hold so far. The final one may be larger or smaller.

### Edits
- Adding a shoal that's there, or dredging deep water, isn't an error, and isn't counted.
- One command's areas are changed together or not at all.
- `add` and `dredge` also resume any waves that were already pending.

### Space and turns
- A query answers from the last save before it began. While it runs, writers can't reuse space, so `tiles` may grow. Its space is reused, but until `compact`, only what a killed or failed writer added is given back.
- A `compact` that's waiting for a query has no time limit. It holds up no query, and after a second it lets other writers go first.
- The only free space that `compact` needs is for a new `manifest`. If it's killed or fails, running it again finishes the job.
- `create` takes its turn as a writer, but if the folder already has a chart, it's refused at once.

### Damage
- A damaged chart isn't repaired. Queries that don't need the damaged tile still work. Edits outside it are still saved, but once a wave has an edge in or beside it, the chart never settles, and the waves everywhere else may wait behind that one for good. A `tiles` that has lost a tile by being cut short stops every writer.
- `compact` reads every stored tile first. If one is damaged, it exits with 3 and leaves the chart as it was.
- A plan reads only the tiles that its search comes to, from either stop, and never for an avoided cell, so `--avoid` can steer it around a damaged tile. If it does come to one, the lines of the earlier stages stand.
- A chart that has lost one of its two files gives exit code 1, and `create` refuses its folder.

### Folders
- A command stays with the folder that it opened, wherever that's moved, even while it waits its turn. If the folder is deleted, a writer stops with exit code 1.
- A writer that's already running stops with exit code 1 at its next save, if its `tiles` has been given a second name, moved out of the folder or replaced.
- A chart's folder may be a symbolic link, but a `tiles` or `manifest` that is one gives exit code 1.
