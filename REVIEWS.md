# Reviews

## 2027-01-09, at d5487d6

Two bugs. No distance, clearance or plan was wrong.

### 1. A running writer destroys another chart that takes its folder's name

A pilot sets a chart aside while its waves are running, and starts another:

```sh
shoal bay create 8192 8192
shoal bay add 0,0 &        # takes about 4 s
sleep 1
mv bay old
shoal bay create 10 4
shoal bay add 1,1          # added 1 shoal, settled
wait
shoal bay status
shoal bay at 0,0
shoal old settle
```

**Right answer.** `bay` is 10 by 4, and `at` gives `0,0: distance 2, shoal 1,1, settled`, as it does before the `wait`. `old` is settled, or can be. The first `add` may finish in `old`, or stop with an error, as it does if its folder is deleted. Rules 5 and 7 in NOTES.md say that a reported change is never lost, even to a command that runs at the same time.

**What it did,** in three runs of three. The first `add` printed `took 67,108,864 steps, settled` and exited with 0, with no warning. Both charts were then lost, and no command repairs them:
- `bay status` printed `8192 by 8192, 1 shoal, settled`. Its `at`, `add` and `compact` said that a tile is damaged, and exited with 3.
- `old settle` printed `tile 4035 of the chart is damaged`, and exited with 3.

A backup that's put back during an `add` (`mv bay old; mv backup bay`) is destroyed in the same way. So is chart `b`, which no command named, if the link `cur` is switched from `a` to `b` (`ln -sfn b cur`) during `shoal cur add 0,0`.

### 2. `show` takes minutes while a load of shoals is unsettled

```sh
awk 'BEGIN { for (i = 1; i <= 20000; i++) print (i*i*7+i*13)%16381 "," (i*i*i+i*29)%16369 }' > shoals
shoal sea create 16384 16384
shoal sea add --from shoals --steps 100000000   # 8 s, and stops partway, as a kill would
shoal sea show > drawing
```

**Right answer.** A drawing in seconds. The spec has queries answer while work is pending, and README.md gives no cost for that. On a copy of this chart, `settle` finished all the waves in 18 s, and `show` then took 13 s.

**What it did.** It had drawn 9,052 of the 16,384 rows when I stopped it after 7 minutes. README.md's own example, 20,000 shoals on 8,192 by 8,192, took 69 s to draw after 30 million steps and 97 s after 55 million, against under 4 s once settled.

### Known gaps, for the owner to decide
NOTES.md names each of these, and each could hurt a pilot.
- **One changed byte in a tile ends a chart's useful life.** Once a wave meets it, `settle` always exits with 3. So do `compact` and dredging the whole chart, while `status` never mentions the damage. No command lists the shoals to make the chart again. (The plan ticket accepted that damage stops the waves.)
- **`compact` fails on a full disk,** which is when it's most wanted. With that error injected, it exited with 1 and gave nothing back.
- **A stalled query, such as `show | less`, lets the chart grow without limit, and holds up `compact`.** Twenty edits took a chart of 8 MiB to 156 MiB. After 10 s, `compact` says that it's waiting for a lock, but not that a query holds it.

### What else I tried, and found right
- 2,000 random histories of adding, dredging, partial settling and compacting, across tile seams and with small caches, against a separate model. That covered `show`, `at`, `route`, the counts, the compacted size and 60,000 stages of plans: widest, shortest, safe, and with no waypoint to skip.
- 552 kills, I/O errors and full disks, injected one at a time at the file calls of `add` and `compact`. Also SIGINT, SIGTERM and SIGHUP, a changed byte and a file cut short.
- Three writers, two `compact`s and two queries at once for 40 s, which was 10,000 commands.
- Plans on 4,096 by 4,096 through a spiral, nested walls, a comb, a diagonal channel and 7 million random shoals, and around an island. None took over 3 s.
- Charts of 65,536 by 2 and 1 by 65,536, and dredging all of a nearly empty 65,536 by 65,536 (28 s). I didn't fill one of that size, or try a real power cut.
- Odd folder names, a chart inside another, and one behind a link. A `tiles` or `manifest` that links out of its folder is refused with exit code 1. `--from` with a byte order mark, CR LF, repeats and pipes, and options at their limits.

## 2027-01-09, second review, at 109c7cc

Two more bugs, and the second is small. No answer was wrong. The code hasn't changed since the review above, so its two bugs are still open.

### 1. `plan` into a sheltered berth takes minutes and gigabytes, though the way out takes 0.1 s

The berth lies behind a breakwater of 41 shoals:

```sh
shoal sea create 32768 32768
shoal sea add 32000,32000:32020,32000 32000,32000:32000,32020   # 64 s, and 8 GiB of disk
shoal sea plan 32005,32005 100,100   # out: 0.13 s and 98 MB
shoal sea plan 100,100 32005,32005   # in: 91 s and 9.7 GB
```

Two avoided cells on an empty chart do the same, and need no disk:

```sh
shoal ocean create 65536 65536
shoal ocean plan 30000,30000 0,0 --avoid 29999,30000 --avoid 30000,29999   # 0.09 s and 81 MB
shoal ocean plan 0,0 30000,30000 --avoid 29999,30000 --avoid 30000,29999   # 88 s and 8.6 GB
```

**Right answer.** The same line in seconds, since the way out, read backward, is a best way in. Coming in to a berth is an ordinary stage. README.md's worst case does cover this cost, but it tells a pilot to expect it of "a long way around". These routes are only 40 and 2 steps longer than a straight leg, in over 60,000.

**What it did.** It printed the right route, 700 to 1,000 times as slowly and in 100 times the memory. With the berth and its two avoided cells moved to 60000,60000, the way out took 0.17 s. I stopped the way in after 77 s, at 12 GB and with nothing printed. By the sizes above it would need about 35 GB, which is more than the machine has.

### 2. `add` fails with "it's busy" beside a `create` that's refused

Two jobs each make sure that the chart is there, and then add to it:

```sh
rm -rf bay
(shoal bay create 5 5; shoal bay add 1,1) &
(shoal bay create 5 5; shoal bay add 2,2) &
wait
shoal bay status
```

**Right answer.** One `create` is refused, both `add`s succeed, and the status is `5 by 5, 2 shoals, settled`. README.md says that writers take turns, and a `create` that's refused should change nothing.

**What it did.** In 126 of 400 rounds, one `add` printed `shoal: "bay/manifest": it's busy` and exited with 1, and the chart had 1 shoal. More rarely, it failed after its shoal was saved, and left the waves unfinished. Nothing that was reported got lost, and the chart wasn't damaged.

### Copies, for the owner to decide
The compact ticket says that pilots copy many charts, and no document says how to do that safely. Both of these lose a chart with no warning, and `status` shows nothing wrong with it.
- **A copy that's made while the waves run is often damaged for good.** Of three `cp -r`s during one `add` on 4,096 by 4,096, two gave charts whose `settle` and `compact` exit with 3. The original was fine.
- **Editing a chart destroys a copy that's hard-linked to it.** After `shoal a create 10 4; shoal a add 1,1; cp -al a b; shoal a add 8,0`, which all exit with 0, `shoal b at 0,0` says that tile 0 is damaged. Editing the copy can destroy the original in the same way. A `tiles` that's a symbolic link is refused, but one with a second name isn't.

### What else I tried, and found right
- A full chart of 65,536 by 65,536, which is 32 GiB. One shoal's wave filled it in 6 minutes, and a second writer waited 4 minutes for its turn. Then `at`, `route`, a small `show`, a small edit and four plans each took under 1.3 s, and `compact` took 25 s and left just the size that it printed.
- 28,000 stages on 850 charts of 130 to 700 cells a side, among scattered shoals, arcs, slanting walls and channels. Each route was safe, had its printed length and clearance, and had no waypoint to skip. The waypoints were the same after another history with `--cache 1`. I didn't check again that they're widest and shortest.
- Plans around and inside an island 14,000 cells across, and `plan`, `route` and 10,000 spots of `at` while it was half dredged. None took over 4 s.
- Compacting unsettled charts that the builds of afa822e and 1d0a50a had saved.
- Closed and full standard streams, a writer that was suspended for 75 s with `compact` waiting, a disk that can't sync or lock, and private file modes. The next save removes the hidden file that a killed one leaves.
- Options before the chart's name, the chart `.`, a chart of 1 by 1, and `--from` with a folder, a link, `-` twice and bad lines.

I didn't try a real power cut either, or a chart that several users share.
