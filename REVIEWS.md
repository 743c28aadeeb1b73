# Reviews

## 2027-01-09, at d5487d6

Two bugs. No distance, clearance or plan was wrong.

### 1. A running writer destroys another chart that takes its folder's name

A pilot sets a chart aside while its waves are running, and starts another:

```sh
shoal bay create 8192 8192
shoal bay add 0,0 &        # takes about 4 s
sleep 1
mv bay old
shoal bay create 10 4
shoal bay add 1,1          # added 1 shoal, settled
wait
shoal bay status
shoal bay at 0,0
shoal old settle
```

**Right answer.** `bay` is 10 by 4, and `at` gives `0,0: distance 2, shoal 1,1, settled`, as it does before the `wait`. `old` is settled, or can be. The first `add` may finish in `old`, or stop with an error, as it does if its folder is deleted. Rules 5 and 7 in NOTES.md say that a reported change is never lost, even to a command that runs at the same time.

**What it did,** in three runs of three. The first `add` printed `took 67,108,864 steps, settled` and exited with 0, with no warning. Both charts were then lost, and no command repairs them:
- `bay status` printed `8192 by 8192, 1 shoal, settled`. Its `at`, `add` and `compact` said that a tile is damaged, and exited with 3.
- `old settle` printed `tile 4035 of the chart is damaged`, and exited with 3.

A backup that's put back during an `add` (`mv bay old; mv backup bay`) is destroyed in the same way. So is chart `b`, which no command named, if the link `cur` is switched from `a` to `b` (`ln -sfn b cur`) during `shoal cur add 0,0`.

### 2. `show` takes minutes while a load of shoals is unsettled

```sh
awk 'BEGIN { for (i = 1; i <= 20000; i++) print (i*i*7+i*13)%16381 "," (i*i*i+i*29)%16369 }' > shoals
shoal sea create 16384 16384
shoal sea add --from shoals --steps 100000000   # 8 s, and stops partway, as a kill would
shoal sea show > drawing
```

**Right answer.** A drawing in seconds. The spec has queries answer while work is pending, and README.md gives no cost for that. On a copy of this chart, `settle` finished all the waves in 18 s, and `show` then took 13 s.

**What it did.** It had drawn 9,052 of the 16,384 rows when I stopped it after 7 minutes. README.md's own example, 20,000 shoals on 8,192 by 8,192, took 69 s to draw after 30 million steps and 97 s after 55 million, against under 4 s once settled.

### Known gaps, for the owner to decide
NOTES.md names each of these, and each could hurt a pilot.
- **One changed byte in a tile ends a chart's useful life.** Once a wave meets it, `settle` always exits with 3. So do `compact` and dredging the whole chart, while `status` never mentions the damage. No command lists the shoals to make the chart again. (The plan ticket accepted that damage stops the waves.)
- **`compact` fails on a full disk,** which is when it's most wanted. With that error injected, it exited with 1 and gave nothing back.
- **A stalled query, such as `show | less`, lets the chart grow without limit, and holds up `compact`.** Twenty edits took a chart of 8 MiB to 156 MiB. After 10 s, `compact` says that it's waiting for a lock, but not that a query holds it.

### What else I tried, and found right
- 2,000 random histories of adding, dredging, partial settling and compacting, across tile seams and with small caches, against a separate model. That covered `show`, `at`, `route`, the counts, the compacted size and 60,000 stages of plans: widest, shortest, safe, and with no waypoint to skip.
- 552 kills, I/O errors and full disks, injected one at a time at the file calls of `add` and `compact`. Also SIGINT, SIGTERM and SIGHUP, a changed byte and a file cut short.
- Three writers, two `compact`s and two queries at once for 40 s, which was 10,000 commands.
- Plans on 4,096 by 4,096 through a spiral, nested walls, a comb, a diagonal channel and 7 million random shoals, and around an island. None took over 3 s.
- Charts of 65,536 by 2 and 1 by 65,536, and dredging all of a nearly empty 65,536 by 65,536 (28 s). I didn't fill one of that size, or try a real power cut.
- Odd folder names, a chart inside another, and one behind a link. A `tiles` or `manifest` that links out of its folder is refused with exit code 1. `--from` with a byte order mark, CR LF, repeats and pipes, and options at their limits.
