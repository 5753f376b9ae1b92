# Reviews

## 2027-01-08, at 319ae4d

**No bug was found.**

### What was tried
- About 94,000 random runs of the built program, judged from the input alone. They mixed repeated and reordered events, events at windows' edges, frequent folds, up to 70% loss, restarts, times near 10^12 s, `--until`, `--capacity` and `--timeout`. Every count was exact, each rush and cooldown was in the input, no helper was chosen twice, and every full run ended with its districts at home.
- The ticket's cases and most of README.md's examples. Playing every request of the sample again, after the fold, changed neither the stadium's count nor `merged`.
- Odd times and names, CR LF, a byte-order mark, a full disk, and input that was empty, doubled, cut short, linked, a folder or the program's own output.
- 26 large or extreme runs, with up to a million events, 1,000 routers and workers, 20,000 rushes or 65,535 outages. The slowest took 15 s, and none used over 900 MB.

### Gaps for the owner to decide
Each follows the rules in NOTES.md, and counts stay exact. `evening` is the output of `sample`, and `two` is two rushes of 4,000 requests a second:

    awk 'BEGIN { for (i = 0; i < 80000; i++) { t = int(i / 4) / 1000
      print t, "request stadium", i; print t, "request arena", i } }' > two

1. **Rushes that begin together can share helpers, and stay over capacity while workers are idle.** In `run two --workers 30 --capacity 500`, both recruit w12 and w13. Fourteen workers are over capacity for at least 19 of the 20 seconds, with the helpers peaking near 580, and 16 get no event. With `--workers 32` none is shared. `--help` says that helpers are added "until each takes this many events in a window, or fewer". Should a shared helper count in full for both districts?
2. **A hand-back has no limit, and isn't in `peak` or `over`.** In that run each home is handed about 65,000 riders at once, which is 130 times its capacity. Only `merged` shows it. Should it count as load?
3. **A timeout that's too short sends much of a rush back to its home.** `run evening --timeout 1ms` recruits every worker, yet the home peaks at 449, against 200 with no timeout. README.md only warns of the recruiting. Should a timeout below a round trip get a warning?
4. **A longer outage can show a lower peak.** On `evening`, w2 peaks at 3,165 with `--outage w2@45+20`, but at 1,112 with `--outage w2@45+200`, though its backlog is larger. Old messages are retried less often. Should a worker that comes back get its backlog at once?

The two settled gaps that were tried, a rush while its lead is down and one hidden among 200 districts, behave as NOTES.md says.

## 2027-01-08, at 607db04

**One bug was found, and it's in speed alone.** No answer was wrong.

### Bug: with many routers, districts and counters, a silent worker makes a run take minutes
This is 50 seconds of events over 50,000 quiet districts. NOTES.md advises more counters when there are many districts.

    awk 'BEGIN { for (i = 0; i < 500000; i++) print int(i / 10) / 1000, "request", "d" (i % 50000), i }' > cells
    tmp/main run cells --routers 300 --workers 100 --window 10s --high 1000 --low 300 \
      --counters 1000 --outage w2@0+50 --timeout 500ms

- **Right:** about 20 s, which is what it takes with only `--outage` (15 and 22 s) or only `--timeout` (21 s). No district has a rush, so the timeout has nothing to change, and it isn't one of the slow cases in README.md.
- **Seen:** 118 and 133 s. The output is byte for byte that of the run without `--timeout`, even in the count of packets.
- It's milder with 100 routers (13 s against 6 s) or 1,000 (90 s against 27 s). With the default counters it takes 5 s. A million events over 20,000 districts, with 100 routers, 1,000 counters and the default window, took 72 s against 19 s.

### What else was tried
- About 8,000 random clusters, each run several ways. The output didn't change when the input was sorted, when all times were moved on by whole windows, or with an `--until` past the end. Every count was exact, and the districts added up to their homes' rows.
- In the 3,000 or so of those without loss or outages, helpers came and went in the numbers and at the milliseconds worked out from the input alone.
- About 40 timed runs that combine large options: many routers with `--capacity`, `--timeout` or `--until`, windows far shorter than the delay, and a home that's down for an hour. Apart from the bug, the slowest took 36 s and the largest used 1.4 GB.
- Sharing among up to 1,000 routers, an hour's outage of each router, and README.md's examples of `--capacity` and `--timeout`.
- Odd forms of options and times (`1e3`, `1.0009s`, huge exponents), and names with control characters, `#` or combining accents.

### More gaps for the owner to decide
Counts stay exact in both. `evening` is the output of `sample`.

5. **A district isn't folded until one of its helpers has joined.** `run evening --helpers 1 --outage w0@34+600` withdraws w0 at 654 s, though the rush was over and every router was up. If w0 goes down two seconds later, that's at 101 s. NOTES.md names only a router's outage as holding up a fold. Should a helper's outage do so too?
6. **Loss makes healthy workers silent, even at the timeout that README.md advises.** `run evening --routers 20 --workers 30 --timeout 500ms` has ten times the delay, and no outage. It recruits 3 helpers with `--loss 0`, 9 with `--loss 40`, 22 with `--loss 50` and all 29 with `--loss 70`. Should the advice allow for loss and the number of routers?
