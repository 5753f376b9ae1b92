# Reviews

## 2027-01-08, at 319ae4d

**No bug was found.**

### What was tried
- About 94,000 random runs of the built program, judged from the input alone. They mixed repeated and reordered events, events at windows' edges, frequent folds, up to 70% loss, restarts, times near 10^12 s, `--until`, `--capacity` and `--timeout`. Every count was exact, each rush and cooldown was in the input, no helper was chosen twice, and every full run ended with its districts at home.
- The ticket's cases and most of README.md's examples. Playing every request of the sample again, after the fold, changed neither the stadium's count nor `merged`.
- Odd times and names, CR LF, a byte-order mark, a full disk, and input that was empty, doubled, cut short, linked, a folder or the program's own output.
- 26 large or extreme runs, with up to a million events, 1,000 routers and workers, 20,000 rushes or 65,535 outages. The slowest took 15 s, and none used over 900 MB.

### Gaps for the owner to decide
Each follows the rules in NOTES.md, and counts stay exact. `evening` is the output of `sample`, and `two` is two rushes of 4,000 requests a second:

    awk 'BEGIN { for (i = 0; i < 80000; i++) { t = int(i / 4) / 1000
      print t, "request stadium", i; print t, "request arena", i } }' > two

1. **Rushes that begin together can share helpers, and stay over capacity while workers are idle.** In `run two --workers 30 --capacity 500`, both recruit w12 and w13. Fourteen workers are over capacity for at least 19 of the 20 seconds, with the helpers peaking near 580, and 16 get no event. With `--workers 32` none is shared. `--help` says that helpers are added "until each takes this many events in a window, or fewer". Should a shared helper count in full for both districts?
2. **A hand-back has no limit, and isn't in `peak` or `over`.** In that run each home is handed about 65,000 riders at once, which is 130 times its capacity. Only `merged` shows it. Should it count as load?
3. **A timeout that's too short sends much of a rush back to its home.** `run evening --timeout 1ms` recruits every worker, yet the home peaks at 449, against 200 with no timeout. README.md only warns of the recruiting. Should a timeout below a round trip get a warning?
4. **A longer outage can show a lower peak.** On `evening`, w2 peaks at 3,165 with `--outage w2@45+20`, but at 1,112 with `--outage w2@45+200`, though its backlog is larger. Old messages are retried less often. Should a worker that comes back get its backlog at once?

The two settled gaps that were tried, a rush while its lead is down and one hidden among 200 districts, behave as NOTES.md says.
