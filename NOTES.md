# Notes

## Open questions about the spec
- **What names a request?** Here it's the district and the id together, so a cancellation or a pickup has to name its request's district. An id is never used again in its district: a second request with it is a repeat.
- **What is traffic?** Here it's a district's events of all three kinds, counted in fixed windows of time. Both thresholds are events in one window.
- **What survives a restart?** Here a node saves each step whole, before it sends anything. A restart loses its measurements of traffic, and whatever reaches it while it's down. No disk is lost, and every node comes back.
- **How recent must the quiet be?** A lead only hears of traffic after a delay, so helpers may be withdrawn just as a new rush begins, and then be recruited again. It won't withdraw them if a later report already shows traffic at the lower threshold, or act on a report that's too late (0.6 s by default). That deadline is five times the tries a message needs on average, and as much again for each hundredfold that a cooldown's reports go beyond 100.
- **Should another node stand in for one that's down?** Here none does. A district isn't spread or folded while its lead is down, or folded while any router is, and a helper that's down isn't replaced. Counts stay exact, but the home may take a whole rush.
- **May a rush be missed?** Here it may, so that no district gets helpers without one. With more active districts than `--counters`, a summary counts too few: by default, 166 events a second go unnoticed among 834 from 200 other districts. More counters find them.

## Rules that must always hold
1. Once messages settle, a district's count is its requests that haven't been canceled or picked up, whether or not it's spread.
2. A cancellation that arrives first still cancels its request, and nothing brings a closed request back.
3. A request's later events reach the worker that holds it.
4. Helpers are withdrawn only after traffic stays below the lower threshold for the chosen time.
5. A district gets helpers only if its traffic really reached the upper threshold.
6. No lost, repeated or late message, and no restart, loses an event or counts one twice.
7. When the rush and the faults are over, every district is back on its home worker.

## Other rules
- Events are played in order of time, and in the file's order if their times are equal.
- A pickup that comes before its request closes it, as a cancellation does. Either one alone adds nothing to a count, but its district is listed.
- Closed requests, and who held them, are remembered for the whole run, so memory grows with the number of requests.
- Traffic equal to `--high` is a rush. Traffic equal to `--low` isn't quiet. `--low` can't be above `--high`.
- The cooldown is rounded up to whole windows. Only windows that every router watched from start to end count, so a router's restart begins it again.
- A rush keeps the helpers that were first chosen for it: `--helpers` of them, or all the other workers if there are fewer. One that's down when it's recruited gets no requests until it's back.
- The dispatch feed loses nothing. It keeps a router's events while that's down, and they don't count as traffic in a later window.
- An event that a withdrawn helper passes on counts in both workers' loads.
- A worker's load counts events when it takes them, so its peak includes the backlog after an outage.
- Outages of one node that overlap end in one restart. If one starts just as another ends, they overlap only if the later one is listed first.
- `--until` leaves out later events, and runs on until messages settle. Only windows that were played to their end can recruit or withdraw helpers, though a lead may hear of them after that time.
- There can be up to 1,000 routers and 1,000 workers, and 65,535 random outages. A window, a delay, a cooldown and `--downtime` are whole milliseconds, up to 24 hours. Loss is at most 99%.
