# Notes

## Open questions about the spec
None.

## Rules that must always hold
1. Once messages settle, a district's count is its requests that haven't been canceled or picked up, whether or not it's spread.
2. A cancellation that arrives first still cancels its request, and nothing brings a closed request back.
3. A request's later events reach the worker that holds it.
4. Helpers are withdrawn only after traffic stays below the lower threshold for the chosen time, counting from after the latest window that recruited any.
5. A helper is recruited only for a window whose real traffic reached the upper threshold, and never beyond what `--helpers`, that traffic or its workers' real events call for, once workers reported silent are left out.
6. No lost, repeated or late message, and no restart, loses an event or counts one twice.
7. When the rush and the faults are over, every district is back on its home worker.
8. Rules 1 to 7 hold even if a worker was wrongly taken for silent, or news of an added helper comes late.
9. Without `--capacity` and `--timeout`, nothing that they add has any effect on what a run prints.
10. A hand-back has every request that's waiting with that helper for that rush, and no other.
11. `merged` counts each request that's handed back once, however often the network repeats the message.
12. A helper's outage never delays the decision to withdraw it.

## Other rules

### Settled by the owner
- A request is named by its district and its id together, so a cancellation or a pickup has to name its request's district. An id is never used again in its district: a second request with it is a repeat.
- Traffic is a district's events of all three kinds, counted in fixed windows of time. Both thresholds are events in one window.
- A node saves each step whole, before it sends anything. A restart loses its measurements of traffic, and whatever reaches it while it's down. No disk is lost, and every node comes back.
- A withdrawal may cross with a new rush, since a lead only hears of traffic after a delay. The helpers are then recruited again. A lead won't withdraw them if a later report already shows traffic at the lower threshold.
- A lead doesn't act on a report that's too late (0.6 s by default). That deadline is five times the tries a message needs on average, and as much again for each hundredfold that a cooldown's reports go beyond 100.
- No router stands in for another. A district isn't spread, given more helpers or folded while its lead is down, or folded while any router is. Counts stay exact, but the home may take a whole rush.
- A rush may be missed, so that no district gets helpers without one. With more active districts than `--counters`, a summary counts too few: by default, 166 events a second go unnoticed among 834 from 200 other districts. More counters find them.
- A router's restart ends a silence, so a worker that's still down gets new requests for one more `--timeout`.
- A report that meets its deadline can still add helpers after a newer window was acted on, if its window is after the district's last withdrawal. So a rush's size doesn't depend on which window's reports came first.
- A hand-back has no limit, whatever the capacity. It counts only in `merged`, and not in `events`, `peak` or `over`.
- After a long outage, a worker's backlog may arrive over several windows, since old messages are retried less often. So a longer outage can show a lower peak.

### A rush's start and end
- When a lead recruits a rush's first helpers, it sends one message to each router, itself included. Adding helpers sends none.
- A router reports on a spread district for each window that begins after it hears of the rush, whether or not a helper has joined.
- A helper that comes back after its withdrawal doesn't revive its rush. A later rush begins afresh, and may recruit it again.

### Handing back
- A helper hands back the requests that are waiting with it when it hears of its withdrawal. With nobody waiting, it sends nothing.
- `merged` adds up over all of a home's rushes. A later pickup or cancellation doesn't lower it, even one that reaches the home before the hand-back.
- Rule 2 holds although the home never hears of the requests that a helper closed. If such a request comes late or comes again, it counts in the home's load, and adds no rider.
- An event that a withdrawn helper passes on isn't handed back, so it doesn't count in `merged`.

### Silence, with `--timeout`
- A worker is silent to a router once that router has waited the timeout for it to confirm a message, hearing nothing from it meanwhile. A lead's orders count as messages.
- Any packet from the worker ends its silence, even a repeat. If it still has messages to confirm, the wait begins again, as all of a router's waits do at its restart.
- No timeout is refused for being too short for the network.
- Silence costs no packets. It travels in the reports that a router sends anyway, so a lead doesn't hear of it from a router that has nothing to report on that lead's districts.

### Size
- In each window whose reports reach `--high`, a district needs its home plus `--helpers` workers, or more if `--capacity` calls for them. `--helpers 0` turns spreading off, whatever the capacity.
- A capacity calls for the larger of two reported numbers, divided by it and rounded up. One is the district's own traffic. The other is all districts' events that were steered in that window to its home, and to the helpers that this rush recruited for earlier windows, silent or not.
- That second number comes from the reports that the lead gets anyway, even those about its other districts. It leaves out a router that had nothing to report to that lead, a router's backlog from earlier windows, and events that a withdrawn helper passes on.
- Only a district's own traffic makes it a rush or folds it. Districts may share helpers.
- A home or a helper doesn't count if any report that the lead holds on that window found it silent at the window's end, even a report about its other districts.
- The lead recruits the shortfall as each report comes, so one window can recruit several times. It takes the least loaded workers that aren't serving the district or reported silent, and all of them if there are too few.
- No helper is released when traffic dips or a silent worker comes back. All are withdrawn together, and the next rush is sized afresh.
- Each recruitment after a rush's first has an `added` row, with just its own helpers. The `withdrew` row, and the district's row under `--until`, have all of them in number order.

### Steering
- New requests take turns among the home and the joined helpers that aren't silent, and go to the home if all are. A helper that's down when it's recruited gets none until it's back.
- With `--capacity`, a new request goes to whichever of those the router has sent the fewest events in this window, over all districts, and ties take turns. A restart begins that count again, and the backlog that's then sent is part of it.
- No request changes its holder because a worker was added or went silent, so its later events wait for a worker that's down.
- Nothing is refused for being over capacity. The `over` column counts the windows in which a worker took more than `--capacity` events.

### The rest
- Events are played in order of time, and in the file's order if their times are equal.
- A pickup that comes before its request closes it, as a cancellation does. Either one alone adds nothing to a count, but its district is listed.
- Closed requests, and who held them, are remembered for the whole run, so memory grows with the number of requests.
- Traffic equal to `--high` is a rush. Traffic equal to `--low` isn't quiet. `--low` can't be above `--high`.
- The cooldown is rounded up to whole windows. Only windows that every router watched from start to end count, so a router's restart begins it again.
- The dispatch feed loses nothing. It keeps a router's events while that's down, and they don't count as traffic in a later window.
- An event that a withdrawn helper passes on counts in both workers' loads.
- A worker's load counts events when it takes them, so its peak includes the backlog after an outage.
- Outages of one node that overlap end in one restart. If one starts just as another ends, they overlap only if the later one is listed first.
- `--until` leaves out later events, and runs on until messages settle. Only windows that were played to their end can recruit or withdraw helpers, though a lead may hear of them after that time.
- There can be up to 1,000 routers and 1,000 workers, and 65,535 random outages. A window, a delay, a cooldown, a timeout and `--downtime` are whole milliseconds, up to 24 hours. Loss is at most 99%.
