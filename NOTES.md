# Notes

## Open questions about the spec
None.

## Rules that must always hold
These hold even if a worker was wrongly taken for silent, or news of an added helper comes late.

1. Once messages settle, a district's count is its requests that haven't been canceled or picked up, whether or not it's spread.
2. A cancellation or a pickup that arrives first still closes its request, and nothing brings a closed request back, even one that only a withdrawn helper saw closed.
3. A request's later events reach the worker that holds it. No request changes its holder because a worker was added or went silent.
4. Helpers are withdrawn only after traffic stays below the lower threshold for the chosen time, counting from after the latest window that recruited any.
5. A helper is recruited only for a window whose real traffic reached the upper threshold, and never beyond what `--helpers`, that traffic or its workers' real events call for, once workers reported silent are left out.
6. No lost, repeated or late message, and no restart, loses an event or counts one twice.
7. When the rush and the faults are over, every district is back on its home worker.
8. A helper hands back every request that's waiting with it for that rush when it hears of its withdrawal, whatever the capacity, and no other. With nobody waiting, it sends nothing.
9. Each request that's handed back counts once in its home's `merged`, however often the network repeats the message, and never in `events`, `peak` or `over`. A later pickup or cancellation doesn't lower `merged`, even one that reaches the home before the hand-back.
10. A helper's outage never delays the decision to withdraw it.

## Other rules

### Requests and events
- A request is named by its district and its id together. An id is never used again in its district: a second request with it is a repeat.
- Events are played in order of time, and in the file's order if their times are equal.
- A cancellation or a pickup with no request adds nothing to a count, but its district is listed.
- Closed requests, and who held them, are remembered for the whole run, so memory grows with the number of requests.

### A rush's start and end
- Only a district's own traffic begins or ends its rush. Traffic equal to `--low` isn't quiet, and `--low` can't be above `--high`.
- A rush may be missed, so that no district gets helpers without one. With more active districts than `--counters`, a summary counts too few: by default, 166 events a second go unnoticed among 834 from 200 other districts.
- A lead doesn't act on a report that's too late (0.6 s by default). That deadline is five times the tries a message needs on average, and as much again for each hundredfold that a cooldown's reports go beyond 100.
- When a lead recruits a rush's first helpers, it sends one message to each router, itself included. Adding helpers sends none.
- A router counts a spread district exactly in each window that begins after it hears of the rush, whether or not a helper has joined. Only windows that every router counted in that way are part of a cooldown, which is rounded up to whole windows.
- A withdrawal may cross with a new rush, since a lead only hears of traffic after a delay. The helpers are then recruited again. A lead won't withdraw them if a later report already shows traffic at the lower threshold.
- A helper that comes back after its withdrawal doesn't revive its rush. A later rush may recruit it again.

### A rush's size
- In each window whose reports reach `--high`, a district needs its home plus `--helpers` workers, or more if `--capacity` calls for them. `--helpers 0` turns spreading off, whatever the capacity.
- The workers' events that size a rush are those steered in that window to its home, and to the helpers that it recruited for earlier windows, silent or not. They come from the reports that the lead gets anyway, even those about its other districts. So they leave out a router that had nothing to report to that lead, a router's backlog from earlier windows, and events that a withdrawn helper passes on.
- The lead recruits the shortfall as each report comes, so one window can recruit several times. Of the workers that aren't serving the district or reported silent, it takes those that were steered the fewest events, and all of them if there are too few.
- A report that meets its deadline can still add helpers after a newer window was acted on, if its window is after the district's last withdrawal. So a rush's size doesn't depend on which window's reports came first.
- No helper is released when traffic dips or a silent worker comes back. All are withdrawn together, and the next rush is sized afresh.

### Steering
- New requests take turns among the home and the helpers that have joined. A helper that's down when it's recruited gets none until it's back.
- With `--capacity`, they only take turns among those that the router has sent the fewest events in this window, over all districts. A backlog that it sends is part of that count.

### Silence, with `--timeout`
- A router's wait for a worker begins with any message that the worker has to confirm, including a lead's order. Any packet from the worker ends its silence, even a repeat, and the wait begins again if it still has messages to confirm.
- Silence costs no packets. It travels in the reports that a router sends anyway, so a lead doesn't hear of it from a router that has nothing to report on that lead's districts.
- A home or a helper doesn't count toward a rush's size if any report that the lead holds on that window found it silent at the window's end, even a report about its other districts.

### Outages and restarts
- A node saves each step whole, before it sends anything, and misses whatever reaches it while it's down. No disk is lost, and every node comes back.
- A router's restart loses its measurements, and the reports that it held as a lead. So any cooldown, its count of events sent and its waits all begin again, and a silent worker that's still down gets new requests for one more `--timeout`.
- The dispatch feed loses nothing. It keeps a router's events while that's down, and they don't count as traffic in a later window.
- No router stands in for another. A district isn't spread, given more helpers or folded while its lead is down, or folded while any router is. Counts stay exact, but the home may take a whole rush.
- Outages of one node that overlap end in one restart. If one starts just as another ends, they overlap only if the later one is listed first.

### What's printed
- Each recruitment after a rush's first has an `added` row, with just its own helpers. The `withdrew` row, and the district's row under `--until`, have all of them in number order.
- A worker's load counts events when it takes them, so its peak includes the backlog after an outage. Old messages are retried less often, so a backlog may arrive over several windows, and a longer outage can show a lower peak.
- An event that a withdrawn helper passes on counts in both workers' loads, and not in `merged`.
- If a request that a withdrawn helper had closed comes late or comes again, it counts in the home's load.
- `--until` leaves out later events, and runs on until messages settle. Only windows that were played to their end can recruit or withdraw helpers, though a lead may hear of them after that time.

### Limits
- There can be up to 1,000 routers and 1,000 workers, and 65,535 random outages. Loss is at most 99%, and a capacity is at least 1.
- A window, a delay, a cooldown, a timeout and `--downtime` are whole milliseconds, from 1 ms to 24 hours. No timeout is refused for being too short for the network.
