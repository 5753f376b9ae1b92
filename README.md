# hotspot

Simulates dispatch counters that keep an exact count of each district's waiting riders. When one district gets busy, routers spread it over helper workers, and fold it back once the rush is over. The network loses, repeats and delays packets, and nodes restart.

## Running it

    stet build -o tmp/hotspot
    tmp/hotspot sample > tmp/evening    # made-up events, in which a stadium empties
    tmp/hotspot run tmp/evening

That prints, with most districts left out here:

       time  district  helpers
     35.046  stadium   recruited w0 w2 w4
    101.048  stadium   withdrew w0 w2 w4

    district   waiting  workers
    airport         40  w3
    stadium        222  w5

    worker  waiting  events  peak  merged
    w0            0    4848   177       0
    w1           62    1378    16       0
    w2           55    6237   180       0
    w3          140    2740    28       0
    w4           35    5527   183       0
    w5          275    7344   200     171

    packets: 65469 sent, 3325 lost, 3143 repeated
    restarts: 0

A worker's `peak` is the most events that it took in one window, and `merged` is the waiting riders that withdrawn helpers handed back to it, over all its rushes. A later pickup or cancellation doesn't lower that.

    tmp/hotspot run tmp/evening --helpers 0     # no spreading: w5 peaks at 696
    tmp/hotspot run tmp/evening --until 55s     # the middle of the rush
    tmp/hotspot run tmp/evening --high 300 --low 50 --cooldown 30s
    tmp/hotspot run tmp/evening --loss 40 --restarts 20 --outage w5@50+10
    tmp/hotspot run --help

Your own events come from a file or standard input, as lines of `SECONDS KIND DISTRICT ID`. Blank lines, and those that start with `#`, are skipped.

    1.5 request stadium ann
    2 cancel stadium bo
    2.25 request stadium bo
    9 pickup stadium ann

It exits with 1 for a bad line, 2 for a bad option or an unreadable file, 3 if output was lost, and 141 if its reader went away.

### A rush that grows, or loses a worker

By default a rush keeps its first helpers, however it grows and whoever goes down. Two options change that, alone or together.

**`--capacity N`** is the events that one worker should take in a window, at least 1. A district then needs its traffic divided by N, rounded up, if that's more workers than its home plus `--helpers`. Each router gives a new request to whichever of them it has sent the fewest events in this window.

    tmp/hotspot sample --fans 60000 > tmp/final
    tmp/hotspot run tmp/final --workers 16 --capacity 500

The highest peak falls from 1060 to 544. With most rows left out, that prints:

       time  district  helpers
     32.037  stadium   recruited w2 w14 w15
     42.045  stadium   added w5
     44.030  stadium   added w6
     47.043  stadium   added w9
     48.046  stadium   added w10
     51.046  stadium   added w11
    106.042  stadium   withdrew w2 w5 w6 w9 w10 w11 w14 w15

    worker  waiting  events  peak  merged  over
    w2            0   15857   544       0     5
    w11           0    8823   441       0     0
    w13        1297   17145   536    1094     5

An `added` row names just the new helpers, and all are withdrawn together. `over` is the number of windows in which a worker took more than N events. Nothing is refused for that.

**`--timeout TIME`**, from 1ms to 24h, is how long a router waits for a worker to confirm a message. If it hears nothing from the worker for that long, the worker is *silent* until it's heard from. New requests go to the district's other workers, or to its home if all are silent, and the lead recruits another in its place if the rush goes on.

    tmp/hotspot run tmp/evening --outage w2@45+20                   # w2 comes back to 3165 events
    tmp/hotspot run tmp/evening --outage w2@45+20 --timeout 500ms   # adds w1, and w2 peaks at 673

The rest of that peak is mostly the later events of requests that w2 already held, which wait for it. Choose a timeout of several times `--delay`. A shorter one takes healthy workers for silent, and may recruit every worker, though counts stay exact.

## How the nodes work

A hash gives each district a *home* worker and a *lead* router, and each request a router.

1. **Spot.** Each router counts a window's events in a Misra-Gries summary, and reports each district to its lead (summary, meter).
2. **Recruit.** When a district's reports add up to `--high`, its lead recruits the least loaded workers, and later more if the options call for them. Each tells the routers that it has joined (traffic, policy, lead).
3. **Steer.** New requests are shared among the helpers and the home, leaving out any that are silent. A request's later events follow its first (routes, router).
4. **Fold.** A summary can count too few, so routers count a spread district exactly. Once their total has stayed under `--low` for `--cooldown`, the lead withdraws the helpers. Each hands the home just the requests that are still waiting with it, if there are any, and passes on any stragglers (worker, book).
5. **Keep closed requests closed.** The home isn't told which requests a helper closed. So a request is marked *stale* if its router gave that id to a helper whose term is over, or if it reaches a withdrawn helper that had closed it. The home counts it in its load, and adds no rider (routes, worker).

Every message is sent again until it's confirmed, and repeats are dropped (mail). A router notices silence from those same confirmations, and tells the leads in its reports (waits). Those names are modules in src/. node.stet puts them together, and simulation.stet supplies the clock, the network and the restarts.

## What's proved, and what's tested

Each proof is about one node, for any input that it's given. What the cluster does as a whole is only tested.

### Proved

**Counts**
- A book's count is the number of its waiting requests. A cancellation or a pickup closes a request even if it comes first, and nothing opens it again. A merge loses no request, and makes none up.
- A router sends each event to the holder that its routes name. A request keeps its holder, across restarts too, until its helper's term ends, and then it belongs to the home. Only a helper that has joined is given new requests.
- A worker records each event that it's given, or passes it to the district's home if its help was withdrawn. A stale request is only counted in the load. A worker's count for a district is the sum of its home and helper books for it.
- A withdrawn helper hands the home every request that's waiting with it for that rush, and no other. It sends nothing if there are none. The home merges what it's handed.
- A withdrawn helper keeps no waiting request, and remembers just those that it had closed. It passes a late request on as stale exactly if it's one of those. A router marks a request as stale exactly if its id had moved home from a helper, even before a restart.
- In every step, a node keeps each request and each closing that it's told of, in a book or in a letter, until that letter's receipt comes. That leaves out stale requests, and a withdrawn helper's closed requests count as a book. It makes none up. It takes each letter once, and only confirms letters that it has taken. A repeat or a restart leaves a worker as it was.

These stop short of the cluster's total. That letters get through, that a waiting request ends up in just one book, that the stale marks together keep every closed request out of the count, and adding up the workers are only tested.

**Helpers**
- In each report, a watched count is exactly the district's events in that window that the router was given, before or after any restart. An estimate is never too high. A window that `--until` cuts short or leaves out is never reported. Each window that a router starts with helpers in a district is watched, unless the router restarts in it.
- A router sends a recruitment only if the reports that it holds reach the upper threshold for the district that it names. It sends a withdrawal only if it has every router's watched count of the district that it names, for every window of the cooldown, and each window's total is under the lower threshold.
- If each of those reports is true of its own router's events, then both rules hold of the real traffic (src/thresholds.stet).
- When a lead reviews a district, it does start or end a rush if the reports call for it, and addresses every helper, and for a withdrawal every router. It holds back only if it has already decided on that window or a later one, there's no helper to be had, or a later report shows that the quiet is over.
- A router lists a helper as available from when that says it has joined, until the router hears of its withdrawal or of a later term.
- A lead is only sent the counts of its own districts.
- A router's summary keeps to the chosen number of counters, k, never counts too many, and misses at most one in k + 1 of the events that it's given.

That reports carry the summary's estimates, are sent on time, arrive unchanged and lead to a review is only tested. So is that the lead's orders get through, which helpers are chosen, and that they're given any requests. So the proofs alone don't show that a rush is spread.

**Size and silence**
- A review recruits just the district's shortfall for the reported traffic, or every free worker if there are too few. It takes none that's serving the district or reported silent. It holds back only for a window that's out of date, or in mid-rush with neither `--capacity` nor `--timeout`.
- If each report is true of its router's events, a review never recruits beyond what the real traffic needs, once workers reported silent are left out.
- A rush keeps all its helpers until they're withdrawn together, and that's for a later window than any that recruited them.
- With a timeout, a router waits for just the workers that have messages to confirm. A further message doesn't begin a wait again, and any packet from the worker does, as does restarting the mailbox.
- A report names just the workers that the router's waits show silent at its window's end. A new request goes to a silent worker only if that's the home and every helper is silent too.
- Given each worker's load, a district's routes choose one with the least.

It's only tested that a wait of `--timeout` makes a worker silent, that a node hands its waits and restarts on, and that the loads are the events sent in this window. So is which windows are out of date (those up to the district's last withdrawal), that ties take turns, and that no worker is chosen twice.

**Loads**
- A worker's `events` counts each event that it takes once, `peak` is the most of those in one window, and `merged` adds up the requests in the hand-backs that it takes. A repeated letter adds nothing. `over` counts just the windows in which it took more than its capacity. Passing on `--capacity`, and printing them, are only tested.

### Checked at run time

The proofs about reports and loads rely on two things from the simulation, and the program stops if either is false: a router's or a worker's clock never goes back to an earlier window, and no event reaches a router before its window begins or after that window was reported. Overflow and indexes are checked too, where they aren't proved.

### Tested

On generated clusters, events, faults and restarts, with and without a capacity and a timeout, which may be far too short:
- Whenever messages have settled, every count is exact, even while a district is spread. No request is in two books, apart from the closed ones that withdrawn helpers remember.
- Each hand-back has just the requests that were waiting with its helper when the withdrawal arrived, and none is empty.
- No router or worker starts using a helper before the input has a rush, or stops before it has a cooldown. They use only the helpers in the timeline, and the timeline's own rushes and cooldowns are in the input.
- With neither option, a rush that outlasts the outages gets all its helpers, on every router. Without faults too, every router starts and stops at the very millisecond that a plain model gives.
- No helper is recruited beyond what the input's traffic needs, once workers reported silent are left out. Without faults or a timeout, a rush grows to each window's need as soon as it's reported.
- A timeout that has nothing to work around changes nothing that's printed, not even the count of packets.
- The routers deliver each event of the input once, and the printed `events`, `peak`, `merged` and `over` match where and when the events arrived. Without faults or helpers, they're worked out from the input alone.
- With neither option, the timeline that `--until` prints matches the full run's up to that time, and its rushes and cooldowns are in the input.
- Messages do settle, and every district ends up back home.

One router's silences, steering and reports are checked against a plain model, on generated packets and restarts. For generated options of any size, a test works out that a cooldown's reports usually all come in time to be used.

Even sharing, the choice of helpers and the options are tested on fixed inputs. test/stadium.sh checks the built program's counts, and its loads without helpers, against awk on half a million events, and runs the examples of `--capacity` and `--timeout` above. test/folding.sh checks that a large, lossy cluster folds its district back, and that long cooldowns run quickly.

## Speed

A million events take about three seconds. Heavy loss is slow, since at `--loss 99` a message and its receipt need 10,000 tries. Every window is simulated while a district is spread, and it stays spread while any router is down, so a very long outage is slow too. A day without its lead takes about a minute.
