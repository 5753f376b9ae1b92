# hotspot

Simulates dispatch counters that keep an exact count of each district's waiting riders. When one district gets busy, routers spread it over helper workers, and fold it back once the rush is over. The network loses, repeats and delays packets, and nodes restart.

## Running it

    stet build -o tmp/hotspot
    tmp/hotspot sample > tmp/evening    # made-up events, in which a stadium empties
    tmp/hotspot run tmp/evening

That prints, with most districts left out here:

       time  district  helpers
     35.046  stadium   recruited w0 w2 w4
    101.038  stadium   withdrew w0 w2 w4

    district   waiting  workers
    airport         40  w3
    stadium        222  w5

    worker  waiting  events  peak  merged
    w0            0    4843   178       0
    w1           62    1378    17       0
    w2           55    6232   180       0
    w3          140    2740    27       0
    w4           35    5532   181       0
    w5          275    7348   198     169

    packets: 65429 sent, 3323 lost, 3139 repeated
    restarts: 0

A worker's `peak` is the most events that it took in one window, and `merged` is the waiting riders that withdrawn helpers handed back to it, over all its rushes. A later pickup or cancellation doesn't lower that.

    tmp/hotspot run tmp/evening --helpers 0     # no spreading: w5 peaks at 696
    tmp/hotspot run tmp/evening --until 55s     # the middle of the rush
    tmp/hotspot run tmp/evening --high 300 --low 50 --cooldown 30s
    tmp/hotspot run tmp/evening --loss 40 --restarts 20 --outage w5@50+10
    tmp/hotspot run --help

Your own events come from a file or standard input, as lines of `SECONDS KIND DISTRICT ID`. Blank lines, and those that start with `#`, are skipped.

    1.5 request stadium ann
    2 cancel stadium bo
    2.25 request stadium bo
    9 pickup stadium ann

It exits with 1 for a bad line, 2 for a bad option or an unreadable file, 3 if output was lost, and 141 if its reader went away.

### A rush that grows, or loses a worker

By default a rush keeps its first helpers, however it grows and whoever goes down. Two options change that, alone or together.

**`--capacity N`** is the events that one worker should take in a window, at least 1. A rush is then sized by its own traffic or, if that's larger, by all the events that its home and earlier helpers were sent, from any district. It needs that number divided by N, rounded up, if that's more workers than its home plus `--helpers`. So rushes that share a helper get more until there's room. Each router gives a new request to whichever of the district's workers it has sent the fewest events in this window.

    tmp/hotspot sample --fans 60000 > tmp/final
    tmp/hotspot run tmp/final --workers 16 --capacity 500

The highest peak falls from 1052 to 545. With most rows left out, that prints:

       time  district  helpers
     32.037  stadium   recruited w2 w14 w15
     42.029  stadium   added w5
     44.048  stadium   added w6
     47.048  stadium   added w9
     48.045  stadium   added w10
     51.036  stadium   added w11
    106.025  stadium   withdrew w2 w5 w6 w9 w10 w11 w14 w15

    worker  waiting  events  peak  merged  over
    w2            0   15853   542       0     5
    w11           0    8680   437       0     0
    w13        1297   17123   542    1082     5

An `added` row names just the new helpers, and all are withdrawn together. `over` is the number of windows in which a worker took more than N events. Nothing is refused for that. N is an aim, and a worker can still go over it:
- In a rush's first window and while it grows, since helpers come after the window that needed them. Rushes that choose the same helpers can take a few windows more.
- When many of the requests that it holds are picked up or canceled at once, since those events can't go elsewhere.
- When there are too few workers, or others are silent. Without `--timeout`, a helper that's down isn't replaced.
- When its districts get no helpers, because none of them reaches `--high` in the reports, their lead is down, or `--helpers` is 0.
- When a backlog arrives after an outage, or the network delays events into the next window.
- When the load only just fits, since each router only evens out its own events, and reports can be short or late.

**`--timeout TIME`**, from 1ms to 24h, is how long a router waits for a worker to confirm a message. If it hears nothing from the worker for that long, the worker is *silent* until it's heard from. New requests go to the district's other workers, or to its home if all are silent, and the lead recruits another in its place if the rush goes on.

    tmp/hotspot run tmp/evening --outage w2@45+20                   # w2 comes back to 3155 events
    tmp/hotspot run tmp/evening --outage w2@45+20 --timeout 500ms   # adds w1, and w2 peaks at 680

The rest of that peak is mostly the later events of requests that w2 already held, which wait for it.

### Choosing a timeout

Choose at least **30 × `--delay` ÷ (1 − loss)²**, with the loss as a fraction. A message and its receipt both have to get through, and one unlucky router among many is enough to have a worker replaced. At the default delay of 50ms, that's about:

| `--loss` | `--timeout` |
|-|-|
| 5 (the default) | 1.7s |
| 20 | 2.4s |
| 50 | 6s |
| 70 | 17s |

That's a rule of thumb, and no guarantee. It recruited no extra helper in 1,750 runs of the sample, with up to `--loss 70` and 100 routers. More loss, more routers or a much longer rush may need more. It has a price too, since a worker that really is down gets new requests for that long: with `--loss 70 --timeout 17s`, the outage above is nearly over before w2 is replaced.

Too short a timeout takes healthy workers for silent. It may recruit every worker, and it sends the rush back to its home whenever they all seem silent. With `run tmp/evening --timeout 1ms`, the home peaks at 445, not 198. Counts stay exact.

## How the nodes work

A hash gives each district a *home* worker and a *lead* router, and each request a router.

1. **Spot.** Each router counts a window's events in a Misra-Gries summary, and reports each district to its lead (summary, meter).
2. **Recruit.** When a district's reports add up to `--high`, its lead recruits the least loaded workers, and later more if the options call for them. The lead tells every router that the rush has begun, and each helper tells them when it has joined (traffic, policy, lead).
3. **Steer.** New requests are shared among the helpers and the home, leaving out any that are silent. A request's later events follow its first (routes, router).
4. **Fold.** A summary can count too few, so routers count a spread district exactly. Once their total has stayed under `--low` for `--cooldown`, the lead withdraws the helpers, even if none ever joined. Each hands the home just the requests that are still waiting with it, if there are any, and passes on any stragglers (worker, book).
5. **Keep closed requests closed.** The home isn't told which requests a helper closed. So a request is marked *stale* if its router gave that id to a helper whose term is over, or if it reaches a withdrawn helper that had closed it. The home counts it in its load, and adds no rider (routes, worker).

Every message is sent again until it's confirmed, and repeats are dropped (mail). A router notices silence from those same confirmations, and tells the leads in its reports (waits). Those names are modules in src/. node.stet puts them together, and simulation.stet supplies the clock, the network and the restarts.

## What's proved, and what's tested

Each proof is about one node, for any input that it's given. What the cluster does as a whole is only tested. So are these, which several of the rules below rely on:
- Events and options are read correctly and reach the nodes, and the results are printed correctly.
- All of a request's events go to the same router.
- A node hands each new message to its router or worker just once, and sends on all that they answer.
- Messages get through, unchanged.

### Proved

A *book* is a worker's record of one district's requests. A request is *closed* once it's canceled or picked up. A *watched* count is a router's exact count of a spread district, and an *estimate* comes from its summary.

**Counts**
- A worker's count for a district is the number of waiting requests in its books for it.
- A cancellation or a pickup closes a request even if it comes first, and nothing opens it again in that book.
- A router sends each event to the worker that holds its request. That holder doesn't change, even in a restart, until the router learns that its help is over. The request then belongs to the home.
- A worker records each event that it's given, or passes it to the district's home if its help was withdrawn. A stale request is only counted in the load.
- A node makes up no request, cancellation or pickup. Apart from stale requests, it forgets none until another node has confirmed receiving it, even in a restart.
- A node only confirms messages that it has received. A repeated message or a restart leaves a worker as it was.

**Handing back**
- A withdrawn helper hands the home every request that's waiting with it for that rush, and no other. It sends nothing if there are none.
- The home adds those to its book, losing none and reopening none.
- The helper then remembers just the requests that it had closed. It passes a late request on as stale exactly if it's one of those.
- A router marks a request as stale exactly if it gave that id to a helper whose help it knows to be over.

These stop short of the cluster's total. That a waiting request ends up in just one book, that the stale marks together keep every closed request out of the count, and adding up the workers are only tested.

**Measuring traffic**
- In each report, a watched count is exactly the district's events in that window that the router was given, whatever its restarts. An estimate is never too high, and nor is a worker's load, which counts that window's events that the router steered to it.
- A summary keeps to its `--counters`, k. Its count of a district can be short by at most 1/(k + 1) of the events that it's given *for all districts together*, which may be all of that district's.
- A router takes a district for spread from when the lead or a helper says so, until it hears that the rush is over. Late news of that rush doesn't change that.
- It watches a district in each window that it starts with the district spread, unless it restarts in that window. No helper has to have joined.
- A window that `--until` cuts short or leaves out is never reported.
- A lead is only sent the counts of its own districts.

**Recruiting and withdrawing**
- A lead recruits for a district only if its reports on a window add up to `--high` or more.
- It withdraws helpers only if it has every router's watched count for every window of the cooldown, and each window's total is under `--low`.
- If each report is true of its router's events, both rules hold of the real traffic in those windows (src/thresholds.stet). Traffic may have risen since.
- When a lead acts on a report, it does start or end a rush if the reports call for it. It holds back only if it has already decided on that window or a later one, there's no helper to be had, or a later report shows that the quiet is over.
- It sends its order to every helper concerned, and tells every router when a rush begins or ends.
- A report only makes it look at the districts in that report, and at those that it has spread.
- A router only gives new requests to a helper that has said it has joined, and stops when it hears of the withdrawal or of the district's next rush.

It's only tested that reports carry the summary's estimates and the workers' whole loads, are sent on time, and are acted on unless they're too late. So is which helpers are chosen, and that they're given any requests. So the proofs alone don't show that a rush is spread.

**A rush's size**
- A lead recruits just as many helpers as the district lacks for its reported traffic, or for the reported loads of its home and the helpers of its earlier windows if they're larger. It takes every free worker if there are too few, and none that's serving the district or reported silent. It holds back only for a window that's out of date, or in mid-rush with neither `--capacity` nor `--timeout`.
- If each report is true of its router's events, it never recruits beyond what `--helpers`, the real traffic or those workers' real events call for, once workers reported silent are left out.
- A rush keeps all its helpers until they're withdrawn together.

It's only tested that a report has its lead look at every rush that it affects, that no worker is chosen twice, that the windows up to the district's last withdrawal are the ones that are out of date, and that a withdrawal is for a later window than any that added helpers. None of this proves that a worker stays within `--capacity`.

**Silence and steering**
- With a timeout, a router waits for just the workers that have messages to confirm. Sending another doesn't begin a wait again, but any packet from the worker does, and so does a restart.
- A report names just the workers that are silent at its window's end.
- A new request goes to a silent worker only if that's the home and every helper is silent too. Otherwise it goes to one with the least load of those that aren't silent.

It's only tested that a wait of `--timeout` makes a worker silent, that a node passes its restarts to its waits and its waits to its router, that the loads compared are the events sent in this window (with `--capacity`), and that ties take turns.

**Loads**
- A worker's `events` counts each event that it takes once, `peak` is the most of those in one window, and `over` counts just the windows with more than its capacity.
- `merged` adds up the requests in the hand-backs that it takes. Those don't count in the other three.
- A repeated message adds to none of them.

### Checked at run time

The proofs about reports and loads rely on three things from the simulation, and the program stops if any is false: a router's or a worker's clock never goes back to an earlier window, no event reaches a router before its window begins or after that window was reported, and each report that a lead gets is from one of the routers, and isn't one that it already holds. Overflow and indexes are checked too, where they aren't proved.

### Tested

On generated clusters, events, faults and restarts, with and without a capacity and a timeout, which may be far too short:
- Whenever messages have settled, every count is exact, even while a district is spread. No request is in two books, apart from the closed ones that withdrawn helpers remember.
- Each hand-back has just the requests that were waiting with its helper when the withdrawal arrived, and none is empty.
- No router or worker starts using a helper before the input has a rush, or stops before it has a cooldown. They use only the helpers in the timeline, and the timeline's own rushes and cooldowns are in the input.
- With neither option, a rush that outlasts the outages gets all its helpers, on every router. Without faults too, every router starts and stops at the very millisecond that a plain model gives.
- With any workers down and no other faults, each withdrawal comes at the very millisecond that its rush's cooldown gives.
- No helper is recruited beyond what the input's traffic or the events delivered to the district's workers need, once workers reported silent are left out. Without faults or a timeout, a rush grows to each window's need as soon as it's reported.
- Without faults or a timeout, and with enough workers, up to three steady rushes keep no worker over capacity through the last three of nine windows, give or take an event for each router and any difference in the routers' shares of a district.
- A timeout that has nothing to work around changes nothing that's printed, not even the count of packets.
- The routers deliver each event of the input once, and the printed `events`, `peak`, `merged` and `over` match where and when the events arrived. Without faults or helpers, they're worked out from the input alone.
- With neither option, the timeline that `--until` prints matches the full run's up to that time, and its rushes and cooldowns are in the input.
- Messages do settle, and every district ends up back home.

One router's silences, steering and reports are checked against a plain model, on generated packets and restarts. A lead's orders are checked against those of one that looks at every district at every report. For generated options of any size, a test works out that a cooldown's reports usually all come in time to be used.

Even sharing, the choice of helpers and the options are tested on fixed inputs. test/stadium.sh checks the built program's counts, and its loads without helpers, against awk on half a million events, and runs the examples of `--capacity` and `--timeout` above. test/folding.sh checks that a large, lossy cluster folds its district back, and that long cooldowns run quickly. test/timeouts.sh tries the advice on timeouts, and test/speed.sh checks that a silent worker doesn't slow a large run.

## Speed

A million events take about three seconds. Heavy loss is slow, since at `--loss 99` a message and its receipt need 10,000 tries. Every window is simulated while a district is spread, and it stays spread while any router is down, so a very long outage is slow too. A day without its lead takes about a minute.
