# hotspot

Simulates dispatch counters that keep an exact count of each district's waiting riders. When one district gets busy, routers spread it over helper workers, and fold it back once the rush is over. The network loses, repeats and delays packets, and nodes restart.

## Running it

    stet build -o tmp/hotspot
    tmp/hotspot sample > tmp/evening    # made-up events, in which a stadium empties
    tmp/hotspot run tmp/evening

That prints, with most districts left out here:

       time  district  helpers
     35.046  stadium   recruited w0 w2 w4
    101.048  stadium   withdrew w0 w2 w4

    district   waiting  workers
    airport         40  w3
    stadium        222  w5

    worker  waiting  events  peak  merged
    w0            0    4848   177       0
    w1           62    1378    16       0
    w2           55    6237   180       0
    w3          140    2740    28       0
    w4           35    5527   183       0
    w5          275    7344   200    7356

    packets: 65469 sent, 3325 lost, 3143 repeated
    restarts: 0

A worker's `peak` is the most events that it took in one window, and `merged` is the requests that helpers handed back to it.

    tmp/hotspot run tmp/evening --helpers 0     # no spreading: w5 peaks at 696
    tmp/hotspot run tmp/evening --until 55s     # the middle of the rush
    tmp/hotspot run tmp/evening --high 300 --low 50 --cooldown 30s
    tmp/hotspot run tmp/evening --loss 40 --restarts 20 --outage w5@50+10
    tmp/hotspot run --help

Your own events come from a file or standard input, as lines of `SECONDS KIND DISTRICT ID`. Blank lines, and those that start with `#`, are skipped.

    1.5 request stadium ann
    2 cancel stadium bo
    2.25 request stadium bo
    9 pickup stadium ann

It exits with 1 for a bad line, 2 for a bad option or an unreadable file, and 3 if output was lost.

## How the nodes work

A hash gives each district a *home* worker and a *lead* router, and each request a router.

1. **Spot.** Each router counts a window's events in a Misra-Gries summary, and reports it to the leads (summary, meter).
2. **Recruit.** When a district's reports add up to `--high`, its lead recruits the least loaded workers. Each tells the routers that it has joined (traffic, policy, lead).
3. **Steer.** New requests take turns among the helpers and the home. A request's later events follow its first (routes, router).
4. **Fold.** A summary can count too few, so routers count a spread district exactly. Once their total has stayed under `--low` for `--cooldown`, the lead withdraws the helpers. They send their books home to be merged, and pass on any stragglers (worker, book).

Every message is sent again until it's confirmed, and repeats are dropped (mail). Those names are modules in src/. node.stet puts them together, and simulation.stet supplies the clock, the network and the restarts.

## What's proved, and what's tested

These are proved, each about one part of one node:
- A book's count is the number of its waiting requests. A cancellation or a pickup closes a request even if it comes first, and nothing opens it again. A merge loses no request, and makes none up.
- A district's routes name the same holder for a request until its helper's term ends, and the home after that.
- A worker keeps no book for a rush that it has recorded as withdrawn.
- A lead sends a withdrawal only if it has every router's count for every window of the cooldown, and each window's total is under the lower threshold. That the counts match the real traffic is only tested.
- A summary keeps to its number of counters, k, never counts too many, and misses at most one in k + 1 of the events that it's given.
- The record of a sender's letters accepts each number just once.

What the cluster does as a whole is only tested. On generated clusters, events, faults and restarts, judged by the input alone:
- Every count is exact whenever messages have settled, even while a district is spread.
- Helpers come only after real traffic reaches the upper threshold, and go only after it has stayed under the lower one.
- Messages do settle, and every district ends up back home.

Exactly-once delivery, and that a rush does get helpers and is shared evenly, are tested too. test/stadium.sh checks the built program against awk on half a million events. A million take about five seconds. Heavy loss is slow, since at `--loss 99` a message and its receipt need 10,000 tries. Overflow and indexes are checked at run time where they aren't proved.
