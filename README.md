# hotspot

When a stadium empties, the ride requests of one district can overwhelm the server that counts its waiting riders. hotspot simulates a cluster that spreads such a district over several servers, and folds it back when the rush is over. You give it requests, cancellations and pickups. It plays them through a network that loses, repeats and delays messages, and prints each district's count and each server's load.

## How it works

The cluster has two kinds of node. *Workers* keep track of the requests, and *routers* send each event to the right worker.

- A district's *home* is the worker that normally holds all its requests.
- A *window* is a fixed stretch of time, one second by default. A district's *traffic* is its events, of all three kinds, in one window.
- A district's *lead* is the router that makes decisions about it. After each window, the routers report the district's traffic to its lead.
- A *helper* is a worker that takes a share of a busy district's new requests. A request's later events go to the worker that holds it.

When the reported traffic reaches `--high`, a *rush* begins, and the lead recruits helpers. Once the traffic has stayed under `--low` for the time given by `--cooldown`, the lead withdraws them, and they hand their waiting riders back to the home.

## Running it

Events come from a file or standard input, as lines of `SECONDS KIND DISTRICT ID`. Blank lines, and those that start with `#`, are skipped. From the project's folder, run:

```sh
stet build -o tmp/hotspot
tmp/hotspot run --workers 3 --helpers 1 --high 3 --low 2 --cooldown 2s <<END
0.1 request stadium ann
0.2 request stadium bo
0.3 request stadium cy
0.4 request docks dee
1.5 request stadium eve
1.6 cancel stadium flo
1.7 request stadium flo
2.5 pickup stadium ann
END
```

The second command prints:

```text
 time  district  helpers
1.043  stadium   recruited w0
4.035  stadium   withdrew w0

district  waiting  workers
docks           1  w2
stadium         3  w2

worker  waiting  events  peak  merged
w0            0       3     3       0
w1            0       0     0       0
w2            4       5     4       1

packets: 73 sent, 3 lost, 2 repeated
restarts: 0
```

The stadium had three events in the first second, so its home, w2, was helped by w0 until things were quiet. Bo, Cy and Eve are still waiting there. Flo's cancellation counts, although it came before her request.

The last table has each worker's load. `events` is all the events that it took, and `peak` is the most in one window. `merged` is the waiting riders that helpers handed back to it, over all its rushes.

For something larger, `sample` makes up an evening in a city. The same events, options and `--seed` always give the same output.

```sh
tmp/hotspot sample > tmp/evening
tmp/hotspot run tmp/evening                 # the stadium's home, w5, peaks at 198
tmp/hotspot run tmp/evening --helpers 0     # without helpers, it peaks at 696
tmp/hotspot run tmp/evening --until 55s     # stop in the middle of the rush
tmp/hotspot run tmp/evening --loss 40 --restarts 20 --outage w5@50+10
tmp/hotspot run --help
```

Routers spot a rush with a small summary, which can miss one among many active districts. If you have many, raise `--counters`.

The program exits with 1 for a bad line, 2 for a bad option or an unreadable file, 3 if output was lost, and 141 if its reader went away.

A million events take about three seconds. Heavy loss is slow, since at `--loss 99` a message and its receipt need 10,000 tries. So is a router's very long outage during a rush: a day without its lead takes about a minute.

## Choosing a capacity

By default, a rush keeps its first helpers however much it grows. `--capacity N` says how many events one worker should take in a window. The lead then takes the district's traffic or, if it's larger, all the events that went to its home and earlier helpers from any district. It adds helpers until there's a worker for every N of those events, rounding up. So rushes that share a helper get more until there's room. Each router gives a new request to whichever of the district's workers it has sent the fewest events in this window.

```sh
tmp/hotspot sample --fans 60000 > tmp/final
tmp/hotspot run tmp/final --workers 16                  # three helpers, and a highest peak of 1052
tmp/hotspot run tmp/final --workers 16 --capacity 500   # five are added, and it falls to 545
```

A new column, `over`, counts the windows in which a worker took more than N events. Nothing is refused for that. N is an aim, and a worker can still go over it:
- In a rush's first window and while it grows, since helpers come after the window that needed them. Rushes that choose the same helpers can take a few windows more.
- When many of the requests that it holds are picked up or canceled at once, since those events can't go elsewhere.
- When there are too few workers, or others aren't answering. Without `--timeout`, a helper that's down isn't replaced.
- When its districts get no helpers, because none of them reaches `--high` in the reports, their lead is down, or `--helpers` is 0.
- When a backlog arrives after an outage, or the network delays events into the next window.
- When the events only just fit, since each router only evens out its own, and reports can be short or late.

## Choosing a timeout

`--timeout TIME` says how long a router waits for a worker to confirm a message. If it hears nothing from the worker for that long, the worker is *silent* until it's heard from. New requests go to the district's other workers, or to its home if all are silent. If the rush goes on, the lead recruits another in its place. The later events of the requests that it already holds have to wait for it.

```sh
tmp/hotspot run tmp/evening --outage w2@45+20                   # w2 comes back to a peak of 3155
tmp/hotspot run tmp/evening --outage w2@45+20 --timeout 500ms   # w1 is added, and w2 peaks at 680
```

Choose at least **30 × `--delay` ÷ (1 − loss)²**, with the loss as a fraction. A message and its receipt both have to get through, and one unlucky router among many is enough to have a worker replaced. At the default delay of 50ms, that's about:

| `--loss` | `--timeout` |
|-|-|
| 5 (the default) | 1.7s |
| 20 | 2.4s |
| 50 | 6s |
| 70 | 17s |

That's a rule of thumb, and no guarantee. It recruited no extra helper in 1,750 runs of the sample, with up to `--loss 70` and 100 routers. More loss, more routers or a much longer rush may need more. It has a price too, since a worker that really is down gets new requests for that long: with `--loss 70 --timeout 17s`, the outage above is nearly over before w2 is replaced.

Too short a timeout takes healthy workers for silent. It may recruit every worker, and it sends the rush back to its home whenever they all seem silent. With `--timeout 1ms`, the sample's stadium has its home peak at 445, not 198. Counts stay exact.

## What's proved, and what's only tested

**That the cluster's total for each district is exact is only tested.** The proofs are about what one node does, for any input that it's given. They don't show that messages get through unchanged and are each handled once, that all of a request's events go to the same router, or that the input, options and output are read and printed correctly.

These things are proved of each node. Each paragraph ends with what it leaves to the tests.

**Counts.** A worker's count for a district is the waiting requests in its records. A cancellation or a pickup closes a request there for good, even if it comes first. A router sends each event to the worker that holds its request, which only changes when that helper is withdrawn. A node makes up no event. Even in a restart, it forgets none until another node has confirmed it, except for a request whose id a withdrawn helper was already given. It's only tested that a waiting request ends up in just one record, and that a request that's closed on one worker never counts on another.

**Handing back.** A withdrawn helper sends the home exactly the requests that are waiting with it for that rush. The home adds them all to its record, and reopens none that it had closed. That every district ends up back home is only tested.

**Starting and ending a rush.** A router never reports more traffic than it was given, and the counts that can end a rush are exact. With such reports, a lead only recruits for a window whose real traffic reached `--high`, and only withdraws after real traffic stayed under `--low` for a whole cooldown, though it may have risen since. When a lead reviews a district, it does start or end a rush if up-to-date reports call for it and, for a start, there's a helper to be had. It's only tested that the reports show a real rush, come in time and get the right districts reviewed, so the proofs alone don't show that a rush is spread.

**A rush's size.** If its reports are true, a lead recruits no more helpers than `--helpers` or the real events call for, leaving out workers that are reported silent. When it recruits, it takes as many as the reports call for, or all that are free, and it keeps them until they're withdrawn together. It's only tested which workers it chooses, and that it chooses none twice. Nothing proves that a worker stays within `--capacity`.

**Silence.** A report names exactly the workers that its router took for silent at the window's end. A new request only goes to such a worker if that's the home and every helper is silent too. It's only tested that a wait of `--timeout` is what makes a worker silent, and that requests are shared evenly.

**Loads.** A worker's `events`, `peak` and `over` are true of the events that it took, and `merged` of the hand-backs. A repeated message adds to none of them. That they're printed correctly is only tested.

The proofs rely on three things that are checked as the program runs, and it stops if one is false. A node's clock never goes back to an earlier window. No event reaches a router before its window begins, or after that window was reported. Each report that a lead gets is new, and is from one of the routers.

The tests run whole clusters on generated events, faults and restarts, with and without a capacity and a timeout. They compare the counts, the hand-backs, the loads, and the times and sizes of rushes with plain models. Fixed cases check the command's whole output, and scripts check the built program against awk on up to half a million events.

## Changing it

[NOTES.md](NOTES.md) has the finer rules. In src/, start with router.stet, lead.stet and worker.stet. node.stet puts each behind a mailbox that sends messages until they're confirmed, and simulation.stet supplies the clock, the network and the restarts.

A module's tests are beside it. The cases of whole output are in src/cases/, the generators and models are in src/testing/, and the scripts are in test/. To check a change, run `stet prove --thorough` and then `stet test --thorough --scripts`. `stet prove --list-claims` lists exactly what's proved.
