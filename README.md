# minplus
This package tells you how large a buffer has to be, and how long work can take, when packets, jobs or parcels flow through a chain or a network of stages. You describe the most work that can arrive in any number of ticks, and the least that each stage will serve, as whole-number curves that eventually repeat. A tick is any unit of time that you choose. The answers are worst cases for all time, and are exact for the curves that you gave, though real traffic needn't reach them.

## A line of stages
Add the package to your program with `stet add PATH_TO_THIS_FOLDER local/minplus`. Then put this in src/main.stet, and run it with `stet run src/main.stet`.

```stet
import local/minplus { Curve, Rate, backlog_bound, chain, delay_bound, leftover }

fn main() {
  // A scanner reads 1 item a tick, after 2 ticks to wake. Express mail goes first.
  scanner = Curve.rate_latency(Rate(1), latency: 2)
  express = Curve.token_bucket(5, Rate(1, per: 4))

  belt = Curve.rate_latency(Rate(2), latency: 45)
  lift = Curve.batch_service(12, period: 20)
  line = chain([leftover(scanner, express), belt, lift])

  vans = Curve.batch_arrivals(30, period: 60)
  match backlog_bound(vans, line) {
    :at_most(parcels) => Console.print("leave room for {parcels} parcels")
    :unbounded(rates) => Console.print("{rates.arrivals} is more than {rates.service}")
  }

  Console.print("delay: {delay_bound(vans, line)}")
  Console.print("with fuller vans: {delay_bound(Curve.batch_arrivals(40, period: 60), line)}")
}
```
```text
leave room for 61 parcels
delay: at most 121
with fuller vans: unbounded (arrivals 2 per 3 ticks, service 3 per 5 ticks)
```
Take the `leftover` of each shared stage before you chain, as this does. A leftover needs a stage that keeps its curve whenever it has work waiting, and a chain needn't do that.

## A network
If express mail passes a sorter first, it reaches the scanner bunched up, and the vans' 121 ticks are too few. `Network` works out each flow's curve at each stage, so you only describe flows at their sources. It assumes nothing about which flow a stage serves first.

```stet
import local/minplus { Curve, Flow, Network, Rate, Stage }

fn main() {
  stages = [
    Stage { name: "sorter", service: Curve.batch_service(40, period: 120) },
    Stage { name: "scanner", service: Curve.rate_latency(Rate(1), latency: 2) },
    Stage { name: "belt", service: Curve.rate_latency(Rate(2), latency: 45) },
    Stage { name: "lift", service: Curve.batch_service(12, period: 20) },
  ]

  (express, vans) = (Curve.token_bucket(5, Rate(1, per: 4)), Curve.batch_arrivals(30, period: 60))
  network = Network(stages, [
    Flow { name: "express", arrivals: express, route: ["sorter", "scanner"] },
    Flow { name: "vans", arrivals: vans, route: ["scanner", "belt", "lift"] },
  ])

  Console.print("{network}")
  if network.flow("express")?.at("scanner")?.arrivals is some(:curve(bunched)) {
    Console.print("express can reach the scanner with {bunched.at(1)} at once")
  }
}
```
```text
flow express: backlog at most 43, delay at most 156
flow vans: backlog at most 84, delay at most 160
stage sorter: buffer at most 35
stage scanner: buffer at most 66
stage belt: buffer at most 70
stage lift: buffer at most 84
express can reach the scanner with 35 at once
```
To try that in this folder, run `stet run demo/sorter.stet`. The report keeps the order of your lists, and you can also read its parts:
- `network.flow(name)` has a flow's `backlog`, `delay`, chained `service` and `departures`. Its `at(stage)` has its `arrivals`, `service` and `departures` at one stage. An unknown name gives none.
- `network.stage(name)` has a stage's `buffer`, `rate`, `load` and `flows_with_no_curve`. The load is the sum of its flows' rates at their sources, and `network.overloaded()` lists the stages whose load is above their rate.

A flow that outpaces its service has no curve from then on. At each later stage that it takes, the other flows get no service, and the buffer is unbounded, with that stage's load and rate.

To send one feed to several receivers, list one route as a flow, and each other as a copy, such as `Flow.copy_of("screen", name: "tape", route: ["uplink", "west"])` in demo/studio.stet. A copy takes its original's curve, and its own `arrivals` is none. Until their routes part, they count once and aren't other traffic to one another. From then on they count separately, even if they meet again.

`Network` fails with `InvalidNetwork` for a repeated name, an empty route, an unknown stage, routes that loop, or a flow with neither a curve nor an original. It also refuses a copy whose original isn't listed, is a copy, begins at another stage or has a different curve. Each refusal names the flow or the stage. Names may be any text, and reports and refusals show their line breaks as `\n` and `\r`.

## Calls
| To make a curve | Its work in t ticks |
|-|-|
| `Curve.token_bucket(burst, rate)` | burst + rate × t, rounded up, and 0 in no ticks |
| `Curve.rate_latency(rate, latency)` | rate × (t − latency), rounded down, and 0 until then |
| `Curve.batch_arrivals(size, period)` | size for each period that has begun |
| `Curve.batch_service(size, period)` | size for each period that has ended |
| `Curve.from_totals(totals, period)` | The totals, and then the growth of their last `period` ticks forever |
| `Curve.from_runs(opening, cycle)` | Each `Run { ticks, work_per_tick }` of the opening once, and of the cycle forever |

| To use curves | What you get |
|-|-|
| `chain(stages)`, `a.convolve(b)` | The service of stages in a row |
| `backlog_bound(arrivals, service)` | `:at_most(work)` inside at once, or `:unbounded(rates)` |
| `delay_bound(arrivals, service)` | `:at_most(ticks)` to get through, or `:unbounded(rates)` |
| `leftover(service, traffic)` | The service that one stage has left for others |
| `departures(arrivals, service)` | The `:curve(curve)` of what leaves, or `:unbounded(rates)` |
| `a.plus(b)`, `a.min(b)` | Two flows together, or one that keeps to two limits |
| `at(ticks)`, `rate()`, `opening()`, `cycle()` | A curve's work, its long-run rate and its runs |

A curve begins at 0 and never falls, and numbers that don't make one fail with `Invalid`. A call fails with `Overflow` if its answer, or a step on the way, needs a number beyond 2^63 − 1. One such number fails a whole network.

## Advice
**Where flows share a long route, a network's bounds grow by a factor at each stage.** Send three token buckets (burst 5, rate 3) through five servers (rate 10, latency 1), and the last buffer is 1,155. Yet `backlog_bound` of the flows' sum against the stages' chain shows that the whole line holds at most 60. With 20 stages it's over a billion against 195, and 45 stages overflow. So if those flows have the route to themselves, check it that way too, and use the lower number.

**Write a plain delay as a server with a rate such as 10^12,** as in `Curve.rate_latency(Rate(1_000_000_000_000), latency: 5)`. The largest rate overflows in a network.

**Choose periods that share factors.** A sum of curves may repeat only after the least common multiple of their periods. Rounding a flow's period down is safe, and can make periods share factors. On two servers of 25 per 2 ticks with latency 10, batches of 100,000 per 16,667 and 100 per 100,000 ran out of 4 GB. With periods of 16,666 and 99,996, they took 0.3 s.

**Round rates to a few digits.** Rounding arrivals up and service down is safe. A curve at `Rate(333_333_333, per: 1_000_000_000)` needs 16 GB, where one at `Rate(1, per: 3)` has two runs.

## Cost
A curve is stored as runs of one slope, so a huge burst or latency usually costs no more than a small one. Bounds for a million runs, or a network of 100,000 simple flows or stages, take about a second or less. Besides awkward periods and rates, two things can be costly:
- Long curves at equal or close rates are slow to chain or compare. Three flows with five-digit rates on two equal links can take 20 s.
- A huge batch or period that meets a short cycle, such as 3 per 2 ticks, can need a run for each of those cycles.

The package sets no limit on time or memory, so give it one for curves that come from outside:

```stet
limits = tasks.Limits { cpu: :total(30s), memory: 64 << 20 }
joined = tasks.isolated(limits: limits, () => a.convolve(b))
```

## What's proved
These hold at every tick, whenever the calls give an answer. The claims are in minplus.stet, src/ and laws/.

**No buffer overflows and nothing is late, on a line or in a network,** whichever flow each stage serves first. In a network, no flow exceeds its curve at any stage either. The proofs take these as given:
- Each source and each stage keeps to its curve, and each flow's own work stays in order.
- Each shared stage of a line, and every stage of a network, begins empty and serves its curve in every stretch of ticks in which it holds work. A lightly used belt, cable or other plain delay doesn't do that, so the proofs cover it only as an unshared stage of a line.
- On a line, the other traffic keeps to its curve as it reaches the shared stage.
- Until their routes part, a flow and its copies are the same work, which each stage serves once.

**The answers are exact for the curves:**
- A bound is the least number that covers the gap between two curves. It's unbounded, with both rates, just when no number would do, which is always so if arrivals outpace service.
- A chain or a convolution is the cheapest way to split the ticks between its stages, and is the same in any order or grouping.
- A leftover is the most by which the service has led the traffic so far.
- From tick 1, departures are the greatest arrivals(t + u) − service(u), over every u. They're unbounded just when arrivals outpace service.
- Each way to make a curve makes the one in the table, and `plus`, `min`, `at` and `rate` are exact. `opening` and `cycle` make the curve again, in the fewest ticks. Curves are `==` just when they agree at every tick, and rates just when they're the same fraction.

**A network's numbers follow its rules:**
- A flow's service at a stage is the leftover after the others, or 0 if one of them has no curve. Its departures are its arrivals at the next stage. Its bounds are for the chain of its services and the curve that you gave it, or gave its original.
- A stage's load is as described above. Its buffer is the least that covers the curves there, and is unbounded just when no number would do or the stage is overloaded.
- It changes no number which of a flow and its copies is the original, if the lists keep their order.
- The text of each flow, stage and refusal is one line.

**Good input gets an answer** from each way to make a curve, `at`, `plus` and the two bounds, within the limits on overflow that NOTES.md gives.

Every index and conversion is proved to be in range. A few internal sums and lookups, the depth of two recursions, and that flows pass their stages in turn are checked as the code runs, and would panic. Nothing is proved about time or memory.

## What's only tested
The tests compare the calls with plain lists, networks with a slow model, and bounds with queues that run tick by tick. Run them with `stet test --scripts`. Only they show these:
- `min`, `convolve`, `chain`, `leftover` and `departures` give an answer, where their proofs would allow an `Overflow`. Nothing checks how near the limit they can go.
- A good network is accepted, bad input gets the right failure, and all text has the right words.
- The report has a line for each flow and stage, and reading by name finds the right one. The overloaded stages, the flows with no curve and the load shown by an unbounded buffer are right.
- The order of a network's lists changes no number, and passing two stages in turn gives the departures of their chain.
- Long runs and slowly closing cycles are passed quickly, and some drawn small networks take only seconds.
- Real traffic reaches the bounds of a line, for a few token buckets.
