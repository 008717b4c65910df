# minplus
Exact worst-case delay and backlog for anything that flows through a chain or a network of servers, such as packets, jobs or parcels. You describe the most work that can arrive in any number of ticks, and the least that each stage will serve, as whole-number curves that eventually repeat. The answers cover the curves' infinite tails, with no rounding and no horizon to choose.

Add it to a program with `stet add PATH_TO_THIS_FOLDER local/minplus`.

```stet
import local/minplus { Curve, Rate, backlog_bound, chain, delay_bound, leftover }

fn main() {
  // A scanner reads 1 item a tick, after 2 ticks to wake. Express mail goes first.
  scanner = Curve.rate_latency(Rate(1), latency: 2)
  express = Curve.token_bucket(5, Rate(1, per: 4))

  belt = Curve.rate_latency(Rate(2), latency: 45)
  lift = Curve.batch_service(12, period: 20)
  line = chain([leftover(scanner, express), belt, lift])

  vans = Curve.batch_arrivals(30, period: 60)
  match backlog_bound(vans, line) {
    :at_most(parcels) => Console.print("leave room for {parcels} parcels")
    :unbounded(rates) => Console.print("{rates.arrivals} is more than {rates.service}")
  }

  Console.print("delay: {delay_bound(vans, line)}")
  Console.print("with fuller vans: {delay_bound(Curve.batch_arrivals(40, period: 60), line)}")
}
```
```text
leave room for 61 parcels
delay: at most 121
with fuller vans: unbounded (arrivals 2 per 3 ticks, service 3 per 5 ticks)
```
demo/main.stet is the same line as a program to start from.

## Networks
Above, express mail comes straight to the scanner. If it passes a sorter first, it comes bunched up, and the vans' 121 ticks are too few. `Network` works out each flow's curve at each stage, so you only describe flows at their sources. It assumes nothing about which flow a stage serves first.

```stet
import local/minplus { Curve, Flow, Network, Rate, Stage }

fn main() {
  stages = [
    Stage { name: "sorter", service: Curve.batch_service(40, period: 120) },
    Stage { name: "scanner", service: Curve.rate_latency(Rate(1), latency: 2) },
    Stage { name: "belt", service: Curve.rate_latency(Rate(2), latency: 45) },
    Stage { name: "lift", service: Curve.batch_service(12, period: 20) },
  ]

  (express, vans) = (Curve.token_bucket(5, Rate(1, per: 4)), Curve.batch_arrivals(30, period: 60))
  network = Network(stages, [
    Flow { name: "express", arrivals: express, route: ["sorter", "scanner"] },
    Flow { name: "vans", arrivals: vans, route: ["scanner", "belt", "lift"] },
  ])

  Console.print("{network}")
  if network.flow("express")?.at("scanner")?.arrivals is some(:curve(bunched)) {
    Console.print("express can reach the scanner with {bunched.at(1)} at once")
  }
}
```
```text
flow express: backlog at most 43, delay at most 156
flow vans: backlog at most 84, delay at most 160
stage sorter: buffer at most 35
stage scanner: buffer at most 66
stage belt: buffer at most 70
stage lift: buffer at most 84
express can reach the scanner with 35 at once
```
That's demo/sorter.stet. **Real traffic needn't reach these bounds.** They're safe, but each stage is given its own worst case, and those may never all happen together.

| To read a network | What you get |
|-|-|
| `flow(name)`, or `flows` for all of them | A flow's `backlog` and `delay` from end to end, the chain of its services as `service`, and its `departures` from the network |
| `flow.at(stage)`, or `flow.hops` for its whole route | Its `arrivals` at that stage, its `service` there, which is the leftover after the other flows, and its `departures` |
| `stage(name)`, or `stages` for all of them | A stage's `buffer`, its own `rate`, its `load`, which is the sum of its flows' rates at their sources, and its `flows_with_no_curve` |
| `overloaded()` | The stages whose load is above their rate |
| `"{network}"` | The report, with a line for each flow and each stage, in the order listed |

A name that isn't there gives none. Arrivals and departures are `Traffic`, which is `:curve(curve)` or `:unbounded(rates)`. A flow that outpaces its service at a stage has no curve from then on. At each later stage on its route, the other flows' service is 0, and the buffer is unbounded, with the stage's load and rate. The report says why:
```text
stage A: buffer unbounded (arrivals 2 per tick, service 1 per tick), overloaded with 2 per tick against 1 per tick
stage B: buffer unbounded (arrivals 3 per tick, service 10 per tick), reached with no curve by x
```
`Network` fails with `InvalidNetwork`, which names the stage or the flow, for two stages or two flows of one name, an empty route, an unknown stage, or routes that lead from a stage back to itself.

A name may be any text, and you read results by the name as you gave it. The report and the refusals show a line feed in it as `\n`, and a carriage return as `\r`.

### One flow to several receivers
A feed that goes to several receivers is sent once, and copied where their routes part. List one route as a flow, and each other as a copy of it, before or after it. A copy has its original's curve, and its own name, route and bounds.

```stet
import local/minplus { Curve, Flow, Network, Rate, Stage }

fn main() {
  stages = [
    Stage { name: "uplink", service: Curve.rate_latency(Rate(10), latency: 1) },
    Stage { name: "east", service: Curve.rate_latency(Rate(8), latency: 2) },
    Stage { name: "west", service: Curve.rate_latency(Rate(7), latency: 4) },
  ]

  frames = Curve.batch_arrivals(60, period: 10)
  network = Network(stages, [
    Flow { name: "screen", arrivals: frames, route: ["uplink", "east"] },
    Flow.copy_of("screen", name: "tape", route: ["uplink", "west"]),
  ])

  Console.print("{network}")
}
```
```text
flow screen: backlog at most 60, delay at most 10
flow tape: backlog at most 78, delay at most 13
stage uplink: buffer at most 60
stage east: buffer at most 60
stage west: buffer at most 78
```
That's demo/studio.stet. The two count once in the uplink's load, its buffer and the service that it has left for others, and they aren't other traffic to one another. **Copies that part and then meet again count separately from there on,** since that stage really gets the work twice.

A copy is a `Flow` whose `original` is set. It has no curve of its own, so a flow's `arrivals` field is a `Curve?`, which `copy_of` leaves as none. `Network` refuses a copy, by name, if its original isn't listed, is a copy or is itself, or begins at another stage, or if it holds a curve that isn't its original's. It also refuses a flow that has neither a curve nor an original.

## Calls
| To make a curve | Its work in t ticks |
|-|-|
| `Curve.token_bucket(burst, rate)` | burst + rate × t, rounded up, and 0 in no ticks |
| `Curve.rate_latency(rate, latency)` | rate × (t − latency), rounded down, and 0 until then |
| `Curve.batch_arrivals(size, period)` | size for each period that has begun |
| `Curve.batch_service(size, period)` | size for each period that has ended |
| `Curve.from_totals([0, 5, 5, 6], period: 2)` | The totals given, and then the growth of their last `period` ticks again and again: 6, 7, 7, 8 |
| `Curve.from_runs(opening, cycle)` | Each `Run { ticks, work_per_tick }` of the opening once, and of the cycle forever |

| To use curves | What you get |
|-|-|
| `chain(stages)`, `a.convolve(b)` | The service of stages in a row |
| `backlog_bound(arrivals, service)` | The most work that can be inside at once: `:at_most(work)` or `:unbounded(rates)` |
| `delay_bound(arrivals, service)` | The most ticks that work can take: `:at_most(ticks)` or `:unbounded(rates)` |
| `leftover(service, traffic)` | The service that's left for others. Use it on a single stage, before you chain. The stage has to keep its curve whenever it's busy |
| `departures(arrivals, service)` | The curve of what leaves a stage: `:curve(curve)` or `:unbounded(rates)`. For t from 1, it's the greatest arrivals(t + u) − service(u), over every u |
| `a.plus(b)`, `a.min(b)` | The arrivals of two flows together, or of one that keeps to two limits |
| `at(ticks)`, `rate()`, `opening()`, `cycle()`, `==`, `"{curve}"` | A curve's work, its long-run rate, its runs, whether two agree at every tick, and its text |

A curve begins at 0 and never falls. Numbers that don't make one fail with `Invalid`. A call fails with `Overflow` if its answer, or a step on the way, needs a count of ticks or work beyond 2^63 − 1. Below, a number *fits* if it's no more than that, and the *lap* of two curves is the longer opening plus the least common multiple of their periods. A service *pulls away* if, by tick 2^63 − 1, it leads the arrivals by the work of both their cycles.

| Call | When it gives `Overflow` |
|-|-|
| `from_totals`, the batch curves | Never |
| `from_runs` | Just when the ticks or the work of all its runs don't fit |
| `token_bucket` | Just when `1 + rate.ticks`, or the work in that many ticks, doesn't fit |
| `rate_latency` | Just when `latency + rate.ticks` doesn't fit |
| `at` | Just when the answer doesn't fit |
| `plus` | Just when the lap, or the sum at its end, doesn't fit |
| The bounds | When the bound doesn't fit. If the lap doesn't fit and the service doesn't pull away, they may even though the bound does |
| `min`, `convolve`, `chain`, `leftover` | When the result's opening and cycle don't fit. They may even though those do, if the lap or the work in it is near the limit or past it. So a chain may in one order and not in another |
| `departures` | Never if the answer is unbounded. Otherwise, when the result's opening and cycle don't fit. It may even though they do, if the lap, or the work in it or in the result, is near the limit or past it |
| `Network` | When a stage's load doesn't fit, or when any of the calls above would, for any flow or stage. The whole network then fails |

## Cost
A curve is stored as runs of one slope, at 24 bytes each, so a latency or a burst of a trillion usually costs little more than one of ten. Bounds for curves of a million runs took under 0.1 s.

A chain or departures take one pass over one curve for each different part of the other, leaving out parts that can't hold the worst case. What a link has left after batches or a token bucket may have a run for almost every tick, but has few different parts. So two sensors that each send every 100,000 ticks, over two links of 25 per 2, took 0.2 s, and two token buckets with rates of five digits took 0.1 s on one link. Ten times the period, or one more digit, takes ten times as long.

A network takes a few calls for each step of each route: 100,000 token buckets at one stage took 1 s, and so did one through 100,000 stages. A hub with 100,000 copies took under 1 s.

Small numbers can still ask for a lot of time or memory:
- **Two long curves with little pattern, at equal or close rates.** The time to chain them, or for departures, grows with the product of their sizes. Two random curves of 3,000 runs took 0.5 s. A line of equal links that three or more flows share comes near that, if their rates have many digits or their periods share few factors. Three token buckets of five digits took 8 s and 550 MB on two links, where they take 0.2 s on one, and other such networks took 20 s.
- **A rate with many digits.** Whole units aside, a in b ticks takes about 2 × min(a, b − a) runs, so `Rate(333_333_333, per: 1_000_000_000)` needs 16 GB, where `Rate(1, per: 3)` takes two runs. Round arrivals up and service down, and the bounds stay safe.
- **A large result.** A sum or a leftover may repeat only after the least common multiple of the two periods, and a chain of stages with equal or close rates may take that long to settle. Batch services of 1,009 per 1,009 ticks and 1,013 per 1,013 chain to half a million runs, and periods near 100,000 would need billions. A network adds up all the flows at each stage, so their periods had better share factors: a camera every 16,667 ticks and a sensor every 100,000 needed over 3 GB on two links. A link's own cycle counts too: what one of 25 per 2 has left after a flow with a period of a billion ticks has a billion runs. Departures have a run for each cycle that a stage takes to clear a large batch.
- **A large step on the way to a chain or to departures.** Where a large batch meets a stage with a short cycle, such as 3 per 2 ticks, there can be a run for each cycle that the batch takes, even if the result has only a few.
- **Equal or very close rates, at long periods.** Bounds need no more memory than their curves, but may then have to visit each run of the lap, and so may a minimum, a leftover or departures. A bound for batches of 1,000,003 and 999,983 took 0.1 s, and that grows in step with the periods. However slowly two cycles close, only a few laps are visited for each digit of the tick at which they cross, so the leftover of a stage that's almost full is quick if its lap is short.

The package sets no limit, so billions of runs use up the memory. Choose ticks so that the periods are small or share factors, and limit work on curves from outside:

```stet
limits = tasks.Limits { cpu: :total(30s), memory: 64 << 20 }
joined = tasks.isolated(limits: limits, () => a.convolve(b))
```

## What's proved
These hold at every tick, however far into the tails, whenever the calls give an answer. The laws about several calls are in proved.stet.

The first two are about real traffic. In them, work is *waiting* at a stage from the tick in which it arrives until it leaves, and it takes no time between stages. So work that's riding a belt or a long cable counts as waiting. A lightly used belt can always have work on it, yet deliver less than its rate, so the proofs cover it only as an unshared stage of a line, and not in a `Network`.
- **No buffer overflows, and nothing is late, on a line of any length.** Take the `leftover` of each shared stage, `chain` the stages, and the bounds hold for the real line, whichever flow each shared stage serves first. That takes these as given:
  - Your flow and each unshared stage keep to their curves, and your flow's own work stays in order.
  - A shared stage begins empty, and serves its curve in every stretch of ticks in which it has work waiting.
  - The other traffic keeps to its curve *as it reaches that stage*. An earlier stage may have bunched it up, which a `Network` allows for.
- **In a network, no flow exceeds its curve at any stage, no buffer overflows, and nothing is late,** whichever flow each stage serves first. Nothing is assumed about a flow's shape past its source. That takes these as given:
  - Each source keeps to its curve, and each flow's own work stays in order.
  - Each stage begins empty, and serves its curve in every stretch of ticks in which it has work waiting.
  - Until their routes part, a flow and its copies are the same work, which each stage holds and serves once.
- **The departures' curve is exact.** It's 0 in no ticks, and from then on the greatest arrivals(t + u) − service(u). The answer is unbounded, with both rates, just when the arrivals outpace the service.
- **A network's numbers follow these rules:**
  - Every flow counts at each stage that it takes, except that a flow and its copies count once until their routes part.
  - A flow's service at a stage is the leftover after the other flows, or 0 if one of them has no curve. Its departures are its arrivals at the next stage.
  - A flow's bounds are for its curve at its source and the chain of its services.
  - A stage's load is the sum of its flows' rates at their sources.
  - A stage's buffer is the least that covers the sum of the curves there. It's unbounded just when no number would do, or the load is above the stage's rate.
- **No flow is given numbers for another curve** than the one that you gave it, or gave its original. `Flow.copy_of` makes a flow with no curve, and with the name, route and original that you gave.
- **Any of a flow and its copies can be called the original, and the numbers stay the same,** if the lists keep their order.
- **The text of a flow, of a stage and of a network's refusal is one line,** whatever the names. That the report joins one of those for each flow and stage is only tested.
- **A bound is exact.** It covers the gap between the two curves, and no smaller number does. The answer is unbounded, with both curves' rates, just when no number would do, and is then never an `Overflow`. That's always so if arrivals outpace service.
- **A convolution or a chain is the cheapest way to split the ticks between its stages.** The same stages in any order give curves that are `==`, and so does chaining the chains of two parts of a line.
- **The leftover is the most by which the service has led the traffic so far.**
- **Two curves are `==` just when they agree at every tick,** and two rates just when they're the same fraction.
- **Each way to make a curve makes the one in the table,** and sums, minimums and `at` are exact. `opening` and `cycle` make the curve again, no runs that make it take fewer ticks, and `rate` is the cycle's.
- **Good input gets an answer** from each way to make a curve, from `at` and from `plus`, except as the table of overflows says. A bound that fits is given, if the lap fits too or the service pulls away.

The compiler also proves that every index and conversion is in range. Some things are only checked at run time, and would panic: a few 128-bit sums, the depth of two recursions, a sum and a lookup in their plan, a few lookups in a network, and that a network takes each flow through its stages once and in turn. Nothing is proved about time or memory.

## What's only tested
- That `min`, `convolve`, `chain`, `leftover` and `departures` give a curve, since their proofs would allow an `Overflow` on any input. They're tried on small curves, on those curves with ticks and work magnified by up to 2^40 (2^32 for three stages), on batches at unrelated periods up to 2^58, and on a few others. Nothing checks how near the limit they can go.
- That a good network is accepted, whichever flow is the original, and that a bad network or copy is refused for the right reason.
- A network's list of overloaded stages, that an unbounded buffer always shows the stage's load, which flows are named as having no curve, and reading by name.
- That the order of a network's lists changes no number, and that passing two stages in turn gives the departures of their chain.
- That a long run beside a cycle, or two cycles that close slowly, are passed without a visit to each cycle.
- That small networks of batches and token buckets take seconds at most, which test/links.stet tries on 25 drawn ones.
- That some real traffic reaches a bound, for a few token buckets. It needn't for every curve, or in a network.
- Which failure bad input gets, and the words of all text.

The tests compare the operations with plain lists, networks with their rules followed word for word, and the bounds with lines and networks that run tick by tick. test/large.stet does a million ticks, and networks of 100,000 flows, copies or stages. NOTES.md has the package's rules, and any open questions.
