# minplus
Exact worst-case delay and backlog for anything that flows through a chain of servers, such as packets, jobs or parcels. You describe the most work that can arrive in any number of ticks, and the least that each stage will serve, as whole-number curves that eventually repeat. The answers cover the curves' infinite tails, with no rounding and no horizon to choose.

Add it to a program with `stet add PATH_TO_THIS_FOLDER local/minplus`.

```stet
import local/minplus { Curve, Rate, backlog_bound, chain, delay_bound, leftover }

fn main() {
  // A scanner reads 1 item a tick, after 2 ticks to wake. Express mail goes first.
  scanner = Curve.rate_latency(Rate(1), latency: 2)
  express = Curve.token_bucket(5, Rate(1, per: 4))

  belt = Curve.rate_latency(Rate(2), latency: 45)
  lift = Curve.batch_service(12, period: 20)
  line = chain([leftover(scanner, express), belt, lift])

  vans = Curve.batch_arrivals(30, period: 60)
  match backlog_bound(vans, line) {
    :at_most(parcels) => Console.print("leave room for {parcels} parcels")
    :unbounded(rates) => Console.print("{rates.arrivals} is more than {rates.service}")
  }

  Console.print("delay: {delay_bound(vans, line)}")
  Console.print("with fuller vans: {delay_bound(Curve.batch_arrivals(40, period: 60), line)}")
}
```
```text
leave room for 61 parcels
delay: at most 121
with fuller vans: unbounded (arrivals 2 per 3 ticks, service 3 per 5 ticks)
```
demo/main.stet is the same line as a program to start from.

## Calls
| To make a curve | Its work in t ticks |
|-|-|
| `Curve.token_bucket(burst, rate)` | burst + rate × t, rounded up, and 0 in no ticks |
| `Curve.rate_latency(rate, latency)` | rate × (t − latency), rounded down, and 0 until then |
| `Curve.batch_arrivals(size, period)` | size for each period that has begun |
| `Curve.batch_service(size, period)` | size for each period that has ended |
| `Curve.from_totals([0, 5, 5, 6], period: 2)` | The totals given, and then the growth of their last `period` ticks again and again: 6, 7, 7, 8 |
| `Curve.from_runs(opening, cycle)` | Each `Run { ticks, work_per_tick }` of the opening once, and of the cycle forever |

| To use curves | What you get |
|-|-|
| `chain(stages)`, `a.convolve(b)` | The service of stages in a row |
| `backlog_bound(arrivals, service)` | The most work that can be inside at once: `:at_most(work)` or `:unbounded(rates)` |
| `delay_bound(arrivals, service)` | The most ticks that work can take: `:at_most(ticks)` or `:unbounded(rates)` |
| `leftover(service, traffic)` | The service that's left for others. Use it on a single stage, before you chain. The stage has to keep its curve whenever it's busy |
| `a.plus(b)`, `a.min(b)` | The arrivals of two flows together, or of one that keeps to two limits |
| `at(ticks)`, `rate()`, `opening()`, `cycle()`, `==`, `"{curve}"` | A curve's work, its long-run rate, its runs, whether two agree at every tick, and its text |

A curve begins at 0 and never falls. Numbers that don't make one fail with `Invalid`. A call fails with `Overflow` if its answer, or a step on the way, needs a count of ticks or work beyond 2^63 − 1. Below, a number *fits* if it's no more than that, and the *lap* of two curves is the longer opening plus the least common multiple of their periods. A service *pulls away* if, by tick 2^63 − 1, it leads the arrivals by the work of both their cycles.

| Call | When it gives `Overflow` |
|-|-|
| `from_totals`, the batch curves | Never |
| `from_runs` | Just when the ticks or the work of all its runs don't fit |
| `token_bucket` | Just when `1 + rate.ticks`, or the work in that many ticks, doesn't fit |
| `rate_latency` | Just when `latency + rate.ticks` doesn't fit |
| `at` | Just when the answer doesn't fit |
| `plus` | Just when the lap, or the sum at its end, doesn't fit |
| The bounds | When the bound doesn't fit. If the lap doesn't fit and the service doesn't pull away, they may even though the bound does |
| `min`, `convolve`, `chain`, `leftover` | When the result's opening and cycle don't fit. They may even though those do, if the lap or the work in it is near the limit or past it. So a chain may in one order and not in another |

## Cost
A curve is stored as runs of one slope, at 24 bytes each, so a latency or a burst of a trillion usually costs little more than one of ten. Bounds for curves of a million runs took under 0.1 s, and chaining two of 3,000 runs took 1 s. That grows with the product of their sizes.

Small numbers can still ask for a lot of time or memory:
- **A rate with many digits.** Whole units aside, a in b ticks takes about 2 × min(a, b − a) runs, so `Rate(333_333_333, per: 1_000_000_000)` needs 16 GB, where `Rate(1, per: 3)` takes two runs. Round arrivals up and service down, and the bounds stay safe.
- **A large result.** A sum or a leftover may repeat only after the least common multiple of the two periods, and a chain of stages with equal or close rates may take that long to settle. Batch services of 1,009 per 1,009 ticks and 1,013 per 1,013 chain to half a million runs, and periods near 100,000 would need billions.
- **A large step on the way to a chain.** Where a large batch meets a stage with a short cycle, such as 3 per 2 ticks, there can be a run for each cycle that the batch takes, even if the result has only a few.
- **Equal or very close rates, at long periods.** Bounds need no more memory than their curves, but may then have to visit each run of the lap, and so may a minimum or a leftover. A bound for batches of 1,000,003 and 999,983 took 0.1 s, and that grows in step with the periods.

The package sets no limit, so billions of runs use up the memory. Choose ticks so that the periods are small or share factors, and limit work on curves from outside:

```stet
limits = tasks.Limits { cpu: :total(30s), memory: 64 << 20 }
joined = tasks.isolated(limits: limits, () => a.convolve(b))
```

## What's proved
These hold at every tick, however far into the tails, whenever the calls give an answer. The laws about several calls are in proved.stet.
- **No buffer overflows, and nothing is late, on a line of any length.** Take the `leftover` of each shared stage, `chain` the stages, and the bounds hold for the real line, whichever flow each shared stage serves first. That takes these as given:
  - Your flow and each unshared stage keep to their curves, and your flow's own work stays in order.
  - A shared stage begins empty, and serves its curve in every stretch of ticks in which it has work waiting.
  - The other traffic keeps to its curve *as it reaches that stage*. An earlier stage may have bunched it up.
- **A bound is exact.** It covers the gap between the two curves, and no smaller number does. The answer is unbounded, with both curves' rates, just when no number would do, and is then never an `Overflow`. That's always so if arrivals outpace service.
- **A convolution or a chain is the cheapest way to split the ticks between its stages.** The same stages in any order give curves that are `==`, and so does chaining the chains of two parts of a line.
- **The leftover is the most by which the service has led the traffic so far.**
- **Two curves are `==` just when they agree at every tick,** and two rates just when they're the same fraction.
- **Each way to make a curve makes the one in the table,** and sums, minimums and `at` are exact. `opening` and `cycle` make the curve again, no runs that make it take fewer ticks, and `rate` is the cycle's.
- **Good input gets an answer** from each way to make a curve, from `at` and from `plus`, except as the table of overflows says. A bound that fits is given, if the lap fits too or the service pulls away.

The compiler also proves that every index and conversion is in range. A few 128-bit sums and the depth of one recursion are checked at run time. Nothing is proved about time or memory.

## What's only tested
- That `min`, `convolve`, `chain` and `leftover` give an answer, since their proofs would allow an `Overflow` on any input. They're tried on small curves, on those curves with ticks and work magnified by up to 2^40 (2^32 for three stages), on batches at unrelated periods up to 2^58, and on a few others. Nothing checks how near the limit they can go.
- That a long run beside a cycle, or two cycles that close slowly, are passed without a visit to each cycle.
- That some real traffic reaches a bound, for a few token buckets. It needn't for every curve (NOTES.md).
- Which failure bad input gets, and all text.

The tests compare the operations with plain lists, and the bounds with lines of shared and unshared stages that run tick by tick. test/large.stet does a million ticks. NOTES.md has the package's rules, and the questions that SPEC.md leaves open.
