# minplus
Exact worst-case delay and backlog for anything that flows through a chain of servers, such as packets, jobs or parcels. You describe the most work that can arrive in any number of ticks, and the least that each stage will serve, as whole-number curves that eventually repeat. The answers cover the curves' infinite tails, with no rounding and no horizon to choose.

Add it to a program with `stet add PATH_TO_THIS_FOLDER local/minplus`.

```stet
import local/minplus { Curve, Rate, backlog_bound, chain, delay_bound, leftover }

fn main() {
  // A scanner reads 1 item a tick, after 2 ticks to wake. Express mail goes first.
  scanner = Curve.rate_latency(Rate(1), latency: 2)
  express = Curve.token_bucket(5, Rate(1, per: 4))

  belt = Curve.rate_latency(Rate(2), latency: 45)
  lift = Curve.batch_service(12, period: 20)
  line = chain([leftover(scanner, express), belt, lift])

  vans = Curve.batch_arrivals(30, period: 60)
  match backlog_bound(vans, line) {
    :at_most(parcels) => Console.print("leave room for {parcels} parcels")
    :unbounded(rates) => Console.print("{rates.arrivals} is more than {rates.service}")
  }

  Console.print("delay: {delay_bound(vans, line)}")
  Console.print("with fuller vans: {delay_bound(Curve.batch_arrivals(40, period: 60), line)}")
}
```
```text
leave room for 61 parcels
delay: at most 121
with fuller vans: unbounded (arrivals 2 per 3 ticks, service 3 per 5 ticks)
```
demo/main.stet is the same line as a program to start from.

## Calls
| To make a curve | Its work in t ticks |
|-|-|
| `Curve.token_bucket(burst, rate)` | burst + rate × t, rounded up, and 0 in no ticks |
| `Curve.rate_latency(rate, latency)` | rate × (t − latency), rounded down, and 0 until then |
| `Curve.batch_arrivals(size, period)` | size for each period that has begun |
| `Curve.batch_service(size, period)` | size for each period that has ended |
| `Curve.from_totals([0, 5, 5, 6], period: 2)` | The totals given, and then the growth of their last `period` ticks again and again: 6, 7, 7, 8 |
| `Curve.from_runs(opening, cycle)` | Each `Run { ticks, work_per_tick }` of the opening once, and of the cycle forever |

| To use curves | What you get |
|-|-|
| `chain(stages)`, `a.convolve(b)` | The service of stages in a row |
| `backlog_bound(arrivals, service)` | The most work that can be inside at once: `:at_most(work)` or `:unbounded(rates)` |
| `delay_bound(arrivals, service)` | The most ticks that work can take: `:at_most(ticks)` or `:unbounded(rates)` |
| `leftover(service, traffic)` | The service that's left for others. Use it on a single stage, before you chain. The stage has to keep its curve whenever it's busy |
| `a.plus(b)`, `a.min(b)` | The arrivals of two flows together, or of one that keeps to two limits |
| `at(ticks)`, `rate()`, `opening()`, `cycle()`, `==`, `"{curve}"` | A curve's work, its long-run rate, its runs, whether two agree at every tick, and its text |

A curve begins at 0 and never falls. Numbers that don't make one fail with `Invalid`. A call fails with `Overflow` if its answer, or a step on the way, needs a count of ticks or work beyond 2^63 − 1.

## Cost
A curve is stored as runs of one slope, at 24 bytes each, so a latency or a burst of a trillion costs little more than one of ten. Bounds for curves of a million runs took under 0.1 s, and chaining two of 3,000 runs took 1 s. That grows with the product of their sizes.

An exact result can have far more runs than its inputs. A sum or a leftover may repeat only after the least common multiple of the two periods, and a chain of stages with equal or close rates may take that long to settle. Batch services of 1,009 per 1,009 ticks and 1,013 per 1,013 chain to half a million runs, and periods near 100,000 would need billions. Bounds need no more memory than their curves, but if the two rates are equal, they may have to visit each run of that common period. The package sets no limit, so a result of billions of runs uses up the memory. Choose ticks so that the periods are small or share factors, and limit work on curves from outside:

```stet
limits = tasks.Limits { cpu: :total(30s), memory: 64 << 20 }
joined = tasks.isolated(limits: limits, () => a.convolve(b))
```

## What's proved
These hold at every tick, however far into the tails, whenever a call gives an answer.
- **A bound is exact.** It covers the gap between the two curves, and no smaller number does. The answer is unbounded only if no number would do, and it then has both curves' rates. If arrivals outpace service, it's always unbounded, and never an `Overflow`.
- **No buffer overflows, and nothing is late,** for any traffic and stage that keep to their curves. Two such stages in a row keep to their convolution (proved.stet).
- **A convolution or a chain is the cheapest way to split the ticks between its stages.** Swapping two stages, or regrouping three, gives the same work at every tick.
- **The leftover is the most by which the service has led the traffic so far,** and a busy stage serves at least that much of the rest.
- Sums, minimums and `at` are exact, and `from_totals`, `token_bucket` and `rate_latency` make the curves in the table.

The compiler also proves that every index and conversion is in range. A few 128-bit sums and the depth of one recursion are checked at run time.

## What's only tested
- That calls give an answer, and don't refuse good input or report `Overflow` needlessly. The proofs would allow that.
- That curves which agree at every tick are `==`, and that `opening` and `cycle` are the shortest runs that make the curve.
- `from_runs`, the two batch curves, that rates are in lowest terms, and all text.

The tests compare the operations with plain lists, and the bounds with queues that run tick by tick. test/large.stet does a million ticks. NOTES.md has the package's rules, and the questions that SPEC.md leaves open.
