# Reviews

## 2027-01-07, at 6350edb
One bug, which is about time. No wrong number and no panic.

### Bug: a network of two links and two flows takes minutes
Two sensors each send 100 bytes every 100 ms over two 100 Mbit/s links, in bytes and microseconds:

```stet
link = Curve.rate_latency(Rate(25, per: 2), latency: 10)
message = Curve.batch_arrivals(100, period: 100_000)
Network([Stage { name: "a", service: link }, Stage { name: "b", service: link }], [
  Flow { name: "x", arrivals: message, route: ["a", "b"] },
  Flow { name: "y", arrivals: message, route: ["a", "b"] },
])
```
- **The right answer,** within seconds: each flow has backlog 100 and delay 44, and each buffer is 200. A plain model gives that, and so does the package at every shorter period below, since the links clear a message long before the next.
- **What it did:** it had no answer after 500 s of processor time, when I stopped it. Periods of 1,000, 4,000, 10,000, 20,000 and 40,000 took 0.2, 2, 13, 51 and 158 s. The same network in bits, with `Rate(100)` and batches of 800, takes under 1 ms.
- **It isn't rare, and doesn't need equal rates.** On the same links, batches of 100,000 per 40,000 beside a bucket of 1,500 and 1 per tick took 63 s. Of 200 drawn Ethernet networks, with up to six links and four flows, and some copies, 34 were stopped at 5 s.
- **Copies multiply it.** With a period of 1,000, give x 1,000 copies that each take a, b and a port of their own (server 125, latency 10). That took 54 s, where x and y alone took 0.1 s.
- **Why it counts,** though the owner has set no limit on work, and README.md says that chaining grows with the product of two curves' runs: no answer here is huge. At a period of 4,000, a flow's chained service has 7,951 runs, and that only doubles with the period, while the time grows fourfold. Each curve given has a few runs, the rate has few digits, and the periods share their factors, as README.md advises.

### For the owner to decide
README.md or NOTES.md names each of these, but each could hurt a user.
1. **Copies that part and meet again count twice, though the ticket says once.** With every stage a server 10, latency 1, x (batches of 60 per 10) takes A, B, D, and its copy takes A, C, D. D is overloaded, with 12 per tick against 10, and both flows are unbounded. By the ticket's words, D's load is 6. Counting twice is the safe answer, unless D drops duplicates. It's the open question in NOTES.md.
2. **A copy's `arrivals` field can give numbers that are too low, with no warning.** A flow of 90 per 10 with `original: "x"` is accepted, and gets buffers of 60, for x's curve. And `Flow.copy_of` fills the field with a curve of no work. So for such a copy y, `backlog_bound(y.arrivals, service)` is "at most 0", and so are both bounds of `Flow { ..y, original: none }`.
3. **Small networks can use up the memory.** Each of these passed my limit of 4 GB in about 5 s or less:
   - Cameras at 25, 30 and 60 frames a second (batches of 100,000 per 40,000, 33,333 and 16,667), on one link (server 125, latency 10). The first two alone take 21 ms.
   - One flow of 4 GB an hour (batches of 4,000,000,000 per 3,600,000,000), on one of the bug's links. `backlog_bound` and `delay_bound` answer for the same two curves at once.
4. **A pure delay written with `Rate(Int.max_value())` fails the network with `Overflow`,** even as its only stage (latency 5, with a bucket of 5 and 1 per tick). The two bounds by themselves give 10 and 5. A rate of 10^12 works.
5. **A name with a line break adds a line to the report,** which can begin like a stage's line. That matters only if names come from outside.
6. **The network's proofs don't cover a stage whose latency is travel time,** which is how a reader may take the belt in README.md. They assume that a stage serves its curve whenever it holds work. A belt of 45 ticks that carries 1 per tick always holds some, and never delivers its 2 per tick. I found this by reading the claims, and know of no bound that such a belt breaks.

### What I tried
All of it was through a separate program that imports the package.
- 1,500 drawn small networks with copies, zero rates, equal rates, overloads and flows with no curve. Each whole report matched a plain model written for this review, which counts copies that meet again as NOTES.md does. No number changed with the lists in another order and the originals drawn again.
- Bad copies, routes and loops, a repeated flow, copies of each other, an empty network, and odd names. Each refusal named the right flow or stage.
- 1,800 drawn calls and networks, half with numbers up to 2^24 and half up to 2^63 − 1. None panicked, and none of the first half overflowed. I stopped 92 at 1 s.
- Times for 2,000 networks of the ticket's size (3 ms at most), and the Ethernet ones above. Reading each of 100,000 flows by its name took 11 s in all.

## 2027-01-07, a second look, at 7dec2de
Two more bugs, both about time. No wrong number and no panic. I didn't go over the first review's findings again, and no code has changed since.

### Bug: two token buckets on one link take four minutes
Two flows send 43,211 and 25,033 bytes in each 100 ms over one gigabit link, in bytes and microseconds:

```stet
Network([Stage { name: "link", service: Curve.rate_latency(Rate(125), latency: 10) }], [
  Flow { name: "x", arrivals: Curve.token_bucket(1500, Rate(43_211, per: 100_000)), route: ["link"] },
  Flow { name: "y", arrivals: Curve.token_bucket(1500, Rate(25_033, per: 100_000)), route: ["link"] },
])
```
- **The right answer,** within seconds: the backlogs are 1,510 and 1,506, both delays are 34, and the buffer is 3,008. Plain lists give that, and so do `leftover`, `plus` and the two bounds, in 59 ms in all.
- **What it did:** it gave those numbers after 235 s. With rates of 433 and 251 per 1,000 it took 22 ms, and with 4,321 and 2,503 per 10,000 it took 2 s, so each digit costs a hundredfold. Twenty flows at whole kbit/s (rates per 8,000) took 7 s.
- **Why it counts,** though README.md advises rounding a rate with many digits, and says that the time for departures grows with the product of two curves' runs: five digits is an ordinary measured rate, the link is under 1% used, and no curve in the answer passes 87,000 runs, or 2 MB.
- **It isn't the first review's bug again,** since there's one stage, and nothing to chain. `departures` of one such bucket from the other's leftover is slow by itself: 1 s, at rates of 4,321 and 2,503 per 8,000.

### Bug: the leftover of a stage that's almost full takes minutes, for a curve of three runs
A backup of 2 GB an hour can be a minute late, and a stage takes one byte more than that each hour:

```stet
link = Curve.rate_latency(Rate(2_000_000_000), latency: 60)
:curve(late) = departures(Curve.batch_arrivals(2_000_000_000, period: 3600), link) else panic("it keeps up")
leftover(Curve.batch_service(2_000_000_001, period: 3600), late)
```
- **The right answer,** at once, is `Curve.rate_latency(Rate(1, per: 3600), latency: 7_200_000_000_000)`. After k hours the stage has served k batches and k + 1 have come, so it leads by k − 2,000,000,000.
- **What it did:** it gave that curve after 183 s. The time goes with the batch's size over the spare work: 10 bytes to spare took 16 s, and 1,000 took 0.15 s. With none to spare, or a backup that's never late, it takes under 1 ms.
- **It also holds up "unbounded".** Make those two the stages of a `Network`, with the backup through both, and a bucket of 0 and 1 per tick at the second. That stage is overloaded, and it took 173 s to say so.
- **Why it counts:** README.md says that "two cycles that close slowly are passed without a visit to each cycle". It warns of close rates only at long periods, for a visit to each run of the lap, and this lap has four runs or so. It's the rarer bug, since the rates have to be very close, but a search for the smallest stage that's enough would try just such sizes. README.md's `tasks.isolated` does stop it.

### For the owner to decide
**Where flows share a long route, the bounds grow by a factor at each stage, and soon say nothing.** They're safe, and follow the rules, but README.md says only that real traffic needn't reach them. Send three flows (bucket 5, 3 per tick) down one line of stages (server 10, latency 1):

| Stages | Each flow's backlog | The last buffer | The most that the whole line can hold |
|-|-|-|-|
| 5 | 962 | 1,155 | 60 |
| 10 | 94,400 | 113,280 | 105 |
| 20 | 900,314,132 | 1,080,376,959 | 195 |
| 45 | `Overflow` | `Overflow` | 420 |

The last column is `backlog_bound` for the flows' sum and the stages' chain. At 2 per tick, which is 60% load, the last of 20 buffers is 439,239, against 135. Someone who builds these buffers pays for far too much.

### What I tried
All of it was through a separate program that imports the package.
- 6,000 drawn single calls on buckets, servers, batches and on-off curves, with round numbers up to 2.5 × 10^10. No bound took over 0.2 s. The one `Overflow` was within README.md's table. I stopped 64 other calls at 2 s, mostly leftovers of a short cycle after a very long one, which README.md warns of, and didn't run those to the end.
- A jagged curve of 200,000 ticks against itself, and on either side of seven simple curves, in 75 calls. None took over 0.5 s.
- The first review's doubt about belts: 3,000 drawn networks whose latencies are travel time, each run tick by tick 12 times, with drawn phases and priorities. No delay, backlog or buffer passed its bound.
- A `chain` of two stages given as one shared `Stage`, which NOTES.md warns against. In 7,430 drawn cases, some with stages that serve early, real traffic broke no flow's bound.
- A loop through 200,000 stages, which was refused in 0.1 s, and a line of 3,000 stages with cross traffic at each.
- Building or changing a `Rate`, or building a `Network`, without its checks, which the compiler refuses. `stet add` and `stet release` both pass.
