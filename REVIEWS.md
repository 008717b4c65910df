# Reviews

## 2027-01-07, at 6350edb
One bug, which is about time. No wrong number and no panic.

### Bug: a network of two links and two flows takes minutes
Two sensors each send 100 bytes every 100 ms over two 100 Mbit/s links, in bytes and microseconds:

```stet
link = Curve.rate_latency(Rate(25, per: 2), latency: 10)
message = Curve.batch_arrivals(100, period: 100_000)
Network([Stage { name: "a", service: link }, Stage { name: "b", service: link }], [
  Flow { name: "x", arrivals: message, route: ["a", "b"] },
  Flow { name: "y", arrivals: message, route: ["a", "b"] },
])
```
- **The right answer,** within seconds: each flow has backlog 100 and delay 44, and each buffer is 200. A plain model gives that, and so does the package at every shorter period below, since the links clear a message long before the next.
- **What it did:** it had no answer after 500 s of processor time, when I stopped it. Periods of 1,000, 4,000, 10,000, 20,000 and 40,000 took 0.2, 2, 13, 51 and 158 s. The same network in bits, with `Rate(100)` and batches of 800, takes under 1 ms.
- **It isn't rare, and doesn't need equal rates.** On the same links, batches of 100,000 per 40,000 beside a bucket of 1,500 and 1 per tick took 63 s. Of 200 drawn Ethernet networks, with up to six links and four flows, and some copies, 34 were stopped at 5 s.
- **Copies multiply it.** With a period of 1,000, give x 1,000 copies that each take a, b and a port of their own (server 125, latency 10). That took 54 s, where x and y alone took 0.1 s.
- **Why it counts,** though the owner has set no limit on work, and README.md says that chaining grows with the product of two curves' runs: no answer here is huge. At a period of 4,000, a flow's chained service has 7,951 runs, and that only doubles with the period, while the time grows fourfold. Each curve given has a few runs, the rate has few digits, and the periods share their factors, as README.md advises.

### For the owner to decide
README.md or NOTES.md names each of these, but each could hurt a user.
1. **Copies that part and meet again count twice, though the ticket says once.** With every stage a server 10, latency 1, x (batches of 60 per 10) takes A, B, D, and its copy takes A, C, D. D is overloaded, with 12 per tick against 10, and both flows are unbounded. By the ticket's words, D's load is 6. Counting twice is the safe answer, unless D drops duplicates. It's the open question in NOTES.md.
2. **A copy's `arrivals` field can give numbers that are too low, with no warning.** A flow of 90 per 10 with `original: "x"` is accepted, and gets buffers of 60, for x's curve. And `Flow.copy_of` fills the field with a curve of no work. So for such a copy y, `backlog_bound(y.arrivals, service)` is "at most 0", and so are both bounds of `Flow { ..y, original: none }`.
3. **Small networks can use up the memory.** Each of these passed my limit of 4 GB in about 5 s or less:
   - Cameras at 25, 30 and 60 frames a second (batches of 100,000 per 40,000, 33,333 and 16,667), on one link (server 125, latency 10). The first two alone take 21 ms.
   - One flow of 4 GB an hour (batches of 4,000,000,000 per 3,600,000,000), on one of the bug's links. `backlog_bound` and `delay_bound` answer for the same two curves at once.
4. **A pure delay written with `Rate(Int.max_value())` fails the network with `Overflow`,** even as its only stage (latency 5, with a bucket of 5 and 1 per tick). The two bounds by themselves give 10 and 5. A rate of 10^12 works.
5. **A name with a line break adds a line to the report,** which can begin like a stage's line. That matters only if names come from outside.
6. **The network's proofs don't cover a stage whose latency is travel time,** which is how a reader may take the belt in README.md. They assume that a stage serves its curve whenever it holds work. A belt of 45 ticks that carries 1 per tick always holds some, and never delivers its 2 per tick. I found this by reading the claims, and know of no bound that such a belt breaks.

### What I tried
All of it was through a separate program that imports the package.
- 1,500 drawn small networks with copies, zero rates, equal rates, overloads and flows with no curve. Each whole report matched a plain model written for this review, which counts copies that meet again as NOTES.md does. No number changed with the lists in another order and the originals drawn again.
- Bad copies, routes and loops, a repeated flow, copies of each other, an empty network, and odd names. Each refusal named the right flow or stage.
- 1,800 drawn calls and networks, half with numbers up to 2^24 and half up to 2^63 − 1. None panicked, and none of the first half overflowed. I stopped 92 at 1 s.
- Times for 2,000 networks of the ticket's size (3 ms at most), and the Ethernet ones above. Reading each of 100,000 flows by its name took 11 s in all.
