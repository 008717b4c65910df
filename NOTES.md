# Notes

## Open questions
None.

## Rules that must always hold
1. No buffer overflows, and nothing is late: traffic and stages that keep to their curves never pass a bound.
2. A bound is exact: one less wouldn't be enough for the curves as written, however far into the tails the worst case lies.
3. When long-run arrivals outpace service, I'm told "unbounded" and both rates, and never a number or a curve.
4. A chain's curve is the cheapest way to split each period between its stages, and it's the same curve in any order or grouping.
5. The service left for other traffic is all that the first traffic can't take, and no more.
6. A number that's too large is reported, and never wrapped, rounded or cut off.
7. In a network, if each source and each stage keeps to its curve, then no flow exceeds its curve at any stage, no buffer overflows, and nothing is late. I vouch for no traffic past its source.
8. The departures' curve is exact at every tick.
9. A network with no copies has all the numbers that it had before there were copies.
10. It changes no number which of a flow and its copies I call the original.
11. No flow is given numbers for a curve other than the one that I gave it, or gave its original.
12. The report has exactly one line for each flow and each stage.

## Other rules
The owner has settled these seven:
- "Exact" means the curves as written, so real traffic needn't reach a bound.
- A shared stage keeps its curve in every stretch of ticks in which it has work waiting. A chain needn't, so take the leftover of each shared stage, and then chain.
- If both curves level off, and the service stops short of the arrivals, the delay is unbounded with both rates 0. The backlog is finite.
- There's no limit on work, so a call that needs billions of runs is tried.
- A chain may overflow on the way, even if its curve would fit.
- One number that's too large fails the whole network, even if another order of the flows would have fitted.
- Copies that part and meet again count separately from there on, and are other traffic to one another.

And we chose these:
- Time is counted in whole ticks, and work is measured between them. Work that's served in the tick in which it arrives has no delay and needs no buffer.
- A delay bound assumes that a flow's own work is served in the order in which it arrived.
- A chain of no stages is refused, since it would serve any amount at once, and no curve of whole numbers says that.
- Where a flow has no curve, it shows the two rates of the stage at which it first outpaced its service.
- A flow with no curve still gets the leftover of a stage, unless other traffic there has none either.
- Names are compared exactly, and may be any text. A stage and a flow may have the same name. A backslash in a name is shown as it is, so two names can look alike in the report.
- A network with several faults is refused for one of them: a repeated name first, then a bad route, then a bad copy or a missing curve, and then a loop.
- Until their routes part, a flow and its copies count once in a stage's load, its buffer and the service left for others, and aren't other traffic to one another.
- A copy may hold a curve if it's equal to its original's. If an original has no curve, the refusal names it, and not its copies.
