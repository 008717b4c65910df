# Notes

## Rules that must always hold
1. If each source and each stage keeps to its curve, then no buffer overflows, nothing is late, and no flow exceeds its curve at any stage of a network. A network assumes nothing about traffic past its source.
2. Answers are exact for the curves as written, however far into the tails the worst case lies. One less than a bound wouldn't be enough, and the departures' curve is exact at every tick.
3. When long-run arrivals outpace service, the answer is "unbounded" with both rates, and never a number or a curve.
4. A chain's curve is the cheapest way to split each period between its stages, and it's the same curve in any order or grouping.
5. The service left for other traffic is all that the first traffic can't take, and no more.
6. A number that's too large is reported, and never wrapped, rounded or cut off.
7. It changes no number which of a flow and its copies is called the original.
8. No flow is given numbers for a curve other than the one that it, or its original, was given.
9. The report has exactly one line for each flow and each stage.

## Other rules
- Work is measured between ticks, so work that's served in the tick in which it arrives has no delay and needs no buffer.
- If both curves level off, and the service stops short of the arrivals, the delay is unbounded with both rates 0. The backlog is finite.
- A chain of no stages is refused, since it would serve any amount at once, and no curve of whole numbers says that.
- A network may overflow even if another order of its flows would have fitted.
- Where a flow has no curve, it shows the two rates of the stage at which it first outpaced its service.
- A flow with no curve still gets the leftover of a stage, unless other traffic there has none either.
- Names are compared exactly, and a stage and a flow may have the same name. A backslash in a name is shown as it is, so two names can look alike in the report.
- A network with several faults is refused for one of them: a repeated name first, then a bad route, then a bad copy or a missing curve, and then a loop.
- If an original has no curve, the refusal names it, and not its copies.

In the rules on overflow, a number *fits* if it's at most 2^63 − 1. The *lap* of two curves is the longer opening plus the least common multiple of their periods.
- `from_totals` and the batch curves never overflow, and nor do the bounds or `departures` where the answer is "unbounded".
- `from_runs` overflows just when the ticks or the work of all its runs don't fit.
- `token_bucket` overflows just when `1 + rate.ticks`, or the work in that many ticks, doesn't fit, and `rate_latency` just when `latency + rate.ticks` doesn't.
- `at` overflows just when its answer doesn't fit, and `plus` just when the lap, or the sum at its end, doesn't.
- A bound that fits is given if the lap fits too, or if by tick 2^63 − 1 the service leads by the work of both cycles.
- `min`, `convolve`, `chain`, `leftover` and `departures` may overflow though their result would fit, if the lap or the work in it is near the limit or past it. So a chain may overflow in one order and not in another. `departures` also may if its result's work is near the limit.
