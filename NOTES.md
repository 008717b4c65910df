# Notes

## Open questions
- **Is "exact" meant for the curves as written, or for traffic that obeys them?** We take the curves as written: the bounds are the widest gaps between the two. If an arrival curve contradicts itself (1 in any one tick, but 10 in any two), the bounds are safe, but no real traffic may reach them.
- **What does a stage promise when it's shared?** The service left for other traffic is only right for a stage that serves at least its curve in *every* stretch of ticks in which it has work waiting (a strict service curve). We assume that, and assume nothing about which traffic goes first. A chain doesn't keep that promise even if its stages do, so take the leftover of each shared stage, and then chain.
- **What if arrivals don't outpace service, and work still waits forever?** That happens when both curves level off, and the service stops short of the arrivals. The delay is then unbounded, with both rates shown as 0, and the backlog is finite.
- **Should the package work out a flow's curve as it leaves a stage?** SPEC.md doesn't list that, so it doesn't. But `leftover` needs the other traffic's curve as it reaches the shared stage. A caller who passes the source's curve, after an earlier stage has bunched the traffic up, gets bounds that can be too low, with no warning. A call for it (deconvolution) would close that gap.
- **Should a call that needs billions of runs be refused?** SPEC.md sets no limit, so the call tries, and may take hours or use up the memory. README.md lists the cases under Cost. The alternatives are a limit that the caller can set, or new algorithms for chains and for equal rates.
- **Should a chain whose curve fits always be given?** Today a step on the way can overflow, so one order may give `Overflow` where another gives the curve. The likeliest case is a pure delay written as `rate_latency(Rate(Int.max_value()), latency)`. A rate as high as the other stages' steepest tick gives the same chain. The alternative is to store wider numbers, at a cost in memory and time.

## Rules that must always hold
1. No buffer overflows, and nothing is late: traffic and stages that keep to their curves never pass a bound.
2. A bound is exact: one less wouldn't be enough, however far into the tails the worst case lies.
3. When long-run arrivals outpace service, I'm told "unbounded" and both rates, and never a number.
4. A chain's curve is the cheapest way to split each period between its stages, and it's the same curve in any order or grouping.
5. The service left for other traffic is all that the first traffic can't take, and no more.
6. A number that's too large is reported, and never wrapped, rounded or cut off.

## Other rules
- Time is counted in whole ticks, and work is measured between them. Work that's served in the tick in which it arrives has no delay and needs no buffer.
- A delay bound assumes that a flow's own work is served in the order in which it arrived.
- The other traffic at a shared stage is described as it reaches that stage, and not as it left its source.
- A chain of no stages is refused, since it would serve any amount at once, and no curve of whole numbers says that.
