// Arrival and service curves, which give the exact worst-case delay and backlog of anything that
// flows through a chain or a network of servers.

pub module

// A number from a caller is refused or overflows, and never crashes the program.
must only panic explicitly

part src/proofs/minplus, src/proofs/runs

import ./src/convolution as splits { convolution }
import ./src/deconvolution { deconvolution }
import ./src/gaps { Gap, widest }
import ./src/inputs
import ./src/invalid { check_count, check_period }
import ./src/network
import ./src/overflow { narrow }
import ./src/pointwise { minimum, sum }
import ./src/polyline { Polyline }
import ./src/rate { in_lowest_terms }
import ./src/repeating { Repeating, Tick }
import ./src/sharing
import ./src/shortest { is_shortest, shortest_form }
import ./src/spare { best_lead }
import ./src/steady { add_period }

pub type Invalid = invalid.Invalid
pub type Overflow = overflow.Overflow
pub type Rate = rate.Rate

// `Network(stages, flows)` follows flows through stages that they share.
pub type Network = network.Network
pub type Stage = inputs.Stage
pub type Flow = inputs.Flow
pub type Hop = sharing.Hop
pub type FlowBounds = network.FlowBounds
pub type StageBounds = network.StageBounds
pub type InvalidNetwork = inputs.InvalidNetwork
pub type UnknownStage = inputs.UnknownStage

// The most work that can arrive, or the least that a stage will serve, in each number of ticks. It
// begins at 0, never falls, and eventually repeats. Two curves are `==` if they agree at every
// tick, however they were made.
pub type Curve { shape: Repeating }
  claim @shape.line.base == 0 and is_shortest(@shape)

Curve is Equal

// Shows the curve's runs as ticks x work per tick, as in "1x5, then 1x0 1x1 repeating".
Curve is Shown {
  fn text(self) -> Text {
    cycle = "{runs_text(@cycle())} repeating"
    if @shape.start == 0 { cycle } else { "{runs_text(@opening())}, then {cycle}" }
  }
}

fn runs_text(runs: [Run]) -> Text { runs.map(run => "{run.ticks}x{run.work_per_tick}").join(" ") }

// Some ticks in a row that each add the same work.
pub data Run { ticks: Int, work_per_tick: Int }

// Makes a curve from its totals for 0, 1, 2 and more ticks. After the last total, the growth of the
// last `period` ticks repeats, so [0, 5, 5, 6] with a period of 2 goes on 6, 7, 7, 8.
pub fn Curve.from_totals(totals: [Int], period: Int) -> Curve fails Invalid | Overflow {
  claim succeeds
    == (1 <= period < totals.size
      and totals[0] == 0
      and every t in 1..totals.size { totals[t - 1] <= totals[t] })

  claim if succeeds {
    every t, total in totals { result.value(t) == total }
  }

  claim if succeeds {
    every t: Tick {
      if t.n >= totals.size {
        result.value(t.n) - result.value(t.n - period)
          == totals[totals.size - 1] - totals[totals.size - 1 - period]
      }
    }
  }

  check_period(period)
  if totals.first() != 0 { fail Invalid.not_from_zero }
  if period >= totals.size { fail Invalid.period_too_long(period) }

  var line = Polyline.starting_at(0)
  for tick in 1..totals.size {
    invariant line.end == tick - 1 and line.base == 0
    invariant every t in 0..tick { line.value(t) == totals[t] }

    if totals[tick] < line.top { fail Invalid.falls_at(tick) }
    line.extend(1, totals[tick] - line.top)
  }

  Curve.of(Repeating(line, period))
}

// Makes a curve that grows by the runs of `opening` once, and then by those of `cycle` forever.
pub fn Curve.from_runs(opening: [Run], cycle: [Run]) -> Curve fails Invalid | Overflow {
  claim succeeds
    == (are_counts(opening)
      and are_counts(cycle)
      and ticks_in(cycle) >= 1
      and ticks_in(opening) + ticks_in(cycle) <= Int.max_value()
      and work_in(opening) + work_in(cycle) <= Int.max_value())

  claim if succeeds { is_made_of(result, opening, cycle) }
  claim if succeeds {
    result.start() <= ticks_in(opening) and result.period() <= ticks_in(cycle)
  }

  var line = Polyline.starting_at(0)
  add_runs(edit line, opening)
  start = line.end
  add_runs(edit line, cycle)
  period = line.end - start
  check_period(period)
  shape = Repeating(line, period)
  proof runs_repeat(shape, opening, cycle)
  Curve.of(shape)
}

fn add_runs(edit line: Polyline, runs: [Run]) {
  claim succeeds
    == (are_counts(runs)
      and max(old line.end + ticks_in(runs), old line.top + work_in(runs)) <= Int.max_value())

  claim if succeeds { has_added(line, old line, runs) }

  for done, run in runs {
    invariant are_counts(runs[..done]) and has_added(line, old line, runs[..done])

    proof one_more_run(runs, done)
    check_count(run.ticks)
    check_count(run.work_per_tick)
    line.extend(run.ticks, run.work_per_tick)
  }
}

// Arrivals of `burst` at once, on top of a steady rate: burst + rate * t, for t from 1. Part of a
// unit rounds up, so that the curve never understates what arrives.
pub fn Curve.token_bucket(burst: Int, rate: Rate) -> Curve fails Invalid | Overflow {
  spec first_total = burst + (rate.work + rate.ticks - 1) / rate.ticks
  claim succeeds == (burst >= 0 and max(1 + rate.ticks, first_total + rate.work) <= Int.max_value())
  claim if succeeds {
    every t: Tick {
      if t.n >= 1 {
        result.value(t.n) == burst + (rate.work * t.n + rate.ticks - 1) / rate.ticks
      }
    }
  }

  check_count(burst)

  var line = Polyline.starting_at(0)
  first = i128(rate.work) + rate.ticks - 1
  line.extend(1, narrow(burst + first / rate.ticks))
  add_period(edit line, rate, carry: Int(first % rate.ticks))
  shape = Repeating(line, rate.ticks)
  proof bucket_is_steady(shape, burst, rate, first)
  Curve.of(shape)
}

// Service that waits for `latency` ticks, and then keeps a steady rate: rate * (t - latency). Part
// of a unit rounds down, so that the curve never overstates what's served.
pub fn Curve.rate_latency(rate: Rate, latency: Int) -> Curve fails Invalid | Overflow {
  claim succeeds == (0 <= latency <= Int.max_value() - rate.ticks)
  claim if succeeds {
    every t: Tick {
      result.value(t.n) == rate.work * max(t.n - latency, 0) / rate.ticks
    }
  }

  check_count(latency)

  var line = Polyline.starting_at(0)
  line.extend(latency, 0)
  add_period(edit line, rate, carry: 0)
  shape = Repeating(line, rate.ticks)
  proof server_is_steady(shape, rate)
  Curve.of(shape)
}

// Arrivals of `size` at once, at least `period` ticks apart. A batch may come in the first tick.
pub fn Curve.batch_arrivals(size: Int, period: Int) -> Curve fails Invalid | Overflow {
  claim succeeds == (size >= 0 and period >= 1)
  claim if succeeds {
    every t: Tick {
      if t.n >= 0 { result.value(t.n) == size * ((t.n + period - 1) / period) }
    }
  }

  check_period(period)
  batch = Run { ticks: 1, work_per_tick: size }
  cycle = [batch, Run { ticks: period - 1, work_per_tick: 0 }]
  proof batch_comes_first(cycle, size, period)
  Curve.from_runs([], cycle)
}

// Service of `size` at once, every `period` ticks. The last batch may just have been missed.
pub fn Curve.batch_service(size: Int, period: Int) -> Curve fails Invalid | Overflow {
  claim succeeds == (size >= 0 and period >= 1)
  claim if succeeds {
    every t: Tick {
      if t.n >= 0 { result.value(t.n) == size * (t.n / period) }
    }
  }

  check_period(period)
  batch = Run { ticks: 1, work_per_tick: size }
  cycle = [Run { ticks: period - 1, work_per_tick: 0 }, batch]
  Curve.from_runs([], cycle)
}

// No work in any number of ticks.
internal fn Curve.zero() -> Curve fails Overflow {
  claim succeeds and every t: Tick { result.value(t.n) == 0 }

  var line = Polyline.starting_at(0)
  line.extend(1, 0)
  Curve.of(Repeating(line, 1))
}

fn Curve.of(shape: Repeating) -> Curve fails Overflow {
  proved require shape.value(0) == 0
  claim succeeds and every t: Tick { result.value(t.n) == shape.value(t.n) }
  claim succeeds and result.start() <= shape.start and result.period() <= shape.period

  Curve { shape: shortest_form(shape) }
}

// Returns the work in this many ticks.
pub fn Curve.at(self, ticks: Int) -> Int fails Invalid | Overflow {
  claim succeeds == (ticks >= 0 and @value(ticks) <= Int.max_value())
  claim if succeeds { result == @value(ticks) }

  check_count(ticks)
  narrow(@shape.at(ticks))
}

// Returns how fast the curve grows in the long run.
pub fn Curve.rate(self) -> Rate {
  claim result.work * @shape.period == @shape.gain * result.ticks

  in_lowest_terms(@shape.gain, @shape.period)
}

// Returns the runs that come before the curve repeats, in as few ticks as there can be.
pub fn Curve.opening(self) -> List<Run> {
  claim @has_runs(result, 0, @start())

  @runs(0, @shape.start)
}

// Returns the shortest cycle of runs that repeats after the opening.
pub fn Curve.cycle(self) -> List<Run> {
  claim @has_runs(result, @start(), @start() + @period())

  @runs(@shape.start, @shape.line.end)
}

fn Curve.runs(self, start: Int, end: Int) -> List<Run> {
  require 0 <= start <= end
  claim @has_runs(result, start, end)

  var runs = List<Run>(), tick = start
  while tick < end {
    invariant start <= tick <= end and @has_runs(runs, start, tick)

    stretch = @shape.stretch_at(tick)
    ticks = min(stretch.ticks, end - tick)
    runs.push(Run { ticks, work_per_tick: stretch.slope })
    proof one_more_run(runs, runs.size - 1)
    tick += ticks
  }

  runs
}

// Returns the sum at each tick, such as the arrivals of two flows together.
pub fn Curve.plus(self, other: Curve) -> Curve fails Overflow {
  spec last = lap_end(self, other)
  claim succeeds == (max(last, @value(last) + other.value(last)) <= Int.max_value())
  claim if succeeds {
    every t: Tick { result.value(t.n) == @value(t.n) + other.value(t.n) }
  }

  Curve.of(sum(@shape, other.shape))
}

// Returns the lower value at each tick, such as the arrivals of a flow that keeps to both curves.
pub fn Curve.min(self, other: Curve) -> Curve fails Overflow {
  claim if succeeds {
    every t: Tick { result.value(t.n) == min(@value(t.n), other.value(t.n)) }
  }

  Curve.of(minimum(@shape, other.shape))
}

// Returns the min-plus convolution: for each number of ticks, the cheapest way to split them
// between the two curves. For two stages in a row, that's the service of both together.
pub fn Curve.convolve(self, other: Curve) -> Curve fails Overflow {
  claim if succeeds { is_cheapest_split(result, self, other) }

  Curve.of(convolution(@shape, other.shape))
}

// Returns the service of some stages in a row, which doesn't depend on their order.
pub fn chain(stages: [Curve]) -> Curve fails Invalid | Overflow {
  claim if succeeds { stages.size >= 1 and is_cheapest_sharing(result, stages) }

  // No stages would serve any amount at once, and no curve of whole numbers says that.
  var joined = stages.first() else fail Invalid.no_stages
  proof one_stage(stages[..1])
  for next in 1..stages.size {
    // The stages before `next` have been joined.
    invariant is_cheapest_sharing(joined, stages[..next])

    longer = joined.convolve(stages[next])
    proof one_more_stage(longer, joined, stages[..next], stages[..next + 1])
    joined = longer
  }

  joined
}

// Returns the service that a shared stage has left for others, even if `traffic` always goes first.
// If that traffic keeps up with the stage, the result levels off, and its rate is 0.
//
// The stage has to serve at least `service` in every stretch of ticks in which it has work waiting.
// A chain needn't do that even if its stages do, so call this for each stage, and chain the
// results. `traffic` is the curve of the other traffic as it reaches this stage, which
// `departures` gives. A `Network` does all of this for you.
pub fn leftover(service: Curve, traffic: Curve) -> Curve fails Overflow {
  claim if succeeds { is_best_lead(result, service, traffic) }

  Curve.of(best_lead(service.shape, traffic.shape))
}

// A worst case, in ticks for a delay and in work for a backlog.
pub type Bound = at_most(Int) | unbounded(Rates)

// The long-run rates of the two curves that had no bound.
pub data Rates { arrivals: Rate, service: Rate }

Bound is Shown {
  fn text(self) -> Text {
    match self {
      :at_most(amount) => "at most {amount}"
      :unbounded(rates) => unbounded_text(rates)
    }
  }
}

fn unbounded_text(rates: Rates) -> Text {
  "unbounded (arrivals {rates.arrivals}, service {rates.service})"
}

// Returns the most work that can be waiting or in service at once, which is the buffer to build.
pub fn backlog_bound(arrivals: Curve, service: Curve) -> Bound fails Overflow {
  claim if outpaces(arrivals, service) { succeeds and result is :unbounded(_) }
  claim if settles(arrivals, service) and keeps_up(arrivals, service, 0, Int.max_value()) {
    succeeds
  }

  claim if fails {
    any work: Tick { work.n >= 0 and keeps_up(arrivals, service, 0, work.n) }
  }

  claim if succeeds { is_backlog(result, arrivals, service) }

  bound(:backlog, arrivals, service)
}

// Returns the most ticks that work can take to get through, if it's served in order.
pub fn delay_bound(arrivals: Curve, service: Curve) -> Bound fails Overflow {
  claim if outpaces(arrivals, service) { succeeds and result is :unbounded(_) }
  claim if settles(arrivals, service) and keeps_up(arrivals, service, Int.max_value(), 0) {
    succeeds
  }

  claim if fails {
    any ticks: Tick { ticks.n >= 0 and keeps_up(arrivals, service, ticks.n, 0) }
  }

  claim if succeeds { is_delay(result, arrivals, service) }

  bound(:delay, arrivals, service)
}

fn bound(gap: Gap, arrivals: Curve, service: Curve) -> Bound fails Overflow {
  match widest(gap, arrivals.shape, service.shape) {
    some(amount) => :at_most(amount)
    none => :unbounded(Rates { arrivals: arrivals.rate(), service: service.rate() })
  }
}

// A flow past its source. It has no curve once it has outpaced a service, since it could then bring
// any amount at once.
pub type Traffic = curve(Curve) | unbounded(Rates)

Traffic is Shown {
  fn text(self) -> Text {
    match self {
      :curve(curve) => "{curve}"
      :unbounded(rates) => unbounded_text(rates)
    }
  }
}

// Returns the most work that can leave a stage in each number of ticks. That's what arrives at the
// next stage, and it's more bunched up than what arrived at this one.
pub fn departures(arrivals: Curve, service: Curve) -> Traffic fails Overflow {
  claim if outpaces(arrivals, service) { succeeds }
  claim if succeeds { are_departures(result, arrivals, service) }

  if arrivals.shape.outpaces(service.shape) {
    return :unbounded(Rates { arrivals: arrivals.rate(), service: service.rate() })
  }

  :curve(Curve.of(deconvolution(arrivals.shape, service.shape)))
}

// The claims above are written in terms of these definitions, which are never compiled.

// The work in t ticks, with no limit on the size of either. `at` returns it if it fits in an Int.
pub spec fn Curve.value(self, t: Int) -> Int { @shape.value(t) }

// The ticks before the curve repeats, and those of its cycle.
pub spec fn Curve.start(self) -> Int { @shape.start }
pub spec fn Curve.period(self) -> Int { @shape.period }

pub spec fn Curve.cycle_work(self) -> Int { @value(@start() + @period()) - @value(@start()) }

// The runs are how the curve grows from one tick to another.
pub spec fn Curve.has_runs(self, runs: [Run], from: Int, to: Int) -> Bool {
  are_counts(runs)
    and ticks_in(runs) == to - from
    and work_in(runs) == @value(to) - @value(from)
    and every t in from..=to { @value(t) == @value(from) + work_by(runs, t - from) }
}

pub spec fn agree(f: Curve, g: Curve) -> Bool {
  every t: Tick {
    if t.n >= 0 { f.value(t.n) == g.value(t.n) }
  }
}

pub spec fn are_counts(runs: [Run]) -> Bool {
  every run in runs { run.ticks >= 0 and run.work_per_tick >= 0 }
}

pub spec fn ticks_in(runs: [Run]) -> Int { runs.sum(run => run.ticks) }

pub spec fn work_in(runs: [Run]) -> Int { runs.sum(run => run.ticks * run.work_per_tick) }

// The work of the runs' first t ticks, or of all of them if they have fewer.
pub spec fn work_by(runs: [Run], t: Int) -> Int {
  last = runs.last() else return 0
  earlier = runs[..runs.size - 1]
  work_by(earlier, t) + last.work_per_tick * max(min(t - ticks_in(earlier), last.ticks), 0)
}

// The work of t ticks that go through the opening once, and then through the cycle again and again.
pub spec fn work_of(opening: [Run], cycle: [Run], t: Int) -> Int {
  (past, period) = (max(t - ticks_in(opening), 0), max(ticks_in(cycle), 1))
  work_by(opening, t) + past / period * work_in(cycle) + work_by(cycle, past % period)
}

pub spec fn is_made_of(curve: Curve, opening: [Run], cycle: [Run]) -> Bool {
  every t: Tick {
    if t.n >= 0 { curve.value(t.n) == work_of(opening, cycle, t.n) }
  }
}

// No way to split any number of ticks between f and g costs less than `joined`, and one costs that.
pub spec fn is_cheapest_split(joined: Curve, f: Curve, g: Curve) -> Bool {
  every t: Tick {
    if t.n >= 0 {
      (every s in 0..=t.n { joined.value(t.n) <= f.value(s) + g.value(t.n - s) })
        and any s in 0..=t.n { joined.value(t.n) == f.value(s) + g.value(t.n - s) }
    }
  }
}

// A number of ticks for each stage of a chain.
pub spec data Shares { ticks: List<Int> }

// The same as is_cheapest_split, for any number of stages.
pub spec fn is_cheapest_sharing(joined: Curve, stages: [Curve]) -> Bool {
  (every shares: Shares {
    if is_sharing(shares.ticks, stages) {
      joined.value(shares.ticks.sum()) <= total_cost(shares.ticks, stages)
    }
  })
    and every t: Tick {
      if t.n >= 0 {
        any shares: Shares {
          is_sharing(shares.ticks, stages)
            and shares.ticks.sum() == t.n
            and joined.value(t.n) == total_cost(shares.ticks, stages)
        }
      }
    }
}

pub spec fn is_sharing(shares: [Int], stages: [Curve]) -> Bool {
  shares.size == stages.size and every share in shares { share >= 0 }
}

pub spec fn total_cost(shares: [Int], stages: [Curve]) -> Int {
  stage = stages.last() else return 0
  share = shares.last() else return 0
  total_cost(shares[..shares.size - 1], stages[..stages.size - 1]) + stage.value(share)
}

// At each tick, `left` is the most by which the service has led the traffic so far.
pub spec fn is_best_lead(left: Curve, service: Curve, traffic: Curve) -> Bool {
  every t: Tick {
    if t.n >= 0 {
      (every s in 0..=t.n { left.value(t.n) >= service.value(s) - traffic.value(s) })
        and any s in 0..=t.n { left.value(t.n) == service.value(s) - traffic.value(s) }
    }
  }
}

pub spec fn are_departures(left: Traffic, arrivals: Curve, service: Curve) -> Bool {
  match left {
    :curve(curve) => not outpaces(arrivals, service) and is_worst_wait(curve, arrivals, service)
    :unbounded(rates) => outpaces(arrivals, service)
      and rates.arrivals == arrivals.rate()
      and rates.service == service.rate()
  }
}

// From tick 1 on, `left` is the greatest that arrivals(t + u) - service(u) comes to, for any u.
pub spec fn is_worst_wait(left: Curve, arrivals: Curve, service: Curve) -> Bool {
  left.value(0) == 0 and every t: Tick {
    if t.n >= 1 {
      (every u: Tick {
        if u.n >= 0 {
          left.value(t.n) >= arrivals.value(t.n + u.n) - service.value(u.n)
        }
      })
        and any u: Tick {
          u.n >= 0 and left.value(t.n) == arrivals.value(t.n + u.n) - service.value(u.n)
        }
    }
  }
}

// The bound is the least that's enough, and it's unbounded just when none is.
pub spec fn is_backlog(bound: Bound, arrivals: Curve, service: Curve) -> Bool {
  match bound {
    :at_most(work) => work >= 0
      and keeps_up(arrivals, service, 0, work)
      and every less in 0..work { not keeps_up(arrivals, service, 0, less) }
    :unbounded(rates) => rates.arrivals == arrivals.rate()
      and rates.service == service.rate()
      and every work: Tick { work.n < 0 or not keeps_up(arrivals, service, 0, work.n) }
  }
}

pub spec fn is_delay(bound: Bound, arrivals: Curve, service: Curve) -> Bool {
  match bound {
    :at_most(ticks) => ticks >= 0
      and keeps_up(arrivals, service, ticks, 0)
      and every fewer in 0..ticks { not keeps_up(arrivals, service, fewer, 0) }
    :unbounded(rates) => rates.arrivals == arrivals.rate()
      and rates.service == service.rate()
      and every ticks: Tick { ticks.n < 0 or not keeps_up(arrivals, service, ticks.n, 0) }
  }
}

// All but `work` of what has arrived by any tick has been served `ticks` later.
pub spec fn keeps_up(arrivals: Curve, service: Curve, ticks: Int, work: Int) -> Bool {
  every t: Tick {
    if t.n >= 0 { arrivals.value(t.n) <= service.value(t.n + ticks) + work }
  }
}

pub spec fn outpaces(arrivals: Curve, service: Curve) -> Bool {
  arrivals.rate().work * service.rate().ticks > service.rate().work * arrivals.rate().ticks
}

// The worst case comes within the ticks that an Int can count. Either the curves have begun to
// repeat together by then, or the service leads by the work of both their cycles.
pub spec fn settles(arrivals: Curve, service: Curve) -> Bool {
  last = Int.max_value()
  lap_end(arrivals, service) <= last
    or service.value(last) - arrivals.value(last) >= arrivals.cycle_work() + service.cycle_work()
}

// The ticks in the longer of the two openings, plus the least common multiple of the two periods.
pub spec fn lap_end(f: Curve, g: Curve) -> Int { f.shape.lap_end(g.shape) }
