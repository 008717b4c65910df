// Large curves are too long for plain lists. But a small curve can be magnified, so that each tick
// lasts many and each unit of work is many, and each answer is then magnified in the same way. The
// other tests check the small answers against plain lists.

import minplus {
  Bound, Curve, Overflow, Rates, Run, backlog_bound, chain, delay_bound, departures, leftover,
}
import ./model { Magnitude, Sketch, awkward_sketches }

data Scale { ticks: Int, work: Int }

fn Scale.of(self, curve: Curve) -> Curve {
  Curve.from_runs(@runs(curve.opening()), @runs(curve.cycle()))
}

// All of a tick's work comes in the first of the ticks that it turns into.
fn Scale.runs(self, runs: [Run]) -> List<Run> {
  var steps = List<Run>()
  for run in runs {
    for _ in 0..run.ticks {
      steps.push(Run { ticks: 1, work_per_tick: run.work_per_tick * @work })
      steps.push(Run { ticks: @ticks - 1, work_per_tick: 0 })
    }
  }

  steps
}

type Factors = (Magnitude, Magnitude)

fn scale_under(bits: Int, factors: Factors) -> Scale {
  Scale { ticks: factors.0.under(bits), work: factors.1.under(bits) }
}

test "magnified curves give magnified curves" (f: Sketch, g: Sketch, factors: Factors) {
  check_curves(f.curve(), g.curve(), scale_under(40, factors))
}

test "magnified stages chain in any order" (x: Sketch, y: Sketch, z: Sketch, factors: Factors) {
  scale = scale_under(32, factors)
  joined = scale.of(chain([x.curve(), y.curve(), z.curve()]))
  (a, b, c) = (scale.of(x.curve()), scale.of(y.curve()), scale.of(z.curve()))
  expect chain([a, b, c]) == joined and chain([c, a, b]) == joined and chain([b, c, a]) == joined
}

// Two sketches' opening and common period take under 2^8 ticks, so here they only just fit.
test "magnified curves have magnified bounds" (a: Sketch, s: Sketch, factors: Factors) {
  check_bounds(a.curve(), s.curve(), scale_under(55, factors))
}

test "magnified curves give magnified answers at equal rates and level tails" {
  for f in awkward_sketches() {
    for g in awkward_sketches() {
      check_curves(f.curve(), g.curve(), Scale { ticks: (1 << 40) - 3, work: (1 << 40) - 1 })

      // These have an opening and a common period of up to 19 ticks, which has to fit in an Int.
      check_bounds(f.curve(), g.curve(), Scale { ticks: Int.max_value() / 19, work: 1 << 59 })
    }
  }
}

fn check_curves(f: Curve, g: Curve, scale: Scale) {
  (a, b) = (scale.of(f), scale.of(g))
  expect a.plus(b) == scale.of(f.plus(g))
  expect a.min(b) == scale.of(f.min(g))
  expect a.convolve(b) == scale.of(f.convolve(g))
  expect leftover(a, b) == scale.of(leftover(f, g))
  expect departures(a, b) == match departures(f, g) {
    :curve(left) => :curve(scale.of(left))
    :unbounded(_) => :unbounded(Rates { arrivals: a.rate(), service: b.rate() })
  }
}

fn check_bounds(arrivals: Curve, service: Curve, scale: Scale) {
  (a, s) = (scale.of(arrivals), scale.of(service))
  rates = Rates { arrivals: a.rate(), service: s.rate() }
  backlog: Bound? = backlog_bound(a, s) catch Overflow(_) { none }
  delay: Bound? = delay_bound(a, s) catch Overflow(_) { none }
  expect backlog == magnified(backlog_bound(arrivals, service), scale.work, rates)
  expect delay == magnified(delay_bound(arrivals, service), scale.ticks, rates)
}

// It's none if the bound doesn't fit in an Int.
fn magnified(bound: Bound, factor: Int, rates: Rates) -> Bound? {
  match bound {
    :at_most(amount) => :at_most(try amount.checked_mul(factor))
    :unbounded(_) => :unbounded(rates)
  }
}
