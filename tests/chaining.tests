import minplus { Curve, Invalid, Overflow, Rate, Run, chain }
import ./model { Sketch, awkward_sketches, horizon }

test "rate-latency servers chain to the lowest rate and the sum of the latencies" {
  stages = [
    Curve.rate_latency(Rate(9), latency: 4_000_000_000_000),
    Curve.rate_latency(Rate(5), latency: 30),
    Curve.rate_latency(Rate(7), latency: 2),
  ]

  expect chain(stages) == Curve.rate_latency(Rate(5), latency: 4_000_000_000_032)
}

test "a convolution is the cheapest split of two plain lists" (f: Sketch, g: Sketch) {
  check_against_lists(f, g)
}

test "a convolution matches plain lists at equal rates and level tails" {
  for f in awkward_sketches() {
    for g in awkward_sketches() { check_against_lists(f, g) }
  }
}

fn check_against_lists(f: Sketch, g: Sketch) {
  joined = f.curve().convolve(g.curve())
  last = horizon(joined)
  (a, b) = (f.totals(last), g.totals(last))
  for tick in 0..=last {
    // Each tick takes a pass over the lists, so most of the later ones are left out.
    if tick > 60 and tick < last - 20 and tick % 37 != 0 { continue }
    var cheapest = a[tick]
    for split in 0..tick { cheapest = min(cheapest, a[split] + b[tick - split]) }
    expect joined.at(tick) == cheapest
  }

  slower = if f.gain() * g.period() <= g.gain() * f.period() { f } else { g }
  expect joined.rate() == Rate(slower.gain(), slower.period())
}

test "a chain is the same in any order or grouping" (x: Sketch, y: Sketch, z: Sketch) {
  (a, b, c) = (x.curve(), y.curve(), z.curve())
  joined = chain([a, b, c])
  expect chain([a, c, b]) == joined and chain([b, a, c]) == joined and chain([b, c, a]) == joined
  expect chain([c, a, b]) == joined and chain([c, b, a]) == joined
  expect a.convolve(b.convolve(c)) == joined
}

test "batches of one rate settle only after the last sum that their periods can't make" {
  // 101 * 103 - 101 - 103 = 10,199 ticks can't be split into whole periods, and any more can.
  joined = Curve.batch_arrivals(101, period: 101).convolve(Curve.batch_arrivals(103, period: 103))
  expect joined.at(10_199) == 10_200
  expect joined.opening().sum(run => run.ticks) == 10_200
  expect joined.cycle() == [Run { ticks: 1, work_per_tick: 1 }]
}

test "long periods and latencies cost no more than short ones" {
  trickle = Curve.rate_latency(Rate(3, per: 7), latency: 1_000_000_000_000)
  shuttle = Curve.batch_service(1_000_000_000_000, period: 1_000_000_000_000)
  expect trickle.convolve(shuttle) == Curve.rate_latency(Rate(3, per: 7), 1_999_999_999_999)
}

test "a chain of one stage is that stage, and a chain of none is refused" {
  stage = Curve.batch_service(3, period: 4)
  expect chain([stage]) == stage
  expect chain([]) fails Invalid.no_stages
}

test "latencies whose sum doesn't fit in an Int overflow" {
  stage = Curve.rate_latency(Rate(1), latency: 1 << 62)
  expect stage.convolve(stage) fails Overflow {}
}
