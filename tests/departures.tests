import minplus { Curve, Overflow, Rate, Rates, Traffic, chain, departures }
import ./model { Sketch, awkward_sketches, totals_of }

const trillion = 1_000_000_000_000

test "a latency adds what arrives in it to a token bucket's burst" {
  bucket = Curve.token_bucket(5, Rate(1, per: 4))
  expect departures(bucket, Curve.rate_latency(Rate(1), latency: 20))
    == :curve(Curve.token_bucket(10, Rate(1, per: 4)))
  expect departures(bucket, Curve.rate_latency(Rate(1), latency: trillion))
    == :curve(Curve.token_bucket(250_000_000_005, Rate(1, per: 4)))
}

test "a lone burst leaves as it came, even from a stage that promises nothing" {
  burst = Curve.token_bucket(7, Rate(0))
  expect departures(burst, Curve.rate_latency(Rate(0), latency: 0)) == :curve(burst)
}

test "a lift bunches up batches" {
  left = departures(Curve.batch_arrivals(30, period: 60), Curve.batch_service(12, period: 20))
  :curve(curve) = left else panic("the lift is faster")
  expect [0, 1, 2, 21, 22, 42, 61, 62].map(t => curve.at(t)) == [0, 30, 36, 36, 48, 60, 60, 66]
  expect "{left}" == "{curve}"
}

test "arrivals that outpace the service have no curve" {
  left = departures(Curve.batch_arrivals(40, period: 60), Curve.batch_service(12, period: 20))
  expect left == :unbounded(Rates { arrivals: Rate(2, per: 3), service: Rate(3, per: 5) })
  expect "{left}" == "unbounded (arrivals 2 per 3 ticks, service 3 per 5 ticks)"
}

test "the departures are the worst wait of two plain lists" (a: Sketch, b: Sketch) {
  check_against_lists(a, b)
  check_against_lists(b, a)
}

test "the departures match plain lists at equal rates and level tails" {
  for a in awkward_sketches() {
    for b in awkward_sketches() { check_against_lists(a, b) }
  }
}

fn check_against_lists(arrivals: Sketch, service: Sketch) {
  left = departures(arrivals.curve(), service.curve())
  rate = Rate(arrivals.gain(), arrivals.period())
  if arrivals.gain() * service.period() > service.gain() * arrivals.period() {
    expect left
      == :unbounded(Rates { arrivals: rate, service: Rate(service.gain(), service.period()) })
    return
  }

  // A sketch's opening takes up to 12 ticks and its cycle 16, so a common period is at most 240.
  (last, longest_wait) = (70, 520)
  (arrived, served) = (arrivals.totals(last + longest_wait), service.totals(longest_wait))
  var expected = List.filled(last + 1, 0)
  for t in 1..=last {
    for wait, work in served { expected[t] = max(expected[t], arrived[t + wait] - work) }
  }

  expect left is :curve(curve) and totals_of(curve, last) == expected and curve.rate() == rate
}

test "passing two stages in turn is passing their chain" (flow: Sketch, x: Sketch, y: Sketch) {
  // The stages are made faster, or most flows would have no curve.
  (a, b) = (x.curve().plus(x.curve()), y.curve().plus(y.curve()))
  at_once = departures(flow.curve(), chain([a, b]))
  if departures(flow.curve(), a) is :curve(between) and departures(between, b) is :curve(left) {
    expect at_once == :curve(left)
  } else {
    expect at_once is :unbounded(_)
  }
}

test "departures that don't fit in an Int overflow, and those that just fit don't" {
  most = Int.max_value()
  stage = Curve.rate_latency(Rate(2), latency: 1 << 61)
  expect departures(Curve.token_bucket(1 << 62, Rate(2)), stage) fails Overflow {}
  expect departures(Curve.token_bucket((1 << 62) - 5, Rate(2)), stage)
    == :curve(Curve.token_bucket(most - 4, Rate(2)))

  batches = Curve.batch_arrivals(most, period: 10)
  expect departures(batches, Curve.rate_latency(Rate(most), latency: 0)) == :curve(batches)
}

test "outside a network, `departures` takes a plain delay with the largest rate" {
  delay = Curve.rate_latency(Rate(Int.max_value()), latency: 20)
  expect departures(Curve.token_bucket(5, Rate(1, per: 4)), delay)
    == :curve(Curve.token_bucket(10, Rate(1, per: 4)))
}
