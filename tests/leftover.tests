import minplus { Curve, Rate, Rates, delay_bound, leftover }
import ./model { Sketch, awkward_sketches, horizon, totals_of }

test "a rate-latency server less a token bucket is the textbook's rate-latency server" {
  left = leftover(Curve.rate_latency(Rate(5), latency: 6), Curve.token_bucket(30, Rate(2)))
  expect left == Curve.rate_latency(Rate(3), latency: 20)
}

test "the leftover is the best lead so far of two plain lists" (service: Sketch, traffic: Sketch) {
  check_against_lists(service, traffic)
}

test "the leftover matches plain lists at equal rates and level tails" {
  for service in awkward_sketches() {
    for traffic in awkward_sketches() { check_against_lists(service, traffic) }
  }
}

fn check_against_lists(service: Sketch, traffic: Sketch) {
  left = leftover(service.curve(), traffic.curve())
  last = horizon(left)
  (served, taken) = (service.totals(last), traffic.totals(last))
  var expected: List<Int> = [0]
  for tick in 1..=last {
    expected.push(max(expected[tick - 1], served[tick] - taken[tick]))
  }

  expect totals_of(left, last) == expected

  spare = service.gain() * traffic.period() - traffic.gain() * service.period()
  expect left.rate() == Rate(max(spare, 0), per: service.period() * traffic.period())
}

test "traffic that outpaces a stage leaves others with no bound" {
  left = leftover(Curve.rate_latency(Rate(2), latency: 0), Curve.token_bucket(0, Rate(3)))
  others = Curve.token_bucket(0, Rate(1))
  expect delay_bound(others, left) == :unbounded(Rates { arrivals: Rate(1), service: Rate(0) })
}

test "a huge burst is waited out without a visit to each tick" {
  service = Curve.rate_latency(Rate(5, per: 7), latency: 0)
  left = leftover(service, Curve.token_bucket(4_000_000_000_000, Rate(1, per: 7)))
  expect left.rate() == Rate(4, per: 7)
  expect left.at(7_000_000_000_000) == 0 and left.at(7_000_000_000_007) == 4
}
