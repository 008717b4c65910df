import minplus { Curve, Invalid, Overflow, Rate, Run }
import ./model { totals_of }

test "a token bucket rounds up, and a rate after a latency rounds down" {
  for work in 0..=20 {
    for ticks in 1..=9 {
      bucket = Curve.token_bucket(4, Rate(work, per: ticks))
      server = Curve.rate_latency(Rate(work, per: ticks), latency: 3)
      expect bucket.at(0) == 0
      for t in 1..40 {
        expect bucket.at(t) == 4 + (work * t).ceil_div(ticks)
        expect server.at(t) == work * max(t - 3, 0) / ticks
      }
    }
  }
}

test "batches arrive at the start of a period, and are served at its end" {
  expect totals_of(Curve.batch_arrivals(5, period: 3), 7) == [0, 5, 5, 5, 10, 10, 10, 15]
  expect totals_of(Curve.batch_service(5, period: 3), 7) == [0, 0, 0, 5, 5, 5, 10, 10]
  expect Curve.batch_arrivals(5, period: 1) == Curve.batch_service(5, period: 1)
}

test "a slow rate and a long latency take only a few runs" {
  curve = Curve.rate_latency(Rate(1, per: 1_000_000_000_000), latency: 5_000_000_000_000)
  expect curve.opening() == [Run { ticks: 5_000_000_000_000, work_per_tick: 0 }]
  expect curve.cycle() == Curve.batch_service(1, period: 1_000_000_000_000).cycle()
}

test "shapes refuse numbers that make no curve" {
  expect Curve.token_bucket(-1, Rate(1)) fails Invalid.negative(-1)
  expect Curve.token_bucket(Int.max_value(), Rate(1)) fails Overflow {}
  expect Curve.rate_latency(Rate(1), latency: -4) fails Invalid.negative(-4)
  expect Curve.rate_latency(Rate(1), latency: Int.max_value()) fails Overflow {}
  expect Curve.batch_arrivals(-2, period: 3) fails Invalid.negative(-2)
  expect Curve.batch_service(2, period: 0) fails Invalid.empty_period
}

test "a period can be as long as the largest Int" {
  period = each((1 << 62) + 1, Int.max_value())
  service = Curve.batch_service(1, period)
  expect service.at(period - 1) == 0 and service.at(period) == 1
  expect service.rate() == Rate(1, per: period)
  expect Curve.rate_latency(Rate(1, per: period), latency: 0) == service
  expect Curve.batch_arrivals(Int.max_value(), period).at(period) == Int.max_value()
}
