// A camera's feed crosses the uplink once, and is then copied to a screen and to a tape.

import minplus { Curve, Flow, Network, Rate, Stage }

fn main() {
  stages = [
    Stage { name: "uplink", service: Curve.rate_latency(Rate(10), latency: 1) },
    Stage { name: "east", service: Curve.rate_latency(Rate(8), latency: 2) },
    Stage { name: "west", service: Curve.rate_latency(Rate(7), latency: 4) },
  ]

  frames = Curve.batch_arrivals(60, period: 10)
  network = Network(stages, [
    Flow { name: "screen", arrivals: frames, route: ["uplink", "east"] },
    Flow.copy_of("screen", name: "tape", route: ["uplink", "west"]),
  ])

  Console.print("{network}")
}
