// The parcel line of main.stet, where express mail now passes a sorter before the shared scanner.

import minplus { Curve, Flow, Network, Rate, Stage }

fn main() {
  stages = [
    Stage { name: "sorter", service: Curve.batch_service(40, period: 120) },
    Stage { name: "scanner", service: Curve.rate_latency(Rate(1), latency: 2) },
    Stage { name: "belt", service: Curve.rate_latency(Rate(2), latency: 45) },
    Stage { name: "lift", service: Curve.batch_service(12, period: 20) },
  ]

  (express, vans) = (Curve.token_bucket(5, Rate(1, per: 4)), Curve.batch_arrivals(30, period: 60))
  network = Network(stages, [
    Flow { name: "express", arrivals: express, route: ["sorter", "scanner"] },
    Flow { name: "vans", arrivals: vans, route: ["scanner", "belt", "lift"] },
  ])

  Console.print("{network}")
  if network.flow("express")?.at("scanner")?.arrivals is some(:curve(bunched)) {
    Console.print("express can reach the scanner with {bunched.at(1)} at once")
  }
}
