// Sizes the buffers of a parcel line, where a tick is a second. Parcels pass a scanner that they
// share with express mail, ride a belt, and then wait for a lift.

import minplus { Curve, Rate, backlog_bound, chain, delay_bound, leftover }

fn report(title: Str, arrivals: Curve, service: Curve) {
  Console.print(title)
  Console.print("  parcels on the line: {backlog_bound(arrivals, service)}")
  Console.print("  seconds on the line: {delay_bound(arrivals, service)}")
}

fn main() {
  // The scanner takes 2 seconds to wake, and then reads 1 item a second. Express mail goes first.
  scanner = Curve.rate_latency(Rate(1), latency: 2)
  express = Curve.token_bucket(5, Rate(1, per: 4))

  belt = Curve.rate_latency(Rate(2), latency: 45)
  lift = Curve.batch_service(12, period: 20)
  line = chain([leftover(scanner, express), belt, lift])
  Console.print("The line keeps up with {line.rate()}.")

  report("A van of 30 parcels every minute", Curve.batch_arrivals(30, period: 60), line)
  report("A van of 40 parcels every minute", Curve.batch_arrivals(40, period: 60), line)
}
