// Runs each operation on large curves, and checks the answers against plain lists.

import minplus {
  Curve, Flow, Network, Rate, Stage, backlog_bound, delay_bound, departures, leftover,
}
import random
import tasks
import ./common/helpers { Wrong, check, random_totals }

fn long_traces() {
  ticks = 1_000_000
  var first = random.new(1), second = random.new(2)
  (arrived, served) = (random_totals(edit first, ticks, 10), random_totals(edit second, ticks, 11))
  arrivals = Curve.from_totals(arrived, period: 500_000)
  service = Curve.from_totals(served, period: 500_000)
  (both, lower) = (arrivals.plus(service), arrivals.min(service))
  left = leftover(service, arrivals)

  // The service pulls away, so the worst cases are all within the lists.
  var backlog = 0, delay = 0, lead = 0, is_right = true
  for tick, work in arrived {
    backlog = max(backlog, work - served[tick])
    while served[min(tick + delay, ticks)] < work { delay += 1 }
    lead = max(lead, served[tick] - work)
    is_right = is_right
      and left.at(tick) == lead
      and both.at(tick) == work + served[tick]
      and lower.at(tick) == min(work, served[tick])
  }

  check("sum, minimum and leftover of a million ticks", is_right)
  check("backlog of a million ticks", backlog_bound(arrivals, service) == :at_most(backlog))
  check("delay of a million ticks", delay_bound(arrivals, service) == :at_most(delay))

  joined = service.convolve(Curve.rate_latency(Rate(7), latency: 0))
  var cheapest = 0
  for tick, work in served {
    cheapest = min(cheapest + 7, work)
    is_right = is_right and joined.at(tick) == cheapest
  }

  check("a million ticks chained with a steady rate", is_right)

  // A wait of one more tick is worth a tick of arrivals, less 7.
  :curve(out) = departures(arrivals, Curve.rate_latency(Rate(7), latency: 0))
    else fail Wrong { what: "7 a tick is enough" }
  var most = 0
  for tick in reverse 1..2 * ticks {
    most = max(arrivals.at(tick), most - 7)
    is_right = is_right and (tick > ticks or out.at(tick) == most)
  }

  check("departures of a million ticks", is_right)
}

fn two_jagged_stages() {
  var first = random.new(3), second = random.new(4)
  f = Curve.from_totals(random_totals(edit first, 2000, 10), period: 1000)
  g = Curve.from_totals(random_totals(edit second, 2000, 10), period: 1001)
  joined = f.convolve(g)
  var is_right = true
  for tick in 0..2_000_000 by 99_991 {
    var cheapest = f.at(tick)
    for split in 0..tick { cheapest = min(cheapest, f.at(split) + g.at(tick - split)) }
    is_right = is_right and joined.at(tick) == cheapest
  }

  check("two stages of 2,000 jagged ticks", is_right)
}

fn jagged_departures() {
  var first = random.new(5), second = random.new(6)
  f = Curve.from_totals(random_totals(edit first, 2000, 10), period: 1000)
  g = Curve.from_totals(random_totals(edit second, 2000, 11), period: 1001)
  :curve(out) = departures(f, g) else fail Wrong { what: "the service is faster" }
  var is_right = true
  for tick in 1..5000 by 499 {
    var most = 0
    for wait in 0..1_002_000 { most = max(most, f.at(tick + wait) - g.at(wait)) }
    is_right = is_right and out.at(tick) == most
  }

  check("departures of 2,000 jagged ticks from as many", is_right)
}

// Token buckets at rate-latency servers have textbook answers.
fn large_networks() {
  count = 100_000
  bucket = Curve.token_bucket(3, Rate(1))
  hub = Stage { name: "hub", service: Curve.rate_latency(Rate(count), latency: 2) }
  crowd = Network([hub], List.filled_by(count, at => Flow {
    name: "{at}",
    arrivals: bucket,
    route: ["hub"],
  }))

  is_right = crowd.flows.all(flow => flow.delay == :at_most(5 * count))
  check("100,000 flows at one stage", is_right and crowd.stages[0].buffer == :at_most(5 * count))

  server = Curve.rate_latency(Rate(1), latency: 2)
  stages = List.filled_by(count, at => Stage { name: "{at}", service: server })
  route = stages.map(stage => stage.name).reversed()
  line = Network(stages, [Flow { name: "x", arrivals: bucket, route }])
  check("one flow through 100,000 stages", line.flows[0].delay == :at_most(3 + 2 * count))
  check("a line of the report for each", "{line}".lines().size == count + 1)
}

fn many_copies() {
  count = 100_000
  (bucket, server) = (Curve.token_bucket(3, Rate(1)), Curve.rate_latency(Rate(1), latency: 2))
  ports = List.filled_by(count, at => Stage { name: "{at}", service: server })
  copies = List.filled_by(count, at => Flow.copy_of("x", name: "{at}", route: ["hub", "{at}"]))
  star = Network(
    ports + [Stage { name: "hub", service: server }],
    copies + [Flow { name: "x", arrivals: bucket, route: ["hub"] }],
  )

  is_right = star.flows[..count].all(flow => flow.delay == :at_most(7))
  check("100,000 copies through one hub", is_right and star.stages[count].buffer == :at_most(5))

  route = ports.map(stage => stage.name)
  x = Flow { name: "x", arrivals: bucket, route }
  line = Network(ports, [Flow.copy_of("x", name: "y", route), x])
  check("a copy through 100,000 stages", line.flows[0].delay == :at_most(3 + 2 * count))
}

// The exact curve of these two has billions of runs. README.md says to guard such work this way.
fn too_many_runs() {
  (a, b) = (Curve.batch_service(100_003, 100_003), Curve.batch_service(99_991, 99_991))
  limits = tasks.Limits { cpu: :total(30s), memory: 64 << 20 }
  _ = tasks.isolated(limits: limits, () => a.convolve(b)) catch tasks.StopReport(stop) {
    return check("a caller's memory limit stops a huge convolution", stop.reason is :memory)
  }

  fail Wrong { what: "a curve of billions of runs fitted in 64 MB" }
}

fn main() {
  long_traces()
  two_jagged_stages()
  jagged_departures()
  large_networks()
  many_copies()
  too_many_runs()
}
