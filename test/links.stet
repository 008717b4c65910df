// Draws small networks of ordinary flows and links, whose curves have up to 200,000 runs. Each has
// to be worked out in seconds, where a visit to each pair of runs would take many minutes.

import minplus { Curve, Flow, Network, Rate, Stage }
import random { Rng }
import tasks
import ./common/helpers { Wrong, check, random_totals }

fn one_of(edit rng: Rng, choices: [Int]) -> Int { choices[rng.below(choices.size)] }

// A tick is a microsecond and work is in bytes. Links of one rate are the hardest to chain.
fn links(edit rng: Rng, count: Int) -> List<Stage> {
  rates = [Rate(25, per: 2), Rate(125), Rate(125, per: 8), Rate(37, per: 3)]
  (first, step) = (rng.below(rates.size), one_of(edit rng, [0, 0, 1]))
  List.filled_by(count, at => Stage {
    name: "{at}",
    service: Curve.rate_latency(rates[(first + at * step) % rates.size], rng.below(30)),
  })
}

fn messages(edit rng: Rng) -> Curve {
  period = one_of(edit rng, [20_000, 50_000, 100_000])
  Curve.batch_arrivals(one_of(edit rng, [100, 1 + rng.below(3000), 2 * period]), period)
}

fn measured(edit rng: Rng) -> Curve {
  Curve.token_bucket(rng.below(3000), Rate(10_000 + rng.below(90_000), per: 100_000))
}

// A link whose service was measured, and so has a long cycle with no pattern inside it.
fn traced(edit rng: Rng) -> List<Stage> {
  totals = random_totals(edit rng, ticks: 100, most_per_tick: 25)
  ["a", "b"].map(name => Stage { name, service: Curve.from_totals(totals, period: 100) })
}

fn check_line(what: Str, stages: [Stage], curves: [Curve]) {
  route = stages.map(stage => stage.name)
  flows = List.filled_by(curves.size, at => Flow { name: "{at}", arrivals: curves[at], route })
  limits = tasks.Limits { cpu: :total(60s), memory: 1 << 30 }
  is_bounded = tasks.isolated(
    limits: limits,
    () => Network(stages, flows).flows.all(flow => flow.delay is :at_most(_)),
  ) catch tasks.StopReport(_) {
    fail Wrong { what: "{what} took too much time or memory" }
  }

  check("the bounds of {what}", is_bounded)
}

fn main() {
  for seed in 0..6 {
    var rng = random.new(u64(seed))
    (x, y) = (messages(edit rng), messages(edit rng))
    (p, q, r) = (measured(edit rng), measured(edit rng), measured(edit rng))
    check_line("two flows of batches on a line, {seed}", links(edit rng, 2 + seed % 2), [x, y])
    check_line("two buckets on two links, {seed}", links(edit rng, 2), [p, q])
    check_line("batches and a bucket on two links, {seed}", links(edit rng, 2), [x, p])
    check_line("batches and three buckets on a link, {seed}", links(edit rng, 1), [y, p, q, r])
    if seed == 0 {
      check_line("two flows of batches on measured links", traced(edit rng), [x, y])
    }
  }
}
