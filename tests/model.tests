// A plain model of a curve, as a list with a total for every tick. It shares no code with the
// package.

import minplus { Curve, Flow, Run, Stage }

type Length = Int where 1 <= it <= 4
type Slope = Int where 0 <= it <= 4

// A small curve for tests to generate, as runs of a length and a slope. Its cycle is `last`
// followed by `more`, and so is never empty.
pub data Sketch { opening: FewRuns, last: (Length, Slope), more: FewRuns }

type FewRuns = List<(Length, Slope)> where it.size <= 3

fn Sketch.cycle(self) -> List<(Length, Slope)> {
  var cycle: List<(Length, Slope)> = [@last]
  cycle.extend(@more)
  cycle
}

pub fn Sketch.curve(self) -> Curve { Curve.from_runs(as_runs(@opening), as_runs(@cycle())) }

fn as_runs(runs: [(Length, Slope)]) -> List<Run> {
  runs.map(((ticks, work_per_tick)) => Run { ticks, work_per_tick })
}

fn steps_of(runs: [(Length, Slope)]) -> List<Int> {
  runs.flat_map(((ticks, slope)) => List<Int>.filled(ticks, slope))
}

pub fn Sketch.start(self) -> Int { steps_of(@opening).size }
pub fn Sketch.period(self) -> Int { steps_of(@cycle()).size }
pub fn Sketch.gain(self) -> Int { steps_of(@cycle()).sum() }

// The totals for 0 to `last` ticks.
pub fn Sketch.totals(self, last: Int) -> List<Int> {
  var steps = steps_of(@opening)
  cycle = steps_of(@cycle())
  while steps.size < last { steps.extend(cycle) }

  var totals: List<Int> = [0]
  for tick in 0..last { totals.push(totals[tick] + steps[tick]) }
  totals
}

// What the package says that a curve's totals are, for 0 to `last` ticks.
pub fn totals_of(curve: Curve, last: Int) -> List<Int> {
  var totals = List<Int>()
  for tick in 0..=last { totals.push(curve.at(tick)) }
  totals
}

// Generated sketches seldom level off or share a rate, and most of these do.
pub fn awkward_sketches() -> List<Sketch> {
  openings: List<FewRuns> = [[], [(2, 4)], [(3, 0), (1, 4)]]
  openings.flat_map(opening => [
    Sketch { opening, last: (1, 0), more: [] },
    Sketch { opening, last: (1, 1), more: [] },
    Sketch { opening, last: (1, 2), more: [(1, 0)] },
    Sketch { opening, last: (2, 0), more: [(1, 3)] },
    Sketch { opening, last: (1, 4), more: [(3, 0), (1, 1)] },
    Sketch { opening, last: (1, 1), more: [(2, 0)] },
  ])
}

// How far to compare a result with the model: past its own first two periods, and past the point
// where the sketches that it came from would have shown that it repeats too soon.
pub fn horizon(result: Curve) -> Int {
  600 + result.opening().sum(run => run.ticks) + 2 * result.cycle().sum(run => run.ticks)
}

// A number whose size in bits is drawn too, since a drawn Int is usually small or at a limit.
pub data Magnitude { bits: Bits, rest: u64 }

type Bits = Int where 0 <= it <= 62

// The number is at least 1, and under 2^limit. A small draw gives a number near that limit.
pub fn Magnitude.under(self, limit: Int) -> Int {
  least = 1 << (limit - 1 - @bits % limit)
  least + Int(@rest % u64(least))
}

// A small network for tests to generate. Its stages are numbered in an order that routes follow.
pub data NetworkSketch { stages: [(Sketch, Speed); 4], flows: FewFlows }

pub data FlowSketch { arrivals: Sketch, stages: StageSet }

type FewFlows = List<FlowSketch> where 2 <= it.size <= 4

// A flow takes each stage whose bit is set.
type StageSet = Int where 1 <= it <= 15

// Stages are made faster than flows, or most networks would have no bounds.
type Speed = Int where 0 <= it <= 5

pub fn FlowSketch.route(self) -> List<Int> { stages_in(@stages) }

fn stages_in(set: StageSet) -> List<Int> {
  List.filled_by(4, stage => stage).filter(stage => (set >> stage) % 2 == 1)
}

pub fn NetworkSketch.stage_list(self) -> List<Stage> {
  List.filled_by(4, at => {
    (sketch, speed) = @stages[at]
    var service = sketch.curve()
    for _ in 0..5 - speed { service = service.plus(sketch.curve()) }
    Stage { name: "s{at}", service }
  })
}

// A copy of one of a network's flows. After that flow's first stage, it takes each whose bit is
// set.
pub data CopySketch { original: u8, stages: StageSet }

pub type FewCopies = List<CopySketch> where it.size <= 4

// The network's flows, and then the copies.
pub fn NetworkSketch.flows_with(self, copies: FewCopies) -> List<Flow> {
  @flow_list() + List.filled_by(copies.size, at => {
    number = Int(copies[at].original) % @flows.size
    first = @flows[number].route()[0]
    later = stages_in(copies[at].stages).filter(stage => stage > first)
    Flow.copy_of("f{number}", "c{at}", ["s{first}"] + later.map(stage => "s{stage}"))
  })
}

pub fn NetworkSketch.flow_list(self) -> List<Flow> {
  List.filled_by(@flows.size, at => Flow {
    name: "f{at}",
    arrivals: @flows[at].arrivals.curve(),
    route: @flows[at].route().map(stage => "s{stage}"),
  })
}
