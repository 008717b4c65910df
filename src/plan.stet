// A convolution or a deconvolution tries every tick of one curve against the whole of the other.
// The window of a range of those ticks is the curve that they give by themselves: the cheapest of
// their splits, or the worst of their waits. It's made by cutting the range in two, and merging the
// windows of the parts. Ranges with the same slopes have the same window, apart from a shift.
//
// This plans the cuts, so that a part that comes many times is cut the same way each time, and its
// window is only worked out once. What a link has left after a flow has a run for almost every
// tick, but only a few dozen different parts.
//
// The plan only guides. A part is checked against the curve before it's taken for another.

part proofs/plan

import ./growth { cycles_in, plainly_cycles_in }
import ./polyline
import ./repeating { Repeating }

// With fewer runs than this, planning costs more than it saves.
const few_runs = 32

// Making a window takes about as long as looking at this many pieces, and one more for each of the
// other curve's runs.
const window_cost = 64

// A kept window takes memory. So a pair is only joined if it comes more than `few_pairs` times, or
// more than once in `few_pieces`.
const few_pairs = 8
const few_pieces = 512

// Pieces of one kind have the same slopes.
pub data Kind { ticks: Int, shape: Shape }

pub type Shape = run_of_slope(Int) | joined_in_round(Int)

// Some runs in a row, which begin at `corner`.
data Piece { corner: Size, kind: Kind }

// A range is cut at `tick`. If `repeats` is over 1, the range is its first part that many times.
// It has a kind only if the plan joined all of it.
pub data Cut { tick: Int, repeats: Int, kind: Kind? }

// The window that was worked out for from..to.
pub data Known { from: Int, to: Int, window: Repeating }

pub type Plan {
  first: Size,
  rounds: List<Int?> = [],                  // The round that joined each corner from `first` on.
  uses: Map<Kind, Int> = Map<Kind, Int>(),  // How many more times each window will be asked for.
  pub readonly kept: Map<Kind, Known> = Map<Kind, Known>(),
}

// Each run begins as a piece, and each round joins the commonest pair of neighbors wherever it is.
// Each window will take a pass over at least `other_runs` runs of the other curve.
pub fn Plan.new(f: Repeating, from: Int, to: Int, other_runs: Size) -> Plan {
  require 0 <= from < to <= f.line.end
  claim terminates
  claim result.kept.is_empty()

  (first, last) = (f.line.corner_before(from), f.line.corner_before(to - 1))
  var plan = Plan { first }
  if last - first < few_runs { return plan }

  var pieces = List<Piece>()
  for corner in first..last + 1 {
    proof polyline.run_is_straight(f.line, corner)
    run = f.line.corners[corner]
    ticks = min(f.line.run_end(corner), to) - max(run.tick, from)
    pieces.push(Piece { corner, kind: Kind { ticks, shape: :run_of_slope(run.slope) } })
  }

  plan.rounds = List<Int?>.filled(pieces.size, none)
  for round in 0..plan.rounds.size {
    pair = pair_to_join(pieces, other_runs) else break
    pieces = plan.join(pieces, pair, round)
  }

  for piece in pieces { plan.uses.increment(piece.kind) }
  plan
}

// Returns the commonest pair of neighbors, if joining it is worth the time and the memory.
fn pair_to_join(pieces: [Piece], other_runs: Size) -> (Kind, Kind)? {
  var counts = Map<(Kind, Kind), Int>()
  for at in 1..pieces.size { counts.increment((pieces[at - 1].kind, pieces[at].kind)) }
  commonest = try counts.entry_list().max_by(entry => entry.value)
  is_common = commonest.value > min(pieces.size / few_pieces, few_pairs)
  saves_time = commonest.value > pieces.size.ceil_div(window_cost + other_runs)
  if is_common and saves_time { commonest.key } else { none }
}

// If the pair is of one kind, then all the pieces of that kind in a row become one.
fn Plan.join(edit self, pieces: [Piece], pair: (Kind, Kind), round: Int) -> List<Piece> {
  claim identical(@kept, old @kept)

  var joined = List<Piece>()
  for at, piece in pieces {
    if at > 0 and (pieces[at - 1].kind, piece.kind) == pair and joined.pop() is some(before) {
      edit joined_in = @rounds.get(piece.corner - @first) else panic("pieces are in the range")
      joined_in = round
      ticks = before.kind.ticks.checked_add(piece.kind.ticks) else panic("the range's ticks fit")
      joined.push(Piece { ..before, kind: Kind { ticks, shape: :joined_in_round(round) } })
    } else {
      joined.push(piece)
    }
  }

  // Each new kind is worked out once, from the windows of the pair.
  made = joined.filter(piece => piece.kind.shape == :joined_in_round(round))
  for _ in Set.of(made.map(piece => piece.kind)) {
    @uses.increment(pair.0)
    if pair.1 != pair.0 { @uses.increment(pair.1) }
  }

  joined
}

// Cuts a range that begins in run `first`, and ends in run `last`. If the plan joined all of it,
// it's cut where it was joined last. Any other range is cut between pieces, near its middle.
pub fn Plan.cut(self, f: Repeating, from: Int, to: Int, first: Size, last: Size) -> Cut {
  require 0 <= from < to <= f.line.end
  proved require f.line.run_has(first, from), f.line.run_has(last, to - 1), first != last
  claim terminates
  claim from < result.tick < to

  spec lap = result.tick - from
  claim if result.repeats > 1 {
    to == from + result.repeats * lap and cycles_in(f, lap, from, to - lap - 1)
  }

  proof corner_is_inside(f, from, to, first, last, last)
  (corner, round) = @last_join(first, last) else {
    middle = @unjoined_near_middle(first, last)
    proof corner_is_inside(f, from, to, first, last, middle)
    return Cut { tick: f.line.corners[middle].tick, repeats: 1, kind: none }
  }

  proof corner_is_inside(f, from, to, first, last, corner)
  tick = f.line.corners[corner].tick
  (ticks, early) = (to - from, tick - from)
  is_repeated = ticks % early == 0 and plainly_cycles_in(f, early, from, to - early - 1)
  repeats = if is_repeated { ticks / early } else { 1 }
  Cut { tick, repeats, kind: Kind { ticks, shape: :joined_in_round(round) } }
}

// Returns the corner between these runs that was joined last, and its round, unless one of them
// never was. Of a row that was joined at once, it's the first, so that one piece comes before it.
fn Plan.last_join(self, first: Size, last: Size) -> (Size, Int)? {
  proved require first < last
  claim if result is some((corner, _)) { first < corner <= last }

  var best: Size = first + 1, latest = try @round_of(first + 1)
  for corner in first + 2..last + 1 {
    round = try @round_of(corner)
    if round > latest { (best, latest) = (corner, round) }
  }

  (best, latest)
}

// Merging halves keeps most of the windows short, and cutting between pieces keeps those whole.
fn Plan.unjoined_near_middle(self, first: Size, last: Size) -> Size {
  proved require first < last
  claim first < result <= last

  middle = (first + last + 1) / 2
  var best: Size = first + 1
  for corner in first + 2..last + 1 {
    is_nearer = (corner - middle).abs() < (best - middle).abs()
    if not @is_joined(corner) and (is_nearer or @is_joined(best)) { best = corner }
  }

  best
}

// It's none if no round joined the corner. A range with few runs had no rounds, so has no list.
fn Plan.round_of(self, corner: Size) -> Int? { try @rounds.get(corner - @first) }

fn Plan.is_joined(self, corner: Size) -> Bool { @round_of(corner) is not none }

// Counts one use of the range's kind, and drops its window at the last, to free the memory. Returns
// that window, if one was kept and its range really has the same slopes as from..to.
pub fn Plan.spend_use(edit self, f: Repeating, from: Int, to: Int, cut: Cut) -> Known? {
  require 0 <= from < to
  claim terminates
  claim every kind, known in @kept { (old @kept).get(kind) == known }
  claim if result is some(known) {
    cut.kind is some(kind) and (old @kept).get(kind) == known and comes_again(f, known, from, to)
  }

  kind = try cut.kind
  edit uses = try @uses.get(kind)
  uses = max(uses, 1) - 1  // The count is only a forecast, so it may have run out already.
  known = try if uses > 0 { @kept.get(kind) } else { @kept.swap_remove(kind) }
  is_same = 0 <= known.from < from
    and known.to == known.from + (to - from)
    and plainly_cycles_in(f, from - known.from, known.from, known.to - 1)
  if is_same { known } else { none }
}

pub spec fn comes_again(f: Repeating, known: Known, from: Int, to: Int) -> Bool {
  shift = from - known.from
  0 <= known.from < from
    and known.to + shift == to
    and cycles_in(f, shift, known.from, known.to - 1)
}

// Keeps the window of from..to, if it will be asked for again.
pub fn Plan.keep(edit self, from: Int, to: Int, cut: Cut, window: Repeating) {
  claim every kind, known in @kept {
    (old @kept).get(kind) == known or known == Known { from, to, window }
  }

  if cut.kind is some(kind) and (@uses.get(kind) else 0) > 0 {
    @kept[kind] = Known { from, to, window }
  }
}
