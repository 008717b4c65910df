// Plans where to cut a range of a curve's runs in two, again and again, so that a part that comes
// many times is cut the same way each time, and its window is only worked out once. What a link has
// left after a flow has a run for almost every tick, but only a few dozen different parts.
//
// The plan only guides. A part is checked against the curve before it's taken for another.

part proofs/plan

import ./growth { added, is_even, repeats_in }
import ./polyline
import ./repeating { Repeating }

// With fewer runs than this, planning costs more than it saves.
const few_runs = 32

// Making a window takes about as long as looking at this many pieces, and one more for each of the
// other curve's runs.
const window_cost = 64

// A kept window takes memory. So a pair is only joined if it comes more than `few_pairs` times, or
// more than once in `few_pieces`.
const few_pairs = 8
const few_pieces = 512

// The round of a corner that no round has joined, and of a piece that's a single run.
const no_round = Int.max_value()

// Pieces of one kind have the same slopes. Only a single run has a `slope` of its own.
pub data Kind { round: Int, ticks: Int, slope: Int = 0 }

data Piece { corner: Size, kind: Kind }

// A range is cut at `tick`. If it has more than one copy, it's that many of what comes before that.
pub data Cut { tick: Int, copies: Int, kind: Kind }

// The window that was worked out for from..to.
pub data Known { from: Int, to: Int, window: Repeating }

pub type Plan {
  first: Size,
  rounds: List<Int> = [],                   // This has the round of each corner from `first` on.
  uses: Map<Kind, Int> = Map<Kind, Int>(),  // How many more times each window will be asked for.
  pub readonly kept: Map<Kind, Known> = Map<Kind, Known>(),
}

// Each run begins as a piece, and each round joins the commonest pair of neighbors wherever it is.
// Each window will take a pass over at least `other_runs` runs of the other curve.
pub fn Plan.new(f: Repeating, from: Int, to: Int, other_runs: Size) -> Plan {
  require 0 <= from < to <= f.line.end
  claim terminates
  claim result.kept.is_empty()

  (first, last) = (f.line.corner_before(from), f.line.corner_before(to - 1))
  var plan = Plan { first }
  if last - first < few_runs { return plan }

  var pieces = List<Piece>()
  for corner in first..last + 1 {
    proof polyline.run_is_straight(f.line, corner)
    run = f.line.corners[corner]
    ticks = min(f.line.run_end(corner), to) - max(run.tick, from)
    pieces.push(Piece { corner, kind: Kind { round: no_round, ticks, slope: run.slope } })
  }

  plan.rounds = List.filled(pieces.size, no_round)
  for round in 0..plan.rounds.size {
    pair = pair_to_join(pieces, other_runs) else break
    pieces = plan.join(pieces, pair, round)
  }

  for piece in pieces { plan.uses.increment(piece.kind) }
  plan
}

// Returns the commonest pair of neighbors, if joining it is worth the time and the memory.
fn pair_to_join(pieces: [Piece], other_runs: Size) -> (Kind, Kind)? {
  var counts = Map<(Kind, Kind), Int>()
  for at in 1..pieces.size { counts.increment((pieces[at - 1].kind, pieces[at].kind)) }
  commonest = try counts.entry_list().max_by(entry => entry.value)
  is_common = commonest.value > min(pieces.size / few_pieces, few_pairs)
  saves_time = commonest.value > pieces.size.ceil_div(window_cost + other_runs)
  if is_common and saves_time { commonest.key } else { none }
}

// If the pair is of one kind, then all the pieces of that kind in a row become one.
fn Plan.join(edit self, pieces: [Piece], pair: (Kind, Kind), round: Int) -> List<Piece> {
  claim identical(@kept, old @kept)

  var joined = List<Piece>()
  for at, piece in pieces {
    if at > 0 and (pieces[at - 1].kind, piece.kind) == pair and joined.pop() is some(before) {
      edit joined_in = @rounds.get(piece.corner - @first) else panic("pieces are in the range")
      joined_in = round
      ticks = before.kind.ticks.checked_add(piece.kind.ticks) else panic("the range's ticks fit")
      joined.push(Piece { ..before, kind: Kind { round, ticks } })
    } else {
      joined.push(piece)
    }
  }

  // Each new kind is worked out once, from the windows of the pair.
  for _ in Set.of(joined.filter(piece => piece.kind.round == round).map(piece => piece.kind)) {
    @uses.increment(pair.0)
    if pair.1 != pair.0 { @uses.increment(pair.1) }
  }

  joined
}

// Cuts a range where it was joined last. It begins in run `first`, and ends in run `last`.
pub fn Plan.cut(self, f: Repeating, from: Int, to: Int, first: Size, last: Size) -> Cut {
  require 0 <= from < to <= f.line.end
  proved require f.line.run_has(first, from), f.line.run_has(last, to - 1), first != last
  claim terminates
  claim from < result.tick < to

  spec lap = result.tick - from
  claim if result.copies > 1 {
    to == from + result.copies * lap and is_even(f, from, to, lap, added(f, lap, from))
  }

  middle = (first + last + 1) / 2
  proof corner_is_inside(f, from, to, first, last, middle)
  var best = first + 1
  for corner in first + 2..last + 1 {
    invariant first < best <= last

    // Merging halves keeps most of the windows short.
    is_nearer = (corner - middle).abs() < (best - middle).abs()
    round = @round_of(corner)
    if round > @round_of(best) or (round == no_round and is_nearer) { best = corner }
  }

  proof corner_is_inside(f, from, to, first, last, best)
  tick = f.line.corners[best].tick
  (kind, ticks) = (Kind { round: @round_of(best), ticks: to - from }, tick - from)
  is_repeated =
    kind.round != no_round and kind.ticks % ticks == 0 and repeats_in(f, from, to, ticks)
  Cut { tick, copies: if is_repeated { kind.ticks / ticks } else { 1 }, kind }
}

fn Plan.round_of(self, corner: Size) -> Int { @rounds.get(corner - @first) else no_round }

// Returns the window of an earlier range that has the same slopes as from..to, if one was kept.
pub fn Plan.recall(edit self, f: Repeating, from: Int, to: Int, cut: Cut) -> Known? {
  require 0 <= from < to
  claim terminates
  claim every kind, known in @kept { (old @kept).get(kind) == known }
  claim if result is some(known) {
    (old @kept).get(cut.kind) == known and comes_again(f, known, from, to)
  }

  edit uses = try @uses.get(cut.kind)
  uses = max(uses, 1) - 1
  known = try if uses > 0 { @kept.get(cut.kind) } else { @kept.swap_remove(cut.kind) }
  is_same = 0 <= known.from < from
    and known.to == known.from + (to - from)
    and repeats_in(f, known.from, to, from - known.from)
  if is_same { known } else { none }
}

pub spec fn comes_again(f: Repeating, known: Known, from: Int, to: Int) -> Bool {
  shift = from - known.from
  0 <= known.from < from
    and known.to + shift == to
    and is_even(f, known.from, to, shift, added(f, shift, known.from))
}

// Keeps the window of from..to, if it will be asked for again.
pub fn Plan.keep(edit self, from: Int, to: Int, cut: Cut, window: Repeating) {
  claim every kind, known in @kept {
    (old @kept).get(kind) == known or known == Known { from, to, window }
  }

  if (@uses.get(cut.kind) else 0) > 0 { @kept[cut.kind] = Known { from, to, window } }
}
