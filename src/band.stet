// A curve's tail wobbles around a straight line of its rate. Its band is how far, to each side.

part proofs/band

import ./polyline { Polyline, Stretch }

// The least and the most that `work * period - tick * gain` comes to in a curve's tail.
pub data Band { bottom: i128, top: i128 }

pub spec fn offset_at(line: Polyline, period: Int, gain: Int, t: Int) -> Int {
  line.value(t) * period - t * gain
}

// The line's last `period` ticks stay in the band, and touch both of its edges.
pub spec fn is_band(band: Band, line: Polyline, period: Int, gain: Int) -> Bool {
  opaque

  start = line.end - period
  (every t in start..=line.end { band.bottom <= offset_at(line, period, gain, t) <= band.top })
    and (any t in start..=line.end { offset_at(line, period, gain, t) == band.bottom })
    and any t in start..=line.end { offset_at(line, period, gain, t) == band.top }
}

pub fn band_of(line: Polyline, period: Int, gain: Int) -> Band {
  require 1 <= period <= line.end, gain >= 0
  claim is_band(result, line, period, gain)

  start = line.end - period
  first = line.stretch_at(start).work * period - i128(start) * gain
  var bottom = first, top = first, tick = start, hint: Size = 0
  while tick < line.end {
    // The band holds the part of the period that has been passed.
    invariant start <= tick <= line.end
    invariant every t in start..=tick { bottom <= offset_at(line, period, gain, t) <= top }

    stretch = line.stretch_near(tick, edit hint)
    proof offset_is_straight(line, period, gain, tick, stretch)
    tick += stretch.ticks
    work = stretch.work + i128(stretch.slope) * stretch.ticks

    // The work fits in an Int, so the offset can't pass 2^126.
    proof polyline.stays_in_range(line, tick)
    offset = work * period - i128(tick) * gain
    (bottom, top) = (min(bottom, offset), max(top, offset))
  }

  Band { bottom, top }
}
