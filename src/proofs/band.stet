part of band

// Along a straight run, the offset lies between those of its two ends.
proof fn offset_is_straight(line: Polyline, period: Int, gain: Int, tick: Int, stretch: Stretch) {
  require line.has_stretch(tick, stretch)

  spec end = tick + stretch.ticks
  spec (first, last) = (offset_at(line, period, gain, tick), offset_at(line, period, gain, end))
  claim last == (stretch.work + stretch.slope * stretch.ticks) * period - end * gain
  claim every t in tick..=end {
    min(first, last) <= offset_at(line, period, gain, t) <= max(first, last)
  }
}

pub proof fn band_is_in_range(band: Band, line: Polyline, period: Int, gain: Int) {
  require 1 <= period <= line.end, 0 <= gain <= Int.max_value(), is_band(band, line, period, gain)
  claim band.top <= Int.max_value() * period

  prove every t in 0..=line.end {
    offset_at(line, period, gain, t) <= Int.max_value() * period
  } by {
    polyline.stays_in_range(line, t)
  }
}

pub proof fn band_is_narrow(band: Band, line: Polyline, period: Int, gain: Int) {
  spec start = line.end - period

  require 1 <= period <= line.end, gain == line.top - line.value(start)
  require is_band(band, line, period, gain)

  claim band.top - band.bottom <= gain * period

  prove every a in start..=line.end {
    every b in start..=line.end {
      offset_at(line, period, gain, a) - offset_at(line, period, gain, b) <= gain * period
    }
  } by {
    offsets_are_close(line, period, gain, a, b)
  }
}

proof fn offsets_are_close(line: Polyline, period: Int, gain: Int, a: Int, b: Int) {
  spec start = line.end - period

  require 1 <= period <= line.end, gain == line.top - line.value(start)
  require start <= a <= line.end, start <= b <= line.end

  claim offset_at(line, period, gain, a) - offset_at(line, period, gain, b) <= gain * period

  polyline.line_never_falls(line, start, min(a, b))
  polyline.line_never_falls(line, min(a, b), max(a, b))
  polyline.line_never_falls(line, max(a, b), line.end)
}
