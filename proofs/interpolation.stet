// Why rounding and overflow don't spoil the line. None of this is compiled.

part of interpolation

// Between two entries, a higher pressure's value is no further from the second entry's.
pub proof fn keeps_direction(low: F64, high: F64, start: F64, end: F64, lower: F64, higher: F64) {
  require low.is_finite(), high.is_finite(), start.is_finite(), end.is_finite()
  require low < lower <= higher < high

  spec first = blend(start, end, share_of(low, high, lower))
  spec second = blend(start, end, share_of(low, high, higher))
  claim if start <= end { first <= second }
  claim if start >= end { first >= second }

  share_rises(low, high, lower, higher)
  blend_keeps_direction(start, end, share_of(low, high, lower), share_of(low, high, higher))
}

proof fn share_rises(low: F64, high: F64, lower: F64, higher: F64) {
  require low.is_finite(), high.is_finite(), low < lower <= higher < high
  claim share_of(low, high, lower) <= share_of(low, high, higher)
}

proof fn blend_keeps_direction(start: F64, end: F64, less: F64, more: F64) {
  require start.is_finite(), end.is_finite(), 0.0 <= less <= more <= 1.0
  claim if start <= end { blend(start, end, less) <= blend(start, end, more) }
  claim if start >= end { blend(start, end, less) >= blend(start, end, more) }

  line_keeps_direction(start, end, less, more)
}

proof fn line_keeps_direction(start: F64, end: F64, less: F64, more: F64) {
  require start.is_finite(), end.is_finite(), 0.0 <= less <= more <= 1.0
  claim if start <= end { along_line(start, end, less) <= along_line(start, end, more) }
  claim if start >= end { along_line(start, end, less) >= along_line(start, end, more) }

  if (end - start).is_finite() {
    step_keeps_direction(start, end - start, less, more)
  } else {
    mix_keeps_direction(start, end, less, more)
  }
}

proof fn step_keeps_direction(start: F64, rise: F64, less: F64, more: F64) {
  require start.is_finite(), rise.is_finite(), 0.0 <= less <= more <= 1.0
  claim if rise >= 0.0 { start + less * rise <= start + more * rise }
  claim if rise <= 0.0 { start + less * rise >= start + more * rise }
}

proof fn mix_keeps_direction(start: F64, end: F64, less: F64, more: F64) {
  require start.is_finite(), end.is_finite(), 0.0 <= less <= more <= 1.0

  spec first = (1.0 - less) * start + less * end
  spec second = (1.0 - more) * start + more * end
  claim if start <= 0.0 <= end { first <= second }
  claim if end <= 0.0 <= start { first >= second }
}

// Where the gap between two keys overflows, the gap between their halves can be divided by.
proof fn halves_have_a_gap(low: F64, high: F64) {
  spec overflows =
    low.is_finite() and high.is_finite() and low < high and not (high - low).is_finite()
  claim if overflows { 0.0 < 0.5 * high - 0.5 * low <= F64.max_value() }

  if overflows {
    prove low < 0.0 < high
    half_gap_widens(low, high, F64.min_value(), F64.max_value())
  }
}

proof fn half_gap_widens(low: F64, high: F64, lower: F64, higher: F64) {
  require lower.is_finite(), higher.is_finite(), lower <= low <= high <= higher
  claim 0.5 * high - 0.5 * low <= 0.5 * higher - 0.5 * lower

  prove 0.5 * high - 0.5 * low <= 0.5 * higher - 0.5 * low
  prove 0.5 * higher - 0.5 * low <= 0.5 * higher - 0.5 * lower
}
