// The straight line between two entries of a table, for any finite keys and values.
//
// Rounding never reverses an order. So as long as every term here moves the same way as the
// pressure rises, the value does too.

part proofs/interpolation

// How far a pressure has come from one key to the next, from 0 to 1.
pub inline fn share_of(low: F64, high: F64, pressure: F64) -> F64 {
  claim if low.is_finite() and high.is_finite() and low < pressure < high { 0.0 <= result <= 1.0 }

  gap = high - low
  if gap.is_finite() { return (pressure - low) / gap }

  // Halving is exact for keys this large. It would lose the last bit of tiny ones.
  proof halves_have_a_gap(low, high)
  (0.5 * pressure - 0.5 * low) / (0.5 * high - 0.5 * low)
}

// The value at that share of the way from one entry's value to the next's.
pub inline fn blend(start: F64, end: F64, share: F64) -> F64 {
  claim if start.is_finite() and end.is_finite() and 0.0 <= share <= 1.0 {
    start <= result <= end or end <= result <= start
  }

  // A rise that was rounded up can carry the value just past the end.
  along_line(start, end, share).clamp(min(start, end), max(start, end))
}

inline fn along_line(start: F64, end: F64, share: F64) -> F64 {
  claim if start.is_finite() and end.is_finite() and 0.0 <= share <= 1.0 { not result.is_nan() }

  rise = end - start
  if rise.is_finite() { return start + share * rise }

  // The rise only overflows between opposite signs. With like signs, these two terms would move
  // against each other, and their sum would wobble.
  (1.0 - share) * start + share * end
}
