import big { Integer }

const largest = F64.max_value()
const smallest = F64.from_bits(1)

// In increasing order. Among their gaps are some that overflow, and some of a single float.
const odd_numbers = [
  -largest,
  -1e308,
  -2675.1,
  -smallest,
  0.0,
  2.0 * smallest,
  F64.smallest_normal(),
  1.0,
  1.0 + 3.0 * F64.epsilon(),
  1e292,
  largest,
]

fn value_at(low: F64, high: F64, start: F64, end: F64, pressure: F64) -> F64 {
  blend(start, end, share_of(low, high, pressure))
}

// A finite float, as a whole number of a unit that divides them all.
fn exactly(number: F64) -> Integer {
  (fraction, exponent) = number.frexp()
  digits = Integer.from_float(fraction.ldexp(53)) else panic("{number} isn't finite")
  digits.shl(exponent + 1100)
}

// The model. It multiplies the line's equation through by the gap, so nothing but the tolerance is
// rounded.
fn is_near_line(low: F64, high: F64, start: F64, end: F64, pressure: F64, value: F64) -> Bool {
  tolerance = max(1e-14 * max(start.abs(), end.abs()), 1e-300)
  behind = exactly(pressure).sub(exactly(low))
  ahead = exactly(high).sub(exactly(pressure))
  gap = behind.add(ahead)
  line = exactly(start).mul(ahead).add(exactly(end).mul(behind))
  exactly(value).mul(gap).sub(line).abs().compare(exactly(tolerance).mul(gap)) <= 0
}

// Tries each of these pressures that's between the keys, and the floats on either side of it.
fn expect_line(low: F64, high: F64, start: F64, end: F64, around: [F64]) {
  var pressures = List<F64>(), previous = start
  for p in around { pressures.extend([p.nextafter(low), p, p.nextafter(high)]) }
  for pressure in pressures.filter(p => low < p < high).sorted_by(p => p) {
    value = value_at(low, high, start, end, pressure)
    expect is_near_line(low, high, start, end, pressure, value)
    expect if start <= end { previous <= value <= end } else { previous >= value >= end }
    previous = value
  }
}

test "the model allows just the stated error" {
  expect is_near_line(0.0, 4.0, -1.0, 1.0, 3.0, 0.5 + each(-0.9e-14, 0.0, 0.9e-14))
  expect not is_near_line(0.0, 4.0, -1.0, 1.0, 3.0, 0.5 + each(-1.1e-14, 1.1e-14))
}

test "a flat column doesn't wobble" {
  expect value_at(100.0, 200.0, 2675.1, 2675.1, F64(each(101..200))) == 2675.1
}

test "a value just short of a key doesn't overshoot its entry" {
  expect 14.7 <= value_at(0.6, 2.0, 206.1, 14.7, 1.9999999999999998) <= 14.7 + 2e-12
}

test "values keep to the line between the closest and the hugest keys and values" {
  first = each(0..odd_numbers.size - 1)
  (low, high) = (odd_numbers[first], odd_numbers[each(first + 1..odd_numbers.size)])
  for start in odd_numbers {
    for end in odd_numbers {
      expect_line(low, high, start, end, [low, 0.0, 0.3 * low + 0.7 * high, high])
    }
  }
}

type Finite = F64 where it.is_finite()

test "values keep to the line for any finite floats" (
  keys: [Finite; 2],
  values: [Finite; 2],
  part: u16,
) {
  (low, high) = (min(keys[0], keys[1]), max(keys[0], keys[1]))
  share = F64(part) / 65535.0
  expect_line(low, high, values[0], values[1], [low, (1.0 - share) * low + share * high, high])
}
