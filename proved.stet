// The rules that a caller relies on: from the keys that go in to the answers that come out. This
// file has a plain table's, and proved_properties.stet a property table's. Each `pub` function
// makes the calls that a user would, and its claims are the rules. The files in proofs/ only hold
// the lemmas behind them, which you needn't read to know what's promised.
//
// These claims share no helper with the package, not even `key` or `size`. The file has no
// `pub module` line, so the package's users can't import it.
//
// The package's `must not panic` takes each public `require` for granted. Here, `never panics`
// rules out one that a caller with any keys and any pressures wouldn't meet.
import ./interpolation
import ./steamsearch { BadKey, BadTable, BadUnit, Location, PropertyTable, Readings, Table }

part proved_properties, proofs/proved

pub fn locate_singly(keys: [F64], pressure: F64) -> Location fails BadKey {
  claim never panics
  claim terminates
  claim succeeds == is_in_order(keys)
  claim if succeeds { result == binary_search(keys, pressure) }

  // A pressure that equals a key is a hit on that key.
  claim if succeeds {
    every position, key in keys {
      if key == pressure { result is :at(hit) and hit == position }
    }
  }

  // A pressure beyond either end is out of range, and no other is.
  claim if succeeds and not pressure.is_nan() {
    (result is :below) == every key in keys { pressure < key }
  }

  claim if succeeds and keys.size > 0 {
    (result is :above) == every key in keys { pressure > key }
  }

  location = build(keys).locate(pressure)
  proof only_answer(keys, pressure, location)
  location
}

pub fn locate_together(keys: [F64], pressures: [F64]) -> List<Location> fails BadKey {
  claim never panics
  claim terminates
  claim succeeds == is_in_order(keys)
  claim if succeeds { are_searched(keys, pressures, result) }

  locations = build(keys).locate_all(pressures)
  proof only_answers(keys, pressures, locations)
  locations
}

pub fn locate_into_buffer(keys: [F64], pressures: [F64], edit locations: [Location]) fails BadKey {
  require locations.size == pressures.size
  claim never panics
  claim terminates
  claim succeeds == is_in_order(keys)
  claim if succeeds { are_searched(keys, pressures, locations) }

  build(keys).locate_into(pressures, edit locations)
  proof only_answers(keys, pressures, locations)
}

// Converts a table, and then asks the original in the old unit and the new table in the new one.
pub fn locate_in_both_units(
  keys: [F64],
  factor: F64,
  offset: F64,
  pressure: F64,
) -> (Location, Location) fails BadUnit | BadKey {
  spec new_keys = keys.map(key => key * factor + offset)
  claim never panics
  claim terminates
  claim succeeds == (is_in_order(keys) and is_unit(factor, offset) and is_in_order(new_keys))
  claim if succeeds { result.0 == binary_search(keys, pressure) }
  claim if succeeds { fits(new_keys, pressure * factor + offset, result.1) }

  // A pressure that hit a key still hits it.
  claim if succeeds and result.0 is :at(_) { result.1 == result.0 }

  steam = build(keys)
  proof neighbors_give_order(new_keys)
  prove identical(new_keys, range_list(0, steam.size()).map(at => steam.key(at) * factor + offset))
  converted = steam.converted(factor, offset)
  location = steam.locate(pressure)
  new_location = converted.locate(pressure * factor + offset)
  proof only_answer(keys, pressure, location)
  proof keeps_hit(keys, factor, offset, pressure, location, new_location)
  (location, new_location)
}

inline fn build(keys: [F64]) -> Table fails BadKey {
  proof neighbors_give_order(keys)
  Table(keys)
}

// The model, for these claims and the tests: an ordinary binary search of the sorted keys.
pub fn binary_search(keys: [F64], pressure: F64) -> Location {
  claim never panics
  claim terminates
  claim if is_in_order(keys) { fits(keys, pressure, result) }

  if pressure.is_nan() { return :not_a_number }

  var low = 0, high = keys.size
  while low < high {
    invariant 0 <= low <= high <= keys.size
    invariant if is_in_order(keys) and low > 0 { keys[low - 1] < pressure }
    invariant if is_in_order(keys) and high < keys.size { pressure < keys[high] }

    middle = (low + high) / 2
    if keys[middle] == pressure { return :at(middle) }
    if keys[middle] < pressure { low = middle + 1 } else { high = middle }
  }

  if low == 0 { :below } else if low == keys.size { :above } else { :between(low - 1) }
}

// Every key is a number, and is over all those before it.
spec fn is_in_order(keys: [F64]) -> Bool {
  every j in 0..keys.size {
    not keys[j].is_nan() and every i in 0..j { keys[i] < keys[j] }
  }
}

spec fn is_unit(factor: F64, offset: F64) -> Bool {
  factor.is_finite() and factor > 0.0 and offset.is_finite()
}

// There's one answer for each pressure, in the order asked, and it's the binary search's.
spec fn are_searched(keys: [F64], pressures: [F64], locations: [Location]) -> Bool {
  locations.size == pressures.size
    and every i, pressure in pressures { locations[i] == binary_search(keys, pressure) }
}

// What's true of the binary search's answer, and of no other.
spec fn fits(keys: [F64], pressure: F64, location: Location) -> Bool {
  match location {
    :at(position) => position < keys.size and keys[position] == pressure
    :between(low) => low + 1 < keys.size and keys[low] < pressure < keys[low + 1]
    :below => if keys.size == 0 { not pressure.is_nan() } else { pressure < keys[0] }
    :above => keys.size > 0 and pressure > keys[keys.size - 1]
    :not_a_number => pressure.is_nan()
  }
}
