// Lemmas that lead from the package's own claims to the rules in proved.stet and
// proved_properties.stet. None of this is compiled.

part of proved

// Any answer that fits a pressure is the binary search's.
proof fn only_answer(keys: [F64], pressure: F64, location: Location) {
  require is_in_order(keys), fits(keys, pressure, location)
  claim location == binary_search(keys, pressure)
}

proof fn only_answers(keys: [F64], pressures: [F64], locations: [Location]) {
  require is_in_order(keys), locations.size == pressures.size
  require every i, pressure in pressures { fits(keys, pressure, locations[i]) }
  claim are_searched(keys, pressures, locations)

  prove every i, pressure in pressures { locations[i] == binary_search(keys, pressure) } by {
    only_answer(keys, pressure, locations[i])
  }
}

// A pressure that hit a key hits the same entry once both are converted.
proof fn keeps_hit(
  keys: [F64],
  factor: F64,
  offset: F64,
  pressure: F64,
  location: Location,
  new_location: Location,
) {
  spec new_keys = keys.map(key => key * factor + offset)

  require fits(keys, pressure, location)
  require is_in_order(new_keys), fits(new_keys, pressure * factor + offset, new_location)

  claim if location is :at(_) { new_location == location }

  if location is :at(position) {
    // Equal floats convert to equal floats, even if one is 0.0 and the other is -0.0.
    prove new_keys[position] == pressure * factor + offset
    only_answer(new_keys, pressure * factor + offset, location)
    only_answer(new_keys, pressure * factor + offset, new_location)
  }
}

// Keys are in order just when each is over its neighbor, which is how the package puts it.
proof fn neighbors_give_order(keys: [F64]) {
  decreases keys.size
  claim is_in_order(keys)
    == ((every key in keys { not key.is_nan() })
      and every i in 1..keys.size { keys[i - 1] < keys[i] })

  if keys.size > 0 { neighbors_give_order(keys[..keys.size - 1]) }
}
