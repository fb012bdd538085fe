// The rules that a property table's caller relies on: from the keys and columns that go in to the
// values that come out. proved.stet says how to read them.

part of proved

pub fn look_up_singly(
  keys: [F64],
  stored: [List<F64>],
  pressure: F64,
  columns: [Size],
  edit values: [F64],
) -> Location fails BadTable {
  require every column in columns { column < stored.size }
  require values.size == columns.size
  claim never panics
  claim terminates
  claim succeeds == is_acceptable(keys, stored)
  claim if succeeds { result == binary_search(keys, pressure) }
  claim if succeeds { are_allowed(stored, columns, result, values) }

  location = build_properties(keys, stored).look_up(pressure, columns, edit values)
  proof only_answer(keys, pressure, location)
  location
}

pub fn look_up_together(
  keys: [F64],
  stored: [List<F64>],
  pressures: [F64],
  columns: [Size],
) -> Readings fails BadTable {
  require every column in columns { column < stored.size }
  claim never panics
  claim terminates
  claim succeeds == is_acceptable(keys, stored)
  claim if succeeds { are_searched(keys, pressures, result.locations) }
  claim if succeeds {
    are_all_allowed(stored, columns, result.locations, result.values)
  }

  readings = build_properties(keys, stored).look_up_all(pressures, columns)
  proof only_answers(keys, pressures, readings.locations)
  readings
}

pub fn look_up_into_buffers(
  keys: [F64],
  stored: [List<F64>],
  pressures: [F64],
  columns: [Size],
  edit locations: [Location],
  edit values: [F64],
) fails BadTable {
  require every column in columns { column < stored.size }
  require locations.size == pressures.size, values.size == pressures.size * columns.size
  claim never panics
  claim terminates
  claim succeeds == is_acceptable(keys, stored)
  claim if succeeds { are_searched(keys, pressures, locations) }
  claim if succeeds { are_all_allowed(stored, columns, locations, values) }

  build_properties(keys, stored).look_up_into(pressures, columns, edit locations, edit values)
  proof only_answers(keys, pressures, locations)
}

// One value of a batch is the same in both kinds of batch, and when it's asked for alone.
pub fn look_up_three_ways(
  keys: [F64],
  stored: [List<F64>],
  pressures: [F64],
  columns: [Size],
  i: Size,
  j: Size,
  edit locations: [Location],
  edit values: [F64],
) -> (F64, F64, F64) fails BadTable {
  require every column in columns { column < stored.size }
  require locations.size == pressures.size, values.size == pressures.size * columns.size
  require i < pressures.size, j < columns.size
  claim if succeeds {
    identical(result.0, result.1) and identical(result.0, result.2)
  }

  steam = build_properties(keys, stored)
  var alone = [0.0]
  location = steam.look_up(pressures[i], [columns[j]], edit alone)
  together = steam.look_up_all(pressures, columns)
  steam.look_up_into(pressures, columns, edit locations, edit values)
  proof only_answer(keys, pressures[i], location)
  proof only_answer(keys, pressures[i], together.locations[i])
  proof only_answer(keys, pressures[i], locations[i])
  (alone[0], together.values.chunk(i, columns.size)[j], values.chunk(i, columns.size)[j])
}

// From one key to the next, with both included, a column's values only move the way that it does.
pub fn look_up_in_order(
  keys: [F64],
  stored: [List<F64>],
  column: Size,
  low: Size,
  lower: F64,
  higher: F64,
) -> (F64, F64) fails BadTable {
  require column < stored.size, low + 1 < keys.size, keys[low] <= lower <= higher <= keys[low + 1]
  claim if succeeds and stored[column][low] <= stored[column][low + 1] { result.0 <= result.1 }
  claim if succeeds and stored[column][low] >= stored[column][low + 1] { result.0 >= result.1 }

  steam = build_properties(keys, stored)
  var first = [0.0], second = [0.0]
  _ = steam.look_up(lower, [column], edit first)
  _ = steam.look_up(higher, [column], edit second)
  proof if keys[low] < lower and higher < keys[low + 1] {
    interpolation.keeps_direction(
      keys[low],
      keys[low + 1],
      stored[column][low],
      stored[column][low + 1],
      lower,
      higher,
    )
  }

  (first[0], second[0])
}

// Converts a table, and then asks the original in the old unit and the new table in the new one.
pub fn look_up_in_both_units(
  keys: [F64],
  stored: [List<F64>],
  factor: F64,
  offset: F64,
  pressure: F64,
  columns: [Size],
  edit values: [F64],
  edit new_values: [F64],
) -> (Location, Location) fails BadUnit | BadTable {
  require every column in columns { column < stored.size }
  require values.size == columns.size, new_values.size == columns.size

  spec new_keys = keys.map(key => key * factor + offset)
  claim never panics
  claim terminates
  claim succeeds
    == (is_acceptable(keys, stored) and is_unit(factor, offset) and is_acceptable(new_keys, stored))
  claim if succeeds { result.0 == binary_search(keys, pressure) }
  claim if succeeds { fits(new_keys, pressure * factor + offset, result.1) }
  claim if succeeds { are_allowed(stored, columns, result.0, values) }
  claim if succeeds { are_allowed(stored, columns, result.1, new_values) }

  // A pressure that hit a key still hits it, and so gets the same values.
  claim if succeeds and result.0 is :at(_) { result.1 == result.0 }

  steam = build_properties(keys, stored)
  proof neighbors_give_order(new_keys)
  prove identical(new_keys, range_list(0, steam.size()).map(at => steam.key(at) * factor + offset))
  converted = steam.converted(factor, offset)
  prove every column, entries in stored {
    every position, entry in entries { identical(converted.value(column, position), entry) }
  }

  location = steam.look_up(pressure, columns, edit values)
  new_location = converted.look_up(pressure * factor + offset, columns, edit new_values)
  proof only_answer(keys, pressure, location)
  proof keeps_hit(keys, factor, offset, pressure, location, new_location)
  (location, new_location)
}

inline fn build_properties(keys: [F64], stored: [List<F64>]) -> PropertyTable fails BadTable {
  proof neighbors_give_order(keys)
  PropertyTable(keys, stored)
}

spec fn is_acceptable(keys: [F64], stored: [List<F64>]) -> Bool {
  is_in_order(keys) and (every key in keys { key.is_finite() }) and every entries in stored {
    entries.size == keys.size and every entry in entries { entry.is_finite() }
  }
}

// A hit gives its entry, a value between keys is within their entries, and no other is a number.
spec fn is_allowed(entries: [F64], location: Location, value: F64) -> Bool {
  match location {
    :at(position) => position < entries.size and identical(value, entries[position])
    :between(low) => low + 1 < entries.size
      and (entries[low] <= value <= entries[low + 1] or entries[low] >= value >= entries[low + 1])
    :below | :above | :not_a_number => value.is_nan()
  }
}

// There's one such value for each listed column, in the order listed.
spec fn are_allowed(
  stored: [List<F64>],
  columns: [Size],
  location: Location,
  values: [F64],
) -> Bool {
  values.size == columns.size and every j, column in columns {
    column < stored.size and is_allowed(stored[column], location, values[j])
  }
}

spec fn are_all_allowed(
  stored: [List<F64>],
  columns: [Size],
  locations: [Location],
  values: [F64],
) -> Bool {
  values.size == locations.size * columns.size and every i, location in locations {
    are_allowed(stored, columns, location, values[i * columns.size..(i + 1) * columns.size])
  }
}
