import sim
import ./helpers {
  bits, expect_panic, infinity, keys_and_column, look_up_each_way, nan, probes, shuffled,
  steam_keys, steam_table, uneven_columns, uneven_keys,
}
import ./proved { binary_search }

test "a property table's sizes, keys and values are read back" {
  keys = uneven_keys(each(0, 1, 2, 9))
  columns = uneven_columns(each(0, 1, 3), keys.size)
  steam = PropertyTable(keys, columns)
  expect List.filled_by(steam.size(), position => steam.key(position)) == keys
  expect steam.column_count() == columns.size
  for column, values in columns {
    expect List.filled_by(steam.size(), position => steam.value(column, position)) == values
  }
}

test "a property table's refusal names the first key at fault, before any column" {
  expect PropertyTable([1.0, 3.0, 2.0], [[1.0]]) fails :bad_key(:not_increasing(2))
  expect PropertyTable([-infinity, 2.0, 1.0], []) fails :infinite_key(0)
  expect Table([-infinity, 2.0, 1.0]) fails :not_increasing(2)
  expect PropertyTable([1.0, -infinity], []) fails :bad_key(:not_increasing(1))
  expect PropertyTable([1.0, infinity], [[nan]]) fails :infinite_key(1)
  expect PropertyTable([1.0, infinity, each(infinity, nan)], []) fails :infinite_key(1)
  expect PropertyTable([1.0, nan, infinity], []) fails :bad_key(:not_a_number(1))
  expect PropertyTable([-0.0, 0.0, infinity], []) fails :bad_key(:not_increasing(1))
}

test "a refusal names the first column at fault, and its length before its values" {
  keys = [1.0, 2.0, 3.0]
  expect PropertyTable(keys, [[1.0, 2.0, 3.0], [1.0, infinity, nan], [1.0, 2.0]]) fails :not_finite(
    1,
    1,
  )
  expect PropertyTable(keys, [[1.0, 2.0, each(nan, -infinity)]]) fails :not_finite(0, 2)
  expect PropertyTable(keys, [[nan, 2.0]]) fails :wrong_length(0, 2)
  expect PropertyTable([], [[], [1.0, 2.0]]) fails :wrong_length(1, 2)
}

expect "{BadTable.bad_key(:not_increasing(2))}" == "key 2 isn't greater than the one before it"
expect "{BadTable.infinite_key(0)}" == "key 0 is infinite"
expect "{BadTable.wrong_length(0, 2)}" == "column 0 has the wrong length, 2"
expect "{BadTable.not_finite(1, 2)}" == "column 1's value at position 2 isn't finite"

test "a property table allocates 16 bytes for each key and 8 for each value" {
  keys = uneven_keys(each(0, 1, 1024, 1025))
  columns = uneven_columns(each(0, 1, 4, 9), keys.size)
  bytes = sim.bytes_allocated(() => { _ = PropertyTable(keys, columns) })
  expect bytes == 16 * keys.size + 8 * keys.size * columns.size + 8
}

test "reading outside a property table panics, and doesn't give the next row's numbers" {
  steam = steam_table()
  expect_panic(() => { _ = steam.key(4) })
  expect_panic(() => { _ = steam.value(0, 4) })
  expect_panic(() => { _ = steam.value(2, 0) })
}

test "a hit gives its entry, and a pressure between keys the line between theirs" {
  (locations, values) =
    look_up_each_way(steam_table(), [300.0, 100.0, 150.0, 1000.0, 900.0], [0, 1])
  expect locations == [:between(1), :at(0), :between(0), :at(3), :between(2)]
  expect values == [130.0, 0.75, 100.0, 1.75, 110.0, 1.3125, 180.0, 0.125, 175.0, 0.1875]
}

test "columns can be listed in any order, with repeats, or not at all" {
  expect look_up_each_way(steam_table(), [400.0], [1, 0, 1])
    == ([:between(1)], [0.625, 140.0, 0.625])
  expect look_up_each_way(steam_table(), [400.0], []) == ([:between(1)], [])
  expect look_up_each_way(PropertyTable(steam_keys, []), [400.0], []) == ([:between(1)], [])
}

test "a pressure that's out of range or NaN gets only NaNs, and doesn't disturb the others" {
  (locations, values) =
    look_up_each_way(steam_table(), [99.0, 1001.0, nan, 200.0, infinity], [0, 1])
  expect locations == [:below, :above, :not_a_number, :at(1), :above]
  expect bits(values) == bits([nan, nan, nan, nan, nan, nan, 120.0, 0.875, nan, nan])
}

test "a hit gives the stored bits, whatever its neighbors are" {
  stored: List<F64> = [-0.0, F64.max_value(), F64.from_bits(1), F64.min_value(), 0.0, -0.0]
  keys = uneven_keys(stored.size)
  expect bits(look_up_each_way(PropertyTable(keys, [stored]), keys, [0]).1) == bits(stored)
}

fn value_between(keys: [F64], column: List<F64>, pressure: F64) -> F64 {
  (locations, values) = look_up_each_way(PropertyTable(keys, [column]), [pressure], [0])
  expect locations == [:between(0)]
  values[0]
}

test "a value doesn't wobble, overshoot or overflow" {
  expect value_between([100.0, 200.0], [2675.1, 2675.1], 106.0) == 2675.1
  expect 14.7 <= value_between([0.6, 2.0], [206.1, 14.7], 1.9999999999999998) <= 14.7 + 2e-12
  expect (value_between([-1e308, 1e308], [-1.5e308, 1.5e308], 5e307) - 7.5e307).abs() <= 1.5e294
}

test "a property table of one key, or of none" {
  (locations, values) = look_up_each_way(PropertyTable([5.0], [[42.0]]), [5.0, 4.0, 6.0], [0])
  expect locations == [:at(0), :below, :above]
  expect bits(values) == bits([42.0, nan, nan])

  empty = look_up_each_way(PropertyTable([], [[]]), [5.0], [0])
  expect empty.0 == [:below]
  expect bits(empty.1) == bits([nan])
}

test "an empty property table gives only NaNs, in a call that's shared among the cores" {
  pressures = List.filled_by(4097, i => if i % 2 == 0 { 5.0 } else { nan })
  (locations, values) = look_up_each_way(PropertyTable([], [[], []]), pressures, [1, 0])
  expect locations
    == List<Location>.filled_by(4097, i => if i % 2 == 0 { :below } else { :not_a_number })
  expect bits(values) == bits(List.filled(8194, nan))
}

test "reused buffers keep none of their old answers" {
  steam = steam_table()
  var locations = [Location.below; 5], values = [0.0; 10]
  steam.look_up_into([300.0, 100.0, 150.0, 1000.0, 900.0], [0, 1], edit locations, edit values)
  steam.look_up_into([99.0, 1001.0, nan, 200.0, infinity], [0, 1], edit locations, edit values)
  expect locations == [:below, :above, :not_a_number, :at(1), :above]
  expect bits(values) == bits([nan, nan, nan, nan, nan, nan, 120.0, 0.875, nan, nan])
}

// The model reads the caller's own lists. interpolation.tests checks the line itself.
fn expect_model(keys: [F64], stored: [List<F64>], pressures: [F64], columns: [Size]) {
  (locations, values) = look_up_each_way(PropertyTable(keys, stored), pressures, columns)
  expect locations == Table(keys).locate_all(pressures)
  expected = pressures.flat_map(pressure => columns.map(column => {
    entries = stored[column]
    match binary_search(keys, pressure) {
      :at(i) => entries[i]
      :between(i) => blend(entries[i], entries[i + 1], share_of(keys[i], keys[i + 1], pressure))
      else => nan
    }
  }))

  expect bits(values) == bits(expected)
}

test "values agree with the model, at and beside every key of small tables of any width" {
  keys = uneven_keys(each(0..=17))
  count = each(1, 2, 4, 20)
  expect_model(keys, uneven_columns(count, keys.size), shuffled(probes(keys)), [
    count - 1,
    0,
    count / 2,
  ])
}

test "values agree with the model for any number of pressures, on one core or several" {
  keys = uneven_keys(75)
  count =
    each(1, rows_ahead, batch_width, parallel_size, parallel_size + part_size) + each(-1, 0, 1)
  columns: List<Size> = [2, 0, 2, 3, 1]
  expect_model(
    keys,
    uneven_columns(4, 75),
    shuffled(probes(keys).repeat(30))[..count],
    columns[..each(0, 1, 5)],
  )
}

test "values agree with the model on any floats" (entries: List<(F64, F64)>, others: List<F64>) {
  (keys, column) = keys_and_column(entries)
  expect_model(keys, [column, keys], others + probes(keys), [1, 0])
}

test "look_up_all allocates its two lists and nothing else, on one core or several" {
  steam = steam_table()
  count = each(0, 1, batch_width + 1, parallel_size - 1, parallel_size, 2 * parallel_size + 1)
  pressures = probes(steam_keys).repeat(500)[..count]
  var readings = Readings { locations: [], values: [] }
  by_call = sim.bytes_allocated(() => { readings = steam.look_up_all(pressures, [1, 0, 1]) })
  by_lists = sim.bytes_allocated(() => {
    readings = Readings {
      locations: List.filled(count, Location.below),
      values: List.filled(3 * count, 0.0),
    }
  })

  expect by_call == by_lists
  expect by_lists >= 8 * readings.values.size
}

test "a column that doesn't exist panics, even out of range or with no pressures" {
  steam = steam_table()
  pressure = each(400.0, 99.0)
  pressures = List.filled(each(0, 1, parallel_size), pressure)
  expect_panic(() => { _ = steam.look_up_all(pressures, [0, 2]) })
  expect_panic(() => {
    var readings = steam.look_up_all(pressures, [0, 1])
    steam.look_up_into(pressures, [0, 2], edit readings.locations, edit readings.values)
  })

  expect_panic(() => {
    var values = [0.0; 2]
    _ = steam.look_up(pressure, [0, 2], edit values)
  })
}

test "a buffer of the wrong size panics" {
  steam = steam_table()
  excess = each(-1, 1)
  expect_panic(() => {
    var values = List.filled(2 + excess, 0.0)
    _ = steam.look_up(99.0, [0, 1], edit values)
  })

  (location_count, value_count) = each((3 + excess, 6), (3, 6 + excess))
  expect_panic(() => {
    var locations = List.filled(location_count, Location.below)
    var values = List.filled(value_count, 0.0)
    steam.look_up_into([99.0, 100.0, 400.0], [0, 1], edit locations, edit values)
  })
}
