import sim
import ./helpers {
  bits, increasing, infinity, keys_and_column, locate_each_way, look_up_each_way, nan, probes,
  steam_columns, steam_keys, steam_table, uneven_columns, uneven_keys,
}

fn keys_of(steam: Table) -> List<F64> { List.filled_by(steam.size(), at => steam.key(at)) }

test "a converted table answers in the new unit, and the original in the old" {
  steam = Table(steam_keys)
  pascals = steam.converted(1000.0, 0.0)
  expect keys_of(pascals) == [100_000.0, 200_000.0, 600_000.0, 1_000_000.0]
  expect locate_each_way(pascals, [300_000.0, 100_000.0, 1_000_000.0, 300.0, 1_000_001.0, nan])
    == [:between(1), :at(0), :at(3), :below, :above, :not_a_number]

  expect keys_of(steam) == steam_keys
  expect locate_each_way(steam, [300.0]) == [:between(1)]
}

test "a key is rounded after the factor, and again after the offset" {
  bar = Table([10.0, 70.0, 100.0]).converted(0.01, 0.0)
  expect keys_of(bar) == [0.1, 0.7000000000000001, 1.0]
  expect locate_each_way(bar, [0.7000000000000001, 0.7]) == [:at(1), :between(0)]
  expect keys_of(Table([0.1, 0.5]).converted(10.0, -1.0)) == [0.0, 4.0]
}

test "a bad factor or offset is refused even with no keys, and the factor is named first" {
  steam = Table(steam_keys[..each(0, 4)])
  factor = each(0.0, -0.0, -1.0, infinity, -infinity, nan)
  offset = each(infinity, -infinity, nan)
  expect steam.converted(factor, 0.0) fails BadUnit.bad_factor
  expect steam.converted(1.0, offset) fails BadUnit.bad_offset
  expect steam.converted(factor, offset) fails BadUnit.bad_factor
}

expect "{BadUnit.bad_factor}" == "the factor has to be finite and greater than zero"
expect "{BadUnit.bad_offset}" == "the offset has to be finite"

test "an empty table stays empty, and infinite keys stay infinite" {
  empty = Table([]).converted(2.0, 1.0)
  expect empty.size() == 0
  expect locate_each_way(empty, [5.0]) == [:below]
  expect keys_of(Table([-infinity, 3.0, infinity]).converted(2.0, 1.0))
    == [-infinity, 7.0, infinity]
}

test "keys that round, underflow or overflow to the same float are refused" {
  expect Table([-1.0, 1e-20, 2e-20]).converted(1.0, 101_325.0) fails BadKey.not_increasing(2)
  expect Table([-1e-200, 1e-200]).converted(1e-200, -0.0) fails BadKey.not_increasing(1)
  expect Table([1.0, 1e308, each(1.5e308, infinity)])
    .converted(2.0, 0.0) fails BadKey.not_increasing(2)
}

test "a plain table's end keys may overflow" {
  expect keys_of(Table([-1e308, 3.0, 1e308]).converted(2.0, 1.0)) == [-infinity, 7.0, infinity]
}

test "a last key that overflows is hit by infinity, and no finite pressure is above it" {
  steam = Table([1.0, 1e308]).converted(2.0, 0.0)
  expect locate_each_way(steam, [1.0, 1.7e308, infinity]) == [:below, :between(0), :at(1)]
}

test "every key of every small table keeps its position, through two conversions" {
  keys = uneven_keys(each(0..=70))
  steam = Table(keys).converted(0.01, -1.01325).converted(14.5038, 0.3)
  pressures = keys.map(key => (key * 0.01 - 1.01325) * 14.5038 + 0.3)
  expect bits(keys_of(steam)) == bits(pressures)
  expect locate_each_way(steam, pressures) == List.filled_by(keys.size, i => Location.at(i))
}

test "a conversion is like building by hand, on any floats" (
  numbers: List<F64>,
  scale: F64,
  offset: F64,
) {
  keys = increasing(numbers)
  steam = Table(keys)
  factor = each(scale.abs(), 1.0)
  if factor == 0.0 or not factor.is_finite() {
    expect steam.converted(factor, offset) fails BadUnit.bad_factor
  } else if not offset.is_finite() {
    expect steam.converted(factor, offset) fails BadUnit.bad_offset
  } else {
    by_hand = Table(keys.map(key => key * factor + offset)) catch fault {
      expect steam.converted(factor, offset) fails BadKey(refusal) and refusal == fault
      return
    }

    expect bits(steam.converted(factor, offset).slots) == bits(by_hand.slots)
  }
}

test "a conversion allocates a table of the same size, and one list of keys to build it from" {
  steam = Table(uneven_keys(each(0, 1, 1023, 1024, 1025, 1500)))
  bytes = sim.bytes_allocated(() => { _ = steam.converted(2.0, 1.0) })
  expect bytes == 8 * (steam.size() + 1) + 8 * steam.size()
}

// Reads back the keys, and then each column.
fn contents(steam: PropertyTable) -> List<List<u64>> {
  keys = List.filled_by(steam.size(), position => steam.key(position).bits())
  [keys] + List.filled_by(steam.column_count(), column => {
    List.filled_by(steam.size(), position => steam.value(column, position).bits())
  })
}

fn expect_contents(steam: PropertyTable, keys: [F64], columns: [List<F64>]) {
  expect contents(steam) == [bits(keys)] + columns.map(values => bits(values))
}

test "a converted property table has the same values in the new unit, and the original stays" {
  steam = steam_table()
  gauge = steam.converted(1000.0, -101_325.0)
  expect_contents(gauge, [-1325.0, 98_675.0, 498_675.0, 898_675.0], steam_columns)
  (locations, values) = look_up_each_way(gauge, [198_675.0, -1325.0, -1326.0], [0, 1])
  expect locations == [:between(1), :at(0), :below]
  expect bits(values) == bits([130.0, 0.75, 100.0, 1.75, nan, nan])

  expect_contents(steam, steam_keys, steam_columns)
  expect look_up_each_way(steam, [300.0], [0, 1]) == ([:between(1)], [130.0, 0.75])
}

test "a converted property table can be converted again" {
  steam = steam_table().converted(1000.0, -101_325.0).converted(0.5, 662.5)
  expect_contents(steam, [0.0, 50_000.0, 250_000.0, 450_000.0], steam_columns)
  expect look_up_each_way(steam, [25_000.0], [1]) == ([:between(0)], [1.3125])
}

test "a property table's key is rounded after the factor, and again after the offset" {
  bar = PropertyTable([10.0, 70.0, 100.0], []).converted(0.01, 0.0)
  expect_contents(bar, [0.1, 0.7000000000000001, 1.0], [])
  expect look_up_each_way(bar, [0.7000000000000001, 0.7], []).0 == [:at(1), :between(0)]
  expect_contents(PropertyTable([0.1, 0.5], []).converted(10.0, -1.0), [0.0, 4.0], [])
}

test "a property table refuses a bad factor or offset even with no keys, and the factor first" {
  steam = if each(true, false) { steam_table() } else { PropertyTable([], [[], []]) }
  factor = each(0.0, -0.0, -1.0, infinity, -infinity, nan)
  offset = each(infinity, -infinity, nan)
  expect steam.converted(factor, 0.0) fails BadUnit.bad_factor
  expect steam.converted(1.0, offset) fails BadUnit.bad_offset
  expect steam.converted(factor, offset) fails BadUnit.bad_factor
}

test "converting a property table of one key, or of none" {
  single = PropertyTable([5.0], [[42.0], [-0.0]]).converted(2.0, 1.0)
  expect_contents(single, [11.0], [[42.0], [-0.0]])
  (locations, values) = look_up_each_way(single, [11.0, 5.0], [0, 1])
  expect locations == [:at(0), :below]
  expect bits(values) == bits([42.0, -0.0, nan, nan])

  empty = PropertyTable([], [[], []]).converted(2.0, 1.0)
  expect_contents(empty, [], [[], []])
  expect look_up_each_way(empty, [5.0], [0, 1]).0 == [:below]
}

test "a property table's conversion is refused at the first key that merges or overflows" {
  close = PropertyTable([1e-20, 2e-20, 1e308], [[1.0, 2.0, 3.0]])
  expect close.converted(2.0, 101_325.0) fails BadTable.bad_key(:not_increasing(1))
  expect close.converted(2.0, 0.0) fails BadTable.infinite_key(2)
  expect PropertyTable([1.0, 1e308], []).converted(1.0, 1e308) fails BadTable.infinite_key(1)
  expect PropertyTable([-1.5e308, -1e308], []).converted(2.0, 0.0) fails BadTable.infinite_key(0)
  expect_contents(close, [1e-20, 2e-20, 1e308], [[1.0, 2.0, 3.0]])
}

test "a conversion may turn a near miss into a hit" {
  steam = PropertyTable([0.7000000000000001, 100.0], [[1.9, 99.6]])
  (locations, values) = look_up_each_way(steam, [0.7], [0])
  expect locations == [:below]
  expect bits(values) == bits([nan])

  gauge = steam.converted(1000.0, -101_325.0)
  expect_contents(gauge, [-100_625.0, -1325.0], [[1.9, 99.6]])
  pressure = 0.7 * 1000.0 - 101_325.0
  expect pressure == -100_625.0
  expect look_up_each_way(gauge, [pressure], [0]) == ([:at(0)], [1.9])
}

test "a table of 10,000 columns gives the same values in both units" {
  columns = List<List<F64>>.filled_by(10_000, column => [F64(column), F64(column + 8)])
  steam = PropertyTable([0.0, 4.0], columns)
  expected = look_up_each_way(steam, [1.0], [9999, 0, 9999])
  expect expected == ([:between(0)], [10_001.0, 2.0, 10_001.0])
  expect look_up_each_way(steam.converted(2.0, 1.0), [3.0], [9999, 0, 9999]) == expected
}

test "every entry of small tables of any width is still hit at its converted pressure" {
  keys = uneven_keys(each(0..=17))
  columns = uneven_columns(each(1, 2, 4, 20), keys.size)
  steam = PropertyTable(keys, columns).converted(0.01, -1.01325)
  pressures = keys.map(key => key * 0.01 - 1.01325)
  expect_contents(steam, pressures, columns)
  expect look_up_each_way(steam, pressures, [0])
    == (List.filled_by(keys.size, i => Location.at(i)), columns[0])
}

test "a property table's conversion is like building by hand, on any floats" (
  entries: List<(F64, F64)>,
  scale: F64,
  offset: F64,
) {
  (keys, column) = keys_and_column(entries)
  columns: List<List<F64>> = [column, keys]
  steam = PropertyTable(keys, columns)
  factor = each(scale.abs(), 1.0)
  if factor == 0.0 or not factor.is_finite() {
    expect steam.converted(factor, offset) fails BadUnit.bad_factor
  } else if not offset.is_finite() {
    expect steam.converted(factor, offset) fails BadUnit.bad_offset
  } else {
    new_keys = keys.map(key => key * factor + offset)
    by_hand = PropertyTable(new_keys, columns) catch fault {
      expect steam.converted(factor, offset) fails BadTable(refusal) and refusal == fault
      return
    }

    converted = steam.converted(factor, offset)
    expect_contents(converted, new_keys, columns)
    (locations, values) = look_up_each_way(converted, probes(new_keys), [1, 0])
    expected = by_hand.look_up_all(probes(new_keys), [1, 0])
    expect locations == expected.locations
    expect bits(values) == bits(expected.values)
  }
}

test "a conversion allocates a property table of the same size, and one list of keys" {
  keys = uneven_keys(each(0, 1, 1024, 1025))
  columns = uneven_columns(each(0, 1, 4, 9), keys.size)
  steam = PropertyTable(keys, columns)
  by_building = sim.bytes_allocated(() => { _ = PropertyTable(keys, columns) })
  by_converting = sim.bytes_allocated(() => { _ = steam.converted(2.0, 1.0) })
  expect by_converting == by_building + 8 * keys.size
}

test "either kind of table refuses neighboring keys that merge, and the original keeps both" {
  keys = [0.7, 0.7000000000000001]
  plain = Table(keys)
  expect plain.converted(1000.0, -101_325.0) fails BadKey(refusal)
    and "{refusal}" == "key 1 isn't greater than the one before it"
  expect locate_each_way(plain, keys) == [:at(0), :at(1)]

  steam = PropertyTable(keys, [[1.9, 99.6]])
  expect steam.converted(1000.0, -101_325.0) fails BadTable(fault)
    and "{fault}" == "key 1 isn't greater than the one before it"
  expect look_up_each_way(steam, keys, [0]) == ([:at(0), :at(1)], [1.9, 99.6])
}

test "in either kind of table, a key of -0.0 takes the sign of a zero offset, and both zeros hit it" {
  offset = each(0.0, -0.0)
  plain = Table([-0.0, 1.0]).converted(1.0, offset)
  expect plain.key(0).bits() == offset.bits()
  expect locate_each_way(plain, [0.0, -0.0]) == [:at(0), :at(0)]

  steam = PropertyTable([-0.0, 1.0], [[1.9, 99.6]]).converted(1.0, offset)
  expect steam.key(0).bits() == offset.bits()
  expect look_up_each_way(steam, [0.0, -0.0], [0]) == ([:at(0), :at(0)], [1.9, 1.9])
}
