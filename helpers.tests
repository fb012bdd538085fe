// What the tests of both kinds of table share.
import random
import sim
import tasks
import ./steamsearch { Location, PropertyTable, Table }

pub const infinity = F64.infinity()
pub const nan = F64.nan()

// The README's steam table: pressures in kilopascals, and then temperatures and volumes.
pub const steam_keys = [100.0, 200.0, 600.0, 1000.0]

pub const steam_columns: List<List<F64>> = [
  [100.0, 120.0, 160.0, 180.0],
  [1.75, 0.875, 0.375, 0.125],
]

pub fn steam_table() -> PropertyTable { PropertyTable(steam_keys, steam_columns) }

pub fn uneven_keys(size: Size) -> List<F64> { List.filled_by(size, i => F64(i * i + 1)) }

// Values that rise, fall and repeat.
pub fn uneven_columns(count: Size, size: Size) -> List<List<F64>> {
  List.filled_by(count, column => List.filled_by(size, i => F64((i * i + column) % 7 - 3) / 0.3))
}

// Turns any floats into keys that a plain table accepts.
pub fn increasing(numbers: [F64]) -> List<F64> {
  var keys = numbers.filter(number => not number.is_nan()).sorted_by(number => number)
  keys.dedup()
  keys
}

// Turns any pairs of floats into keys and a column that a property table accepts.
pub fn keys_and_column(entries: [(F64, F64)]) -> (List<F64>, List<F64>) {
  finite = entries.filter(((key, value)) => key.is_finite() and value.is_finite())
  keys = increasing(finite.map(entry => entry.0))
  column = finite[..keys.size].map(entry => entry.1)
  (keys, column)
}

// Each key, the floats on either side of it, and the odd values.
pub fn probes(keys: [F64]) -> List<F64> {
  var pressures: List<F64> = [nan, -infinity, infinity, 0.0, -0.0]
  for key in keys {
    pressures.extend([key.nextafter(-infinity), key, key.nextafter(infinity)])
  }

  pressures
}

pub fn shuffled(take pressures: List<F64>) -> List<F64> {
  var rng = random.new(1)
  rng.shuffle(edit pressures)
  pressures
}

// Unlike floats, their bits tell 0.0 from -0.0, and a NaN's equal its own.
pub fn bits(values: [F64]) -> List<u64> { values.map(value => value.bits()) }

// Asks a plain table in all three ways, which have to agree. The buffer starts with old answers.
pub fn locate_each_way(steam: Table, pressures: [F64]) -> List<Location> {
  var locations = List.filled(pressures.size, Location.at(7))
  steam.locate_into(pressures, edit locations)
  expect steam.locate_all(pressures) == locations
  expect pressures.map(pressure => steam.locate(pressure)) == locations
  locations
}

// Asks a property table in all three ways, which have to give the same bits. The buffers start with
// old answers.
pub fn look_up_each_way(
  steam: PropertyTable,
  pressures: [F64],
  columns: [Size],
) -> (List<Location>, List<F64>) {
  readings = steam.look_up_all(pressures, columns)

  var locations = List.filled(pressures.size, Location.at(7))
  var values = List.filled(pressures.size * columns.size, 7.0)
  steam.look_up_into(pressures, columns, edit locations, edit values)
  expect locations == readings.locations
  expect bits(values) == bits(readings.values)

  values.fill(7.0)
  for i, pressure in pressures {
    expect steam.look_up(pressure, columns, edit values.chunk(i, columns.size)) == locations[i]
  }

  expect bits(values) == bits(readings.values)
  (locations, values)
}

pub fn expect_panic(misuse: fn()) {
  sim.allow_panics(1)
  expect tasks.isolated(() => misuse()) fails tasks.StopReport { reason: :panic, .. }
}
