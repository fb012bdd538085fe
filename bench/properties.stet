// Times ten million scattered lookups of four columns in ten million keys, in each way of asking.
// Then it converts the table, and asks again in the new unit. It fails on any wrong answer, and
// unless all three ways give the same bits.
import random
import steamsearch { Location, PropertyTable, Readings, Table }
import ./timing { timed }

const table_size = 10_000_000
const lookups = 10_000_000
const columns: List<Size> = [0, 1, 2, 3]

data WrongAnswer { entry: Size }
data WrongKey { position: Size }
data Disagreement {}

// Each pressure is halfway from its entry to the next.
fn check(entries: [Size], readings: Readings) {
  for i, entry in entries {
    if readings.locations[i] != :between(entry) { fail WrongAnswer { entry } }
    for column, value in readings.values.chunk(i, columns.size) {
      slope = F64(column + 1)
      error = (value - slope * (F64(entry) + 0.5)).abs()
      if not (error <= 1e-14 * slope * F64(entry + 1)) { fail WrongAnswer { entry } }
    }
  }
}

fn compare(readings: Readings, locations: [Location], values: [F64]) {
  if locations != readings.locations { fail Disagreement {} }
  for i, value in values {
    if value.bits() != readings.values[i].bits() { fail Disagreement {} }
  }
}

fn ask(steam: PropertyTable, plain: Table, entries: [Size], pressures: [F64]) {
  readings = timed("look_up_all", () => steam.look_up_all(pressures, columns))
  check(entries, readings)

  var locations = List.filled(lookups, Location.below)
  var values = List.filled(lookups * columns.size, -1.0)
  timed("look_up_into", () => steam.look_up_into(pressures, columns, edit locations, edit values))
  compare(readings, locations, values)

  values.fill(-1.0)
  timed("look_up", () => {
    for i, pressure in pressures {
      // allow(slow-guard): testing the listed columns is part of what a lone lookup costs.
      locations[i] = steam.look_up(pressure, columns, edit values.chunk(i, columns.size))
    }
  })

  compare(readings, locations, values)

  // The search alone, for comparison.
  timed("locate_into", () => plain.locate_into(pressures, edit locations))
  compare(readings, locations, values)
}

fn main() {
  var rng = random.new(1)
  keys = List.filled_by(table_size, i => F64(i * i))
  stored = columns.map(column => List.filled_by(table_size, i => F64((column + 1) * i)))
  entries = List<Size>.filled_by(lookups, _ => rng.below(table_size - 1))
  pressures = entries.map(i => F64(i * i + i) + 0.5)

  steam = timed("PropertyTable.new", () => PropertyTable(keys, stored))
  plain = Table(keys)
  ask(steam, plain, entries, pressures)

  converted = timed("convert_properties", () => steam.converted(4.0, 1.0))
  converted_plain = timed("convert_plain", () => plain.converted(4.0, 1.0))
  for position in 0..table_size {
    key = F64(4 * position * position + 1)
    if converted.key(position) != key or converted_plain.key(position) != key {
      fail WrongKey { position }
    }
  }

  ask(converted, converted_plain, entries, entries.map(i => F64(4 * i * i + 4 * i + 3)))
  Console.print("all answers are right")
}
