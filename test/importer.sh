#!/bin/sh
# Adds the package to a new program, as a user would. It has to bring no unproved guards, and its
# claims have to show that an answer can index the user's other columns. `stet add` leaves out
# proofs/found/, so this also fails if a proof that a user needs can't be found without that.
set -e

package=$(pwd)
folder=$(mktemp -d)
trap 'rm -r "$folder"' EXIT

cd "$folder"
stet new simulator tool empty
cd simulator
stet add "$package" local/steamsearch > ../report 2>&1
cat ../report
if grep -q 'unproved' ../report; then exit 1; fi

rm -f src/main.tests
cat > src/main.stet <<'END'
import local/steamsearch { Location, Table }

fn sample(kilopascals: [F64], celsius: [F64], pressures: [F64]) -> F64 {
  require celsius.size == kilopascals.size
  claim never panics

  steam = Table(kilopascals)
  var locations = List.filled(pressures.size, Location.below), total = 0.0
  steam.locate_into(pressures, edit locations)
  if locations.first() is some(:at(i)) { total += celsius[i] }
  if steam.locate_all(pressures).last() is some(:between(i)) { total += celsius[i + 1] }
  if steam.locate(total) is :between(i) { total += steam.key(i + 1) }
  total
}

fn main() { _ = sample([1.0, 10.0], [7.0, 45.8], [1.0, 5.0]) }
END
stet prove

# Under `must not panic`, a lone answer can index another column with no claim from its caller. A
# batch's answers can be had there too, but the caller has to test their positions.
cat > src/main.stet <<'END'
must not panic

import local/steamsearch { Table }

fn sample(kilopascals: [F64], celsius: [F64], pressures: [F64]) -> F64 {
  require celsius.size == kilopascals.size

  steam = Table(kilopascals)
  var total = 0.0
  for location in steam.locate_all(pressures) {
    if location is :at(i) and i < celsius.size { total += celsius[i] }
  }

  match steam.locate(total) {
    :at(i) => celsius[i]
    :between(i) => celsius[i + 1]
    else => total
  }
}

fn main() { _ = sample([1.0, 10.0], [7.0, 45.8], [1.0, 5.0]) }
END
stet prove

# A property table's caller can prove that it keeps the calls' requirements, and index their values.
cat > src/main.stet <<'END'
import local/steamsearch { PropertyTable }

fn sample(kilopascals: [F64], celsius: List<F64>, pressure: F64) -> F64 {
  claim never panics

  steam = PropertyTable(kilopascals, [celsius])
  var readings = steam.look_up_all([pressure, 1.0], [0])
  steam.look_up_into([1.0, pressure], [0], edit readings.locations, edit readings.values)
  if steam.look_up(pressure, [0], edit readings.values[..1]) is :between(i) {
    return steam.value(0, i + 1)
  }

  readings.values[1]
}

fn main() { _ = sample([1.0, 10.0], [7.0, 45.8], 5.0) }
END
stet prove

# Under `must not panic`, it can build a table and make a lone lookup. Stet doesn't accept the batch
# calls there, since what's proved of a batch's positions doesn't reach an imported package's guards.
cat > src/main.stet <<'END'
must not panic

import local/steamsearch { PropertyTable }

fn sample(keys: [F64], celsius: List<F64>, pressure: F64) -> F64 {
  steam = PropertyTable(keys, [celsius])
  var values = [0.0]
  if steam.look_up(pressure, [0], edit values) is :between(i) { return keys[i + 1] }
  values[0]
}

fn main() { _ = sample([1.0, 10.0], [7.0, 45.8], 5.0) }
END
stet prove

# Under `must not panic`, it can convert either kind of table by any factor and offset. The new
# table's answers still index the columns that went with the original.
cat > src/main.stet <<'END'
must not panic

import local/steamsearch { PropertyTable, Table }

fn sample(keys: [F64], celsius: List<F64>, factor: F64, offset: F64) -> F64 {
  require celsius.size == keys.size

  steam = PropertyTable(keys, [celsius]).converted(factor, offset)
  var values = [0.0]
  if steam.look_up(5.0, [0], edit values) is :between(i) { return celsius[i + 1] }
  if Table(keys).converted(factor, offset).locate(5.0) is :at(i) { return keys[i] }
  values[0]
}

fn main() { _ = sample([1.0, 10.0], [7.0, 45.8], 1000.0, -101_325.0) }
END
stet prove
