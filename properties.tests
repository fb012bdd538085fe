import sim
import tasks

const keys_a = [100.0, 200.0, 600.0, 1000.0]
const columns_a: List<List<F64>> = [[100.0, 120.0, 160.0, 180.0], [1.75, 0.875, 0.375, 0.125]]

fn table_a() -> PropertyTable { PropertyTable(keys_a, columns_a) }

// Values that rise, fall and repeat.
fn uneven_columns(count: Size, size: Size) -> List<List<F64>> {
  List.filled_by(count, column => List.filled_by(size, i => F64((i * i + column) % 7 - 3) / 0.3))
}

fn expect_panic(misuse: fn()) {
  sim.allow_panics(1)
  expect tasks.isolated(() => misuse()) fails tasks.StopReport { reason: :panic, .. }
}

test "a property table's sizes, keys and values are read back" {
  keys = uneven_keys(each(0, 1, 2, 9))
  columns = uneven_columns(each(0, 1, 3), keys.size)
  steam = PropertyTable(keys, columns)
  expect List.filled_by(steam.size(), position => steam.key(position)) == keys
  expect steam.column_count() == columns.size
  for column, values in columns {
    expect List.filled_by(steam.size(), position => steam.value(column, position)) == values
  }
}

test "a property table's refusal names the first key at fault, before any column" {
  expect PropertyTable([1.0, 3.0, 2.0], [[1.0]]) fails :bad_key(:not_increasing(2))
  expect PropertyTable([-infinity, 2.0, 1.0], []) fails :infinite_key(0)
  expect Table([-infinity, 2.0, 1.0]) fails :not_increasing(2)
  expect PropertyTable([1.0, -infinity], []) fails :bad_key(:not_increasing(1))
  expect PropertyTable([1.0, infinity], [[nan]]) fails :infinite_key(1)
  expect PropertyTable([1.0, infinity, each(infinity, nan)], []) fails :infinite_key(1)
  expect PropertyTable([1.0, nan, infinity], []) fails :bad_key(:not_a_number(1))
  expect PropertyTable([-0.0, 0.0, infinity], []) fails :bad_key(:not_increasing(1))
}

test "a refusal names the first column at fault, and its length before its values" {
  keys = [1.0, 2.0, 3.0]
  expect PropertyTable(keys, [[1.0, 2.0, 3.0], [1.0, infinity, nan], [1.0, 2.0]]) fails :not_finite(
    1,
    1,
  )
  expect PropertyTable(keys, [[1.0, 2.0, each(nan, -infinity)]]) fails :not_finite(0, 2)
  expect PropertyTable(keys, [[nan, 2.0]]) fails :wrong_length(0, 2)
  expect PropertyTable([], [[], [1.0, 2.0]]) fails :wrong_length(1, 2)
}

expect "{BadTable.bad_key(:not_increasing(2))}" == "key 2 isn't greater than the one before it"
expect "{BadTable.infinite_key(0)}" == "key 0 is infinite"
expect "{BadTable.wrong_length(0, 2)}" == "column 0 has the wrong length, 2"
expect "{BadTable.not_finite(1, 2)}" == "column 1's value at position 2 isn't finite"

test "a property table allocates 16 bytes for each key and 8 for each value" {
  keys = uneven_keys(each(0, 1, 1024, 1025))
  columns = uneven_columns(each(0, 1, 4, 9), keys.size)
  bytes = sim.bytes_allocated(() => { _ = PropertyTable(keys, columns) })
  expect bytes == 16 * keys.size + 8 * keys.size * columns.size + 8
}

test "reading outside a property table panics, and doesn't give the next row's numbers" {
  steam = table_a()
  expect_panic(() => { _ = steam.key(4) })
  expect_panic(() => { _ = steam.value(0, 4) })
  expect_panic(() => { _ = steam.value(2, 0) })
}
