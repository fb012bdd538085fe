// Tables that give the values of their columns at each pressure.

part of steamsearch

// Keys, and columns that have a value for each key. It takes 16 bytes for each key, and 8 for each
// value.
pub type PropertyTable {
  search: Table,
  row_size: Size,  // In floats, counting the key.

  // A row for each key, in sorted order. So all that's needed between two keys lies side by side,
  // where the search's own copies of those keys are far apart.
  rows: List<F64>,
} where row_size >= 1 and rows.size == search.size() * row_size
  claim every position in 0..@search.size() {
    identical(@rows[position * @row_size], @search.key(position))
  }

// A row's layout: its key comes first, and then its value in each column.
const key_index = 0
const first_value_index = key_index + 1

inline fn value_index(column: Size) -> Int { first_value_index + column }

inline fn row_size_for(column_count: Size) -> Int { first_value_index + column_count }

// A location for each pressure, and the listed columns' values for each in turn. With n columns
// listed, pressure i's values start at `values[i * n]`.
pub data Readings { locations: List<Location>, values: List<F64> }

// Why a property table was refused. It names the first fault, and keys come before columns.
pub type BadTable =
  | bad_key(BadKey)
  | infinite_key(Size)
  | wrong_length(column: Size, length: Size)
  | not_finite(column: Size, position: Size)  // The value there is NaN or infinite.

BadTable is Shown {
  fn text(self) -> Text {
    match self {
      :bad_key(fault) => fault.text()
      :infinite_key(position) => "key {position} is infinite"
      :wrong_length(column, length) => "column {column} has the wrong length, {length}"
      :not_finite(column, position) => "column {column}'s value at position {position} isn't finite"
    }
  }
}

// Copies the keys and the columns into a table, in linear time. The keys have to be finite and
// strictly increasing, and each column needs a finite value for each of them.
pub fn PropertyTable.new(keys: [F64], columns: [List<F64>]) -> PropertyTable fails BadTable {
  claim terminates
  claim succeeds == (are_good_keys(keys) and are_good_columns(columns, keys.size))
  claim if fails refusal { is_first_table_fault(keys, columns, refusal) }
  claim if succeeds {
    result.size() == keys.size and result.column_count() == columns.size
  }

  claim if succeeds {
    every position, key in keys { identical(result.key(position), key) }
  }

  claim if succeeds {
    every column, values in columns {
      every position, value in values { identical(result.value(column, position), value) }
    }
  }

  search = finite_table(keys)
  check_columns(columns, keys.size)
  PropertyTable { search, row_size: row_size_for(columns.size), rows: interleave(keys, columns) }
}

fn finite_table(keys: [F64]) -> Table fails BadTable {
  claim succeeds == are_good_keys(keys)
  claim if fails refusal { is_first_key_fault(keys, refusal) }
  claim if succeeds { result.size() == keys.size }
  claim if succeeds {
    every position, key in keys { identical(result.key(position), key) }
  }

  // An infinite key that's also out of order is refused for its order. Later keys don't matter.
  if keys.find_where(key => not key.is_finite()) is some(position) {
    check_keys(keys[..position + 1]) catch fault { fail :bad_key(fault) }
    fail :infinite_key(position)
  }

  Table(keys) catch fault { fail :bad_key(fault) }
}

fn check_columns(columns: [List<F64>], size: Size) fails BadTable {
  claim succeeds == are_good_columns(columns, size)
  claim if fails refusal { is_first_column_fault(columns, size, refusal) }

  // Spelled out, this proves `interleave`'s guards in a user's program too.
  claim if succeeds {
    every values in columns { values.size == size }
  }

  for column, values in columns {
    if values.size != size { fail :wrong_length(column, values.size) }
    if values.find_where(value => not value.is_finite()) is some(position) {
      fail :not_finite(column, position)
    }
  }
}

fn interleave(keys: [F64], columns: [List<F64>]) -> List<F64> {
  require every values in columns { values.size == keys.size }
  claim result.size == keys.size * (columns.size + 1)
  claim are_rows_copied(keys, columns, result, keys.size)

  row_size = row_size_for(columns.size)
  var rows = zeros(keys.size, row_size)
  for position, key in keys {
    // Writing a row leaves the earlier ones as they were.
    invariant are_rows_copied(keys, columns, rows, position)

    edit row = rows.chunk(position, row_size)
    row[key_index] = key
    for column, values in columns { row[value_index(column)] = values[position] }
  }

  rows
}

// Returns `count` chunks of zeros, as one list.
fn zeros(count: Size, chunk_size: Size) -> List<F64> {
  claim result.size == count * chunk_size

  // A plain product would panic if it overflowed. This one then asks for more memory than any
  // machine has, so the call runs out of memory, and never returns a list that's too short.
  List.filled(count.saturating_mul(chunk_size), 0.0)
}

// The number of keys.
pub fn PropertyTable.size(self) -> Size { @search.size() }

// The number of columns, which are numbered from 0.
pub fn PropertyTable.column_count(self) -> Size { @row_size - first_value_index }

// Returns the key at a position.
pub fn PropertyTable.key(self, position: Size) -> F64 {
  require position < @size()

  @row(position)[key_index]
}

// Returns the value that a column stores at a position.
pub fn PropertyTable.value(self, column: Size, position: Size) -> F64 {
  require column < @column_count(), position < @size()

  @row(position)[value_index(column)]
}

inline fn PropertyTable.row(self, position: Size) -> [F64] {
  require position < @size()

  @rows.chunk(position, @row_size)
}

// Locates one pressure, and sets `values[j]` to the value of `columns[j]` there. Out of range, or
// for a NaN pressure, every value is NaN.
pub fn PropertyTable.look_up(self, pressure: F64, columns: [Size], edit values: [F64]) -> Location {
  require every column in columns { column < @column_count() }
  require values.size == columns.size
  claim never allocates
  claim terminates
  claim @is_reading(pressure, columns, result, values)

  // As on `Table.locate`, these are spelled out to prove a caller's guards.
  claim if result is :at(position) { position < @size() }
  claim if result is :between(low) { low + 1 < @size() }

  location = @search.locate(pressure)
  @fill_values(pressure, location, columns, edit values)
  location
}

// Looks up any number of pressures, in the order given. Thousands of them are shared among the
// cores. It allocates the two lists that it returns, and nothing for each pressure.
pub fn PropertyTable.look_up_all(self, pressures: [F64], columns: [Size]) -> Readings {
  require every column in columns { column < @column_count() }
  claim terminates
  claim @are_readings(pressures, columns, result.locations, result.values)

  // An empty list of values can't be cut into chunks for the cores.
  if columns.is_empty() {
    return Readings { locations: @search.locate_all(pressures), values: [] }
  }

  var locations = List.filled(pressures.size, Location.below)
  var values = zeros(pressures.size, columns.size)
  if pressures.size < parallel_size {
    @look_up_into(pressures, columns, edit locations, edit values)
  } else {
    // Each part writes to two lists, so this can't use `parallel_chunks`, as `locate_all` does.
    parallel.each_index(pressures.size.ceil_div(part_size), part => {
      @look_up_into(
        pressures.chunk_up_to(part, part_size),
        columns,
        edit locations.chunk_up_to(part, part_size),
        edit values.chunk_up_to(part, part_size * columns.size),
      )
    })
  }

  Readings { locations, values }
}

// How many pressures ahead a batch fetches its rows, so that their waits for memory overlap.
const rows_ahead = 16

// Sets `locations[i]` to where `pressures[i]` falls, and `values[i * columns.size + j]` to the
// value of `columns[j]` there, so that a caller can reuse its buffers. It stays on the caller's
// thread.
pub fn PropertyTable.look_up_into(
  self,
  pressures: [F64],
  columns: [Size],
  edit locations: [Location],
  edit values: [F64],
) {
  require every column in columns { column < @column_count() }
  require locations.size == pressures.size, values.size == pressures.size * columns.size
  claim never allocates
  claim terminates
  claim @are_readings(pressures, columns, locations, values)

  @search.locate_into(pressures, edit locations)
  for i, pressure in pressures {
    if locations.get(i + rows_ahead) is some(later) { @prefetch_rows(later, columns) }
    @fill_values(pressure, locations[i], columns, edit values.chunk(i, columns.size))
  }
}

// Fetches just the listed columns, since a wide table's rows take many cache lines.
inline fn PropertyTable.prefetch_rows(self, location: Location, columns: [Size]) {
  if location is :at(position) | :between(position) {
    low = position * @row_size
    high = low + @row_size
    @rows.prefetch(low + key_index)
    @rows.prefetch(high + key_index)
    for column in columns {
      @rows.prefetch(low + value_index(column))
      @rows.prefetch(high + value_index(column))
    }
  }
}

// Every way of asking gets its values from here, so they all give the same bits.
inline fn PropertyTable.fill_values(
  self,
  pressure: F64,
  location: Location,
  columns: [Size],
  edit values: [F64],
) {
  require values.size == columns.size
  proved require every column in columns { column < @column_count() }
  proved require @search.is_located(pressure, location)
  claim @is_reading(pressure, columns, location, values)

  match location {
    :at(position) => {
      row = @row(position)
      for j, column in columns { values[j] = row[value_index(column)] }
    }
    :between(position) => {
      low = @row(position)
      high = @row(position + 1)
      share = share_of(low[key_index], high[key_index], pressure)
      for j, column in columns {
        values[j] = blend(low[value_index(column)], high[value_index(column)], share)
      }
    }
    :below | :above | :not_a_number => values.fill(F64.nan())
  }
}

spec fn are_finite(numbers: [F64]) -> Bool {
  every number in numbers { number.is_finite() }
}

spec fn are_good_keys(keys: [F64]) -> Bool { is_strictly_increasing(keys) and are_finite(keys) }

spec fn are_good_columns(columns: [List<F64>], size: Int) -> Bool {
  every values in columns { values.size == size and are_finite(values) }
}

// What each refusal means. All that comes before the fault that it names is good.
spec fn is_first_table_fault(keys: [F64], columns: [List<F64>], refusal: BadTable) -> Bool {
  is_first_key_fault(keys, refusal)
    or (are_good_keys(keys) and is_first_column_fault(columns, keys.size, refusal))
}

spec fn is_first_key_fault(keys: [F64], refusal: BadTable) -> Bool {
  match refusal {
    :bad_key(fault) => {
      at = match fault {
        :not_a_number(position) | :not_increasing(position) => position
      }

      is_first_fault(keys, fault) and are_finite(keys[..at])
    }
    :infinite_key(at) => at < keys.size
      and are_finite(keys[..at])
      and is_strictly_increasing(keys[..at + 1])
      and not keys[at].is_finite()
    :wrong_length(_, _) | :not_finite(_, _) => false
  }
}

spec fn is_first_column_fault(columns: [List<F64>], size: Int, refusal: BadTable) -> Bool {
  match refusal {
    :wrong_length(column, length) => column < columns.size
      and are_good_columns(columns[..column], size)
      and length == columns[column].size
      and length != size
    :not_finite(column, at) => column < columns.size
      and are_good_columns(columns[..column], size)
      and columns[column].size == size
      and at < size
      and are_finite(columns[column][..at])
      and not columns[column][at].is_finite()
    :bad_key(_) | :infinite_key(_) => false
  }
}

// What a column gives for a pressure at this location.
spec fn PropertyTable.value_at(self, pressure: F64, location: Location, column: Size) -> F64 {
  require column < @column_count(), @search.is_located(pressure, location)

  match location {
    :at(position) => @value(column, position)
    :between(low) => {
      share = share_of(@key(low), @key(low + 1), pressure)
      blend(@value(column, low), @value(column, low + 1), share)
    }
    :below | :above | :not_a_number => F64.nan()
  }
}

spec fn PropertyTable.is_reading(
  self,
  pressure: F64,
  columns: [Size],
  location: Location,
  values: [F64],
) -> Bool {
  @search.is_located(pressure, location)
    and values.size == columns.size
    and every j, column in columns {
      column < @column_count() and identical(values[j], @value_at(pressure, location, column))
    }
}

spec fn PropertyTable.are_readings(
  self,
  pressures: [F64],
  columns: [Size],
  locations: [Location],
  values: [F64],
) -> Bool {
  locations.size == pressures.size
    and values.size == pressures.size * columns.size
    and every i, pressure in pressures {
      @is_reading(pressure, columns, locations[i], values[i * columns.size..(i + 1) * columns.size])
    }
}

// Whether the first `count` rows are filled in. It spells out their layout, to check the code's.
spec fn are_rows_copied(keys: [F64], columns: [List<F64>], rows: [F64], count: Int) -> Bool {
  row_size = columns.size + 1
  count <= keys.size and rows.size == keys.size * row_size and every position in 0..count {
    identical(rows[position * row_size], keys[position]) and every column, values in columns {
      position < values.size and identical(rows[position * row_size + 1 + column], values[position])
    }
  }
}
