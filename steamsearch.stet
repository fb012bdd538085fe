// Finds the table entries on either side of each pressure, and stays quick on tables that are too
// large for the cache.

pub module

import ./eytzinger { Shape }

// A table's keys, arranged for searching. It takes 8 bytes for each key.
pub type Table { slots: List<F64> } where slots.size >= 1  // Slot 0 is unused.

// Why a table was refused, with the position of the first key at fault.
pub type BadKey = not_a_number(Size) | not_increasing(Size)

BadKey is Shown {
  fn text(self) -> Text {
    match self {
      :not_a_number(position) => "key {position} isn't a number"
      :not_increasing(position) => "key {position} isn't greater than the one before it"
    }
  }
}

// Copies the keys into a table, in linear time. They have to be strictly increasing.
pub fn Table.new(keys: [F64]) -> Table fails BadKey {
  claim succeeds == is_strictly_increasing(keys)
  claim if succeeds { result.size() == keys.size }
  tested claim if succeeds {
    every position, key in keys { identical(result.key(position), key) }
  }

  check_keys(keys)
  shape = Shape(keys.size)
  var slots = List.filled(keys.size + 1, 0.0)
  for position, key in keys { slots[shape.slot_of(position)] = key }
  Table { slots }
}

fn check_keys(keys: [F64]) fails BadKey {
  claim succeeds == is_strictly_increasing(keys)

  for position, key in keys {
    if key.is_nan() { fail :not_a_number(position) }
    if position > 0 and key <= keys[position - 1] { fail :not_increasing(position) }
  }
}

spec fn is_strictly_increasing(keys: [F64]) -> Bool {
  (every key in keys { not key.is_nan() }) and every i in 1..keys.size { keys[i - 1] < keys[i] }
}

// The number of keys.
pub fn Table.size(self) -> Size { @slots.size - 1 }

// Returns the key at a position in the original sorted table.
pub fn Table.key(self, position: Size) -> F64 {
  require position < @size()

  @slots[@shape().slot_of(position)]
}

fn Table.shape(self) -> Shape { Shape(@size()) }
