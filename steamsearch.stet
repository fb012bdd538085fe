// Finds the table entries on either side of each pressure, and stays quick on tables that are too
// large for the cache.
//
// This file has the plain Table, with `new`, `size`, `key`, `locate`, `locate_all` and
// `locate_into`. The module's other parts are:
// - properties.stet, for the PropertyTable, which also gives its columns' values at each pressure
// - conversion.stet, for `converted`, which puts either kind of table in another unit
// - descent.stet, for how searches go down the tree. Nothing there is public.

pub module

// No call that keeps its `require` can panic.
must not panic

import parallel
import ./eytzinger { Passed, Shape, last_left_turn, last_right_turn, root }
import ./interpolation { blend, share_of }

part properties, conversion, descent, proofs/descent

// A table's keys, arranged for searching. It takes 8 bytes for each key.
pub type Table { slots: List<F64> } where slots.size >= 1  // Slot 0 is unused.
  claim is_search_tree(@slots)

// Where a pressure falls. Positions count from 0 in the original sorted table.
pub type Location =
  | at(Size)       // It equals the key at this position.
  | between(Size)  // It's strictly between the key at this position and the next.
  | below          // It's out of range: under the first key, or the table is empty.
  | above          // It's out of range: over the last key.
  | not_a_number

// Why a table was refused, with the position of the first key at fault.
pub type BadKey = not_a_number(Size) | not_increasing(Size)

BadKey is Shown {
  fn text(self) -> Text {
    match self {
      :not_a_number(position) => "key {position} isn't a number"
      :not_increasing(position) => "key {position} isn't greater than the one before it"
    }
  }
}

// Copies the keys into a table, in linear time. They have to be strictly increasing.
pub fn Table.new(keys: [F64]) -> Table fails BadKey {
  claim terminates
  claim succeeds == is_strictly_increasing(keys)
  claim if fails refusal { is_first_fault(keys, refusal) }
  claim if succeeds { result.size() == keys.size }
  claim if succeeds {
    every position, key in keys { identical(result.key(position), key) }
  }

  check_keys(keys)
  shape = Shape(keys.size)
  var slots = List.filled(keys.size + 1, 0.0)
  for position, key in keys {
    invariant every done in 0..position { identical(slots[shape.slot_of(done)], keys[done]) }

    // This key doesn't overwrite an earlier one.
    prove every done in 0..position { shape.slot_of(done) != shape.slot_of(position) } by {
      eytzinger.slots_differ(shape, done, position)
    }

    slots[shape.slot_of(position)] = key
  }

  Table { slots }
}

fn check_keys(keys: [F64]) fails BadKey {
  claim succeeds == is_strictly_increasing(keys)
  claim if fails refusal { is_first_fault(keys, refusal) }

  for position, key in keys {
    if key.is_nan() { fail :not_a_number(position) }
    if position > 0 and key <= keys[position - 1] { fail :not_increasing(position) }
  }
}

spec fn is_strictly_increasing(keys: [F64]) -> Bool {
  (every key in keys { not key.is_nan() }) and every i in 1..keys.size { keys[i - 1] < keys[i] }
}

// What each refusal means. The keys before the one that it names would have made a table.
spec fn is_first_fault(keys: [F64], refusal: BadKey) -> Bool {
  match refusal {
    :not_a_number(at) => at < keys.size and is_strictly_increasing(keys[..at]) and keys[at].is_nan()
    :not_increasing(at) =>
      0 < at < keys.size and is_strictly_increasing(keys[..at]) and keys[at] <= keys[at - 1]
  }
}

// The number of keys.
pub fn Table.size(self) -> Size { @slots.size - 1 }

// Returns the key at a position in the original sorted table.
pub fn Table.key(self, position: Size) -> F64 {
  require position < @size()

  @slots[@shape().slot_of(position)]
}

// Locates one pressure. For many, `locate_all` and `locate_into` are several times faster.
pub fn Table.locate(self, pressure: F64) -> Location {
  claim never allocates
  claim terminates
  claim @is_located(pressure, result)

  // These follow from that, but only when they're spelled out can they prove a caller's guards.
  claim if result is :at(position) { position < @size() }
  claim if result is :between(low) { low + 1 < @size() }

  @locate_alone(pressure)
}

// How many pressures a core takes at a time, and how many make it worth waking the other cores.
const part_size = 16 * batch_width
const parallel_size = 4 * part_size

// Locates any number of pressures, in the order given. Thousands of them are shared among the
// cores. It allocates the list that it returns, and nothing for each pressure.
pub fn Table.locate_all(self, pressures: [F64]) -> List<Location> {
  claim terminates
  claim result.size == pressures.size
  claim every i, pressure in pressures { @is_located(pressure, result[i]) }

  var locations = List.filled(pressures.size, Location.below)
  if pressures.size < parallel_size {
    @locate_into(pressures, edit locations)
  } else {
    locations.parallel_chunks(part_size, (start, edit part) => {
      @locate_into(pressures[start..start + part.size], edit part)
    })
  }

  locations
}

// Sets `locations[i]` to where `pressures[i]` falls, so that a caller can reuse one buffer. It
// stays on the caller's thread, since starting others would allocate.
pub fn Table.locate_into(self, pressures: [F64], edit locations: [Location]) {
  require locations.size == pressures.size
  claim never allocates
  claim terminates
  claim every i, pressure in pressures { @is_located(pressure, locations[i]) }

  var start = 0
  while pressures.size - start >= batch_width {
    end = start + batch_width
    @locate_full_batch(pressures[start..end], edit locations[start..end])
    start = end
  }

  if start < pressures.size {
    @locate_short_batch(pressures[start..], edit locations[start..])
  }
}

inline fn Table.shape(self) -> Shape { Shape(@size()) }

// Whether the keys are strictly increasing when they're read in the tree's order.
spec fn is_search_tree(slots: [F64]) -> Bool {
  shape = Shape(slots.size - 1)
  is_strictly_increasing(range_list(0, shape.size).map(position => slots[shape.slot_of(position)]))
}

// What each answer means. The keys increase, so just one answer fits a pressure.
spec fn Table.is_located(self, pressure: F64, location: Location) -> Bool {
  size = @size()
  match location {
    :at(position) => position < size and @key(position) == pressure
    :between(low) => low + 1 < size and @key(low) < pressure < @key(low + 1)
    :below => if size == 0 { not pressure.is_nan() } else { pressure < @key(0) }
    :above => size > 0 and pressure > @key(size - 1)
    :not_a_number => pressure.is_nan()
  }
}
