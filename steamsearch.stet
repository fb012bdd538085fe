// Finds the table entries on either side of each pressure, and stays quick on tables that are too
// large for the cache. A PropertyTable also gives the values there.

pub module

// No call that keeps its `require` can panic.
must not panic

import parallel
import ./eytzinger { Passed, Shape, last_left_turn, last_right_turn, root }
import ./interpolation { blend, share_of }

part properties, conversion, proofs/steamsearch

// How many searches go down the tree together. On ten million keys, 32 and 128 were both slower.
const batch_width = 64

// How many pressures a core takes at a time, and how many make it worth waking the other cores.
const part_size = 16 * batch_width
const parallel_size = 4 * part_size

// The top levels take 64 KB and stay in the cache, so prefetching from them only costs time.
const cached_levels = 13

// A slot's descendants in any one level lie side by side, and down to three levels below it they
// fit a cache line. So a search can fetch four levels at once, and will use every line.
const line_levels = 4
const line_size = 1 << (line_levels - 1)  // In keys.

// The slot that each search of a batch has come down to.
type Lanes = [Int; batch_width]

// A table's keys, arranged for searching. It takes 8 bytes for each key.
pub type Table { slots: List<F64> } where slots.size >= 1  // Slot 0 is unused.
  claim is_search_tree(@slots)

// Where a pressure falls. Positions count from 0 in the original sorted table.
pub type Location =
  | at(Size)       // It equals the key at this position.
  | between(Size)  // It's strictly between the key at this position and the next.
  | below          // It's out of range: under the first key, or the table is empty.
  | above          // It's out of range: over the last key.
  | not_a_number

// Why a table was refused, with the position of the first key at fault.
pub type BadKey = not_a_number(Size) | not_increasing(Size)

BadKey is Shown {
  fn text(self) -> Text {
    match self {
      :not_a_number(position) => "key {position} isn't a number"
      :not_increasing(position) => "key {position} isn't greater than the one before it"
    }
  }
}

// Copies the keys into a table, in linear time. They have to be strictly increasing.
pub fn Table.new(keys: [F64]) -> Table fails BadKey {
  claim terminates
  claim succeeds == is_strictly_increasing(keys)
  claim if fails refusal { is_first_fault(keys, refusal) }
  claim if succeeds { result.size() == keys.size }
  claim if succeeds {
    every position, key in keys { identical(result.key(position), key) }
  }

  check_keys(keys)
  shape = Shape(keys.size)
  var slots = List.filled(keys.size + 1, 0.0)
  for position, key in keys {
    invariant every done in 0..position { identical(slots[shape.slot_of(done)], keys[done]) }

    // This key doesn't overwrite an earlier one.
    prove every done in 0..position { shape.slot_of(done) != shape.slot_of(position) } by {
      eytzinger.slots_differ(shape, done, position)
    }

    slots[shape.slot_of(position)] = key
  }

  Table { slots }
}

fn check_keys(keys: [F64]) fails BadKey {
  claim succeeds == is_strictly_increasing(keys)
  claim if fails refusal { is_first_fault(keys, refusal) }

  for position, key in keys {
    if key.is_nan() { fail :not_a_number(position) }
    if position > 0 and key <= keys[position - 1] { fail :not_increasing(position) }
  }
}

spec fn is_strictly_increasing(keys: [F64]) -> Bool {
  (every key in keys { not key.is_nan() }) and every i in 1..keys.size { keys[i - 1] < keys[i] }
}

// What each refusal means. The keys before the one that it names would have made a table.
spec fn is_first_fault(keys: [F64], refusal: BadKey) -> Bool {
  match refusal {
    :not_a_number(at) => at < keys.size and is_strictly_increasing(keys[..at]) and keys[at].is_nan()
    :not_increasing(at) =>
      0 < at < keys.size and is_strictly_increasing(keys[..at]) and keys[at] <= keys[at - 1]
  }
}

// The number of keys.
pub fn Table.size(self) -> Size { @slots.size - 1 }

// Returns the key at a position in the original sorted table.
pub fn Table.key(self, position: Size) -> F64 {
  require position < @size()

  @slots[@shape().slot_of(position)]
}

// Locates one pressure. For many, `locate_all` and `locate_into` are several times faster.
pub fn Table.locate(self, pressure: F64) -> Location {
  claim never allocates
  claim terminates
  claim @is_located(pressure, result)

  // These follow from that, but only when they're spelled out can they prove a caller's guards.
  claim if result is :at(position) { position < @size() }
  claim if result is :between(low) { low + 1 < @size() }

  var slot = root
  for level in 1..@shape().levels() {
    invariant 1 << (level - 1) <= slot < 1 << level

    // The pressure is between the keys where the search last turned right and last turned left.
    invariant @leads_to(pressure, slot)

    // A lone search has no others to overlap with, so it fetches ahead. A slot's 16 descendants
    // four levels down lie side by side, in about two cache lines.
    @slots.prefetch(16 * slot)
    @slots.prefetch(16 * slot + 8)
    slot = @descend(slot, pressure)
  }

  @finish(slot, pressure)
}

// Locates any number of pressures, in the order given. Thousands of them are shared among the
// cores. It allocates the list that it returns, and nothing for each pressure.
pub fn Table.locate_all(self, pressures: [F64]) -> List<Location> {
  claim terminates
  claim result.size == pressures.size
  claim every i, pressure in pressures { @is_located(pressure, result[i]) }

  var locations = List.filled(pressures.size, Location.below)
  if pressures.size < parallel_size {
    @locate_into(pressures, edit locations)
  } else {
    locations.parallel_chunks(part_size, (start, edit part) => {
      @locate_into(pressures[start..start + part.size], edit part)
    })
  }

  locations
}

// Sets `locations[i]` to where `pressures[i]` falls, so that a caller can reuse one buffer. It
// stays on the caller's thread, since starting others would allocate.
pub fn Table.locate_into(self, pressures: [F64], edit locations: [Location]) {
  require locations.size == pressures.size
  claim never allocates
  claim terminates
  claim every i, pressure in pressures { @is_located(pressure, locations[i]) }

  var start = 0
  while pressures.size - start >= batch_width {
    end = start + batch_width
    @locate_full_batch(pressures[start..end], edit locations[start..end])
    start = end
  }

  if start < pressures.size {
    @locate_short_batch(pressures[start..], edit locations[start..])
  }
}

// Takes all of a batch's searches down one level before any goes on to the next. No search depends
// on another, so their waits for memory overlap. As a `simd fn`, this was a sixth slower.
fn Table.locate_full_batch(self, pressures: [F64], edit locations: [Location]) {
  require pressures.size == batch_width, locations.size == batch_width
  claim every i, pressure in pressures { @is_located(pressure, locations[i]) }

  var lanes = [root; batch_width], level_end = 2 * root, levels_left = @shape().levels()
  while level_end < @slots.size {
    invariant @size() == 0 or level_end <= 2 * @size()

    // Each lane is where a lone search for its pressure would be at this level.
    invariant @is_level_reached(pressures, lanes, level_end)

    @descend_level(pressures, edit lanes, level_end, prefetches: false)
    level_end *= 2
    levels_left -= 1

    // Fetching in bursts keeps prefetches out of the descent, which can then be vectorized. The
    // bursts are counted from the bottom, so that none reaches past the last level.
    if @is_worth_fetching(level_end / 2) and levels_left % line_levels == 0 {
      for i in 0..batch_width {
        for depth in 0..line_levels { @slots.prefetch(lanes[i] << depth) }
      }
    }
  }

  proof eytzinger.last_level_ends_at(@shape(), level_end)
  for i in 0..batch_width { locations[i] = @finish(lanes[i], pressures[i]) }
}

// Takes each search down from the level whose slots end before `level_end`. The clauses on the
// lanes' ranges are what lets the compiler drop this loop's guards.
inline fn Table.descend_level(
  self,
  pressures: [F64],
  edit lanes: Lanes,
  level_end: Int,
  prefetches: Bool,
) {
  require pressures.size <= batch_width, level_end < @slots.size
  proved require every i in 0..pressures.size { root <= lanes[i] < level_end }
  proved require @is_level_reached(pressures, lanes, level_end)
  claim every i in 0..pressures.size { root <= lanes[i] < 2 * level_end }
  claim @is_level_reached(pressures, lanes, 2 * level_end)

  for i in 0..pressures.size {
    // The lanes before this one have gone down a level.
    invariant every j in 0..i { root <= lanes[j] < 2 * level_end }

    // The rest haven't yet.
    invariant every j in i..pressures.size { root <= lanes[j] < level_end }

    lanes[i] = @descend(lanes[i], pressures[i])
    if prefetches { @slots.prefetch(line_size * lanes[i]) }
  }
}

// The same, for the pressures that don't fill a batch. There may be too few to keep the memory busy
// in bursts, so each step fetches the line that its search will need three levels further down.
fn Table.locate_short_batch(self, pressures: [F64], edit locations: [Location]) {
  require pressures.size < batch_width, locations.size == pressures.size
  claim every i, pressure in pressures { @is_located(pressure, locations[i]) }

  var lanes = [root; batch_width], level_end = 2 * root
  while level_end < @slots.size {
    invariant @size() == 0 or level_end <= 2 * @size()

    // Each lane is where a lone search for its pressure would be at this level.
    invariant @is_level_reached(pressures, lanes, level_end)

    // Every lane is in the tree, which is what `descend_level` needs in place of its guards.
    invariant every i in 0..pressures.size { root <= lanes[i] < level_end }

    if @is_worth_fetching(line_size * level_end) {
      @descend_level(pressures, edit lanes, level_end, prefetches: true)
    } else {
      @descend_level(pressures, edit lanes, level_end, prefetches: false)
    }

    level_end *= 2
  }

  proof eytzinger.last_level_ends_at(@shape(), level_end)
  for i, pressure in pressures { locations[i] = @finish(lanes[i], pressure) }
}

// Whether the tree has a level that starts at this slot, below those that stay in the cache.
inline fn Table.is_worth_fetching(self, level_start: Int) -> Bool {
  1 << cached_levels <= level_start < @slots.size
}

// Goes to the right child if the slot's key is at most the pressure, and otherwise to the left. An
// `if` here would be mispredicted half the time. With a `proved require` in place of the plain one,
// the callers' loops would keep a guard.
inline fn Table.descend(self, slot: Int, pressure: F64) -> Int {
  require root <= slot < @slots.size
  proved require @leads_to(pressure, slot)
  claim 2 * slot <= result <= 2 * slot + 1
  claim @leads_to(pressure, result)

  proof eytzinger.turns_below(slot)
  2 * slot + Int(@slots[slot] <= pressure)
}

// Ends a search that has come down to a slot of the last level, which may not exist.
inline fn Table.finish(self, slot: Int, pressure: F64) -> Location {
  proved require @size() == 0 or @shape().is_in_last_level(slot), @leads_to(pressure, slot)
  claim @is_located(pressure, result)

  if @size() == 0 { return under_every_key(pressure) }
  proof ends_between_neighbors(self, pressure, slot)

  // The search went through the last key that it passed, so that's still in the cache.
  Passed { count, last_slot } = @shape().last_step(slot, leaf => @slots[leaf] <= pressure)
  is_hit = @slots[last_slot] == pressure
  if 0 < count < @size() {
    return if is_hit { :at(count - 1) } else { :between(count - 1) }
  }

  if count != @size() {
    under_every_key(pressure)
  } else if is_hit {
    :at(count - 1)
  } else {
    :above
  }
}

inline fn under_every_key(pressure: F64) -> Location {
  if pressure.is_nan() { :not_a_number } else { :below }
}

inline fn Table.shape(self) -> Shape { Shape(@size()) }

// Whether the keys are strictly increasing when they're read in the tree's order.
spec fn is_search_tree(slots: [F64]) -> Bool {
  shape = Shape(slots.size - 1)
  is_strictly_increasing(range_list(0, shape.size).map(position => slots[shape.slot_of(position)]))
}

// What each answer means. The keys increase, so just one answer fits a pressure.
spec fn Table.is_located(self, pressure: F64, location: Location) -> Bool {
  size = @size()
  match location {
    :at(position) => position < size and @key(position) == pressure
    :between(low) => low + 1 < size and @key(low) < pressure < @key(low + 1)
    :below => if size == 0 { not pressure.is_nan() } else { pressure < @key(0) }
    :above => size > 0 and pressure > @key(size - 1)
    :not_a_number => pressure.is_nan()
  }
}
