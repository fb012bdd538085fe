// How searches go down a table's tree, alone or in batches. eytzinger.stet explains the tree's
// layout, and proofs/descent.stet why a search ends at the right keys.

part of steamsearch

// How many searches go down the tree together. On ten million keys, 32 and 128 were both slower.
const batch_width = 64

// The top levels take 64 KB and stay in the cache, so prefetching from them only costs time.
const cached_levels = 13

// A slot's descendants in any one level lie side by side, and down to three levels below it they
// fit a cache line. So a search can fetch four levels at once, and will use every line.
const line_levels = 4
const line_size = 1 << (line_levels - 1)  // In keys.

// The slot that each search of a batch has come down to.
type Lanes = [Int; batch_width]

// Takes one search down the tree.
inline fn Table.locate_alone(self, pressure: F64) -> Location {
  claim @is_located(pressure, result)

  var slot = root
  for level in 1..@shape().levels() {
    invariant 1 << (level - 1) <= slot < 1 << level

    // The pressure is between the keys where the search last turned right and last turned left.
    invariant @leads_to(pressure, slot)

    // A lone search has no others to overlap with, so it fetches ahead. It goes one level further
    // than a batch does, to where the slot's descendants take two cache lines.
    descendants = 2 * line_size * slot
    @slots.prefetch(descendants)
    @slots.prefetch(descendants + line_size)
    slot = @descend(slot, pressure)
  }

  @finish(slot, pressure)
}

// Takes all of a batch's searches down one level before any goes on to the next. No search depends
// on another, so their waits for memory overlap. As a `simd fn`, this was a sixth slower.
fn Table.locate_full_batch(self, pressures: [F64], edit locations: [Location]) {
  require pressures.size == batch_width, locations.size == batch_width
  claim every i, pressure in pressures { @is_located(pressure, locations[i]) }

  var lanes = [root; batch_width], level_end = 2 * root, levels_left = @shape().levels()
  while level_end < @slots.size {
    invariant @size() == 0 or level_end <= 2 * @size()

    // Each lane is where a lone search for its pressure would be at this level.
    invariant @is_level_reached(pressures, lanes, level_end)

    @descend_level(pressures, edit lanes, level_end, prefetches: false)
    level_end *= 2
    levels_left -= 1

    // Fetching in bursts keeps prefetches out of the descent, which can then be vectorized. The
    // bursts are counted from the bottom, so that none reaches past the last level.
    if @is_worth_fetching(level_end / 2) and levels_left % line_levels == 0 {
      for i in 0..batch_width {
        for depth in 0..line_levels { @slots.prefetch(lanes[i] << depth) }
      }
    }
  }

  proof eytzinger.last_level_ends_at(@shape(), level_end)
  for i in 0..batch_width { locations[i] = @finish(lanes[i], pressures[i]) }
}

// Like `locate_full_batch`, for the pressures that don't fill a batch. There may be too few to keep
// the memory busy in bursts, so each step fetches the line that its search will need three levels
// further down.
fn Table.locate_short_batch(self, pressures: [F64], edit locations: [Location]) {
  require pressures.size < batch_width, locations.size == pressures.size
  claim every i, pressure in pressures { @is_located(pressure, locations[i]) }

  var lanes = [root; batch_width], level_end = 2 * root
  while level_end < @slots.size {
    invariant @size() == 0 or level_end <= 2 * @size()

    // Each lane is where a lone search for its pressure would be at this level.
    invariant @is_level_reached(pressures, lanes, level_end)

    // Every lane is in the tree, which is what `descend_level` needs in place of its guards.
    invariant every i in 0..pressures.size { root <= lanes[i] < level_end }

    // With a constant for the flag, each call becomes a loop of its own. Given the condition
    // itself, the code for processors without AVX2 would test it again for every lane.
    if @is_worth_fetching(line_size * level_end) {
      @descend_level(pressures, edit lanes, level_end, prefetches: true)
    } else {
      @descend_level(pressures, edit lanes, level_end, prefetches: false)
    }

    level_end *= 2
  }

  proof eytzinger.last_level_ends_at(@shape(), level_end)
  for i, pressure in pressures { locations[i] = @finish(lanes[i], pressure) }
}

// Takes each search down from the level whose slots end before `level_end`. The clauses on the
// lanes' ranges are what lets the compiler drop this loop's guards.
inline fn Table.descend_level(
  self,
  pressures: [F64],
  edit lanes: Lanes,
  level_end: Int,
  prefetches: Bool,
) {
  require pressures.size <= batch_width, level_end < @slots.size
  proved require every i in 0..pressures.size { root <= lanes[i] < level_end }
  proved require @is_level_reached(pressures, lanes, level_end)
  claim every i in 0..pressures.size { root <= lanes[i] < 2 * level_end }
  claim @is_level_reached(pressures, lanes, 2 * level_end)

  for i in 0..pressures.size {
    // The lanes before this one have gone down a level.
    invariant every j in 0..i { root <= lanes[j] < 2 * level_end }

    // The rest haven't yet.
    invariant every j in i..pressures.size { root <= lanes[j] < level_end }

    lanes[i] = @descend(lanes[i], pressures[i])
    if prefetches { @slots.prefetch(line_size * lanes[i]) }
  }
}

// Whether the tree has a level that starts at this slot, below those that stay in the cache.
inline fn Table.is_worth_fetching(self, level_start: Int) -> Bool {
  1 << cached_levels <= level_start < @slots.size
}

// Goes to the right child if the slot's key is at most the pressure, and otherwise to the left. An
// `if` here would be mispredicted half the time. With a `proved require` in place of the plain one,
// the callers' loops would keep a guard.
inline fn Table.descend(self, slot: Int, pressure: F64) -> Int {
  require root <= slot < @slots.size
  proved require @leads_to(pressure, slot)
  claim 2 * slot <= result <= 2 * slot + 1
  claim @leads_to(pressure, result)

  proof eytzinger.turns_below(slot)
  2 * slot + Int(@slots[slot] <= pressure)
}

// Ends a search that has come down to a slot of the last level, which may not exist.
inline fn Table.finish(self, slot: Int, pressure: F64) -> Location {
  proved require @size() == 0 or @shape().is_in_last_level(slot), @leads_to(pressure, slot)
  claim @is_located(pressure, result)

  if @size() == 0 { return under_every_key(pressure) }
  proof ends_between_neighbors(self, pressure, slot)

  // The search went through the last key that it passed, so that's still in the cache.
  Passed { count, last_slot } = @shape().last_step(slot, leaf => @slots[leaf] <= pressure)
  is_hit = @slots[last_slot] == pressure

  // Most pressures fall inside the table, and there the answer is picked without a branch. Ruling
  // out `count == 0` first would make a hit in one place, but leave guards in `look_up_into`.
  if 0 < count < @size() {
    return if is_hit { :at(count - 1) } else { :between(count - 1) }
  }

  // Otherwise the search passed every key, or none.
  if count == @size() {
    return if is_hit { :at(count - 1) } else { :above }
  }

  under_every_key(pressure)
}

inline fn under_every_key(pressure: F64) -> Location {
  if pressure.is_nan() { :not_a_number } else { :below }
}
