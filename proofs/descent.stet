// Why a descent ends at the right keys. None of this is compiled.

part of steamsearch

// Whether a search for this pressure comes to this slot: the pressure is at or over the key where
// the path last turned right, and isn't where it last turned left. A NaN always turns left.
spec fn Table.leads_to(self, pressure: F64, slot: Int) -> Bool {
  opaque

  if not (root <= slot < 2 * @slots.size) { return false }
  low = last_right_turn(slot)
  high = last_left_turn(slot)
  (low == 0 or @slots[low] <= pressure) and (high == 0 or not (@slots[high] <= pressure))
}

// Whether a search has come down to this slot, in the level whose slots end before `level_end`.
spec fn Table.has_reached(self, pressure: F64, slot: Int, level_end: Int) -> Bool {
  level_end <= 2 * slot and slot < level_end and @leads_to(pressure, slot)
}

// Whether every search of a batch has come down to that level.
spec fn Table.is_level_reached(self, pressures: [F64], lanes: [Int], level_end: Int) -> Bool {
  eytzinger.is_level_end(level_end)
    and pressures.size <= lanes.size
    and every i in 0..pressures.size { @has_reached(pressures[i], lanes[i], level_end) }
}

// A search that has come to the last level has passed some of the keys, and not the next one.
proof fn ends_between_neighbors(steam: Table, pressure: F64, slot: Int) {
  require steam.shape().is_in_last_level(slot), steam.leads_to(pressure, slot)

  spec shape = steam.shape()
  spec count = shape.count_before(slot) + Int(slot <= shape.size and steam.slots[slot] <= pressure)
  claim 0 <= count <= shape.size
  claim count == 0 or steam.key(count - 1) <= pressure
  claim count == shape.size or pressure < steam.key(count) or pressure.is_nan()

  // If its slot doesn't exist, it has passed the last leaf, which is further left.
  claim slot <= shape.size or steam.slots[shape.size] <= pressure

  eytzinger.around_leaf(shape, slot)
  if count < shape.size { keys_increase(steam, count, count) }
  if slot > shape.size {
    eytzinger.around_leaf(shape, shape.size)
    keys_increase(steam, shape.count_before(shape.size), count - 1)
  }
}

proof fn keys_increase(steam: Table, low: Size, high: Size) {
  require low <= high < steam.size()
  decreases high
  claim not steam.key(low).is_nan() and not steam.key(high).is_nan()
  claim low == high or steam.key(low) < steam.key(high)

  follows_previous(steam, high)
  if low < high { keys_increase(steam, low, high - 1) }
}

// A table's claim, for one key.
proof fn follows_previous(steam: Table, position: Size) {
  require position < steam.size()
  claim not steam.key(position).is_nan()
  claim position == 0 or steam.key(position - 1) < steam.key(position)

  // Naming the list that the claim is about saves a long search.
  spec keys = range_list(0, steam.size()).map(at => steam.slots[steam.shape().slot_of(at)])
  prove identical(keys[position], steam.key(position))
}
