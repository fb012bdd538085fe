// Lemmas about Eytzinger order. None of this is compiled.

part of eytzinger

// No path is this long, since a Size has at most 57 bits.
const max_path = 1 << 60

// No two positions share a slot.
pub proof fn slots_differ(shape: Shape, a: Size, b: Size) {
  require a < b < shape.size
  claim shape.slot_of(a) != shape.slot_of(b)

  turns_differ(shape.path_past(a + 1), shape.path_past(b + 1))
}

// Two paths that end in one level last turned right at different slots.
proof fn turns_differ(a: Int, b: Int) {
  require root <= a < b < 2 * a, b <= max_path
  decreases a
  claim last_right_turn(a) != last_right_turn(b)

  turns_below(a / 2)
  turns_below(b / 2)
  if a % 2 == 0 and b % 2 == 0 { turns_differ(a / 2, b / 2) }
}

// Where the paths to a slot's two children last turned right.
pub proof fn turns_below(slot: Int) {
  require root <= slot <= max_path
  claim last_right_turn(2 * slot) == last_right_turn(slot)
  claim last_right_turn(2 * slot + 1) == slot
  claim last_right_turn(2 * slot + 2) == last_right_turn(slot + 1)

  left_keeps_turn(slot)
}

proof fn left_keeps_turn(slot: Int) {
  require root <= slot <= 2 * max_path
  claim last_right_turn(2 * slot) == last_right_turn(slot)
}

// In sorted order, a slot of the last level lies just between the last two turns of the path to it.
pub proof fn around_leaf(shape: Shape, slot: Int) {
  require shape.is_in_last_level(slot)

  spec before = shape.count_before(slot)
  spec after = before + Int(slot <= shape.size)
  claim 0 <= before <= after <= shape.size
  claim last_right_turn(slot) == shape.slot_or_zero(before - 1)
  claim if slot <= shape.size { slot == shape.slot_of(before) }
  claim last_left_turn(slot) == shape.slot_or_zero(after)

  turns_below(slot)
  prove shape.path_past(before) == 2 * slot
  if slot <= shape.size { prove shape.path_past(before + 1) == 2 * slot + 1 }
  if after < shape.size { prove shape.path_past(after + 1) == 2 * slot + 2 }
  prove last_right_turn(shape.floor_start()) == 0
  prove last_right_turn(2 * shape.floor_start()) == 0
}

// Whether a level's slots end just before this one, which is so if it's a power of two.
pub spec fn is_level_end(slot: Int) -> Bool { root < slot <= max_path and slot & (slot - 1) == 0 }

// The first level that ends past the last key is the last.
pub proof fn last_level_ends_at(shape: Shape, level_end: Int) {
  require is_level_end(level_end), shape.size < level_end
  claim if level_end <= 2 * shape.size { level_end == shape.floor_start() }
}
