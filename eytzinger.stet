// The arithmetic of Eytzinger order, the breadth-first layout of a binary search tree.
//
// A *position* is an index in the sorted table, and a *slot* is an index in the tree. The root is
// slot 1, and the children of slot k are 2k and 2k + 1. A tree of n keys takes slots 1 to n, so its
// last level is filled from the left and has no padding. Slots and positions are worked out from
// each other, since a table of them would cost every lookup another cache miss.

part proofs/eytzinger

pub const root = 1

// The shape of a tree, which depends only on how many keys it has.
pub type Shape { pub readonly size: Size }

pub fn Shape.new(size: Size) -> Shape { Shape { size } }

// The number of levels, counting the last, which may be incomplete.
pub fn Shape.levels(self) -> Int { u64(@size).bit_width() }

// The first slot of the level below the last.
fn Shape.floor_start(self) -> Int { 1 << @levels() }

// Returns the slot that holds the key at a position.
pub inline fn Shape.slot_of(self, position: Size) -> Int {
  require position < @size
  claim root <= result <= @size

  last_right_turn(@path_past(position + 1))
}

// Where a search leaves the tree if it passes `count` keys, as a slot of the level below the last.
inline fn Shape.path_past(self, count: Int) -> Int {
  require 0 <= count <= @size

  // Each key that it passes puts it a slot further right, and so does each missing leaf. Once the
  // real leaves have run out, there's one of those before every key.
  leaves = @size + 1 - @floor_start() / 2
  @floor_start() + max(count, 2 * (count - leaves))
}

// Where a search ends: how many keys it has passed, and the slot of the last one, or 0 if none.
pub data Passed { count: Int, last_slot: Int }

// Takes the last step of a search that has come down to `slot`, in the last level. `passes` says
// whether it passes the key in a slot.
pub inline fn Shape.last_step(self, slot: Int, passes: fn(Int) -> Bool) -> Passed {
  require @size > 0
  claim if @is_in_last_level(slot) and (slot <= @size or passes(@size)) {
    result.count == @count_before(slot) + Int(slot <= @size and passes(slot))
      and result.last_slot == @slot_or_zero(result.count - 1)
  }

  // A slot that doesn't exist is to the right of the last leaf, so the search has passed that leaf.
  // Asking about it instead saves a branch that couldn't be predicted.
  leaf = min(slot, @size)
  leaf_passed = Int(passes(leaf))

  // A search turns right at each key that it passes, and left where there's no key.
  path = 2 * slot + (leaf_passed & Int(slot == leaf))

  proof if @is_in_last_level(slot) {
    around_leaf(self, slot)
    turns_below(slot)
  }

  // With i slots of the last level to its left, the search has passed i keys of the levels above,
  // and as many of those i leaves as exist. Then there's the leaf itself.
  Passed { count: slot + leaf - @floor_start() + leaf_passed, last_slot: last_right_turn(path) }
}

// A slot's bits spell the path to it, with a 1 for each turn to the right. Cutting the path off at
// its lowest 1 gives the slot where it last turned right, which is 0 if it never did.
pub inline fn last_right_turn(path: Int) -> Int {
  require path >= root
  claim 0 <= result <= (if path % 2 == 1 { path / 2 } else { path / 4 })

  path >> (path.trailing_zeros() + 1)
}

// Where the path to a slot last turned left, or 0 if it never did. The path to the next slot of the
// level turns right there instead, and then only left.
pub spec fn last_left_turn(slot: Int) -> Int {
  require root <= slot <= max_path

  last_right_turn(slot + 1)
}

// Whether this is a slot of the last level, which may not exist.
pub spec fn Shape.is_in_last_level(self, slot: Int) -> Bool {
  @size > 0 and @floor_start() / 2 <= slot < @floor_start()
}

// How many keys come before a slot of the last level, in sorted order.
pub spec fn Shape.count_before(self, slot: Int) -> Int {
  slot + min(slot, @size + 1) - @floor_start()
}

// The slot of a position, or 0 beyond either end.
pub spec fn Shape.slot_or_zero(self, position: Int) -> Int {
  if 0 <= position < @size { @slot_of(position) } else { 0 }
}
