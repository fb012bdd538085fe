// The arithmetic of Eytzinger order, the breadth-first layout of a binary search tree.
//
// A *position* is an index in the sorted table, and a *slot* is an index in the tree. The root is
// slot 1, and the children of slot k are 2k and 2k + 1. A tree of n keys takes slots 1 to n, so its
// last level is filled from the left and has no padding. Slots and positions are worked out from
// each other, since a table of them would cost every lookup another cache miss.

pub const root = 1

// The shape of a tree, which depends only on how many keys it has.
pub type Shape { pub readonly size: Size }

pub fn Shape.new(size: Size) -> Shape { Shape { size } }

// The number of levels, counting the last, which may be incomplete.
pub fn Shape.levels(self) -> Int { u64(@size).bit_width() }

// The first slot of the level below the last.
fn Shape.floor_start(self) -> Int { 1 << @levels() }

// Returns the slot that holds the key at a position.
pub inline fn Shape.slot_of(self, position: Size) -> Int {
  require position < @size

  // Number the nodes from 1 in sorted order, as if the last level were full. The leaves get the odd
  // numbers, so once the real leaves have run out, only the even numbers are used.
  leaves = @size + 1 - @floor_start() / 2
  rank = position + 1
  number = max(rank, 2 * (rank - leaves))

  // A number's trailing zeros are its node's height, and the bits above its lowest 1 are the path
  // to it from the root.
  (@floor_start() + number) >> (number.trailing_zeros() + 1)
}
