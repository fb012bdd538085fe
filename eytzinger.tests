// Lists the slots under a node in sorted order, straight from the definition of the layout.
fn walk_in_order(slot: Int, size: Size, edit slots: List<Int>) {
  if slot > size { return }
  walk_in_order(2 * slot, size, edit slots)
  slots.push(slot)
  walk_in_order(2 * slot + 1, size, edit slots)
}

expect List.filled_by(6, position => Shape(6).slot_of(position)) == [4, 2, 5, 1, 6, 3]
expect [0, 1, 2, 3, 4, 7, 8].map(size => Shape(size).levels()) == [0, 1, 2, 2, 3, 3, 4]

test "positions go to slots in the order that a walk of the tree visits them" {
  for size in 0..=260 {
    var slots = List<Int>()
    walk_in_order(root, size, edit slots)
    expect List.filled_by(size, position => Shape(size).slot_of(position)) == slots
  }
}

test "a tree too large to build has its ends and its root in the right slots" {
  half = 1 << each(31, 32, 47)
  full = Shape(2 * half - 1)
  expect full.slot_of(0) == half
  expect full.slot_of(half - 1) == root
  expect full.slot_of(full.size - 1) == full.size

  one_leaf = Shape(half)
  expect one_leaf.slot_of(0) == half
  expect one_leaf.slot_of(half / 2) == root
  expect one_leaf.slot_of(half - 1) == half - 1
}

test "a search's last step counts the keys passed, and names the last of them" {
  shape = Shape(each(1..=40))
  count = each(0..=shape.size)
  passed = List.filled_by(count, position => shape.slot_of(position))
  var slot = root
  for _ in 1..shape.levels() { slot = 2 * slot + Int(passed.has(slot)) }
  expect shape.last_step(slot, leaf => passed.has(leaf))
    == Passed { count, last_slot: passed.last() else 0 }
}
