const infinity = F64.infinity()
const nan = F64.nan()

test "the keys are stored in Eytzinger order, and read back in their own" {
  keys = [1.0, 2.0, 4.0, 8.0, 16.0, 32.0]
  steam = Table(keys)
  expect steam.slots[1..] == [8.0, 2.0, 32.0, 1.0, 4.0, 16.0]
  expect List.filled_by(steam.size(), position => steam.key(position)) == keys
}

test "any strictly increasing keys are accepted" {
  expect Table([]).size() == 0
  expect Table([5.0]).size() == 1
  expect Table([-infinity, -1.0, 0.0, F64.from_bits(1), infinity]).size() == 5
}

test "a refusal names the first key at fault" {
  expect Table([2.0, 1.0]) fails :not_increasing(1)
  expect Table([1.0, 2.0, 2.0, 0.0]) fails :not_increasing(2)
  expect Table([-0.0, 0.0]) fails :not_increasing(1)
  expect Table([infinity, infinity]) fails :not_increasing(1)
  expect Table([nan]) fails :not_a_number(0)
  expect Table([1.0, nan, 3.0]) fails :not_a_number(1)
  expect Table([1.0, 2.0, nan]) fails :not_a_number(2)
}

expect "{BadKey.not_a_number(0)}" == "key 0 isn't a number"
expect "{BadKey.not_increasing(2)}" == "key 2 isn't greater than the one before it"
