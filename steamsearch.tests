import sim
import ./helpers {
  bits, expect_panic, increasing, infinity, locate_each_way, nan, probes, shuffled, steam_keys,
  uneven_keys,
}
import ./proved { binary_search }

test "the keys are stored in Eytzinger order, and read back in their own" {
  keys = [1.0, 2.0, 4.0, 8.0, 16.0, 32.0]
  steam = Table(keys)
  expect steam.slots[1..] == [8.0, 2.0, 32.0, 1.0, 4.0, 16.0]
  expect List.filled_by(steam.size(), position => steam.key(position)) == keys
}

test "any strictly increasing keys are accepted" {
  expect Table([]).size() == 0
  expect Table([5.0]).size() == 1
  expect Table([-infinity, -1.0, 0.0, F64.from_bits(1), infinity]).size() == 5
}

test "a refusal names the first key at fault" {
  expect Table([2.0, 1.0]) fails :not_increasing(1)
  expect Table([1.0, 2.0, 2.0, 0.0]) fails :not_increasing(2)
  expect Table([-0.0, 0.0]) fails :not_increasing(1)
  expect Table([infinity, infinity]) fails :not_increasing(1)
  expect Table([nan]) fails :not_a_number(0)
  expect Table([1.0, nan, 3.0]) fails :not_a_number(1)
  expect Table([1.0, 2.0, nan]) fails :not_a_number(2)
  expect Table([1.0, nan, 3.0, 2.0]) fails :not_a_number(1)
  expect Table([2.0, 1.0, nan]) fails :not_increasing(1)
}

expect "{BadKey.not_a_number(0)}" == "key 0 isn't a number"
expect "{BadKey.not_increasing(2)}" == "key 2 isn't greater than the one before it"

test "each kind of answer" {
  steam = Table([0.6, 12.3, 101.3, 1554.9])
  expect locate_each_way(steam, [0.5, 0.6, 1.0, 101.3, 500.0, 1554.9, 1555.0, nan])
    == [:below, :at(0), :between(0), :at(2), :between(2), :at(3), :above, :not_a_number]
}

test "every number is out of an empty table's range" {
  expect locate_each_way(Table([]), [-infinity, 0.0, 1.0, infinity, nan])
    == [:below, :below, :below, :below, :not_a_number]
}

test "zeros and infinities are compared as floats" {
  steam = Table([-infinity, 0.0, infinity])
  expect locate_each_way(steam, [-infinity, -0.0, F64.max_value(), infinity])
    == [:at(0), :at(1), :between(1), :at(2)]
}

test "answers come in the order asked, and an odd pressure doesn't disturb the others" {
  expect locate_each_way(Table([1.0, 2.0, 4.0]), [3.0, 9.0, nan, 1.0, 3.0, 0.0])
    == [:between(1), :above, :not_a_number, :at(0), :between(1), :below]
}

fn expect_agreement(keys: [F64], pressures: [F64]) {
  expect locate_each_way(Table(keys), pressures) == pressures.map(p => binary_search(keys, p))
}

test "answers agree with binary search, at and beside every key of every small table" {
  keys = uneven_keys(each(0..=130))
  expect_agreement(keys, shuffled(probes(keys)))
}

test "answers agree with binary search for any number of pressures" {
  keys = uneven_keys(75)
  expect_agreement(keys, shuffled(probes(keys))[..each(0..=3 * batch_width + 1)])
}

test "answers agree with binary search on any floats" (numbers: List<F64>, others: List<F64>) {
  keys = increasing(numbers)
  expect_agreement(keys, others + probes(keys))
}

test "answers agree with binary search on both sides of the depth where prefetching starts" {
  deep = 1 << cached_levels
  keys = uneven_keys(each(deep - 1, deep, deep + 1, 3 * deep))
  expect_agreement(keys, shuffled(probes(keys)))
}

test "a reused buffer keeps none of its old answers, and is only written where it's lent" {
  steam = Table([1.0, 2.0, 4.0])
  var locations = List.filled(batch_width + 3, Location.above)
  steam.locate_into(List.filled(batch_width + 3, 2.0), edit locations)
  steam.locate_into(List.filled(batch_width + 1, 3.0), edit locations[1..batch_width + 2])
  expect locations
    == [Location.at(1)] + List.filled(batch_width + 1, Location.between(1)) + [:at(1)]
}

test "a deep table answers no batch, part of a batch, a full one and a bit more" {
  keys = uneven_keys(1 << cached_levels)
  count = each(0, 1, batch_width, batch_width + 1)
  expect_agreement(keys, List.filled_by(count, i => F64(i) * 1_000_000.0 + 3.0))
}

test "a call that's shared among the cores keeps its order, whatever its last part's size" {
  keys = uneven_keys(75)
  count = parallel_size + each(-1, 0, 1, batch_width, part_size - 1)
  expect_agreement(keys, shuffled(probes(keys).repeat(30))[..count])
}

test "answers agree with binary search wherever a batch's bursts of prefetches fall" {
  keys = uneven_keys((1 << each(cached_levels + 1..=cached_levels + line_levels)) + 100)
  pressures = List.filled_by(2 * batch_width - 1, i => keys[i * i * i % keys.size] + F64(i % 3 - 1))
  expect_agreement(keys, pressures)
}

test "locate_all allocates its list and nothing else, on one core or several" {
  keys = uneven_keys(75)
  steam = Table(keys)
  count = each(0, 1, batch_width + 1, parallel_size - 1, parallel_size, 2 * parallel_size + 1)
  pressures = probes(keys).repeat(40)[..count]

  // This counts what's freed again too, so it sees an allocation that doesn't outlive its lookup.
  var answers = List<Location>()
  by_call = sim.bytes_allocated(() => { answers = steam.locate_all(pressures) })
  by_list = sim.bytes_allocated(() => { answers = List.filled(count, Location.below) })
  expect by_call == by_list
  expect by_list >= answers.size
}

test "a table allocates 8 bytes for each key" {
  keys = uneven_keys(each(0, 1, 1023, 1024, 1025, 1500))
  bytes = sim.bytes_allocated(() => { _ = Table(keys) })
  expect bytes == 8 * (keys.size + 1)  // Slot 0 is unused.
}

test "key panics past the end, and doesn't make a key up" {
  steam = Table(uneven_keys(each(0..=8)))
  position = steam.size() + each(0, 1, 100)
  expect_panic(() => { _ = steam.key(position) })
}

test "locate_into panics on a buffer of the wrong size, which would hold too few or old answers" {
  steam = Table([1.0, 2.0, 4.0])
  pressures = List.filled(each(1, batch_width, batch_width + 1), 3.0)
  size = pressures.size + each(-1, 1)
  expect_panic(() => {
    var locations = List.filled(size, Location.below)
    steam.locate_into(pressures, edit locations)
  })
}

fn keys_of(steam: Table) -> List<F64> { List.filled_by(steam.size(), at => steam.key(at)) }

test "a converted table answers in the new unit, and the original in the old" {
  steam = Table(steam_keys)
  pascals = steam.converted(1000.0, 0.0)
  expect keys_of(pascals) == [100_000.0, 200_000.0, 600_000.0, 1_000_000.0]
  expect locate_each_way(pascals, [300_000.0, 100_000.0, 1_000_000.0, 300.0, 1_000_001.0, nan])
    == [:between(1), :at(0), :at(3), :below, :above, :not_a_number]

  expect keys_of(steam) == steam_keys
  expect locate_each_way(steam, [300.0]) == [:between(1)]
}

test "a key is rounded after the factor, and again after the offset" {
  bar = Table([10.0, 70.0, 100.0]).converted(0.01, 0.0)
  expect keys_of(bar) == [0.1, 0.7000000000000001, 1.0]
  expect locate_each_way(bar, [0.7000000000000001, 0.7]) == [:at(1), :between(0)]
  expect keys_of(Table([0.1, 0.5]).converted(10.0, -1.0)) == [0.0, 4.0]
}

test "a bad factor or offset is refused even with no keys, and the factor is named first" {
  steam = Table(steam_keys[..each(0, 4)])
  factor = each(0.0, -0.0, -1.0, infinity, -infinity, nan)
  offset = each(infinity, -infinity, nan)
  expect steam.converted(factor, 0.0) fails BadUnit.bad_factor
  expect steam.converted(1.0, offset) fails BadUnit.bad_offset
  expect steam.converted(factor, offset) fails BadUnit.bad_factor
}

expect "{BadUnit.bad_factor}" == "the factor has to be finite and greater than zero"
expect "{BadUnit.bad_offset}" == "the offset has to be finite"

test "an empty table stays empty, and infinite keys stay infinite" {
  empty = Table([]).converted(2.0, 1.0)
  expect empty.size() == 0
  expect locate_each_way(empty, [5.0]) == [:below]
  expect keys_of(Table([-infinity, 3.0, infinity]).converted(2.0, 1.0))
    == [-infinity, 7.0, infinity]
}

test "keys that round, underflow or overflow to the same float are refused" {
  expect Table([-1.0, 1e-20, 2e-20]).converted(1.0, 101_325.0) fails BadKey.not_increasing(2)
  expect Table([-1e-200, 1e-200]).converted(1e-200, -0.0) fails BadKey.not_increasing(1)
  expect Table([1.0, 1e308, each(1.5e308, infinity)])
    .converted(2.0, 0.0) fails BadKey.not_increasing(2)
}

test "a plain table's end keys may overflow" {
  expect keys_of(Table([-1e308, 3.0, 1e308]).converted(2.0, 1.0)) == [-infinity, 7.0, infinity]
}

test "a last key that overflows is hit by infinity, and no finite pressure is above it" {
  steam = Table([1.0, 1e308]).converted(2.0, 0.0)
  expect locate_each_way(steam, [1.0, 1.7e308, infinity]) == [:below, :between(0), :at(1)]
}

test "every key of every small table keeps its position, through two conversions" {
  keys = uneven_keys(each(0..=70))
  steam = Table(keys).converted(0.01, -1.01325).converted(14.5038, 0.3)
  pressures = keys.map(key => (key * 0.01 - 1.01325) * 14.5038 + 0.3)
  expect bits(keys_of(steam)) == bits(pressures)
  expect locate_each_way(steam, pressures) == List.filled_by(keys.size, i => Location.at(i))
}

test "a conversion is like building by hand, on any floats" (
  numbers: List<F64>,
  scale: F64,
  offset: F64,
) {
  keys = increasing(numbers)
  steam = Table(keys)
  factor = each(scale.abs(), 1.0)
  if factor == 0.0 or not factor.is_finite() {
    expect steam.converted(factor, offset) fails BadUnit.bad_factor
  } else if not offset.is_finite() {
    expect steam.converted(factor, offset) fails BadUnit.bad_offset
  } else {
    by_hand = Table(keys.map(key => key * factor + offset)) catch fault {
      expect steam.converted(factor, offset) fails BadKey(refusal) and refusal == fault
      return
    }

    expect bits(steam.converted(factor, offset).slots) == bits(by_hand.slots)
  }
}

test "a conversion allocates a table of the same size, and one list of keys to build it from" {
  steam = Table(uneven_keys(each(0, 1, 1023, 1024, 1025, 1500)))
  bytes = sim.bytes_allocated(() => { _ = steam.converted(2.0, 1.0) })
  expect bytes == 8 * (steam.size() + 1) + 8 * steam.size()
}
