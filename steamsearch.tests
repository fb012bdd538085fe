import sim
import ./helpers {
  expect_panic, increasing, infinity, locate_each_way, nan, probes, shuffled, uneven_keys,
}
import ./proved { binary_search }

test "the keys are stored in Eytzinger order, and read back in their own" {
  keys = [1.0, 2.0, 4.0, 8.0, 16.0, 32.0]
  steam = Table(keys)
  expect steam.slots[1..] == [8.0, 2.0, 32.0, 1.0, 4.0, 16.0]
  expect List.filled_by(steam.size(), position => steam.key(position)) == keys
}

test "any strictly increasing keys are accepted" {
  expect Table([]).size() == 0
  expect Table([5.0]).size() == 1
  expect Table([-infinity, -1.0, 0.0, F64.from_bits(1), infinity]).size() == 5
}

test "a refusal names the first key at fault" {
  expect Table([2.0, 1.0]) fails :not_increasing(1)
  expect Table([1.0, 2.0, 2.0, 0.0]) fails :not_increasing(2)
  expect Table([-0.0, 0.0]) fails :not_increasing(1)
  expect Table([infinity, infinity]) fails :not_increasing(1)
  expect Table([nan]) fails :not_a_number(0)
  expect Table([1.0, nan, 3.0]) fails :not_a_number(1)
  expect Table([1.0, 2.0, nan]) fails :not_a_number(2)
  expect Table([1.0, nan, 3.0, 2.0]) fails :not_a_number(1)
  expect Table([2.0, 1.0, nan]) fails :not_increasing(1)
}

expect "{BadKey.not_a_number(0)}" == "key 0 isn't a number"
expect "{BadKey.not_increasing(2)}" == "key 2 isn't greater than the one before it"

test "each kind of answer" {
  steam = Table([0.6, 12.3, 101.3, 1554.9])
  expect locate_each_way(steam, [0.5, 0.6, 1.0, 101.3, 500.0, 1554.9, 1555.0, nan])
    == [:below, :at(0), :between(0), :at(2), :between(2), :at(3), :above, :not_a_number]
}

test "every number is out of an empty table's range" {
  expect locate_each_way(Table([]), [-infinity, 0.0, 1.0, infinity, nan])
    == [:below, :below, :below, :below, :not_a_number]
}

test "zeros and infinities are compared as floats" {
  steam = Table([-infinity, 0.0, infinity])
  expect locate_each_way(steam, [-infinity, -0.0, F64.max_value(), infinity])
    == [:at(0), :at(1), :between(1), :at(2)]
}

test "answers come in the order asked, and an odd pressure doesn't disturb the others" {
  expect locate_each_way(Table([1.0, 2.0, 4.0]), [3.0, 9.0, nan, 1.0, 3.0, 0.0])
    == [:between(1), :above, :not_a_number, :at(0), :between(1), :below]
}

fn expect_agreement(keys: [F64], pressures: [F64]) {
  expect locate_each_way(Table(keys), pressures) == pressures.map(p => binary_search(keys, p))
}

test "answers agree with binary search, at and beside every key of every small table" {
  keys = uneven_keys(each(0..=130))
  expect_agreement(keys, shuffled(probes(keys)))
}

test "answers agree with binary search for any number of pressures" {
  keys = uneven_keys(75)
  expect_agreement(keys, shuffled(probes(keys))[..each(0..=3 * batch_width + 1)])
}

test "answers agree with binary search on any floats" (numbers: List<F64>, others: List<F64>) {
  keys = increasing(numbers)
  expect_agreement(keys, others + probes(keys))
}

test "answers agree with binary search on both sides of the depth where prefetching starts" {
  deep = 1 << cached_levels
  keys = uneven_keys(each(deep - 1, deep, deep + 1, 3 * deep))
  expect_agreement(keys, shuffled(probes(keys)))
}

test "a reused buffer keeps none of its old answers, and is only written where it's lent" {
  steam = Table([1.0, 2.0, 4.0])
  var locations = List.filled(batch_width + 3, Location.above)
  steam.locate_into(List.filled(batch_width + 3, 2.0), edit locations)
  steam.locate_into(List.filled(batch_width + 1, 3.0), edit locations[1..batch_width + 2])
  expect locations
    == [Location.at(1)] + List.filled(batch_width + 1, Location.between(1)) + [:at(1)]
}

test "a deep table answers no batch, part of a batch, a full one and a bit more" {
  keys = uneven_keys(1 << cached_levels)
  count = each(0, 1, batch_width, batch_width + 1)
  expect_agreement(keys, List.filled_by(count, i => F64(i) * 1_000_000.0 + 3.0))
}

test "a call that's shared among the cores keeps its order, whatever its last part's size" {
  keys = uneven_keys(75)
  count = parallel_size + each(-1, 0, 1, batch_width, part_size - 1)
  expect_agreement(keys, shuffled(probes(keys).repeat(30))[..count])
}

test "answers agree with binary search wherever a batch's bursts of prefetches fall" {
  keys = uneven_keys((1 << each(cached_levels + 1..=cached_levels + line_levels)) + 100)
  pressures = List.filled_by(2 * batch_width - 1, i => keys[i * i * i % keys.size] + F64(i % 3 - 1))
  expect_agreement(keys, pressures)
}

test "locate_all allocates its list and nothing else, on one core or several" {
  keys = uneven_keys(75)
  steam = Table(keys)
  count = each(0, 1, batch_width + 1, parallel_size - 1, parallel_size, 2 * parallel_size + 1)
  pressures = probes(keys).repeat(40)[..count]

  // This counts what's freed again too, so it sees an allocation that doesn't outlive its lookup.
  var answers = List<Location>()
  by_call = sim.bytes_allocated(() => { answers = steam.locate_all(pressures) })
  by_list = sim.bytes_allocated(() => { answers = List.filled(count, Location.below) })
  expect by_call == by_list
  expect by_list >= answers.size
}

test "a table allocates 8 bytes for each key" {
  keys = uneven_keys(each(0, 1, 1023, 1024, 1025, 1500))
  bytes = sim.bytes_allocated(() => { _ = Table(keys) })
  expect bytes == 8 * (keys.size + 1)  // Slot 0 is unused.
}

test "key panics past the end, and doesn't make a key up" {
  steam = Table(uneven_keys(each(0..=8)))
  position = steam.size() + each(0, 1, 100)
  expect_panic(() => { _ = steam.key(position) })
}

test "locate_into panics on a buffer of the wrong size, which would hold too few or old answers" {
  steam = Table([1.0, 2.0, 4.0])
  pressures = List.filled(each(1, batch_width, batch_width + 1), 3.0)
  size = pressures.size + each(-1, 1)
  expect_panic(() => {
    var locations = List.filled(size, Location.below)
    steam.locate_into(pressures, edit locations)
  })
}
