// Times a simulator's run: one table of ten million keys, and then 1,000 time steps of 100,000
// lookups each. Only the package's calls are timed, and it fails on any wrong answer.
//
// It calls `locate_all`, or with the argument `locate_into` that instead.
import random
import steamsearch { Location, Table }
import ./made_up { made_up_keys }
import ./timing { add_time, report }

const table_size = 10_000_000
const steps = 1000

// A step's pressures begin with those of its one large call, and end with those asked singly.
const large_call_end = 90_000
const small_calls_end = 99_000
const step_size = 100_000

data BadArguments {}
data WrongAnswer { pressure: F64 }

BadArguments is Shown {
  fn text(self) -> Text { "the only argument is locate_all or locate_into" }
}

// Picks where a pressure near an entry falls. One in 50 is out of range, and one in 16 a hit.
fn location_near(entry: Size, edit rng: random.Rng) -> Location {
  match rng.below(400) {
    0..=3 => :below
    4..=7 => :above
    8..=32 => :at(entry)
    else => :between(entry)
  }
}

fn pressure_at(keys: [F64], location: Location, edit rng: random.Rng) -> F64 {
  share = 0.001 + 0.998 * rng.float()
  match location {
    :at(i) => keys[i]
    :between(i) => keys[i] + share * (keys[i + 1] - keys[i])
    :below => share * keys[0]
    :above => (1.0 + share) * keys[keys.size - 1]
    :not_a_number => F64.nan()
  }
}

// Half of the entries drift by a few, and the others are scattered afresh.
fn move_entries(edit entries: [Size], edit rng: random.Rng) {
  for i, edit entry in entries {
    entry = if i % 2 == 0 {
      (entry + rng.below(9) - 4).clamp(0, table_size - 2)
    } else {
      rng.below(table_size - 1)
    }
  }
}

// Cuts the middle of a step into calls of 2 to 40 pressures.
fn small_calls(edit rng: random.Rng) -> List<(Size, Size)> {
  var calls = List<(Size, Size)>(), start = large_call_end
  while start < small_calls_end {
    left = small_calls_end - start
    size = if left <= 40 { left } else { min(2 + rng.below(39), left - 2) }
    calls.push((start, start + size))
    start += size
  }

  calls
}

fn check(pressures: [F64], locations: [Location], expected: [Location]) {
  for i, pressure in pressures {
    if locations[i] != expected[i] { fail WrongAnswer { pressure } }
  }
}

fn main() {
  reuses_buffer = match Env.args() {
    [] | ["locate_all"] => false
    ["locate_into"] => true
    else => fail BadArguments {}
  }

  var rng = random.new(1), building = 0s, large = 0s, small = 0s, single = 0s
  keys = made_up_keys(table_size, edit rng)
  steam = add_time(edit building, () => Table(keys))

  var entries = List<Size>.filled_by(step_size, _ => rng.below(table_size - 1))
  var locations = List.filled(step_size, Location.below)
  for _ in 0..steps {
    move_entries(edit entries, edit rng)
    expected = entries.map(entry => location_near(entry, edit rng))
    pressures = expected.map(location => pressure_at(keys, location, edit rng))
    calls = small_calls(edit rng)

    many = pressures[..large_call_end]
    if reuses_buffer {
      add_time(edit large, () => steam.locate_into(many, edit locations[..large_call_end]))
    } else {
      answers = add_time(edit large, () => steam.locate_all(many))
      locations[..large_call_end].copy_from(answers)
    }

    add_time(edit small, () => {
      for (start, end) in calls {
        if reuses_buffer {
          steam.locate_into(pressures[start..end], edit locations[start..end])
        } else {
          locations[start..end].copy_from(steam.locate_all(pressures[start..end]))
        }
      }
    })

    add_time(edit single, () => {
      for i in small_calls_end..step_size { locations[i] = steam.locate(pressures[i]) }
    })

    check(pressures, locations, expected)
  }

  report("Table.new", building)
  report("large calls", large)
  report("small calls", small)
  report("single calls", single)
  report("total", building + large + small + single)
  Console.print("all answers are right")
}
