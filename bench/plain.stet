// Times ten million lookups in made-up plain tables, and fails unless every answer is the same as
// an ordinary binary search's. Its arguments are the tables' sizes, with ten million as the
// default.
import random
import steamsearch { Location, Table }
import ./made_up { made_up_keys }
import ./timing { timed }

const default_size = 10_000_000
const lookups = 10_000_000

data BadSize {}
data Disagreement { pressure: F64 }

BadSize is Shown {
  fn text(self) -> Text { "each argument has to be a number of keys, from 1 up" }
}

// One pressure in 16 is an exact hit, and about one in 50 is out of range.
fn made_up_pressures(keys: [F64], edit rng: random.Rng) -> List<F64> {
  top = keys[keys.size - 1]
  List.filled_by(lookups, _ => {
    if rng.below(16) == 0 { keys[rng.below(keys.size)] } else { top * (1.02 * rng.float() - 0.01) }
  })
}

fn binary_search(keys: [F64], pressure: F64) -> Location {
  next = keys.partition_point(key => key < pressure)
  if next == keys.size { return :above }
  if keys[next] == pressure { return :at(next) }
  if next == 0 { :below } else { :between(next - 1) }
}

fn compare(size: Size) {
  var rng = random.new(1)
  keys = made_up_keys(size, edit rng)
  pressures = made_up_pressures(keys, edit rng)

  Console.print("{lookups.with_commas()} lookups in a table of {size.with_commas()}")
  steam = timed("Table.new", () => Table(keys))
  batched = timed("locate_all", () => steam.locate_all(pressures))
  single = timed("locate", () => pressures.map(pressure => steam.locate(pressure)))
  plain = timed("binary search", () => pressures.map(pressure => binary_search(keys, pressure)))

  for i, pressure in pressures {
    if batched[i] != plain[i] or single[i] != plain[i] { fail Disagreement { pressure } }
  }

  Console.print("all answers agree")
}

fn main() {
  if Env.args().is_empty() { compare(default_size) }
  for arg in Env.args() {
    number = arg.to_int() else fail BadSize {}
    size = Size.of(number) else fail BadSize {}
    if size < 1 { fail BadSize {} }
    compare(size)
  }
}
