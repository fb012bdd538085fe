// Has several callers search and convert one table at once, each with enough pressures to want
// every core. It's a script because `stet test` starts no threads.
import parallel
import steamsearch { Location, PropertyTable, Table }

const table_size = 50_000
const callers = 8

data WrongAnswers { caller: Int }

fn main() {
  keys = List.filled_by(table_size, i => F64(i * i))
  steam = Table(keys)
  properties = PropertyTable(keys, [List.filled_by(table_size, i => F64(i))])
  parallel.each_index(callers, caller => {
    entries = List<Size>.filled_by(100_000 + caller, i => (i * 7919 + caller) % (table_size - 1))
    locations = steam.locate_all(entries.map(i => F64(i * i) + 0.5))
    if locations != entries.map(i => Location.between(i)) { fail WrongAnswers { caller } }

    halfway = properties.look_up_all(entries.map(i => F64(i * i + i) + 0.5), [0])
    if halfway.locations != locations or halfway.values != entries.map(i => F64(i) + 0.5) {
      fail WrongAnswers { caller }
    }

    // Each has a unit of its own.
    factor = F64(caller + 2)
    pressures = entries.map(i => (F64(i * i + i) + 0.5) * factor + 1.0)
    if steam.converted(factor, 1.0).locate_all(pressures) != locations
        or properties.converted(factor, 1.0).look_up_all(pressures, [0]) != halfway {
      fail WrongAnswers { caller }
    }
  })
}
