// Estimates the temperature at which water boils, by interpolating in a short steam table. Then it
// has a property table give the steam's volume and enthalpy.
import steamsearch { Location, PropertyTable, Table }

const kilopascals = [1.0, 10.0, 50.0, 100.0, 200.0, 500.0, 1000.0, 2000.0, 5000.0, 10000.0, 22064.0]
const celsius = [7.0, 45.8, 81.3, 99.6, 120.2, 151.8, 179.9, 212.4, 263.9, 311.0, 373.9]

// Of saturated steam, in m3/kg and kJ/kg.
const volumes = [129.2, 14.67, 3.24, 1.694, 0.8857, 0.3748, 0.1944, 0.0996, 0.0394, 0.018, 0.0031]

const enthalpies = [
  2514.0, 2584.0, 2645.0, 2675.0, 2706.0, 2748.0, 2777.0, 2798.0, 2794.0, 2725.0, 2084.0,
]

fn boiling_point(pressure: F64, location: Location) -> Text {
  match location {
    :at(i) => "boils at {celsius[i].to_fixed(1)} C"
    :between(i) => {
      // The temperature is close to linear in the pressure's logarithm.
      share = (pressure / kilopascals[i]).ln() / (kilopascals[i + 1] / kilopascals[i]).ln()
      estimate = celsius[i] + share * (celsius[i + 1] - celsius[i])
      "boils at about {estimate.to_fixed(0)} C, between entries {i} and {i + 1}"
    }
    :below => "below the table"
    :above => "above the table"
    :not_a_number => "not a pressure"
  }
}

fn main() {
  steam = Table(kilopascals)
  pressures = [750.0, 0.5, 100.0, 16500.0, 30000.0]
  for i, location in steam.locate_all(pressures) {
    Console.print("{pressures[i]} kPa: {boiling_point(pressures[i], location)}")
  }

  properties = PropertyTable(kilopascals, [volumes, enthalpies])
  readings = properties.look_up_all(pressures, [0, 1])
  for i, pressure in pressures {
    values = readings.values.chunk(i, 2)  // They're NaN out of range.
    Console.print("{pressure} kPa: {values[0].to_fixed(3)} m3/kg, {values[1].to_fixed(1)} kJ/kg")
  }
}
