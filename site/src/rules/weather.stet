// Freak years, which split broods even when nobody is brushing.
import random
import ./forest { SoilDegrees }
import ./root { Grove, grove_count }

const usual_soil_degrees = 21
const cold_soil_degrees = 14

const years_per_false_spring = 40
const years_per_cold_summer = 16
const widest_front = 4

// The groves that have a false spring, and those that have a cold summer.
pub data Weather { thawed: List<Grove> = [], chilled: List<Grove> = [] }

pub const calm = Weather {}

// The same seed and year always give the same weather.
pub fn wild(seed: Int, year: Int) -> Weather {
  var rng = random.stream(seed, year)
  thawed = front(edit rng, years_per_false_spring)
  Weather { thawed, chilled: front(edit rng, years_per_cold_summer) }
}

// A few neighboring groves about once in this many years, and otherwise none.
fn front(edit rng: random.Rng, years: Int) -> List<Grove> {
  if rng.below(years) > 0 { return [] }
  width = 1 + rng.below(widest_front)
  first = rng.below(grove_count - width + 1)
  List.filled_by(width, step => first + step)
}

pub fn Weather.soil(self) -> SoilDegrees {
  claim if @chilled.is_empty() {
    every degrees in result { degrees >= 18 }
  }

  var soil = [usual_soil_degrees; grove_count]
  for grove in @chilled { soil[grove] = cold_soil_degrees }
  soil
}
