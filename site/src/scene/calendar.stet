// The calendar on the trunks. A trunk is a century tall, and each brood sheds its skins at the
// height of its year. They weather there until that height comes round again.
import shading { Quad, Rgb, Vec2, direction, mix, random, rgb, sin, smoothstep, sqrt }
import ../rules/almanac { Emergence }
import ../rules/forest { burrows_per_root }
import ./air { Air }
import ./cicada { Figure }
import ./colors
import ./trees

pub const years = 100
const lowest_y: F32 = -2
const year_height: F32 = 0.232
const cicadas_per_skin = 50
const widest_stripe: F32 = 0.95
const bleached = rgb(0.3, 0.22, 0.13)

// Skins are shed over this part of the year.
const first_shed: F32 = 0.47
const last_shed: F32 = 0.56

pub fn year_y(year: Int) -> F32 { lowest_y - F32(year.floor_mod(years)) * year_height }

// `around` runs from -1.0 to 1.0 across the trunk, and the stripe sags as a ring seen from above
// does.
pub fn place_on_stripe(grove: Int, y: F32, around: F32) -> Vec2 {
  trunk = trees.great_trunk(grove)
  var at = trunk.center_at(y + (0.6 - around * around) * 0.35)
  at.x += around * trunk.radius_at(y) * 0.97
  at
}

// `shed` is a year and its fraction. The luckiest skins hang on the longest.
pub data Skin { at: Vec2, color: Rgb, shed: F32, luck: F32 }

// A stripe is thicker the more cicadas made it.
pub fn skins(almanac: [Emergence], this_year: Int) -> List<Skin> {
  var hanging = List<Skin>()
  for emergence in almanac {
    year = emergence.brood.summer
    if year <= this_year - years { continue }
    color = colors.of_brood(emergence.brood.number())
    for grove, count in emergence.skins {
      thickness = widest_stripe * sqrt(F32(count) / F32(burrows_per_root))
      for number in 0..count.ceil_div(cicadas_per_skin) {
        seed = (emergence.brood.number() * 10_000 + year % 97 * 400_000 + grove * 1000 + number) * 3
        y = year_y(year) + (random(seed) - 0.5) * thickness
        hanging.push(Skin {
          at: place_on_stripe(grove, y, random(seed + 1) * 2 - 1),
          color,
          shed: F32(year) + mix(first_shed, last_shed, random(seed + 2)),
          luck: random(seed + 3),
        })
      }
    }
  }

  hanging
}

pub fn Skin.sprite(self, air: Air) -> (Quad, Figure)? {
  age = air.now - @shed
  if age < 0 or age > F32(years) - 2 - @luck * 10 { return none }
  color = @color.mix(bleached, smoothstep(20, 140, age)) * (0.45 + @luck * 0.75)
  figure = Figure { at: @at, heading: direction(sin(@luck * 90) * 0.4 - 1.57), size: 0.19, color }
  (figure.quad(air.pixel), figure)
}
