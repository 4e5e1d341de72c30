// The leaves, through the year. Each grove is of one species, which gives it its name and its
// colors.
import math { tau }
import shading {
  Quad, Rgb, Rgba, Vec2, abs, direction, noise, random, rgb, saturate, sin, smoothstep, sqrt, srgb,
  vec2, white,
}
import ./air { Air, Season }
import ./skeleton { Habit }

pub table Species | label: Str | summer: Rgb    | autumn: Rgb {
  oak             | "Oak"      | srgb(0x3f7d3a) | srgb(0xb5562a)
  hickory         | "Hickory"  | srgb(0x6b9a38) | srgb(0xe0a92e)
  maple           | "Maple"    | srgb(0x378552) | srgb(0xd63c28)
  beech           | "Beech"    | srgb(0x74a343) | srgb(0xd2802c)
  elm             | "Elm"      | srgb(0x3a7a45) | srgb(0xd9b33c)
  cherry          | "Cherry"   | srgb(0x5c9440) | srgb(0xdb5a3a)
  ash             | "Ash"      | srgb(0x35805a) | srgb(0xa8404a)
  walnut          | "Walnut"   | srgb(0x709c3c) | srgb(0xd6a636)
  sweetgum        | "Sweetgum" | srgb(0x3c8244) | srgb(0xc23a34)
  linden          | "Linden"   | srgb(0x64a048) | srgb(0xe39a2e)
}

const petals = srgb(0xffc9dc)
const sunshine = rgb(1.3, 0.9, 0.1)

// `sunlight` and `luck` run from 0.0 to 1.0. Luck decides when the leaf comes and goes.
pub data Leaf { at: Vec2, size: F32, sunlight: F32, luck: F32, haze: F32, summer: Rgb, autumn: Rgb }

pub fn Leaf.near(twig: Vec2, habit: Habit, haze: F32, species: Species, seed: Int) -> Leaf {
  at = twig + direction(random(seed) * tau) * (sqrt(random(seed + 1)) * 1.9)
  luck = random(seed + 2)

  // The crown is lit from the upper left, and so is each billow in it.
  sunward = vec2(-0.5, -0.85)
  billow = noise(at * 0.28) - noise((at + sunward * 1.6) * 0.28)
  exposure = ((at - habit.center) / habit.size).dot(sunward) * 0.3 + billow * 0.8
  sunlight = saturate(0.34 + exposure + random(seed + 7) * 0.2)
  Leaf {
    at,
    size: 0.75 + luck * 0.3,
    sunlight,
    luck,
    haze,
    summer: species.summer,
    autumn: species.autumn,
  }
}

// A leaf as it is just now. `blade` is the rectangle that it fills.
pub data LeafShape { blade: Quad, color: Rgb }

// Leaves bud one by one in spring, and in autumn they flutter down one by one.
pub fn Leaf.sprite(self, air: Air) -> (Quad, LeafShape)? {
  season = air.season_at(@at.x)
  is_falling = season.turning > 0.95
  grown = saturate((max(season.leaves, season.blossom * 0.4) * 1.3 - @luck) / 0.3)
  fallen = if is_falling { saturate((@luck + 0.5 - season.leaves * 1.5) * 2) } else { 0 }
  size = @size * (if is_falling { smoothstep(1, 0.9, fallen) } else { grown })
  if size < 0.01 { return none }

  breeze = sin(air.time * 1.3 + @at.x * 0.11 + @luck * 2)
  flutter = sin(fallen * 9 + @luck * 70) * fallen * 2.5
  at = vec2(@at.x + breeze * 0.16 + flutter + fallen * 3, @at.y * (1 - fallen * fallen))
  blade = Quad.rectangle(at, vec2(1.7, 1) * size, @luck * 300 + breeze * 0.2 + flutter)
  color = @color_in(season) * (white + sunshine * air.local(@at.x).thaw)
  (blade, LeafShape { blade, color: air.shade(color, @haze) })
}

// The blossom comes on the sunny side.
fn Leaf.color_in(self, season: Season) -> Rgb {
  green = @summer.mix(@autumn, saturate(season.turning * 2 - @luck))
  color = green.mix(petals, smoothstep(0, 0.25, season.blossom * 0.62 + @sunlight - 1.05))
  color * rgb(0.07, 0.12, 0.26).mix(rgb(1.05, 0.92, 0.7), @sunlight * @sunlight)
}

pub fn LeafShape.color_at(self, at: Vec2, air: Air) -> Rgba {
  along = (at - @blade.center).dot(@blade.across) / @blade.across.length_squared()
  across = (at - @blade.center).dot(@blade.down) / @blade.down.length_squared()
  outside = (abs(across) - (1 - along * along) * 0.85) * @blade.down.length()
  (@color * (1 + smoothstep(-0.1, 0.1, across) * 0.15)).with_alpha(air.coverage(outside))
}
