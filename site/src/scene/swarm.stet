// One summer's cicadas, from the burrow to the treetops. The rules have already decided who is
// eaten, so this only plays it out. Each cicada's place follows from how far the show has got.
import math { tau }
import shading {
  Quad, Rgb, Vec2, direction, mix, random, rgb, saturate, sin, smoothstep, sqrt, step, vec2,
}
import ../rules/broods { Brood }
import ../rules/eggs { Nesting }
import ../rules/flock { Feast }
import ../rules/forest { burrows_per_root }
import ../rules/root { Adult, Grove }
import ./air { Air }
import ./calendar
import ./cicada { Figure }
import ./colors
import ./land
import ./nymphs { Burrow }
import ./trees

// These are fractions of the show. Each cicada runs late by up to `longest_delay`.
const longest_delay: F32 = 0.24
const surfaces: F32 = 0.13
const reaches_trunk: F32 = 0.17
const reaches_stripe: F32 = 0.25
const takes_off: F32 = 0.29
const joins_chorus: F32 = 0.38
const tires: F32 = 0.64
const dies: F32 = 0.76

// The birds feed over this part of the show.
pub const hunt_begins: F32 = 0.36
pub const hunt_ends: F32 = 0.66

// `burrow` counts through the whole forest, and `nest` is the grove that it sings in.
pub data Flyer { burrow: u32, nest: Grove, brood: u8, is_eaten: Bool }

// `progress` runs from 0.0 to 1.0, and `appetite` is the most that the birds could have eaten.
pub data Swarm { year: Int, flyers: List<Flyer>, eaten: Size, appetite: Size, progress: F32 = 0 }

pub fn Swarm.new(year: Int, feast: Feast, appetite: Size) -> Swarm {
  // The survivors choose first, as they did in the rules, so each sings where its eggs are.
  var flyers = List<Flyer>(), nesting = Nesting()
  for adult in feast.survivors {
    flyers.push(Flyer.of(adult, nesting.choose_grove(adult), year, false))
  }

  for adult in feast.eaten {
    flyers.push(Flyer.of(adult, nesting.choose_grove(adult), year, true))
  }

  Swarm { year, flyers, eaten: feast.eaten.size, appetite }
}

// Where a bird should look for its next mouthful. `choice` runs from 0.0 to 1.0.
pub fn Swarm.prey(self, choice: F32, time: F32) -> Vec2 {
  @flyers[(choice * F32(@flyers.size)).to_int_clamped(0, @flyers.size - 1)].place_in_chorus(time)
}

fn Flyer.of(adult: Adult, nest: Grove, year: Int, is_eaten: Bool) -> Flyer {
  Flyer {
    burrow: u32(adult.grove * burrows_per_root + adult.burrow),
    nest,
    brood: u8(Brood { kind: adult.kind, summer: year }.number()),
    is_eaten,
  }
}

// A number from 0.0 to 1.0 that's always the same for this cicada.
fn Flyer.luck(self, which: u32) -> F32 { random(@burrow *% 8 +% which) }

// `stripe_y` is the height on the trunks where this year's skins are shed.
pub data Show { progress: F32, stripe_y: F32 }

pub fn Flyer.sprite(self, burrow: Burrow, show: Show, air: Air) -> (Quad, Figure)? {
  delay = (@luck(0) * 0.6 + saturate(burrow.at.y / 44) * 0.4) * longest_delay
  age = show.progress - delay
  caught = max(mix(hunt_begins, hunt_ends, @luck(1)), delay + joins_chorus)
  if age >= dies or (@is_eaten and show.progress > caught) { return none }

  at = @place(burrow, show, age, air.time)
  ahead = @place(burrow, show, age + 0.002, air.time + 0.02) - at
  resting = if age < surfaces { burrow.heading } else { vec2(0, -1) }

  // One that's caught goes with a red spark.
  spark = if @is_eaten { smoothstep(caught - 0.015, caught, show.progress) } else { 0 }
  figure = Figure {
    at,
    heading: (ahead + resting * 0.001).normalize_or_zero(),
    size: nymphs.full_size * (1 + spark) * (0.05 + smoothstep(dies, tires + 0.04, age) * 0.95),
    color: @color(burrow, age, air.time).mix(rgb(1.4, 0.05, 0.05), spark),
    wings: if age > takes_off { 0.65 + sin(air.time * 40 + @luck(2) * 90) * 0.35 } else { 0 },
  }

  (figure.quad(air.pixel), figure)
}

// A cicada is white when it comes out of its skin, and later its wings glint now and then.
fn Flyer.color(self, burrow: Burrow, age: F32, time: F32) -> Rgb {
  brightness = burrow.brightness() + smoothstep(takes_off, joins_chorus, age) * 0.4
  fresh = smoothstep(reaches_stripe, takes_off, age) * smoothstep(joins_chorus, takes_off, age)
  glint = smoothstep(0.9, 1, sin(time * 3 + @luck(2) * 300)) * step(joins_chorus, age)
  (colors.of_brood(@brood) * brightness).mix(rgb(1, 0.95, 0.8), fresh * 0.8 + glint * 0.4)
}

// It digs up to the surface, crawls to its tree, climbs to the year's stripe, and flies.
fn Flyer.place(self, burrow: Burrow, show: Show, age: F32, time: F32) -> Vec2 {
  around = @luck(3) * 2 - 1
  foot = calendar.place_on_stripe(burrow.grove, land.foot(burrow.grove).y, around)
  if age < reaches_trunk { return tunnel(burrow.at, foot, age, @luck(4)) }

  climbed = saturate((age - reaches_trunk) / (reaches_stripe - reaches_trunk))
  on_trunk = calendar.place_on_stripe(
    burrow.grove,
    mix(foot.y, show.stripe_y + @luck(4) - 0.5, climbed),
    around,
  )
  flying = on_trunk.mix(@place_in_chorus(time), smoothstep(takes_off, joins_chorus, age))
  vec2(flying.x, flying.y * (1 - saturate((age - tires) / (dies - tires)).powi(2)))
}

fn tunnel(from: Vec2, foot: Vec2, age: F32, luck: F32) -> Vec2 {
  risen = smoothstep(0, surfaces, age)
  x = mix(
    from.x,
    foot.x,
    risen * risen * 0.5 + smoothstep(surfaces * 0.9, reaches_trunk, age) * 0.5,
  )
  y = mix(from.y, land.ground_y(x) - 0.4 * luck, risen)
  vec2(x + sin(y * 0.7 + from.x * 1.5) * risen * (1 - risen) * 1.6, y)
}

// Each circles its tree, and two waves that the whole chorus shares fold the circles into ribbons.
fn Flyer.place_in_chorus(self, time: F32) -> Vec2 {
  radius = 0.15 + sqrt(@luck(5)) * 0.85
  turn = if @nest % 2 == 0 { time } else { -time }
  circling = direction(@luck(6) * tau + turn * (1.1 - radius * 0.55)) * vec2(18, 13) * radius
  var at = trees.crown(@nest) + circling + vec2(0, 1)
  at += vec2(sin(at.y * 0.23 + time * 0.9), sin(at.x * 0.16 - time * 0.7)) * 5.5
  at += vec2(sin(at.y * 0.5 - time * 1.3), sin(at.x * 0.43 + time * 1.1)) * 2
  at + direction(@luck(3) * 200 + time * 1.5) * (0.3 + @luck(7).powi(7) * 9)
}
