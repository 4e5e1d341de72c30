// The trees. Each grove has one great tree in the cutaway, and smaller ones in the haze behind it.
import shading { Quad, Rgba, Vec2, abs, exp, noise, random, rgb, sin, smoothstep, srgb, vec2 }
import ../rules/root { Grove, grove_count }
import ./air { Air, sap_color }
import ./land
import ./leaves { Leaf, Species }
import ./skeleton { Habit, Limb }

pub const trunk_height: F32 = 28
pub const trunk_radius: F32 = 2.5
const bark = srgb(0x2e2226)
const leaves_per_twig = 6

// `haze` runs from 0.0 in the cutaway to 1.0 in the far distance.
pub data Trunk { foot: Vec2, height: F32, radius: F32, haze: F32 }
pub data Bough { limb: Limb, haze: F32 }

// The trees that stand at about the same distance.
pub data Row { trunks: List<Trunk> = [], boughs: List<Bough> = [], leaves: List<Leaf> = [] }

pub fn great_trunk(grove: Int) -> Trunk {
  foot = land.foot(grove)
  Trunk { foot, height: trunk_height + foot.y, radius: trunk_radius, haze: 0 }
}

// The middle of a great tree's crown.
pub fn crown(grove: Int) -> Vec2 { vec2(land.grove_x(grove), -39 - random(grove + 40) * 2.5) }

pub fn great_trees() -> Row {
  var row = Row {}
  for grove in 0..grove_count {
    size = vec2(10.5 + random(grove + 20) * 1.5, -crown(grove).y - trunk_height - 1.5)
    row.add_tree(great_trunk(grove), crown(grove), size, grove, grove)
  }

  row
}

// These run on past the ends of the forest, for a window that's wider than the picture.
pub fn distant_trees() -> Row {
  var row = Row {}
  for number in -4..grove_count + 3 {
    x = land.grove_x(number) + land.grove_width * (0.42 + random(number + 60) * 0.16)
    height = 5 + random(number + 90) * 8
    trunk = Trunk {
      foot: vec2(x, land.ground_y(x) - 0.6),
      height,
      radius: 0.55,
      haze: 0.35 + random(number + 120) * 0.2,
    }

    row.add_tree(
      trunk,
      vec2(x, -height - 5),
      vec2(6, 6.5),
      number.floor_mod(grove_count),
      number + 30,
    )
  }

  row
}

fn Row.add_tree(edit self, trunk: Trunk, center: Vec2, size: Vec2, grove: Grove, seed: Int) {
  habit = Habit {
    base: trunk.center_at(trunk.foot.y - trunk.height + 0.5),
    heading: vec2(0, -1),
    base_radius: trunk.radius * 0.95,
    center,
    size,
    shoots: (size.x * size.y * 2).to_int_clamped(0, 400),
    step: 1.1,
  }

  @trunks.push(trunk)
  for at, limb in skeleton.grow(habit, seed) {
    @boughs.push(Bough { limb, haze: trunk.haze })
    if limb.to_radius > habit.base_radius * 0.2 { continue }
    for count in 0..leaves_per_twig {
      leaf_seed = ((seed * 1000 + at) * leaves_per_twig + count) * 3
      @leaves.push(Leaf.near(limb.to, habit, trunk.haze, Species.all[grove], leaf_seed))
    }
  }

  // Shaded leaves go behind sunlit ones.
  @leaves.sort_by(leaf => (leaf.sunlight * 100).to_int_clamped(0, 100))
}

// ## Trunks and boughs

pub fn Trunk.quad(self) -> Quad {
  Quad.rectangle(@foot - vec2(0, @height / 2), vec2(@radius * 4, @height + 3), 0)
}

pub fn Trunk.center_at(self, y: F32) -> Vec2 {
  vec2(@foot.x + (sin(@foot.x + (@foot.y - y) * 0.12) - sin(@foot.x)) * @radius * 0.16, y)
}

// A trunk flares where it meets the ground.
pub fn Trunk.radius_at(self, y: F32) -> F32 {
  above = max(@foot.y - y, 0)
  @radius * (1 - above / @height * 0.2 + exp(-above * 0.7) * 0.4)
}

pub fn Trunk.color_at(self, at: Vec2, air: Air) -> Rgba {
  radius = @radius_at(at.y) + (noise(at * vec2(0.2, 0.5)) - 0.5) * 0.25
  offset = vec2(at.x - @center_at(at.y).x, min(at.y - @foot.y + @height - radius * 0.4, 0))
  furrows = noise(vec2(offset.x / radius * 7 + @foot.x, at.y * 0.35))
  lit_side = smoothstep(0.2, -1, offset.x / radius)
  color = bark * (0.55 + furrows * 0.6) * (1 + lit_side * lit_side * 1.8)
  sap = if @haze == 0 { air.groves[land.nearest_grove(@foot.x)].sap_at(at.y) } else { 0 }
  (air.shade(color, @haze) + sap_color * (sap * smoothstep(0.5, 0.1, furrows) * 0.5)).with_alpha(
    air.coverage(max(offset.length() - radius, at.y - @foot.y - 0.8))
  )
}

pub fn Bough.color_at(self, at: Vec2, air: Air) -> Rgba {
  outside = @limb.distance_to(at)

  // Snow lies along the top of a bough, where a step upward leads out of it.
  is_level = abs((@limb.to - @limb.from).normalize_or_zero().x)
  snow = air.coverage(-@limb.distance_to(at - vec2(0, 0.2))) * smoothstep(0.3, 0.7, is_level)
  color = bark.mix(rgb(0.9, 0.9, 0.9), snow * air.season_at(at.x).snow)
  air.shade(color, @haze).with_alpha(air.coverage(outside))
}
