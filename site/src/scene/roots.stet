// The roots, and the sap that runs down them.
import shading { Rgba, Vec2, noise, random, smoothstep, srgb, vec2 }
import ../rules/root { Grove, grove_count }
import ./air { Air, sap_color }
import ./land
import ./skeleton { Habit, Limb }
import ./trees

const wood = srgb(0x9c7a58)

pub data Rootlet { limb: Limb, grove: Grove }

pub fn of_grove(grove: Grove) -> List<Rootlet> {
  depth = 19 + random(grove + 200) * 3
  habit = Habit {
    base: land.foot(grove) - vec2(0, 0.6),
    heading: vec2(0, 1),
    base_radius: trees.trunk_radius * 0.8,
    center: vec2(land.grove_x(grove), depth + 2.5),
    size: vec2(land.grove_width * 0.56, depth),
    shoots: 420,
    step: 1,
  }

  skeleton.grow(habit, grove + 100).map(limb => Rootlet { limb, grove })
}

pub fn all() -> List<Rootlet> {
  List.filled_by(grove_count, grove => of_grove(grove)).flat_map(root => root)
}

pub fn Rootlet.color_at(self, at: Vec2, air: Air) -> Rgba {
  outside = @limb.distance_to(at)
  off_center =
    (at - @limb.from).cross((@limb.to - @limb.from).normalize_or_zero()) / @limb.from_radius
  roundness = 1 - min(off_center * off_center, 1) * 0.55
  grain = 0.7 + noise(at * vec2(5, 1.2)) * 0.4

  // A root is as dark as its trunk where the two meet.
  color = wood * (roundness * grain * (0.06 + smoothstep(0, 16, @limb.reach) * 0.64))
  sap = air.groves[@grove].sap_at(@limb.reach - (at - @limb.to).length())
  (color + sap_color * (sap * roundness)).with_alpha(air.coverage(outside))
}
