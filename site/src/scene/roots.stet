// The roots, and the sap that runs down them.
import shading { Rgb, Rgba, Vec2, noise, random, smoothstep, srgb, vec2 }
import ../rules/root { Grove, grove_count }
import ./air { Air, sap_color }
import ./land
import ./skeleton { Habit, Limb }
import ./trees

const wood = srgb(0x9c7a58)

pub data Rootlet { limb: Limb, grove: Grove }

pub fn of_grove(grove: Grove) -> List<Rootlet> {
  depth = 19 + random(grove + 200) * 3
  habit = Habit {
    base: land.foot(grove) - vec2(0, 0.6),
    heading: vec2(0, 1),
    base_radius: trees.trunk_radius * 0.8,
    center: vec2(land.grove_x(grove), depth + 2.5),
    size: vec2(land.grove_width * 0.56, depth),
    shoots: 420,
    step: 1,
  }

  skeleton.grow(habit, grove + 100).map(limb => Rootlet { limb, grove })
}

pub fn all() -> List<Rootlet> {
  List.filled_by(grove_count, grove => of_grove(grove)).flat_map(root => root)
}

// Every root's dark rim is drawn first, and then every pale core, so that the joints don't show.
pub fn Rootlet.rim_at(self, at: Vec2, air: Air) -> Rgba {
  (@color_at(at, air) * 0.42).with_alpha(air.coverage(@limb.distance_to(at)))
}

pub fn Rootlet.core_at(self, at: Vec2, air: Air) -> Rgba {
  inside = -@limb.distance_to(at) + air.pixel * 0.3
  @color_at(at, air).with_alpha(smoothstep(0, @limb.from_radius * 0.6 + air.pixel * 0.5, inside))
}

fn Rootlet.color_at(self, at: Vec2, air: Air) -> Rgb {
  grain = 0.55 + noise(at * vec2(4, 0.8)) * 0.3 + noise(at * vec2(19, 4)) * 0.22

  // A root is as dark as its trunk where the two meet.
  color = wood * (grain * (0.06 + smoothstep(0, 16, at.y) * 0.64))
  reach = @limb.reach + (at - @limb.to).dot((@limb.to - @limb.from).normalize_or_zero())
  color + sap_color * (air.groves[@grove].sap_at(reach) * grain)
}
