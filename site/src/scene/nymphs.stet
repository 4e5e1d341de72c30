// The hundred thousand. Each nymph that the rules keep is drawn in its own burrow, in the color of
// its brood, and grows as it counts.
import gpu
import math { tau }
import shading { Quad, Vec2, direction, mix, fract, random, sin }
import ../rules/broods { Brood }
import ../rules/forest { Forest, burrows_per_root }
import ../rules/root { Grove, Nymph, grove_count }
import ../timeline { autumn_begins }
import ./air { Air, sap_color }
import ./cicada { Figure }
import ./colors
import ./roots

// `reach` is how far the sap travels to get here, and `tenant` is a packed Tenant, or 0.
pub data Burrow { at: Vec2, heading: Vec2, reach: F32, grove: Grove, tenant: u32 = 0 }

// What a shader needs to know of a nymph. `former_brood` is the one that it was in a pulse ago.
data Tenant { brood: Int, former_brood: Int, percent_grown: Int }

pub const full_size: F32 = 0.17

// The burrows are in the same order as the rules keep them, one grove after another.
pub fn dig_burrows() -> gpu.Buffer<Burrow> {
  var burrows = List<Burrow>()
  for grove in 0..grove_count {
    rootlets = roots.of_grove(grove)
      .filter(rootlet => rootlet.limb.reach > 4.5 and rootlet.limb.to_radius < 0.35)
    for at in 0..burrows_per_root {
      burrows.push(burrow_beside(rootlets[at * rootlets.size / burrows_per_root], burrows.size))
    }
  }

  gpu.Buffer.of(burrows)
}

// A nymph lies with its head toward the root.
fn burrow_beside(rootlet: roots.Rootlet, seed: Int) -> Burrow {
  limb = rootlet.limb
  outward = direction(random(seed * 3) * tau)
  distance = limb.to_radius + 0.1 + random(seed * 3 + 1) * 1.15
  at = limb.from.mix(limb.to, random(seed * 3 + 2)) + outward * distance
  Burrow { at, heading: outward * -1, reach: limb.reach + distance, grove: rootlet.grove }
}

// Copies the forest's nymphs to the GPU.
pub fn move_in(edit burrows: gpu.Buffer<Burrow>, forest: Forest) {
  var packed = List<u32>()
  for root in forest.roots {
    for burrow in root.burrows {
      packed.push(if burrow is some(nymph) { Tenant.of(nymph, forest).pack() } else { 0 })
    }
  }

  tenants = gpu.Buffer.of(packed)
  burrows.each((at, edit burrow) => { burrow.tenant = tenants.items()[at] })
}

fn Tenant.of(nymph: Nymph, forest: Forest) -> Tenant {
  (kind, pulses_left) = (nymph.kind, nymph.kind.pulses - nymph.count)
  Tenant {
    brood: Brood {
      kind,
      summer: broods.summer_due(forest.year, forest.season, pulses_left),
    }.number(),
    former_brood: Brood {
      kind,
      summer: broods.summer_due(forest.year, forest.season, pulses_left + 1),
    }.number(),
    percent_grown: min(nymph.count * 100 / kind.pulses, 100),
  }
}

fn Tenant.pack(self) -> u32 { u32(@brood + @former_brood * 256 + @percent_grown * 65_536) }

fn Tenant.unpack(packed: u32) -> Tenant {
  Tenant { brood: packed & 255, former_brood: (packed >> 8) & 255, percent_grown: packed >> 16 }
}

// A nymph flinches and flashes as the sap goes by. That's when a false spring changes its color.
pub fn Burrow.sprite(self, air: Air) -> (Quad, Figure)? {
  if @tenant == 0 { return none }
  (tenant, grove) = (Tenant.unpack(@tenant), air.groves[@grove])
  if tenant.percent_grown == 0 and @is_yet_to_be_reached(air) { return none }
  is_yet_to_hear = grove.thaw_reach < @reach
  color = colors.of_brood(if is_yet_to_hear { tenant.former_brood } else { tenant.brood })
  sap = grove.sap_at(@reach)
  wriggle = sin(air.time * 2 + @reach * 90) * 0.1 + sap * sin(@reach * 50) * 0.5
  figure = Figure {
    at: @at,
    heading: @heading.rotate(direction(wriggle)),
    size: full_size * mix(0.7, 1, F32(tenant.percent_grown) / 100),
    color: color * @brightness() + sap_color * (sap * 0.3),
  }

  (figure.quad(air.pixel), figure)
}

// Hatchlings dig down through the autumn, so the deep burrows are the last to fill.
fn Burrow.is_yet_to_be_reached(self, air: Air) -> Bool {
  0.5 < fract(air.now) < F32(autumn_begins) + @reach * 0.003
}

// Some nymphs lie farther back in the soil than others.
pub fn Burrow.brightness(self) -> F32 { 0.2 + fract(@reach * 70).powi(3) * 1.1 }
