// The pulses that the viewer sees are the ones that the cicadas count. These tests run the shaders'
// own functions on the CPU, and watch one place in each grove.
import shading { vec2 }
import ./rules/root { Grove, grove_count }
import ./scene/air { Air }
import ./scene/nymphs { Burrow }
import ./scene/roots { Rootlet }
import ./scene/trees
import ./testing/running { run_until }
import ./timeline { Pace }
import ./world { World }

// A place on a grove's trunk, one on its root, and a nymph that feeds on that root.
data Lookout { grove: Grove, rootlet: Rootlet, burrow: Burrow }

// The nymphs are those of the opening forest, which are grown enough to show in every season.
fn lookouts() -> List<Lookout> {
  var burrows = nymphs.dig_burrows()
  nymphs.move_in(edit burrows, World.new(1).timeline.forest)
  List.filled_by(grove_count, grove => Lookout {
    grove,
    rootlet: roots.of_grove(grove).first_where(rootlet => rootlet.limb.reach > 15)
      else panic("a root is too short"),
    burrow: burrows.items()[grove * 10_000 + 5000],
  })
}

// How red the trunk, the root and the nymph are. Sap is much redder than any of them.
fn Lookout.glow(self, air: Air) -> [F32; 3] {
  (trunk, limb) = (trees.great_trunk(@grove), @rootlet.limb)
  across_trunk =
    List.filled_by(9, k => trunk.color_at(trunk.center_at(-10) + vec2(F32(k - 4) * 0.4, 0), air).r)
  (_, nymph) = @burrow.sprite(air) else panic("the burrow is empty")
  [across_trunk.sum(), @rootlet.core_at(limb.to, air).r, nymph.color.r]
}

// How much brighter each of the three is than it would be if all the sap had drained away.
fn Lookout.sap(self, air: Air) -> List<F32> {
  var drained = air
  for edit grove in drained.groves {
    grove.spring_reach += 1000

    // A thaw's pulse stays on the same side of the nymph, since that decides its brood's color.
    grove.thaw_reach += if grove.thaw_reach < @burrow.reach { -1000 } else { 1000 }
  }

  (now, dark) = (@glow(air), @glow(drained))
  List.filled_by(3, part => now[part] - dark[part])
}

// Runs until this date, and returns how many times each grove's three places were seen to flare up.
fn watch_until(edit world: World, date: F64, pace: Pace) -> List<List<Int>> {
  places = lookouts()
  var before = places.map(place => place.sap(world.air(0.1)))
  var was_flaring = List.filled(grove_count, List.filled(3, false))
  var seen = List.filled(grove_count, List.filled(3, 0))
  while world.timeline.now() < date {
    world.step(0.02, pace)
    now = places.map(place => place.sap(world.air(0.1)))
    for grove in 0..grove_count {
      for part in 0..3 {
        is_flaring = now[grove][part] > before[grove][part] + 0.05
        if is_flaring and not was_flaring[grove][part] { seen[grove][part] += 1 }
        was_flaring[grove][part] = is_flaring
      }
    }

    before = now
  }

  seen
}

// Brood X has come up and hatched by now, and nobody else is due until 2075.
fn world_in_autumn() -> World {
  var world = World.new(1)
  run_until(edit world, 2072.99, :years)
  world
}

test "each spring is seen once in every trunk, root and nymph" {
  pace = each(Pace.seasons, Pace.years)
  var world = world_in_autumn()
  expect watch_until(edit world, 2075.15, pace) == List.filled(10, List.filled(3, 2))
}

test "a thaw's pulse is seen in its own grove, and in no other" {
  thawed = each(0..10)
  var world = world_in_autumn()
  world.timeline.mark(thawed)
  expect watch_until(edit world, 2073.19, :years)
    == List.filled_by(10, grove => List.filled(3, if grove == thawed { 1 } else { 0 }))
}

test "a thaw at the end of winter doesn't hide the spring that follows it" {
  pace = each(Pace.seasons, Pace.years)
  var world = world_in_autumn()
  run_until(edit world, 2073.18, pace)
  world.timeline.mark(3)
  expect watch_until(edit world, 2074.19, pace)
    == List.filled_by(10, grove => List.filled(3, if grove == 3 { 2 } else { 1 }))
}

test "a nymph takes its new brood's color when the thaw's pulse reaches it, and keeps it" {
  var world = world_in_autumn(), burrows = nymphs.dig_burrows()
  world.timeline.mark(9)
  while not world.timeline.forest.has_thawed[9] { world.step(0.02, :years) }
  nymphs.move_in(edit burrows, world.timeline.forest)

  // Brood XIX is mint, and Brood XVIII is lilac.
  var is_lilac = List<Bool>()
  for _ in 0..3 {
    (_, nymph) = burrows.items()[95_000].sprite(world.air(0.1)) else panic("the burrow is empty")
    is_lilac.push(nymph.color.b > nymph.color.g)
    for _ in 0..100 { world.step(0.02, :years) }
  }

  expect is_lilac == [false, true, true]
}
