import shading { vec2 }
import ./scene/calendar
import ./scene/land
import ./scene/nymphs
import ./scene/snow { Flake }
import ./scene/soil
import ./scene/swarm { Show }
import ./testing/running { birds_drawn, nymphs_drawn, run_for, run_until }

// How many of the latest swarm would be drawn at this point in its show.
fn cicadas_drawn(world: World, progress: F32) -> Int {
  (burrows, air) = (nymphs.dig_burrows(), world.air(0.1))
  show = Show { progress, stripe_y: -10 }
  world.swarms[0].flyers.count(
    flyer => flyer.sprite(burrows.items()[flyer.burrow], show, air) is not none
  )
}

test "each nymph is drawn once, and the hatchlings arrive through the autumn" {
  var world = World.new(1)
  expect nymphs_drawn(world) == 100_000
  run_for(edit world, 2s, :years)
  expect nymphs_drawn(world) == 40_000
  run_until(edit world, 2072.8, :years)
  expect 40_000 < nymphs_drawn(world) < 90_000
  run_until(edit world, 2073.0, :years)
  expect nymphs_drawn(world) == 100_000
}

test "the cicadas that vanish in the hunt are the ones that the rules say were eaten" {
  var world = World.new(1)
  run_for(edit world, 2s, :years)
  expect cicadas_drawn(world, 0.3) == 60_000
  expect cicadas_drawn(world, 0.7) == 54_000
  expect cicadas_drawn(world, 1) == 0
}

test "the seasons hold still while the centuries go by, and swarms don't pile up" {
  var world = World.new(1)
  run_for(edit world, 500ms, :centuries)
  steady = world.air(0.1).season
  for _ in 0..100 {
    world.step(0.1, :centuries)
    season = world.air(0.1).season
    expect (season.snow - steady.snow).abs() < 0.01
      and (season.zenith.b - steady.zenith.b).abs() < 0.01
    expect world.swarms.size <= 4
  }
}

test "a cold summer is shown over the groves that it chills" {
  var world = World.new(1)
  world.timeline.set_wild(true)
  while world.timeline.weather.chilled.is_empty() or world.timeline.phase < 0.6 {
    world.step(0.1, :years)
  }

  air = world.air(0.1)
  for grove in 0..grove_count {
    (x, is_chilled) = (land.grove_x(grove), world.timeline.weather.chilled.has(grove))
    topsoil = soil.color_at(land.foot(grove) + vec2(0, 1), air)
    expect (topsoil.b > topsoil.r) == is_chilled
    expect (Flake { x, start: 0.5, luck: 0.5 }.sprite(air) is not none) == is_chilled
  }
}

test "a thaw lasts while the brush is held, and then the frost comes back" {
  var world = World.new(1)
  world.timeline.set_brushing(true)
  world.timeline.mark(2)
  run_for(edit world, 5s, :years)
  expect world.groves.map(grove => grove.thaw) == [0, 0, 1, 0, 0, 0, 0, 0, 0, 0]

  world.timeline.set_brushing(false)
  run_for(edit world, 1600ms, :years)
  expect world.groves[2].thaw == 0 and world.timeline.forest.season == :winter
}

test "as many birds are drawn as the flock has, while it swells and shrinks" {
  var world = World.new(1), counts = List<(Int, Int)>()
  for date in [2072.7, 2073.3, 2074.3, 2075.3, 2076.3, 2077.3] {
    run_until(edit world, date, :seasons)
    counts.push((birds_drawn(world), world.appetite()))
  }

  // Each of the two feasts raises twenty chicks, and five extra birds leave each summer.
  expect counts == [(40, 6000), (55, 8250), (50, 7500), (45, 6750), (40, 6000), (55, 8250)]
}

test "the birds that sit stuffed are just enough to hold what was eaten" {
  (year, flock_size) = each((2072, 40), (2141, 55))
  var world = World.new(1)
  run_until(edit world, F64(year - 3), :centuries)
  run_until(edit world, F64(year) + 0.65, :years)
  expect world.birds.count(bird => bird.is_stuffed) == flock_size
  expect world.swarms[0].flyers.count(flyer => flyer.is_eaten) == flock_size * 150
}

test "each cicada of a swarm sets out from a burrow that has just been left" {
  var world = World.new(1), burrows = nymphs.dig_burrows()
  nymphs.move_in(edit burrows, world.timeline.forest)
  before = copy burrows.items().map(burrow => burrow.tenant)
  run_until(edit world, 2072.4, :years)
  nymphs.move_in(edit burrows, world.timeline.forest)
  left = List
    .filled_by(100_000, at => at)
    .filter(at => before[at] != 0 and burrows.items()[at].tenant == 0)
  expect left.size == 60_000
  expect world.swarms[0].flyers.map(flyer => Int(flyer.burrow)).sorted() == left
}

test "the survivors are seen to sing in the groves that get their eggs" {
  var world = World.new(1)
  world.timeline.mark(3)
  run_until(edit world, 2075.5, :years)

  // The beech's 1,000 of Brood XVIII leave 125 survivors, and only the beech has room for eggs.
  survivors = copy world.swarms[0].flyers.filter(flyer => not flyer.is_eaten)
  expect [2, 3, 4].map(grove => survivors.count(flyer => flyer.nest == grove)) == [16, 94, 15]
  run_until(edit world, 2075.8, :years)
  hatched = world.timeline.cohorts.filter(cohort => cohort.count == 0)
  expect hatched.map(cohort => (cohort.grove, cohort.size)) == [(3, 94 * 3)]
}

test "every nymph is drawn beside the root that it counts by" {
  for at, burrow in nymphs.dig_burrows().items() {
    expect burrow.grove == at / 10_000
    expect (burrow.at.x - land.grove_x(burrow.grove)).abs() < land.grove_width * 0.75
  }
}

test "the trunks show the broods of the last century, and none from before it" {
  var world = World.new(1)
  run_until(edit world, 2192.0, :centuries)
  air = world.air(0.1)
  shown = calendar.skins(world.timeline.almanac, 2192).filter(skin => skin.sprite(air) is not none)
  years = Set.of(shown.map(skin => skin.shed.floor().to_int_clamped(0, 9999)))
  expect List.filled_by(200, k => 2000 + k).filter(year => years.has(year))
    == [2102, 2106, 2115, 2123, 2128, 2140, 2141, 2154, 2157, 2167, 2174, 2180, 2191]
}
