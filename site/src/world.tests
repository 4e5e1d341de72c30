import shading { vec2 }
import ./scene/land
import ./scene/nymphs
import ./scene/snow { Flake }
import ./scene/soil
import ./scene/swarm { Show }

fn run_for(edit world: World, tenths: Int, pace: Pace) {
  for _ in 0..tenths { world.step(0.1, pace) }
}

// How many of the latest swarm would be drawn at this point in its show.
fn cicadas_drawn(world: World, progress: F32) -> Int {
  (burrows, air) = (nymphs.dig_burrows(), world.air(0.1))
  show = Show { progress, stripe_y: -10 }
  world.swarms[0].flyers.count(
    flyer => flyer.sprite(burrows.items()[flyer.burrow], show, air) is not none
  )
}

fn nymphs_drawn(world: World) -> Int {
  var burrows = nymphs.dig_burrows()
  nymphs.move_in(edit burrows, world.timeline.forest)
  air = world.air(0.1)
  burrows.items().count(burrow => burrow.sprite(air) is not none)
}

test "each nymph is drawn once, and the hatchlings arrive through the autumn" {
  var world = World.new(1)
  expect nymphs_drawn(world) == 100_000
  run_for(edit world, 20, :years)
  expect nymphs_drawn(world) == 40_000
  while world.timeline.phase < 0.8 { world.step(0.02, :years) }
  expect 40_000 < nymphs_drawn(world) < 90_000
  while world.timeline.forest.year == 2072 { world.step(0.02, :years) }
  expect nymphs_drawn(world) == 100_000
}

test "the cicadas that vanish in the hunt are the ones that the rules say were eaten" {
  var world = World.new(1)
  run_for(edit world, 20, :years)
  expect cicadas_drawn(world, 0.3) == 60_000
  expect cicadas_drawn(world, 0.7) == 54_000
  expect cicadas_drawn(world, 1) == 0
}

test "the seasons hold still while the centuries go by, and swarms don't pile up" {
  var world = World.new(1)
  run_for(edit world, 5, :centuries)
  steady = world.air(0.1).season
  for _ in 0..100 {
    world.step(0.1, :centuries)
    season = world.air(0.1).season
    expect (season.snow - steady.snow).abs() < 0.01
      and (season.zenith.b - steady.zenith.b).abs() < 0.01
    expect world.swarms.size <= 4
  }
}

test "a cold summer is shown over the groves that it chills" {
  var world = World.new(1)
  world.timeline.is_wild = true
  while world.timeline.weather.chilled.is_empty() or world.timeline.phase < 0.6 {
    world.step(0.1, :years)
  }

  air = world.air(0.1)
  for grove in 0..grove_count {
    (x, is_chilled) = (land.grove_x(grove), world.timeline.weather.chilled.has(grove))
    topsoil = soil.color_at(land.foot(grove) + vec2(0, 1), air)
    expect (topsoil.b > topsoil.r) == is_chilled
    expect (Flake { x, start: 0.5, luck: 0.5 }.sprite(air) is not none) == is_chilled
  }
}

test "a thaw lasts while the brush is held, and then the frost comes back" {
  var world = World.new(1)
  world.timeline.is_brushing = true
  world.timeline.mark(2)
  run_for(edit world, 50, :years)
  expect world.groves.map(grove => grove.thaw) == [0, 0, 1, 0, 0, 0, 0, 0, 0, 0]

  world.timeline.is_brushing = false
  run_for(edit world, 16, :years)
  expect world.groves[2].thaw == 0 and world.timeline.forest.season == :winter
}
