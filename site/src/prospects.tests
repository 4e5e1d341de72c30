import ./rules/almanac { Upset }
import ./testing/running { outlook_of, run_until, stroke, tips_of }
import ./timeline { Pace }
import ./world { World }

test "the line follows the years, as a brood's end comes into view" {
  var world = World.new(1)
  stroke(edit world, 5, 7)
  run_until(edit world, 2092.0, :centuries)
  while world.timeline.forest.year < 2094 {
    expect outlook_of(world) == "4 of 4."
    world.step(0.05, :years)
  }

  expect outlook_of(world) == "3 of 4. Brood IX dies out in 2394."
}

// Seed 1 has a cold summer in 2102, over the beech, the elm and the cherry.
test "a cold summer only enters the outlook once it has begun, even if its frost shows" {
  var world = World.new(1)
  world.timeline.set_wild(true)
  run_until(edit world, 2101.0, :centuries)
  run_until(edit world, 2102.3, :years)
  expect world.air(0.1).groves[4].chill > 0 and outlook_of(world) == "2 of 2."
  expect tips_of(world) == [
    "Brood XIX: 40,004 in 2102. The birds will eat 6,000. Lasts.",
    "Brood X: 59,996 in 2106. The birds will eat 6,000. Lasts.",
  ]

  run_until(edit world, 2102.4, :years)
  expect world.timeline.upsets.last() == Upset { year: 2102, cause: :cold_summer }
  expect not world.timeline.can_take_back()
  expect outlook_of(world) == "2 of 3. Brood XX dies out in 2142."
  expect tips_of(world).has("Brood X: 59,996 in 2106. The birds will eat 8,100. Lasts.")
}

test "on every frame the outlook is up to date, and the forest is as if nobody had looked ahead" {
  set_time_limit(8m)
  var world = World.new(1), blind = copy world.timeline
  world.timeline.set_wild(true)
  blind.set_wild(true)
  for frame in 0..2400 {
    if frame % 500 < 2 {
      world.timeline.mark(frame % 7)
      blind.mark(frame % 7)
    }

    pace = if frame % 200 < 150 { Pace.centuries } else { :years }
    world.step(0.013, pace)
    _ = blind.advance(0.013, pace)
    expect world.outlook == Outlook.of(blind.forest)
    expect tips_of(world).size == broods.forecast(blind.cohorts).size
  }

  expect world.timeline.forest.year > 2300 and world.timeline.almanac == blind.almanac
  expect world.timeline.cohorts == blind.cohorts
}

test "until wild weather comes, the outlook is the same as in a forest that has none" {
  set_time_limit(8m)
  var wild = World.new(each(1..=16)), calm = World.new(0)
  wild.timeline.set_wild(true)
  while wild.timeline.forest.year < 2140 {
    expect wild.outlook == calm.outlook
    wild.step(0.013, :centuries)
    calm.step(0.013, :centuries)
    if wild.timeline.cohorts != calm.timeline.cohorts { return }
  }
}
