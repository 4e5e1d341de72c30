import shading { vec2 }
import ./rules/almanac { Upset }
import ./scene/calendar
import ./scene/land
import ./scene/nymphs
import ./scene/snow { Flake }
import ./scene/soil
import ./scene/swarm { Show }
import ./testing/running { outlook_of, run_for, run_until, stroke, tips_of }

// How many of the latest swarm would be drawn at this point in its show.
fn cicadas_drawn(world: World, progress: F32) -> Int {
  (burrows, air) = (nymphs.dig_burrows(), world.air(0.1))
  show = Show { progress, stripe_y: -10 }
  world.swarms[0].flyers.count(
    flyer => flyer.sprite(burrows.items()[flyer.burrow], show, air) is not none
  )
}

fn nymphs_drawn(world: World) -> Int {
  var burrows = nymphs.dig_burrows()
  nymphs.move_in(edit burrows, world.timeline.forest)
  air = world.air(0.1)
  burrows.items().count(burrow => burrow.sprite(air) is not none)
}

test "each nymph is drawn once, and the hatchlings arrive through the autumn" {
  var world = World.new(1)
  expect nymphs_drawn(world) == 100_000
  run_for(edit world, 2s, :years)
  expect nymphs_drawn(world) == 40_000
  run_until(edit world, 2072.8, :years)
  expect 40_000 < nymphs_drawn(world) < 90_000
  run_until(edit world, 2073.0, :years)
  expect nymphs_drawn(world) == 100_000
}

test "the cicadas that vanish in the hunt are the ones that the rules say were eaten" {
  var world = World.new(1)
  run_for(edit world, 2s, :years)
  expect cicadas_drawn(world, 0.3) == 60_000
  expect cicadas_drawn(world, 0.7) == 54_000
  expect cicadas_drawn(world, 1) == 0
}

test "the seasons hold still while the centuries go by, and swarms don't pile up" {
  var world = World.new(1)
  run_for(edit world, 500ms, :centuries)
  steady = world.air(0.1).season
  for _ in 0..100 {
    world.step(0.1, :centuries)
    season = world.air(0.1).season
    expect (season.snow - steady.snow).abs() < 0.01
      and (season.zenith.b - steady.zenith.b).abs() < 0.01
    expect world.swarms.size <= 4
  }
}

test "a cold summer is shown over the groves that it chills" {
  var world = World.new(1)
  world.timeline.set_wild(true)
  while world.timeline.weather.chilled.is_empty() or world.timeline.phase < 0.6 {
    world.step(0.1, :years)
  }

  air = world.air(0.1)
  for grove in 0..grove_count {
    (x, is_chilled) = (land.grove_x(grove), world.timeline.weather.chilled.has(grove))
    topsoil = soil.color_at(land.foot(grove) + vec2(0, 1), air)
    expect (topsoil.b > topsoil.r) == is_chilled
    expect (Flake { x, start: 0.5, luck: 0.5 }.sprite(air) is not none) == is_chilled
  }
}

test "a thaw lasts while the brush is held, and then the frost comes back" {
  var world = World.new(1)
  world.timeline.is_brushing = true
  world.timeline.mark(2)
  run_for(edit world, 5s, :years)
  expect world.groves.map(grove => grove.thaw) == [0, 0, 1, 0, 0, 0, 0, 0, 0, 0]

  world.timeline.is_brushing = false
  run_for(edit world, 1600ms, :years)
  expect world.groves[2].thaw == 0 and world.timeline.forest.season == :winter
}

fn birds_drawn(world: World) -> Int { world.birds.count(bird => bird.sprite() is not none) }

test "as many birds are drawn as the flock has, while it swells and shrinks" {
  var world = World.new(1), counts = List<(Int, Int)>()
  for date in [2072.7, 2073.3, 2074.3, 2075.3, 2076.3, 2077.3] {
    run_until(edit world, date, :seasons)
    counts.push((birds_drawn(world), world.appetite()))
  }

  // Each of the two feasts raises twenty chicks, and five extra birds leave each summer.
  expect counts == [(40, 6000), (55, 8250), (50, 7500), (45, 6750), (40, 6000), (55, 8250)]
}

test "the birds that sit stuffed are just enough to hold what was eaten" {
  (year, flock_size) = each((2072, 40), (2141, 55))
  var world = World.new(1)
  run_until(edit world, F64(year - 3), :centuries)
  run_until(edit world, F64(year) + 0.65, :years)
  expect world.birds.count(bird => bird.is_stuffed) == flock_size
  expect world.swarms[0].flyers.count(flyer => flyer.is_eaten) == flock_size * 150
}

test "each cicada of a swarm sets out from a burrow that has just been left" {
  var world = World.new(1), burrows = nymphs.dig_burrows()
  nymphs.move_in(edit burrows, world.timeline.forest)
  before = copy burrows.items().map(burrow => burrow.tenant)
  run_until(edit world, 2072.4, :years)
  nymphs.move_in(edit burrows, world.timeline.forest)
  left = List
    .filled_by(100_000, at => at)
    .filter(at => before[at] != 0 and burrows.items()[at].tenant == 0)
  expect left.size == 60_000
  expect world.swarms[0].flyers.map(flyer => Int(flyer.burrow)).sorted() == left
}

test "the survivors are seen to sing in the groves that get their eggs" {
  var world = World.new(1)
  world.timeline.mark(3)
  run_until(edit world, 2075.5, :years)

  // The beech's 1,000 of Brood XVIII leave 125 survivors, and only the beech has room for eggs.
  survivors = copy world.swarms[0].flyers.filter(flyer => not flyer.is_eaten)
  expect [2, 3, 4].map(grove => survivors.count(flyer => flyer.nest == grove)) == [16, 94, 15]
  run_until(edit world, 2075.8, :years)
  hatched = world.timeline.cohorts.filter(cohort => cohort.count == 0)
  expect hatched.map(cohort => (cohort.grove, cohort.size)) == [(3, 94 * 3)]
}

test "every nymph is drawn beside the root that it counts by" {
  for at, burrow in nymphs.dig_burrows().items() {
    expect burrow.grove == at / 10_000
    expect (burrow.at.x - land.grove_x(burrow.grove)).abs() < land.grove_width * 0.75
  }
}

test "the trunks show the broods of the last century, and none from before it" {
  var world = World.new(1)
  run_until(edit world, 2192.0, :centuries)
  air = world.air(0.1)
  shown = calendar.skins(world.timeline.almanac, 2192).filter(skin => skin.sprite(air) is not none)
  years = Set.of(shown.map(skin => skin.shed.floor().to_int_clamped(0, 9999)))
  expect List.filled_by(200, k => 2000 + k).filter(year => years.has(year))
    == [2102, 2106, 2115, 2123, 2128, 2140, 2141, 2154, 2157, 2167, 2174, 2180, 2191]
}

test "whenever a thaw is taken back, nothing lingers on the screen" {
  (date, pace) = each(
    (2073.05, Pace.seasons),
    (2076.21, :years),
    (2076.65, :years),
    (2090.0, :centuries),
    (2102.5, :years),
  )
  var world = World.new(1)
  world.timeline.set_wild(true)
  stroke(edit world, 3, 3)
  run_until(edit world, date - 3.0, :centuries)
  run_until(edit world, date, pace)
  world.take_back()
  for _ in 0..20 {
    air = world.air(0.1)
    expect world.swarms.is_empty() and (world.appetite(), birds_drawn(world)) == (8250, 55)
    expect air.season == Season.at(0) and air.season.blossom == 0
    for grove in air.groves {
      expect grove.thaw == 0 and grove.chill == 0
      expect List.filled_by(90, k => grove.sap_at(F32(k) - 28)).all(sap => sap < 0.001)
    }

    world.step(0.1, :paused)
  }

  expect world.news == "2073: Your thaw is taken back." and nymphs_drawn(world) == 100_000
}

test "the birds that sat stuffed at a new year are back in the grass, and no others" {
  (year, stuffed) = each((2073, 40), (2075, 0))
  var world = World.new(1)
  run_until(edit world, F64(year), :years)
  stroke(edit world, 3, 3)
  run_until(edit world, 2076.7, :years)
  world.take_back()
  sitting = world.birds.filter(bird => bird.is_stuffed)
  expect sitting.size == stuffed and sitting.all(bird => bird.at.y > -4)
}

test "a thaw can be taken back even if one frame went through its whole year" {
  var world = World.new(1)
  run_until(edit world, 2072.97, :years)
  world.timeline.mark(3)
  world.step(0.15, :centuries)
  expect world.timeline.forest.year == 2074
  world.take_back()
  expect world.timeline.now() == 2073.0 and outlook_of(world) == "2 of 2."
}

test "another stroke can be tried in the same winter" {
  var world = World.new(1)
  stroke(edit world, 6, 6)
  expect outlook_of(world) == "2 of 4. Brood IX dies out in 2122."
  world.take_back()
  stroke(edit world, 2, 6)
  expect world.timeline.forest.year == 2073
    and outlook_of(world) == "3 of 4. Brood XVIII dies out in 2309."
  world.take_back()
  expect tips_of(world) == [
    "Brood XIX: 40,000 in 2076. The birds will eat 6,000. Lasts.",
    "Brood X: 60,000 in 2089. The birds will eat 3,600. Lasts.",
  ]
}

test "a freak thaw that gave way to a stroke comes once that's taken back, if the switch is on" {
  (was_off, is_on) = (each(false, true), each(false, true))
  var world = World.new(1)
  world.timeline.set_wild(true)
  run_until(edit world, 2109.0, :centuries)
  run_until(edit world, 2110.8, :years)
  world.timeline.set_wild(not was_off)
  stroke(edit world, 0, 0)
  run_until(edit world, 2120.0, :centuries)
  world.timeline.set_wild(is_on)
  world.take_back()
  expect world.news == "2111: Your thaw is taken back." and world.timeline.is_wild == is_on

  run_until(edit world, 2111.1, :years)
  upsets = world.timeline.upsets.filter(upset => upset.year == 2111)
  if is_on {
    expect world.news
      == "2111: A freak thaw wakes 3 groves, and 30,000 cicadas count a year that never was."
    expect upsets == [Upset { year: 2111, cause: :freak_thaw }]
  } else {
    expect upsets.is_empty() and not world.timeline.forest.has_thawed.has(true)
  }
}

// With three groves thawed in 2073, just after a freak thaw has woken Walnut, Sweetgum and Linden.
fn after_freak_thaw_of_2111() -> World {
  var world = World.new(1)
  world.timeline.set_wild(true)
  stroke(edit world, 0, 2)
  run_until(edit world, 2110.0, :centuries)
  run_until(edit world, 2111.05, :years)
  expect world.timeline.forest.has_thawed == List.filled_by(10, grove => grove >= 7)
  world
}

// The date that each press of "Take back" leads to, until there's nothing left to take back.
fn take_all_back(edit world: World) -> List<F64> {
  var dates = List<F64>()
  while world.timeline.can_take_back() {
    world.take_back()
    dates.push(world.timeline.now())
  }

  dates
}

test "a stroke on trees that are already awake changes nothing, but its winter is gone back to" {
  var world = after_freak_thaw_of_2111()
  before = copy world.timeline
  stroke(edit world, 8, 8)
  news_of_stroke = copy world.news
  expect world.timeline.forest.roots == before.forest.roots
  expect world.timeline.upsets.filter(upset => upset.year == 2111)
    == [Upset { year: 2111, cause: :freak_thaw }]

  run_until(edit world, each(2111.0, 2130.0), :centuries)
  expect take_all_back(edit world) == [2111.0, 2073.0]
  expect news_of_stroke == "2111: Those trees are already awake."
}

test "a winter that had only a freak thaw isn't gone back to" {
  var world = after_freak_thaw_of_2111()
  expect take_all_back(edit world) == [2073.0]
}

test "a winter counts once, and the news keeps to its thaw, if only some of its strokes thaw" {
  var world = after_freak_thaw_of_2111()
  stroke(edit world, 8, 8)
  for grove in [0, 8] {
    stroke(edit world, grove, grove)
    expect world.news
      == "2111: Your thaw wakes 1 grove, and 10,000 cicadas count a year that never was."
  }

  expect take_all_back(edit world) == [2111.0, 2073.0]
}
