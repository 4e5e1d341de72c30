import ./testing/running { run_until, stroke }
import ./world { World }

fn chronicle_of(world: World) -> Chronicle {
  timeline = world.timeline
  Chronicle.of(timeline.forest.year, timeline.almanac, timeline.upsets, world.outlook)
}

fn years(row: Row, is_past: Bool) -> List<Int> {
  row.dots.filter(dot => dot.is_past == is_past).map(dot => dot.year)
}

test "a doomed brood's dots turn solid as it dwindles, and its cross goes once it's gone" {
  var world = World.new(1)
  stroke(edit world, 3, 3)
  before = chronicle_of(world)
  expect (before.first_year, before.now, before.last_year) == (2004, 2073, 2373)
  expect before.rows.map(row => (row.brood.numeral(), row.dies_out))
    == [("IX", some(2156)), ("X", none), ("XVIII", some(2088)), ("XIX", none)]
  expect years(before.rows[1], true) == [2004, 2021, 2038, 2055, 2072]
  expect years(before.rows[0], false) == [2088, 2105, 2122, 2139, 2156]
  expect before.rows[0].dots.map(dot => dot.size) == [9000, 7386, 2079, 585, 165]

  run_until(edit world, 2157.0, :centuries)
  after = chronicle_of(world)
  expect after.rows[0].dots == before.rows[0].dots.map(dot => Dot { ..dot, is_past: true })
  expect after.rows.map(row => row.dies_out) == [none, none, none, none]
}

test "this summer's dot is hollow until the summer begins, and is never there twice" {
  var world = World.new(1)
  while world.timeline.forest.year == 2072 {
    expect chronicle_of(world).rows[0].dots.filter(dot => dot.year == 2072)
      == [Dot { year: 2072, size: 60_000, is_past: world.timeline.forest.season != :spring }]
    world.step(0.1, :years)
  }
}

test "through centuries of wild weather, the rows are in order and everything is within the years" {
  var world = World.new(1)
  world.timeline.set_wild(true)
  while world.timeline.forest.year < 2900 {
    world.step(0.1, :centuries)
    chronicle = chronicle_of(world)
    numbers = chronicle.rows.map(row => row.brood.number())
    expect numbers == Set.of(numbers).keys().sorted()
    expect world.outlook.fates.all(fate => numbers.has(fate.brood.number()))

    dots = chronicle.rows.flat_map(row => row.dots)
    expect dots.size == world.timeline.almanac.size + world.outlook.emergences.size
    for year in dots.map(dot => dot.year) + chronicle.upsets.map(upset => upset.year) {
      expect chronicle.first_year <= year <= chronicle.last_year
    }
  }
}
