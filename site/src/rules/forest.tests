pub const warm: SoilDegrees = [20; grove_count]

// Lives from one winter to the next.
pub fn live_a_year(edit forest: Forest, soil: SoilDegrees = warm) -> Feast {
  forest.begin_spring()
  feast = forest.begin_summer(soil)
  _ = forest.begin_autumn()
  forest.begin_winter()
  feast
}

// Each year in which any cicadas came up, with how many did and how many were eaten.
fn emergences_until(edit forest: Forest, last_year: Int) -> List<(Int, Int, Int)> {
  var found = List<(Int, Int, Int)>()
  for year in forest.year..=last_year {
    feast = live_a_year(edit forest)
    came_up = feast.eaten.size + feast.survivors.size
    if came_up > 0 { found.push((year, came_up, feast.eaten.size)) }
  }

  found
}

test "a forest that's left alone keeps its rhythm and its hundred thousand" {
  var forest = Forest()
  expect forest.population() == 100_000
  expect emergences_until(edit forest, 2037) == [
    (2004, 60_000, 6000), (2011, 40_000, 6000), (2021, 60_000, 6000), (2024, 40_000, 6750),
    (2037, 40_000, 6000),
  ]
  expect forest.population() == 100_000
}

test "a brood that follows a feast meets more birds" {
  var forest = Forest()
  expect emergences_until(edit forest, 2038).last() == (2038, 60_000, 8250)
}

test "a thaw over three groves splits off a brood that lasts" {
  var forest = Forest()
  for grove in 0..3 { expect forest.thaw(grove) }
  early = emergences_until(edit forest, 2060).filter(summer => summer.0 % 17 == 2003 % 17)
  expect early.map(summer => summer.0) == [2003, 2020, 2037, 2054]
  expect early[3].1 >= 30_000
}

test "a thaw over one grove splits off a brood that the birds finish" {
  var forest = Forest()
  expect forest.thaw(1)
  early = emergences_until(edit forest, 2190).filter(summer => summer.0 % 17 == 2003 % 17)
  expect early[0] == (2003, 10_000, 6000)

  // In 2037 it happens to come up with the 40,000 of Brood XIX, which spares it for a generation.
  expect early.map(summer => summer.1) == [10_000, 9000, 46_750, 6750, 1899, 534, 150]
  expect forest.population() == 100_000
}

test "a grove thaws once in a winter, and in no other season" {
  var forest = Forest()
  expect forest.thaw(4) and not forest.thaw(4)
  _ = live_a_year(edit forest)
  expect forest.thaw(4)
  forest.begin_spring()
  expect not forest.thaw(5)
  expect forest.roots.map(root => root.pulses) == [14, 14, 14, 14, 16, 14, 14, 14, 14, 14]
}

test "cold soil keeps one grove down for another year" {
  var forest = Forest(), soil = warm
  soil[0] = 17
  _ = emergences_until(edit forest, 2003)
  expect live_a_year(edit forest, soil).survivors.all(adult => adult.grove != 0)
  expect emergences_until(edit forest, 2005) == [(2005, 10_000, 8250)]
}

// The last summer, up to 2207, of Brood IX, which a thaw in 2000 splits from Brood X.
fn last_summer_of_split(first: Int, groves: Int) -> Int {
  var forest = Forest()
  for grove in first..first + groves { expect forest.thaw(grove) }
  var last = 0
  for year in 2000..=2207 {
    feast = live_a_year(edit forest)
    is_up = (feast.eaten + feast.survivors).any(adult => adult.kind == :seventeen)
    if is_up and year % 17 == 2003 % 17 { last = year }
  }

  last
}

test "one grove's worth seldom lasts, and three usually do" {
  set_time_limit(2m)

  // Brood X has no cicadas in the last two groves, and few in the two before them.
  expect List.filled_by(8, first => last_summer_of_split(first, 1))
    == [2190, 2105, 2105, 2088, 2071, 2037, 2037, 2037]
  expect List.filled_by(6, first => last_summer_of_split(first, 3)) == List.filled(6, 2207)
}

// A forest whose only cicadas are these, in the first few groves, and all due this summer.
fn forest_of(sizes: [Int], flock: Flock = Flock()) -> Forest {
  roots = List.filled_by(grove_count, grove => {
    var root = Root.new(grove, burrows_per_root)
    _ = root.settle(List.filled(sizes.get(grove) else 0, Kind.thirteen))
    for _ in first_spring..2000 { root.pulse() }
    root
  })

  Forest { roots, flock, year: 2000 }
}

test "a remnant lays nothing, and a brood that's one larger does, over all the groves together" {
  (sizes, eaten, young) =
    each(([499, 0], 499, 0), ([250, 249], 499, 0), ([500, 0], 438, 186), ([250, 250], 438, 186))
  var forest = forest_of(sizes)
  expect live_a_year(edit forest).eaten.size == eaten and forest.population() == young
}

test "those that cold soil keeps down don't save a remnant, and aren't harmed" {
  var forest = forest_of([300, 700]), soil = warm
  soil[1] = 17
  feast = live_a_year(edit forest, soil)
  expect (feast.eaten.size, feast.survivors.size) == (300, 0)
  expect forest.population() == 700 == forest.roots[1].population()
  expect emergences_until(edit forest, 2001) == [(2001, 700, 613)]
}

// Seven in eight of 320 would be too few to raise a chick.
test "a remnant feeds the flock's chicks" {
  var flock = Flock()
  flock.breed(6000)
  var forest = forest_of([320], flock: flock)
  _ = live_a_year(edit forest)
  expect (flock.birds, forest.flock.birds) == (55, 51)
}
