import ./forest { Forest, live_a_year }

test "only the chilled groves are too cold to come up in" {
  soil = Weather { chilled: [2, 3] }.soil()
  expect soil.count(degrees => degrees < root.warm_degrees) == 2 and soil[2] == soil[3] < soil[4]
}

test "a false spring comes a few times in a century, and can reach any grove" {
  years = List.filled_by(3000, year => wild(1, year))
  expect 50 < years.count(year => not year.thawed.is_empty()) < 100
  expect Set.of(years.flat_map(year => year.thawed)).size == grove_count
}

test "a thousand years of wild weather don't empty the forest" {
  seed = each(1, 2, 3)
  var forest = Forest()
  for _ in 0..1000 {
    weather = wild(seed, forest.year)
    for grove in weather.thawed { _ = forest.thaw(grove) }
    _ = live_a_year(edit forest, weather.soil())
  }

  expect forest.population() >= 50_000
}
