import test_tabs { css, wait }
import ./scene/calendar
import ./testing/boxes { middle_x }
import ./testing/browsing { brush, open_calm_forest, outlook_shown, pause_in, tips_shown }
import ./testing/running { outlook_of, run_until, stroke, tips_of }
import ./world { World }

// Lives through this year's summer, and returns its news.
fn news_of(edit world: World, year: Int) -> Text {
  run_until(edit world, F64(year) + 0.4, :centuries)
  world.news
}

test "the ash's thaw dooms two broods within three summers each" with test_tabs {
  set_time_limit(8m)
  tab = open_calm_forest()
  brush(tab, 6, 6)
  expect outlook_shown(tab) == "2 of 4. Brood IX dies out in 2122."
  expect tips_shown(tab)[0]
    == "Brood XVIII: 5,000 in 2075. The birds will eat 4,375. Dies out in 2101."

  tab.click("Almanac")
  row = ".lineage:nth-child(2)"
  expect tab.count(css("{row} .hollow")) == 3
  expect List.filled_by(
    3,
    at => tab.attribute(css("{row} .spot:nth-child({at + 3})"), "aria-label") else "",
  ) == ["Brood IX: 5,000 in 2088", "Brood IX: 1,407 in 2105", "Brood IX: 396 in 2122"]
  (cross, last) =
    (tab.bounding_box(css("{row} .cross")), tab.bounding_boxes(css("{row} .hollow"))[2])
  expect middle_x(cross).is_near(middle_x(last), 0.5)
}

test "a remnant is shaded to its top, comes up, is eaten whole and is recorded" with test_tabs {
  set_time_limit(8m)
  tab = open_calm_forest()
  brush(tab, 6, 6)
  pause_in(tab, 2101)
  wait(1s)
  expect tips_shown(tab)[0] == "Brood XVIII: 396 in 2101. The birds will eat 396. Dies out in 2101."
  expect tab.bounding_boxes(css(".eaten"))[0] == tab.bounding_boxes(css(".bar"))[0]

  pause_in(tab, 2102)
  expect tab.is_visible("2101: Brood XVIII comes up, 396 strong. The birds eat every one.")
  expect tab.is_visible("99,604 underground")
  expect outlook_shown(tab) == "2 of 3. Brood IX dies out in 2122."
  tab.click("Almanac")
  expect tab.texts(css("dialog tbody td"))[..5] == ["2101", "XVIII", "396", "396", "0%"]
  expect tab.count(css(".history [aria-label='Brood XVIII: 396 in 2101']")) == 1
  tab.click("Close")

  pause_in(tab, 2123)
  expect outlook_shown(tab) == "2 of 2."
}

test "a brood loses seven in eight until it's a remnant, which still sheds its skins" {
  var world = World.new(1)
  stroke(edit world, 0, 0)
  expect outlook_of(world) == "2 of 3. Brood IX dies out in 2190."
  expect news_of(edit world, 2173)
    == "2173: Brood IX comes up, 717 strong. The birds eat 628 of them."
  expect news_of(edit world, 2190)
    == "2190: Brood IX comes up, 234 strong. The birds eat every one."
  expect calendar.skins(world.timeline.almanac, 2190).any(skin => skin.shed > 2190)
}

test "two remnants are both eaten, though together they're more than 500" {
  var world = World.new(1)
  stroke(edit world, 9, 9)
  run_until(edit world, 2076.5, :centuries)
  stroke(edit world, 7, 9)
  expect news_of(edit world, 2139)
    == "2139: Brood IX and Brood XXX come up together, 717 strong. The birds eat every one."
  expect world.timeline.almanac
      .filter(entry => entry.brood.summer == 2139)
      .map(entry => entry.size())
    == [417, 300]
  run_until(edit world, 2140.0, :years)
  expect outlook_of(world) == "2 of 3. Brood XIX dies out in 2154."
}

test "a brood that comes up beside a remnant loses only its usual share" with test_tabs {
  set_time_limit(8m)
  tab = open_calm_forest()
  pause_in(tab, 2074)
  brush(tab, 7, 8)
  pause_in(tab, 2078)
  brush(tab, 8, 9)
  pause_in(tab, 2139)
  wait(200ms)
  expect tips_shown(tab)[0]
    == "Brood IX: 420 in 2139. The birds will eat 420. Dies out in 2139. Brood XXX: 726 in 2139. The birds will eat 636. Dies out in 2152."
  pause_in(tab, 2140)
  expect tab.is_visible(
    "2139: Brood IX and Brood XXX come up together, 1,146 strong. The birds eat 1,056 of them."
  )
  pause_in(tab, 2153)
  expect tab.is_visible("2152: Brood XXX comes up, 246 strong. The birds eat every one.")
}

test "thawing the first three groves leaves three broods that last, and never a remnant" {
  var world = World.new(1)
  stroke(edit world, 0, 2)
  expect outlook_of(world) == "3 of 3."
  expect tips_of(world).has("Brood X: 30,000 in 2089. The birds will eat 3,535. Lasts.")
  expect world.outlook.emergences.all(entry => entry.size() >= 500)
}

test "birds that a larger brood fills still finish off a remnant, and eat no more for it" {
  var world = World.new(1)
  stroke(edit world, 3, 3)
  expect news_of(edit world, 2088)
    == "2088: Brood IX and Brood XVIII come up together, 9,282 strong. The birds eat 6,000 of them."
  expect world.timeline.almanac
      .filter(entry => entry.brood.summer == 2088)
      .map(entry => (entry.size(), entry.eaten))
    == [(9000, 5718), (282, 282)]
  expect world.swarms.last()?.appetite == 6000
  expect outlook_of(world) == "2 of 3. Brood IX dies out in 2156."
}
