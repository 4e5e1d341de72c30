// "Take back": what the timeline restores, then what the world shows, and then the page.
import test_tabs { BrowserTab, becomes_true, css, wait }
import ./rules/almanac { Upset }
import ./rules/root { Grove }
import ./scene/air { Season }
import ./testing/browsing {
  brush, open_calm_forest, open_forest, outlook_shown, pause_in, point_at, speed_shown, start_over,
  thaw_next_winter, tips_shown, year_shown,
}
import ./testing/looking {
  brightness, colors_around, is_blue, is_mint, is_orange, look_after, stripe,
}
import ./testing/running {
  birds_drawn, events_in, nymphs_drawn, outlook_of, run_until, run_until_freak_thaw_is_due, stroke,
  tips_of,
}
import ./timeline { Pace, Timeline, midwinter }
import ./world { World }

// Seed 1 has a freak thaw in 2111, which either gives way to the stroke or comes before it.
test "after a take back, the forest goes on as if that winter's strokes had never been made" {
  set_time_limit(8m)
  (phase, until) = (each(0.0, 0.1), each(2111, 2120, 2800))
  var timeline = Timeline.new(1)
  timeline.set_wild(true)
  stroke(edit timeline, 3, 3)
  run_until(edit timeline, 2111.0, :centuries)
  var unbrushed = copy timeline

  _ = timeline.advance(phase / 0.4, :years)
  expect timeline.forest.has_thawed.has(true) == (phase > midwinter)
  stroke(edit timeline, 0, 0)
  stroke(edit timeline, 9, 9)
  run_until(edit timeline, F64(until), :centuries)
  expect timeline.take_back() and timeline.now() == 2111.0

  run_until(edit timeline, 2400.0, :centuries)
  run_until(edit unbrushed, 2400.0, :centuries)
  expect timeline.forest.roots == unbrushed.forest.roots
  expect timeline.forest.flock == unbrushed.forest.flock
  expect timeline.almanac == unbrushed.almanac and timeline.upsets == unbrushed.upsets
}

test "only the latest ten winters can be taken back" {
  var timeline = Timeline.new(1), years = List<Int>()
  for year in 2073..=2083 {
    run_until(edit timeline, F64(year), :centuries)
    stroke(edit timeline, 0, 0)
  }

  while timeline.take_back() { years.push(timeline.forest.year) }
  expect years == [2083, 2082, 2081, 2080, 2079, 2078, 2077, 2076, 2075, 2074]
  expect timeline.upsets == [Upset { year: 2073, cause: :brush }]
}

type Strokes = List<Grove> where it.size <= 3

// Each winter has had a freak thaw, and its strokes are counted from the first grove that woke.
test "the presses lead through the latest ten winters that were brushed, whatever that thawed" (
  winters: [Strokes; 14],
) {
  set_time_limit(8m)
  var timeline = Timeline.new(1), brushed = List<Int>(), returned_to = List<Int>()
  timeline.set_wild(true)
  for strokes in winters {
    run_until_freak_thaw_is_due(edit timeline)
    awake = timeline.weather.thawed[0]
    _ = timeline.advance(0.2, :years)
    for grove in strokes.map(offset => (awake + offset) % 10) {
      stroke(edit timeline, grove, grove)
    }

    if not strokes.is_empty() { brushed.push(timeline.forest.year) }
  }

  while timeline.take_back() { returned_to.push(timeline.forest.year) }
  expect returned_to == brushed.reversed()[..min(brushed.size, 10)]
}

test "a freak thaw can't be taken back, but a stroke that thawed nothing after it can" {
  var timeline = Timeline.new(1)
  timeline.set_wild(true)
  run_until_freak_thaw_is_due(edit timeline)
  grove = timeline.weather.thawed[0]
  _ = timeline.advance(0.2, :years)
  expect timeline.forest.has_thawed[grove] and not timeline.take_back()
  stroke(edit timeline, grove, grove)
  expect timeline.take_back() and not timeline.forest.has_thawed[grove]
}

test "nothing is taken back while a stroke is held or waiting, and a skip ends when it is" {
  var timeline = Timeline.new(1)
  timeline.set_brushing(true)
  stroke(edit timeline, 3, 3)
  expect not timeline.take_back()

  timeline.set_brushing(false)
  timeline.mark(4)
  expect not timeline.take_back()

  _ = timeline.advance(0.0, :paused)
  timeline.set_skipping(true)
  expect timeline.take_back()
  expect events_in(edit timeline, 1s, :paused).is_empty() and timeline.now() == 2073.0
}

test "whenever a thaw is taken back, nothing lingers on the screen" {
  (date, pace) = each(
    (2073.05, Pace.seasons),
    (2076.21, :years),
    (2076.65, :years),
    (2090.0, :centuries),
    (2102.5, :years),
  )
  var world = World.new(1)
  world.timeline.set_wild(true)
  stroke(edit world, 3, 3)
  run_until(edit world, date - 3.0, :centuries)
  run_until(edit world, date, pace)
  world.take_back()
  for _ in 0..20 {
    air = world.air(0.1)
    expect world.swarms.is_empty() and (world.appetite(), birds_drawn(world)) == (8250, 55)
    expect air.season == Season.at(0) and air.season.blossom == 0
    for grove in air.groves {
      expect grove.thaw == 0 and grove.chill == 0
      expect List.filled_by(90, k => grove.sap_at(F32(k) - 28)).all(sap => sap < 0.001)
    }

    world.step(0.1, :paused)
  }

  expect world.news == "2073: Your thaw is taken back." and nymphs_drawn(world) == 100_000
}

test "the birds that sat stuffed at a new year are back in the grass, and no others" {
  (year, stuffed) = each((2073, 40), (2075, 0))
  var world = World.new(1)
  run_until(edit world, F64(year), :years)
  stroke(edit world, 3, 3)
  run_until(edit world, 2076.7, :years)
  world.take_back()
  sitting = world.birds.filter(bird => bird.is_stuffed)
  expect sitting.size == stuffed and sitting.all(bird => bird.at.y > -4)
}

test "a thaw can be taken back even if one frame went through its whole year" {
  var world = World.new(1)
  run_until(edit world, 2072.97, :years)
  world.timeline.mark(3)
  world.step(0.15, :centuries)
  expect world.timeline.forest.year == 2074
  world.take_back()
  expect world.timeline.now() == 2073.0 and outlook_of(world) == "2 of 2."
}

test "another stroke can be tried in the same winter" {
  var world = World.new(1)
  stroke(edit world, 6, 6)
  expect outlook_of(world) == "2 of 4. Brood IX dies out in 2122."
  world.take_back()
  stroke(edit world, 2, 6)
  expect world.timeline.forest.year == 2073
    and outlook_of(world) == "3 of 4. Brood XVIII dies out in 2309."
  world.take_back()
  expect tips_of(world) == [
    "Brood XIX: 40,000 in 2076. The birds will eat 6,000. Lasts.",
    "Brood X: 60,000 in 2089. The birds will eat 3,600. Lasts.",
  ]
}

test "a freak thaw that gave way to a stroke comes once that's taken back, if the switch is on" {
  (was_off, is_on) = (each(false, true), each(false, true))
  var world = World.new(1)
  world.timeline.set_wild(true)
  run_until(edit world, 2109.0, :centuries)
  run_until(edit world, 2110.8, :years)
  world.timeline.set_wild(not was_off)
  stroke(edit world, 0, 0)
  run_until(edit world, 2120.0, :centuries)
  world.timeline.set_wild(is_on)
  world.take_back()
  expect world.news == "2111: Your thaw is taken back." and world.timeline.is_wild == is_on

  run_until(edit world, 2111.1, :years)
  upsets = world.timeline.upsets.filter(upset => upset.year == 2111)
  if is_on {
    expect world.news
      == "2111: A freak thaw wakes 3 groves, and 30,000 cicadas count a year that never was."
    expect upsets == [Upset { year: 2111, cause: :freak_thaw }]
  } else {
    expect upsets.is_empty() and not world.timeline.forest.has_thawed.has(true)
  }
}

// With three groves thawed in 2073, just after a freak thaw has woken Walnut, Sweetgum and Linden.
fn after_freak_thaw_of_2111() -> World {
  var world = World.new(1)
  world.timeline.set_wild(true)
  stroke(edit world, 0, 2)
  run_until(edit world, 2110.0, :centuries)
  run_until(edit world, 2111.05, :years)
  expect world.timeline.forest.has_thawed == List.filled_by(10, grove => grove >= 7)
  world
}

// The date that each press of "Take back" leads to, until there's nothing left to take back.
fn take_all_back(edit world: World) -> List<F64> {
  var dates = List<F64>()
  while world.timeline.can_take_back() {
    world.take_back()
    dates.push(world.timeline.now())
  }

  dates
}

test "a stroke on trees that are already awake changes nothing, but its winter is gone back to" {
  var world = after_freak_thaw_of_2111()
  before = copy world.timeline
  stroke(edit world, 8, 8)
  news_of_stroke = copy world.news
  expect world.timeline.forest.roots == before.forest.roots
  expect world.timeline.upsets.filter(upset => upset.year == 2111)
    == [Upset { year: 2111, cause: :freak_thaw }]

  run_until(edit world, each(2111.0, 2130.0), :centuries)
  expect take_all_back(edit world) == [2111.0, 2073.0]
  expect news_of_stroke == "2111: Those trees are already awake."
}

test "a winter that had only a freak thaw isn't gone back to" {
  var world = after_freak_thaw_of_2111()
  expect take_all_back(edit world) == [2073.0]
}

test "a winter counts once, and the news keeps to its thaw, if only some of its strokes thaw" {
  var world = after_freak_thaw_of_2111()
  stroke(edit world, 8, 8)
  for grove in [0, 8] {
    stroke(edit world, grove, grove)
    expect world.news
      == "2111: Your thaw wakes 1 grove, and 10,000 cicadas count a year that never was."
  }

  expect take_all_back(edit world) == [2111.0, 2073.0]
}

fn press_u(tab: BrowserTab) {
  tab.press("u")
  wait(200ms)
}

// The year and the brood in each row of the almanac's table.
fn table_rows(tab: BrowserTab) -> List<Text> {
  tab.click("Almanac")
  cells = tab.texts(css("dialog tbody td"))
  tab.click("Close")
  cells.chunks(5).map(row => "{row[0]} {row[1]}")
}

test "each press of U goes back a winter, until there's nothing to take back" with test_tabs {
  set_time_limit(8m)
  tab = open_calm_forest()
  expect tab.is_disabled("Take back")
  for (first, last) in [(6, 9), (7, 9), (8, 8)] { thaw_next_winter(tab, first, last) }
  brush(tab, 9, 9)
  expect outlook_shown(tab) == "2 of 7. Brood XIX dies out in 2141."

  press_u(tab)
  expect (year_shown(tab), outlook_shown(tab)) == (2075, "2 of 6. Brood XIX dies out in 2141.")
  look_after(tab, 200ms)
  expect table_rows(tab)[0] == "2074 XXX"
  expect stripe(tab, 9, 2074).count(color => brightness(color) > 90) >= 4

  press_u(tab)
  expect (year_shown(tab), outlook_shown(tab)) == (2074, "2 of 4. Brood IX dies out in 2173.")
  look_after(tab, 200ms)
  expect table_rows(tab)[0] == "2072 X"
  expect stripe(tab, 9, 2074).all(color => brightness(color) < 70)

  press_u(tab)
  expect (year_shown(tab), outlook_shown(tab)) == (2073, "2 of 2.")
  expect tab.is_visible("2073: Your thaw is taken back.")
  expect tab.is_visible("The birds can eat 8,250") and tab.is_disabled("Take back")

  // Now the key doesn't even pause.
  tab.press("2")
  press_u(tab)
  expect year_shown(tab) == 2073 and speed_shown(tab) == "Seasons"
}

test "a thaw can be taken back after six centuries" with test_tabs {
  set_time_limit(8m)
  tab = open_calm_forest()
  brush(tab, 3, 3)
  rows = table_rows(tab)
  pause_in(tab, 2700)
  tab.click("Centuries")
  wait(500ms)
  tab.click("Take back")
  look_after(tab, 100ms)
  expect (year_shown(tab), tab.texts(css(".season"))[0]) == (2073, "winter")
  expect speed_shown(tab) == "Pause" and tab.is_visible("100,000 underground")
  expect table_rows(tab) == rows and (rows.size, rows[0], rows[9]) == (10, "2072 X", "2004 X")
  expect tips_shown(tab).map(tip => tip.cut('.').0)
    == ["Brood XIX: 40,000 in 2076", "Brood X: 60,000 in 2089"]

  // Six centuries on, Brood X's stripes were at 2616, 2633 and so on, and XIX's at 2609 and 2622.
  for year in [2004, 2021, 2038, 2055, 2072] { expect stripe(tab, 0, year).count(is_orange) >= 3 }
  for year in [2011, 2024, 2037, 2050, 2063] { expect stripe(tab, 9, year).count(is_mint) >= 3 }
  expect not (stripe(tab, 0, 2084) + stripe(tab, 0, 2013)).any(is_orange)
  expect not stripe(tab, 9, 2087).any(is_mint)
}

test "the nymphs get their old color back, and the view stays where it is" with test_tabs {
  set_time_limit(8m)
  tab = open_calm_forest()
  brush(tab, 2, 2)
  look_after(tab, 2s)
  expect colors_around(tab, -49.0, 22.0, 12.0).count(is_blue) >= 3
  tab.click("Take back")
  look_after(tab, 100ms)
  nymphs = colors_around(tab, -49.0, 22.0, 12.0)
  expect nymphs.count(is_orange) >= 3 and not nymphs.any(is_blue)

  // The focus was on a button that's now disabled, and the keys still work.
  for key in ["[", "t", "+", "right"] { tab.press(key) }
  wait(1s)
  view = tab.bounding_box(css(".ruler strong"))
  expect tab.has_text(css(".news"), "2073: Your thaw wakes") and tab.is_enabled("Show all")
  press_u(tab)
  expect tab.is_visible("2073: Your thaw is taken back.") and not tab.is_checked("Wild weather")
  expect tab.bounding_box(css(".ruler strong")) == view
}

test "ten presses lead back through eleven winters to the second, and a held key is one press"
    with test_tabs {
  set_time_limit(8m)
  tab = open_calm_forest()
  for _ in 2073..=2083 { thaw_next_winter(tab, 0, 0) }
  tab.key_down("u")
  for _ in 0..3 { tab.key_repeat("u") }
  tab.key_up("u")
  wait(200ms)
  expect year_shown(tab) == 2083

  // These all come before the next frame.
  for _ in 0..9 { tab.click("Take back") }
  wait(200ms)
  expect year_shown(tab) == 2074 and tab.is_disabled("Take back")
  expect outlook_shown(tab) == "2 of 3. Brood IX dies out in 2190."
  expect tips_shown(tab)[1].starts_with("Brood IX: 10,000 in 2088.")
}

test "nothing is taken back while a stroke is held or waiting, or once there's a new forest"
    with test_tabs {
  set_time_limit(8m)
  tab = open_calm_forest()
  brush(tab, 3, 3)
  expect tab.is_enabled("Take back")
  point_at(tab, 30.0, -20.0)
  tab.pointer_down()
  for _ in 0..2 {
    expect tab.is_disabled("Take back")
    press_u(tab)
  }

  tab.pointer_up()
  tab.press("3")
  wait(3s)
  expect tab.is_enabled("Take back") and tab.has_text(css(".news"), "wakes 2 groves")

  tab.press("t")
  for _ in 0..2 {
    expect tab.is_disabled("Take back")
    press_u(tab)
  }

  wait(1s)
  expect tab.has_text(css(".news"), "2074: Your thaw wakes") and tab.is_enabled("Take back")
  expect speed_shown(tab) == "Years"

  start_over(tab)
  wait(500ms)
  expect tab.is_disabled("Take back") and outlook_shown(tab) == "2 of 2."
}

// Random numbers are the same on every run, and these keep some of Brood X down in 2191.
test "the year begins afresh under the switch as it stood at the press, whatever the frames"
    with test_tabs {
  set_time_limit(8m)
  (steps, is_cold) =
    each((["Wild weather", "Take back"], true), (["Take back", "Wild weather"], false))
  tab = open_forest()
  pause_in(tab, 2191)
  brush(tab, 9, 9)
  tab.click("Wild weather")
  wait(200ms)
  for label in steps { tab.click(label) }
  tab.click("Years")
  expect becomes_true(10s, () => tab.has_text(css(".news"), "2191: Brood X"))
  expect tab.has_text(css(".news"), "Cold soil") == is_cold
}

// Random numbers are the same on every run, and these bring a freak thaw in 2204.
test "a stroke on a grove that a freak thaw has just woken is taken back to its own winter"
    with test_tabs {
  set_time_limit(8m)
  tab = open_forest()
  thaw_next_winter(tab, 0, 2)
  pause_in(tab, 2204)
  tab.press("3")
  expect becomes_true(1s, () => tab.has_text(css(".news"), "2204: A freak thaw"))
  tab.press("1")
  brush(tab, 8, 8)
  news = tab.texts(css(".news"))
  for year in [2204, 2073] {
    press_u(tab)
    expect year_shown(tab) == year
  }

  expect news == ["2204: Those trees are already awake."] and tab.is_disabled("Take back")
}
