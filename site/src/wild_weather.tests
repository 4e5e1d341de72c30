// When wild weather may come, and what its switch does. How often is in rules/weather.tests.
import test_tabs { BrowserTab, becomes_true, css, wait }
import ./rules/root { grove_count }
import ./rules/weather
import ./testing/browsing { open_forest, pause_in, start_over }
import ./testing/running {
  events_in, first_seed_where, news_in, run_for, run_until, run_until_freak_thaw_is_due,
  wild_forest_at,
}
import ./timeline { Timeline }
import ./world { World }

test "only wild weather thaws groves by itself" (is_wild: Bool) {
  var timeline = Timeline.new(1)
  timeline.set_wild(is_wild)
  events = events_in(edit timeline, 20s, :centuries)
  expect events.any(event => event is :thawed(_, _)) == is_wild
}

// The seed would give wild weather in both 2089 and 2090.
test "wild weather begins in 2090, and not a year sooner" {
  var timeline = Timeline.new(
    first_seed_where(seed => [2089, 2090].all(year => weather.wild(seed, year) != weather.calm))
  )
  timeline.set_wild(true)
  while timeline.forest.year < 2090 {
    expect timeline.weather == weather.calm
    run_until(edit timeline, F64(timeline.forest.year + 1), :centuries)
  }

  expect timeline.weather != weather.calm
}

test "a freak thaw gives way to a stroke, and isn't counted with one that follows it" (
  is_brush_first: Bool,
) {
  var timeline = Timeline.new(1)
  timeline.set_wild(true)
  run_until_freak_thaw_is_due(edit timeline)
  wild = copy timeline.weather.thawed
  grove = if wild.has(0) { 9 } else { 0 }
  if not is_brush_first { _ = timeline.advance(0.2, :years) }
  timeline.mark(grove)
  [:thawed(_, so_far)] = timeline.advance(0.2, :years) else panic("there wasn't just one thaw")
  expect so_far.groves == 1 and not so_far.is_freak
  expect timeline.forest.has_thawed[wild[0]] == not is_brush_first
}

test "a freak thaw doesn't come once wild weather has been switched off, even if it's back on" {
  flips = each(0, 1, 2)
  var timeline = wild_forest_at(2111.01)
  for _ in 0..flips { timeline.set_wild(not timeline.is_wild) }
  heard = news_in(edit timeline, 1s, :seasons)
  expect timeline.forest.has_thawed.count(has_thawed => has_thawed)
    == (if flips == 0 { 3 } else { 0 })
  if flips == 0 {
    expect heard[0].starts_with("2111: A freak thaw wakes 3 groves")
  } else {
    expect heard.is_empty()
  }
}

test "switching wild weather off in spring makes the summer warm" {
  var timeline = wild_forest_at(2102.3)
  expect timeline.weather.chilled == [3, 4, 5]
  timeline.set_wild(false)
  expect news_in(edit timeline, 2s, :years)
    == ["2102: Brood XIX comes up, 40,004 strong. The birds are full after 6,000."]
}

test "a cold summer that has begun runs its course" {
  var timeline = wild_forest_at(2102.37)
  timeline.set_wild(false)
  expect timeline.almanac.last()?.size() == 32_003
  expect timeline.cohorts.filter(cohort => cohort.brood.summer == 2103).sum(cohort => cohort.size)
    == 8001
  expect news_in(edit timeline, 20s, :years)[0]
    == "2103: Brood XX comes up, 8,001 strong. The birds eat 7,001 of them."
}

fn chilled_groves(world: World) -> List<Int> {
  List
    .filled_by(grove_count, grove => grove)
    .filter(grove => world.air(0.1).groves[grove].chill > 0)
}

test "switching wild weather off clears the frost and rain, unless summer has begun" {
  (date, chilled) = each((2102.3, List<Int>()), (2102.4, [3, 4, 5]))
  var world = World.new(1)
  world.timeline.set_wild(true)
  run_until(edit world, 2101.0, :centuries)
  run_until(edit world, date, :years)
  expect chilled_groves(world) == [3, 4, 5]

  world.timeline.set_wild(false)
  run_for(edit world, 500ms, :paused)
  expect chilled_groves(world) == chilled
}

// Each piece of news that's shown over the next so many frames, which are a tenth of a second each.
fn news_for(tab: BrowserTab, frames: Int) -> List<Text> {
  var heard = List<Text>()
  for _ in 0..frames {
    wait(100ms)
    latest = tab.texts(css(".news"))[0]
    if heard.last() != latest { heard.push(latest) }
  }

  heard
}

fn is_freak_thaw(news: Str) -> Bool { news.contains("A freak thaw") }
fn is_cold_summer(news: Str) -> Bool { news.contains("Cold soil") }

test "wild weather comes by itself, and stops when it's switched off" with test_tabs {
  set_time_limit(8m)
  tab = open_forest()
  expect tab.is_checked("Wild weather")
  tab.click("Centuries")
  wild = news_for(tab, 250)
  expect wild.any(news => is_freak_thaw(news)) and wild.any(news => is_cold_summer(news))

  // The old news stays up until the next brood, which is at most eighteen years away.
  tab.click("Wild weather")
  wait(2s)
  calm = news_for(tab, 150)
  expect calm.size >= 10 and not calm.any(news => is_freak_thaw(news) or is_cold_summer(news))
}

// Random numbers are the same on every run, and these keep some of Brood X down in 2191.
test "the switch cancels this year's cold summer, even if it's back on before the next frame"
    with test_tabs {
  set_time_limit(8m)
  flips = each(0, 1, 2)
  tab = open_forest()
  pause_in(tab, 2191)
  for _ in 0..flips { tab.click("Wild weather") }
  tab.click("Years")
  expect becomes_true(10s, () => tab.has_text(css(".news"), "2191: Brood X"))
  expect tab.has_text(css(".news"), "Cold soil") == (flips == 0)
}

test "a new forest has wild weather only if the switch is on" with test_tabs {
  set_time_limit(8m)
  is_on = each(true, false)
  tab = open_forest()
  if not is_on { tab.click("Wild weather") }
  wait(200ms)
  start_over(tab)
  tab.click("Centuries")
  heard = news_for(tab, 150)
  expect heard.any(news => is_freak_thaw(news) or is_cold_summer(news)) == is_on
}
