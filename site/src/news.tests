import ./rules/root { Grove }
import ./rules/weather { Weather }
import ./testing/running { first_seed_where, run_until }
import ./timeline { Pace }

// All the news of the next few seconds, in frames of a tenth of a second.
fn listen(edit timeline: Timeline, time: Duration, pace: Pace) -> List<Text> {
  var heard = List<Text>()
  for _ in 0..time / 100ms {
    if of(timeline.advance(0.1, pace), timeline) is some(text) { heard.push(text) }
  }

  heard
}

test "the news tells of a great brood, a thaw, and the small brood that it split off" {
  var timeline = Timeline.new(1)
  timeline.mark(3)
  expect listen(edit timeline, 1s, :paused) == [
    "2072: Brood X comes up, 60,000 strong. The birds are full after 6,000.",
    "2073: Your thaw wakes 1 grove, and 10,000 cicadas count a year that never was.",
  ]
  expect listen(edit timeline, 1s, :centuries)[0]
    == "2075: Brood XVIII comes up, 1,000 strong. The birds eat 875 of them."
}

test "the news tells when the two kinds meet" {
  var timeline = Timeline.new(1)
  expect listen(edit timeline, 2s, :centuries).has(
    "2089: Brood X and Brood XIX come up together, 100,000 strong. The birds are full after 6,000."
  )
}

test "in wild weather, each freak thaw and cold summer is told with its own numbers" {
  var timeline = Timeline.new(1)
  timeline.set_wild(true)
  heard = listen(edit timeline, 60s, :centuries)
  expect heard.any(text => text.contains("A freak thaw wakes"))
    and heard.any(text => text.contains("Cold soil keeps"))
  expect not heard.any(text => text.contains(" 0 groves"))
}

test "the news of a thaw counts only the cicadas that are under its groves" {
  var timeline = Timeline.new(1)
  timeline.mark(1)

  // The 10,000 that this splits off come up in 2088, and the 4,000 that live leave 9,000 eggs at
  // home.
  run_until(edit timeline, 2088.9, :centuries)
  timeline.mark(1)
  expect listen(edit timeline, 1s, :paused)
    == ["2089: Your thaw wakes 1 grove, and 9,000 cicadas count a year that never was."]
  timeline.mark(5)
  expect listen(edit timeline, 1s, :paused) == [
    "2089: Your thaw wakes 2 groves, and 19,000 cicadas count a year that never was. 10,000 of them were already due this summer, and can't come up any sooner.",
  ]
}

test "the news of a thaw speaks of a lone cicada in the singular" {
  expect thaw(FalseSpring { year: 2200, groves: 1, cicadas: 1, already_due: 0, is_wild: false })
    == "2200: Your thaw wakes 1 grove, and 1 cicada counts a year that never was."
}

test "the news of a cold summer counts those kept down, apart from those that came up" {
  var timeline =
    Timeline.new(first_seed_where(seed => weather.wild(seed, 2102) == Weather { chilled: [6, 7] }))
  run_until(edit timeline, 2101.5, :centuries)
  timeline.set_wild(true)
  run_until(edit timeline, 2102.1, :centuries)

  due = timeline.forest.roots.map(root => root.burrows.count(burrow => burrow?.kind == :thirteen))
  expect (due[6] + due[7], due.sum()) == (12_251, 12_251 + 27_753)
  expect listen(edit timeline, 1s, :centuries)[..2] == [
    "2102: Brood XIX comes up, 27,753 strong. The birds are full after 6,000. Cold soil keeps 12,251 down for another year.",
    "2103: Brood XX comes up, 12,251 strong. The birds eat 8,250 of them.",
  ]
}

test "the news says so when the birds eat a whole brood" {
  var timeline = Timeline.new(1)
  timeline.mark(8)
  heard = listen(edit timeline, 10s, :centuries)

  // One frame has both of these summers.
  expect heard.has(
    "2127: Brood XVIII comes up, 234 strong. The birds eat every one. 2128: Brood XIX comes up, 39,273 strong. The birds are full after 6,000."
  )
}

// Seed 1 has a cold summer in 2102 and a freak thaw in 2111.
fn wild_forest_at(date: F64) -> Timeline {
  var timeline = Timeline.new(1)
  timeline.set_wild(true)
  run_until(edit timeline, date, :centuries)
  timeline
}

test "a freak thaw doesn't come once wild weather has been switched off, even if it's back on" {
  flips = each(0, 1, 2)
  var timeline = wild_forest_at(2111.01)
  for _ in 0..flips { timeline.set_wild(not timeline.is_wild) }
  heard = listen(edit timeline, 1s, :seasons)
  expect timeline.forest.has_thawed.count(has_thawed => has_thawed)
    == (if flips == 0 { 3 } else { 0 })
  if flips == 0 {
    expect heard[0].starts_with("2111: A freak thaw wakes 3 groves")
  } else {
    expect heard.is_empty()
  }
}

test "switching wild weather off in spring makes the summer warm" {
  var timeline = wild_forest_at(2102.3)
  expect timeline.weather.chilled == [3, 4, 5]
  timeline.set_wild(false)
  expect listen(edit timeline, 2s, :years)
    == ["2102: Brood XIX comes up, 40,004 strong. The birds are full after 6,000."]
}

test "a cold summer that has begun runs its course" {
  var timeline = wild_forest_at(2102.37)
  timeline.set_wild(false)
  expect timeline.almanac.last()?.size() == 32_003
  expect timeline.cohorts.filter(cohort => cohort.brood.summer == 2103).sum(cohort => cohort.size)
    == 8001
  expect listen(edit timeline, 20s, :years)[0]
    == "2103: Brood XX comes up, 8,001 strong. The birds eat 7,001 of them."
}

fn news_of_stroke(edit timeline: Timeline, groves: [Grove]) -> Text {
  for grove in groves { timeline.mark(grove) }
  listen(edit timeline, 1s, :paused).join(" ")
}

test "the news says when a thaw's cicadas were all due already" {
  var timeline = Timeline.new(1)
  run_until(edit timeline, 2089.01, :centuries)
  expect news_of_stroke(edit timeline, [0, 1, 2])
    == "2089: Your thaw wakes 3 groves, and 30,000 cicadas count a year that never was. They were already due this summer, and can't come up any sooner."
}

test "the news adds nothing when it's the thaw that makes them due" {
  var timeline = Timeline.new(1)
  run_until(edit timeline, 2088.01, :centuries)
  _ = news_of_stroke(edit timeline, each(List<Grove>(), [0, 1]))
  expect news_of_stroke(edit timeline, [0, 1, 2])
    == "2088: Your thaw wakes 3 groves, and 30,000 cicadas count a year that never was."
  expect listen(edit timeline, 6s, :years)[0].starts_with("2088: Brood IX comes up, 30,000 strong.")
}

test "those that were already due add up over one winter's strokes" {
  var timeline = Timeline.new(1)
  run_until(edit timeline, 2076.01, :centuries)
  expect news_of_stroke(edit timeline, [2])
    == "2076: Your thaw wakes 1 grove, and 10,000 cicadas count a year that never was."
  expect news_of_stroke(edit timeline, [3])
    == "2076: Your thaw wakes 2 groves, and 20,000 cicadas count a year that never was. 1,000 of them were already due this summer, and can't come up any sooner."
  expect news_of_stroke(edit timeline, [3, 4])
    == "2076: Your thaw wakes 3 groves, and 30,000 cicadas count a year that never was. 4,000 of them were already due this summer, and can't come up any sooner."

  run_until(edit timeline, 2077.01, :centuries)
  expect news_of_stroke(edit timeline, [4])
    == "2077: Your thaw wakes 1 grove, and 10,000 cicadas count a year that never was."
}

test "those that cold soil has kept down were already due" {
  var timeline = wild_forest_at(2103.01)
  expect news_of_stroke(edit timeline, [3, 4, 5]).ends_with(
    "never was. 8,001 of them were already due this summer, and can't come up any sooner."
  )
}

test "a freak thaw's news tells of those that were already due" {
  var timeline = Timeline.new(first_seed_where(seed => weather.wild(seed, 2102).thawed == [9]))
  run_until(edit timeline, 2101.9, :centuries)
  timeline.set_wild(true)
  expect listen(edit timeline, 1s, :years) == [
    "2102: A freak thaw wakes 1 grove, and 10,000 cicadas count a year that never was. They were already due this summer, and can't come up any sooner.",
  ]

  // A stroke that follows it has its own figures.
  expect news_of_stroke(edit timeline, [0, 9])
    == "2102: Your thaw wakes 1 grove, and 10,000 cicadas count a year that never was."
}

test "one cicada was already due, and an empty grove's news adds nothing" {
  (cicadas, due, ending) = each(
    (1, 1, " It was already due this summer, and can't come up any sooner."),
    (2, 1, " 1 of them was already due this summer, and can't come up any sooner."),
    (0, 0, ""),
  )
  spring = FalseSpring { year: 2200, groves: 1, cicadas, already_due: due, is_wild: false }
  expect thaw(spring).ends_with("a year that never was.{ending}")
}
