import ./rules/root { Grove }
import ./rules/weather { Weather }
import ./testing/running { first_seed_where, news_in, run_until, wild_forest_at }

test "the news tells of a great brood, a thaw, and the small brood that it split off" {
  var timeline = Timeline.new(1)
  timeline.mark(3)
  expect news_in(edit timeline, 1s, :paused) == [
    "2072: Brood X comes up, 60,000 strong. The birds are full after 6,000.",
    "2073: Your thaw wakes 1 grove, and 10,000 cicadas count a year that never was.",
  ]
  expect news_in(edit timeline, 1s, :centuries)[0]
    == "2075: Brood XVIII comes up, 1,000 strong. The birds eat 875 of them."
}

test "the news tells when the two kinds meet" {
  var timeline = Timeline.new(1)
  expect news_in(edit timeline, 2s, :centuries).has(
    "2089: Brood X and Brood XIX come up together, 100,000 strong. The birds are full after 6,000."
  )
}

test "in wild weather, each freak thaw and cold summer is told with its own numbers" {
  var timeline = Timeline.new(1)
  timeline.set_wild(true)
  heard = news_in(edit timeline, 60s, :centuries)
  expect heard.any(text => text.contains("A freak thaw wakes"))
    and heard.any(text => text.contains("Cold soil keeps"))
  expect not heard.any(text => text.contains(" 0 groves"))
}

test "the news of a thaw counts only the cicadas that are under its groves" {
  var timeline = Timeline.new(1)
  timeline.mark(1)

  // The 10,000 that this splits off come up in 2088, and the 4,000 that live leave 9,000 eggs at
  // home.
  run_until(edit timeline, 2088.9, :centuries)
  timeline.mark(1)
  expect news_in(edit timeline, 1s, :paused)
    == ["2089: Your thaw wakes 1 grove, and 9,000 cicadas count a year that never was."]
  timeline.mark(5)
  expect news_in(edit timeline, 1s, :paused) == [
    "2089: Your thaw wakes 2 groves, and 19,000 cicadas count a year that never was. 10,000 of them were already due this summer, and can't come up any sooner.",
  ]
}

test "the news of a thaw speaks of a lone cicada in the singular" {
  expect thaw(FalseSpring { year: 2200, groves: 1, cicadas: 1, already_due: 0, is_freak: false })
    == "2200: Your thaw wakes 1 grove, and 1 cicada counts a year that never was."
}

test "the news of a cold summer counts those kept down, apart from those that came up" {
  var timeline =
    Timeline.new(first_seed_where(seed => weather.wild(seed, 2102) == Weather { chilled: [6, 7] }))
  run_until(edit timeline, 2101.5, :centuries)
  timeline.set_wild(true)
  run_until(edit timeline, 2102.1, :centuries)

  due = timeline.forest.roots.map(root => root.burrows.count(burrow => burrow?.kind == :thirteen))
  expect (due[6] + due[7], due.sum()) == (12_251, 12_251 + 27_753)
  expect news_in(edit timeline, 1s, :centuries)[..2] == [
    "2102: Brood XIX comes up, 27,753 strong. The birds are full after 6,000. Cold soil keeps 12,251 down for another year.",
    "2103: Brood XX comes up, 12,251 strong. The birds eat 8,250 of them.",
  ]
}

test "the news says so when the birds eat a whole brood" {
  var timeline = Timeline.new(1)
  timeline.mark(8)
  heard = news_in(edit timeline, 10s, :centuries)

  // One frame has both of these summers.
  expect heard.has(
    "2127: Brood XVIII comes up, 234 strong. The birds eat every one. 2128: Brood XIX comes up, 39,273 strong. The birds are full after 6,000."
  )
}

fn news_of_stroke(edit timeline: Timeline, groves: [Grove]) -> Text {
  for grove in groves { timeline.mark(grove) }
  news_in(edit timeline, 1s, :paused).join(" ")
}

test "the news says when a thaw's cicadas were all due already" {
  var timeline = Timeline.new(1)
  run_until(edit timeline, 2089.01, :centuries)
  expect news_of_stroke(edit timeline, [0, 1, 2])
    == "2089: Your thaw wakes 3 groves, and 30,000 cicadas count a year that never was. They were already due this summer, and can't come up any sooner."
}

test "the news adds nothing when it's the thaw that makes them due" {
  var timeline = Timeline.new(1)
  run_until(edit timeline, 2088.01, :centuries)
  _ = news_of_stroke(edit timeline, each(List<Grove>(), [0, 1]))
  expect news_of_stroke(edit timeline, [0, 1, 2])
    == "2088: Your thaw wakes 3 groves, and 30,000 cicadas count a year that never was."
  expect news_in(edit timeline, 6s, :years)[0]
    .starts_with("2088: Brood IX comes up, 30,000 strong.")
}

test "those that were already due add up over one winter's strokes" {
  var timeline = Timeline.new(1)
  run_until(edit timeline, 2076.01, :centuries)
  expect news_of_stroke(edit timeline, [2])
    == "2076: Your thaw wakes 1 grove, and 10,000 cicadas count a year that never was."
  expect news_of_stroke(edit timeline, [3])
    == "2076: Your thaw wakes 2 groves, and 20,000 cicadas count a year that never was. 1,000 of them were already due this summer, and can't come up any sooner."
  expect news_of_stroke(edit timeline, [3, 4])
    == "2076: Your thaw wakes 3 groves, and 30,000 cicadas count a year that never was. 4,000 of them were already due this summer, and can't come up any sooner."

  run_until(edit timeline, 2077.01, :centuries)
  expect news_of_stroke(edit timeline, [4])
    == "2077: Your thaw wakes 1 grove, and 10,000 cicadas count a year that never was."
}

test "those that cold soil has kept down were already due" {
  var timeline = wild_forest_at(2103.01)
  expect news_of_stroke(edit timeline, [3, 4, 5]).ends_with(
    "never was. 8,001 of them were already due this summer, and can't come up any sooner."
  )
}

test "a freak thaw's news tells of those that were already due" {
  var timeline = Timeline.new(first_seed_where(seed => weather.wild(seed, 2102).thawed == [9]))
  run_until(edit timeline, 2101.9, :centuries)
  timeline.set_wild(true)
  expect news_in(edit timeline, 1s, :years) == [
    "2102: A freak thaw wakes 1 grove, and 10,000 cicadas count a year that never was. They were already due this summer, and can't come up any sooner.",
  ]

  // A stroke that follows it has its own figures.
  expect news_of_stroke(edit timeline, [0, 9])
    == "2102: Your thaw wakes 1 grove, and 10,000 cicadas count a year that never was."
}

test "one cicada was already due, and an empty grove's news adds nothing" {
  (cicadas, due, ending) = each(
    (1, 1, " It was already due this summer, and can't come up any sooner."),
    (2, 1, " 1 of them was already due this summer, and can't come up any sooner."),
    (0, 0, ""),
  )
  spring = FalseSpring { year: 2200, groves: 1, cicadas, already_due: due, is_freak: false }
  expect thaw(spring).ends_with("a year that never was.{ending}")
}
