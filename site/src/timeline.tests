import ./rules/root { Kind }
import ./testing/running { events_in, run_for, run_until }

fn pulses(timeline: Timeline) -> List<Int> { timeline.forest.roots.map(root => Int(root.pulses)) }

test "the viewer arrives to a hundred thousand nymphs, and Brood X comes up at once" {
  var timeline = Timeline.new(1)
  expect timeline.cohorts.sum(cohort => cohort.size) == 100_000
  run_for(edit timeline, 2s, :years)
  latest = timeline.almanac.last() else panic("nothing came up")
  expect (latest.brood.name(), latest.brood.summer) == ("Brood X", 2072)
  expect latest.skins == [10_000, 10_000, 10_000, 9000, 7000, 6000, 5000, 3000, 0, 0]
  expect latest.eaten == 6000
}

test "a root has one pulse a year, however the seconds are cut up" (gaps: [u8; 3]) {
  set_time_limit(8m)
  var timeline = Timeline.new(1), springs = 0
  before = pulses(timeline)
  for hundredths in gaps {
    springs += timeline.advance(F64(hundredths) / 100.0, :centuries)
      .count(event => event is :sap_rose)
  }

  expect (timeline.now() - 2072.28 - F64(gaps.sum(hundredths => Int(hundredths))) * 0.12).abs()
    < 1e-9
  expect springs
    == timeline.forest.year - (if timeline.forest.season == :winter { 2073 } else { 2072 })
  expect pulses(timeline) == before.map(count => count + springs)
}

test "a century takes under ten seconds, and a pause stops time" {
  var timeline = Timeline.new(1)
  expect events_in(edit timeline, 5s, :paused).is_empty() and timeline.now() == 2072.28
  run_for(edit timeline, 10s, :centuries)
  expect timeline.forest.year == 2192
}

test "time lingers while a brood is up" {
  var timeline = Timeline.new(1)
  run_for(edit timeline, 10s, :years)
  expect (timeline.forest.year, timeline.forest.season) == (2072, :summer)
}

test "a long stroke is one thaw in one winter, at any pace" (pace: Pace) {
  var timeline = Timeline.new(1)
  before = pulses(timeline)[0]
  timeline.set_brushing(true)
  for grove in [2, 3, 2, 4] {
    timeline.mark(grove)
    run_for(edit timeline, 1s, pace)
  }

  expect (timeline.forest.year, timeline.phase) == (2073, midwinter)
  expect pulses(timeline).map(count => count - before) == [0, 0, 1, 1, 1, 0, 0, 0, 0, 0]
}

test "a tap in summer thaws its grove in the next winter" {
  var timeline = Timeline.new(1)
  timeline.mark(7)
  events = events_in(edit timeline, 1s, :paused)
  expect events.last() == Event.thawed([7], FalseSpring {
    year: 2073,
    groves: 1,
    cicadas: 10_000,
    already_due: 0,
    is_freak: false,
  })
}

test "skipping stops in the spring of the next brood" {
  var timeline = Timeline.new(1)
  timeline.set_skipping(true)
  run_for(edit timeline, 1s, :years)
  expect (timeline.forest.year, timeline.forest.season) == (2076, :spring)
}

test "the almanac has every emergence of the last five hundred years" {
  var timeline = Timeline.new(1)
  run_until(edit timeline, 2600.0, :centuries)

  // The last to come up was Brood X in 2599, so the record goes back to 2100.
  summers = List.filled_by(500, k => 2100 + k)
  for (kind, first_summer) in [(Kind.seventeen, 2004), (Kind.thirteen, 2011)] {
    entries = timeline.almanac.filter(entry => entry.brood.kind == kind)
    expect entries.map(entry => entry.brood.summer)
      == summers.filter(summer => (summer - first_summer) % kind.pulses == 0)
  }
}
