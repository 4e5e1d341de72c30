// Helpers for the tests that run a Timeline or a World, with no page around it.
import ../news
import ../prospects
import ../rules/root { Grove }
import ../scene/nymphs
import ../timeline { Event, Pace, Timeline }
import ../world { World }

// A World is a Timeline with animations, so a test runs either in the same way.
pub trait Running {
  date(self) -> F64
  is_stroke_waiting(self) -> Bool
  touch(edit self, grove: Grove)
  run_frame(edit self, seconds: F64, pace: Pace)
}

pub Timeline is Running {
  fn date(self) -> F64 { @now() }
  fn is_stroke_waiting(self) -> Bool { not @marked.is_empty() }
  fn touch(edit self, grove: Grove) { @mark(grove) }
  fn run_frame(edit self, seconds: F64, pace: Pace) { _ = @advance(seconds, pace) }
}

pub World is Running {
  fn date(self) -> F64 { @timeline.now() }
  fn is_stroke_waiting(self) -> Bool { not @timeline.marked.is_empty() }
  fn touch(edit self, grove: Grove) { @timeline.mark(grove) }
  fn run_frame(edit self, seconds: F64, pace: Pace) { @step(seconds, pace) }
}

const frame = 50ms

pub fn run_for<T: Running>(edit subject: T, time: Duration, pace: Pace) {
  for _ in 0..time / frame { subject.run_frame(frame.float_seconds(), pace) }
}

// A date is a year and its fraction, so 2073.0 is a new year. This stops just past it, since a year
// only begins once time moves on. Even at top speed, that's by under a hundredth of a year.
pub fn run_until<T: Running>(edit subject: T, date: F64, pace: Pace) {
  while subject.date() <= date {
    seconds_left = (date - subject.date()) / pace.years_per_second
    subject.run_frame(seconds_left.clamp(0.0005, frame.float_seconds()), pace)
  }
}

// Seed 1 has a cold summer in 2102 and a freak thaw in 2111.
pub fn wild_forest_at(date: F64) -> Timeline {
  var timeline = Timeline.new(1)
  timeline.set_wild(true)
  run_until(edit timeline, date, :centuries)
  timeline
}

// Stops at the new year, before the thaw has come.
pub fn run_until_freak_thaw_is_due(edit timeline: Timeline) {
  while timeline.weather.thawed.is_empty() {
    run_until(edit timeline, F64(timeline.forest.year + 1), :centuries)
  }
}

// Like `run_for`, but returns all that happened.
pub fn events_in(edit timeline: Timeline, time: Duration, pace: Pace) -> List<Event> {
  var events = List<Event>()
  for _ in 0..time / frame { events.append(timeline.advance(frame.float_seconds(), pace)) }
  events
}

// All the news of the next few seconds, in frames of a tenth of a second.
pub fn news_in(edit timeline: Timeline, time: Duration, pace: Pace) -> List<Text> {
  var heard = List<Text>()
  for _ in 0..time / 100ms {
    if news.of(timeline.advance(0.1, pace), timeline) is some(text) { heard.push(text) }
  }

  heard
}

// Brushes the groves from `first` to `last`, and lets the year hurry on to their thaw.
pub fn stroke<T: Running>(edit subject: T, first: Grove, last: Grove) {
  for grove in first..=last { subject.touch(grove) }
  while subject.is_stroke_waiting() { subject.run_frame(frame.float_seconds(), :paused) }
}

// Finds a seed for a test that needs some particular wild weather.
pub fn first_seed_where(is_wanted: fn(Int) -> Bool) -> Int {
  var seed = 0
  while not is_wanted(seed) { seed += 1 }
  seed
}

// The line by the chart, without its opening words.
pub fn outlook_of(world: World) -> Text {
  prospects.summary(world.outlook).join(" ").replace("Broods that last if left alone: ", "")
}

// What the chart's tooltips would say of each brood, from the soonest.
pub fn tips_of(world: World) -> List<Text> {
  prospects.underground(world.timeline.cohorts, world.outlook).map(prospect => prospect.describe())
}

pub fn nymphs_drawn(world: World) -> Int {
  var burrows = nymphs.dig_burrows()
  nymphs.move_in(edit burrows, world.timeline.forest)
  air = world.air(0.1)
  burrows.items().count(burrow => burrow.sprite(air) is not none)
}

pub fn birds_drawn(world: World) -> Int { world.birds.count(bird => bird.sprite() is not none) }
