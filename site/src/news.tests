import ./timeline { Pace }

// All the news of the next few seconds.
fn listen(edit timeline: Timeline, seconds: Int, pace: Pace) -> List<Text> {
  var heard = List<Text>()
  for _ in 0..seconds * 10 {
    if of(timeline.advance(0.1, pace), timeline) is some(text) { heard.push(text) }
  }

  heard
}

test "the news tells of a great brood, a thaw, and the small brood that it split off" {
  var timeline = Timeline.new(1)
  timeline.mark(3)
  expect listen(edit timeline, 1, :paused) == [
    "2072: Brood X comes up, 60,000 strong. The birds are full after 6,000.",
    "2073: Your thaw wakes 1 grove, and 10,000 cicadas count a year that never was.",
  ]
  expect listen(edit timeline, 1, :centuries)[0]
    == "2075: Brood XVIII comes up, 1,000 strong. The birds eat 875 of them."
}

test "the news tells when the two kinds meet" {
  var timeline = Timeline.new(1)
  expect listen(edit timeline, 2, :centuries).has(
    "2089: Brood X and Brood XIX come up together, 100,000 strong. The birds are full after 6,000."
  )
}

test "in wild weather, each freak thaw and cold summer is told with its own numbers" {
  var timeline = Timeline.new(1)
  timeline.is_wild = true
  heard = listen(edit timeline, 60, :centuries)
  expect heard.any(text => text.contains("A freak thaw wakes"))
    and heard.any(text => text.contains("Cold soil keeps"))
  expect not heard.any(text => text.contains(" 0 groves"))
}
