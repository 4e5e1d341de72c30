// The forest as it's seen. It moves the timeline on, and keeps the animations in step with it.
import ./scene/air { Air, Season }
import ./timeline { Pace, Timeline }

// The seasons blur together between these speeds, which are in years a second.
const sharp_speed = 2.0
const blurred_speed = 5.0

pub type World { pub timeline: Timeline, time: F64 = 0.0, blur: F64 = 0.0 }

pub fn World.new(seed: Int) -> World { World { timeline: Timeline.new(seed) } }

pub fn World.step(edit self, seconds: F64, pace: Pace) {
  before = @timeline.now()
  _ = @timeline.advance(seconds, pace)
  @time += seconds

  speed = (@timeline.now() - before) / max(seconds, 0.001)
  wanted_blur = ((speed - sharp_speed) / (blurred_speed - sharp_speed)).clamp(0.0, 1.0)
  @blur = (@blur + (wanted_blur - @blur).clamp(-seconds * 2.0, seconds * 8.0))
}

pub fn World.air(self, pixel: F32) -> Air {
  Air { time: F32(@time), pixel, season: Season.at(F32(@timeline.phase)).blurred(F32(@blur)) }
}
