// The forest as it's seen. It moves the timeline on, and keeps the animations in step with it.
import ./rules/root { grove_count }
import ./scene/air { Air, GroveAir, Season }
import ./scene/birds { Bird }
import ./scene/swarm { Swarm }
import ./timeline { Event, Pace, Timeline, autumn_begins, summer_begins }

// The seasons blur together between these speeds, which are in years a second.
const sharp_speed = 2.0
const blurred_speed = 5.0

// A pulse starts in the crown, and has faded from the deepest rootlet by `sap_end`.
const sap_start: F32 = -28
const sap_end: F32 = 62
const sap_speed: F32 = 58

// However fast the years go by, a swarm takes at least this long.
const shortest_show_seconds = 1.5

// `edition` goes up whenever the nymphs need to be drawn differently.
pub type World {
  pub timeline: Timeline,
  pub readonly edition: Int = 0,
  pub readonly birds: List<Bird> = birds.hatch(),
  pub readonly swarms: List<Swarm> = [],
  groves: [GroveAir; grove_count] = [GroveAir { sap_reach: 0 }; grove_count],
  time: F64 = 0.0,
  blur: F64 = 0.0,
}

pub fn World.new(seed: Int) -> World { World { timeline: Timeline.new(seed) } }

pub fn World.step(edit self, seconds: F64, pace: Pace) {
  before = @timeline.now()
  for event in @timeline.advance(seconds, pace) { @show(event) }
  @time += seconds
  for edit grove in @groves { grove.sap_reach += sap_speed * F32(seconds) }
  @play_swarms(seconds)
  birds.step(edit @birds, @timeline.forest.flock.birds, @swarms, F32(@time), F32(seconds))

  speed = (@timeline.now() - before) / max(seconds, 0.001)
  wanted_blur = ((speed - sharp_speed) / (blurred_speed - sharp_speed)).clamp(0.0, 1.0)
  @blur = (@blur + (wanted_blur - @blur).clamp(-seconds * 2.0, seconds * 8.0))
}

fn World.show(edit self, event: Event) {
  @edition += 1
  match event {
    :thawed(groves, _) => {
      for grove in groves {
        @groves[grove] = GroveAir { sap_reach: sap_start, is_sap_false: true }
      }
    }
    :sap_rose => {
      // When springs come faster than a pulse can run, one pulse on the screen stands for several.
      for edit grove in @groves {
        if grove.sap_reach > sap_end { grove = GroveAir { sap_reach: sap_start } }
      }
    }
    :emerged(year, feast, appetite) => @swarms.push(Swarm.new(year, feast, appetite))
    :hatched => {}
  }
}

// A swarm keeps pace with its summer if it can.
fn World.play_swarms(edit self, seconds: F64) {
  now = @timeline.now()
  for edit swarm in @swarms {
    due = (now - F64(swarm.year) - summer_begins) / (autumn_begins - summer_begins)
    swarm.progress = F32(min(due, F64(swarm.progress) + seconds / shortest_show_seconds))
  }

  @swarms.retain(swarm => swarm.progress < 1)
}

pub fn World.air(self, pixel: F32) -> Air {
  Air {
    time: F32(@time),
    now: F32(@timeline.now()),
    pixel,
    season: Season.at(F32(@timeline.phase)).blurred(F32(@blur)),
    groves: @groves,
  }
}
