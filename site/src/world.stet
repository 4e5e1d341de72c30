// The forest as it's seen. It moves the timeline on, and keeps the animations in step with it.
import ./news
import ./rules/flock { cicadas_per_bird }
import ./rules/outlook { Outlook }
import ./rules/root { Grove, grove_count }
import ./scene/air { Air, Season }
import ./scene/birds { Bird }
import ./scene/groves { GroveAir }
import ./scene/swarm { Swarm }
import ./timeline { Event, Pace, Timeline, autumn_begins, summer_begins }

// The seasons blur together between these speeds, which are in years a second.
const sharp_speed = 2.0
const blurred_speed = 5.0

// However fast the years go by, a swarm takes at least this long.
const shortest_show_seconds = 1.5

// `edition` goes up whenever the nymphs need to be drawn differently, and `aimed_at` is the grove
// that the pointer is over. `new_years_birds` is for this year and each that can be gone back to.
pub type World {
  pub timeline: Timeline,
  pub readonly outlook: Outlook,
  pub aimed_at: Grove? = none,
  pub readonly news: Text = news.opening,
  pub readonly edition: Int = 0,
  pub readonly take_backs: Int = 0,
  pub readonly birds: List<Bird> = birds.hatch(),
  pub readonly swarms: List<Swarm> = [],
  groves: [GroveAir; grove_count] = [GroveAir {}; grove_count],
  new_years_birds: Map<Int, List<Bird>> = Map(),
  time: F64 = 0.0,
  pub readonly blur: F64 = 0.0,
}

pub fn World.new(seed: Int) -> World {
  timeline = Timeline.new(seed)
  World { outlook: Outlook.of(timeline.forest), timeline }
}

pub fn World.step(edit self, seconds: F64, pace: Pace) {
  (before, year_before) = (@timeline.now(), @timeline.forest.year)
  events = @timeline.advance(seconds, pace)
  for event in events { @show(event) }
  if news.of(events, @timeline) is some(latest) { @news = latest }

  // Only a true spring, or a stroke that thaws nothing, can happen without changing the outlook.
  if @timeline.forest.year != year_before
      or events.any(event => event is not :sap_rose | :already_awake(_)) {
    @outlook = Outlook.of(@timeline.forest)
  }

  @time += seconds
  @step_groves(F32(seconds))
  @play_swarms(seconds)
  years = @timeline.now() - before
  for edit bird in @birds { bird.digest(F32(years)) }
  birds.step(edit @birds, @appetite() / cicadas_per_bird, @swarms, F32(@time), F32(seconds))
  @blur_seasons(years, seconds)
  for year in year_before + 1..=@timeline.forest.year {
    @new_years_birds.retain((kept, _) => @timeline.has_way_back_to(kept))
    @new_years_birds[year] = @birds
  }
}

// Nothing that's playing out belongs to the year that it returns to.
pub fn World.take_back(edit self) {
  if not @timeline.take_back() { return }
  year = @timeline.forest.year
  @outlook = Outlook.of(@timeline.forest)
  @news = news.taken_back(year)
  @edition += 1
  @take_backs += 1
  @swarms.clear()
  @blur = 0.0
  for edit grove in @groves { grove.fall_still() }
  @birds = @new_years_birds.get(year) else panic("a new year's birds weren't kept")
  birds.muster(edit @birds, @timeline.forest.flock.birds, F32(@time))
}

// The blur comes quickly, before the seasons can strobe, and clears more gently.
fn World.blur_seasons(edit self, years: F64, seconds: F64) {
  speed = years / max(seconds, 0.001)
  wanted = ((speed - sharp_speed) / (blurred_speed - sharp_speed)).clamp(0.0, 1.0)
  @blur += (wanted - @blur).clamp(-seconds * 2.0, seconds * 8.0)
}

fn World.show(edit self, event: Event) {
  if event is not :already_awake(_) { @edition += 1 }
  match event {
    :thawed(thawed, _) => {
      for grove in thawed { @groves[grove].begin_thaw() }
    }
    :sap_rose => {
      for edit grove in @groves { grove.begin_spring() }
    }
    :emerged(year, feast, appetite) => @swarms.push(Swarm.new(year, feast, appetite))
    :already_awake(_) | :held_back(_) | :hatched => {}
  }
}

fn World.step_groves(edit self, seconds: F32) {
  is_growing_season = @timeline.forest.season is :spring | :summer and @blur < 0.5
  for number, edit grove in @groves {
    grove.step(
      seconds,
      is_thaw_held: @timeline.is_brushing and @timeline.forest.has_thawed[number],
      is_chilled: is_growing_season and @timeline.weather.chilled.has(number),
      is_aimed_at: @aimed_at == number or @timeline.marked.has(number),
    )
  }
}

// A swarm keeps pace with its summer if it can.
fn World.play_swarms(edit self, seconds: F64) {
  now = @timeline.now()
  for edit swarm in @swarms {
    due = (now - F64(swarm.year) - summer_begins) / (autumn_begins - summer_begins)
    swarm.progress = F32(min(due, F64(swarm.progress) + seconds / shortest_show_seconds))
  }

  @swarms.retain(swarm => swarm.progress < 1)
}

// The rules count a feast's chicks at once, but the viewer isn't shown them until it's over.
pub fn World.appetite(self) -> Size {
  if @swarms.first() is some(swarm) { swarm.appetite } else { @timeline.forest.flock.appetite() }
}

pub fn World.air(self, pixel: F32) -> Air {
  Air {
    time: F32(@time),
    now: F32(@timeline.now()),
    pixel,
    season: Season.at(F32(@timeline.phase)).blurred(F32(@blur)),
    groves: @groves,
  }
}
