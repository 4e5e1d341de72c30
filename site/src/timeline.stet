// Turns seconds into seasons. It decides when things happen to the forest, and how fast time runs.
import ./rules/almanac { Cause, Emergence, Upset }
import ./rules/broods { Cohort }
import ./rules/flock { Feast }
import ./rules/forest { Forest }
import ./rules/root { Grove }
import ./rules/weather { Weather }

pub table Pace | label: Str  | years_per_second: F64 {
  paused       | "Pause"     | 0.0
  seasons      | "Seasons"   | 0.125
  years        | "Years"     | 0.4
  centuries    | "Centuries" | 12.0
}

// These are fractions of a year.
pub const midwinter = 0.04
pub const spring_begins = 0.2
pub const summer_begins = 0.36
pub const autumn_begins = 0.76

// These are in years a second.
const hurrying = 1.6
const lingering_on_thaw = 0.07
const lingering_on_spring = 0.08
const lingering_on_swarm = 0.036

// Time doesn't slow down for a brood that's smaller than this.
const smallest_show = 1000

// The viewer arrives just before Brood X comes up, when the trunks already have some stripes.
const opening_year = 2072
const opening_phase = 0.28

// The first split is left for the viewer to make.
const first_wild_year = 2090
const almanac_years = 500
const most_take_backs = 10

// A stroke thaws its groves one by one, and this adds up all that it has thawed so far.
// `already_due` is how many of the cicadas were due this summer before their grove thawed.
pub data FalseSpring { year: Int, groves: Size, cicadas: Int, already_due: Int, is_freak: Bool }

// `already_awake` is for a stroke in a winter whose strokes have thawed nothing. `held_back` is for
// cicadas that were due, but whose soil stayed cold. `appetite` is the most that the birds could
// have eaten.
pub type Event =
  | thawed(groves: List<Grove>, so_far: FalseSpring)
  | already_awake(year: Int)
  | sap_rose
  | held_back(cicadas: Int)
  | emerged(year: Int, feast: Feast, appetite: Size)
  | hatched

// How things stood as a year began.
type NewYear {
  forest: Forest,
  cohorts: List<Cohort> = [],
  almanac: List<Emergence> = [],
  upsets: List<Upset> = [],
}
  claim @forest.season == :winter and not @forest.has_thawed.has(true)

// What has come to this year's winter so far. A forest is slow to copy, so the new year is only
// copied once a thaw is about to change it. After a freak thaw it's kept here, in case a stroke
// follows, and a stroke makes it a way back, even if it thaws nothing.
type Winter = untouched | freak_thawed(new_year: NewYear) | brushed

// Groves that have thawed, and how many of their cicadas were due this summer without that.
data Woken { groves: List<Grove> = [], already_due: Int = 0 }

// `phase` is the fraction of the year that has gone by, and `is_wild` is the weather's switch.
// `marked` has the groves that were brushed and are waiting for midwinter, and `woken_by_brush`
// adds up this winter's strokes for the news. `ways_back` has the new years of the latest winters
// that were brushed. `true_new_year` is noted as each year begins. It's only there for the claims,
// and isn't stored.
pub type Timeline {
  pub readonly forest: Forest,
  pub readonly cohorts: List<Cohort> = [],
  pub readonly almanac: List<Emergence> = [],
  pub readonly upsets: List<Upset> = [],
  pub readonly weather: Weather = weather.calm,
  pub readonly phase: F64 = 0.0,
  pub readonly marked: List<Grove> = [],
  pub readonly is_brushing: Bool = false,
  pub readonly is_wild: Bool = false,
  pub readonly is_skipping: Bool = false,
  winter: Winter = :untouched,
  woken_by_brush: Woken = Woken {},
  has_show: Bool = false,
  ways_back: List<NewYear> = [],
  true_new_year: ProofOnly<NewYear?>,
  seed: Int,
}
  claim if @forest.year < 2090 { @weather.thawed.is_empty() and @weather.chilled.is_empty() }

  // While wild weather is off, no freak thaw is on its way, and nor is a cold summer.
  claim if not @is_wild { @weather.thawed.is_empty() }
  claim if not @is_wild and @forest.season is :winter | :spring { @weather.chilled.is_empty() }

  // A freak thaw comes before any stroke, or not at all.
  claim if not @weather.thawed.is_empty() { @winter is :untouched }

  // Nothing changes between the new year and its first thaw, so the copy that's made then is true.
  claim if @forest.season == :winter and not @forest.has_thawed.has(true) {
    @woken_by_brush.groves.is_empty() and identical(@true_new_year, some(as_new_year(self)))
  }
  claim if @winter is :untouched { not @forest.has_thawed.has(true) }
  claim if @winter is :freak_thawed(new_year) { identical(some(new_year), @true_new_year) }
  claim if @winter is not :brushed { @woken_by_brush.groves.is_empty() }
  claim @true_new_year is some(new_year) and new_year.forest.year == @forest.year

  // Once a winter has been brushed, the way back leads to its new year, before any freak thaw too.
  // Until then, no way back leads to this year, so a winter counts once.
  claim if @winter is :brushed {
    @ways_back.last() is some(latest) and identical(some(latest), @true_new_year)
  } else {
    every new_year in @ways_back { new_year.forest.year < @forest.year }
  }
  claim every later in 0..@ways_back.size {
    every earlier in 0..later {
      @ways_back[earlier].forest.year < @ways_back[later].forest.year
    }
  }

  // Whatever uses up a stroke leaves a way back to its winter, so no press passes over that winter.
  claim every method { keeps_way_back(old self, self) }
  claim @ways_back.size <= 10
  claim every method except [advance, pass_next_moment, begin_winter, take_back] {
    identical(@true_new_year, old @true_new_year)
  }
  claim every method except [advance, thaw_what_is_waiting, save_way_back, take_back] {
    identical(@ways_back, old @ways_back)
  }

pub fn Timeline.new(seed: Int) -> Timeline {
  forest = Forest()
  spec first = NewYear { forest }
  var timeline = Timeline { forest, true_new_year: proof_only(some(first)), seed }
  while timeline.forest.year < opening_year or timeline.phase < spring_begins {
    _ = timeline.pass_next_moment()
  }

  timeline.phase = opening_phase
  timeline
}

// The year and its fraction, as one number.
pub fn Timeline.now(self) -> F64 { F64(@forest.year) + @phase }

// The ground alone doesn't tell, since in summer everyone may be up in the trees.
pub fn Timeline.is_extinct(self) -> Bool { @cohorts.is_empty() and not @forest.has_eggs() }

pub fn Timeline.mark(edit self, grove: Grove) {
  if not @marked.has(grove) { @marked.push(grove) }
}

pub fn Timeline.set_brushing(edit self, is_held: Bool) { @is_brushing = is_held }
pub fn Timeline.set_skipping(edit self, is_on: Bool) { @is_skipping = is_on }

// Switching off cancels whatever of this year's weather hasn't happened yet.
pub fn Timeline.set_wild(edit self, is_on: Bool) {
  // What has happened stands, and switching on brings nothing before the new year.
  claim identical(self, Timeline { ..old self, is_wild: is_on, weather: @weather })
  claim if is_on or @forest.season is :summer | :autumn { @weather.chilled == old @weather.chilled }
  claim if is_on { @weather.thawed == old @weather.thawed }

  @is_wild = is_on
  if is_on { return }
  @weather.thawed.clear()
  if @forest.season is :winter | :spring { @weather.chilled.clear() }
}

pub fn Timeline.can_take_back(self) -> Bool {
  not @ways_back.is_empty() and not @is_brushing and @marked.is_empty()
}

pub fn Timeline.has_way_back_to(self, year: Int) -> Bool {
  @ways_back.any(new_year => new_year.forest.year == year)
}

// Returns to the new year of the latest winter that was brushed, and says whether it could.
pub fn Timeline.take_back(edit self) -> Bool {
  claim result == old (@ways_back.size > 0 and not @is_brushing and @marked.size == 0)
  claim if not result { identical(self, old self) }
  claim @is_wild == old @is_wild and @seed == old @seed
  claim if result {
    last = (old @ways_back).size - 1
    identical((old @ways_back)[last], as_new_year(self))
      and identical(@ways_back, (old @ways_back)[..last])
  }

  // Nothing of the strokes is left to thaw a grove, and the year begins as any other does.
  claim if result {
    not @forest.has_thawed.has(true) and @marked.is_empty() and not @is_skipping and @phase == 0.0
  }

  claim if result { has_own_weather(self) }

  if not @can_take_back() { return false }
  spec latest = @ways_back.last()
  NewYear { forest, cohorts, almanac, upsets } = @ways_back.remove(@ways_back.size - 1)
  self = Timeline {
    true_new_year: proof_only(latest),
    weather: weather_of(forest.year, @seed, @is_wild),
    forest,
    cohorts,
    almanac,
    upsets,
    is_wild: @is_wild,
    ways_back: replace(edit @ways_back, []),
    seed: @seed,
  }

  true
}

// Lets some seconds pass, and returns what happened in them.
pub fn Timeline.advance(edit self, seconds: F64, pace: Pace) -> List<Event> {
  var events = List<Event>(), seconds_left = seconds
  loop {
    // However many years this goes on for, no later winter takes the stroke's place.
    invariant keeps_way_back(old self, self)

    if @is_midwinter() { events.append(@thaw_what_is_waiting()) }
    speed = @years_per_second(pace)
    years_to_go = @next_moment() - @phase
    if speed * seconds_left <= years_to_go {
      @phase += speed * seconds_left
      return events
    }

    seconds_left -= years_to_go / speed
    events.append(@pass_next_moment())
  }
}

// The brush hurries the year on to midwinter and holds it there, so that one stroke is one thaw.
fn Timeline.years_per_second(self, pace: Pace) -> F64 {
  if @is_brushing or not @marked.is_empty() {
    return if @is_midwinter() { 0.0 } else { hurrying }
  }

  is_seeking_brood = @is_skipping and not @is_extinct()
  if is_seeking_brood or pace == :centuries { return Pace.centuries.years_per_second }

  slowest = match @forest.season {
    :winter if @forest.has_thawed.has(true) => lingering_on_thaw
    :spring if @has_show => lingering_on_spring
    :summer if @has_show => lingering_on_swarm
    else => pace.years_per_second
  }

  min(pace.years_per_second, slowest)
}

fn Timeline.is_midwinter(self) -> Bool { @forest.season == :winter and @phase >= midwinter }

fn Timeline.next_moment(self) -> F64 {
  match @forest.season {
    :winter => if @phase < midwinter { midwinter } else { spring_begins }
    :spring => summer_begins
    :summer => autumn_begins
    :autumn => 1.0
  }
}

fn Timeline.pass_next_moment(edit self) -> List<Event> {
  proved require @marked.is_empty() or not @is_midwinter()

  was_midwinter = @is_midwinter()
  @phase = @next_moment()
  match @forest.season {
    :winter => if was_midwinter { @begin_spring() } else { [] }
    :spring => @begin_summer()
    :summer => @begin_autumn()
    :autumn => {
      @begin_winter()
      []
    }
  }
}

// A freak thaw gives way to the brush, so that a stroke thaws just what it touches.
fn Timeline.thaw_what_is_waiting(edit self) -> List<Event> {
  proved require @forest.season == :winter

  // With wild weather off, nobody's brood is split unasked.
  claim every grove: Grove {
    if not @is_wild and not (old @marked).has(grove) {
      identical(@forest.roots[grove], (old @forest.roots)[grove])
    }
  }

  // A winter's first stroke adds a way back, and nothing else does.
  claim if not (old @marked).is_empty() { identical(@ways_back.last(), @true_new_year) }
  claim if not (old @marked).is_empty() and (old @ways_back).last()?.forest.year != @forest.year {
    identical(
      @ways_back[..@ways_back.size - 1],
      (old @ways_back)[max((old @ways_back).size - 9, 0)..],
    )
  } else {
    identical(@ways_back, old @ways_back)
  }

  claim every grove in old @marked {
    if @forest.has_thawed[grove] != (old @forest.has_thawed)[grove] {
      not @woken_by_brush.groves.is_empty()
    }
  }

  freak_thaw = replace(edit @weather.thawed, [])
  if not @marked.is_empty() {
    @save_way_back()
    marked = replace(edit @marked, [])
    return @thaw_by_brush(marked)
  }

  if @is_brushing or freak_thaw.is_empty() { [] } else { @thaw_by_weather(freak_thaw) }
}

// Only a winter's first stroke has anything to save.
fn Timeline.save_way_back(edit self) {
  proved require @forest.season == :winter and @weather.thawed.is_empty()

  if @winter is :untouched { @ways_back.push(@copy_new_year()) }
  match replace(edit @winter, :brushed) {
    :freak_thawed(new_year) => @ways_back.push(new_year)
    :untouched | :brushed => {}
  }

  if @ways_back.size > most_take_backs { _ = @ways_back.remove(0) }
}

fn Timeline.thaw_by_brush(edit self, groves: [Grove]) -> List<Event> {
  proved require @forest.season == :winter and @winter is :brushed

  woken = @wake(groves, :brush)
  @woken_by_brush.groves.extend(woken.groves)
  @woken_by_brush.already_due += woken.already_due
  if @woken_by_brush.groves.is_empty() { return [:already_awake(@forest.year)] }
  if woken.groves.is_empty() { return [] }
  [:thawed(woken.groves, @false_spring(@woken_by_brush, is_freak: false))]
}

fn Timeline.thaw_by_weather(edit self, groves: [Grove]) -> List<Event> {
  proved require @forest.season == :winter and @winter is :untouched and @weather.thawed.is_empty()

  @winter = :freak_thawed(@copy_new_year())
  woken = @wake(groves, :freak_thaw)
  [:thawed(woken.groves, @false_spring(woken, is_freak: true))]
}

fn Timeline.copy_new_year(self) -> NewYear {
  proved require @forest.season == :winter and @winter is :untouched

  NewYear { forest: @forest, cohorts: @cohorts, almanac: @almanac, upsets: @upsets }
}

// Thaws those of these groves that are still asleep, and marks that in the almanac.
fn Timeline.wake(edit self, groves: [Grove], cause: Cause) -> Woken {
  proved require @forest.season == :winter and @winter is not :untouched

  var thawed = List<Grove>()
  for grove in groves {
    invariant if thawed.is_empty() { identical(@forest, old @forest) }

    if @forest.thaw(grove) { thawed.push(grove) }
  }

  if thawed.is_empty() { return Woken {} }

  // The cohorts are still as they were before the thaw.
  already_due = @cohorts
    .filter(cohort => thawed.has(cohort.grove) and cohort.brood.summer == @forest.year)
    .sum(cohort => cohort.size)
  @cohorts = broods.census(@forest)
  upset = Upset { year: @forest.year, cause }
  if not @upsets.has(upset) { @upsets.push(upset) }
  Woken { groves: thawed, already_due }
}

fn Timeline.false_spring(self, woken: Woken, is_freak: Bool) -> FalseSpring {
  FalseSpring {
    year: @forest.year,
    groves: woken.groves.size,
    cicadas: @cohorts.filter(cohort => woken.groves.has(cohort.grove)).sum(cohort => cohort.size),
    already_due: woken.already_due,
    is_freak,
  }
}

fn Timeline.cicadas_due(self) -> Int {
  @cohorts.filter(cohort => cohort.brood.summer == @forest.year).sum(cohort => cohort.size)
}

fn Timeline.begin_spring(edit self) -> List<Event> {
  proved require @forest.season == :winter and @marked.is_empty()

  @forest.begin_spring()
  @cohorts = broods.census(@forest)
  @has_show = @cicadas_due() >= smallest_show
  if @cicadas_due() > 0 { @is_skipping = false }
  [:sap_rose]
}

fn Timeline.begin_summer(edit self) -> List<Event> {
  proved require @forest.season == :spring

  // The swarm that's shown and the news get the appetite of the birds that did the eating.
  claim every event in result {
    if event is :emerged(year, feast, appetite) {
      year == @forest.year and feast.eaten.size <= appetite == (old @forest.flock.birds) * 150
    }
  }

  // With wild weather off, nobody whose count is complete is kept down.
  claim every grove: Grove {
    every burrow in @forest.roots[grove].burrows {
      if not @is_wild and burrow is some(nymph) { not root.is_complete(nymph.kind, nymph.count) }
    }
  }

  (year, due, appetite) = (@forest.year, @cicadas_due(), @forest.flock.appetite())
  feast = @forest.begin_summer(@weather.soil())
  if due == 0 { return [] }

  @cohorts = broods.census(@forest)
  @almanac.retain(emergence => emergence.brood.summer > year - almanac_years)
  @almanac.append(almanac.emergences(year, feast))
  if @almanac.first() is some(oldest) { @upsets.retain(upset => upset.year >= oldest.brood.summer) }

  came_up = feast.eaten.size + feast.survivors.size
  var events = List<Event>()
  if came_up > 0 { events.push(:emerged(year, feast, appetite)) }
  if came_up < due {
    events.push(:held_back(due - came_up))
    @upsets.push(Upset { year, cause: :cold_summer })
  }

  events
}

fn Timeline.begin_autumn(edit self) -> List<Event> {
  proved require @forest.season == :summer

  if @forest.begin_autumn() == 0 { return [] }
  @cohorts = broods.census(@forest)
  [:hatched]
}

fn Timeline.begin_winter(edit self) {
  proved require @forest.season == :autumn
  claim has_own_weather(self)

  @forest.begin_winter()
  @phase = 0.0
  @winter = :untouched
  @woken_by_brush = Woken {}
  @weather = weather_of(@forest.year, @seed, @is_wild)

  // `as_new_year` can't be given self until its claims hold again, which takes this line.
  @true_new_year = proof_only(
    some(NewYear { forest: @forest, cohorts: @cohorts, almanac: @almanac, upsets: @upsets })
  )
}

// All that taking back restores, as it stands now.
spec fn as_new_year(timeline: Timeline) -> NewYear {
  NewYear {
    forest: timeline.forest,
    cohorts: timeline.cohorts,
    almanac: timeline.almanac,
    upsets: timeline.upsets,
  }
}

// A stroke that was waiting either still waits for the same winter, or has left a way back to it.
spec fn keeps_way_back(before: Timeline, after: Timeline) -> Bool {
  if before.marked.is_empty() { return true }
  if after.marked.is_empty() {
    after.ways_back.last()?.forest.year == stroke_year(before.forest)
  } else {
    stroke_year(after.forest) == stroke_year(before.forest)
  }
}

// The year of the winter that a stroke falls in, if it's made now.
spec fn stroke_year(forest: Forest) -> Int {
  if forest.season == :winter { forest.year } else { forest.year + 1 }
}

// Whether a year that has just begun has the weather that its seed and the switch give it.
spec fn has_own_weather(timeline: Timeline) -> Bool {
  if timeline.is_wild and timeline.forest.year >= 2090 {
    timeline.weather == weather.wild(timeline.seed, timeline.forest.year)
  } else {
    timeline.weather.thawed.is_empty() and timeline.weather.chilled.is_empty()
  }
}

fn weather_of(year: Int, seed: Int, is_wild: Bool) -> Weather {
  if is_wild and year >= first_wild_year { weather.wild(seed, year) } else { weather.calm }
}
