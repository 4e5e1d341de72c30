// A plain model of the forest's year, written from README.md, that the timeline is compared with.
// It keeps head counts in place of burrows. It takes the date from the timeline, along with which
// of a swarm were eaten, and works out all the rest for itself.
import ./rules/almanac { Upset }
import ./rules/flock { Feast }
import ./rules/forest { Season }
import ./rules/root { Grove, Kind }
import ./rules/weather { Weather }
import ./testing/running { first_seed_where }
import ./timeline { Event, FalseSpring, Pace, Timeline }

data Group { grove: Grove, kind: Kind, count: Int, size: Int }

fn Group.pulses_left(self) -> Int {
  (if @kind == :seventeen { 17 } else { 13 }) - @count
}

// An event, with a swarm boiled down to its numbers.
type Report =
  | thawed(List<Grove>, FalseSpring)
  | already_awake(Int)
  | sap_rose
  | held_back(Int)
  | emerged(year: Int, came_up: Int, eaten: Int, appetite: Int)
  | hatched

fn report(event: Event) -> Report {
  match event {
    :thawed(groves, so_far) => :thawed(groves, so_far)
    :already_awake(year) => :already_awake(year)
    :sap_rose => :sap_rose
    :held_back(cicadas) => :held_back(cicadas)
    :emerged(year, feast, appetite) =>
      :emerged(year, feast.eaten.size + feast.survivors.size, feast.eaten.size, appetite)
    :hatched => :hatched
  }
}

// What the ledger notes as each year begins.
data Opening { year: Int, groups: List<Group>, birds: Int, upsets: Set<Upset> }

type Ledger {
  seed: Int,
  groups: List<Group>,
  year: Int = 2072,
  season: Season = :spring,
  is_midwinter: Bool = false,
  birds: Int = 40,
  weather: Weather = Weather {},
  eggs: [[Int; 10]; 2] = [[0; 10]; 2],
  waiting: List<Grove> = [],
  thawed: List<Grove> = [],
  brushed: List<Grove> = [],
  due_at_new_year: List<Group> = [],
  upsets: Set<Upset> = Set(),
  opening: Opening? = none,
  brushed_winters: List<Opening> = [],
  reports: List<Report> = [],
}

// In the spring of 2072, Brood X has counted 17 and Brood XIX has counted 9.
fn Ledger.new(seed: Int) -> Ledger {
  var groups = List<Group>()
  for grove, size in [10_000, 10_000, 10_000, 9000, 7000, 6000, 5000, 3000, 0, 0] {
    groups.push(Group { grove, kind: :seventeen, count: 17, size })
    groups.push(Group { grove, kind: :thirteen, count: 9, size: 10_000 - size })
  }

  Ledger { seed, groups: groups.filter(group => group.size > 0) }
}

fn Ledger.size_under(self, groves: [Grove]) -> Int {
  @groups.filter(group => groves.has(group.grove)).sum(group => group.size)
}

fn Ledger.thaw(edit self, is_brushing: Bool) {
  is_freak = @waiting.is_empty() and not is_brushing
  groves =
    (if is_freak { @weather.thawed } else { @waiting }).filter(grove => not @thawed.has(grove))
  if not @waiting.is_empty() and @brushed_winters.last()?.year != @year {
    @brushed_winters.push(@opening else panic("a stroke came before any winter"))
    @brushed_winters = @brushed_winters[max(@brushed_winters.size - 10, 0)..]
  }

  if not @waiting.is_empty() and groves.is_empty() and @brushed.is_empty() {
    @reports.push(:already_awake(@year))
  }

  @waiting.clear()
  @weather.thawed.clear()
  if groves.is_empty() { return }
  for edit group in @groups {
    if groves.has(group.grove) { group.count += 1 }
  }

  @thawed.extend(groves)
  @upsets.add(Upset { year: @year, cause: if is_freak { :freak_thaw } else { :brush } })
  if not is_freak { @brushed.extend(groves) }
  told = if is_freak { groves } else { @brushed }
  already_due = @due_at_new_year.filter(group => told.has(group.grove)).sum(group => group.size)
  so_far = FalseSpring {
    year: @year,
    groves: told.size,
    cicadas: @size_under(told),
    already_due,
    is_freak,
  }

  @reports.push(:thawed(groves, so_far))
}

// How many of one kind would live if the meal were spaced evenly along the burrows.
fn usual_survivors(feast: Feast, meal: Int, kind: Kind) -> Int {
  swarm = (feast.eaten + feast.survivors).sorted_by(adult => (adult.grove, adult.burrow))
  var lived = 0
  for at, adult in swarm {
    if adult.kind == kind and meal * (at + 1) / swarm.size == meal * at / swarm.size { lived += 1 }
  }

  lived
}

fn Ledger.emerge(edit self, feast: Feast) {
  chilled = copy @weather.chilled
  due = @groups.filter(group => group.pulses_left() <= 0)
  came_up = due.filter(group => not chilled.has(group.grove)).sum(group => group.size)
  kept_down = due.filter(group => chilled.has(group.grove)).sum(group => group.size)
  sizes = Kind.all.map(
    kind => due
      .filter(group => group.kind == kind and not chilled.has(group.grove))
      .sum(group => group.size)
  )

  // The birds eat their usual meal, and then the rest of each remnant, but never overeat.
  meal = min(@birds * 150, (came_up * 7).ceil_div(8))
  remnants = Kind.all.filter(kind => 0 < sizes[Int(kind)] < 500)
  eaten = min(@birds * 150, meal + remnants.sum(kind => usual_survivors(feast, meal, kind)))
  expect not feast.survivors.any(adult => remnants.has(adult.kind))
  if came_up > 0 { @reports.push(:emerged(@year, came_up, eaten, @birds * 150)) }
  if kept_down > 0 { @reports.push(:held_back(kept_down)) }
  if kept_down > 0 { @upsets.add(Upset { year: @year, cause: :cold_summer }) }
  @groups.retain(group => group.pulses_left() > 0 or chilled.has(group.grove))
  @birds = (@birds + eaten / 300 - 5).clamp(40, 64)

  // A quarter fly next door, and if they can't be halved, the odd one goes left.
  var laid = [[0; 10]; 2]
  for kind in Kind.all {
    edit eggs = laid[Int(kind)]
    for grove in 0..10 {
      lived = feast.survivors.count(adult => adult.kind == kind and adult.grove == grove)
      eggs[grove] += (lived - lived / 4) * 3
      eggs[max(grove - 1, 0)] += (lived / 4).ceil_div(2) * 3
      eggs[min(grove + 1, 9)] += lived / 4 / 2 * 3
    }
  }

  @eggs = laid
}

fn Ledger.hatch(edit self) {
  var has_hatched = false
  for grove in 0..10 {
    (seventeens, thirteens) = (@eggs[0][grove], @eggs[1][grove])
    size = min(seventeens + thirteens, 10_000 - @size_under([grove]))
    if size == 0 { continue }
    share = size * seventeens / (seventeens + thirteens)
    @groups.push(Group { grove, kind: :seventeen, count: 0, size: share })
    @groups.push(Group { grove, kind: :thirteen, count: 0, size: size - share })
    has_hatched = true
  }

  @groups.retain(group => group.size > 0)
  if has_hatched { @reports.push(:hatched) }
}

fn Ledger.begin_year(edit self, is_wild: Bool) {
  @opening = Opening { year: @year, groups: @groups, birds: @birds, upsets: @upsets }
  (@season, @is_midwinter, @thawed, @brushed) = (:winter, false, [], [])
  @due_at_new_year = @groups.filter(group => group.pulses_left() <= 1)
  @weather = if is_wild and @year >= 2090 { weather.wild(@seed, @year) } else { Weather {} }
}

fn Ledger.take_back(edit self, is_brushing: Bool, is_wild: Bool) -> Bool {
  if is_brushing or not @waiting.is_empty() { return false }
  opening = @brushed_winters.pop() else return false
  (@year, @groups, @birds, @upsets) = (opening.year, opening.groups, opening.birds, opening.upsets)
  @begin_year(is_wild)
  true
}

// Catches up with a timeline that has passed no more than one season's start.
fn Ledger.follow(edit self, timeline: Timeline, events: [Event]) {
  if @is_midwinter { @thaw(timeline.is_brushing) }
  if @season != timeline.forest.season {
    @season = Season.all[(Int(@season) + 1) % 4]
    match @season {
      :winter => {
        @year += 1
        @begin_year(timeline.is_wild)
      }
      :spring => {
        for edit group in @groups { group.count += 1 }
        @reports.push(:sap_rose)
      }
      :summer => @emerge(
        if events.first() is some(:emerged(_, feast, _)) {
          feast
        } else {
          Feast { eaten: [], survivors: [] }
        }
      )
      :autumn => @hatch()
    }
  }

  @is_midwinter = @season == :winter and timeline.phase >= 0.04
  if @is_midwinter { @thaw(timeline.is_brushing) }
}

// The next summer that a group could come up in.
fn Ledger.summer_due(self, group: Group) -> Int {
  after_this_spring = group.pulses_left() - (if @season == :winter { 1 } else { 0 })
  @year + max(after_this_spring, if @season is :summer | :autumn { 1 } else { 0 })
}

// Runs one frame of both, and compares what's told and what the panels are given. A frame is
// shorter than any season, even at the top speed.
fn Ledger.run_frame(edit self, edit timeline: Timeline, pace: Pace) {
  told_before = @reports.size
  events = timeline.advance(0.011, pace) + timeline.advance(0.0, pace)
  @follow(timeline, events)
  expect events.map(report) == @reports[told_before..]
  expect (timeline.forest.year, timeline.forest.season, timeline.forest.flock.birds)
    == (@year, @season, @birds)
  expect timeline.upsets
    == @upsets.keys().filter(upset => upset.year >= timeline.almanac[0].brood.summer)
  expect timeline.cohorts
      .map(
        cohort => (
          Int(cohort.grove),
          cohort.brood.kind.name,
          Int(cohort.count),
          Int(cohort.size),
          cohort.brood.summer,
        )
      )
      .sorted()
    == @groups
      .map(
        group => (Int(group.grove), group.kind.name, group.count, group.size, @summer_due(group))
      )
      .sorted()
}

fn Ledger.follow_until(edit self, edit timeline: Timeline, date: F64, pace: Pace) {
  while timeline.now() < date { @run_frame(edit timeline, pace) }
}

// Counts the burrows themselves, since the timeline's cohorts are only a copy.
fn Ledger.check_burrows(self, timeline: Timeline) {
  expect timeline.forest.population() == @groups.sum(group => group.size)
  for group in @groups {
    expect group.size == timeline.forest.roots[group.grove].burrows.count(
      burrow => burrow?.kind == group.kind and burrow?.count == group.count
    )
  }
}

type Move =
  | tap(Grove)
  | drag(Grove)
  | lift
  | skip
  | flip_weather
  | take_back
  | watch(pace: Pace, frames: u8)

type Moves = List<Move> where it.size <= 16

fn Ledger.play(edit self, edit timeline: Timeline, move: Move) {
  match move {
    :tap(grove) | :drag(grove) => {
      timeline.set_brushing(move is :drag(_))
      timeline.mark(grove)
      if not @waiting.has(grove) { @waiting.push(grove) }
    }
    :lift => timeline.set_brushing(false)
    :skip => timeline.set_skipping(true)
    :flip_weather => {
      timeline.set_wild(not timeline.is_wild)

      // The ledger has already counted any weather that has happened, so it can forget it all.
      if not timeline.is_wild { @weather = Weather {} }
    }
    :take_back => {
      is_allowed = @take_back(timeline.is_brushing, timeline.is_wild)
      expect timeline.take_back() == is_allowed
      @run_frame(edit timeline, :paused)
    }
    :watch(pace, frames) => {
      for _ in 0..frames { @run_frame(edit timeline, pace) }
    }
  }
}

test "whatever the viewer does, the forest and its news agree with a plain ledger" (
  seed: u8,
  moves: Moves,
) {
  set_time_limit(8m)
  var timeline = Timeline.new(seed), ledger = Ledger.new(seed)
  for move in moves { ledger.play(edit timeline, move) }

  // Two seconds are enough for any grove that's still waiting to be thawed.
  ledger.play(edit timeline, :watch(:years, 180))
  expect ledger.waiting.is_empty()
  ledger.check_burrows(timeline)
}

// A seed that gives both a freak thaw and a cold summer in 2102, when Brood XIX is due.
fn seed_of_stormy_2102() -> Int {
  first_seed_where(
    seed => weather.wild(seed, 2102).thawed.has(4) and weather.wild(seed, 2102).chilled.has(6)
  )
}

test "wherever in a stormy year the switch is flipped, the forest agrees with the ledger" (
  frames_between_flips: [u8; 3],
) {
  set_time_limit(8m)
  seed = seed_of_stormy_2102()
  var timeline = Timeline.new(seed), ledger = Ledger.new(seed)
  ledger.follow_until(edit timeline, 2101.7, :centuries)
  for frames in frames_between_flips {
    ledger.play(edit timeline, :flip_weather)
    ledger.play(edit timeline, :watch(:years, frames))
  }

  ledger.play(edit timeline, :watch(:centuries, 20))
  ledger.check_burrows(timeline)
}

test "six centuries of wild weather and a few strokes agree with the ledger" {
  set_time_limit(8m)
  var timeline = Timeline.new(1), ledger = Ledger.new(1)
  ledger.play(edit timeline, :flip_weather)
  for round in 0..20 {
    moves: List<Move> = [
      :watch(:centuries, 250),
      :drag(round % 10),
      :watch(:years, 70),
      :drag(round * 3 % 10),
      :lift,
    ]
    for move in moves { ledger.play(edit timeline, move) }
    ledger.check_burrows(timeline)
  }

  // These are the cases whose figures are easiest to get wrong: a freak thaw, a thaw of groves that
  // aren't full, and a cold summer that only keeps some of a brood down.
  reports = ledger.reports
  expect ledger.upsets.size > timeline.upsets.size
  expect reports.any(told => told is :thawed(_, so_far) and so_far.is_freak)
  expect reports.any(told => told is :thawed(_, so_far) and so_far.cicadas < so_far.groves * 10_000)
  expect List
    .filled_by(
      reports.size - 1,
      at => reports[at] is :emerged(_, _, _, _) and reports[at + 1] is :held_back(_),
    )
    .has(true)
}

// The freak thaw wakes the elm and not the oak.
test "whichever strokes follow a freak thaw, the forest and its news agree with the ledger" {
  seed = seed_of_stormy_2102()
  var timeline = Timeline.new(seed), ledger = Ledger.new(seed)
  ledger.play(edit timeline, :flip_weather)
  ledger.follow_until(edit timeline, 2101.85, :centuries)
  ledger.follow_until(edit timeline, 2102.05, :years)
  for grove in [each(0, 4), each(0, 4), each(0, 4)] {
    ledger.play(edit timeline, :tap(grove))
    ledger.run_frame(edit timeline, :paused)
  }

  for _ in 0..2 { ledger.play(edit timeline, :take_back) }
}

// Each round brushes a winter that's some way into the stormy year or near it.
test "however strokes are taken back around a stormy year, the forest agrees with the ledger" (
  rounds: [(Grove, u8, Bool, Bool); 4],
) {
  set_time_limit(8m)
  seed = seed_of_stormy_2102()
  var timeline = Timeline.new(seed), ledger = Ledger.new(seed)
  ledger.play(edit timeline, :flip_weather)
  ledger.follow_until(edit timeline, 2101.85, :centuries)
  for (grove, frames, flips, is_taken_back) in rounds {
    moves: List<Move> = [
      :watch(:years, frames / 4),
      :tap(grove),
      :watch(:years, 60),
      :watch(:centuries, frames / 8),
    ]
    for move in moves { ledger.play(edit timeline, move) }
    if flips { ledger.play(edit timeline, :flip_weather) }
    if is_taken_back { ledger.play(edit timeline, :take_back) }
  }

  ledger.play(edit timeline, :watch(:centuries, 20))
  ledger.check_burrows(timeline)
}
