// A brood is all the cicadas of one kind that will come up in the same summer. No cicada knows its
// brood. That follows from its count, so a thaw moves it to another, and two that meet become one.
import ./forest { Forest, Season }
import ./root { Grove, Kind, Root }

// Entomologists number the broods from this year: I to XVII for the seventeen-year kind, and XVIII
// to XXX for the thirteen-year kind.
const first_numbered_year = 1893
pub const brood_count = 30

pub data Brood { kind: Kind, summer: Int }

// A brood keeps its number from one generation to the next.
pub fn Brood.number(self) -> Int {
  claim 1 <= result <= brood_count

  first = if @kind == :seventeen { 1 } else { 18 }
  first + (@summer - first_numbered_year).floor_mod(@kind.pulses)
}

const roman_digits: List<Text> = ["", "I", "II", "III", "IV", "V", "VI", "VII", "VIII", "IX"]

pub fn Brood.numeral(self) -> Text { "X".repeat(@number() / 10) + roman_digits[@number() % 10] }
pub fn Brood.name(self) -> Text { "Brood {@numeral()}" }

// One generation of each brood, in the order of their numbers.
pub fn one_of_each(broods: [Brood]) -> List<Brood> {
  Map.of(broods, brood => (brood.number(), brood)).values().sorted_by(brood => brood.number())
}

// The summer that a nymph is due in, if every year to come has one pulse and warm soil.
pub fn summer_due(year: Int, season: Season, pulses_left: Int) -> Int {
  next_spring = if season == :winter { year } else { year + 1 }
  next_summer = if season is :winter | :spring { year } else { year + 1 }
  if pulses_left <= 0 { next_summer } else { next_spring + pulses_left - 1 }
}

// The nymphs of one kind on one root that have reached the same count.
pub data Cohort { grove: Grove, brood: Brood, count: Size, size: Size }

pub fn census(forest: Forest) -> List<Cohort> {
  var cohorts = List<Cohort>()
  for root in forest.roots {
    for kind in Kind.all {
      for count, size in sizes_by_count(root, kind) {
        summer = summer_due(forest.year, forest.season, kind.pulses - count)
        if size > 0 {
          cohorts.push(Cohort { grove: root.grove, brood: Brood { kind, summer }, count, size })
        }
      }
    }
  }

  cohorts
}

fn sizes_by_count(root: Root, kind: Kind) -> List<Size> {
  var sizes = List<Size>()
  for burrow in root.burrows {
    nymph = burrow else continue
    if nymph.kind != kind { continue }
    while sizes.size <= nymph.count { sizes.push(0) }
    sizes[nymph.count] += 1
  }

  sizes
}

pub data BroodSize { brood: Brood, size: Int }

// The broods that are underground, from the soonest to the latest.
pub fn forecast(cohorts: [Cohort]) -> List<BroodSize> {
  var sizes = Map<Brood, Int>()
  for cohort in cohorts { sizes.get_or_insert(cohort.brood, 0) += cohort.size }
  sizes
    .map((brood, size) => BroodSize { brood, size })
    .sorted_by(entry => (entry.brood.summer, entry.brood.number()))
}
