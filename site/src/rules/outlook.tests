import ./forest { Season }
import ./sketch { battered_forest, pass_season }

fn live_until(edit forest: Forest, year: Int, season: Season) -> List<Emergence> {
  var seen = List<Emergence>()
  while (forest.year, forest.season) != (year, season) { seen.append(pass_season(edit forest)) }
  seen
}

// A forest whose groves from `first` to `last` have just been thawed, in the winter of 2073.
fn thawed(first: Int, last: Int) -> Forest {
  var forest = Forest()
  _ = live_until(edit forest, 2073, :winter)
  for grove in first..=last { _ = forest.thaw(grove) }
  forest
}

fn fates(forest: Forest) -> List<(Text, Int, Int?)> {
  Outlook.of(forest).fates.map(fate => (fate.brood.numeral(), fate.next_size, fate.dies_out))
}

test "the two broods that the beech's thaw splits off dwindle and die out" {
  forest = thawed(3, 3)
  expect fates(forest)
    == [("IX", 9000, 2156), ("X", 51_000, none), ("XVIII", 1000, 2088), ("XIX", 39_000, none)]

  outlook = Outlook.of(forest)
  expect outlook.emergences.filter(entry => entry.brood.number() == 9).map(entry => entry.size())
    == [9000, 7386, 2079, 585, 165]
  expect outlook.greatest_loss()?.brood.numeral() == "IX"
}

test "of two doomed broods of one size, the lower number is named" {
  forest = thawed(6, 6)
  expect fates(forest).filter(fate => fate.2 is not none)
    == [("IX", 5000, 2122), ("XVIII", 5000, 2101)]
  expect Outlook.of(forest).greatest_loss()?.brood.numeral() == "IX"
}

test "the outlook ends with the autumn of this year plus 300, in each season" {
  var forest = thawed(5, 7)
  for season in Season.all {
    _ = live_until(edit forest, 2093, season)
    expect Outlook.of(forest).greatest_loss() is none
  }

  for season in Season.all {
    _ = live_until(edit forest, 2094, season)
    loss = Outlook.of(forest).greatest_loss()
    expect loss?.brood.numeral() == "IX" and loss?.dies_out == 2394
  }
}

test "a brood that's up in the trees is living, unless the birds get every one" {
  var forest = thawed(3, 3)
  _ = live_until(edit forest, 2139, :summer)
  expect fates(forest)[0] == ("IX", 165, 2156)
  _ = live_until(edit forest, 2156, :spring)
  expect fates(forest)[0] == ("IX", 165, 2156)
  _ = live_until(edit forest, 2156, :summer)
  expect fates(forest).map(fate => fate.0) == ["X", "XIX"]
}

test "a brood that never comes up again dies out in the summer that it's up" {
  brood = Brood { kind: :seventeen, summer: 2088 }
  expect Fate.of(brood, [], []) == Fate { brood, next_size: 0, dies_out: 2088 }
}

fn numbers_underground(forest: Forest) -> List<Int> {
  Set.of(broods.census(forest).map(cohort => cohort.brood.number())).keys().sorted()
}

// Lives through the three centuries, nymph by nymph, and compares them with what was foretold.
pub fn expect_comes_true(outlook: Outlook, take forest: Forest) {
  this_year = forest.year
  seen = live_until(edit forest, this_year + 300, :autumn)
  expect outlook.emergences == seen
  expect outlook.fates.filter(fate => fate.dies_out is none).map(fate => fate.brood.number())
    == numbers_underground(forest)

  // Every brood that comes up had a fate, which gave its next size and its last summer.
  for at, entry in seen {
    fate = outlook.fate_of(entry.brood) else panic("a brood had no fate")
    is_kin = seen.map(other => other.brood.number() == entry.brood.number())
    if not is_kin[..at].has(true) { expect fate.next_size == entry.size() }
    if not is_kin[at + 1..].has(true) {
      expect fate.dies_out is none or fate.dies_out == entry.brood.summer
    }
  }

  // No other brood had one, unless it was up in the trees.
  for fate in outlook.fates {
    expect fate.dies_out == this_year
      or seen.any(entry => entry.brood.number() == fate.brood.number())
  }
}

// These bring one up beside a brood that fills the birds, in 2088 and in 2309.
test "the outlook comes true when the birds have to make room for a remnant" {
  set_time_limit(2m)
  (first, last) = each((3, 3), (2, 6))
  forest = thawed(first, last)
  expect_comes_true(Outlook.of(forest), forest)
}

test "from any season of any history, a forest that's left alone does what the outlook said" (
  seed: u16,
  seasons: u8,
) {
  set_time_limit(8m)
  forest = battered_forest(seed, seasons)
  expect_comes_true(Outlook.of(forest), forest)
}
