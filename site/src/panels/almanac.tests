import test_tabs { css, wait }
import ../rules/broods { Brood }
import ../rules/root { Kind }
import ../testing/browsing { open_forest }

with test_tabs

test "the almanac lists each emergence, with the latest first" {
  set_time_limit(8m)
  tab = open_forest()
  wait(1800ms)
  tab.click("Almanac")
  cells = tab.texts(css("dialog tbody td"))
  expect cells[..5] == ["2072", "X", "60,000", "6,000", "90%"]
  expect cells[5..10] == ["2063", "XIX", "40,000", "6,000", "85%"]
  tab.click("Close")
  expect tab.count(css("dialog")) == 0
}

test "the almanac sorts its broods by number" {
  set_time_limit(8m)
  tab = open_forest()
  for key in ["[", "t", "4"] { tab.press(key) }
  wait(2500ms)
  tab.click("Almanac")
  tab.click("Brood")
  numerals = tab.texts(css("dialog tbody td:nth-child(2)"))
  expect Set.of(numerals).keys() == ["IX", "X", "XVIII", "XIX"]
}

// The number that a cell stands for, whether it's in digits or is a brood's numeral.
fn cell_value(text: Str) -> Int {
  broods = Kind.all.flat_map(kind => List.filled_by(kind.pulses, summer => Brood { kind, summer }))
  if broods.first_where(brood => brood.numeral() == text) is some(brood) { return brood.number() }
  text.replace(",", "").replace("%", "").to_int() else panic("a cell has no number")
}

test "each of the almanac's columns sorts by value, both ways" {
  set_time_limit(8m)
  tab = open_forest()
  for key in ["[", "t", "4"] { tab.press(key) }
  wait(2500ms)
  tab.click("Almanac")
  for at, heading in ["Year", "Brood", "Came up", "Eaten", "Lived"] {
    cells = css("dialog tbody td:nth-child({at + 1})")
    tab.click(heading)
    one_way = tab.texts(cells).map(text => cell_value(text))
    tab.click(heading)
    other_way = tab.texts(cells).map(text => cell_value(text))
    expect one_way.size > 10 and one_way == one_way.sorted() and other_way == one_way.reversed()
  }
}
