import test_tabs { BrowserTab, becomes_true, css, wait }
import ../testing/browsing {
  brush, counts_shown, open_calm_forest, open_forest, outlook_shown, pause_in, point_at,
  point_at_trunk, tips_shown,
}

with test_tabs

test "both of the first broods last, even while one is up in the trees" {
  set_time_limit(8m)
  tab = open_calm_forest()
  expect outlook_shown(tab) == "2 of 2."
  tab.press("3")
  wait(2s)
  expect tab.is_visible("40,000 underground") and outlook_shown(tab) == "2 of 2."
}

test "the line names the brood that the beech's thaw dooms, until it has died out" {
  set_time_limit(8m)
  tab = open_calm_forest()
  brush(tab, 3, 3)
  expect tab.texts(css(".prospects"))
    == ["Broods that last if left alone: 2 of 4. Brood IX dies out in 2156."]
  pause_in(tab, 2156)
  expect outlook_shown(tab) == "2 of 3. Brood IX dies out in 2156."
  tab.press("3")
  wait(3s)
  expect outlook_shown(tab) == "2 of 2."
}

test "the forecast and a grove's counts follow a thaw" {
  set_time_limit(8m)
  tab = open_forest()
  tab.click("Wild weather")
  tab.click("Pause")
  expect tab.texts(css(".numerals")) == ["X", "XIX"]
  expect tab.is_visible("The birds can eat 6,000")

  // Brood X is ten times the birds' appetite, and heights go by the square root.
  (bar, line) =
    (tab.bounding_box(css(".forecast li:first-child .bar")), tab.bounding_box(css(".appetite")))
  expect 2.9 < bar.height / line.height < 3.3
  expect tab.is_visible("Drag across some trees to give them a false spring.")

  point_at(tab, -10.0, -20.0)
  tab.pointer_down()
  tab.pointer_up()
  wait(2s)
  expect tab.is_visible(
    "2073: Your thaw wakes 1 grove, and 10,000 cicadas count a year that never was."
  )
  expect counts_shown(tab) == ["Elm", "7,000 at 1 of 17", "3,000 at 10 of 13"]
  expect tab.is_visible("The birds can eat 8,250")
  expect tips_shown(tab) == [
    "Brood XVIII: 3,000 in 2075. The birds will eat 2,625. Dies out in 2101.",
    "Brood XIX: 37,000 in 2076. The birds will eat 7,200. Lasts.",
    "Brood IX: 7,000 in 2088. The birds will eat 5,353. Dies out in 2139.",
    "Brood X: 53,000 in 2089. The birds will eat 4,778. Lasts.",
  ]
}

test "pointing at a grove shows its counts before any thaw, along with how to make one" {
  set_time_limit(8m)
  tab = open_forest()
  point_at(tab, -10.0, -20.0)
  expect counts_shown(tab) == ["Elm", "7,000 at 17 of 17", "3,000 at 9 of 13"]
  expect tab.is_visible("Drag across some trees to give them a false spring.")
}

// The name of the grove whose counts are shown, and how many cicadas they add up to.
fn grove_shown(tab: BrowserTab) -> (Text, Int) {
  sizes =
    tab.texts(css(".counts > span")).filter_map(text => text.cut(' ').0.replace(",", "").to_int())
  (tab.texts(css(".counts > strong")).join(""), sizes.sum())
}

test "every grove that's aimed at shows its head count, by pointer or key, thaw or no thaw" {
  set_time_limit(8m)
  tab = open_forest()
  tab.press("1")
  names = [
    "Oak", "Hickory", "Maple", "Beech", "Elm", "Cherry", "Ash", "Walnut", "Sweetgum", "Linden",
  ]
  for _ in 0..2 {
    for grove in 0..10 {
      point_at_trunk(tab, grove)
      expect grove_shown(tab) == (names[grove], 10_000)
    }

    for grove in reverse 0..9 {
      tab.press("[")
      expect grove_shown(tab) == (names[grove], 10_000)
    }

    tab.press("t")
    wait(1s)
  }
}

test "a grove's counts leave out those that are up in the trees" {
  set_time_limit(8m)
  tab = open_calm_forest(width: 1280, height: 760)
  tab.press("3")
  expect becomes_true(5s, () => tab.is_visible("summer"))
  tab.press("1")
  point_at_trunk(tab, 0)
  expect counts_shown(tab) == ["Oak", "Nobody is counting here."]
  point_at_trunk(tab, 4)
  expect counts_shown(tab) == ["Elm", "3,000 at 9 of 13"]
}

test "a grove's counts give the largest three, and say if there are others" {
  set_time_limit(8m)
  tab = open_calm_forest(width: 1280, height: 760)
  brush(tab, 4, 4)
  pause_in(tab, 2090)
  point_at_trunk(tab, 4)
  expect tab.texts(css(".date > *")) == ["2090", "winter"]
  expect counts_shown(tab)
    == ["Elm", "3,708 at 1 of 17", "3,015 at 0 of 17", "2,827 at 0 of 13", "and others"]
}
