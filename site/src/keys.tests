import test_tabs { css, wait }
import ./testing/browsing {
  counts_shown, open_calm_forest, open_forest, outlook_shown, ruler_x, speed_shown, start_over,
  year_shown,
}

with test_tabs

test "the keys aim, thaw and zoom, and a new forest undoes it all" {
  set_time_limit(8m)
  tab = open_forest()
  for key in ["1", "[", "[", "t", "]", "t", "+"] { tab.press(key) }
  wait(1s)
  expect tab.has_text(css(".news"), "Your thaw wakes 2 groves") and not tab.is_disabled("Show all")
  expect tab.texts(css(".counts strong")) == ["Elm"]

  start_over(tab)
  wait(500ms)
  expect year_shown(tab) == 2072 and tab.texts(css(".numerals")) == ["X", "XIX"]
}

test "the keys still zoom after a button has been pressed" {
  set_time_limit(8m)
  tab = open_forest()
  tab.click("Pause")
  tab.press("+")
  expect not tab.is_disabled("Show all")
}

test "the keys work wherever Tab has left the focus" {
  set_time_limit(8m)
  tab = open_forest()
  home = ruler_x(tab)
  for _ in 0..20 {
    tab.press("tab")
    for (key, label) in [("2", "Seasons"), ("1", "Pause")] {
      tab.press(key)
      expect speed_shown(tab) == label
    }

    tab.press("+")
    zoomed = ruler_x(tab)
    tab.press("right")
    expect ruler_x(tab) < zoomed < home
    tab.press("0")
    expect ruler_x(tab) == home
  }
}

test "T thaws only a grove that's aimed at, and the aim stops at each end of the forest" {
  set_time_limit(8m)
  tab = open_calm_forest(width: 1280, height: 760)
  tab.press("t")
  wait(1s)
  expect counts_shown(tab).is_empty() and tab.is_disabled("Take back")
  expect tab.texts(css(".date > *")) == ["2072", "spring"]

  for _ in 0..12 { tab.press("[") }
  expect counts_shown(tab) == ["Oak", "10,000 at 17 of 17"]
  for _ in 0..12 { tab.press("]") }
  expect counts_shown(tab) == ["Linden", "10,000 at 9 of 13"]
  tab.press("t")
  wait(1s)
  expect outlook_shown(tab) == "2 of 3. Brood XVIII dies out in 2140."
}
