import test_tabs { css, wait }
import ./testing/browsing { open_forest, ruler_x, start_over, year_shown }

with test_tabs

test "the keys aim, thaw and zoom, and a new forest undoes it all" {
  set_time_limit(8m)
  tab = open_forest()
  for key in ["1", "[", "[", "t", "]", "t", "+"] { tab.press(key) }
  wait(1s)
  expect tab.has_text(css(".news"), "Your thaw wakes 2 groves") and not tab.is_disabled("Show all")
  expect tab.texts(css(".counts strong")) == ["Elm"]

  start_over(tab)
  wait(500ms)
  expect year_shown(tab) == 2072 and tab.texts(css(".numerals")) == ["X", "XIX"]
}

test "the keys still zoom after a button has been pressed" {
  set_time_limit(8m)
  tab = open_forest()
  tab.click("Pause")
  tab.press("+")
  expect not tab.is_disabled("Show all")
}

test "the keys work wherever Tab has left the focus" {
  set_time_limit(8m)
  tab = open_forest()
  home = ruler_x(tab)
  for _ in 0..20 {
    tab.press("tab")
    for (key, label) in [("2", "Seasons"), ("1", "Pause")] {
      tab.press(key)
      expect tab.texts(css("[aria-pressed=true]")) == [label]
    }

    tab.press("+")
    zoomed = ruler_x(tab)
    tab.press("right")
    expect ruler_x(tab) < zoomed < home
    tab.press("0")
    expect ruler_x(tab) == home
  }
}
