// The speeds, and skipping to the next brood.
import test_tabs { css, wait }
import ./testing/browsing { open_calm_forest, open_forest, speed_shown, year_shown }

with test_tabs

test "the buttons pause, skip to the next brood, and speed through the years" {
  set_time_limit(8m)
  tab = open_forest()
  tab.click("Wild weather")
  tab.click("Pause")
  wait(3s)
  expect tab.is_visible("spring") and not tab.is_checked("Wild weather")

  tab.click("Next brood")
  wait(4s)
  expect tab.is_visible("2076: Brood XIX comes up, 40,000 strong. The birds are full after 6,000.")
  expect year_shown(tab) == 2076

  tab.click("Centuries")
  wait(3s)
  expect year_shown(tab) == 2112 and tab.count(css(".season")) == 0
}

test "the next brood can be skipped to while every cicada is up in the trees" {
  set_time_limit(8m)
  tab = open_forest()
  for _ in 0..2 {
    tab.click("Next brood")
    wait(1500ms)
  }

  wait(2s)
  expect year_shown(tab) == 2089 and tab.is_visible("0 underground")
  expect not tab.is_disabled("Next brood")
}

test "a skip keeps to Seasons or else goes on at Years, and choosing a speed ends it" {
  set_time_limit(8m)
  tab = open_calm_forest(width: 1280, height: 760)
  for label in ["Seasons", "Next brood"] { tab.click(label) }
  wait(1s)
  expect tab.texts(css(".date > *")) == ["2076", "spring"] and speed_shown(tab) == "Seasons"

  for label in ["Pause", "Next brood"] { tab.click(label) }
  expect speed_shown(tab) == "Years"
  wait(400ms)
  tab.click("Seasons")
  year = year_shown(tab)
  wait(2s)
  expect 2076 < year <= year_shown(tab) <= year + 1 < 2089
}
