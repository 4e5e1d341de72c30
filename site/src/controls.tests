// The speeds, and skipping to the next brood.
import test_tabs { css, wait }
import ./testing/browsing { open_forest, year_shown }

with test_tabs

test "the buttons pause, skip to the next brood, and speed through the years" {
  set_time_limit(8m)
  tab = open_forest()
  tab.click("Wild weather")
  tab.click("Pause")
  wait(3s)
  expect tab.is_visible("spring") and not tab.is_checked("Wild weather")

  tab.click("Next brood")
  wait(4s)
  expect tab.is_visible("2076: Brood XIX comes up, 40,000 strong. The birds are full after 6,000.")
  expect year_shown(tab) == 2076

  tab.click("Centuries")
  wait(3s)
  expect year_shown(tab) == 2112 and tab.count(css(".season")) == 0
}

test "the next brood can be skipped to while every cicada is up in the trees" {
  set_time_limit(8m)
  tab = open_forest()
  for _ in 0..2 {
    tab.click("Next brood")
    wait(1500ms)
  }

  wait(2s)
  expect year_shown(tab) == 2089 and tab.is_visible("0 underground")
  expect not tab.is_disabled("Next brood")
}
