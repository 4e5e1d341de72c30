// The example in README.md, step by step.
import test_tabs { becomes_true, css, wait }
import ./testing/browsing { brush, open_forest, outlook_shown, year_shown }

with test_tabs

test "splitting off a first brood goes as the README shows, however soon the viewer pauses" {
  set_time_limit(8m)
  tab = open_forest(width: 1280, height: 760)
  wait(each(0s, 10s))
  tab.click("Pause")
  expect year_shown(tab) == 2072

  brush(tab, 0, 2)
  expect tab.texts(css(".news, .prospects")) == [
    "2073: Your thaw wakes 3 groves, and 30,000 cicadas count a year that never was.",
    "Broods that last if left alone: 3 of 3.",
  ]

  tab.click("Next brood")
  expect becomes_true(5s, () => tab.has_text(css(".news"), "2076: Brood XIX comes up"))
  tab.click("Next brood")
  expect becomes_true(
    5s,
    () => tab.is_visible("2088: Brood IX comes up, 30,000 strong. The birds are full after 6,000."),
  )

  tab.click("Take back")
  brush(tab, 0, 0)
  expect (year_shown(tab), outlook_shown(tab)) == (2073, "2 of 3. Brood IX dies out in 2190.")
}
