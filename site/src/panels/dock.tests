import test_tabs { css, wait }
import ../looking { brush, open_calm_forest, outlook_shown, pause_in }

with test_tabs

test "both of the first broods last, even while one is up in the trees" {
  set_time_limit(8m)
  tab = open_calm_forest()
  expect outlook_shown(tab) == "2 of 2."
  tab.press("3")
  wait(2s)
  expect tab.is_visible("40,000 underground") and outlook_shown(tab) == "2 of 2."
}

test "the line names the brood that the beech's thaw dooms, until it has died out" {
  set_time_limit(8m)
  tab = open_calm_forest()
  brush(tab, 3, 3)
  expect tab.texts(css(".prospects"))
    == ["Broods that last if left alone: 2 of 4. Brood IX dies out in 2207."]
  pause_in(tab, 2207)
  expect outlook_shown(tab) == "2 of 3. Brood IX dies out in 2207."
  tab.press("3")
  wait(3s)
  expect outlook_shown(tab) == "2 of 2."
}
