import test_tabs { css, wait }
import ../testing/boxes { are_apart, is_inside, window_box }
import ../testing/browsing {
  brush, open_calm_forest, open_forest, outlook_shown, pause_in, thaw_next_winter, unfold_chart,
}

with test_tabs

test "both of the first broods last, even while one is up in the trees" {
  set_time_limit(8m)
  tab = open_calm_forest()
  expect outlook_shown(tab) == "2 of 2."
  tab.press("3")
  wait(2s)
  expect tab.is_visible("40,000 underground") and outlook_shown(tab) == "2 of 2."
}

test "the line names the brood that the beech's thaw dooms, until it has died out" {
  set_time_limit(8m)
  tab = open_calm_forest()
  brush(tab, 3, 3)
  expect tab.texts(css(".prospects"))
    == ["Broods that last if left alone: 2 of 4. Brood IX dies out in 2156."]
  pause_in(tab, 2156)
  expect outlook_shown(tab) == "2 of 3. Brood IX dies out in 2156."
  tab.press("3")
  wait(3s)
  expect outlook_shown(tab) == "2 of 2."
}

// A touch screen's buttons are larger. These sizes are on both sides of each at which "Take back"
// loses its words.
test "with a crowded chart, the dock's parts fit the window, and the buttons share a row" {
  set_time_limit(8m)
  tab = open_forest(has_touch_screen: each(false, true))
  unfold_chart(tab)
  for first in [6, 7, 8] { thaw_next_winter(tab, first, 9) }
  for (width, height) in [
    (320, 568), (385, 700), (386, 700), (568, 320), (640, 360), (641, 360), (844, 390), (1000, 400),
    (1001, 400), (1280, 760),
  ] {
    tab.resize(width, height)
    boxes = tab.bounding_boxes(css(".time, .story, .forecast ol, .forecast figcaption, .prospects"))
    expect boxes.all(box => is_inside(box, window_box(width, height))) and are_apart(boxes)
    expect not tab.overflows_horizontally(css(".dock, .time, .prospects"))
    expect tab.bounding_box("Take back").y.is_near(tab.bounding_box("Next brood").y, 2.0)
  }
}
