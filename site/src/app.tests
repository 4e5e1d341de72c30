// What the page does when it has no GPU, or loses the one that it had.
import test_tabs { open_tab, wait }
import ./testing/browsing { open_forest, start_over, year_shown }
import ./testing/looking { colors_around, is_blue, look_after }

with test_tabs

test "a browser with no GPU is told so" {
  tab = open_tab("/")
  wait(100ms)
  expect tab.is_visible("This page needs WebGPU.")
}

test "the forest outlives a GPU that's lost" {
  set_time_limit(8m)
  tab = open_forest()
  for key in ["1", "[", "t"] { tab.press(key) }
  wait(1s)
  tab.lose_gpu(missing_for: 1s)
  look_after(tab, 6s)
  expect year_shown(tab) == 2073
  expect colors_around(tab, -13.0, 30.0, 8.0).any(is_blue)
}

test "the forest outlives a GPU that's lost and found again while the tab is hidden" {
  set_time_limit(8m)
  tab = open_forest()
  for key in ["1", "[", "t"] { tab.press(key) }
  wait(1s)
  tab.hide()
  tab.lose_gpu(missing_for: 1s)
  wait(10s)
  tab.show()
  look_after(tab, 2s)
  expect year_shown(tab) == 2073
  expect colors_around(tab, -13.0, 30.0, 8.0).any(is_blue)
}

// The page looks for a new GPU every two seconds, so the tab comes back either before it has one or
// after. A new forest's painter is made before its first frame, which a hidden tab puts off.
test "whenever the GPU is lost, the page goes on once it has another" {
  set_time_limit(8m)
  (is_hidden, is_newly_planted, losses, time_away) =
    (each(true, false), each(true, false), each(1, 2), each(500ms, 5s))
  tab = open_forest()
  if is_newly_planted { start_over(tab) }

  if is_hidden { tab.hide() }
  for _ in 0..losses {
    tab.lose_gpu(missing_for: 1s)
    wait(time_away)
  }

  if is_hidden { tab.show() }
  wait(2500ms)
  tab.click("Next brood")
  wait(500ms)
  expect year_shown(tab) == 2076
}
