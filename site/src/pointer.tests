import test_tabs { BoundingBox, BrowserTab, css, wait }
import ./testing/boxes { is_clear_of, middle_of }
import ./testing/browsing {
  counts_shown, open_calm_forest, open_forest, outlook_shown, point_at_trunk, speed_shown,
  year_shown,
}

with test_tabs

// Waits for as long as a stroke would take to hurry the year on.
fn is_untouched(tab: BrowserTab) -> Bool {
  wait(600ms)
  tab.texts(css(".date > *")) == ["2072", "spring"] and tab.is_disabled("Take back")
}

test "a click on the words thaws nothing, and one on the oak's trunk does" {
  set_time_limit(8m)
  tab = open_calm_forest(width: 1280, height: 760)
  for words in ["h1", ".date strong", ".news", ".hint", "figcaption", ".prospects"] {
    (x, y) = middle_of(tab.bounding_box(css(words)))
    make(tab, :click, x, y)
    expect (words, is_untouched(tab)) == (words, true)
  }

  make(tab, :click, 102.0, 300.0)
  wait(1s)
  expect tab.has_text(css(".news"), "2073: Your thaw wakes 1 grove")
  expect outlook_shown(tab) == "2 of 3. Brood IX dies out in 2190."
}

test "a double click on a button that closes a dialog thaws nothing" {
  set_time_limit(8m)
  tab = open_calm_forest(width: 1280, height: 760)
  for opener in ["Almanac", "How it works"] {
    tab.click(opener)
    tab.double_click("Close")
    expect is_untouched(tab) and tab.count(css("dialog")) == 0
  }

  for label in ["How it works", "Start a new forest"] { tab.click(label) }
  tab.double_click("Start over")
  expect is_untouched(tab) and tab.count(css("dialog")) == 0
}

type Gesture = click | tap | mouse_drag | finger_drag

// A drag ends among the trunks.
fn make(tab: BrowserTab, gesture: Gesture, x: F64, y: F64) {
  canvas = css("canvas")
  if gesture is :tap | :finger_drag {
    tab.finger_down(canvas, x, y)
    if gesture == :finger_drag { tab.finger_move(canvas, 200.0, 300.0) }
    tab.finger_up()
  } else {
    tab.point_at(canvas, x, y)
    tab.pointer_down()
    if gesture == :mouse_drag { tab.point_at(canvas, 200.0, 300.0) }
    tab.pointer_up()
  }
}

test "no press that begins on any part of a panel thaws anything" {
  set_time_limit(8m)
  (width, height) = each((1280, 760), (390, 844))
  tab = open_calm_forest()
  tab.resize(width, height)
  wait(100ms)
  controls = tab.bounding_boxes(css("button, label, .forecast li"))

  // The controls take their own presses.
  spots = tab.bounding_boxes(css(".masthead *, .dock *")).map(middle_of).filter(((x, y)) => {
    fingertip = BoundingBox { x: x - 4.0, y: y - 4.0, width: 8.0, height: 8.0 }
    is_clear_of(fingertip, controls)
  })

  expect spots.size >= 12
  for gesture in Gesture.all {
    for (x, y) in spots { make(tab, gesture, x, y) }
    expect (gesture, is_untouched(tab)) == (gesture, true)
  }
}

test "any press on the sky, the ruler or the soil thaws, even between the panels' words" {
  set_time_limit(8m)
  gesture = each(Gesture.all)
  tab = open_calm_forest(width: 1280, height: 760)
  for (x, y) in [(400.0, 25.0), middle_of(tab.bounding_box(css(".ruler strong"))), (200.0, 635.0)] {
    make(tab, gesture, x, y)
    wait(700ms)
    expect tab.has_text(css(".news"), "2073: Your thaw wakes")
    tab.press("u")
    wait(200ms)
    expect tab.is_visible("2073: Your thaw is taken back.")
  }
}

test "a stroke crosses the words, and a pinch that has a finger on them only zooms" {
  set_time_limit(8m)
  (tab, canvas) = (open_calm_forest(width: 1280, height: 760), css("canvas"))
  (x, y) = middle_of(tab.bounding_box(css(".prospects")))
  tab.finger_down(canvas, x, y)
  tab.finger_down(canvas, x, 350.0, 2)
  tab.finger_move(canvas, x, 200.0, 2)
  for finger in [1, 2] { tab.finger_up(finger) }
  expect is_untouched(tab) and tab.is_enabled("Show all")

  tab.press("0")
  tab.point_at(canvas, 102.0, 300.0)
  tab.pointer_down()
  tab.point_at(canvas, x, y)
  tab.pointer_up()
  wait(1s)
  expect tab.has_text(css(".news"), "2073: Your thaw wakes 9 groves")
}

fn double_tap(tab: BrowserTab, label: Str) {
  tab.focus(label)
  (x, y) = middle_of(tab.bounding_box(label))
  tab.tap(label)
  wait(150ms)
  tab.finger_down(css("html"), x + 3.0, y)
  tab.finger_up()
}

// On a phone, what's under a dialog's button may be one of the dock's.
test "whatever closes a dialog, the second click or tap does nothing to what was under it" {
  set_time_limit(8m)
  ((width, height), is_finger) = (each((1280, 760), (390, 844), (390, 664)), each(false, true))
  tab = open_calm_forest()
  tab.resize(width, height)
  for labels in [["Almanac", "Close"], ["How it works", "Close"]] {
    tab.click(labels[0])
    if is_finger { double_tap(tab, labels[1]) } else { tab.double_click(labels[1]) }
    expect is_untouched(tab) and tab.count(css("dialog")) == 0
    expect speed_shown(tab) == "Pause" and not tab.is_checked("Wild weather")
  }
}

test "a moment after a dialog has closed, a press where its button was thaws again" {
  set_time_limit(8m)
  tab = open_calm_forest(width: 1280, height: 760)
  for label in ["How it works", "Start a new forest"] { tab.click(label) }
  (x, y) = middle_of(tab.bounding_box("Start over"))
  tab.click("Start over")
  wait(700ms)
  make(tab, each(Gesture.click, :tap), x, y)
  wait(1s)
  expect tab.has_text(css(".news"), "2073: Your thaw wakes 1 grove")
}

test "a stroke holds the year at midwinter, and lets go however it ends" {
  set_time_limit(8m)
  is_interrupted = each(true, false)
  tab = open_forest()
  canvas = css("canvas")
  if is_interrupted {
    tab.finger_down(canvas, 140.0, 150.0)
    tab.finger_move(canvas, 220.0, 150.0)
  } else {
    tab.point_at(canvas, 140.0, 150.0)
    tab.pointer_down()
    tab.point_at(canvas, 220.0, 150.0)
  }

  wait(4s)
  expect year_shown(tab) == 2073 and tab.is_visible("winter")

  // Either a call comes in, or the mouse is let go over a panel.
  if is_interrupted {
    tab.cancel_touch()
  } else {
    tab.point_at(css(".time"), 5.0, 5.0)
    tab.pointer_up()
  }

  wait(2500ms)
  expect year_shown(tab) == 2073 and tab.is_visible("spring")
}

test "a right click on a trunk thaws nothing" {
  set_time_limit(8m)
  tab = open_calm_forest(width: 1280, height: 760)
  point_at_trunk(tab, 0)
  tab.right_click(css("canvas"))
  wait(400ms)
  expect counts_shown(tab)[0] == "Oak" and is_untouched(tab)
}
