import test_tabs { BrowserTab, css, wait }
import ./testing/browsing { open_calm_forest, open_forest, point_at, ruler_x }
import ./testing/looking { is_mint, is_orange, is_red, look_after }

test "a wide window shows the whole forest, and a tall one a few groves" {
  expect Viewport.new(824.0, 496.0).camera() == picture
  tall = Viewport.new(390.0, 800.0).camera()
  expect 60 < tall.size.x < 90 and tall.size.y > picture.size.y
}

test "a place is drawn at the pixel that points at it, at any zoom" (x: u8, y: u8, scale: u8) {
  var viewport = Viewport.new(900.0, 500.0)
  viewport.follow(Motion { x: 200.0, y: 400.0, scale: F64(scale) })
  (back_x, back_y) = viewport.pixel_of(viewport.place_at(F64(x), F64(y)))
  expect (back_x - F64(x)).abs() < 0.1 and (back_y - F64(y)).abs() < 0.1
}

fn middle(viewport: Viewport) -> Vec2 {
  viewport.place_at(viewport.width / 2.0, viewport.height / 2.0)
}

fn is_on_middle_roots(viewport: Viewport) -> Bool {
  land.nearest_grove(middle(viewport).x) is 4 | 5 and 10 < middle(viewport).y < 35
}

test "in any window, zooming in heads for a middle grove's roots, even after a step back" {
  (width, height) = each((1280.0, 760.0), (390.0, 844.0), (2400.0, 400.0))
  var viewport = Viewport.new(width, height)
  step = each(1.25, 2.0)
  for scale in [step, step, 1.0 / step] { viewport.zoom_by(scale) }
  while viewport.can_zoom_in() { viewport.zoom_by(step) }
  expect is_on_middle_roots(viewport)
}

test "a view that has been moved zooms about its middle, until the whole picture is back" {
  var viewport = Viewport.new(1280.0, 760.0)
  viewport.zoom_by(2.0)
  viewport.follow(
    each(Motion { x: 100.0, y: 100.0, scale: 3.0 }, Motion { x: 900.0, y: 400.0, dx: 500.0 })
  )
  chosen = middle(viewport)
  for scale in [2.0, 0.5, 2.0] { viewport.zoom_by(scale) }
  expect (middle(viewport) - chosen).length() < 0.01 and not is_on_middle_roots(viewport)

  is_by_wheel = each(true, false)
  if is_by_wheel {
    viewport.follow(Motion { x: 0.0, y: 0.0, scale: 0.01 })
  } else {
    viewport.zoom_by(0.0)
  }

  viewport.zoom_by(2.0)
  expect is_on_middle_roots(viewport)
}

test "the wheel zooms" with test_tabs {
  set_time_limit(8m)
  tab = open_calm_forest()
  point_at(tab, 30.0, -20.0)
  expect tab.is_disabled("Show all")
  tab.scroll_by(css("canvas"), 0.0, -200.0)
  expect not tab.is_disabled("Show all")
}

test "a pinch zooms in until the nymphs' red eyes show, and neither it nor a pan thaws anything"
    with test_tabs {
  set_time_limit(8m)
  tab = open_forest()
  canvas = css("canvas")
  tab.click("Pause")
  tab.finger_down(canvas, 750.0, 340.0)
  tab.finger_down(canvas, 758.0, 340.0, 2)
  tab.finger_move(canvas, 500.0, 340.0)
  tab.finger_up()
  tab.finger_up(2)
  tab.finger_down(canvas, 400.0, 250.0)
  tab.finger_move(canvas, 420.0, 270.0)
  tab.finger_up()
  look_after(tab, 2s)
  expect tab.is_visible("spring") and not tab.is_disabled("Show all")
  closeup = List.filled_by(400, k => tab.color_at(canvas, F64(k % 20) * 41.0, F64(k / 20) * 24.0))
  expect closeup.any(is_red) and closeup.count(is_mint) > 20

  tab.click("Show all")
  tab.finger_down(canvas, 140.0, 150.0)
  tab.finger_up()
  wait(1s)
  expect tab.has_text(css(".news"), "Your thaw wakes 1 grove")
}

// How many of a hundred places across the middle of a 1280 by 760 window have a nymph's color.
fn nymphs_across(tab: BrowserTab) -> Int {
  colors = List.filled_by(100, k => tab.color_at(css("canvas"), 390.0 + F64(k) * 5.0, 380.0))
  colors.count(color => is_orange(color) or is_mint(color))
}

test "each of four presses of Zoom in shows nymphs, and the last is near enough for their eyes"
    with test_tabs {
  set_time_limit(8m)
  tab = open_forest(width: 1280, height: 760)
  tab.click("Pause")
  wait(2s)
  home = ruler_x(tab)
  for _ in 0..4 {
    tab.click("Zoom in")
    look_after(tab, 200ms)
    expect nymphs_across(tab) >= 10
  }

  closeup =
    List.filled_by(400, k => tab.color_at(css("canvas"), F64(k % 20) * 64.0, F64(k / 20) * 32.0))
  expect closeup.any(color => color.r > 200 and color.g < 70)
  tab.click("Show all")
  expect ruler_x(tab) == home and tab.is_disabled("Show all")
}

test "the + key heads for the nymphs too, unless the view was moved, even before a resize"
    with test_tabs {
  set_time_limit(8m)
  is_moved = each(false, true)
  tab = open_forest()

  // By now Brood X has left its burrows.
  wait(3800ms)
  tab.press("+")
  if is_moved {
    for _ in 0..10 { tab.press("up") }
  }

  tab.resize(1280, 760)
  wait(200ms)
  for _ in 0..6 { tab.press("+") }
  look_after(tab, 200ms)
  expect (nymphs_across(tab) >= 10) == not is_moved
}

test "a window keeps its zoom when it's resized, unless it turns on its side" with test_tabs {
  set_time_limit(8m)
  tab = open_calm_forest(width: 1280, height: 760)
  tab.click("Zoom in")
  tab.resize(1000, 700)
  wait(200ms)
  expect tab.is_enabled("Show all")

  for (width, height) in [(700, 1000), (1000, 700)] {
    tab.resize(width, height)
    wait(200ms)
  }

  expect tab.is_disabled("Show all")
}
