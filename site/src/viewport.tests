test "a wide window shows the whole forest, and a tall one a few groves" {
  expect Viewport.new(824.0, 496.0).camera() == picture
  tall = Viewport.new(390.0, 800.0).camera()
  expect 60 < tall.size.x < 90 and tall.size.y > picture.size.y
}

test "a place is drawn at the pixel that points at it, at any zoom" (x: u8, y: u8, scale: u8) {
  var viewport = Viewport.new(900.0, 500.0)
  viewport.follow(Motion { x: 200.0, y: 400.0, scale: F64(scale) })
  (back_x, back_y) = viewport.pixel_of(viewport.place_at(F64(x), F64(y)))
  expect (back_x - F64(x)).abs() < 0.1 and (back_y - F64(y)).abs() < 0.1
}

fn middle(viewport: Viewport) -> Vec2 {
  viewport.place_at(viewport.width / 2.0, viewport.height / 2.0)
}

fn is_on_middle_roots(viewport: Viewport) -> Bool {
  land.nearest_grove(middle(viewport).x) is 4 | 5 and 10 < middle(viewport).y < 35
}

test "in any window, zooming in heads for a middle grove's roots, even after a step back" {
  (width, height) = each((1280.0, 760.0), (390.0, 844.0), (2400.0, 400.0))
  var viewport = Viewport.new(width, height)
  step = each(1.25, 2.0)
  for scale in [step, step, 1.0 / step] { viewport.zoom_by(scale) }
  while viewport.can_zoom_in() { viewport.zoom_by(step) }
  expect is_on_middle_roots(viewport)
}

test "a view that has been moved zooms about its middle, until the whole picture is back" {
  var viewport = Viewport.new(1280.0, 760.0)
  viewport.zoom_by(2.0)
  viewport.follow(
    each(Motion { x: 100.0, y: 100.0, scale: 3.0 }, Motion { x: 900.0, y: 400.0, dx: 500.0 })
  )
  chosen = middle(viewport)
  for scale in [2.0, 0.5, 2.0] { viewport.zoom_by(scale) }
  expect (middle(viewport) - chosen).length() < 0.01 and not is_on_middle_roots(viewport)

  is_by_wheel = each(true, false)
  if is_by_wheel {
    viewport.follow(Motion { x: 0.0, y: 0.0, scale: 0.01 })
  } else {
    viewport.zoom_by(0.0)
  }

  viewport.zoom_by(2.0)
  expect is_on_middle_roots(viewport)
}
