test "a wide window shows the whole forest, and a tall one a few groves" {
  expect Viewport.new(824.0, 496.0).camera() == picture
  tall = Viewport.new(390.0, 800.0).camera()
  expect 60 < tall.size.x < 90 and tall.size.y > picture.size.y
}

test "a place is drawn at the pixel that points at it, at any zoom" (x: u8, y: u8, scale: u8) {
  var viewport = Viewport.new(900.0, 500.0)
  viewport.follow(Motion { x: 200.0, y: 400.0, scale: F64(scale) })
  (back_x, back_y) = viewport.pixel_of(viewport.place_at(F64(x), F64(y)))
  expect (back_x - F64(x)).abs() < 0.1 and (back_y - F64(y)).abs() < 0.1
}
