// Helpers for the tests that measure where the browser has put things.
import test_tabs { BoundingBox }

pub fn window_box(width: Int, height: Int) -> BoundingBox {
  BoundingBox { x: 0.0, y: 0.0, width: F64(width), height: F64(height) }
}

pub fn right_edge(box: BoundingBox) -> F64 { box.x + box.width }
pub fn bottom_edge(box: BoundingBox) -> F64 { box.y + box.height }
pub fn middle_x(box: BoundingBox) -> F64 { box.x + box.width / 2.0 }
pub fn middle_y(box: BoundingBox) -> F64 { box.y + box.height / 2.0 }
pub fn middle_of(box: BoundingBox) -> (F64, F64) { (middle_x(box), middle_y(box)) }

pub fn is_inside(inner: BoundingBox, outer: BoundingBox) -> Bool {
  outer.x <= inner.x
    and right_edge(inner) <= right_edge(outer)
    and outer.y <= inner.y
    and bottom_edge(inner) <= bottom_edge(outer)
}

// This is for things that may be scrolled up or down. It allows half a pixel for rounding.
pub fn is_between_sides(inner: BoundingBox, outer: BoundingBox) -> Bool {
  outer.x <= inner.x + 0.5 and right_edge(inner) <= right_edge(outer) + 0.5
}

// Whether the two share some of their heights, wherever they are from left to right.
pub fn are_level(one: BoundingBox, other: BoundingBox) -> Bool {
  one.y < bottom_edge(other) and other.y < bottom_edge(one)
}

pub fn is_clear_of(box: BoundingBox, others: [BoundingBox]) -> Bool {
  not others.any(other => other.overlaps(box))
}

pub fn are_apart(boxes: [BoundingBox]) -> Bool {
  for at, box in boxes {
    if not is_clear_of(box, boxes[..at]) { return false }
  }

  true
}

pub fn with_margin(box: BoundingBox, pixels: F64) -> BoundingBox {
  BoundingBox {
    x: box.x - pixels,
    y: box.y - pixels,
    width: box.width + pixels * 2.0,
    height: box.height + pixels * 2.0,
  }
}
