// The years beside the first trunk, for reading the stripes by.
import shading { vec2 }
import ../controls
import ../scene/calendar
import ../scene/land

const years_between_marks = 25
const from_trunk: F32 = 3.4

// A label is at most this many pixels high, including the gap to the next.
const tallest_label = 16.5
const font_size = 12.0

pub view Ruler(year: Int) {
  // A mark is relabeled a little before its height is used again.
  latest_mark = (year + 5) / years_between_marks * years_between_marks
  (left, now_y) = pixel_of(year, -from_trunk)

  // In a small window the labels shrink, so that each fits between its neighbors.
  between_marks = pixel_of(0, 0).1 - pixel_of(years_between_marks, 0).1
  label_height = min(between_marks, tallest_label)

  <div
    class="ruler"
    aria-hidden="true"
    style.font-size="{font_size * label_height / tallest_label}px"
  >
    for back in 0..calendar.years / years_between_marks {
      marked = latest_mark - back * years_between_marks
      (right, y) = pixel_of(marked, from_trunk)

      // A year that's in the way of "Now" moves across the trunk.
      is_across = (y - now_y).abs() < label_height
      x = if is_across { right } else { left }
      <span class.across={is_across} style.left="{x}px" style.top="{y}px">"{marked}"</span>
    }
    <strong style.left="{left}px" style.top="{now_y}px">"Now"</strong>
  </div>
}

// The pixel at a year's height, this far to the right of the trunk's middle.
fn pixel_of(year: Int, offset: F32) -> (F64, F64) {
  controls.viewport.pixel_of(vec2(land.grove_x(0) + offset, calendar.year_y(year)))
}
