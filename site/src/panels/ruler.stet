// The years beside the first trunk, for reading the stripes by.
import shading { vec2 }
import ../controls
import ../scene/calendar
import ../scene/land

const years_between_marks = 25

pub view Ruler(year: Int) {
  // A mark is relabeled a little before its height is used again.
  latest_mark = (year + 5) / years_between_marks * years_between_marks

  <div class="ruler" aria-hidden="true">
    for back in 0..calendar.years / years_between_marks {
      marked = latest_mark - back * years_between_marks
      (x, y) = controls.viewport.pixel_of(vec2(land.grove_x(0) - 3.4, calendar.year_y(marked)))
      <span style.left="{x}px" style.top="{y}px">"{marked}"</span>
    }
  </div>
}
