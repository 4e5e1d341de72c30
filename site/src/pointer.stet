// The mouse and the fingers, which brush thaws and move the view.
import extra/gestures
import ./controls
import ./rules/root { Grove }
import ./scene/land

var pointers = gestures.Pointers.new()
var is_panning = false
var pressed_grove: Grove = 0

// The last grove that the brush touched, for as long as it's down.
var stroke_end: Grove? = none

pub live is_brushing = @stroke_end is not none

fn grove_under(event: PointerEvent) -> Grove {
  land.nearest_grove(controls.viewport.place_at(event.x, event.y).x)
}

// A quick stroke may jump several groves between two events, and thaws those too.
fn brush(grove: Grove) {
  from = @stroke_end else grove
  for crossed in min(from, grove)..=max(from, grove) { controls.thaw(crossed) }
  @stroke_end = grove
}

// A drag brushes, unless it begins in the soil of a picture that's zoomed in, when it pans. A
// finger waits to brush until it moves or lifts, since it may be the first of a pinch.
pub fn press(event: PointerEvent) {
  if event.button != 0 { return }
  @pointers.press(event)
  is_in_soil = controls.viewport.place_at(event.x, event.y).y > 0
  @is_panning = @pointers.count() > 1 or (controls.viewport.is_zoomed() and is_in_soil)
  if @is_panning { @stroke_end = none } else if not event.touch { brush(grove_under(event)) }
  @pressed_grove = grove_under(event)
}

pub fn move(event: PointerEvent) {
  controls.aim_at(grove_under(event))
  motion = @pointers.move(event) else return
  if @is_panning { return controls.move_view(motion) }
  if @stroke_end is none { brush(@pressed_grove) }
  brush(grove_under(event))
}

pub fn lift(event: PointerEvent) {
  was_tap = @pointers.lift(event)
  if was_tap and not @is_panning and @stroke_end is none { controls.thaw(grove_under(event)) }
  @stroke_end = none
}

pub fn cancel(event: PointerEvent) {
  @pointers.cancel(event)
  @stroke_end = none
}

pub fn leave() { controls.aim_at(none) }

pub fn turn_wheel(event: PointerEvent) {
  event.prevent_default()
  controls.move_view(gestures.wheel(event, always_zooms: true))
}
