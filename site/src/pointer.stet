// The mouse and the fingers, which brush thaws and move the view.
import browser
import extra/gestures
import ./controls
import ./double_clicks
import ./rules/root { Grove }
import ./scene/land

var pointers = gestures.Pointers.new()
var is_panning = false
var pressed_grove: Grove = 0

// The last grove that the brush touched, for as long as it's down.
var stroke_end: Grove? = none

pub live is_brushing = @stroke_end is not none
pub var is_over_panel = false

// The panels' words and chart let the pointer through, so that it can aim, zoom and pan there too.
fn is_on_panel(event: PointerEvent) -> Bool {
  document.query_selector_all(".masthead *, .dock *").any(part => {
    box = part.get_bounding_client_rect()
    box.left <= event.client_x < box.right and box.top <= event.client_y < box.bottom
  })
}

fn grove_under(event: PointerEvent) -> Grove {
  land.nearest_grove(controls.viewport.place_at(event.x, event.y).x)
}

// A quick stroke may jump several groves between two events, and thaws those too.
fn brush(grove: Grove) {
  from = @stroke_end else grove
  for crossed in min(from, grove)..=max(from, grove) { controls.thaw(crossed) }
  @stroke_end = grove
}

// A drag brushes, unless it begins in the soil of a picture that's zoomed in, or wasn't meant for
// the picture, when it only pans.
pub fn press(event: PointerEvent) {
  if event.button != 0 { return }
  @pointers.press(event)
  is_in_soil = controls.viewport.place_at(event.x, event.y).y > 0
  is_stray = is_on_panel(event) or double_clicks.is_stray(event)
  @is_panning = is_stray or @pointers.count() > 1 or (controls.viewport.is_zoomed() and is_in_soil)
  if @is_panning { @stroke_end = none }
  @pressed_grove = grove_under(event)
}

// A mouse sends this straight after `press`, and only now says how many clicks in a row it has
// made. A finger waits to brush until it moves or lifts, since it may be the first of a pinch.
pub fn press_mouse(event: PointerEvent) {
  if event.button != 0 or @pointers.count() == 0 { return }
  if double_clicks.is_stray(event) { @is_panning = true }
  if not @is_panning { brush(@pressed_grove) }
}

pub fn move(event: PointerEvent) {
  controls.aim_at(grove_under(event))
  @is_over_panel = @pointers.count() == 0 and is_on_panel(event)
  motion = @pointers.move(event) else return
  if @is_panning { return controls.move_view(motion) }
  if @stroke_end is none { brush(@pressed_grove) }
  brush(grove_under(event))
}

pub fn lift(event: PointerEvent) {
  was_tap = @pointers.lift(event)
  if was_tap and not @is_panning and @stroke_end is none { controls.thaw(grove_under(event)) }
  @stroke_end = none
}

pub fn cancel(event: PointerEvent) {
  @pointers.cancel(event)
  @stroke_end = none
}

pub fn leave() { controls.aim_at(none) }

pub fn turn_wheel(event: PointerEvent) {
  event.prevent_default()
  controls.move_view(gestures.wheel(event, always_zooms: true))
}
