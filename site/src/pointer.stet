// The mouse and the fingers, which brush thaws and move the view.
import browser
import extra/gestures
import ./controls
import ./double_clicks
import ./rules/root { Grove }
import ./scene/land

// What's known of a press: the grove that it began over, and all that decides what it means.
data Press {
  grove: Grove = 0,
  is_on_panel: Bool = false,
  is_rest_of_double_click: Bool = false,
  is_pinch: Bool = false,
  is_in_zoomed_soil: Bool = false,
}

type Meaning = brush | move_view

// A press that wasn't meant for the picture mustn't thaw it, though it may still move the view.
fn Press.meaning(self) -> Meaning {
  is_for_picture = not @is_on_panel and not @is_rest_of_double_click
  if is_for_picture and not @is_pinch and not @is_in_zoomed_soil { :brush } else { :move_view }
}

var pointers = gestures.Pointers.new()
var latest = Press {}

// The last grove that the brush touched, for as long as it's down.
var stroke_end: Grove? = none

pub live is_brushing = @stroke_end is not none
pub var is_over_panel = false

// The panels' words and chart let the pointer through, so that it can aim, zoom and pan there too.
fn is_on_panel(event: PointerEvent) -> Bool {
  document.query_selector_all(".masthead *, .dock *").any(part => {
    box = part.get_bounding_client_rect()
    box.left <= event.client_x < box.right and box.top <= event.client_y < box.bottom
  })
}

fn grove_under(event: PointerEvent) -> Grove {
  land.nearest_grove(controls.viewport.place_at(event.x, event.y).x)
}

// A quick stroke may jump several groves between two events, and thaws those too.
fn brush(grove: Grove) {
  from = @stroke_end else grove
  for crossed in min(from, grove)..=max(from, grove) { controls.thaw(crossed) }
  @stroke_end = grove
}

pub fn press(event: PointerEvent) {
  if event.button != 0 { return }
  @pointers.press(event)
  is_in_soil = controls.viewport.place_at(event.x, event.y).y > 0
  @latest = Press {
    grove: grove_under(event),
    is_on_panel: is_on_panel(event),
    is_rest_of_double_click: double_clicks.began_elsewhere(event),
    is_pinch: @pointers.count() > 1,
    is_in_zoomed_soil: is_in_soil and controls.viewport.is_zoomed(),
  }

  // A second finger ends the stroke that the first was making.
  if @latest.meaning() == :move_view { @stroke_end = none }
}

// A mouse sends this straight after `press`, and only now says how many clicks in a row it has
// made. A finger waits to brush until it moves or lifts, since it may be the first of a pinch.
pub fn press_mouse(event: PointerEvent) {
  if event.button != 0 or @pointers.count() == 0 { return }
  if double_clicks.began_elsewhere(event) { @latest.is_rest_of_double_click = true }
  if @latest.meaning() == :brush { brush(@latest.grove) }
}

pub fn move(event: PointerEvent) {
  controls.aim_at(grove_under(event))
  @is_over_panel = @pointers.count() == 0 and is_on_panel(event)
  motion = @pointers.move(event) else return
  if @latest.meaning() == :move_view { return controls.move_view(motion) }
  if @stroke_end is none { brush(@latest.grove) }
  brush(grove_under(event))
}

pub fn lift(event: PointerEvent) {
  was_tap = @pointers.lift(event)
  if was_tap and @latest.meaning() == :brush and @stroke_end is none {
    controls.thaw(grove_under(event))
  }

  @stroke_end = none
}

pub fn cancel(event: PointerEvent) {
  @pointers.cancel(event)
  @stroke_end = none
}

pub fn leave() { controls.aim_at(none) }

pub fn turn_wheel(event: PointerEvent) {
  event.prevent_default()
  controls.move_view(gestures.wheel(event, always_zooms: true))
}
