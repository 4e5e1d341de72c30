// A click may close a dialog or remove its own button, and then the second click of a double click
// lands on whatever was under it. Stet ignores that on a control, and this tells it on the picture.
import browser

// A browser counts a finger's taps too late, so clicks are also paired by their time and place.
const longest_gap_ms = 500.0
const mouse_reach = 8.0
const finger_reach = 40.0

// The latest click, unless it was meant for the picture.
var first: PointerEvent? = none

// This is given each `pointerup`, since a dialog's `click` doesn't reach the page.
pub fn note(click: PointerEvent) {
  is_on_picture = browser.event_of(click.handle)?.target?.as<HTMLCanvasElement>() is not none
  @first = if is_on_picture and not began_elsewhere(click) { none } else { click }
}

// Whether a press on the picture is the rest of a double click that began somewhere else.
pub fn began_elsewhere(press: PointerEvent) -> Bool {
  click = @first else return false
  reach = if press.touch or press.pen { finger_reach } else { mouse_reach }
  is_near = (press.client_x - click.client_x).hypot(press.client_y - click.client_y) <= reach
  press.click_count > 1 or (is_near and press.time_stamp - click.time_stamp <= longest_gap_ms)
}
