// What the viewer is doing. Handlers note it here, and `steer` passes it to the world on each
// frame.
import extra/gestures
import ./rules/root { Grove }
import ./scene/land
import ./timeline { Pace }
import ./viewport { Viewport }
import ./world { World }

pub var pace = Pace.years
pub var is_wild = true
pub var viewport = Viewport {}
pub var aimed_at: Grove? = none
pub var has_brushed = false

// The world starts over whenever this goes up.
pub var plantings = 0

var pointers = gestures.Pointers.new()
var is_panning = false
var pressed_grove: Grove = 0

// `stroke_end` is the last grove that the brush touched, for as long as it's down.
var stroke_end: Grove? = none

// These wait for the next frame.
type Order = thaw(Grove) | skip | stop_skipping
var orders: List<Order> = []

pub fn steer(edit world: World) {
  for order in replace(edit @orders, []) {
    match order {
      :thaw(grove) => world.timeline.mark(grove)
      :skip => world.timeline.is_skipping = true
      :stop_skipping => world.timeline.is_skipping = false
    }
  }

  world.timeline.is_wild = @is_wild
  world.timeline.is_brushing = @stroke_end is not none
  world.aimed_at = @aimed_at
}

pub fn set_pace(chosen: Pace) {
  @pace = chosen
  @orders.push(:stop_skipping)
}

// The pace has to be one that lingers, or the brood would be missed.
pub fn skip_to_next_brood() {
  if @pace != :seasons { @pace = :years }
  @orders.push(:skip)
}

pub fn set_wild(is_on: Bool) { @is_wild = is_on }

pub fn thaw(grove: Grove) {
  @orders.push(:thaw(grove))
  @has_brushed = true
}

pub fn move_aim(step: Int) {
  grove = @aimed_at else land.nearest_grove(@viewport.place_at(@viewport.width / 2.0, 0.0).x)
  @aimed_at = Grove.of(grove + step) else grove
}

pub fn replant() {
  @plantings += 1
  @pace = :years
}

// The zoom is kept, unless the window has turned on its side.
pub fn resize(width: F64, height: F64) {
  if (width, height) == (@viewport.width, @viewport.height) { return }
  has_turned = (width < height) != (@viewport.width < @viewport.height)
  @viewport = if has_turned {
    Viewport.new(width, height)
  } else {
    Viewport { width, height, zoom: @viewport.zoom }
  }
}

pub fn zoom_by(scale: F64) { @viewport.zoom_by(scale) }
pub fn move_view(motion: gestures.Motion) { @viewport.follow(motion) }

// ## The pointer

fn grove_under(event: PointerEvent) -> Grove {
  land.nearest_grove(@viewport.place_at(event.x, event.y).x)
}

// A quick stroke may jump several groves between two events, and thaws those too.
fn brush(grove: Grove) {
  from = @stroke_end else grove
  for crossed in min(from, grove)..=max(from, grove) { thaw(crossed) }
  @stroke_end = grove
}

// A drag brushes, unless it begins in the soil of a picture that's zoomed in, when it pans. A
// finger waits to brush until it moves or lifts, since it may be the first of a pinch.
pub fn press(event: PointerEvent) {
  if event.button != 0 { return }
  @pointers.press(event)
  is_in_soil = @viewport.place_at(event.x, event.y).y > 0
  @is_panning = @pointers.count() > 1 or (@viewport.is_zoomed() and is_in_soil)
  if @is_panning { @stroke_end = none } else if not event.touch { brush(grove_under(event)) }
  @pressed_grove = grove_under(event)
}

pub fn move(event: PointerEvent) {
  @aimed_at = grove_under(event)
  motion = @pointers.move(event) else return
  if @is_panning { return move_view(motion) }
  if @stroke_end is none { brush(@pressed_grove) }
  brush(grove_under(event))
}

pub fn lift(event: PointerEvent) {
  was_tap = @pointers.lift(event)
  if was_tap and not @is_panning and @stroke_end is none { thaw(grove_under(event)) }
  @stroke_end = none
}

pub fn cancel(event: PointerEvent) {
  @pointers.cancel(event)
  @stroke_end = none
}

pub fn leave() { @aimed_at = none }

pub fn turn_wheel(event: PointerEvent) {
  event.prevent_default()
  move_view(gestures.wheel(event, always_zooms: true))
}
