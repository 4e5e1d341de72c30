// What the viewer is doing. Handlers note it here, and `steer` passes it to the world on each
// frame.
import extra/gestures
import ./rules/root { Grove }
import ./scene/land
import ./timeline { Pace }
import ./viewport { Viewport }
import ./world { World }

pub var pace = Pace.years
pub var is_wild = true
pub var viewport = Viewport {}
pub var aimed_at: Grove? = none
pub var has_brushed = false
var pointers = gestures.Pointers.new()

// `stroke_end` is the last grove that the brush touched, for as long as it's down.
var stroke_end: Grove? = none

// These wait for the next frame.
type Order = thaw(Grove) | skip | stop_skipping
var orders: List<Order> = []

pub fn steer(edit world: World) {
  for order in replace(edit @orders, []) {
    match order {
      :thaw(grove) => world.timeline.mark(grove)
      :skip => world.timeline.is_skipping = true
      :stop_skipping => world.timeline.is_skipping = false
    }
  }

  world.timeline.is_wild = @is_wild
  world.timeline.is_brushing = @stroke_end is not none
  world.aimed_at = @aimed_at
}

pub fn set_pace(chosen: Pace) {
  @pace = chosen
  @orders.push(:stop_skipping)
}

// The pace has to be one that lingers, or the brood would be missed.
pub fn skip_to_next_brood() {
  if @pace != :seasons { @pace = :years }
  @orders.push(:skip)
}

pub fn set_wild(is_on: Bool) { @is_wild = is_on }

pub fn thaw(grove: Grove) {
  @orders.push(:thaw(grove))
  @has_brushed = true
}

pub fn resize(width: F64, height: F64) {
  if (width, height) != (@viewport.width, @viewport.height) {
    @viewport = Viewport { width, height }
  }
}

// ## The pointer

fn grove_under(event: PointerEvent) -> Grove {
  land.nearest_grove(@viewport.place_at(event.x, event.y).x)
}

// A quick stroke may jump several groves between two events, and thaws those too.
fn brush(grove: Grove) {
  from = @stroke_end else grove
  for crossed in min(from, grove)..=max(from, grove) { thaw(crossed) }
  @stroke_end = grove
}

pub fn press(event: PointerEvent) {
  if event.button != 0 { return }
  @pointers.press(event)
  brush(grove_under(event))
}

pub fn move(event: PointerEvent) {
  @aimed_at = grove_under(event)
  if @pointers.move(event) is not none { brush(grove_under(event)) }
}

pub fn lift(event: PointerEvent) {
  @pointers.lift(event)
  @stroke_end = none
}

pub fn cancel(event: PointerEvent) {
  @pointers.cancel(event)
  @stroke_end = none
}

pub fn leave() { @aimed_at = none }
