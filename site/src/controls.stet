// What the viewer is doing. Handlers note it here, and `steer` passes it to the world on each
// frame.
import extra/gestures
import ./pointer
import ./readings
import ./rules/root { Grove }
import ./scene/land
import ./timeline { Pace }
import ./viewport { Viewport }
import ./world { World }

pub var pace = Pace.years
pub var is_wild = true
pub var viewport = Viewport {}
pub var aimed_at: Grove? = none
pub var has_brushed = false

// The world starts over whenever this goes up.
pub var plantings = 0

// These wait for the next frame, and are then carried out in turn, so it's as if each had been done
// at once. Switching wild weather off cancels this year's even if it's back on by that frame, and
// a year that's taken back begins under the switch as it stood at the press.
type Order = thaw(Grove) | skip | stop_skipping | set_wild(is_on: Bool) | take_back
var orders: List<Order> = []

// The readings are a frame old, so they may not know of a stroke yet.
pub live can_take_back =
  readings.can_take_back and not pointer.is_brushing and not @orders.any(order => order is :thaw(_))

// A new forest begins under the switch as it stands.
pub fn new_world(seed: Int) -> World {
  var world = World.new(seed)
  world.timeline.set_wild(@is_wild)
  world
}

pub fn steer(edit world: World) {
  for order in replace(edit @orders, []) {
    match order {
      :thaw(grove) => world.timeline.mark(grove)
      :skip => world.timeline.set_skipping(true)
      :stop_skipping => world.timeline.set_skipping(false)
      :set_wild(is_on) => world.timeline.set_wild(is_on)
      :take_back => world.take_back()
    }
  }

  world.timeline.set_brushing(pointer.is_brushing)
  world.aimed_at = @aimed_at
}

pub fn set_pace(chosen: Pace) {
  @pace = chosen
  @orders.push(:stop_skipping)
}

// The pace has to be one that lingers, or the brood would be missed.
pub fn skip_to_next_brood() {
  if @pace != :seasons { @pace = :years }
  @orders.push(:skip)
}

pub fn set_wild(is_on: Bool) {
  @is_wild = is_on
  @orders.push(:set_wild(is_on))
}

pub fn thaw(grove: Grove) {
  @orders.push(:thaw(grove))
  @has_brushed = true
}

pub fn take_back() {
  if not @can_take_back { return }
  @pace = :paused
  @orders.push(:take_back)
}

pub fn aim_at(grove: Grove?) { @aimed_at = grove }

pub fn move_aim(step: Int) {
  grove = @aimed_at else land.nearest_grove(@viewport.place_at(@viewport.width / 2.0, 0.0).x)
  @aimed_at = Grove.of(grove + step) else grove
}

pub fn replant() {
  @plantings += 1
  @pace = :years
}

// Once the window has a size, the zoom is kept, unless it turns on its side.
pub fn resize(width: F64, height: F64) {
  if (width, height) == (@viewport.width, @viewport.height) { return }
  has_turned = (width < height) != (@viewport.width < @viewport.height)
  @viewport = if has_turned or @viewport == (Viewport {}) {
    Viewport.new(width, height)
  } else {
    Viewport { ..@viewport, width, height }
  }
}

pub fn zoom_by(scale: F64) { @viewport.zoom_by(scale) }
pub fn move_view(motion: gestures.Motion) { @viewport.follow(motion) }
