// Which part of the world the window shows.
import shading { Camera2d, Vec2, vec2 }
import extra/gestures { Motion }
import extra/zoomable/zoom { Extent, Zoom }
import ./scene/land { picture }

const most_zoom = 40.0

// Both of the first broods feed here, between the cherry's thick roots, so there are nymphs to see
// even while one of them is up in the trees.
const closeup = vec2(land.grove_x(5) - 6, 26)

// The width and height are the window's, in CSS pixels. `is_moved` is whether the viewer has chosen
// where to look since the whole picture was last in view.
pub data Viewport {
  width: F64 = 1.0,
  height: F64 = 1.0,
  zoom: Zoom = Zoom.new(),
  is_moved: Bool = false,
}

// A tall window starts zoomed in, so that the forest isn't a thin strip across it. So does one
// that's so wide that the roots wouldn't reach across half of it.
pub fn Viewport.new(width: F64, height: F64) -> Viewport {
  whole = Viewport { width, height }
  if width >= height {
    scale = max(width * 0.55 / (F64(picture.size.x) * whole.fit()), 1.0)
    return Viewport { ..whole, zoom: Zoom.new(scale) }
  }

  Viewport {
    ..whole,
    zoom: Zoom.new(height * 0.8 / (F64(picture.size.y) * whole.fit()), 0.45, 0.5),
  }
}

pub fn Viewport.follow(edit self, motion: Motion) {
  @zoom.follow(motion, @across(), @down(), most_zoom)
  @is_moved = @is_zoomed()
}

// Zooms in or out about the middle of the window. Until the viewer has moved the view, zooming in
// also brings the roots to the middle.
pub fn Viewport.zoom_by(edit self, scale: F64) {
  (x, y) = (@width / 2.0, @height / 2.0)
  (from_x, from_y) = if scale > 1.0 and not @is_moved { @pixel_of(closeup) } else { (x, y) }
  motion = Motion { x, y, dx: x - from_x, dy: y - from_y, scale }
  @zoom.follow(motion, @across(), @down(), most_zoom)
  if not @is_zoomed() { @is_moved = false }
}

pub fn Viewport.can_zoom_in(self) -> Bool { @zoom.scale < most_zoom }
pub fn Viewport.is_zoomed(self) -> Bool { @zoom.scale > 1.0 }

// How many pixels one of the world's units covers when the whole picture is in view.
fn Viewport.fit(self) -> F64 {
  min(@width / F64(picture.size.x), @height / F64(picture.size.y))
}

fn Viewport.across(self) -> Extent { Extent.new(@width, F64(picture.size.x) * @fit()) }
fn Viewport.down(self) -> Extent { Extent.new(@height, F64(picture.size.y) * @fit()) }

// The place in the world that's drawn at this pixel.
pub fn Viewport.place_at(self, x: F64, y: F64) -> Vec2 {
  across = zoom.point_at(x, @zoom.x, @zoom.scale, @across())
  down = zoom.point_at(y, @zoom.y, @zoom.scale, @down())
  picture.top_left + vec2(F32(across), F32(down)) * picture.size
}

// The pixel that a place in the world is drawn at.
pub fn Viewport.pixel_of(self, at: Vec2) -> (F64, F64) {
  point = ((at - picture.top_left) / picture.size).to_f64()
  (
    zoom.drawn_at(point.x, @zoom.x, @zoom.scale, @across()),
    zoom.drawn_at(point.y, @zoom.y, @zoom.scale, @down()),
  )
}

pub fn Viewport.camera(self) -> Camera2d {
  top_left = @place_at(0.0, 0.0)
  Camera2d { top_left, size: @place_at(@width, @height) - top_left }
}
