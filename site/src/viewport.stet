// Which part of the world the window shows.
import shading { Camera2d, Vec2, vec2 }
import extra/zoomable/zoom { Extent, Zoom }
import ./scene/land { picture }

// The width and height are the window's, in CSS pixels.
pub data Viewport { width: F64 = 1.0, height: F64 = 1.0, zoom: Zoom = Zoom.new() }

// How many pixels one of the world's units covers when the whole picture is in view.
fn Viewport.fit(self) -> F64 {
  min(@width / F64(picture.size.x), @height / F64(picture.size.y))
}

fn Viewport.across(self) -> Extent { Extent.new(@width, F64(picture.size.x) * @fit()) }
fn Viewport.down(self) -> Extent { Extent.new(@height, F64(picture.size.y) * @fit()) }

// The place in the world that's drawn at this pixel.
pub fn Viewport.place_at(self, x: F64, y: F64) -> Vec2 {
  across = zoom.point_at(x, @zoom.x, @zoom.scale, @across())
  down = zoom.point_at(y, @zoom.y, @zoom.scale, @down())
  picture.top_left + vec2(F32(across), F32(down)) * picture.size
}

pub fn Viewport.camera(self) -> Camera2d {
  top_left = @place_at(0.0, 0.0)
  Camera2d { top_left, size: @place_at(@width, @height) - top_left }
}
