// Each of these gives how far a point is outside a shape, or nearly so. It's negative inside.
import shading { Vec2, saturate }

// `size` is half of the oval's width and height, and its center is at the origin.
pub fn oval(point: Vec2, size: Vec2) -> F32 { ((point / size).length() - 1) * min(size.x, size.y) }

// A line with no thickness.
pub fn stroke(point: Vec2, from: Vec2, to: Vec2) -> F32 { taper(point, from, to, 0, 0) }

// A line whose radius changes evenly along it.
pub fn taper(point: Vec2, from: Vec2, to: Vec2, from_radius: F32, to_radius: F32) -> F32 {
  along = saturate((point - from).dot(to - from) / (to - from).length_squared())
  (point - from.mix(to, along)).length() - from_radius - (to_radius - from_radius) * along
}
