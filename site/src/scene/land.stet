// Where things are. x runs right from the middle of the forest, and y runs down from the ground.
import shading { Camera2d, Vec2, sin, vec2 }
import ../rules/root { Grove, grove_count }

// The part of the world that a window shows when it's zoomed all the way out.
pub const picture = Camera2d { top_left: vec2(-103, -64), size: vec2(206, 124) }

pub const grove_width: F32 = 19.5

// A grove's number, with a fraction for the places in between.
pub fn grove_position(x: F32) -> F32 { x / grove_width + F32(grove_count - 1) / 2 }

pub fn nearest_grove(x: F32) -> Grove {
  grove_position(x).round().to_int_clamped(0, grove_count - 1)
}

pub fn grove_x(grove: Int) -> F32 { (F32(grove) - F32(grove_count - 1) / 2) * grove_width }

pub fn ground_y(x: F32) -> F32 { sin(x * 0.043 + 0.6) * 0.7 + sin(x * 0.13) * 0.3 }

// Where a grove's great tree meets the ground.
pub fn foot(grove: Int) -> Vec2 { vec2(grove_x(grove), ground_y(grove_x(grove))) }
