// What a cicada looks like from above. Most are only a pixel or two long, so the details fade out
// as they shrink.
import shading { Quad, Rgb, Rgba, Vec2, abs, mix, rgb, saturate, sin, smoothstep, vec2, white }

const eye_red = rgb(0.9, 0.02, 0.01)

// `heading` is 1.0 long, and `size` is half of the body's length.
pub data Figure { at: Vec2, heading: Vec2, size: F32, color: Rgb }

// The quad is never so small that it could fall between the pixels.
pub fn Figure.quad(self, pixel: F32) -> Quad {
  reach = @heading * (@size * 1.15 + pixel * 0.6)
  Quad { center: @at, across: reach, down: reach.perpendicular() }
}

// In these units the head is at x = 1.0 and the tail at -1.0. Both sides have a positive y.
fn Figure.to_body(self, at: Vec2) -> Vec2 {
  vec2((at - @at).dot(@heading), abs((at - @at).cross(@heading))) / @size
}

// The shape of a nymph, and so of the skin that it leaves.
pub fn Figure.nymph_at(self, at: Vec2, pixel: F32) -> Rgba {
  (point, blur) = (@to_body(at), pixel / @size)
  if blur > 0.7 { return @color.with_alpha(speck(point, blur)) }

  body = body_distance(point)
  legs = min(
    min(
      stroke(point, vec2(0.45, 0.3), vec2(0.72, 0.6)),
      stroke(point, vec2(0.72, 0.6), vec2(1.05, 0.42)),
    ) - 0.07,
    min(
      stroke(point, vec2(0.2, 0.3), vec2(0.12, 0.78)),
      stroke(point, vec2(0, 0.3), vec2(-0.42, 0.74)),
    ) - 0.04,
  )

  rings = 1 - smoothstep(0.3, 1, sin(point.x * 30)) * smoothstep(0.1, 0, point.x) * 0.35
  shell = @color * (mix(0.3, 1.15, smoothstep(0, -0.3, body)) * rings) + white * gloss(point)
  with_eyes(shell, point, blur).with_alpha(saturate(0.5 - min(body, legs) / blur))
}

// A cicada that's too small to show its shape covers about as much of the picture as it would have.
fn speck(point: Vec2, blur: F32) -> F32 {
  saturate(0.5 - (point.length() - 0.65) / blur) * saturate(1.6 / blur)
}

fn body_distance(point: Vec2) -> F32 {
  abdomen = oval(point - vec2(-0.32, 0), vec2(0.68, 0.42))
  min(
    abdomen,
    min(oval(point - vec2(0.3, 0), vec2(0.42, 0.4)), oval(point - vec2(0.7, 0), vec2(0.2, 0.3))),
  )
}

fn gloss(point: Vec2) -> F32 { smoothstep(0.2, 0, (point - vec2(0.32, 0)).length()) * 0.22 }

fn with_eyes(color: Rgb, point: Vec2, blur: F32) -> Rgb {
  color.mix(eye_red, saturate(0.5 - ((point - vec2(0.73, 0.22)).length() - 0.1) / blur))
}

// These two give how far a point is outside a shape, or nearly so.
fn oval(point: Vec2, size: Vec2) -> F32 { ((point / size).length() - 1) * min(size.x, size.y) }

fn stroke(point: Vec2, from: Vec2, to: Vec2) -> F32 {
  along = saturate((point - from).dot(to - from) / (to - from).length_squared())
  (point - from.mix(to, along)).length()
}
