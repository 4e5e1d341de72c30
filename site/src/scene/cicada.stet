// What a cicada looks like from above. Most are only a pixel or two long, so the details fade out
// as they shrink.
import shading {
  Quad, Rgb, Rgba, Vec2, abs, direction, mix, rgb, saturate, sin, smoothstep, vec2, white,
}
import ./shapes { oval, stroke }

const eye_red = rgb(0.9, 0.02, 0.01)

// `heading` is 1.0 long, and `size` is half of the body's length. `wings` is how far they're
// spread, up to 1.0, and is 0.0 for a nymph or for the skin that it leaves.
pub data Figure { at: Vec2, heading: Vec2, size: F32, color: Rgb, wings: F32 = 0 }

// The quad is never so small that it could fall between the pixels.
pub fn Figure.quad(self, pixel: F32) -> Quad {
  reach = @heading * (@size * (if @wings > 0 { 2 } else { 1.15 }) + pixel * 0.6)
  Quad { center: @at, across: reach, down: reach.perpendicular() }
}

// In these units the head is at x = 1.0 and the tail at -1.0. Both sides have a positive y.
fn Figure.to_body(self, at: Vec2) -> Vec2 {
  vec2((at - @at).dot(@heading), abs((at - @at).cross(@heading))) / @size
}

pub fn Figure.color_at(self, at: Vec2, pixel: F32) -> Rgba {
  (point, blur) = (@to_body(at), pixel / @size)
  if blur > 0.7 { return @color.with_alpha(speck(point, blur)) }

  body = body_distance(point)
  rings = 1 - smoothstep(0.3, 1, sin(point.x * 30)) * smoothstep(0.1, 0, point.x) * 0.35
  shell = @color * (mix(0.3, 1.15, smoothstep(0, -0.3, body)) * rings) + white * gloss(point)
  solid = saturate(0.5 - min(body, leg_distance(point)) / blur)
  insect = with_eyes(shell, point, blur).with_alpha(solid)
  if @wings > 0 { @wing_at(point, blur).mix(insect, solid) } else { insect }
}

// A wing is glassy, with a colored rim.
fn Figure.wing_at(self, point: Vec2, blur: F32) -> Rgba {
  along_wing = (point - vec2(0.3, 0.2)).rotate(direction(@wings * 1.5 - 3.14))
  outside = oval(along_wing - vec2(0.85, 0), vec2(0.9, 0.3))
  rim = smoothstep(-0.12, 0, outside)
  white.mix(@color, 0.4 + rim * 0.6).with_alpha(saturate(0.5 - outside / blur) * (0.3 + rim * 0.6))
}

// The front legs are thick claws, for digging.
fn leg_distance(point: Vec2) -> F32 {
  elbow = vec2(0.72, 0.6)
  claw = min(stroke(point, vec2(0.45, 0.3), elbow), stroke(point, elbow, vec2(1.05, 0.42)))
  middle = stroke(point, vec2(0.2, 0.3), vec2(0.12, 0.78))
  hind = stroke(point, vec2(0, 0.3), vec2(-0.42, 0.74))
  min(claw - 0.07, min(middle, hind) - 0.04)
}

// A cicada that's too small to show its shape covers about as much of the picture as it would have.
fn speck(point: Vec2, blur: F32) -> F32 {
  saturate(0.5 - (point.length() - 0.65) / blur) * saturate(1.6 / blur)
}

fn body_distance(point: Vec2) -> F32 {
  abdomen = oval(point - vec2(-0.32, 0), vec2(0.68, 0.42))
  min(
    abdomen,
    min(oval(point - vec2(0.3, 0), vec2(0.42, 0.4)), oval(point - vec2(0.7, 0), vec2(0.2, 0.3))),
  )
}

fn gloss(point: Vec2) -> F32 { smoothstep(0.2, 0, (point - vec2(0.32, 0)).length()) * 0.22 }

fn with_eyes(color: Rgb, point: Vec2, blur: F32) -> Rgb {
  color.mix(eye_red, saturate(0.5 - ((point - vec2(0.73, 0.22)).length() - 0.1) / blur))
}
