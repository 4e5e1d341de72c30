// Everything behind the trees: the sky, its stars and clouds, and the far ridges.
import shading {
  Rgb, Vec2, abs, exp, floor, fract, mix, noise, rgb, saturate, smoothstep, vec2, white,
}
import ./air { Air }

const ridge_count = 3

pub fn color_at(at: Vec2, air: Air) -> Rgb {
  height = saturate((-at.y - 8) / 56)
  var color = gradient(height, air)
  color += white * (starlight(at, air) * height * height * (0.25 + air.season.snow * 0.75))
  color = color.mix(gradient(height * 0.55, air) * rgb(1.25, 1, 1), clouds(at, air) * 0.5)
  for ridge in 0..ridge_count {
    nearness = F32(ridge) / F32(ridge_count - 1)
    below_ridge = at.y - ridge_y(at.x, nearness)
    outside = -below_ridge - treetops(at.x, nearness)
    color = color.mix(ridge_color(nearness, below_ridge, air), air.coverage(outside))
  }

  with_local_weather(color, at, air)
}

// A thaw is a shaft of sunlight, and a cold summer is a gray curtain.
fn with_local_weather(color: Rgb, at: Vec2, air: Air) -> Rgb {
  local = air.local(at.x + noise(vec2(at.y * 0.06, air.time * 0.3)) * 3 - 1.5)
  rays = 0.6 + noise(vec2((at.x + at.y * 0.25) * 0.35, air.time * 0.6)) * 0.5
  sunlight = local.thaw * 0.7 + local.aim * (1 - local.thaw) * 0.12
  color
    .mix(rgb(0.05, 0.07, 0.11), local.chill * rays * 0.75)
    .mix(rgb(1.25, 0.72, 0.22), sunlight * rays * smoothstep(-72, -18, at.y))
}

// Blue would fade to gold through gray, so each channel takes its own path.
fn gradient(height: F32, air: Air) -> Rgb {
  low = 1 - height
  shares = rgb(low.powi(3), low * low * (0.6 + low * 0.4), low)
  air.season.zenith + (air.season.horizon - air.season.zenith) * shares
}

fn starlight(at: Vec2, air: Air) -> F32 {
  cell = (at / 3).map(floor)
  (across, down) = (noise(cell + vec2(91, 0)), noise(cell + vec2(0, 57)))
  star = (cell + vec2(across, down) * 0.8 + 0.1) * 3
  brightness = noise(cell).powi(6) * (0.7 + 0.3 * (air.time * 2 + across * 60).sin())
  brightness * smoothstep(0.08 + air.pixel, 0, (at - star).length())
}

fn clouds(at: Vec2, air: Air) -> F32 {
  drifted = vec2(at.x * 0.022 - air.time * 0.012, at.y * 0.17)
  thickness = noise(drifted) * 0.65 + noise(drifted * 2.7 + 11) * 0.25 + noise(drifted * 7.1) * 0.1
  smoothstep(0.56, 0.78, thickness)
}

fn ridge_y(x: F32, nearness: F32) -> F32 {
  hills = noise(vec2(x * mix(0.025, 0.035, nearness), nearness * 40 + 3))
  -(mix(9, 2.5, nearness) + hills * mix(13, 5, nearness))
}

// How far the woods stand above a ridge. The nearer ones make a rougher edge.
fn treetops(x: F32, nearness: F32) -> F32 {
  along = x * mix(0.9, 0.36, nearness) + noise(vec2(x * 0.3, nearness * 9)) * 1.2
  dome = 1 - (fract(along) * 2 - 1).powi(2)
  dome * noise(vec2(floor(along), nearness * 20)) * mix(0.4, 1.6, nearness)
}

// Mist lies in the valley at the foot of each ridge.
fn ridge_color(nearness: F32, below_top: F32, air: Air) -> Rgb {
  woods = rgb(0.02, 0.08, 0.06)
    .mix(rgb(0.16, 0.06, 0.03), air.season.turning)
    .mix(rgb(0.1, 0.13, 0.22), air.season.snow)
  mist = 1 - exp(-abs(below_top) * 0.1)
  air.shade(woods, mix(0.95, 0.4, nearness))
    .mix(air.season.horizon, mix(0.14, 0, nearness) + mist * mix(0.3, 0.1, nearness))
}
