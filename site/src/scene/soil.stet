// The ground in cutaway: its layers and stones, and the grass or snow that lies on it.
import shading {
  Rgb, Rgba, Vec2, abs, black, exp, floor, fract, noise, rgb, smoothstep, srgb, vec2,
}
import ./air { Air }
import ./land

const loam = srgb(0x2a1a15)
const clay = srgb(0x21151a)
const bedrock = srgb(0x0e0c14)
const frost = rgb(0.03, 0.055, 0.12)
const heat = rgb(0.075, 0.022, 0.004)

pub fn color_at(at: Vec2, air: Air) -> Rgb {
  depth = at.y - land.ground_y(at.x)
  layer = depth + noise(vec2(at.x * 0.03, at.y * 0.05)) * 7 + noise(at * 0.4) * 0.8
  earth = loam.mix(clay, smoothstep(12, 26, layer)).mix(bedrock, smoothstep(26, 54, layer))
  bands = 0.8 + smoothstep(0.35, 0.65, noise(vec2(layer * 0.45, 0))) * 0.3
  grit = 0.8 + noise(at * 2.6) * 0.22 + noise(at * 9) * 0.18

  // The seasons only reach the top of the soil.
  season = air.season_at(at.x)
  weather = (frost * max(season.snow, -season.warmth * 2) + heat * max(season.warmth, 0))
    * exp(-abs(depth) * 0.22)
  (earth * bands + weather) * (grit + stone(at, air) * smoothstep(4, 40, depth))
}

// How much brighter a stone makes this place. Each cell of a grid may have one, lit from above.
fn stone(at: Vec2, air: Air) -> F32 {
  cell = (at / 4.5).map(floor)
  radius = noise(cell).powi(3) * 1.3
  center = (cell + vec2(noise(cell + 31), noise(cell + 73)) * 0.3 + 0.35) * 4.5
  offset = (at - center) * vec2(1, 1.5)
  outside = offset.length() * (0.85 + noise(at * 0.9) * 0.35) - radius
  air.coverage(outside) * smoothstep(0.2, 0.3, radius) * (1.1 - offset.y * 0.7)
}

// The strip of grass and snow along the ground, which is drawn in front of the trunks.
pub fn cover_at(at: Vec2, air: Air) -> Rgba {
  depth = at.y - land.ground_y(at.x)
  snow = air.season_at(at.x).snow
  along = at.x * 3.2 + depth * (noise(vec2(at.x * 0.8 - air.time * 0.5, 0)) - 0.5) * 2
  blade = (1 - abs(fract(along) * 2 - 1)) * noise(vec2(floor(along), 0)) * (1.3 - snow)
  hem = 0.45 + noise(vec2(at.x * 1.4, 7)) * 0.35
  turf = air.coverage(max(-depth - 0.15 - blade, depth - hem))
  grass = rgb(0.09, 0.17, 0.035).mix(rgb(0.3, 0.14, 0.03), max(air.season.turning, snow))

  drift = snow * (0.9 + noise(vec2(at.x * 0.25, 3)) * 0.9)
  snowy =
    air.coverage(max(-depth - drift + 0.3, depth - hem * snow - 0.1)) * smoothstep(0, 0.2, snow)
  color = (grass * (0.75 - depth * 0.6)).mix(rgb(1.05, 1.05, 1) * (0.8 - depth * 0.2), snowy)
  air.shade(color.max(black), 0).with_alpha(max(turf, snowy))
}
