// Snow in winter, and cold rain over a grove whose summer has failed.
import shading { Quad, Rgba, Vec2, fract, mix, random, rgb, sin, smoothstep, vec2 }
import ./air { Air }
import ./land
import ./shapes

const top_y: F32 = -80

// The luckier a flake, the nearer and larger it is.
pub data Flake { x: F32, start: F32, luck: F32 }

// A flake as it is just now. Rain makes it long.
pub data Streak { from: Vec2, to: Vec2, radius: F32, alpha: F32 }

pub fn flakes() -> List<Flake> {
  List.filled_by(3500, k => Flake {
    x: (random(k * 3) - 0.5) * 280,
    start: random(k * 3 + 1),
    luck: random(k * 3 + 2),
  })
}

pub fn Flake.sprite(self, air: Air) -> (Quad, Streak)? {
  rain = air.local(@x).chill
  alpha = max(air.season_at(@x).snow * 0.8, rain * 0.5)
  if alpha < 0.01 { return none }

  is_rain = rain > 0
  fallen = fract(@start + air.time * mix(0.05, 0.11, @luck) * (if is_rain { 9 } else { 1 }))
  x = @x + (if is_rain { 0 } else { sin(air.time + @start * 80) * 0.9 })
  to = vec2(x, mix(top_y, land.ground_y(x), fallen))
  from = to - vec2(0, if is_rain { 2.2 } else { 0.01 })
  radius = if is_rain { 0.04 } else { 0.05 + @luck.powi(4) * 0.16 }
  (
    Quad.stroke(from, to, radius + air.pixel),
    Streak { from, to, radius, alpha: alpha * smoothstep(0, 0.1, fallen) },
  )
}

pub fn Streak.color_at(self, at: Vec2, air: Air) -> Rgba {
  rgb(0.8, 0.87, 1).with_alpha(air.coverage(shapes.stroke(at, @from, @to) - @radius) * @alpha)
}
