// The season, and the light that it gives. Every shader is handed the same Air, which is what makes
// the parts look like one place.
import shading { Rgb, floor, mix, rgb, saturate, smoothstep, srgb }
import ../rules/root { Grove, grove_count }
import ./groves { GroveAir }
import ./land

pub const sap_color = rgb(1.5, 1.3, 0.55)

// The first five run from 0.0 to 1.0. `turning` is how far the leaves have changed color, and
// `warmth` is the soil's, which goes below 0.0 in a cold summer.
pub data Season {
  snow: F32,
  leaves: F32,
  blossom: F32,
  turning: F32,
  warmth: F32,
  zenith: Rgb,
  horizon: Rgb,
  light: Rgb,
}

pub Season is vector

// It's always dusk, which is when cicadas come up. These go from midwinter round to autumn.
const zeniths = [srgb(0x141c44), srgb(0x1f4579), srgb(0x124660), srgb(0x32305c)]
const horizons = [srgb(0xb9b2d6), srgb(0xf6d9b8), srgb(0xffd48c), srgb(0xf7ab7c)]

const lights = [
  rgb(0.62, 0.68, 0.95), rgb(1.0, 0.98, 0.92), rgb(1.1, 1.0, 0.78), rgb(1.08, 0.88, 0.72),
]

// `phase` is the fraction of the year that has gone by.
pub fn Season.at(phase: F32) -> Season {
  Season {
    snow: smoothstep(0.26, 0.17, phase) + smoothstep(0.93, 1, phase),
    leaves: smoothstep(0.19, 0.33, phase) * smoothstep(0.98, 0.86, phase),
    blossom: smoothstep(0.15, 0.22, phase) * smoothstep(0.4, 0.29, phase),
    turning: smoothstep(0.72, 0.87, phase),
    warmth: smoothstep(0.22, 0.37, phase) * smoothstep(0.9, 0.7, phase),
    zenith: through_year(zeniths, phase),
    horizon: through_year(horizons, phase),
    light: through_year(lights, phase),
  }
}

fn through_year(colors: [Rgb; 4], phase: F32) -> Rgb {
  colors[0]
    .mix(colors[1], smoothstep(0.13, 0.27, phase))
    .mix(colors[2], smoothstep(0.3, 0.48, phase))
    .mix(colors[3], smoothstep(0.66, 0.82, phase))
    .mix(colors[0], smoothstep(0.88, 1, phase))
}

// At a dozen years a second the seasons would strobe, so as `blur` goes to 1.0 they settle into one
// long late summer.
pub fn Season.blurred(self, blur: F32) -> Season { self + (Season.at(0.7) - self) * blur }

// `time` is the viewer's, in seconds, and `now` is the forest's, in years. `pixel` is the size of
// one of the screen's.
pub data Air { time: F32, now: F32, pixel: F32, season: Season, groves: [GroveAir; grove_count] }

// The groves' own weather at one place.
pub data Local { thaw: F32, chill: F32, aim: F32 }
pub Local is vector

// It fades from each grove to the next, and to nothing beyond the ends of the forest.
pub fn Air.local(self, x: F32) -> Local {
  position = land.grove_position(x)
  left = floor(position).to_int_clamped(-2, grove_count)
  (from, to) = (@local_to(left), @local_to(left + 1))
  from + (to - from) * smoothstep(0.3, 0.7, position - floor(position))
}

fn Air.local_to(self, number: Int) -> Local {
  grove = Grove.of(number) else return Local { thaw: 0, chill: 0, aim: 0 }
  Local { thaw: @groves[grove].thaw, chill: @groves[grove].chill, aim: @groves[grove].aim }
}

// A thaw fools the trees into flower, but is too brief to warm the soil.
pub fn Air.season_at(self, x: F32) -> Season {
  Local { thaw, chill, .. } = @local(x)
  Season {
    ..@season,
    snow: @season.snow * (1 - thaw),
    leaves: max(@season.leaves, thaw * 0.6),
    blossom: max(@season.blossom, thaw * 1.3),
    warmth: mix(@season.warmth, -0.6, chill),
  }
}

// How much of a pixel a shape covers, given how far outside its edge the pixel is.
pub fn Air.coverage(self, distance: F32) -> F32 { saturate(0.5 - distance / @pixel) }

// A color as it looks through this much haze, from 0.0 to 1.0.
pub fn Air.shade(self, color: Rgb, haze: F32) -> Rgb {
  (color * @season.light).mix(@season.zenith * 1.5 + @season.horizon * 0.22, haze)
}
