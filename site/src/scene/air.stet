// The season, and the light that it gives. Every shader is handed the same Air, which is what makes
// the parts look like one place.
import shading { Rgb, exp, rgb, saturate, smoothstep, srgb }
import ../rules/root { grove_count }

pub const sap_color = rgb(1.5, 1.3, 0.55)

// The first five run from 0.0 to 1.0. `turning` is how far the leaves have changed color, and
// `warmth` is the soil's.
pub data Season {
  snow: F32,
  leaves: F32,
  blossom: F32,
  turning: F32,
  warmth: F32,
  zenith: Rgb,
  horizon: Rgb,
  light: Rgb,
}

pub Season is vector

// It's always dusk, which is when cicadas come up. These go from midwinter round to autumn.
const zeniths = [srgb(0x141c44), srgb(0x1f4579), srgb(0x124660), srgb(0x32305c)]
const horizons = [srgb(0xb9b2d6), srgb(0xf6d9b8), srgb(0xffd48c), srgb(0xf7ab7c)]

const lights = [
  rgb(0.62, 0.68, 0.95), rgb(1.0, 0.98, 0.92), rgb(1.1, 1.0, 0.78), rgb(1.08, 0.88, 0.72),
]

// `phase` is the fraction of the year that has gone by.
pub fn Season.at(phase: F32) -> Season {
  Season {
    snow: smoothstep(0.26, 0.17, phase) + smoothstep(0.93, 1, phase),
    leaves: smoothstep(0.19, 0.33, phase) * smoothstep(0.98, 0.86, phase),
    blossom: smoothstep(0.15, 0.22, phase) * smoothstep(0.4, 0.29, phase),
    turning: smoothstep(0.72, 0.87, phase),
    warmth: smoothstep(0.22, 0.37, phase) * smoothstep(0.9, 0.7, phase),
    zenith: through_year(zeniths, phase),
    horizon: through_year(horizons, phase),
    light: through_year(lights, phase),
  }
}

fn through_year(colors: [Rgb; 4], phase: F32) -> Rgb {
  colors[0]
    .mix(colors[1], smoothstep(0.13, 0.27, phase))
    .mix(colors[2], smoothstep(0.3, 0.48, phase))
    .mix(colors[3], smoothstep(0.66, 0.82, phase))
    .mix(colors[0], smoothstep(0.88, 1, phase))
}

// At a dozen years a second the seasons would strobe, so as `blur` goes to 1.0 they settle into one
// long late summer.
pub fn Season.blurred(self, blur: F32) -> Season { self + (Season.at(0.7) - self) * blur }

// What's going on in one grove. `sap_reach` is how far its latest pulse has run below the ground,
// and is negative while that's still in the trunk.
pub data GroveAir { sap_reach: F32 = 1000, is_sap_false: Bool = false }

// How brightly the sap shines this far down the root. A pulse has a sharp front and a long tail.
pub fn GroveAir.sap_at(self, reach: F32) -> F32 {
  behind = @sap_reach - reach
  smoothstep(-1.5, 0.5, behind) * exp(-max(behind, 0) * 0.2)
}

// `time` is the viewer's, in seconds, and `now` is the forest's, in years. `pixel` is the size of
// one of the screen's.
pub data Air { time: F32, now: F32, pixel: F32, season: Season, groves: [GroveAir; grove_count] }

// How much of a pixel a shape covers, given how far outside its edge the pixel is.
pub fn Air.coverage(self, distance: F32) -> F32 { saturate(0.5 - distance / @pixel) }

// A color as it looks through this much haze, from 0.0 to 1.0.
pub fn Air.shade(self, color: Rgb, haze: F32) -> Rgb {
  (color * @season.light).mix(@season.zenith * 1.5 + @season.horizon * 0.22, haze)
}
