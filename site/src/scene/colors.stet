// Each brood has its own color, on the roots, on the trunks and on the page.
import math { tau }
import shading { Rgb, black, direction, rgb, white }
import ../rules/broods { brood_count }

// A thaw makes a neighbor of the brood that it splits, so neighbors are far apart round the color
// wheel. The seventeen-year broods are vivid, and the thirteen-year ones are pale.
fn choose(number: Int) -> Rgb {
  if number <= 17 {
    oklch(0.72, 0.18, 0.14 + F32(number - 10) * 7 / 17)
  } else {
    oklch(0.86, 0.11, 0.49 - F32(number - 19) * 5 / 13)
  }
}

// A color by its lightness, chroma and hue, in the Oklab space. The hue is in turns.
fn oklch(lightness: F32, chroma: F32, hue: F32) -> Rgb {
  tint = direction(hue * tau) * chroma
  long = (lightness + 0.3963 * tint.x + 0.2158 * tint.y).powi(3)
  medium = (lightness - 0.1056 * tint.x - 0.0639 * tint.y).powi(3)
  short = (lightness - 0.0895 * tint.x - 1.2915 * tint.y).powi(3)
  color = rgb(4.0767, -1.2684, -0.0042) * long
    + rgb(-3.3077, 2.6098, -0.7034) * medium
    + rgb(0.231, -0.3413, 1.7076) * short
  color.max(black).min(white)
}

fn choose_all() -> [Rgb; brood_count] {
  var colors = [black; brood_count]
  for at in 0..brood_count { colors[at] = choose(at + 1) }
  colors
}

const by_number = choose_all()

pub fn of_brood(number: Int) -> Rgb { by_number[number - 1] }
