// Each brood has its own color, on the roots, on the trunks and on the page.
import shading { Rgb, srgb }
import ../rules/broods { brood_count }

// A thaw makes a neighbor of the brood that it splits, so neighbors are far apart in hue. Broods I
// to XVII are vivid, and the thirteen-year broods after them are pale. None is the color of a root.
const by_number: [Rgb; brood_count] = [
  srgb(0x2fe0d0), srgb(0xff5470), srgb(0x48d868), srgb(0xa070ff), srgb(0xffd81e), srgb(0x18c8ff),
  srgb(0xff50d0), srgb(0x38d820), srgb(0x5c94ff), srgb(0xfa7c1c), srgb(0xc060ff), srgb(0x30e890),
  srgb(0xff4838), srgb(0x38b8f0), srgb(0xffc028), srgb(0x8878ff), srgb(0xff6aa8),
  srgb(0xe8b0ff), srgb(0x78e8cc), srgb(0xffa8a0), srgb(0xa0c4ff), srgb(0xf8f880), srgb(0xc8a8ff),
  srgb(0xa0f8a8), srgb(0xffb0e0), srgb(0x88e8f8), srgb(0xffb488), srgb(0xb0b4ff), srgb(0xff9cb8),
  srgb(0xfcf868),
]

pub fn of_brood(number: Int) -> Rgb { by_number[number - 1] }
