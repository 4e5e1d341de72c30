// A patch of a brood's color.
import shading { Rgb }
import ../rules/broods { Brood }
import ../scene/colors

// Each part runs from 0 to 255.
pub fn color_of(brood: Brood) -> Rgb { colors.of_brood(brood.number()).to_srgb() * 255 }

pub view Swatch(brood: Brood, ...span) {
  color = color_of(brood)
  <span
    class="swatch"
    style.background-color="rgb({color.r.round()} {color.g.round()} {color.b.round()})"
    ...
  ></span>
}
