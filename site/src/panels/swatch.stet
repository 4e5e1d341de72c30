// A patch of a brood's color.
import ../rules/broods { Brood }
import ../scene/colors

pub view Swatch(brood: Brood, ...span) {
  color = colors.of_brood(brood.number()).to_srgb() * 255
  <span
    class="swatch"
    style.background-color="rgb({color.r.round()} {color.g.round()} {color.b.round()})"
    ...
  ></span>
}
