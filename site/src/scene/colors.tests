import math { tau }
import ../rules/broods { Brood }
import ../rules/root { Kind }

test "a brood that's split off never looks like the one it left" (kind: Kind, year: u16) {
  before = of_brood(Brood { kind, summer: year }.number()).to_srgb()
  gap = before - of_brood(Brood { kind, summer: Int(year) - 1 }.number()).to_srgb()
  expect gap.r.abs() + gap.g.abs() + gap.b.abs() > 0.4
}

// The angle round the color wheel, in degrees from red.
fn hue(brood: Int) -> F64 {
  color = of_brood(brood).to_srgb()
  F64((color.g - color.b) * 1.732).atan2(F64(color.r * 2 - color.g - color.b)) * 360.0 / tau
}

fn degrees_apart(brood: Int, other: Int) -> F64 {
  turn = (hue(brood) - hue(other)).abs()
  min(turn, 360.0 - turn)
}

test "Broods VIII and XXX have different hues, unlike the others that three strokes leave" {
  expect degrees_apart(8, 30) > 50.0
  expect degrees_apart(each(8, 30), each(9, 10, 18, 19, 29)) > 30.0
}

// The middle groves have both kinds on one root, and each thaw moves both on by one brood.
test "however often a grove of the first forest is thawed, its two broods differ in hue" {
  thaws = each(0..17)
  seventeen = Brood { kind: :seventeen, summer: 2089 - thaws }
  thirteen = Brood { kind: :thirteen, summer: 2089 - thaws }
  expect degrees_apart(seventeen.number(), thirteen.number()) > 25.0
}
