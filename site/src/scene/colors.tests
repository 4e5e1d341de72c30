import ../rules/broods { Brood }
import ../rules/root { Kind }

test "a brood that's split off never looks like the one it left" (kind: Kind, year: u16) {
  before = of_brood(Brood { kind, summer: year }.number()).to_srgb()
  gap = before - of_brood(Brood { kind, summer: Int(year) - 1 }.number()).to_srgb()
  expect gap.r.abs() + gap.g.abs() + gap.b.abs() > 0.4
}
