import ../rules/broods { Brood }
import ./land

fn emergence_in(summer: Int) -> Emergence {
  Emergence {
    brood: Brood { kind: :seventeen, summer },
    skins: [0, 0, 0, 5000, 1, 0, 0, 0, 0, 0],
    eaten: 0,
  }
}

test "skins hang at their year's height, on the trunks that they came up by" {
  hanging = skins([emergence_in(2150)], 2150)
  expect hanging.size == 101
  expect hanging.count(skin => (skin.at.x - land.grove_x(3)).abs() < 3) == 100
  expect hanging.all(skin => (skin.at.y + 13.6).abs() < 0.6)
}

test "a stripe is gone before its height is used again" {
  expect not skins([emergence_in(2150)], 2249).is_empty()
  expect skins([emergence_in(2150)], 2250).is_empty()
}
