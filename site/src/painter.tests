// What the picture shows. These tests draw it on a GPU and read its pixels.
import test_tabs { BrowserTab, css, wait }
import ./scene/land
import ./scene/roots
import ./scene/trees
import ./testing/browsing { counts_shown, open_forest, point_at, point_at_trunk }
import ./testing/looking {
  brightness, color_at, colors_around, is_blue, is_green, is_mint, is_orange, is_red, look_after,
  stripe,
}

with test_tabs

test "a blue sky is over dark soil, and grass gives way to snow" {
  set_time_limit(8m)
  tab = open_forest()
  look_after(tab, 100ms)
  (sky, grass, soil) =
    (color_at(tab, -100.0, -58.0), color_at(tab, 0.0, 0.3), color_at(tab, 0.0, 50.0))
  expect sky.b > sky.r + 30
  expect grass.g > grass.r > grass.b
  expect brightness(soil) < 40

  look_after(tab, 12_600ms)
  expect brightness(color_at(tab, 0.0, 0.3)) > 180
}

test "the maple is green in summer, red in autumn and bare in winter" {
  set_time_limit(8m)
  tab = open_forest()
  look_after(tab, 1300ms)
  expect colors_around(tab, -48.0, -42.0, 8.0).count(is_green) >= 15
  expect brightness(color_at(tab, -48.75, -25.0)) < 70 < brightness(color_at(tab, -44.0, -25.0))

  look_after(tab, 10_900ms)
  expect colors_around(tab, -48.0, -42.0, 8.0).count(is_red) >= 15

  look_after(tab, 500ms)
  winter = colors_around(tab, -48.0, -42.0, 8.0)
  expect not winter.any(color => is_green(color) or is_red(color))
  expect winter.count(color => brightness(color) < 50) >= 3
}

test "sap runs down the roots, and each brood's nymphs wait on their own side" {
  set_time_limit(8m)
  tab = open_forest()
  look_after(tab, 300ms)
  lit = colors_around(tab, -68.0, 12.0, 6.0).sum(brightness)
  look_after(tab, 400ms)
  expect lit > colors_around(tab, -68.0, 12.0, 6.0).sum(brightness) * 5 / 4

  (left, right) = (colors_around(tab, -68.0, 22.0, 14.0), colors_around(tab, 78.0, 22.0, 14.0))
  expect left.count(is_orange) >= 8 and not left.any(is_mint)
  expect right.count(is_mint) >= 8 and not right.any(is_orange)

  // Brood X has gone up, and its roots are bare until its eggs hatch.
  look_after(tab, 6s)
  bare = colors_around(tab, -68.0, 22.0, 14.0)
  expect not bare.any(is_orange)
  expect bare.count(color => color.r > 90 and color.r > color.g > color.b) >= 3
  look_after(tab, 7s)
  expect colors_around(tab, -68.0, 22.0, 14.0).count(is_orange) >= 3
}

test "skins stripe each trunk at the years that its broods came up" {
  set_time_limit(8m)
  tab = open_forest()
  look_after(tab, 300ms)
  expect stripe(tab, 0, 2055).count(is_orange) >= 4
  expect stripe(tab, 9, 2063).count(is_mint) >= 4
  expect (stripe(tab, 0, 2063) + stripe(tab, 8, 2055) + stripe(tab, 0, 2072)).all(
    color => brightness(color) < 70
  )

  look_after(tab, 12s)
  expect stripe(tab, 0, 2072).count(is_orange) >= 4
}

test "a brood climbs its own trunks, and then swarms over them" {
  set_time_limit(8m)
  tab = open_forest()
  look_after(tab, 4600ms)
  expect stripe(tab, 1, 2046).count(is_orange) >= 4
  expect not stripe(tab, 9, 2046).any(is_orange)

  // They stop at this year's height, and come out of their skins white.
  expect stripe(tab, 1, 2072).count(color => color.b > 140) >= 3
  expect not stripe(tab, 1, 2095).any(is_orange)

  look_after(tab, 3s)
  expect not stripe(tab, 1, 2046).any(is_orange)
  expect colors_around(tab, -60.0, -40.0, 16.0).count(is_orange) >= 6
  expect not colors_around(tab, 88.0, -40.0, 10.0).any(is_orange)
}

// How many places along the ground have a bird's pale breast.
fn breasts_in_grass(tab: BrowserTab) -> Int {
  List.filled_by(100, k => F32(k) * 1.3 - 90).count(x => {
    color = color_at(tab, F64(x), F64(land.ground_y(x) - 0.7))
    color.r > 230 and color.b > 170
  })
}

test "the birds end a great summer sitting stuffed in the grass" {
  set_time_limit(8m)
  tab = open_forest()
  look_after(tab, 1800ms)
  expect breasts_in_grass(tab) == 0
  look_after(tab, 9500ms)
  expect breasts_in_grass(tab) >= 10
}

test "a stroke thaws the groves that it crosses, and only their cicadas change brood" {
  set_time_limit(8m)
  tab = open_forest()
  point_at(tab, -68.0, -20.0)
  tab.pointer_down()
  point_at(tab, -30.0, -20.0)
  look_after(tab, 4s)

  // The maple, which the pointer only crossed, is in sunshine and in flower. The oak is in snow.
  expect color_at(tab, -44.0, -24.0).r > 220 and color_at(tab, -93.0, -24.0).r < 170
  expect colors_around(tab, -49.0, -44.0, 8.0).count(color => color.r > color.b > color.g > 130)
    >= 5
  expect brightness(color_at(tab, -42.0, -0.3)) < 120 < brightness(color_at(tab, -95.0, 0.0))

  (thawed, frozen) = (colors_around(tab, -49.0, 22.0, 12.0), colors_around(tab, -94.0, 20.0, 6.0))
  expect thawed.count(is_blue) >= 3 and not thawed.any(is_orange)
  expect frozen.count(is_orange) >= 3 and not frozen.any(is_blue)
}

// The bare bark at the top of the trunks is dark, so a bluish pixel there is snow or rain.
fn flakes_against_trunks(tab: BrowserTab, first_grove: Int, trunks: Size = 5) -> Int {
  colors = List.filled_by(trunks * 100, k => {
    trunk = trees.great_trunk(first_grove + k / 100)
    at = trunk.center_at(-25.5 + F32(k % 25) * 0.25)
    color_at(tab, F64(at.x) + F64(k / 25 % 4) * 0.5 - 0.75, F64(at.y))
  })

  colors.count(color => color.b > 90 and color.b > color.r)
}

test "snow falls in winter, but not where there's a thaw" {
  set_time_limit(8m)
  tab = open_forest()
  point_at(tab, -88.0, -20.0)
  tab.pointer_down()
  point_at(tab, -10.0, -20.0)
  look_after(tab, 3s)
  expect flakes_against_trunks(tab, 5) >= 2
  expect flakes_against_trunks(tab, 0) == 0
}

test "a cold summer's frost and rain are over the grove that's kept down" {
  set_time_limit(8m)
  tab = open_forest()
  while not tab.has_text(css(".news"), "Cold soil") {
    tab.press("n")
    wait(100ms)
    while tab.texts(css(".season")) != ["spring"] { wait(100ms) }
    while tab.texts(css(".season")) == ["spring"] { wait(100ms) }
  }

  tab.press("1")
  look_after(tab, 1s)

  // Random numbers are the same on every run, and these chill the hickory alone.
  frosted = List.filled_by(10, grove => grove).filter(grove => {
    x = land.grove_x(grove) + 5
    topsoil = color_at(tab, F64(x), F64(land.ground_y(x) + 2))
    topsoil.b > topsoil.r
  })

  expect frosted == [1]

  // Only these two trunks are free of the thirteen-year kind's pale skins, which look like rain.
  expect flakes_against_trunks(tab, 1, trunks: 1) >= 2
  expect flakes_against_trunks(tab, 0, trunks: 1) == 0
  point_at_trunk(tab, 1)
  expect counts_shown(tab) == ["Hickory", "10,000 at 17 of 17"]
}

// The groves that have sap in the thick top of their root, which is too near the trunk for nymphs.
fn lit_roots(tab: BrowserTab) -> List<Int> {
  List.filled_by(10, grove => grove).filter(grove => {
    top = roots.of_grove(grove).first_where(rootlet => rootlet.limb.reach > 2.5)
      else panic("a root is too short")
    brightness(color_at(tab, F64(top.limb.to.x), F64(top.limb.to.y))) > 80
  })
}

test "a thaw lights up its own root alone, and the next spring lights up all ten" {
  set_time_limit(8m)
  tab = open_forest()
  point_at(tab, 30.0, -20.0)
  tab.pointer_down()
  tab.pointer_up()
  look_after(tab, 1s)
  expect lit_roots(tab) == [6]

  look_after(tab, 1500ms)
  expect lit_roots(tab).is_empty()
  look_after(tab, 800ms)
  expect lit_roots(tab) == [0, 1, 2, 3, 4, 5, 6, 7, 8, 9]
}

test "pointing at a grove lights it" {
  set_time_limit(8m)
  tab = open_forest()
  tab.click("Pause")
  look_after(tab, 200ms)
  unlit = color_at(tab, 33.0, -26.0)
  point_at(tab, 30.0, -20.0)
  look_after(tab, 500ms)
  expect color_at(tab, 33.0, -26.0).r > unlit.r + 8
}
