import test_tabs { BrowserTab, css, open_tab, wait }
import ./rules/broods { Brood }
import ./rules/root { Kind }
import ./scene/land
import ./scene/roots
import ./scene/trees
import ./testing/boxes {
  are_apart, are_level, is_clear_of, is_inside, middle_y, right_edge, window_box,
}
import ./testing/browsing {
  open_forest, pause_in, point_at, point_at_trunk, start_over, thaw_next_winter, tips_shown,
  unfold_chart, year_shown,
}
import ./testing/looking {
  brightness, color_at, colors_around, is_blue, is_green, is_mint, is_orange, is_red, look_after,
  stripe,
}

with test_tabs

test "a browser with no GPU is told so" {
  tab = open_tab("/")
  wait(100ms)
  expect tab.is_visible("This page needs WebGPU.")
}

test "a blue sky is over dark soil, and grass gives way to snow" {
  set_time_limit(8m)
  tab = open_forest()
  look_after(tab, 100ms)
  (sky, grass, soil) =
    (color_at(tab, -100.0, -58.0), color_at(tab, 0.0, 0.3), color_at(tab, 0.0, 50.0))
  expect sky.b > sky.r + 30
  expect grass.g > grass.r > grass.b
  expect brightness(soil) < 40

  look_after(tab, 12_600ms)
  expect brightness(color_at(tab, 0.0, 0.3)) > 180
}

test "the maple is green in summer, red in autumn and bare in winter" {
  set_time_limit(8m)
  tab = open_forest()
  look_after(tab, 1300ms)
  expect colors_around(tab, -48.0, -42.0, 8.0).count(is_green) >= 15
  expect brightness(color_at(tab, -48.75, -25.0)) < 70 < brightness(color_at(tab, -44.0, -25.0))

  look_after(tab, 10_900ms)
  expect colors_around(tab, -48.0, -42.0, 8.0).count(is_red) >= 15

  look_after(tab, 500ms)
  winter = colors_around(tab, -48.0, -42.0, 8.0)
  expect not winter.any(color => is_green(color) or is_red(color))
  expect winter.count(color => brightness(color) < 50) >= 3
}

test "sap runs down the roots, and each brood's nymphs wait on their own side" {
  set_time_limit(8m)
  tab = open_forest()
  look_after(tab, 300ms)
  lit = colors_around(tab, -68.0, 12.0, 6.0).sum(brightness)
  look_after(tab, 400ms)
  expect lit > colors_around(tab, -68.0, 12.0, 6.0).sum(brightness) * 5 / 4

  (left, right) = (colors_around(tab, -68.0, 22.0, 14.0), colors_around(tab, 78.0, 22.0, 14.0))
  expect left.count(is_orange) >= 8 and not left.any(is_mint)
  expect right.count(is_mint) >= 8 and not right.any(is_orange)

  // Brood X has gone up, and its roots are bare until its eggs hatch.
  look_after(tab, 6s)
  bare = colors_around(tab, -68.0, 22.0, 14.0)
  expect not bare.any(is_orange)
  expect bare.count(color => color.r > 90 and color.r > color.g > color.b) >= 3
  look_after(tab, 7s)
  expect colors_around(tab, -68.0, 22.0, 14.0).count(is_orange) >= 3
}

test "skins stripe each trunk at the years that its broods came up" {
  set_time_limit(8m)
  tab = open_forest()
  look_after(tab, 300ms)
  expect stripe(tab, 0, 2055).count(is_orange) >= 4
  expect stripe(tab, 9, 2063).count(is_mint) >= 4
  expect (stripe(tab, 0, 2063) + stripe(tab, 8, 2055) + stripe(tab, 0, 2072)).all(
    color => brightness(color) < 70
  )

  look_after(tab, 12s)
  expect stripe(tab, 0, 2072).count(is_orange) >= 4
}

test "a brood climbs its own trunks, and then swarms over them" {
  set_time_limit(8m)
  tab = open_forest()
  look_after(tab, 4600ms)
  expect stripe(tab, 1, 2046).count(is_orange) >= 4
  expect not stripe(tab, 9, 2046).any(is_orange)

  // They stop at this year's height, and come out of their skins white.
  expect stripe(tab, 1, 2072).count(color => color.b > 140) >= 3
  expect not stripe(tab, 1, 2095).any(is_orange)

  look_after(tab, 3s)
  expect not stripe(tab, 1, 2046).any(is_orange)
  expect colors_around(tab, -60.0, -40.0, 16.0).count(is_orange) >= 6
  expect not colors_around(tab, 88.0, -40.0, 10.0).any(is_orange)
}

// How many places along the ground have a bird's pale breast.
fn breasts_in_grass(tab: BrowserTab) -> Int {
  List.filled_by(100, k => F32(k) * 1.3 - 90).count(x => {
    color = color_at(tab, F64(x), F64(land.ground_y(x) - 0.7))
    color.r > 230 and color.b > 170
  })
}

test "the birds end a great summer sitting stuffed in the grass" {
  set_time_limit(8m)
  tab = open_forest()
  look_after(tab, 1800ms)
  expect breasts_in_grass(tab) == 0
  look_after(tab, 9500ms)
  expect breasts_in_grass(tab) >= 10
}

test "a stroke thaws the groves that it crosses, and only their cicadas change brood" {
  set_time_limit(8m)
  tab = open_forest()
  point_at(tab, -68.0, -20.0)
  tab.pointer_down()
  point_at(tab, -30.0, -20.0)
  look_after(tab, 4s)

  // The maple, which the pointer only crossed, is in sunshine and in flower. The oak is in snow.
  expect color_at(tab, -44.0, -24.0).r > 220 and color_at(tab, -93.0, -24.0).r < 170
  expect colors_around(tab, -49.0, -44.0, 8.0).count(color => color.r > color.b > color.g > 130)
    >= 5
  expect brightness(color_at(tab, -42.0, -0.3)) < 120 < brightness(color_at(tab, -95.0, 0.0))

  (thawed, frozen) = (colors_around(tab, -49.0, 22.0, 12.0), colors_around(tab, -94.0, 20.0, 6.0))
  expect thawed.count(is_blue) >= 3 and not thawed.any(is_orange)
  expect frozen.count(is_orange) >= 3 and not frozen.any(is_blue)
}

test "the page tells the date, the head count and the news" {
  set_time_limit(8m)
  tab = open_forest()
  wait(300ms)
  expect (year_shown(tab), tab.texts(css(".season"))[0]) == (2072, "spring")
  expect tab.is_visible("100,000 underground")

  wait(2s)
  expect tab.is_visible("40,000 underground") and tab.is_visible("summer")
  expect tab.is_visible("2072: Brood X comes up, 60,000 strong. The birds are full after 6,000.")
}

test "the forecast and a grove's counts follow a thaw" {
  set_time_limit(8m)
  tab = open_forest()
  tab.click("Wild weather")
  tab.click("Pause")
  expect tab.texts(css(".numerals")) == ["X", "XIX"]
  expect tab.is_visible("The birds can eat 6,000")

  // Brood X is ten times the birds' appetite, and heights go by the square root.
  (bar, line) =
    (tab.bounding_box(css(".forecast li:first-child .bar")), tab.bounding_box(css(".appetite")))
  expect 2.9 < bar.height / line.height < 3.3
  expect tab.is_visible("Drag across some trees to give them a false spring.")

  point_at(tab, -10.0, -20.0)
  tab.pointer_down()
  tab.pointer_up()
  wait(2s)
  expect tab.is_visible(
    "2073: Your thaw wakes 1 grove, and 10,000 cicadas count a year that never was."
  )
  expect tab.texts(css(".counts > *")) == ["Elm", "7,000 at 1 of 17", "3,000 at 10 of 13"]
  expect tab.is_visible("The birds can eat 8,250")
  expect tips_shown(tab) == [
    "Brood XVIII: 3,000 in 2075. The birds will eat 2,625. Dies out in 2101.",
    "Brood XIX: 37,000 in 2076. The birds will eat 7,200. Lasts.",
    "Brood IX: 7,000 in 2088. The birds will eat 5,353. Dies out in 2139.",
    "Brood X: 53,000 in 2089. The birds will eat 4,778. Lasts.",
  ]
}

test "pointing at a grove shows its counts before any thaw, along with how to make one" {
  set_time_limit(8m)
  tab = open_forest()
  point_at(tab, -10.0, -20.0)
  expect tab.texts(css(".counts > *")) == ["Elm", "7,000 at 17 of 17", "3,000 at 9 of 13"]
  expect tab.is_visible("Drag across some trees to give them a false spring.")
}

test "every grove that's aimed at shows its head count, by pointer or key, thaw or no thaw" {
  set_time_limit(8m)
  tab = open_forest()
  tab.press("1")
  names = [
    "Oak", "Hickory", "Maple", "Beech", "Elm", "Cherry", "Ash", "Walnut", "Sweetgum", "Linden",
  ]
  for _ in 0..2 {
    for grove in 0..10 {
      point_at_trunk(tab, grove)
      expect grove_shown(tab) == (names[grove], 10_000)
    }

    for grove in reverse 0..9 {
      tab.press("[")
      expect grove_shown(tab) == (names[grove], 10_000)
    }

    tab.press("t")
    wait(1s)
  }
}

// The name of the grove whose counts are shown, and how many cicadas they add up to.
fn grove_shown(tab: BrowserTab) -> (Text, Int) {
  sizes =
    tab.texts(css(".counts > span")).filter_map(text => text.cut(' ').0.replace(",", "").to_int())
  (tab.texts(css(".counts > strong")).join(""), sizes.sum())
}

test "the ruler's years stand level with their stripes" {
  set_time_limit(8m)
  tab = open_forest()
  expect tab.texts(css(".ruler span")) == ["2075", "2050", "2025", "2000"]
  mark = tab.bounding_box(css(".ruler span", text: "2050"))
  expect (middle_y(mark) - (64.0 - 13.6) * 4.0).abs() < 1.0
}

test "the almanac lists each emergence, with the latest first" {
  set_time_limit(8m)
  tab = open_forest()
  wait(1800ms)
  tab.click("Almanac")
  cells = tab.texts(css("dialog tbody td"))
  expect cells[..5] == ["2072", "X", "60,000", "6,000", "90%"]
  expect cells[5..10] == ["2063", "XIX", "40,000", "6,000", "85%"]
  tab.click("Close")
  expect tab.count(css("dialog")) == 0
}

test "the almanac sorts its broods by number" {
  set_time_limit(8m)
  tab = open_forest()
  for key in ["[", "t", "4"] { tab.press(key) }
  wait(2500ms)
  tab.click("Almanac")
  tab.click("Brood")
  numerals = tab.texts(css("dialog tbody td:nth-child(2)"))
  expect Set.of(numerals).keys() == ["IX", "X", "XVIII", "XIX"]
}

// The number that a cell stands for, whether it's in digits or is a brood's numeral.
fn cell_value(text: Str) -> Int {
  broods = Kind.all.flat_map(kind => List.filled_by(kind.pulses, summer => Brood { kind, summer }))
  if broods.first_where(brood => brood.numeral() == text) is some(brood) { return brood.number() }
  text.replace(",", "").replace("%", "").to_int() else panic("a cell has no number")
}

test "each of the almanac's columns sorts by value, both ways" {
  set_time_limit(8m)
  tab = open_forest()
  for key in ["[", "t", "4"] { tab.press(key) }
  wait(2500ms)
  tab.click("Almanac")
  for at, heading in ["Year", "Brood", "Came up", "Eaten", "Lived"] {
    cells = css("dialog tbody td:nth-child({at + 1})")
    tab.click(heading)
    one_way = tab.texts(cells).map(text => cell_value(text))
    tab.click(heading)
    other_way = tab.texts(cells).map(text => cell_value(text))
    expect one_way.size > 10 and one_way == one_way.sorted() and other_way == one_way.reversed()
  }
}

test "the forest outlives a GPU that's lost" {
  set_time_limit(8m)
  tab = open_forest()
  for key in ["1", "[", "t"] { tab.press(key) }
  wait(1s)
  tab.lose_gpu(missing_for: 1s)
  look_after(tab, 6s)
  expect year_shown(tab) == 2073
  expect colors_around(tab, -13.0, 30.0, 8.0).any(is_blue)
}

test "the forest outlives a GPU that's lost and found again while the tab is hidden" {
  set_time_limit(8m)
  tab = open_forest()
  for key in ["1", "[", "t"] { tab.press(key) }
  wait(1s)
  tab.hide()
  tab.lose_gpu(missing_for: 1s)
  wait(10s)
  tab.show()
  look_after(tab, 2s)
  expect year_shown(tab) == 2073
  expect colors_around(tab, -13.0, 30.0, 8.0).any(is_blue)
}

// The page looks for a new GPU every two seconds, so the tab comes back either before it has one or
// after. A new forest's painter is made before its first frame, which a hidden tab puts off.
test "whenever the GPU is lost, the page goes on once it has another" {
  set_time_limit(8m)
  (is_hidden, is_newly_planted, losses, time_away) =
    (each(true, false), each(true, false), each(1, 2), each(500ms, 5s))
  tab = open_forest()
  if is_newly_planted { start_over(tab) }

  if is_hidden { tab.hide() }
  for _ in 0..losses {
    tab.lose_gpu(missing_for: 1s)
    wait(time_away)
  }

  if is_hidden { tab.show() }
  wait(2500ms)
  tab.click("Next brood")
  wait(500ms)
  expect year_shown(tab) == 2076
}

test "the panels fit on a phone, whichever way it's held" {
  set_time_limit(8m)
  (width, height) = each((390, 800), (800, 390))
  tab = open_forest()
  unfold_chart(tab)
  tab.resize(width, height)
  wait(300ms)
  for part in [".tools", ".date", ".time", ".story", ".forecast", ".prospects"] {
    expect is_inside(tab.bounding_box(css(part)), window_box(width, height))
  }
}

test "in a short, wide window the news is between the controls and the chart" {
  set_time_limit(8m)
  tab = open_forest(width: 1400, height: 400)
  wait(100ms)
  (story, chart) = (tab.bounding_box(css(".story")), tab.bounding_box(css(".forecast")))
  expect right_edge(story) <= chart.x
}

// These sizes are on both sides of each one at which style.css changes the layout.
test "in any window, the dock's parts fit and keep apart, and share a row if it's short and wide" {
  set_time_limit(8m)
  tab = open_forest()
  unfold_chart(tab)
  for width in [640, 641, 820, 821, 1100, 1101, 1920] {
    for height in [400, 520, 521, 1080] {
      tab.resize(width, height)
      boxes = [".time", ".story", ".future"].map(part => tab.bounding_box(css(part)))
      expect boxes.all(box => is_inside(box, window_box(width, height))) and are_apart(boxes)
      if width > 820 and height <= 520 {
        expect boxes.all(box => boxes.all(other => are_level(box, other)))
      }
    }
  }
}

test "the longest news of a thaw fits the dock, which keeps to the lower half of the window" {
  set_time_limit(8m)
  tab = open_forest()
  pause_in(tab, 2075)
  thaw_next_winter(tab, 0, 9)
  expect tab.is_visible(
    "2076: Your thaw wakes 10 groves, and 100,000 cicadas count a year that never was. 40,000 of them were already due this summer, and can't come up any sooner."
  )

  for (width, height) in [
    (390, 844), (641, 375), (820, 375), (821, 375), (641, 521), (1101, 521), (1280, 760),
  ] {
    tab.resize(width, height)
    (news, dock) = (tab.bounding_box(css(".news")), tab.bounding_box(css(".dock")))
    expect news.y >= dock.y >= F64(height) / 2.0
    expect not tab.overflows_horizontally(css(".dock, .news, .time"))
    expect is_clear_of(news, tab.bounding_boxes(css(".time, .future")))
  }
}

test "snow falls in winter, but not where there's a thaw" {
  set_time_limit(8m)
  tab = open_forest()
  point_at(tab, -88.0, -20.0)
  tab.pointer_down()
  point_at(tab, -10.0, -20.0)
  look_after(tab, 3s)
  expect flakes_against_trunks(tab, 5) >= 2
  expect flakes_against_trunks(tab, 0) == 0
}

test "a cold summer's frost and rain are over the grove that's kept down" {
  set_time_limit(8m)
  tab = open_forest()
  while not tab.has_text(css(".news"), "Cold soil") {
    tab.press("n")
    wait(100ms)
    while tab.texts(css(".season")) != ["spring"] { wait(100ms) }
    while tab.texts(css(".season")) == ["spring"] { wait(100ms) }
  }

  tab.press("1")
  look_after(tab, 1s)

  // Random numbers are the same on every run, and these chill the hickory alone.
  frosted = List.filled_by(10, grove => grove).filter(grove => {
    x = land.grove_x(grove) + 5
    topsoil = color_at(tab, F64(x), F64(land.ground_y(x) + 2))
    topsoil.b > topsoil.r
  })

  expect frosted == [1]

  // Only these two trunks are free of the thirteen-year kind's pale skins, which look like rain.
  expect flakes_against_trunks(tab, 1, trunks: 1) >= 2
  expect flakes_against_trunks(tab, 0, trunks: 1) == 0
  point_at_trunk(tab, 1)
  expect tab.texts(css(".counts > *")) == ["Hickory", "10,000 at 17 of 17"]
}

// The bare bark at the top of the trunks is dark, so a bluish pixel there is snow or rain.
fn flakes_against_trunks(tab: BrowserTab, first_grove: Int, trunks: Size = 5) -> Int {
  colors = List.filled_by(trunks * 100, k => {
    trunk = trees.great_trunk(first_grove + k / 100)
    at = trunk.center_at(-25.5 + F32(k % 25) * 0.25)
    color_at(tab, F64(at.x) + F64(k / 25 % 4) * 0.5 - 0.75, F64(at.y))
  })

  colors.count(color => color.b > 90 and color.b > color.r)
}

// The groves that have sap in the thick top of their root, which is too near the trunk for nymphs.
fn lit_roots(tab: BrowserTab) -> List<Int> {
  List.filled_by(10, grove => grove).filter(grove => {
    top = roots.of_grove(grove).first_where(rootlet => rootlet.limb.reach > 2.5)
      else panic("a root is too short")
    brightness(color_at(tab, F64(top.limb.to.x), F64(top.limb.to.y))) > 80
  })
}

test "a thaw lights up its own root alone, and the next spring lights up all ten" {
  set_time_limit(8m)
  tab = open_forest()
  point_at(tab, 30.0, -20.0)
  tab.pointer_down()
  tab.pointer_up()
  look_after(tab, 1s)
  expect lit_roots(tab) == [6]

  look_after(tab, 1500ms)
  expect lit_roots(tab).is_empty()
  look_after(tab, 800ms)
  expect lit_roots(tab) == [0, 1, 2, 3, 4, 5, 6, 7, 8, 9]
}
