import random
import test_tabs { BoundingBox, BrowserTab, css, wait }
import ../testing/boxes { bottom_edge, is_clear_of, is_inside, right_edge, window_box, with_margin }
import ../testing/browsing {
  brush, open_calm_forest, open_forest, open_tips, pause_in, thaw_next_winter, tips_shown,
  unfold_chart,
}

with test_tabs

// What's wrong with the numerals, as the browser has laid them out. Two that are less than a pixel
// apart count as touching.
fn clashes(tab: BrowserTab) -> List<Text> {
  numerals = css(".numerals > span")
  (names, boxes) = (tab.texts(numerals), tab.bounding_boxes(numerals))
  bars = tab.bounding_boxes(css(".forecast .swatch"))
  line = BoundingBox { ..tab.bounding_box(css(".appetite")), height: 1.0 }
  var found = List<Text>()
  for at, box in boxes {
    if not is_clear_of(with_margin(box, 1.0), boxes[..at]) {
      found.push("{names[at]} touches a numeral")
    }

    if not is_clear_of(box, bars) { found.push("{names[at]} is over a bar") }
    if box.overlaps(line) { found.push("{names[at]} is struck through") }
  }

  found
}

test "after three strokes, all seven numerals can be read, and each bar has its tooltip" {
  set_time_limit(8m)
  tab = open_forest()
  for first in [6, 7, 8] { thaw_next_winter(tab, first, 9) }
  for (width, height) in [(1280, 760), (390, 844)] {
    tab.resize(width, height)
    expect tab.texts(css(".numerals > span")) == ["XVIII", "XIX", "XXIX", "VIII", "XXX", "IX", "X"]
    expect clashes(tab) == []

    tab.focus("Wild weather")
    for tip in [
      "Brood XVIII: 5,000 in 2075. The birds will eat 4,375. Dies out in 2114.",
      "Brood XIX: 8,000 in 2076. The birds will eat 7,000. Dies out in 2141.",
      "Brood XXIX: 20,000 in 2086. The birds will eat 6,000. Lasts.",
      "Brood VIII: 3,000 in 2087. The birds will eat 2,475. Dies out in 2121. Brood XXX: 7,000 in 2087. The birds will eat 5,775. Dies out in 2126.",
      "Brood IX: 5,000 in 2088. The birds will eat 4,375. Dies out in 2139.",
      "Brood X: 52,000 in 2089. The birds will eat 9,084. Lasts.",
    ] {
      tab.press("tab")
      expect open_tips(tab) == [tip]
    }
  }
}

// The chart is at its narrowest or its widest in these, for each of the dock's layouts.
const windows = [
  (240, 600), (320, 568), (640, 900), (568, 320), (641, 400), (641, 521), (641, 601), (821, 400),
  (1100, 760), (1101, 760),
]

test "whatever the strokes and the window, every brood has a numeral that's clear of all else" {
  set_time_limit(8m)
  var rng = random.new(each(1, 2, 3))
  tab = open_forest()
  unfold_chart(tab)
  for _ in 0..14 {
    (from, to) = (rng.below(10), rng.below(10))
    thaw_next_winter(tab, from, to)
    for (width, height) in windows {
      tab.resize(width, height)
      expect (width, height, clashes(tab)) == (width, height, [])

      boxes = tab.bounding_boxes(css(".numerals > span"))
      words = tab.bounding_boxes(css(".time, .story, .forecast figcaption, .prospects"))
      expect boxes.size == tab.count(css(".forecast .swatch"))
      expect boxes.all(box => is_inside(box, window_box(width, height)) and is_clear_of(box, words))
    }

    tab.resize(824, 496)
  }
}

// Whether each bar is shaded from its foot up to this many cicadas, on the birds' line's scale.
fn is_shaded_to(tab: BrowserTab, eaten: [Int], appetite: Int) -> Bool {
  line = tab.bounding_box(css(".appetite"))
  (shades, bars) = (tab.bounding_boxes(css(".eaten")), tab.bounding_boxes(css(".bar")))
  shades.size == eaten.size and List.filled_by(eaten.size, at => at).all(at => {
    (shade, bar) = (shades[at], bars[at])
    shade.height.is_near(line.height * (F64(eaten[at]) / F64(appetite)).sqrt(), 0.1)
      and bottom_edge(shade).is_near(bottom_edge(bar), 0.1)
      and (shade.x, shade.width) == (bar.x, bar.width)
  })
}

test "each bar shows what the birds will eat of it, and tells each brood's fate" {
  set_time_limit(8m)
  tab = open_calm_forest()
  expect tips_shown(tab)[0] == "Brood X: 60,000 in 2072. The birds will eat 6,000. Lasts."

  brush(tab, 3, 3)
  wait(2s)
  expect tips_shown(tab) == [
    "Brood XVIII: 1,000 in 2075. The birds will eat 875. Dies out in 2088.",
    "Brood XIX: 39,000 in 2076. The birds will eat 6,300. Lasts.",
    "Brood IX: 9,000 in 2088. The birds will eat 5,718. Dies out in 2156.",
    "Brood X: 51,000 in 2089. The birds will eat 4,639. Lasts.",
  ]
  expect is_shaded_to(tab, [875, 6300, 5718, 4639], 8250)
}

test "a bar that two broods share is shaded for both" {
  set_time_limit(8m)
  tab = open_calm_forest()
  for first in [6, 7, 8] { thaw_next_winter(tab, first, 9) }
  (shade, bar) = (tab.bounding_boxes(css(".eaten"))[3], tab.bounding_boxes(css(".bar"))[3])
  expect (shade.height / bar.height).is_near((F64(2475 + 5775) / 10_000.0).sqrt(), 0.01)
}

// Whether enough of a brood's part of a bar is under the shading for that to be seen.
fn bears(part: BoundingBox, shade: BoundingBox) -> Bool {
  width = min(right_edge(part), right_edge(shade)) - max(part.x, shade.x)
  height = min(bottom_edge(part), bottom_edge(shade)) - max(part.y, shade.y)
  width > 1.9 and height > 1.9
}

test "both broods of 2089 are partly shaded, up to the birds' line" {
  set_time_limit(8m)
  tab = open_calm_forest()
  pause_in(tab, 2080)
  expect tab.texts(css(".numerals > span")) == ["X", "XIX"]
  expect tab.is_visible("The birds can eat 6,000") and is_shaded_to(tab, [6000], 6000)
  (bar, shade) = (tab.bounding_box(css(".bar")), tab.bounding_box(css(".eaten")))
  expect (shade.height / bar.height).is_near((6000.0 / 100_000.0).sqrt(), 0.01)
  for part in tab.bounding_boxes(css(".bar .swatch")) {
    expect bears(part, shade) and part.y < shade.y - 2.0
  }
}

test "whatever the strokes and the window, every brood in a bar bears some of its shading" {
  set_time_limit(8m)
  var rng = random.new(each(1, 2)), shared_bars = 0
  tab = open_calm_forest()
  for _ in 0..8 {
    thaw_next_winter(tab, rng.below(10), rng.below(10))
    for (width, height) in [(240, 900), (1280, 760), (824, 496)] {
      tab.resize(width, height)
      (parts, shades) = (tab.bounding_boxes(css(".bar .swatch")), tab.bounding_boxes(css(".eaten")))
      expect parts.filter(part => not shades.any(shade => bears(part, shade))) == []
      shared_bars += parts.size - shades.size
    }
  }

  expect shared_bars > 0
}
