// How style.css lays the panels out, in windows of every size.
import shading { vec2 }
import test_tabs { BoundingBox, BrowserTab, css, wait }
import ./scene/calendar
import ./scene/land
import ./testing/boxes {
  are_apart, are_level, bottom_edge, is_between_sides, is_clear_of, is_inside, right_edge,
  window_box,
}
import ./testing/browsing { open_forest, pause_in, thaw_next_winter, unfold_chart }
import ./testing/looking { is_mint, is_orange, look_after }
import ./viewport { Viewport }

with test_tabs

// Opens a forest with wild weather off, and pauses it in the spring of 2072.
fn open_on_phone(width: Int, height: Int) -> BrowserTab {
  tab = open_forest(has_touch_screen: true, width: width, height: height)
  for label in ["Wild weather", "Pause"] { tab.tap(label) }
  tab
}

// The least that has to be clear: a tenth of the height and half the width, from where nymphs
// begin.
fn band_of(view: Viewport) -> BoundingBox {
  BoundingBox {
    x: view.width / 4.0,
    y: view.pixel_of(vec2(0, 4)).1,
    width: view.width / 2.0,
    height: view.height / 10.0,
  }
}

// A panel's box has all of its words, its controls and its dimming.
fn is_clear(tab: BrowserTab, box: BoundingBox) -> Bool {
  is_clear_of(box, tab.bounding_boxes(css(".masthead, .dock, .dock *")))
}

fn is_date_clear(tab: BrowserTab) -> Bool {
  dock = tab.bounding_boxes(css(".dock, .dock *"))
  tab.bounding_boxes(css(".date > *")).all(word => is_clear_of(word, dock))
}

test "a phone opens on stripes and a band of cicadas, and a thaw's news leaves the date clear" {
  set_time_limit(8m)
  (width, height) =
    each((390, 844), (390, 664), (360, 640), (320, 568), (641, 360), (640, 360), (568, 320))
  (tab, canvas) = (open_on_phone(width, height), css("canvas"))
  view = Viewport.new(F64(width), F64(height))
  band = band_of(view)
  expect is_clear(tab, band) and is_date_clear(tab)
  expect tab.texts(css(".date > *")) == ["2072", "spring"]

  look_after(tab, 2s)
  colors = List.filled_by(
    60,
    k => tab.color_at(
      canvas,
      band.x + band.width * F64(k) / 60.0,
      band.y + band.height * F64(k % 6) / 5.0,
    ),
  )
  expect colors.count(color => is_orange(color) or is_mint(color)) >= 10
  expect [2004, 2021, 2038, 2055].count(year => {
    (x, y) = view.pixel_of(calendar.place_on_stripe(3, calendar.year_y(year), 0))
    [-1.0, 0.0, 1.0].any(dx => is_orange(tab.color_at(canvas, x + dx, y)))
      and is_clear(tab, BoundingBox { x, y, width: 1.0, height: 1.0 })
  }) == 4

  // The ash is just out of a tall window's first view.
  pause_in(tab, 2076)
  while tab.texts(css(".counts strong")) != ["Ash"] { tab.press("]") }
  tab.press("t")
  wait(1s)
  expect tab.has_text(css(".news"), "5,000 of them were already due") and is_date_clear(tab)
}

test "where the chart is folded away, one tap shows it with its line, and another hides it" {
  set_time_limit(8m)
  (width, height) = each((320, 568), (568, 320))
  tab = open_on_phone(width, height)
  button = tab.bounding_box("Chart")
  for is_shown in [false, true, false] {
    expect tab.is_visible("The birds can eat 6,000") == is_shown
    expect tab.is_visible(css(".prospects")) == is_shown
    expect tab.attribute("Chart", "aria-expanded") == "{is_shown}"

    // It stays under the finger, though the look shrinks a pressed button very slightly.
    expect tab.bounding_box("Chart").x.is_near(button.x, 0.5)
    expect tab.bounding_box("Chart").y.is_near(button.y, 0.5)
    expect tab.bounding_boxes(css(".dock *"))
      .all(part => is_inside(part, window_box(width, height)))
    tab.tap("Chart")
  }
}

// Whether all of the almanac's columns are in view, with nothing in them cut off.
fn is_table_whole(tab: BrowserTab) -> Bool {
  frame = tab.bounding_box(css("dialog"))
  columns = tab.bounding_boxes(css("dialog th"))
  columns.all(column => is_between_sides(column, frame))
    and tab.bounding_boxes(css("dialog th span"))
      .all(label => columns.any(column => is_between_sides(label, column)))
    and not tab.overflows_horizontally(css("dialog, dialog :is(:has(table), th span, td)"))
}

test "on a phone, the almanac shows all five figures of an entry" {
  set_time_limit(8m)
  tab = open_on_phone(390, 844)
  pause_in(tab, 2130)
  for (width, height) in [(390, 844), (320, 568)] {
    tab.resize(width, height)
    tab.tap("Almanac")
    expect tab.texts(css("dialog th")) == ["Year", "Brood", "Came up", "Eaten", "Lived"]
    expect tab.texts(css("dialog tbody td"))[..5] == ["2128", "XIX", "40,004", "6,000", "85%"]
    expect is_table_whole(tab)
    tab.press("escape")
  }
}

// These are on both sides of each size at which style.css changes the layout.
const widths = [320, 385, 386, 567, 568, 640, 641, 820, 821, 1000, 1001, 1100, 1101, 1400]
const heights = [320, 389, 390, 479, 480, 520, 521, 568, 600, 601, 819, 820, 1080]

test "every window from a phone's up opens with its trunks and a band of its roots clear" {
  set_time_limit(8m)
  tab = open_forest(has_touch_screen: each(false, true))
  tab.press("1")
  var hidden = List<(Int, Int)>()
  for width in widths {
    for height in heights {
      if max(width, height) < 568 { continue }
      tab.resize(width, height)
      view = Viewport.new(F64(width), F64(height))
      band = band_of(view)
      (from, to) =
        (view.place_at(band.x, band.y), view.place_at(right_edge(band), bottom_edge(band)))
      is_in_roots = from.x > -95 and to.x < 95 and to.y < 40
      top = view.pixel_of(vec2(0, calendar.year_y(99))).1
      with_trunks = BoundingBox { ..band, y: top, height: bottom_edge(band) - top }
      if not is_in_roots or not is_clear(tab, with_trunks) { hidden.push((width, height)) }
    }
  }

  expect hidden == []
}

// The last two windows are far too small for this news, and stand in for news of any length.
test "long news and a crowded chart never cover the date" {
  set_time_limit(8m)
  tab = open_forest(has_touch_screen: true)
  for first in [6, 7, 8, 0] { thaw_next_winter(tab, first, 9) }
  expect tab.has_text(css(".news"), "already due")
  unfold_chart(tab)
  for (width, height) in [(320, 568), (568, 320), (641, 320), (821, 390), (240, 460), (568, 280)] {
    tab.resize(width, height)
    expect (width, height, is_date_clear(tab)) == (width, height, true)
  }
}

// Brood XXVIII has the widest numeral.
test "in any window, however it's sorted, the almanac's table is whole" {
  set_time_limit(8m)
  tab = open_forest(has_touch_screen: each(false, true))
  for _ in 0..4 { thaw_next_winter(tab, 7, 9) }
  pause_in(tab, 2090)
  tab.click("Almanac")
  for heading in ["Came up", "Year"] {
    expect tab.has_text(css("dialog tbody"), "XXVIII")
    for width in [320, 390, 640, 641, 720, 1280] {
      tab.resize(width, 568)
      expect (width, is_table_whole(tab)) == (width, true)
    }

    tab.click(heading)
  }
}

test "the panels fit on a phone, whichever way it's held" {
  set_time_limit(8m)
  (width, height) = each((390, 800), (800, 390))
  tab = open_forest()
  unfold_chart(tab)
  tab.resize(width, height)
  wait(300ms)
  for part in [".tools", ".date", ".time", ".story", ".forecast", ".prospects"] {
    expect is_inside(tab.bounding_box(css(part)), window_box(width, height))
  }
}

test "in a short, wide window the news is between the controls and the chart" {
  set_time_limit(8m)
  tab = open_forest(width: 1400, height: 400)
  wait(100ms)
  (story, chart) = (tab.bounding_box(css(".story")), tab.bounding_box(css(".forecast")))
  expect right_edge(story) <= chart.x
}

// These sizes are on both sides of each one at which style.css changes the layout.
test "in any window, the dock's parts fit and keep apart, and share a row if it's short and wide" {
  set_time_limit(8m)
  tab = open_forest()
  unfold_chart(tab)
  for width in [640, 641, 820, 821, 1100, 1101, 1920] {
    for height in [400, 520, 521, 1080] {
      tab.resize(width, height)
      boxes = [".time", ".story", ".future"].map(part => tab.bounding_box(css(part)))
      expect boxes.all(box => is_inside(box, window_box(width, height))) and are_apart(boxes)
      if width > 820 and height <= 520 {
        expect boxes.all(box => boxes.all(other => are_level(box, other)))
      }
    }
  }
}

// A touch screen's buttons are larger. These sizes are on both sides of each at which "Take back"
// loses its words.
test "with a crowded chart, the dock's parts fit the window, and the buttons share a row" {
  set_time_limit(8m)
  tab = open_forest(has_touch_screen: each(false, true))
  unfold_chart(tab)
  for first in [6, 7, 8] { thaw_next_winter(tab, first, 9) }
  for (width, height) in [
    (320, 568), (385, 700), (386, 700), (568, 320), (640, 360), (641, 360), (844, 390), (1000, 400),
    (1001, 400), (1280, 760),
  ] {
    tab.resize(width, height)
    boxes = tab.bounding_boxes(css(".time, .story, .forecast ol, .forecast figcaption, .prospects"))
    expect boxes.all(box => is_inside(box, window_box(width, height))) and are_apart(boxes)
    expect not tab.overflows_horizontally(css(".dock, .time, .prospects"))
    expect tab.bounding_box("Take back").y.is_near(tab.bounding_box("Next brood").y, 2.0)
  }
}

test "the longest news of a thaw fits the dock, which keeps to the lower half of the window" {
  set_time_limit(8m)
  tab = open_forest()
  pause_in(tab, 2075)
  thaw_next_winter(tab, 0, 9)
  expect tab.is_visible(
    "2076: Your thaw wakes 10 groves, and 100,000 cicadas count a year that never was. 40,000 of them were already due this summer, and can't come up any sooner."
  )

  for (width, height) in [
    (390, 844), (641, 375), (820, 375), (821, 375), (641, 521), (1101, 521), (1280, 760),
  ] {
    tab.resize(width, height)
    (news, dock) = (tab.bounding_box(css(".news")), tab.bounding_box(css(".dock")))
    expect news.y >= dock.y >= F64(height) / 2.0
    expect not tab.overflows_horizontally(css(".dock, .news, .time"))
    expect is_clear_of(news, tab.bounding_boxes(css(".time, .future")))
  }
}
