// How style.css lays the panels out, in windows of every size.
import shading { vec2 }
import test_tabs { BoundingBox, BrowserTab, css, wait }
import ./scene/calendar
import ./scene/land
import ./testing/boxes {
  are_apart, are_level, bottom_edge, is_between_sides, is_clear_of, is_inside, right_edge,
  window_box,
}
import ./testing/browsing {
  open_calm_forest, open_forest, pause_in, thaw_next_winter, unfold_chart,
}
import ./testing/looking { is_mint, is_orange, look_after }
import ./viewport { Viewport }

with test_tabs

// These are on both sides of each size at which style.css changes the layout, with a few between.
const widths = [320, 385, 386, 567, 568, 640, 641, 820, 821, 1000, 1001, 1100, 1101, 1400, 1920]

const heights = [
  320, 360, 375, 389, 390, 400, 479, 480, 520, 521, 568, 600, 601, 700, 819, 820, 1080,
]

const common_windows = [(390, 800), (800, 390), (390, 844), (844, 390), (1280, 760)]

// The smallest are a phone's, 320 by 568 and 568 by 320.
fn windows() -> List<(Int, Int)> {
  (widths.flat_map(width => heights.map(height => (width, height))) + common_windows).filter(
    ((width, height)) => max(width, height) >= 568
  )
}

const style_sheet: [u8] = embed "../style.css"

test "the windows here are on both sides of every size that a media query names" {
  queries =
    style_sheet.utf8_lossy().split_text("@media").list()[1..].map(rule => Text(rule.cut('{').0))
  words = queries.join(" ").replace(")", " ").replace("(", " ")
  sizes = words.split(' ').list().filter_map(word => word.strip_suffix("px")?.to_int())
  expect not sizes.is_empty()
  for size in sizes {
    expect [widths[..], heights[..]].any(
      tried => tried.has(size) and (tried.has(size - 1) or tried.has(size + 1))
    )
  }
}

// style.css describes these.
type Layout = wide | two_rows | short | sideways | upright

table layout_for(width: Int, height: Int) -> Layout {
  ..=567  | _      => :upright
  _       | ..=389 => :sideways
  ..=820  | ..=600 => :sideways
  ..=640  | _      => :upright
  _       | ..=520 => :short
  ..=1100 | ..=600 => :short
  ..=1100 | _      => :two_rows
  _       | _      => :wide
}

// Goes by which of the dock's parts stand side by side. The chart has to be showing.
fn layout_shown(tab: BrowserTab) -> Layout {
  [time, story, chart] =
    tab.bounding_boxes(css(".time, .story, .future")) else panic("a part of the dock is missing")
  is_story_by_chart = are_level(story, chart) and right_edge(story) <= chart.x
  if not are_level(time, chart) {
    return if is_story_by_chart { :sideways } else { :upright }
  }

  if not is_story_by_chart or not are_level(time, story) { return :two_rows }
  if chart.width < 300.0 { :short } else { :wide }
}

test "each window gets its layout, and only a small one folds the chart or hides buttons' words" {
  set_time_limit(8m)
  tab = open_calm_forest()
  unfold_chart(tab)
  for (width, height) in windows() {
    tab.resize(width, height)
    expect (width, height, layout_shown(tab)) == (width, height, layout_for(width, height))

    can_fold = height < 390 or (width <= 820 and height < 480) or (width <= 640 and height < 820)
    is_arrow = width <= 385 or 640 < width <= 1000 or (568 <= width <= 640 and height <= 600)
    are_icons = ["Take back", "Almanac"].map(label => tab.bounding_box(label).width < 50.0)
    expect (width, height, tab.is_visible(css(".fold")), are_icons[0], are_icons[1])
      == (width, height, can_fold, is_arrow, width <= 1100)
  }
}

// A touch screen's buttons are larger.
test "in any window, the panels' parts fit and keep apart, and the buttons share a row" {
  set_time_limit(8m)
  (has_touch_screen, is_chart_crowded) = each((false, false), (false, true), (true, true))
  tab = open_forest(has_touch_screen: has_touch_screen)
  unfold_chart(tab)
  if is_chart_crowded {
    for first in [6, 7, 8] { thaw_next_winter(tab, first, 9) }
  }

  var faults = List<(Int, Int, Text)>()
  for (width, height) in windows() {
    tab.resize(width, height)
    parts = tab.bounding_boxes(css(".time, .story, .future"))
    details =
      tab.bounding_boxes(css(".time, .story, .forecast ol, .forecast figcaption, .prospects"))
    everything = parts + details + tab.bounding_boxes(css(".tools, .date, .forecast"))
    for (is_right, fault) in [
      (everything.all(box => is_inside(box, window_box(width, height))), "leaves the window"),
      (are_apart(parts) and are_apart(details), "overlaps"),
      (not tab.overflows_horizontally(css(".dock, .time, .prospects")), "overflows"),
      (tab.bounding_box("Take back").y.is_near(tab.bounding_box("Next brood").y, 2.0), "wraps"),
    ] {
      if not is_right { faults.push((width, height, fault)) }
    }
  }

  expect faults == []
}

test "the longest news of a thaw fits the dock, which keeps to the lower half of the window" {
  set_time_limit(8m)
  tab = open_forest()
  pause_in(tab, 2075)
  thaw_next_winter(tab, 0, 9)
  expect tab.is_visible(
    "2076: Your thaw wakes 10 groves, and 100,000 cicadas count a year that never was. 40,000 of them were already due this summer, and can't come up any sooner."
  )

  for (width, height) in windows() {
    tab.resize(width, height)
    (news, dock) = (tab.bounding_box(css(".news")), tab.bounding_box(css(".dock")))
    expect (width, height, news.y >= dock.y >= F64(height) / 2.0) == (width, height, true)
    expect not tab.overflows_horizontally(css(".dock, .news, .time"))
    expect is_clear_of(news, tab.bounding_boxes(css(".time, .future")))
  }
}

// Opens a forest with wild weather off, and pauses it in the spring of 2072.
fn open_on_phone(width: Int, height: Int) -> BrowserTab {
  tab = open_forest(has_touch_screen: true, width: width, height: height)
  for label in ["Wild weather", "Pause"] { tab.tap(label) }
  tab
}

// The least that has to be clear: a tenth of the height and half the width, from where nymphs
// begin.
fn band_of(view: Viewport) -> BoundingBox {
  BoundingBox {
    x: view.width / 4.0,
    y: view.pixel_of(vec2(0, 4)).1,
    width: view.width / 2.0,
    height: view.height / 10.0,
  }
}

// A panel's box has all of its words, its controls and its dimming.
fn panels_of(tab: BrowserTab) -> List<BoundingBox> {
  tab.bounding_boxes(css(".masthead, .dock, .dock *"))
}

fn is_date_clear(tab: BrowserTab) -> Bool {
  dock = tab.bounding_boxes(css(".dock, .dock *"))
  tab.bounding_boxes(css(".date > *")).all(word => is_clear_of(word, dock))
}

test "a phone opens on stripes and a band of cicadas, and a thaw's news leaves the date clear" {
  set_time_limit(8m)
  (width, height) =
    each((390, 844), (390, 664), (360, 640), (320, 568), (641, 360), (640, 360), (568, 320))
  (tab, canvas) = (open_on_phone(width, height), css("canvas"))
  view = Viewport.new(F64(width), F64(height))
  band = band_of(view)
  expect is_clear_of(band, panels_of(tab)) and is_date_clear(tab)
  expect tab.texts(css(".date > *")) == ["2072", "spring"]

  look_after(tab, 2s)
  colors = List.filled_by(
    60,
    k => tab.color_at(
      canvas,
      band.x + band.width * F64(k) / 60.0,
      band.y + band.height * F64(k % 6) / 5.0,
    ),
  )
  expect colors.count(color => is_orange(color) or is_mint(color)) >= 10
  expect [2004, 2021, 2038, 2055].count(year => {
    (x, y) = view.pixel_of(calendar.place_on_stripe(3, calendar.year_y(year), 0))
    [-1.0, 0.0, 1.0].any(dx => is_orange(tab.color_at(canvas, x + dx, y)))
      and is_clear_of(BoundingBox { x, y, width: 1.0, height: 1.0 }, panels_of(tab))
  }) == 4

  // The ash is just out of a tall window's first view.
  pause_in(tab, 2076)
  while tab.texts(css(".counts strong")) != ["Ash"] { tab.press("]") }
  tab.press("t")
  wait(1s)
  expect tab.has_text(css(".news"), "5,000 of them were already due") and is_date_clear(tab)
}

test "where the chart is folded away, one tap shows it with its line, and another hides it" {
  set_time_limit(8m)
  (width, height) = each((320, 568), (568, 320))
  tab = open_on_phone(width, height)
  button = tab.bounding_box("Chart")
  for is_shown in [false, true, false] {
    expect tab.is_visible("The birds can eat 6,000") == is_shown
    expect tab.is_visible(css(".prospects")) == is_shown
    expect tab.attribute("Chart", "aria-expanded") == "{is_shown}"

    // It stays under the finger, though the look shrinks a pressed button very slightly.
    expect tab.bounding_box("Chart").x.is_near(button.x, 0.5)
    expect tab.bounding_box("Chart").y.is_near(button.y, 0.5)
    expect tab.bounding_boxes(css(".dock *"))
      .all(part => is_inside(part, window_box(width, height)))
    tab.tap("Chart")
  }
}

test "every window from a phone's up opens with its trunks and a band of its roots clear" {
  set_time_limit(8m)
  tab = open_forest(has_touch_screen: each(false, true))
  tab.press("1")
  var hidden_bands = List<(Int, Int)>(), dimmed_trunks = List<(Int, Int)>()
  for (width, height) in windows() {
    tab.resize(width, height)
    view = Viewport.new(F64(width), F64(height))
    band = band_of(view)
    (from, to) = (view.place_at(band.x, band.y), view.place_at(right_edge(band), bottom_edge(band)))
    is_in_roots = from.x > -95 and to.x < 95 and to.y < 40
    top = view.pixel_of(vec2(0, calendar.year_y(99))).1
    trunks = BoundingBox { ..band, y: top, height: band.y - top }
    panels = panels_of(tab)
    if not is_in_roots or not is_clear_of(band, panels) { hidden_bands.push((width, height)) }
    if not is_clear_of(trunks, panels) { dimmed_trunks.push((width, height)) }
  }

  expect hidden_bands == []

  // This one starts so far zoomed in that the tops of its trunks are behind the masthead.
  expect dimmed_trunks == [(1920, 320)]
}

// The last two windows are far too small for this news, and stand in for news of any length.
test "long news and a crowded chart never cover the date" {
  set_time_limit(8m)
  tab = open_forest(has_touch_screen: true)
  for first in [6, 7, 8, 0] { thaw_next_winter(tab, first, 9) }
  expect tab.has_text(css(".news"), "already due")
  unfold_chart(tab)
  for (width, height) in [(320, 568), (568, 320), (641, 320), (821, 390), (240, 460), (568, 280)] {
    tab.resize(width, height)
    expect (width, height, is_date_clear(tab)) == (width, height, true)
  }
}

// Whether all of the almanac's columns are in view, with nothing in them cut off.
fn is_table_whole(tab: BrowserTab) -> Bool {
  frame = tab.bounding_box(css("dialog"))
  columns = tab.bounding_boxes(css("dialog th"))
  columns.all(column => is_between_sides(column, frame))
    and tab.bounding_boxes(css("dialog th span"))
      .all(label => columns.any(column => is_between_sides(label, column)))
    and not tab.overflows_horizontally(css("dialog, dialog :is(:has(table), th span, td)"))
}

test "on a phone, the almanac shows all five figures of an entry" {
  set_time_limit(8m)
  tab = open_on_phone(390, 844)
  pause_in(tab, 2130)
  for (width, height) in [(390, 844), (320, 568)] {
    tab.resize(width, height)
    tab.tap("Almanac")
    expect tab.texts(css("dialog th")) == ["Year", "Brood", "Came up", "Eaten", "Lived"]
    expect tab.texts(css("dialog tbody td"))[..5] == ["2128", "XIX", "40,004", "6,000", "85%"]
    expect is_table_whole(tab)
    tab.press("escape")
  }
}

// Brood XXVIII has the widest numeral.
test "in any window, however it's sorted, the almanac's table is whole" {
  set_time_limit(8m)
  tab = open_forest(has_touch_screen: each(false, true))
  for _ in 0..4 { thaw_next_winter(tab, 7, 9) }
  pause_in(tab, 2090)
  tab.click("Almanac")
  for heading in ["Came up", "Year"] {
    expect tab.has_text(css("dialog tbody"), "XXVIII")
    for width in [320, 390, 640, 641, 720, 1280] {
      tab.resize(width, 568)
      expect (width, is_table_whole(tab)) == (width, true)
    }

    tab.click(heading)
  }
}
