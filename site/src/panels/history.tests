import test_tabs { BrowserTab, css, role, wait }
import ../testing/boxes { is_inside, middle_x, window_box }
import ../testing/browsing { brush, open_calm_forest, open_forest, open_tips, pause_in, year_shown }

with test_tabs

fn spot(tip: Str) -> Text { css(".history [aria-label='{tip}']") }

// The year that each match stands at, going by the labels along the top.
fn years_of(tab: BrowserTab, selector: Str) -> List<Int> {
  (years, labels) = (tab.texts(css(".years span")), tab.bounding_boxes(css(".years span")))
  first = years[0].to_float() else panic("a year isn't a number")
  year_width = (middle_x(labels[1]) - middle_x(labels[0])) / 50.0
  tab.bounding_boxes(css(selector)).map(
    box => (first + (middle_x(box) - middle_x(labels[0])) / year_width).round().to_int_clamped()
  )
}

// Rows are counted from 1, after the heading.
fn row(number: Int) -> Text { ".lineage:nth-child({number + 1})" }

test "the picture shows the past, the thaw and how the broods that it split off die out" {
  set_time_limit(8m)
  tab = open_calm_forest()
  brush(tab, 3, 3)
  tab.resize(1280, 760)
  tab.click("Almanac")
  expect tab.bounding_box(css(".history")).y < tab.bounding_box(css("dialog table")).y
  expect tab.texts(css(".lineage b")) == ["IX", "X", "XVIII", "XIX"]
  expect tab.attribute(css(row(2)), "style") == "color: rgb(250, 124, 28);"
  expect years_of(tab, ".history strong, .history .now") == [2073, 2073]
  expect years_of(tab, ".history .mark") == [2073] == years_of(tab, ".history .mark-brush")
  expect years_of(tab, "{row(2)} .dot:not(.hollow)") == [2004, 2021, 2038, 2055, 2072]
  expect years_of(tab, "{row(1)} .hollow") == [2088, 2105, 2122, 2139, 2156]
  expect years_of(tab, ".history .cross") == [2156, 2088]
  expect years_of(tab, "{row(1)} .cross") == [2156]

  widths = tab.bounding_boxes(css("{row(1)} circle")).map(box => box.width)
  expect widths.size == 5 and widths[4] >= 4.5 and radius_of(1) * 2.0 >= 4.5
  for at, size in ["9,000", "7,386", "2,079", "585", "165"] {
    expect at == 0 or widths[at] < widths[at - 1]
    tab.hover(css("{row(1)} .spot:nth-child({at + 3})"))
    wait(400ms)
    expect open_tips(tab) == ["Brood IX: {size} in {2088 + at * 17}"]
  }

  expect tab.texts(css(".legend > :not(.caption)"))
    == ["Came up", "To come if left alone", "Dies out", "Your thaw", "Freak thaw", "Cold summer"]

  // The table comes to have the figures that the picture foretold.
  tab.click("Close")
  pause_in(tab, 2157)
  tab.click("Almanac")
  rows = tab.texts(css("dialog tbody td")).chunks(5).map(cells => (cells[1], cells[2]))
  expect rows.filter(cells => cells.0 == "IX").map(cells => cells.1).reversed()
    == ["9,000", "7,386", "2,079", "585", "165"]
  expect tab.count(css(".history .cross")) == 0 and tab.count(css("{row(1)} .hollow")) == 0
}

// Random numbers are the same on every run, and these have both kinds of wild weather by 2225.
test "the picture marks wild weather, and holds still while the centuries go by" {
  set_time_limit(8m)
  tab = open_forest()
  pause_in(tab, 2225)
  tab.press("4")
  tab.click("Almanac")
  expect years_of(tab, ".history .mark-freak_thaw").has(2204)
  expect years_of(tab, ".history .mark-cold_summer").has(2191)
  expect tab.count(css(".history .mark-brush")) == 0

  shown = (years_of(tab, ".history .spot, .history strong"), tab.count(css(".history .hollow")))
  wait(3s)
  expect year_shown(tab) > 2250 and shown.1 > 0
  expect (years_of(tab, ".history .spot, .history strong"), tab.count(css(".history .hollow")))
    == shown
}

test "on a phone the picture opens at this year, scrolls under its labels, and answers a tap" {
  set_time_limit(8m)
  tab = open_calm_forest()
  brush(tab, 3, 3)
  pause_in(tab, 2150)
  for (width, height) in [(320, 568), (390, 844), (844, 390)] {
    tab.resize(width, height)
    tab.click("Almanac")
    wait(200ms)
    (window, frame) = (window_box(width, height), tab.bounding_box(css(".history")))
    expect is_inside(tab.bounding_box(role(:dialog)), window) and is_inside(frame, window)
    expect is_inside(tab.bounding_box(css(".history strong")), frame)
    expect not tab.overflows_horizontally(css(".lineage b, .legend"))

    tab.tap(spot("Brood IX: 165 in 2156"))
    expect tab.texts(css(".caption")) == ["Brood IX: 165 in 2156"]

    tab.scroll_by(css(".history"), 2000.0, 0.0)
    wait(500ms)
    expect is_inside(tab.bounding_box(css(".years span", text: "2450")), frame)
    expect tab.bounding_boxes(css(".lineage b")).all(label => is_inside(label, frame))
    tab.click("Close")
  }
}

test "the arrows go through the picture's marks and dots, and Tab goes on to the table" {
  set_time_limit(8m)
  tab = open_calm_forest()
  brush(tab, 3, 3)
  tab.click("Almanac")
  for tip in ["Your thaw in 2073", "Brood IX: 9,000 in 2088", "Brood IX: 7,386 in 2105"] {
    tab.press("right")
    wait(400ms)
    expect open_tips(tab) == [tip]
  }

  tab.press("tab")
  expect tab.count(css(".history:focus-within")) == 0
}
