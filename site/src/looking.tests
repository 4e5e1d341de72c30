// Helpers for the tests that open the page on a GPU and look at its picture.
import test_tabs { BrowserTab, TestColor, css, open_blank_tab, wait }
import ./scene/calendar
import ./scene/land

// In a window of the usual size, each of the world's units is four pixels.
pub fn open_forest(
  has_touch_screen: Bool = false,
  width: Int = 824,
  height: Int = 496,
) -> BrowserTab {
  tab = open_blank_tab()
  if has_touch_screen { tab.add_touch_screen() }
  tab.add_gpu()
  tab.resize(width, height)
  tab.set_frame_rate(10)
  tab.visit("/")
  tab.set_gpu_drawing(false)
  tab
}

// Lets time pass without drawing, which is slow in software, and then draws the last frame.
pub fn look_after(tab: BrowserTab, time: Duration) {
  tab.set_gpu_drawing(false)
  wait(time - 100ms)
  tab.set_gpu_drawing(true)
  wait(100ms)
  tab.set_gpu_drawing(false)
}

// The color at a place in the world.
pub fn color_at(tab: BrowserTab, x: F64, y: F64) -> TestColor {
  tab.color_at(css("canvas"), (x + 103.0) * 4.0, (y + 64.0) * 4.0)
}

pub fn point_at(tab: BrowserTab, x: F64, y: F64) {
  tab.point_at(css("canvas"), (x + 103.0) * 4.0, (y + 64.0) * 4.0)
}

// Drags across these groves, and waits for the year to hurry on to their thaw.
pub fn brush(tab: BrowserTab, first: Int, last: Int) {
  point_at(tab, F64(land.grove_x(first)), -20.0)
  tab.pointer_down()
  point_at(tab, F64(land.grove_x(last)), -20.0)
  tab.pointer_up()

  // In the corner, the pointer stays on the canvas if the window is resized.
  tab.point_at(css("canvas"), 1.0, 1.0)
  wait(1s)
}

// Thaws these groves in the next winter to begin, and leaves the forest paused there.
pub fn thaw_next_winter(tab: BrowserTab, first: Int, last: Int) {
  tab.press("3")
  while tab.texts(css(".season")) == ["winter"] { wait(200ms) }
  tab.press("1")
  brush(tab, first, last)
}

pub fn brightness(color: TestColor) -> Int { (color.r + color.g + color.b) / 3 }

// The colors at 25 places in a square of this size, for things that are too small to aim at.
pub fn colors_around(tab: BrowserTab, x: F64, y: F64, size: F64) -> List<TestColor> {
  List.filled_by(
    25,
    k => color_at(tab, x + F64(k % 5 - 2) * size / 4.0, y + F64(k / 5 - 2) * size / 4.0),
  )
}

// The colors along one year's height on a trunk.
pub fn stripe(tab: BrowserTab, grove: Int, year: Int) -> List<TestColor> {
  List.filled_by(5, k => {
    at = calendar.place_on_stripe(grove, -2 - F32(year - 2000) * 0.232, F32(k - 2) * 0.3)
    color_at(tab, F64(at.x), F64(at.y))
  })
}

pub fn is_green(color: TestColor) -> Bool { color.g > color.r + 10 and color.g > color.b + 10 }
pub fn is_red(color: TestColor) -> Bool { color.r > color.g + 50 and color.r > color.b + 50 }

// These are the colors of Broods IX, X and XIX, however brightly they're lit.
pub fn is_blue(color: TestColor) -> Bool { color.b > color.g + 30 and color.g > color.r + 10 }
pub fn is_orange(color: TestColor) -> Bool { color.r > color.g + 45 and color.g > color.b + 15 }
pub fn is_mint(color: TestColor) -> Bool { color.g > color.r + 20 and color.b > color.r + 15 }

pub fn year_shown(tab: BrowserTab) -> Int {
  tab.texts(css(".date strong"))[0].to_int() else panic("the year isn't a number")
}

// Speeds on to a later year, and pauses as it begins.
pub fn pause_in(tab: BrowserTab, year: Int) {
  tab.press("4")
  while year_shown(tab) < year - 2 { wait(100ms) }
  tab.press("3")
  while year_shown(tab) < year { wait(100ms) }
  tab.press("1")
}

// Opens a forest with wild weather off, and pauses it in the spring of 2072.
pub fn open_calm_forest() -> BrowserTab {
  tab = open_forest()
  wait(200ms)
  tab.click("Wild weather")
  tab.press("1")
  tab
}

// Has the chart show in any window, even one that would open with it folded away.
pub fn unfold_chart(tab: BrowserTab) {
  tab.resize(568, 320)
  tab.click("Chart")
  tab.resize(824, 496)
}

// The line by the chart, without its opening words.
pub fn outlook_shown(tab: BrowserTab) -> Text {
  tab.texts(css(".prospects"))[0].strip_prefix("Broods that last if left alone: ")
    else panic("the line begins with other words")
}

// What the chart's bars say in their tooltips, from left to right.
pub fn tips_shown(tab: BrowserTab) -> List<Text> {
  List.filled_by(
    tab.count(css(".forecast li")),
    at => tab.attribute(css(".forecast li:nth-child({at + 1})"), "aria-label") else "",
  )
}
