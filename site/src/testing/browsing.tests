// Helpers for the tests that open the page, use it and read its words.
import test_tabs { BrowserTab, css, open_blank_tab, role, wait }
import ../scene/land

// Opens a forest that's running at "Years", in the spring of 2072. Random numbers are the same on
// every run, so it always has the same wild weather.
pub fn open_forest(
  has_touch_screen: Bool = false,
  width: Int = 824,
  height: Int = 496,
) -> BrowserTab {
  tab = open_blank_tab()
  if has_touch_screen { tab.add_touch_screen() }
  tab.add_gpu()
  tab.resize(width, height)
  tab.set_frame_rate(10)
  tab.visit("/")
  tab.set_gpu_drawing(false)

  // The page has no panels until the world has taken a step, which is on its second frame.
  wait(200ms)
  tab
}

// Opens a forest with wild weather off, and pauses it in the spring of 2072.
pub fn open_calm_forest(width: Int = 824, height: Int = 496) -> BrowserTab {
  tab = open_forest(width: width, height: height)
  tab.click("Wild weather")
  tab.press("1")
  tab
}

// Points at a place in the world. The window has to be showing the whole picture.
pub fn point_at(tab: BrowserTab, x: F64, y: F64) {
  canvas = tab.bounding_box(css("canvas"))
  scale = min(canvas.width / 206.0, canvas.height / 124.0)
  tab.point_at(
    css("canvas"),
    canvas.width / 2.0 + x * scale,
    canvas.height / 2.0 + (y + 2.0) * scale,
  )
}

pub fn point_at_trunk(tab: BrowserTab, grove: Int) {
  point_at(tab, F64(land.grove_x(grove)), -20.0)
}

// Drags across these groves, and waits for the year to hurry on to their thaw.
pub fn brush(tab: BrowserTab, first: Int, last: Int) {
  point_at_trunk(tab, first)
  tab.pointer_down()
  point_at_trunk(tab, last)
  tab.pointer_up()

  // In the corner, the pointer stays on the canvas if the window is resized.
  tab.point_at(css("canvas"), 1.0, 1.0)
  wait(1s)
}

// Thaws these groves in the next winter to begin, and leaves the forest paused there.
pub fn thaw_next_winter(tab: BrowserTab, first: Int, last: Int) {
  tab.press("3")
  while tab.texts(css(".season")) == ["winter"] { wait(200ms) }
  tab.press("1")
  brush(tab, first, last)
}

// Speeds on to a later year, and pauses as it begins.
pub fn pause_in(tab: BrowserTab, year: Int) {
  tab.press("4")
  while year_shown(tab) < year - 2 { wait(100ms) }
  tab.press("3")
  while year_shown(tab) < year { wait(100ms) }
  tab.press("1")
}

// Has the chart show in any window from now on, even one that would fold it away. Only a small
// window has the button for that, so this borrows one and puts the size back before the next frame.
pub fn unfold_chart(tab: BrowserTab) {
  window = tab.bounding_box(css("canvas"))
  tab.resize(568, 320)
  tab.click("Chart")
  tab.resize(window.width.to_int_clamped(), window.height.to_int_clamped())
}

// Starts a new forest from the help.
pub fn start_over(tab: BrowserTab) {
  for label in ["How it works", "Start a new forest", "Start over"] { tab.click(label) }
}

pub fn year_shown(tab: BrowserTab) -> Int {
  tab.texts(css(".date strong"))[0].to_int() else panic("the year isn't a number")
}

// The line by the chart, without its opening words.
pub fn outlook_shown(tab: BrowserTab) -> Text {
  tab.texts(css(".prospects"))[0].strip_prefix("Broods that last if left alone: ")
    else panic("the line begins with other words")
}

// What the chart's bars say in their tooltips, from left to right.
pub fn tips_shown(tab: BrowserTab) -> List<Text> {
  List.filled_by(
    tab.count(css(".forecast li")),
    at => tab.attribute(css(".forecast li:nth-child({at + 1})"), "aria-label") else "",
  )
}

// The ruler is fixed to the first trunk, so it shows where the view has gone.
pub fn ruler_x(tab: BrowserTab) -> F64 { tab.bounding_box(css(".ruler strong")).x }

pub fn open_tips(tab: BrowserTab) -> List<Text> { tab.texts(role(:tooltip)) }

// The label of the speed that's chosen.
pub fn speed_shown(tab: BrowserTab) -> Text { tab.texts(css("[aria-pressed=true]")).join(" and ") }

// The name of the grove that's aimed at, and then each of its counts.
pub fn counts_shown(tab: BrowserTab) -> List<Text> { tab.texts(css(".counts > *")) }
