// Helpers for the tests that look at the picture.
import test_tabs { BrowserTab, TestColor, css, wait }
import ../scene/calendar

// Lets time pass without drawing, which is slow in software, and then draws the last frame.
pub fn look_after(tab: BrowserTab, time: Duration) {
  tab.set_gpu_drawing(false)
  wait(time - 100ms)
  tab.set_gpu_drawing(true)
  wait(100ms)
  tab.set_gpu_drawing(false)
}

// The color at a place in the world. In the window that `open_forest` gives unless it's asked for
// another, each of the world's units is four pixels.
pub fn color_at(tab: BrowserTab, x: F64, y: F64) -> TestColor {
  tab.color_at(css("canvas"), (x + 103.0) * 4.0, (y + 64.0) * 4.0)
}

pub fn brightness(color: TestColor) -> Int { (color.r + color.g + color.b) / 3 }

// The colors at 25 places in a square of this size, for things that are too small to aim at.
pub fn colors_around(tab: BrowserTab, x: F64, y: F64, size: F64) -> List<TestColor> {
  List.filled_by(
    25,
    k => color_at(tab, x + F64(k % 5 - 2) * size / 4.0, y + F64(k / 5 - 2) * size / 4.0),
  )
}

// The colors along one year's height on a trunk.
pub fn stripe(tab: BrowserTab, grove: Int, year: Int) -> List<TestColor> {
  List.filled_by(5, k => {
    at = calendar.place_on_stripe(grove, -2 - F32(year - 2000) * 0.232, F32(k - 2) * 0.3)
    color_at(tab, F64(at.x), F64(at.y))
  })
}

pub fn is_green(color: TestColor) -> Bool { color.g > color.r + 10 and color.g > color.b + 10 }
pub fn is_red(color: TestColor) -> Bool { color.r > color.g + 50 and color.r > color.b + 50 }

// These are the colors of Broods IX, X and XIX, however brightly they're lit.
pub fn is_blue(color: TestColor) -> Bool { color.b > color.g + 30 and color.g > color.r + 10 }
pub fn is_orange(color: TestColor) -> Bool { color.r > color.g + 45 and color.g > color.b + 15 }
pub fn is_mint(color: TestColor) -> Bool { color.g > color.r + 20 and color.b > color.r + 15 }
