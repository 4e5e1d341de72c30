import test_tabs { BrowserTab, css, wait }
import ./looking { open_calm_forest, outlook_shown }

with test_tabs

// Clicks at a pixel of the window.
fn click_at(tab: BrowserTab, x: F64, y: F64) {
  tab.point_at(css("canvas"), x, y)
  tab.pointer_down()
  tab.pointer_up()
}

// Waits for as long as a stroke would take to hurry the year on.
fn is_untouched(tab: BrowserTab) -> Bool {
  wait(600ms)
  tab.texts(css(".date > *")) == ["2072", "spring"] and tab.is_disabled("Take back")
}

fn open_on_desktop() -> BrowserTab {
  tab = open_calm_forest()
  tab.resize(1280, 760)
  wait(100ms)
  tab
}

test "a click on the words thaws nothing, and one on the oak's trunk does" {
  set_time_limit(8m)
  tab = open_on_desktop()
  for words in ["h1", ".date strong", ".news", ".hint", "figcaption", ".prospects"] {
    box = tab.bounding_box(css(words))
    click_at(tab, box.x + box.width / 2.0, box.y + box.height / 2.0)
    expect (words, is_untouched(tab)) == (words, true)
  }

  click_at(tab, 102.0, 300.0)
  wait(1s)
  expect tab.has_text(css(".news"), "2073: Your thaw wakes 1 grove")
  expect outlook_shown(tab) == "2 of 3. Brood IX dies out in 2190."
}

test "a double click on a button that closes a dialog thaws nothing" {
  set_time_limit(8m)
  tab = open_on_desktop()
  for opener in ["Almanac", "How it works"] {
    tab.click(opener)
    tab.double_click("Close")
    expect is_untouched(tab) and tab.count(css("dialog")) == 0
  }

  for label in ["How it works", "Start a new forest"] { tab.click(label) }
  tab.double_click("Start over")
  expect is_untouched(tab) and tab.count(css("dialog")) == 0
}
