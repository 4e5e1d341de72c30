// Starting a new forest, from the help or once the last brood has died.
import test_tabs { BrowserTab, becomes_true, css, wait }
import ./testing/browsing {
  brush, open_calm_forest, open_forest, ruler_x, speed_shown, start_over, thaw_next_winter,
  year_shown,
}

with test_tabs

test "the help asks before it starts a new forest, and keeping this one changes nothing" {
  set_time_limit(8m)
  tab = open_forest()
  thaw_next_winter(tab, 0, 2)
  wait(2s)
  tab.click("How it works")
  expect tab.is_visible("A forest isn't saved, so reloading the page starts a new one.")
  before = tab.screen()
  for key in ["enter", "escape", "escape"] {
    tab.click("Start a new forest")
    expect tab.is_visible("Start a new forest? This one will be lost.")
    expect tab.is_focused("Keep this one")

    // The forest's own keys don't reach it while the question is open.
    for stray in ["[", "t", "4"] { tab.press(stray) }
    tab.press(key)
    wait(1s)
    expect tab.screen() == before and tab.is_focused("Start a new forest")
    expect year_shown(tab) == 2073 and tab.texts(css(".season")) == ["winter"]
    expect tab.texts(css(".numerals")) == ["XIX", "IX", "X"]
  }

  tab.click("Start a new forest")
  tab.click("Start over")
  wait(500ms)
  expect year_shown(tab) == 2072 and tab.texts(css(".numerals")) == ["X", "XIX"]
  expect tab.count(css("dialog")) == 0
}

test "a new forest runs at Years with nothing to take back, and keeps the switch and the view" {
  set_time_limit(8m)
  tab = open_calm_forest(width: 1280, height: 760)
  brush(tab, 0, 2)
  tab.click("Zoom in")
  view = ruler_x(tab)
  start_over(tab)
  wait(500ms)
  expect year_shown(tab) == 2072 and speed_shown(tab) == "Years" and tab.is_disabled("Take back")
  expect not tab.is_checked("Wild weather") and tab.is_enabled("Show all") and ruler_x(tab) == view
}

// The forest recovers from almost anything. A search found these strokes, one for each winter.
const ruinous_strokes = [(4, 8), (4, 5), (4, 5), (5, 8), (4, 5), (6, 7), (1, 6), (2, 9), (3, 9)]

fn open_shattered_forest(width: Int = 824, height: Int = 496) -> BrowserTab {
  tab = open_forest(width: width, height: height)
  tab.click("Wild weather")
  for (first, last) in ruinous_strokes {
    brush(tab, first, last)

    // By then the thaw's winter is over, so the next stroke falls in another.
    wait(2200ms)
  }

  tab
}

test "a forest that's shattered into small broods is eaten, and the page offers a new one" {
  set_time_limit(8m)
  tab = open_shattered_forest()
  tab.click("Centuries")
  wait(15s)
  expect tab.is_visible("0 underground") and tab.is_disabled("Next brood")

  // The offer stands all year, and there's no brood for the key to skip to.
  tab.click("Years")
  tab.press("n")
  year = year_shown(tab)
  for _ in 0..25 {
    wait(100ms)
    expect tab.is_visible("Start a new forest")
  }

  expect year_shown(tab) == year + 1
  tab.click("Start a new forest")
  wait(500ms)
  expect tab.is_visible("100,000 underground")
}

test "the last brood's death leaves the almanac with no outlook, and can be taken back" {
  set_time_limit(8m)
  tab = open_shattered_forest()
  tab.click("Centuries")
  wait(15s)
  expect tab.is_visible("Start a new forest")
  tab.click("Almanac")

  // A table this long draws only some of its rows, and counts its heading as one.
  dots = tab.count(css(".history .dot"))
  expect tab.attribute(css("dialog table"), "aria-rowcount") == "{dots + 1}"
  expect tab.count(css(".history .hollow, .history .cross")) == 0
  expect tab.texts(css(".history strong")) == ["Now"]
  tab.click("Close")

  tab.click("Take back")
  wait(200ms)
  expect not tab.is_visible("Start a new forest") and tab.is_enabled("Next brood")
  expect tab.is_visible(css(".prospects")) and year_shown(tab) < 2090
}

test "on every frame, the page either has a next brood or offers a new forest, and the end is final" {
  set_time_limit(8m)
  tab = open_shattered_forest()
  tab.click("Centuries")
  var last_words: Text? = none
  for _ in 0..200 {
    wait(100ms)
    is_over = tab.is_visible("Start a new forest")
    expect tab.is_disabled("Next brood") == is_over
    expect tab.is_visible(css(".prospects")) == not is_over
    news = tab.texts(css(".news"))[0]
    if last_words is some(words) { expect is_over and news == words }
    if is_over { last_words = news }
  }

  expect (last_words else "").ends_with("The birds eat every one.")
}

test "a double click on the offer of a new forest thaws nothing in it" {
  set_time_limit(8m)
  tab = open_shattered_forest(width: 1280, height: 760)
  tab.click("Centuries")
  expect becomes_true(20s, () => tab.is_visible("Start a new forest"))
  tab.click("Pause")
  tab.double_click("Start a new forest")
  wait(1s)
  expect year_shown(tab) == 2072 and tab.is_disabled("Take back")
}
