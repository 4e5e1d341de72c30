import test_tabs { BrowserTab, becomes_true, css, role, wait }
import ./testing/browsing {
  brush, open_forest, pause_in, point_at, start_over, thaw_next_winter, year_shown,
}
import ./testing/looking { color_at, is_mint, is_orange, is_red, look_after }

with test_tabs

test "the buttons pause, skip to the next brood, and speed through the years" {
  set_time_limit(8m)
  tab = open_forest()
  tab.click("Wild weather")
  tab.click("Pause")
  wait(3s)
  expect tab.is_visible("spring") and not tab.is_checked("Wild weather")

  tab.click("Next brood")
  wait(4s)
  expect tab.is_visible("2076: Brood XIX comes up, 40,000 strong. The birds are full after 6,000.")
  expect year_shown(tab) == 2076

  tab.click("Centuries")
  wait(3s)
  expect year_shown(tab) == 2112 and tab.count(css(".season")) == 0
}

test "a pinch zooms in until the nymphs' red eyes show, and neither it nor a pan thaws anything" {
  set_time_limit(8m)
  tab = open_forest()
  canvas = css("canvas")
  tab.click("Pause")
  tab.finger_down(canvas, 750.0, 340.0)
  tab.finger_down(canvas, 758.0, 340.0, 2)
  tab.finger_move(canvas, 500.0, 340.0)
  tab.finger_up()
  tab.finger_up(2)
  tab.finger_down(canvas, 400.0, 250.0)
  tab.finger_move(canvas, 420.0, 270.0)
  tab.finger_up()
  look_after(tab, 2s)
  expect tab.is_visible("spring") and not tab.is_disabled("Show all")
  closeup = List.filled_by(400, k => tab.color_at(canvas, F64(k % 20) * 41.0, F64(k / 20) * 24.0))
  expect closeup.any(is_red) and closeup.count(is_mint) > 20

  tab.click("Show all")
  tab.finger_down(canvas, 140.0, 150.0)
  tab.finger_up()
  wait(1s)
  expect tab.has_text(css(".news"), "Your thaw wakes 1 grove")
}

test "the keys aim, thaw and zoom, and a new forest undoes it all" {
  set_time_limit(8m)
  tab = open_forest()
  for key in ["1", "[", "[", "t", "]", "t", "+"] { tab.press(key) }
  wait(1s)
  expect tab.has_text(css(".news"), "Your thaw wakes 2 groves") and not tab.is_disabled("Show all")
  expect tab.texts(css(".counts strong")) == ["Elm"]

  start_over(tab)
  wait(500ms)
  expect year_shown(tab) == 2072 and tab.texts(css(".numerals")) == ["X", "XIX"]
}

test "the help asks before it starts a new forest, and keeping this one changes nothing" {
  set_time_limit(8m)
  tab = open_forest()
  thaw_next_winter(tab, 0, 2)
  wait(2s)
  tab.click("How it works")
  expect tab.is_visible("A forest isn't saved, so reloading the page starts a new one.")
  before = tab.screen()
  for key in ["enter", "escape", "escape"] {
    tab.click("Start a new forest")
    expect tab.is_visible("Start a new forest? This one will be lost.")
    expect tab.is_focused("Keep this one")

    // The forest's own keys don't reach it while the question is open.
    for stray in ["[", "t", "4"] { tab.press(stray) }
    tab.press(key)
    wait(1s)
    expect tab.screen() == before and tab.is_focused("Start a new forest")
    expect year_shown(tab) == 2073 and tab.texts(css(".season")) == ["winter"]
    expect tab.texts(css(".numerals")) == ["XIX", "IX", "X"]
  }

  tab.click("Start a new forest")
  tab.click("Start over")
  wait(500ms)
  expect year_shown(tab) == 2072 and tab.texts(css(".numerals")) == ["X", "XIX"]
  expect tab.count(css("dialog")) == 0
}

test "the help explains remnants, the outlook and taking back, and lists the U key" {
  set_time_limit(8m)
  tab = open_forest()
  tab.click("How it works")
  expect tab.has_text(
    css(".help"),
    "If fewer than 500 of a brood come up in a summer, the birds eat",
  )
  expect tab.has_text(css(".help"), "what the next 300 years will bring")
  expect tab.has_text(css(".help"), "“Take back” returns to the new year")
  expect tab.has_text(css(".shortcuts"), "Take back your latest thaw")
}

test "the keys still zoom after a button has been pressed" {
  set_time_limit(8m)
  tab = open_forest()
  tab.click("Pause")
  tab.press("+")
  expect not tab.is_disabled("Show all")
}

// The ruler is fixed to the first trunk, so it shows where the view has gone.
fn ruler_x(tab: BrowserTab) -> F64 { tab.bounding_box(css(".ruler strong")).x }

// How many of a hundred places across the middle of a 1280 by 760 window have a nymph's color.
fn nymphs_across(tab: BrowserTab) -> Int {
  colors = List.filled_by(100, k => tab.color_at(css("canvas"), 390.0 + F64(k) * 5.0, 380.0))
  colors.count(color => is_orange(color) or is_mint(color))
}

test "each of four presses of Zoom in shows nymphs, and the last is near enough for their eyes" {
  set_time_limit(8m)
  tab = open_forest(width: 1280, height: 760)
  tab.click("Pause")
  wait(2s)
  home = ruler_x(tab)
  for _ in 0..4 {
    tab.click("Zoom in")
    look_after(tab, 200ms)
    expect nymphs_across(tab) >= 10
  }

  closeup =
    List.filled_by(400, k => tab.color_at(css("canvas"), F64(k % 20) * 64.0, F64(k / 20) * 32.0))
  expect closeup.any(color => color.r > 200 and color.g < 70)
  tab.click("Show all")
  expect ruler_x(tab) == home and tab.is_disabled("Show all")
}

test "the + key heads for the nymphs too, unless the view was moved, even before a resize" {
  set_time_limit(8m)
  is_moved = each(false, true)
  tab = open_forest()

  // By now Brood X has left its burrows.
  wait(3800ms)
  tab.press("+")
  if is_moved {
    for _ in 0..10 { tab.press("up") }
  }

  tab.resize(1280, 760)
  wait(200ms)
  for _ in 0..6 { tab.press("+") }
  look_after(tab, 200ms)
  expect (nymphs_across(tab) >= 10) == not is_moved
}

test "the keys work wherever Tab has left the focus" {
  set_time_limit(8m)
  tab = open_forest()
  home = ruler_x(tab)
  for _ in 0..20 {
    tab.press("tab")
    for (key, label) in [("2", "Seasons"), ("1", "Pause")] {
      tab.press(key)
      expect tab.texts(css("[aria-pressed=true]")) == [label]
    }

    tab.press("+")
    zoomed = ruler_x(tab)
    tab.press("right")
    expect ruler_x(tab) < zoomed < home
    tab.press("0")
    expect ruler_x(tab) == home
  }
}

// The tooltips that appear as Tab goes round the page.
fn tips_by_keyboard(tab: BrowserTab) -> Set<Text> {
  var tips = Set<Text>()
  for _ in 0..20 {
    tab.press("tab")
    wait(400ms)
    for tip in tab.texts(role(:tooltip)) { tips.add(tip) }
  }

  tips
}

test "Tab tells when each brood in the chart is due, and how large it is" {
  set_time_limit(8m)
  tab = open_forest()
  tab.press("1")
  tips = tips_by_keyboard(tab)
  expect tips.has("Brood X: 60,000 in 2072. The birds will eat 6,000. Lasts.")
  expect tips.has("Brood XIX: 40,000 in 2076. The birds will eat 6,000. Lasts.")
}

test "whatever has a tooltip can have the focus, and a bar keeps it as the years go by" {
  set_time_limit(8m)
  tab = open_forest()
  expect tab.count(css("[data-tip], .forecast li")) >= 2
  expect tab.count(css(":is([data-tip], .forecast li):not(button, [tabindex='0'])")) == 0

  tab.focus(css(".forecast li:last-child"))
  wait(15s)
  expect year_shown(tab) > 2072
  expect tab.attribute(css(":focus"), "aria-label")
    == "Brood XIX: 40,000 in 2076. The birds will eat 6,000. Lasts."
}

// The forest recovers from almost anything. A search found these strokes, one for each winter.
const ruinous_strokes = [(4, 8), (4, 5), (4, 5), (5, 8), (4, 5), (6, 7), (1, 6), (2, 9), (3, 9)]

fn open_shattered_forest() -> BrowserTab {
  tab = open_forest()
  tab.click("Wild weather")
  for (first, last) in ruinous_strokes {
    brush(tab, first, last)

    // By then the thaw's winter is over, so the next stroke falls in another.
    wait(2200ms)
  }

  tab
}

test "a forest that's shattered into small broods is eaten, and the page offers a new one" {
  set_time_limit(8m)
  tab = open_shattered_forest()
  tab.click("Centuries")
  wait(15s)
  expect tab.is_visible("0 underground") and tab.is_disabled("Next brood")

  // The offer stands all year, and there's no brood for the key to skip to.
  tab.click("Years")
  tab.press("n")
  year = year_shown(tab)
  for _ in 0..25 {
    wait(100ms)
    expect tab.is_visible("Start a new forest")
  }

  expect year_shown(tab) == year + 1
  tab.click("Start a new forest")
  wait(500ms)
  expect tab.is_visible("100,000 underground")
}

test "the last brood's death leaves the almanac with no outlook, and can be taken back" {
  set_time_limit(8m)
  tab = open_shattered_forest()
  tab.click("Centuries")
  wait(15s)
  expect tab.is_visible("Start a new forest")
  tab.click("Almanac")

  // A table this long draws only some of its rows, and counts its heading as one.
  dots = tab.count(css(".history .dot"))
  expect tab.attribute(css("dialog table"), "aria-rowcount") == "{dots + 1}"
  expect tab.count(css(".history .hollow, .history .cross")) == 0
  expect tab.texts(css(".history strong")) == ["Now"]
  tab.click("Close")

  tab.click("Take back")
  wait(200ms)
  expect not tab.is_visible("Start a new forest") and tab.is_enabled("Next brood")
  expect tab.is_visible(css(".prospects")) and year_shown(tab) < 2090
}

test "on every frame, the page either has a next brood or offers a new forest, and the end is final" {
  set_time_limit(8m)
  tab = open_shattered_forest()
  tab.click("Centuries")
  var last_words: Text? = none
  for _ in 0..200 {
    wait(100ms)
    is_over = tab.is_visible("Start a new forest")
    expect tab.is_disabled("Next brood") == is_over
    expect tab.is_visible(css(".prospects")) == not is_over
    news = tab.texts(css(".news"))[0]
    if last_words is some(words) { expect is_over and news == words }
    if is_over { last_words = news }
  }

  expect (last_words else "").ends_with("The birds eat every one.")
}

test "the next brood can be skipped to while every cicada is up in the trees" {
  set_time_limit(8m)
  tab = open_forest()
  for _ in 0..2 {
    tab.click("Next brood")
    wait(1500ms)
  }

  wait(2s)
  expect year_shown(tab) == 2089 and tab.is_visible("0 underground")
  expect not tab.is_disabled("Next brood")
}

test "the wheel zooms, and pointing at a grove lights it" {
  set_time_limit(8m)
  tab = open_forest()
  tab.click("Pause")
  look_after(tab, 200ms)
  unlit = color_at(tab, 33.0, -26.0)
  point_at(tab, 30.0, -20.0)
  look_after(tab, 500ms)
  expect color_at(tab, 33.0, -26.0).r > unlit.r + 8

  expect tab.is_disabled("Show all")
  tab.scroll_by(css("canvas"), 0.0, -200.0)
  expect not tab.is_disabled("Show all")
}

// Each piece of news that's shown over the next so many frames, which are a tenth of a second each.
fn news_for(tab: BrowserTab, frames: Int) -> List<Text> {
  var heard = List<Text>()
  for _ in 0..frames {
    wait(100ms)
    latest = tab.texts(css(".news"))[0]
    if heard.last() != latest { heard.push(latest) }
  }

  heard
}

fn is_freak_thaw(news: Str) -> Bool { news.contains("A freak thaw") }
fn is_cold_summer(news: Str) -> Bool { news.contains("Cold soil") }

test "wild weather comes by itself, and stops when it's switched off" {
  set_time_limit(8m)
  tab = open_forest()
  expect tab.is_checked("Wild weather")
  tab.click("Centuries")
  wild = news_for(tab, 250)
  expect wild.any(news => is_freak_thaw(news)) and wild.any(news => is_cold_summer(news))

  // The old news stays up until the next brood, which is at most eighteen years away.
  tab.click("Wild weather")
  wait(2s)
  calm = news_for(tab, 150)
  expect calm.size >= 10 and not calm.any(news => is_freak_thaw(news) or is_cold_summer(news))
}

// Random numbers are the same on every run, and these keep some of Brood X down in 2191.
test "the switch cancels this year's cold summer, even if it's back on before the next frame" {
  set_time_limit(8m)
  flips = each(0, 1, 2)
  tab = open_forest()
  pause_in(tab, 2191)
  for _ in 0..flips { tab.click("Wild weather") }
  tab.click("Years")
  expect becomes_true(10s, () => tab.has_text(css(".news"), "2191: Brood X"))
  expect tab.has_text(css(".news"), "Cold soil") == (flips == 0)
}

test "a stroke holds the year at midwinter, and lets go however it ends" {
  set_time_limit(8m)
  is_interrupted = each(true, false)
  tab = open_forest()
  canvas = css("canvas")
  if is_interrupted {
    tab.finger_down(canvas, 140.0, 150.0)
    tab.finger_move(canvas, 220.0, 150.0)
  } else {
    tab.point_at(canvas, 140.0, 150.0)
    tab.pointer_down()
    tab.point_at(canvas, 220.0, 150.0)
  }

  wait(4s)
  expect year_shown(tab) == 2073 and tab.is_visible("winter")

  // Either a call comes in, or the mouse is let go over a panel.
  if is_interrupted {
    tab.cancel_touch()
  } else {
    tab.point_at(css(".time"), 5.0, 5.0)
    tab.pointer_up()
  }

  wait(2500ms)
  expect year_shown(tab) == 2073 and tab.is_visible("spring")
}
