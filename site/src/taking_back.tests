import test_tabs { BrowserTab, becomes_true, css, wait }
import ./testing/browsing {
  brush, open_calm_forest, open_forest, outlook_shown, pause_in, point_at, start_over,
  thaw_next_winter, tips_shown, year_shown,
}
import ./testing/looking {
  brightness, colors_around, is_blue, is_mint, is_orange, look_after, stripe,
}

with test_tabs

fn press_u(tab: BrowserTab) {
  tab.press("u")
  wait(200ms)
}

// The year and the brood in each row of the almanac's table.
fn table_rows(tab: BrowserTab) -> List<Text> {
  tab.click("Almanac")
  cells = tab.texts(css("dialog tbody td"))
  tab.click("Close")
  cells.chunks(5).map(row => "{row[0]} {row[1]}")
}

test "each press of U goes back a winter, until there's nothing to take back" {
  set_time_limit(8m)
  tab = open_calm_forest()
  expect tab.is_disabled("Take back")
  for (first, last) in [(6, 9), (7, 9), (8, 8)] { thaw_next_winter(tab, first, last) }
  brush(tab, 9, 9)
  expect outlook_shown(tab) == "2 of 7. Brood XIX dies out in 2141."

  press_u(tab)
  expect (year_shown(tab), outlook_shown(tab)) == (2075, "2 of 6. Brood XIX dies out in 2141.")
  look_after(tab, 200ms)
  expect table_rows(tab)[0] == "2074 XXX"
  expect stripe(tab, 9, 2074).count(color => brightness(color) > 90) >= 4

  press_u(tab)
  expect (year_shown(tab), outlook_shown(tab)) == (2074, "2 of 4. Brood IX dies out in 2173.")
  look_after(tab, 200ms)
  expect table_rows(tab)[0] == "2072 X"
  expect stripe(tab, 9, 2074).all(color => brightness(color) < 70)

  press_u(tab)
  expect (year_shown(tab), outlook_shown(tab)) == (2073, "2 of 2.")
  expect tab.is_visible("2073: Your thaw is taken back.")
  expect tab.is_visible("The birds can eat 8,250") and tab.is_disabled("Take back")

  // Now the key doesn't even pause.
  tab.press("2")
  press_u(tab)
  expect year_shown(tab) == 2073 and tab.texts(css("[aria-pressed=true]")) == ["Seasons"]
}

test "a thaw can be taken back after six centuries" {
  set_time_limit(8m)
  tab = open_calm_forest()
  brush(tab, 3, 3)
  rows = table_rows(tab)
  pause_in(tab, 2700)
  tab.click("Centuries")
  wait(500ms)
  tab.click("Take back")
  look_after(tab, 100ms)
  expect (year_shown(tab), tab.texts(css(".season"))[0]) == (2073, "winter")
  expect tab.texts(css("[aria-pressed=true]")) == ["Pause"]
    and tab.is_visible("100,000 underground")
  expect table_rows(tab) == rows and (rows.size, rows[0], rows[9]) == (10, "2072 X", "2004 X")
  expect tips_shown(tab).map(tip => tip.cut('.').0)
    == ["Brood XIX: 40,000 in 2076", "Brood X: 60,000 in 2089"]

  // Six centuries on, Brood X's stripes were at 2616, 2633 and so on, and XIX's at 2609 and 2622.
  for year in [2004, 2021, 2038, 2055, 2072] { expect stripe(tab, 0, year).count(is_orange) >= 3 }
  for year in [2011, 2024, 2037, 2050, 2063] { expect stripe(tab, 9, year).count(is_mint) >= 3 }
  expect not (stripe(tab, 0, 2084) + stripe(tab, 0, 2013)).any(is_orange)
  expect not stripe(tab, 9, 2087).any(is_mint)
}

test "the nymphs get their old color back, and the view stays where it is" {
  set_time_limit(8m)
  tab = open_calm_forest()
  brush(tab, 2, 2)
  look_after(tab, 2s)
  expect colors_around(tab, -49.0, 22.0, 12.0).count(is_blue) >= 3
  tab.click("Take back")
  look_after(tab, 100ms)
  nymphs = colors_around(tab, -49.0, 22.0, 12.0)
  expect nymphs.count(is_orange) >= 3 and not nymphs.any(is_blue)

  // The focus was on a button that's now disabled, and the keys still work.
  for key in ["[", "t", "+", "right"] { tab.press(key) }
  wait(1s)
  view = tab.bounding_box(css(".ruler strong"))
  expect tab.has_text(css(".news"), "2073: Your thaw wakes") and tab.is_enabled("Show all")
  press_u(tab)
  expect tab.is_visible("2073: Your thaw is taken back.") and not tab.is_checked("Wild weather")
  expect tab.bounding_box(css(".ruler strong")) == view
}

test "ten presses lead back through eleven winters to the second, and a held key is one press" {
  set_time_limit(8m)
  tab = open_calm_forest()
  for _ in 2073..=2083 { thaw_next_winter(tab, 0, 0) }
  tab.key_down("u")
  for _ in 0..3 { tab.key_repeat("u") }
  tab.key_up("u")
  wait(200ms)
  expect year_shown(tab) == 2083

  // These all come before the next frame.
  for _ in 0..9 { tab.click("Take back") }
  wait(200ms)
  expect year_shown(tab) == 2074 and tab.is_disabled("Take back")
  expect outlook_shown(tab) == "2 of 3. Brood IX dies out in 2190."
  expect tips_shown(tab)[1].starts_with("Brood IX: 10,000 in 2088.")
}

test "nothing is taken back while a stroke is held or waiting, or once there's a new forest" {
  set_time_limit(8m)
  tab = open_calm_forest()
  brush(tab, 3, 3)
  expect tab.is_enabled("Take back")
  point_at(tab, 30.0, -20.0)
  tab.pointer_down()
  for _ in 0..2 {
    expect tab.is_disabled("Take back")
    press_u(tab)
  }

  tab.pointer_up()
  tab.press("3")
  wait(3s)
  expect tab.is_enabled("Take back") and tab.has_text(css(".news"), "wakes 2 groves")

  tab.press("t")
  for _ in 0..2 {
    expect tab.is_disabled("Take back")
    press_u(tab)
  }

  wait(1s)
  expect tab.has_text(css(".news"), "2074: Your thaw wakes") and tab.is_enabled("Take back")
  expect tab.texts(css("[aria-pressed=true]")) == ["Years"]

  start_over(tab)
  wait(500ms)
  expect tab.is_disabled("Take back") and outlook_shown(tab) == "2 of 2."
}

// Random numbers are the same on every run, and these keep some of Brood X down in 2191.
test "the year begins afresh under the switch as it stood at the press, whatever the frames" {
  set_time_limit(8m)
  (steps, is_cold) =
    each((["Wild weather", "Take back"], true), (["Take back", "Wild weather"], false))
  tab = open_forest()
  pause_in(tab, 2191)
  brush(tab, 9, 9)
  tab.click("Wild weather")
  wait(200ms)
  for label in steps { tab.click(label) }
  tab.click("Years")
  expect becomes_true(10s, () => tab.has_text(css(".news"), "2191: Brood X"))
  expect tab.has_text(css(".news"), "Cold soil") == is_cold
}

// Random numbers are the same on every run, and these bring a freak thaw in 2204.
test "a stroke on a grove that a freak thaw has just woken is taken back to its own winter" {
  set_time_limit(8m)
  tab = open_forest()
  thaw_next_winter(tab, 0, 2)
  pause_in(tab, 2204)
  tab.press("3")
  expect becomes_true(1s, () => tab.has_text(css(".news"), "2204: A freak thaw"))
  tab.press("1")
  brush(tab, 8, 8)
  news = tab.texts(css(".news"))
  for year in [2204, 2073] {
    press_u(tab)
    expect year_shown(tab) == year
  }

  expect news == ["2204: Those trees are already awake."] and tab.is_disabled("Take back")
}
