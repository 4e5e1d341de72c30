// The tooltips of the chart's bars: when they open and close, and that they keep up.
import random
import test_tabs { BrowserTab, css, wait }
import ../testing/browsing { brush, open_calm_forest, open_forest, open_tips, pause_in, year_shown }

with test_tabs

// The tooltips that appear as Tab goes round the page.
fn tips_by_keyboard(tab: BrowserTab) -> Set<Text> {
  var tips = Set<Text>()
  for _ in 0..20 {
    tab.press("tab")
    wait(400ms)
    for tip in open_tips(tab) { tips.add(tip) }
  }

  tips
}

test "Tab tells when each brood in the chart is due, and how large it is" {
  set_time_limit(8m)
  tab = open_forest()
  tab.press("1")
  tips = tips_by_keyboard(tab)
  expect tips.has("Brood X: 60,000 in 2072. The birds will eat 6,000. Lasts.")
  expect tips.has("Brood XIX: 40,000 in 2076. The birds will eat 6,000. Lasts.")
}

test "whatever has a tooltip can have the focus, and a bar keeps it as the years go by" {
  set_time_limit(8m)
  tab = open_forest()
  expect tab.count(css("[data-tip], .forecast li")) >= 2
  expect tab.count(css(":is([data-tip], .forecast li):not(button, [tabindex='0'])")) == 0

  tab.focus(css(".forecast li:last-child"))
  wait(15s)
  expect year_shown(tab) > 2072
  expect tab.attribute(css(":focus"), "aria-label")
    == "Brood XIX: 40,000 in 2076. The birds will eat 6,000. Lasts."
}

test "the tooltip of a bar that has the focus learns that its brood will die out" {
  set_time_limit(8m)
  tab = open_calm_forest()
  brush(tab, 5, 7)
  pause_in(tab, 2092)
  tab.press("3")
  tab.focus("Wild weather")
  while tab.count(css("[aria-label^='Brood IX']:focus")) == 0 { tab.press("tab") }
  wait(400ms)
  expect open_tips(tab) == ["Brood IX: 14,017 in 2105. The birds will eat 8,100. Lasts."]
  while year_shown(tab) < 2094 { wait(100ms) }
  expect open_tips(tab) == ["Brood IX: 14,017 in 2105. The birds will eat 8,100. Dies out in 2394."]
}

test "the tooltip under a resting pointer learns of the hatchlings that join its bar" {
  set_time_limit(8m)
  tab = open_calm_forest()
  pause_in(tab, 2076)
  tab.press("3")
  while not tab.is_visible("summer") { wait(100ms) }
  tab.hover(css(".forecast li"))
  wait(400ms)
  of_x = "Brood X: 60,000 in 2089. The birds will eat 3,600. Lasts."
  expect open_tips(tab) == [of_x]
  while not tab.is_visible("autumn") { wait(100ms) }
  expect open_tips(tab) == ["{of_x} Brood XIX: 40,000 in 2089. The birds will eat 2,400. Lasts."]
}

// The keys change the speed, thaw and take back, so bars change, move, go and come back.
test "whatever happens to the forest, a bar that has the focus has its own words in a tooltip" {
  set_time_limit(8m)
  var rng = random.new(each(1, 2, 3))
  tab = open_calm_forest()
  focused = css(".forecast li:focus")
  keys = ["1", "3", "4", "[", "]", "t", "t", "u", "n"]
  for _ in 0..20 {
    if tab.count(focused) == 0 {
      tab.focus("Wild weather")
      for _ in 0..tab.count(css(".forecast li")) { tab.press("tab") }
      wait(400ms)
    }

    tab.press(keys[rng.below(keys.size)])
    for _ in 0..5 {
      wait(100ms)
      label = if tab.count(focused) == 0 { none } else { tab.attribute(focused, "aria-label") }
      expect open_tips(tab).join(" | ") == (label else "")
    }
  }
}

test "a bar's tooltip stays under the pointer through a key or a click, until Escape or it leaves" {
  set_time_limit(8m)
  tab = open_calm_forest()
  bar = css(".forecast li:last-child")
  for ending in ["escape", "the pointer moves", "the bar moves"] {
    tab.point_at(css("canvas"), 1.0, 1.0)
    tab.hover(bar)
    wait(400ms)
    tab.press("1")
    tab.click(bar)
    expect open_tips(tab) == ["Brood XIX: 40,000 in 2076. The birds will eat 6,000. Lasts."]
    match ending {
      "escape" => tab.press("escape")
      "the pointer moves" => tab.point_at(css("canvas"), 1.0, 1.0)
      else => pause_in(tab, 2075)
    }

    wait(400ms)
    expect (ending, open_tips(tab)) == (ending, [])
  }
}

test "the focus and the pointer each hold a tooltip open, and Escape closes both" {
  set_time_limit(8m)
  tab = open_calm_forest(width: 1280, height: 760)
  tab.focus("Wild weather")
  tab.press("tab")
  tab.hover(css(".forecast li:last-child"))
  wait(400ms)
  expect open_tips(tab) == [
    "Brood X: 60,000 in 2072. The birds will eat 6,000. Lasts.",
    "Brood XIX: 40,000 in 2076. The birds will eat 6,000. Lasts.",
  ]

  tab.press("escape")
  wait(400ms)
  expect open_tips(tab).is_empty() and tab.is_focused(css(".forecast li:first-child"))
}
