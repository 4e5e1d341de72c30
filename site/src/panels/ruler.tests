import test_tabs { BoundingBox, BrowserTab, css, wait }
import ../testing/boxes { are_apart, is_inside, middle_y, right_edge, window_box }
import ../testing/browsing { open_forest, pause_in, year_shown }

with test_tabs

fn label(tab: BrowserTab, text: Str) -> BoundingBox {
  tab.bounding_box(css(".ruler > *", text: text))
}

test "in 2337, Now is between 2325 and 2250, where that year's skins would go" {
  set_time_limit(8m)
  tab = open_forest()
  pause_in(tab, 2337)
  tab.resize(1280, 760)
  wait(100ms)
  (below, now, above) = (label(tab, "2325"), label(tab, "Now"), label(tab, "2250"))
  expect below.y > now.y > above.y
  expect [below, above].all(box => (right_edge(box) - right_edge(now)).abs() < 1.0)
  expect (middle_y(now) - (64.0 - 2.0 - 37.0 * 0.232) * 760.0 / 124.0).abs() < 0.5
}

test "in 2075, Now is level with that year's mark, and clear of it" {
  set_time_limit(8m)
  tab = open_forest()
  pause_in(tab, 2075)
  (now, mark) = (label(tab, "Now"), label(tab, "2075"))
  expect (middle_y(now) - middle_y(mark)).abs() < 0.5 and not now.overlaps(mark)
}

test "no label covers another in any year, however small the picture is" {
  set_time_limit(8m)
  (width, height) = each((320, 568), (667, 375), (1280, 760))
  tab = open_forest(width: width, height: height)
  tab.set_frame_rate(15)
  for key in ["0", "4"] { tab.press(key) }
  while year_shown(tab) <= 2172 {
    wait(60ms)
    boxes = tab.bounding_boxes(css(".ruler > *"))
    expect boxes.size == 5
    expect boxes.all(box => is_inside(box, window_box(width, height))) and are_apart(boxes)
  }
}

test "the ruler's years stand level with their stripes" {
  set_time_limit(8m)
  tab = open_forest()
  expect tab.texts(css(".ruler span")) == ["2075", "2050", "2025", "2000"]
  mark = tab.bounding_box(css(".ruler span", text: "2050"))
  expect (middle_y(mark) - (64.0 - 13.6) * 4.0).abs() < 1.0
}
