import test_tabs { css }
import ../testing/browsing { open_forest }

with test_tabs

test "the help explains remnants, the outlook and taking back, and lists the U key" {
  set_time_limit(8m)
  tab = open_forest()
  tab.click("How it works")
  expect tab.has_text(
    css(".help"),
    "If fewer than 500 of a brood come up in a summer, the birds eat",
  )
  expect tab.has_text(css(".help"), "what the next 300 years will bring")
  expect tab.has_text(css(".help"), "“Take back” returns to the new year")
  expect tab.has_text(css(".shortcuts"), "Take back your latest thaw")
}
