import test_tabs { css, wait }
import ../testing/browsing { open_forest, year_shown }

with test_tabs

test "the page tells the date, the head count and the news" {
  set_time_limit(8m)
  tab = open_forest()
  wait(300ms)
  expect (year_shown(tab), tab.texts(css(".season"))[0]) == (2072, "spring")
  expect tab.is_visible("100,000 underground")

  wait(2s)
  expect tab.is_visible("40,000 underground") and tab.is_visible("summer")
  expect tab.is_visible("2072: Brood X comes up, 60,000 strong. The birds are full after 6,000.")
}
