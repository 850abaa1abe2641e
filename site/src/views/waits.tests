import test_tabs { open_tab }
import ./helpers { drill_page, expect_held_back, pause_until, rows }

with test_tabs

test "a pause that was left open doesn't erase a newer date to be back on" {
  (first, second) = (open_tab(drill_page), open_tab(drill_page))
  first.click("Pause June Okafor")
  pause_until(second, "June Okafor", "2027-03-10")
  expect_held_back(first)
  expect rows(first, ".line").has("June Okafor: Paused until Wed, Mar 10")
}
