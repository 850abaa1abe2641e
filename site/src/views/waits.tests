import test_tabs { open_tab, wait }
import ./helpers { changed_elsewhere, drill_page, expect_refusal, pause_until, rows, washer_page }

with test_tabs

test "a pause that was left open doesn't erase a newer date to be back on" {
  (first, second) = (open_tab(drill_page), open_tab(drill_page))
  first.click("Pause June Okafor")
  pause_until(second, "June Okafor", "2027-03-10")
  expect_refusal(first, changed_elsewhere)
  expect rows(first, ".line").has("June Okafor: Paused until Wed, Mar 10")
}

test "a pickup that runs out at midnight doesn't hold Pause back, unless another tab skipped the day" {
  (first, second) = (open_tab(washer_page), open_tab("/"))
  first.click("Pause Rosa Delgado")
  first.type("Back on", "2027-03-10")
  if each(false, true) {
    second.click("Skip a day")
    expect_refusal(first, changed_elsewhere)
  } else {
    wait(16h)
    expect rows(first, ".line")[0] == "Rosa Delgado: Paused after missing a pickup"
    first.click("Pause the wait")
    expect rows(first, ".line")[0] == "Rosa Delgado: Paused until Wed, Mar 10"
  }
}

test "Enter in the date field doesn't save a form that's held back" {
  (first, second) = (open_tab(drill_page), open_tab(drill_page))
  first.click("Pause June Okafor")
  pause_until(second, "June Okafor", "2027-03-10")
  second.click("Undo")
  first.press_in("Back on", "enter")
  expect rows(first, ".line")[3].starts_with("June Okafor: 2nd up")
  expect_refusal(first, changed_elsewhere)
}
