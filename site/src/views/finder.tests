import test_tabs { css, open_tab }
import ./helpers { pick, priya_page, rows }

with test_tabs

test "typing finds a member's page, or a copy to check in" {
  tab = open_tab("/")
  tab.click("Find")
  pick(tab, css("dialog input"), "priya")
  expect tab.address() == priya_page
  tab.press("/")
  pick(tab, css("dialog input"), "drill #2")
  expect tab.texts(css("dialog h2")) == ["Check in Cordless drill #2"]
}

test "a copy is handed over, and that's undone, from the keyboard" {
  tab = open_tab("/")
  tab.press("/")
  pick(tab, css("dialog input"), "to sam")
  expect rows(tab, ".at-lent").has("Step ladder #1: With Sam Rivers · due Sat, Mar 6")
  tab.press("ctrl+z")
  expect rows(tab, ".at-lent").size == 8
}
