import test_tabs { BrowserTab, css, open_tab }
import ./helpers { mower_page, pick }

with test_tabs

// Owen's name contains all of Wen Zhao's, and is sorted before it.
fn with_owen() -> BrowserTab {
  tab = open_tab("/members")
  tab.click("Add a member")
  pick(tab, "Full name", "Owen Zhao")
  tab
}

test "a tool is lent to the member whose whole name was typed" {
  tab = with_owen()
  tab.visit(mower_page)
  tab.click("Lend Lawn mower #1")
  pick(tab, "Member", "Wen Zhao")
  expect tab.texts(css(".copies .place")) == ["With Wen Zhao · due Thu, Mar 4"]
}
