import test_tabs { css, open_tab }
import ./helpers { hold_key, pick, priya_page, rows, sam_page }

with test_tabs

test "typing finds a member's page, or a copy to check in" {
  tab = open_tab("/")
  tab.click("Find")
  pick(tab, css("dialog input"), "priya")
  expect tab.address() == priya_page
  tab.press("/")
  pick(tab, css("dialog input"), "drill #2")
  expect tab.texts(css("dialog h2")) == ["Check in Cordless drill #2"]
}

test "a copy is handed over, and that's undone, from the keyboard" {
  tab = open_tab("/")
  tab.press("/")
  pick(tab, css("dialog input"), "to sam")
  expect rows(tab, ".at-lent").has("Step ladder #1: With Sam Rivers · due Sat, Mar 6")
  tab.press("ctrl+z")
  expect rows(tab, ".at-lent").size == 8
}

test "a space after a name opens its page, and lends nothing" {
  tab = open_tab("/")
  for target in ["Check in Family tent #1", "Poles", "Pegs", "Rain fly", "Set it aside", "Find"] {
    tab.click(target)
  }

  pick(tab, css("dialog input"), "tent ")
  expect tab.texts(css("h1")) == ["Family tent"]
  expect tab.texts(css(".copies .place"))[0].starts_with("For Rosa Delgado · until Thu, Mar 4")
  tab.click("Find")
  pick(tab, css("dialog input"), " sam  rivers ")
  expect tab.address() == sam_page
}

test "a hand-over asks first, and an Enter that's held down doesn't answer" {
  tab = open_tab("/")
  for_sam = "Step ladder #1: For Sam Rivers · until Thu, Mar 4 · tell them at 555-0176"
  for answer in ["Cancel", "Hand it over"] {
    expect rows(tab, ".at-aside").has(for_sam)
    tab.click("Find")
    tab.type(css("dialog input"), "Step ladder #1")
    hold_key(tab, "enter")
    expect tab.texts(css("dialog h2")) == ["Hand Step ladder #1 to Sam Rivers?"]
    expect tab.stored(:local, "practice") is none
    tab.click(answer)
  }

  expect rows(tab, ".at-lent").has("Step ladder #1: With Sam Rivers · due Sat, Mar 6")
  tab.click("Undo")
  expect rows(tab, ".at-aside").has(for_sam)
}
