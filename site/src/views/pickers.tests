import test_tabs { BrowserTab, css, open_tab, role }
import ./helpers { add_member, add_tool, hold_key, mower_page, pick, priya_page }

with test_tabs

// Owen's name contains all of Wen Zhao's, and is sorted before it.
fn with_owen() -> BrowserTab {
  tab = open_tab("/members")
  add_member(tab, "Owen Zhao")
  tab
}

test "a tool is lent to the member whose whole name was typed" {
  tab = with_owen()
  tab.visit(mower_page)
  tab.click("Lend Lawn mower #1")
  pick(tab, "Member", "Wen Zhao")
  expect tab.texts(css(".copies .place")) == ["With Wen Zhao · due Thu, Mar 4"]
}

test "in every list, a whole name picks its own member or tool, and part of one picks the first" {
  set_time_limit(120s)
  (address, button, typed, shown) = each(
    (mower_page, "Lend Lawn mower #1", " wen zhao ", "Wen Zhao borrowed"),
    (mower_page, "Lend Lawn mower #1", "wen z", "Owen Zhao borrowed"),
    (mower_page, "Join the line", "wen zhao", "Wen Zhao joined"),
    (priya_page, "Borrow or wait", "saw", "Priya Nair borrowed Saw #1"),
    (mower_page, "Find", "wen zhao", "555-0134"),
    (mower_page, "Find", "saw", "1 free · lent for 7 days"),
  )
  tab = with_owen()
  add_tool(tab, "Saw")
  tab.visit(address)
  tab.click(button)
  pick(tab, css("dialog input"), typed)
  expect tab.has_text(css("main"), shown)
}

test "the whole name of a member who can't borrow picks nobody in their place" {
  tab = with_owen()
  tab.click(css(".name", text: "Wen Zhao"))
  for target in ["Edit", "Membership is suspended", "Save"] { tab.click(target) }
  tab.visit(mower_page)
  tab.click("Lend Lawn mower #1")
  pick(tab, "Member", "Wen Zhao")
  tab.click("Cancel")
  expect tab.texts(css(".copies .place")) == ["On the shelf"]
}

test "Enter that's held a little too long on Lend lends to nobody" {
  tab = open_tab(mower_page)
  tab.focus("Lend Lawn mower #1")
  hold_key(tab, "enter")
  expect tab.count(css("dialog")) == 1
  tab.click(css("[role=option]", showing: "Dev Patel"))
  expect tab.texts(css(".copies .place")) == ["With Dev Patel · due Thu, Mar 4"]
}

test "Enter doesn't choose between Sam and Bassam, or Hal and Michal, but the arrow keys do" {
  set_time_limit(120s)
  tab = open_tab("/members")
  for name in ["Bassam Ali", "Michal Novak"] { add_member(tab, name) }
  tab.visit(mower_page)
  tab.click("Lend Lawn mower #1")
  for typed in ["", "Sam", "Hal"] {
    pick(tab, "Member", typed)
    expect tab.texts(css(".copies .place")) == ["On the shelf"]
    expect tab.texts(role(:alert)) == ["Choose one from the list, by a click or the arrow keys."]
  }

  pick(tab, "Member", "sam r")
  expect tab.texts(css(".copies .place")) == ["With Sam Rivers · due Thu, Mar 4"]
  for target in ["Undo", "Lend Lawn mower #1"] { tab.click(target) }
  tab.type("Member", "Sam")
  for key in ["down", "enter"] { tab.press(key) }
  expect tab.texts(css(".copies .place")) == ["With Bassam Ali · due Thu, Mar 4"]
}
