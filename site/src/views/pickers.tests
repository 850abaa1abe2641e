import random
import test_tabs { BrowserTab, css, open_tab, role }
import text_search
import unicode
import ./helpers { add_member, add_tool, edit_saved, hold_key, mower_page, pick, priya_page }

with test_tabs

// Owen's name contains all of Wen Zhao's, and is sorted before it.
fn with_owen() -> BrowserTab {
  tab = open_tab("/members")
  add_member(tab, "Owen Zhao")
  tab
}

test "a tool is lent to the member whose whole name was typed" {
  tab = with_owen()
  tab.visit(mower_page)
  tab.click("Lend Lawn mower #1")
  pick(tab, "Member", "Wen Zhao")
  expect tab.texts(css(".copies .place")) == ["With Wen Zhao · due Thu, Mar 4"]
}

test "in every list, a whole name picks its own member or tool, and part of two picks neither" {
  set_time_limit(120s)
  (address, button, typed, shown) = each(
    (mower_page, "Lend Lawn mower #1", " wen zhao ", "Wen Zhao borrowed"),
    (mower_page, "Lend Lawn mower #1", "wen z", "On the shelf"),
    (mower_page, "Join the line", "wen zhao", "Wen Zhao joined"),
    (priya_page, "Borrow or wait", "saw", "Priya Nair borrowed Saw #1"),
    (mower_page, "Find", "wen zhao", "555-0134"),
    (mower_page, "Find", "saw", "1 free · lent for 7 days"),
  )
  tab = with_owen()
  add_tool(tab, "Saw")
  tab.visit(address)
  tab.click(button)
  pick(tab, css("dialog input"), typed)
  expect tab.has_text(css("main"), shown)
}

test "the whole name of a member who can't borrow picks nobody in their place" {
  tab = with_owen()
  tab.click(css(".name", text: "Wen Zhao"))
  for target in ["Edit", "Membership is suspended", "Save"] { tab.click(target) }
  tab.visit(mower_page)
  tab.click("Lend Lawn mower #1")
  pick(tab, "Member", "Wen Zhao")
  tab.click("Cancel")
  expect tab.texts(css(".copies .place")) == ["On the shelf"]
}

test "Enter that's held a little too long on Lend lends to nobody" {
  tab = open_tab(mower_page)
  tab.focus("Lend Lawn mower #1")
  hold_key(tab, "enter")
  expect tab.count(css("dialog")) == 1
  tab.click(css("[role=option]", showing: "Dev Patel"))
  expect tab.texts(css(".copies .place")) == ["With Dev Patel · due Thu, Mar 4"]
}

test "Enter doesn't choose between Sam and Bassam, or Hal and Michal, but the arrow keys do" {
  set_time_limit(120s)
  tab = open_tab("/members")
  for name in ["Bassam Ali", "Michal Novak"] { add_member(tab, name) }
  tab.visit(mower_page)
  tab.click("Lend Lawn mower #1")
  for typed in ["", "Sam", "Hal"] {
    pick(tab, "Member", typed)
    expect tab.texts(css(".copies .place")) == ["On the shelf"]
    expect tab.texts(role(:alert)) == ["Choose one from the list, by a click or the arrow keys."]
  }

  pick(tab, "Member", "sam r")
  expect tab.texts(css(".copies .place")) == ["With Sam Rivers · due Thu, Mar 4"]
  for target in ["Undo", "Lend Lawn mower #1"] { tab.click(target) }
  tab.type("Member", "Sam")
  for key in ["down", "enter"] { tab.press(key) }
  expect tab.texts(css(".copies .place")) == ["With Bassam Ali · due Thu, Mar 4"]
}

// These overlap each other, and the practice library's names.
const alike: List<Text> = ["Ash", "Nash", "Ashley Nash", "Halle", "René", "Rene", "Zoë", "Zoé"]

// The name that Enter should pick if no arrow key has been pressed: the only one that was typed
// whole, or else whole but for its accents, or else the only one that's listed.
fn named(listed: [Text], typed: Str) -> Text? {
  for candidates in [
    listed.filter(name => unicode.lower(name) == unicode.lower(typed)),
    listed.filter(name => text_search.fold(name) == text_search.fold(typed)),
    listed.filter(name => text_search.contains(name, typed)),
  ] {
    if candidates.size == 1 { return candidates[0] }
  }

  none
}

test "whatever part of a name is typed in any list, Enter records that name or nothing" {
  set_time_limit(240s)
  (address, button) = each(
    (mower_page, "Lend Lawn mower #1"),
    (mower_page, "Join the line"),
    (priya_page, "Borrow or wait"),
  )
  tab = open_tab("/")
  for name in alike {
    if button == "Borrow or wait" { add_tool(tab, name) } else { add_member(tab, name) }
  }

  tab.visit(address)
  tab.click(button)
  everyone = tab.texts(css("[role=option] span"))
  refused = tab.texts(css("[role=option][aria-disabled=true] span"))
  var rng = random.new(1), attempts: List<Text> = alike + ["", "zoe", "RENE", "hal l", "drill", "?"]
  for _ in 0..16 {
    name = text_search.fold(everyone[rng.below(everyone.size)])
    from = rng.below(name.size - 1)
    attempts.push(name[from..from + 2 + rng.below(min(4, name.size - from - 1))].trim())
  }

  for typed in attempts {
    before = tab.stored(:local, "practice")
    pick(tab, css("dialog input"), typed)
    if named(everyone, typed) is some(name) and not refused.has(name) {
      latest = tab.texts(css(".lately li")).filter(entry => not entry.contains("is set aside"))[0]
      expect if address == mower_page {
        latest.contains("{name} borrowed") or latest.contains("{name} joined")
      } else {
        latest.contains("borrowed {name} #") or latest.contains("line for {name}.")
      }

      for target in ["Undo", button] { tab.click(target) }
    } else {
      expect tab.stored(:local, "practice") == before
      expect tab.has_text(css("dialog [role=alert]"), "Choose one")
    }
  }
}

fn active(tab: BrowserTab) -> List<Text> { tab.texts(css("[aria-selected=true] span")) }

test "a name is marked just when Enter would pick it, and typing forgets the arrow keys" {
  tab = with_owen()
  tab.visit(mower_page)
  tab.click("Lend Lawn mower #1")
  tab.hover(css("[role=option]", showing: "Dev Patel"))
  expect active(tab).is_empty()
  for _ in 0..4 { tab.press("down") }
  expect active(tab) == ["June Okafor"]  // Hal comes fourth, but can't borrow.
  tab.type("Member", "wen zhao")
  expect active(tab) == ["Wen Zhao"]
  tab.press("down")
  expect active(tab) == ["Owen Zhao"]
  for key in ["backspace", "enter"] { tab.press(key) }
  expect active(tab).is_empty() and tab.has_text(role(:alert), "Choose one")
  for key in ["down", "escape"] { tab.press(key) }
  expect tab.count(css("dialog")) == 0 and tab.texts(css(".copies .place")) == ["On the shelf"]
}

test "a click on a name that's refused picks nobody" {
  tab = open_tab(mower_page)
  tab.click("Lend Lawn mower #1")
  tab.fire_event(css("[role=option]", showing: "Hal Lindqvist"), "click")
  expect tab.count(css("dialog")) == 1 and tab.stored(:local, "practice") is none
}

test "a name that another tab adds makes Enter a guess, but doesn't move the arrow keys' choice" {
  (tab, other) = (open_tab(mower_page), open_tab("/"))
  tab.click("Lend Lawn mower #1")
  is_chosen = each(false, true)
  tab.type("Member", if is_chosen { "sa" } else { "sam" })
  if is_chosen {
    for _ in 0..2 { tab.press("down") }
  }

  add_member(other, "Bassam Ali")
  tab.press("enter")
  expect tab.texts(css(".copies .place"))
    == [if is_chosen { "With Sam Rivers · due Thu, Mar 4" } else { "On the shelf" }]
}

test "Enter doesn't choose between two older records that have one name" {
  tab = with_owen()
  edit_saved(tab, "Owen Zhao", "Hal  Lindqvist")
  tab.visit(mower_page)
  tab.click("Lend Lawn mower #1")
  pick(tab, "Member", each("Hal Lindqvist", "Hal  Lindqvist"))
  expect tab.count(role(:option)) == 2 and tab.texts(css(".copies .place")) == ["On the shelf"]
}

test "a list stops at 50 names, and typing finds the rest" {
  set_time_limit(180s)
  tab = open_tab("/members")
  for number in 1..=39 {
    tab.click("Add a member")
    pick(tab, "Full name", "Member {number}")
  }

  tab.visit(mower_page)
  tab.click("Lend Lawn mower #1")
  listed = tab.texts(css("[role=option] span"))
  expect listed.size == 50 and listed.last() == "Tomás Silva"
  expect tab.is_visible("Keep typing to find the rest.")
  tab.type("Member", "nobody")
  expect tab.is_visible("No matches")
  tab.type("Member", "member 1")
  expect tab.count(role(:option)) == 11
  tab.press("enter")
  expect tab.texts(css(".copies .place")) == ["With Member 1 · due Thu, Mar 4"]
}
