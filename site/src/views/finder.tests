import random
import test_tabs { css, open_tab, role }
import ./helpers {
  add_member, add_tool, changed_elsewhere, expect_refusal, hold_key, ladder_page, mower_page, pick,
  priya_page, rows, sam_page, verdict,
}

with test_tabs

test "typing finds a member's page, or a copy to check in" {
  tab = open_tab("/")
  tab.click("Find")
  pick(tab, css("dialog input"), "priya")
  expect tab.address() == priya_page
  tab.press("/")
  pick(tab, css("dialog input"), "drill #2")
  expect tab.texts(css("dialog h2")) == ["Check in Cordless drill #2"]
}

test "a copy is handed over, and that's undone, from the keyboard" {
  tab = open_tab("/")
  tab.press("/")
  pick(tab, css("dialog input"), "to sam")
  tab.press("enter")
  expect rows(tab, ".at-lent").has("Step ladder #1: With Sam Rivers · due Sat, Mar 6")
  tab.press("ctrl+z")
  expect rows(tab, ".at-lent").size == 8
}

test "a space after a name opens its page, and lends nothing" {
  tab = open_tab("/")
  for target in ["Check in Family tent #1", "Poles", "Pegs", "Rain fly", "Set it aside", "Find"] {
    tab.click(target)
  }

  pick(tab, css("dialog input"), "tent ")
  expect tab.texts(css("h1")) == ["Family tent"]
  expect tab.texts(css(".copies .place"))[0].starts_with("For Rosa Delgado · until Thu, Mar 4")
  tab.click("Find")
  pick(tab, css("dialog input"), " sam  rivers ")
  expect tab.address() == sam_page
}

test "a hand-over asks first, and an Enter that's held down doesn't answer" {
  tab = open_tab("/")
  for_sam = "Step ladder #1: For Sam Rivers · until Thu, Mar 4 · tell them at 555-0176"
  for answer in ["Cancel", "Hand it over"] {
    expect rows(tab, ".at-aside").has(for_sam)
    tab.click("Find")
    tab.type(css("dialog input"), "Step ladder #1")
    hold_key(tab, "enter")
    expect tab.texts(css("dialog h2")) == ["Hand Step ladder #1 to Sam Rivers?"]
    expect verdict(tab)[0] == "It will be due Sat, Mar 6"
    expect tab.stored(:local, "practice") is none
    tab.click(answer)
  }

  expect rows(tab, ".at-lent").has("Step ladder #1: With Sam Rivers · due Sat, Mar 6")
  tab.click("Undo")
  expect rows(tab, ".at-aside").has(for_sam)
}

test "spare spaces, in what's typed or in a name on file, change no list that's searched" {
  set_time_limit(180s)
  (address, button) = each(
    (mower_page, "Find"),
    (mower_page, "Lend Lawn mower #1"),
    (mower_page, "Join the line"),
    (priya_page, "Borrow or wait"),
  )
  tab = open_tab("/")
  add_member(tab, "Jo  Ann Tent")
  add_tool(tab, "Jo  Ann saw")
  tab.visit(address)
  tab.click(button)
  var rng = random.new(1)
  spaces: List<Text> = [" ", "   ", "\u{a0}", " \u{3000}"]
  for plain in ["", "tent", "jo ann", "sam rivers", "step ladder", "a n", "ladder #1 to sam"] {
    tab.type(css("dialog input"), plain)
    listed = tab.texts(role(:option))
    if plain == "jo ann" {
      expect listed.size == if button == "Find" { 2 } else { 1 }
    }

    for _ in 0..3 {
      ends = List.filled_by(2, _ => spaces[rng.below(spaces.size)].repeat(rng.below(2)))
      middle = plain.replace(" ", spaces[rng.below(spaces.size)])
      tab.type(css("dialog input"), "{ends[0]}{middle}{ends[1]}")
      expect tab.texts(role(:option)) == listed
    }
  }
}

test "a hand-over is held back once another tab has ended that pickup" {
  (tab, other) = (open_tab("/"), open_tab(ladder_page))
  tab.click("Find")
  pick(tab, css("dialog input"), "to sam")

  // The ladder ends up on the shelf, where Sam could otherwise borrow it.
  for target in ["Remove June Okafor", "Pass on Step ladder #1"] { other.click(target) }
  expect_refusal(tab, changed_elsewhere)
}

test "a hand-over to a member who has fallen overdue says why it can't be made" {
  tab = open_tab("/")
  for target in ["Pass on Step ladder #1", "Skip a day", "Skip a day", "Find"] { tab.click(target) }
  pick(tab, css("dialog input"), "to june")
  expect verdict(tab)
    == ["Not this time", "They can't borrow while they're suspended or have something overdue."]
}

test "a double click on a hand-over only asks, and one click then answers" {
  tab = open_tab("/")
  tab.click("Find")
  tab.type(css("dialog input"), "to sam")
  tab.double_click(role(:option))
  expect tab.texts(css("dialog h2")) == ["Hand Step ladder #1 to Sam Rivers?"]
  expect rows(tab, ".at-aside")[1].starts_with("Step ladder #1: For Sam Rivers")
  tab.click("Hand it over")
  expect rows(tab, ".at-lent").has("Step ladder #1: With Sam Rivers · due Sat, Mar 6")
}
