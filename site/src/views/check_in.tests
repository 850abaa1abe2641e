import test_tabs { css, open_tab }
import ./helpers {
  changed_elsewhere, drill_page, expect_refusal, lend_sander_again, loan_of, rows, sander,
  sander_page, verdict,
}

with test_tabs

test "a complete drill is set aside for the first eligible member, as the dialog said" {
  tab = open_tab("/")
  tab.click("Check in Cordless drill #1")
  for piece in ["Battery", "Charger", "Bit set", "Case"] { tab.click(piece) }
  expect verdict(tab) == [
    "For Priya Nair",
    "They have until Thu, Mar 4 to collect it.",
    "It passes over Marcus Webb (paused) and Hal Lindqvist (has a tool overdue).",
  ]
  tab.click("Set it aside")
  expect rows(tab, ".at-aside")
    .has("Cordless drill #1: For Priya Nair · until Thu, Mar 4 · tell them at 555-0105")
}

test "the tag is neutral until a piece is ticked or a fault is reported" {
  tab = open_tab("/")
  tab.click("Check in Family tent #1")
  expect verdict(tab)[0] == "Check its pieces" and tab.count(css(".verdict.at-repair")) == 0
  tab.press_in("Poles", "enter")
  expect tab.stored(:local, "practice") is none
  tab.click(each("Poles", "Something is wrong with it"))
  expect verdict(tab)[0] == "To the repair bench" and tab.count(css(".verdict.at-repair")) == 1
}

test "a copy with every piece missing can go for repair, and is known to be there" {
  tab = open_tab("/")
  for target in ["Check in Family tent #1", "Send for repair", "Check over Family tent #1"] {
    tab.click(target)
  }

  expect verdict(tab) == ["To the repair bench", "Missing: Poles, Pegs, Rain fly"]
}

test "a piece that's checked off by mistake can be unchecked" {
  tab = open_tab("/")
  tab.click("Check in Family tent #1")
  for piece in ["Poles", "Pegs", "Rain fly", "Pegs"] { tab.click(piece) }
  tab.click("Send for repair")
  expect rows(tab, ".at-repair").has("Family tent #1: Missing: Pegs · in repair since today")
}

test "an abandoned check-in changes nothing, and leaves no ticks for the next" {
  tab = open_tab("/")
  tab.click("Check in Cordless drill #1")
  tab.click("Battery")
  tab.press("escape")
  tab.click("Check in Cordless drill #2")
  expect not tab.is_checked("Battery")
  tab.click("Cancel")
  expect rows(tab, ".at-lent").size == 8
}

test "a fault stands until someone says that it's mended" {
  tab = open_tab("/")
  tab.click("Check over Circular saw #2")
  expect verdict(tab) == ["To the repair bench", "Blade guard sticks"]
  tab.click("Something is wrong with it")
  expect verdict(tab)[0] == "For Tomás Silva"
  tab.click("Set it aside")
  expect rows(tab, ".at-repair").size == 1
}

test "two volunteers can't both check in the same copy" {
  (first, second) = (open_tab("/"), open_tab("/"))
  for tab in [first, second] { tab.click("Check in Wheelbarrow #1") }
  expect verdict(first) == ["Back on the shelf", "Nobody is waiting for one."]
  first.click("Put it on the shelf")
  expect_refusal(second, changed_elsewhere)
}

test "a check that was left open doesn't erase a fault that's been reported since" {
  (first, second) = (open_tab("/"), open_tab("/"))
  for tab in [first, second] { tab.click("Check over Cordless drill #3") }
  second.click("Something is wrong with it")
  second.type("What's wrong?", "Smokes")
  second.click("Send for repair")
  first.click("Charger")
  expect_refusal(first, changed_elsewhere)
  expect rows(second, ".at-repair")[0]
    == "Cordless drill #3: Missing: Charger · Smokes · in repair since Sat, Feb 27"
}

test "a check-in that was left open doesn't end the borrower's next loan" {
  (first, second) = (open_tab("/"), open_tab("/"))
  for target in ["Check in {sander}", "Dust bag"] { first.click(target) }
  lend_sander_again(second, "rosa")
  expect_refusal(first, changed_elsewhere)
  first.click("Cancel")
  expect loan_of(first, sander) == "With Rosa Delgado · due Mon, Mar 8"
  for target in ["Check in {sander}", "Dust bag", "Put it on the shelf"] { first.click(target) }
  expect loan_of(first, sander) is none
}

test "a check-in isn't stopped by another loan's" {
  (first, second) = (open_tab(sander_page), open_tab("/"))
  for target in ["Check in {sander}", "Dust bag"] { first.click(target) }
  for target in ["Check in Wheelbarrow #1", "Put it on the shelf"] { second.click(target) }
  first.click("Put it on the shelf")
  expect first.texts(css(".copies .place"))[0] == "On the shelf"
}

test "a copy that has a fault with no words to it needs repair" {
  tab = open_tab("/")
  for target in ["Check in Wheelbarrow #1", "Something is wrong with it", "Send for repair"] {
    tab.click(target)
  }

  expect rows(tab, ".at-repair").has("Wheelbarrow #1: Needs repair · in repair since today")
}

test "a copy whose missing piece is taken off its list needs checking before it goes out" {
  tab = open_tab(drill_page)
  for target in ["More for Cordless drill #3", "Change its pieces", "Remove: Charger", "Save"] {
    tab.click(target)
  }

  expect tab.texts(css(".copies .place"))[2] == "Needs checking · in repair since Sat, Feb 27"
  tab.click("Check over Cordless drill #3")
  expect verdict(tab)[0] == "For Priya Nair"
}
