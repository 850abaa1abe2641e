import test_tabs { css, open_tab }
import ./helpers {
  change_due, changed_elsewhere, enter_due, expect_refusal, hal_page, loan_of, pick, rows, sander,
  toggle_suspension, verdict,
}

with test_tabs

test "a refusal names the eligible members who'd go without, and no others" {
  tab = open_tab("/")
  tab.click("Renew Cordless drill #1")
  expect verdict(tab) == [
    "Not this time",
    "It would leave Priya Nair, June Okafor and Wen Zhao waiting without a copy.",
  ]
  expect not tab.is_visible("Renew the loan")
}

test "a tool that nobody wants can be renewed, once a day" {
  tab = open_tab("/")
  tab.click("Renew Orbital sander #1")
  expect verdict(tab) == ["Yes, until Mon, Mar 8", "Nobody is waiting for one."]
  tab.click("Renew the loan")
  expect rows(tab, ".at-lent").last() == "Orbital sander #1: With Rosa Delgado · due Mon, Mar 8"
  tab.click("Renew Orbital sander #1")
  expect verdict(tab)[1] == "This loan already has a full period to run."
}

test "the answer changes when another volunteer finds the waiting member a copy" {
  (first, second) = (open_tab("/"), open_tab("/"))
  first.click("Renew Circular saw #1")
  expect verdict(first)[1] == "It would leave Tomás Silva waiting without a copy."
  for target in ["Check over Circular saw #2", "Something is wrong with it", "Set it aside"] {
    second.click(target)
  }

  expect verdict(first) == [
    "Yes, until Mon, Mar 8",
    "Nobody in the line is held up by it: Tomás Silva (has one set aside).",
  ]
  first.click("Renew the loan")
  expect loan_of(first, "Circular saw #1") == "With Hal Lindqvist · due Mon, Mar 8"
}

test "a renewal that was left open doesn't replace a newer due date" {
  (first, second) = (open_tab("/"), open_tab("/"))
  first.click("Renew {sander}")
  change_due(second, sander, "2027-03-02")
  expect_refusal(first, changed_elsewhere)
  first.click("Cancel")
  expect loan_of(first, sander) == "With Rosa Delgado · due tomorrow"
}

test "a refused renewal is held back once another tab ends the loan, even if that's undone" {
  (tab, other) = (open_tab("/"), open_tab("/"))
  tab.click("Renew Cordless drill #1")
  expect verdict(tab)[0] == "Not this time" and tab.texts(css("dialog button")) == ["Close"]
  for target in ["Check in Cordless drill #1", "Battery", "Charger", "Bit set", "Case"] {
    other.click(target)
  }

  for target in ["Set it aside", "Undo"] {
    other.click(target)
    expect verdict(tab) == ["This can't be saved", changed_elsewhere]
    expect tab.texts(css("dialog button")) == ["Cancel", "Renew the loan"]
    expect tab.is_disabled("Renew the loan")
  }
}

test "a suspension is the reason given before who's waiting or what's overdue, but after a bad date" {
  tab = open_tab("/")
  toggle_suspension(tab, hal_page)
  tab.click("Renew Circular saw #1")
  expect verdict(tab)[1] == "Their membership is suspended."
  tab.click("Close")
  enter_due(tab, "Circular saw #1", "2027-03-05")
  expect verdict(tab)[1] == "A later date counts as a renewal. Their membership is suspended."
  tab.type("New due date", "2028-03-01")
  expect verdict(tab)[1] == "Choose a day that's no more than 365 days from today."
  tab.visit(hal_page)
  expect tab.texts(css(".reasons")) == [
    "Copies pass over you while your membership is suspended. You keep your place, 2nd in line.",
  ]
}

test "a member who'd go without is the reason given before a full period that's left" {
  tab = open_tab("/tools/19")
  change_due(tab, "Wheelbarrow #1", "2027-03-20")
  for (member, why) in [
    ("noor", "This loan already has a full period to run."),
    ("wen", "It would leave Wen Zhao waiting without a copy."),
  ] {
    tab.click("Join the line")
    pick(tab, "Member", member)
    expect rows(tab, ".line")[0] == "Noor Aziz: #2 is set aside until Thu, Mar 4"
    tab.click("Renew Wheelbarrow #1")
    expect verdict(tab) == ["Not this time", why]
    tab.click("Close")
  }
}
