import test_tabs { open_tab }
import ./helpers { change_due, expect_held_back, loan_of, rows, sander, verdict }

with test_tabs

test "a refusal names the eligible members who'd go without, and no others" {
  tab = open_tab("/")
  tab.click("Renew Cordless drill #1")
  expect verdict(tab) == [
    "Not this time",
    "It would leave Priya Nair, June Okafor and Wen Zhao waiting without a copy.",
  ]
  expect not tab.is_visible("Renew the loan")
}

test "a tool that nobody wants can be renewed, once a day" {
  tab = open_tab("/")
  tab.click("Renew Orbital sander #1")
  expect verdict(tab) == ["Yes, until Mon, Mar 8", "Nobody is waiting for one."]
  tab.click("Renew the loan")
  expect rows(tab, ".at-lent").last() == "Orbital sander #1: With Rosa Delgado · due Mon, Mar 8"
  tab.click("Renew Orbital sander #1")
  expect verdict(tab)[1] == "This loan already has a full period to run."
}

test "the answer changes when another volunteer finds the waiting member a copy" {
  (first, second) = (open_tab("/"), open_tab("/"))
  first.click("Renew Circular saw #1")
  expect verdict(first)[1] == "It would leave Tomás Silva waiting without a copy."
  for target in ["Check over Circular saw #2", "Something is wrong with it", "Set it aside"] {
    second.click(target)
  }

  expect verdict(first) == [
    "Yes, until Mon, Mar 8",
    "Nobody in the line is held up by it: Tomás Silva (has one set aside).",
  ]
  first.click("Renew the loan")
  expect loan_of(first, "Circular saw #1") == "With Hal Lindqvist · due Mon, Mar 8"
}

test "a renewal that was left open doesn't replace a newer due date" {
  (first, second) = (open_tab("/"), open_tab("/"))
  first.click("Renew {sander}")
  change_due(second, sander, "2027-03-02")
  expect_held_back(first)
  first.click("Cancel")
  expect loan_of(first, sander) == "With Rosa Delgado · due tomorrow"
}
