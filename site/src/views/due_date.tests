import test_tabs { BrowserTab, css, open_tab, wait }
import ./helpers {
  change_due, changed_elsewhere, close_days, drill_page, enter_due, expect_refusal,
  lend_sander_again, loan_of, priya_page, rosa_page, rows, sander, sander_page, toggle_suspension,
  verdict, washer_page,
}

with test_tabs

const save = "Change the date"

fn skip_days(tab: BrowserTab, count: Int) {
  for _ in 0..count { tab.click("Skip a day") }
}

test "a new date shows on every page, is logged, can be undone and outlasts a reload" {
  tab = open_tab(each("/", sander_page, rosa_page))
  enter_due(tab, sander, "2027-03-20")
  expect tab.texts(css(".present-loan")) == ["Rosa Delgado has it, and it's due Thu, Mar 4."]
  expect verdict(tab) == ["It will be due Sat, Mar 20", "That's 16 days later than before."]
  expect tab.stored(:local, "practice") is none
  tab.click(save)
  changed = "With Rosa Delgado · due Sat, Mar 20"
  expect loan_of(tab, sander) == changed
  tab.click(sander)
  expect tab.texts(css(".copies .place"))[0] == changed
  tab.click(css(".copies a", text: "Rosa Delgado"))
  expect rows(tab, ".belongings").last() == "{sander}: {changed}"
  tab.click("Logbook")
  expect tab.texts(css("tbody td")).filter(text => text.contains("due date"))
    == ["Rosa Delgado had the due date for {sander} changed from Thu, Mar 4 to Sat, Mar 20."]

  tab.click("Undo")
  expect loan_of(tab, sander) == "With Rosa Delgado · due Thu, Mar 4"
  change_due(tab, sander, "2027-03-20")
  tab.reload()
  expect loan_of(tab, sander) == changed
  tab.click(sander)
  expect tab.has_text(css("main > header"), "lent for 7 days at a time")
}

test "a borrower is overdue, and passed over, once an earlier date has gone by" {
  tab = open_tab("/")
  change_due(tab, "Wheelbarrow #1", "2027-03-02")
  skip_days(tab, 2)
  expect loan_of(tab, "Wheelbarrow #1") == "With Priya Nair · 1 day overdue · 555-0105"
  for page in [drill_page, washer_page] {
    tab.visit(page)
    expect rows(tab, ".line").has("Priya Nair: Passed over while a tool is overdue")
  }
}

test "a renewal after a new date is still one period from today" {
  tab = open_tab(priya_page)
  change_due(tab, "Wheelbarrow #1", "2027-03-02")
  for target in ["Renew Wheelbarrow #1", "Renew the loan"] { tab.click(target) }
  expect loan_of(tab, "Wheelbarrow #1") == "With Priya Nair · due Mon, Mar 8"
}

test "a loan can be due today, which brings the forecast forward and moves nobody" {
  tab = open_tab(drill_page)
  enter_due(tab, "Cordless drill #2", "2027-03-01")
  expect verdict(tab) == ["It will be due today", "That's 2 days earlier than before."]
  tab.click(save)
  expect tab.texts(css(".copies .place"))[1] == "With Edith Moore · due today"
  expect rows(tab, ".line") == [
    "Marcus Webb: Paused until Sun, Mar 7",
    "Hal Lindqvist: Passed over while a tool is overdue",
    "Priya Nair: Next up · expected today",
    "June Okafor: 2nd up · expected today",
    "Wen Zhao: 3rd up · expected Mon, Mar 8",
  ]
  expect tab.attribute(css(".bar", text: "Edith Moore"), "data-tip")
    == "Edith Moore has it: Wed, Feb 24 to Mon, Mar 1"
}

test "a member who's no longer overdue is served at once, and one Undo takes both back" {
  tab = open_tab("/")
  skip_days(tab, 4)
  for target in ["Check in Family tent #1", "Poles", "Pegs", "Rain fly"] { tab.click(target) }
  tab.click(css("dialog .primary"))
  enter_due(tab, sander, "2027-03-06")
  expect tab.texts(css(".present-loan")) == ["Rosa Delgado has it, and it was due Thu, Mar 4."]
  tab.click(save)
  expect loan_of(tab, sander) == "With Rosa Delgado · due tomorrow"
  expect rows(tab, ".at-aside")
    .has("Family tent #1: For Rosa Delgado · until Mon, Mar 8 · tell them at 555-0191")
  tab.click("Undo")
  expect loan_of(tab, sander) == "With Rosa Delgado · 1 day overdue · 555-0191"
  tab.visit("/tools/24")
  expect tab.texts(css(".copies .place")) == ["On the shelf"]
}

test "no date, a day that's out of range and the present date are refused" {
  tab = open_tab("/")
  (day, why) = each(
    ("", "It can be from today to Feb 29, 2028."),
    ("2027-02-28", "A due date can't be before today."),
    ("2027-03-04", "That's when it's already due."),
    ("2028-03-01", "Choose a day that's no more than 365 days from today."),
  )
  enter_due(tab, sander, day)
  expect_refusal(tab, why)
  tab.type("New due date", "2028-02-29")
  tab.click(save)
  expect loan_of(tab, sander) == "With Rosa Delgado · due Feb 29, 2028"
}

test "a later date is refused while an eligible member waits, even today for an overdue loan" {
  tab = open_tab("/")
  (tag, day, who) = each(
    ("Cordless drill #2", "2027-03-04", "Priya Nair, June Okafor and Wen Zhao"),
    ("Circular saw #1", "2027-03-01", "Tomás Silva"),
  )
  enter_due(tab, tag, day)
  expect_refusal(
    tab,
    "A later date counts as a renewal. It would leave {who} waiting without a copy.",
  )
}

test "a later date is refused for a suspended member" {
  tab = open_tab("/")
  toggle_suspension(tab, rosa_page)
  enter_due(tab, sander, "2027-03-05")
  expect_refusal(tab, "A later date counts as a renewal. Their membership is suspended.")
}

test "the form says that a closed day moves on, and refuses one that moves to the present date" {
  tab = open_tab("/")
  close_days(tab, "2027-03-03", "2027-03-03")
  close_days(tab, "2027-03-20", "2027-03-21")
  enter_due(tab, sander, "2027-03-03")
  expect_refusal(
    tab,
    "We're closed on Wed, Mar 3, so it moves on to the next open day. That's when it's already due.",
  )
  tab.type("New due date", "2027-03-20")
  expect verdict(tab) == [
    "It will be due Mon, Mar 22",
    "We're closed on Sat, Mar 20, so it moves on to the next open day.",
    "That's 18 days later than before.",
  ]
  tab.click(save)
  expect loan_of(tab, sander) == "With Rosa Delgado · due Mon, Mar 22"
}

test "a form that's left open follows the calendar, and waits for a long jump to be confirmed" {
  tab = open_tab("/")
  enter_due(tab, sander, "2027-03-01")
  wait(24h)
  expect_refusal(tab, "A due date can't be before today.")
  tab.close()
  wait(24h * 30)
  later = open_tab("/")
  enter_due(later, sander, "2027-03-20")
  expect_refusal(later, "Nothing can be changed until the device's date is confirmed or corrected.")
}

test "the form isn't saved once another tab has lent that copy to someone else" {
  (first, second) = (open_tab("/"), open_tab("/"))
  enter_due(first, sander, "2027-03-20")
  lend_sander_again(second, "noor")
  expect_refusal(first, changed_elsewhere)
  first.click("Cancel")
  expect loan_of(first, sander) == "With Noor Aziz · due Mon, Mar 8"
}

test "the form isn't saved for a new loan with the same member and dates as the one that ended" {
  (first, second) = (open_tab("/"), open_tab("/"))
  lend_sander_again(second, "noor")
  enter_due(first, sander, "2027-03-20")
  lend_sander_again(second, "noor")
  expect_refusal(first, changed_elsewhere)
}
