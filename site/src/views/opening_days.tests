import test_tabs { BrowserTab, css, open_tab, wait }
import ./helpers {
  choose_backup, close_days, drill_page, enter_closure, mower_page, open_only, pick, rows,
  tick_only, verdict, washer_page,
}

with test_tabs

const save = "Save the opening days"

fn listed(tab: BrowserTab) -> List<Text> {
  tab.texts(css(".moves tbody td")).chunks(4).map(cells => cells.join(" | "))
}

fn dates(tab: BrowserTab) -> List<Text> { rows(tab, ".at-aside") + rows(tab, ".at-lent") }

fn settings(tab: BrowserTab) -> List<Text> {
  tab.click("Settings")
  tab.texts(css(".opening-days > p, .opening-days .about > *"))
}

fn check_in_drill(tab: BrowserTab) -> Text {
  for target in ["Check in Cordless drill #1", "Battery", "Charger", "Bit set", "Case"] {
    tab.click(target)
  }

  said = verdict(tab)[..2].join(". ")
  tab.click("Set it aside")
  said
}

test "closing weekdays lists the moves first, logs each, and is taken back by one Undo" {
  tab = open_tab("/")
  before = dates(tab)
  tick_only(tab, ["Wednesday", "Saturday"])
  expect listed(tab) == [
    "Tomás Silva tomas@example.org | Loan of Cordless drill #1 | Mon, Mar 1 | Wed, Mar 3",
    "Rosa Delgado 555-0191 | Pickup of Pressure washer #1 | Mon, Mar 1 | Wed, Mar 3",
    "June Okafor june@example.org | Loan of Pressure washer #2 | Tue, Mar 2 | Wed, Mar 3",
    "Dev Patel dev@example.org | Loan of Step ladder #2 | Tue, Mar 2 | Wed, Mar 3",
    "Sam Rivers 555-0176 | Pickup of Step ladder #1 | Thu, Mar 4 | Sat, Mar 6",
    "Rosa Delgado 555-0191 | Loan of Orbital sander #1 | Thu, Mar 4 | Sat, Mar 6",
    "Dev Patel dev@example.org | Loan of Family tent #1 | Fri, Mar 5 | Sat, Mar 6",
    "Priya Nair 555-0105 | Loan of Wheelbarrow #1 | Sun, Mar 7 | Wed, Mar 10",
  ]
  expect tab.stored(:local, "practice") is none
  for target in [save, "Logbook"] { tab.click(target) }
  expect tab.texts(css("tbody td")).count(text => text.contains(" moved from ")) == 8
  tab.click("Today")
  expect dates(tab) == [
    "Pressure washer #1: For Rosa Delgado · until Wed, Mar 3",
    "Step ladder #1: For Sam Rivers · until Sat, Mar 6 · tell them at 555-0176",
    "Circular saw #1: With Hal Lindqvist · 3 days overdue · 555-0163",
    "Cordless drill #1: With Tomás Silva · due Wed, Mar 3",
    "Cordless drill #2: With Edith Moore · due Wed, Mar 3",
    "Pressure washer #2: With June Okafor · due Wed, Mar 3",
    "Step ladder #2: With Dev Patel · due Wed, Mar 3",
    "Orbital sander #1: With Rosa Delgado · due Sat, Mar 6",
    "Family tent #1: With Dev Patel · due Sat, Mar 6",
    "Wheelbarrow #1: With Priya Nair · due Wed, Mar 10",
  ]
  tab.click("Undo")
  expect dates(tab) == before and settings(tab) == ["Open every day."]
}

test "on the next open day nobody punctual is overdue, and new dates are on open days" {
  tab = open_tab("/")
  open_only(tab, ["Wednesday", "Saturday"])
  for target in ["Skip a day", "Skip a day", "Hand over Pressure washer #1"] { tab.click(target) }
  expect dates(tab).filter(row => row.contains("overdue"))
    == ["Circular saw #1: With Hal Lindqvist · 5 days overdue · 555-0163"]
  expect dates(tab).has("Pressure washer #1: With Rosa Delgado · due Wed, Mar 10")
  expect check_in_drill(tab) == "For Priya Nair. They have until Sat, Mar 13 to collect it."
}

fn renewal(tab: BrowserTab, tag: Str) -> List<Text> {
  tab.click("Renew {tag}")
  said = verdict(tab)
  tab.click(if said[0] == "Not this time" { "Close" } else { "Renew the loan" })
  said
}

test "forecasts and renewals go by the opening days, and pauses don't" {
  tab = open_tab("/")
  open_only(tab, ["Wednesday", "Saturday"])
  tab.visit(drill_page)
  expect rows(tab, ".line") == [
    "Marcus Webb: Paused until Sun, Mar 7",
    "Hal Lindqvist: Passed over while a tool is overdue",
    "Priya Nair: Next up · expected Wed, Mar 3",
    "June Okafor: 2nd up · expected Wed, Mar 3",
    "Wen Zhao: 3rd up · expected Wed, Mar 10",
  ]
  expect tab.attribute(css(".bar", text: "Marcus Webb"), "data-tip")
    == "Marcus Webb should have it: Wed, Mar 10 to Wed, Mar 17"
  tab.visit(washer_page)
  expect rows(tab, ".line")[1..]
    == ["Amira Haddad: Next up · expected Wed, Mar 3", "Priya Nair: 2nd up · expected Wed, Mar 10"]

  tab.click("Today")
  no_longer = "This loan already has a full period to run."
  expect renewal(tab, "Cordless drill #1")[1].starts_with("It would leave Priya Nair")
  expect renewal(tab, "Wheelbarrow #1")[1] == no_longer
  expect renewal(tab, "Orbital sander #1")[0] == "Yes, until Wed, Mar 10"
  expect dates(tab).has("Orbital sander #1: With Rosa Delgado · due Wed, Mar 10")
  tab.click("Skip a day")
  expect renewal(tab, "Orbital sander #1")[1] == no_longer
}

test "closures may overlap, and removing them moves nothing back" {
  tab = open_tab("/")
  close_days(tab, "2027-03-02", "2027-03-05", reason: "Floor repairs")
  close_days(tab, "2027-03-05", "2027-03-07")
  expect dates(tab).filter(row => not row.ends_with("due Mon, Mar 8")) == [
    "Pressure washer #1: For Rosa Delgado · last day today",
    "Step ladder #1: For Sam Rivers · until Mon, Mar 8 · tell them at 555-0176",
    "Circular saw #1: With Hal Lindqvist · 3 days overdue · 555-0163",
    "Cordless drill #1: With Tomás Silva · due today",
  ]
  expect check_in_drill(tab) == "For Priya Nair. They have until Wed, Mar 10 to collect it."
  moved = dates(tab)
  expect settings(tab) == [
    "Open every day.",
    "Closed Tue, Mar 2 to Fri, Mar 5",
    "Floor repairs",
    "Closed Fri, Mar 5 to Sun, Mar 7",
  ]
  for days in ["Tue, Mar 2 to Fri, Mar 5", "Fri, Mar 5 to Sun, Mar 7"] {
    tab.click("Remove the closure for {days}")
  }

  tab.click("Today")
  expect dates(tab) == moved
  tab.visit(mower_page)
  tab.click("Lend Lawn mower #1")
  pick(tab, "Member", "noor")
  expect tab.texts(css(".copies .place")) == ["With Noor Aziz · due Thu, Mar 4"]
}

test "a closure is listed through its last day, and no longer" {
  tab = open_tab("/")
  close_days(tab, "2027-03-01", "2027-03-02")
  tab.click("Skip a day")
  expect settings(tab).size == 2
  tab.click("Skip a day")
  expect settings(tab) == ["Open every day."]
}

test "a change that's refused says why, and changes nothing" {
  tab = open_tab("/")
  (first, last, why) = each(
    ("", "", "Choose at least one weekday."),
    ("2027-02-28", "2027-03-02", "A closure can't start before today."),
    ("2027-03-05", "2027-03-04", "A closure can't end before it starts."),
    ("2027-03-02", "2028-03-01", "A closure can't end more than 365 days from today."),
  )
  if first.is_empty() { tick_only(tab, []) } else { enter_closure(tab, first, last) }
  expect tab.texts(css("dialog .alert")) == [why] and tab.is_disabled(save)
  tab.press("enter")
  expect tab.stored(:local, "practice") is none
}

test "a closure may end 365 days from today" {
  tab = open_tab("/")
  close_days(tab, "2027-03-02", "2028-02-29")
  expect dates(tab).has("Cordless drill #2: With Edith Moore · due Mar 1, 2028")
}

test "a Saturday library's pickups outlast the week that its page is closed" {
  tab = open_tab("/")
  open_only(tab, ["Saturday"])
  tab.click("Settings")
  pick(tab, "Days to collect", "1")
  expect tab.is_visible("You have 1 open day to collect,")
  tab.close()
  wait(24h * 5)
  first = open_tab("/")
  expect rows(first, ".at-aside") == [
    "Pressure washer #1: For Rosa Delgado · last day today",
    "Step ladder #1: For Sam Rivers · last day today · tell them at 555-0176",
  ]
  expect check_in_drill(first) == "For Priya Nair. They have until Sat, Mar 13 to collect it."
  first.close()
  wait(24h * 7)
  second = open_tab("/")
  second.click("Hand over Cordless drill #1")
  expect dates(second).has("Cordless drill #1: With Priya Nair · due Sat, Mar 20")
  second.click("Open my own library")
  expect settings(second) == ["Open every day."]
}

// The page wrote this before it had opening days. Only its log has been left out.
const older_library = `{"library":{"desk":{"records":{"today":20878,"pickup_days":3,"members":`
  + `[[2,{"name":"Ada","contact":"","is_suspended":false}],`
  + `[3,{"name":"Bea","contact":"","is_suspended":false}]],"kinds":`
  + `[[1,{"details":{"name":"Rake","picture":"toolbox","loan_days":7},"stock":{"items":`
  + `[[1,{"pieces":[],"place":{"lent":{"member":2,"since":20878,"due":20885}}}],`
  + `[2,{"pieces":[],"place":{"set_aside":{"member":3,"until":20881,"is_told":true}}}]],`
  + `"next_number":3},"line":{"waits":[{"member":3,"since":20878}]}}]],"next_id":4}},`
  + `"log":[]},"days_skipped":0}`

test "older records and backups are open every day, and a new backup keeps the opening days" {
  tab = open_tab("/settings")
  if each(false, true) {
    choose_backup(tab, older_library)
    tab.click("Replace it")
  } else {
    tab.store(:unsent, "library", older_library)
    tab.click("Open my own library")
  }

  expect dates(tab) == ["Rake #2: For Bea · until Thu, Mar 4", "Rake #1: With Ada · due Mon, Mar 8"]
  expect settings(tab) == ["Open every day."]
  open_only(tab, ["Saturday"])
  close_days(tab, "2027-03-13", "2027-03-13")
  for target in ["Settings", "Download a backup", "Remove the closure for Sat, Mar 13"] {
    tab.click(target)
  }

  open_only(tab, Weekday.all.map(day => day.label))
  expect settings(tab) == ["Open every day."]
  choose_backup(tab, tab.downloads()[0].body)
  tab.click("Replace it")
  expect settings(tab) == ["Open on Saturdays.", "Closed Sat, Mar 13"]
}

test "the list follows another tab's work, and the form doesn't overwrite that tab's weekdays" {
  (first, second) = (open_tab("/"), open_tab("/"))
  tick_only(first, ["Wednesday", "Saturday"])
  open_only(second, ["Saturday"])
  expect listed(first).is_empty()
  first.click(save)
  expect first.has_text(css("dialog .alert"), "This was changed in another tab.")
  expect settings(second) == ["Open on Saturdays."]
}

test "the list's last column is in sight, on a laptop and on a phone" {
  set_time_limit(120s)
  tab = open_tab("/")
  tab.resize(each(1280, 360), 740)
  enter_closure(tab, "2027-03-01", "2027-03-09")
  for part in ["dialog", ".moves"] { expect not tab.overflows_horizontally(css(part)) }
}
