import test_tabs { BrowserTab, css, open_tab }
import ./helpers { close_days, open_only, rosa_page, rows, toggle_suspension, washer_page }

with test_tabs

test "the first screen lists every copy that's off the shelf, with the most pressing first" {
  tab = open_tab("/")
  expect tab.texts(css("h1")) == ["Monday, March 1"]
  expect tab.is_visible("1 tool due back today, 1 tool overdue and 1 pickup to tell someone about.")
  expect tab.texts(css(".tray h2")) == ["Set aside 2", "In repair 2", "Lent 8"]
  expect tab.texts(css(".plate strong"))
    == ["Circular saw", "Cordless drill", "Family tent", "Pressure washer", "Step ladder"]
  expect rows(tab, ".at-aside") == [
    "Pressure washer #1: For Rosa Delgado · last day today",
    "Step ladder #1: For Sam Rivers · until Thu, Mar 4 · tell them at 555-0176",
  ]
  expect rows(tab, ".at-repair") == [
    "Cordless drill #3: Missing: Charger · in repair since Sat, Feb 27",
    "Circular saw #2: Blade guard sticks · in repair since yesterday",
  ]
  expect rows(tab, ".at-lent") == [
    "Circular saw #1: With Hal Lindqvist · 3 days overdue · 555-0163",
    "Cordless drill #1: With Tomás Silva · due today",
    "Pressure washer #2: With June Okafor · due tomorrow",
    "Step ladder #2: With Dev Patel · due tomorrow",
    "Cordless drill #2: With Edith Moore · due Wed, Mar 3",
    "Orbital sander #1: With Rosa Delgado · due Thu, Mar 4",
    "Family tent #1: With Dev Patel · due Fri, Mar 5",
    "Wheelbarrow #1: With Priya Nair · due Sun, Mar 7",
  ]
}

test "a copy that's handed over is lent, and stays so after a reload" {
  tab = open_tab("/")
  tab.click("Hand over Pressure washer #1")
  tab.click("Told about Step ladder #1")
  tab.reload()
  expect rows(tab, ".at-lent").has("Pressure washer #1: With Rosa Delgado · due Fri, Mar 5")
  expect rows(tab, ".at-aside") == ["Step ladder #1: For Sam Rivers · until Thu, Mar 4"]
}

test "a double click passes a copy on only once, to someone who hasn't been told yet" {
  tab = open_tab("/")
  tab.double_click("Pass on Pressure washer #1")
  expect rows(tab, ".at-aside")[0]
    == "Pressure washer #1: For Amira Haddad · until Thu, Mar 4 · tell them at 555-0142"
  expect not tab.is_checked("Told about Pressure washer #1")
}

test "a member who falls overdue keeps their copy, but can't take it yet" {
  tab = open_tab("/")
  for target in ["Pass on Step ladder #1", "Skip a day", "Skip a day"] { tab.click(target) }
  expect tab.is_visible(
    "1 tool due back today, 4 tools overdue and 2 pickups to tell someone about."
  )
  tab.click("Hand over Step ladder #1")
  expect tab.is_visible("They can't borrow while they're suspended or have something overdue.")
  expect rows(tab, ".at-aside")[0]
    .starts_with("Step ladder #1: For June Okafor · until tomorrow · can't borrow yet")
}

const tell_rosa = "Pressure washer: Tell Rosa Delgado that it's no longer ready · 555-0191"

fn retire_washer(tab: BrowserTab) {
  tab.visit(washer_page)
  for target in ["More for Pressure washer #1", "Retire this copy", "Today"] { tab.click(target) }
}

test "a member who was told of a copy that's then retired has to be told again" {
  tab = open_tab("/")
  retire_washer(tab)
  expect rows(tab, ".reminders") == [tell_rosa]
  expect tab.has_text(
    css(".toast"),
    "Rosa Delgado has to be told that Pressure washer is no longer ready.",
  )
  expect tab.has_text(css("hgroup"), "1 pickup to tell someone about and 1 pickup to call off.")
}

test "a reminder can be undone, outlasts a reload, and is ticked off without moving anyone" {
  tab = open_tab("/")
  retire_washer(tab)
  tab.click("Undo")
  expect rows(tab, ".reminders").is_empty() and tab.is_checked("Told about Pressure washer #1")
  retire_washer(tab)
  tab.visit(washer_page)
  line = rows(tab, ".line")
  expect line[0] == "Rosa Delgado: Next up · expected tomorrow"
  tab.click("Today")
  tab.reload()
  expect rows(tab, ".reminders") == [tell_rosa]
  tab.click("Told Rosa Delgado about Pressure washer")
  expect rows(tab, ".reminders").is_empty()
  tab.visit("/logbook")
  expect tab.texts(css("tbody td"))[0]
    == "Rosa Delgado was told that Pressure washer is no longer ready."
  tab.visit(washer_page)
  expect rows(tab, ".line") == line
}

test "a reminder about a copy in repair goes when another is set aside" {
  tab = open_tab(washer_page)
  for target in [
    "More for Pressure washer #1",
    "Report a problem",
    "Hose",
    "Send for repair",
    "Today",
  ] {
    tab.click(target)
  }

  expect rows(tab, ".reminders") == [tell_rosa]
  for target in ["Check in Pressure washer #2", "Hose", "Wand", "Nozzles", "Set it aside"] {
    tab.click(target)
  }

  expect rows(tab, ".at-aside")[0]
    == "Pressure washer #2: For Rosa Delgado · until Thu, Mar 4 · tell them at 555-0191"
  expect rows(tab, ".reminders").is_empty() and not tab.is_checked("Told about Pressure washer #2")
}

test "when a member who was told is suspended, both they and the next in line have to be told" {
  tab = open_tab("/")
  toggle_suspension(tab, rosa_page)
  expect rows(tab, ".at-aside")[0]
    == "Pressure washer #1: For Amira Haddad · until Thu, Mar 4 · tell them at 555-0142"
  expect rows(tab, ".reminders") == [tell_rosa]
}

fn closed_notice(tab: BrowserTab) -> List<Text> { tab.texts(css(".closed-today")) }

fn tell_rosa_of(day: Str) -> Text {
  "Pressure washer: Tell Rosa Delgado that the last day to collect is now {day} · 555-0191"
}

test "a closed day says when we next open, and only someone who was told has a new date to hear" {
  tab = open_tab("/")
  expect closed_notice(tab).is_empty()
  open_only(tab, ["Wednesday", "Saturday"])
  expect closed_notice(tab) == ["We're closed today. We next open on Wed, Mar 3."]
  expect rows(tab, ".new-dates") == [tell_rosa_of("Wed, Mar 3")]
  expect tab.is_visible(
    "1 tool overdue, 1 pickup to tell someone about and 1 new date to tell someone about."
  )
  if each(false, true) {
    tab.click("Undo")
  } else {
    for target in ["Skip a day", "Skip a day", "Hand over Pressure washer #1"] { tab.click(target) }
  }

  expect closed_notice(tab).is_empty() and rows(tab, ".new-dates").is_empty()
}

test "a new date outlasts a reload, gives way to a lost copy, and is ticked off" {
  tab = open_tab("/")
  close_days(tab, "2027-03-01", "2027-03-01", reason: "Snow")
  tab.reload()
  expect closed_notice(tab) == ["We're closed today (Snow). We next open tomorrow."]
  expect rows(tab, ".at-lent").has("Cordless drill #1: With Tomás Silva · due tomorrow")
  expect rows(tab, ".new-dates") == [tell_rosa_of("tomorrow")]
  retire_washer(tab)
  expect rows(tab, ".new-dates").is_empty() and rows(tab, ".reminders") == [tell_rosa]
  for target in ["Undo", "Told Rosa Delgado about Pressure washer"] { tab.click(target) }
  expect rows(tab, ".new-dates").is_empty() and tab.is_checked("Told about Pressure washer #1")
  tab.click("Logbook")
  expect tab.texts(css("tbody td"))[0]
    == "Rosa Delgado was told the new last day to collect Pressure washer."
  for target in ["Today", "Skip a day", "Skip a day"] { tab.click(target) }
  tab.visit(washer_page)
  expect rows(tab, ".line")[..2] == [
    "Rosa Delgado: Paused after missing a pickup",
    "Amira Haddad: #1 is set aside until Sat, Mar 6",
  ]
}

test "overlapping closures give each of today's reasons once, and list a member once" {
  tab = open_tab("/")
  for (last, reason) in [("01", "Snow"), ("02", "No heat"), ("02", "Snow"), ("01", "")] {
    close_days(tab, "2027-03-01", "2027-03-{last}", reason: reason)
  }

  close_days(tab, "2027-03-03", "2027-03-03", reason: "Painting")
  expect closed_notice(tab) == ["We're closed today (Snow · No heat). We next open on Thu, Mar 4."]
  expect rows(tab, ".new-dates") == [tell_rosa_of("Thu, Mar 4")]
}

test "neither a date nor the days overdue break across lines, at any width" {
  set_time_limit(120s)
  tab = open_tab("/")
  open_only(tab, ["Saturday"])
  for width in [320, 360, 400, 440, 480, 1100, 1180] {
    tab.resize(width, 800)
    for part in [
      css(".at-lent b", text: "3 days overdue"),
      css(".at-lent span", text: "due Sat, Mar 13"),
      css(".at-repair span", text: "since Sat, Feb 27"),
      css(".new-dates .place span", text: "now Sat, Mar 6"),
      css(".closed-today .unbroken"),
    ] {
      expect tab.bounding_box(part).height < 25.0
    }

    expect not tab.overflows_horizontally(css("main"))
  }
}
