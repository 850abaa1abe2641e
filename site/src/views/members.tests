import test_tabs { css, open_tab, role }
import ./helpers {
  add_member, add_tool, changed_elsewhere, edit_saved, ladder_page, pick, priya_page, rows,
  sam_page, toggle_suspension, verdict,
}

with test_tabs

test "the table counts each member's loans, pickups and waits" {
  tab = open_tab("/members")
  expect tab.count(css("tbody .name")) == 12
  tab.type(css("input[type=search]"), "rosa")
  expect tab.texts(css("tbody td"))[1..] == ["555-0191", "May borrow", "1", "1", "2"]
  tab.type(css("input[type=search]"), "hal")
  expect tab.texts(css("tbody td"))[1..] == ["555-0163", "Tool overdue", "1", "0", "1"]
}

test "a new member needs a name of their own" {
  tab = open_tab("/members")
  tab.click("Add a member")
  for (name, answer) in [
    ("  ", "Enter a name."),
    ("wen zhao ", "That name is already in use."),
    (" Abe Ito", "Abe Ito became a member."),
  ] {
    tab.type("Full name", name)
    tab.click("Save")
    expect tab.is_visible(answer)
  }

  expect tab.texts(css("tbody .name"))[..2] == ["Abe Ito", "Amira Haddad"]
}

test "a doubled space doesn't make a name new" {
  tab = open_tab("/members/7")
  match each("add Hal", "add Priya", "rename Noor", "add a ladder") {
    "add Hal" => add_member(tab, "Hal  Lindqvist")
    "add Priya" => add_member(tab, "priya  nair")
    "rename Noor" => {
      tab.click("Edit")
      pick(tab, "Full name", "Sam  Rivers")
    }
    else => add_tool(tab, "Step  ladder")
  }

  expect tab.texts(role(:alert)) == ["That name is already in use."]
  expect tab.stored(:local, "practice") is none
}

test "older records with two Hals still open, and either can be suspended or renamed" {
  tab = open_tab("/")
  add_member(tab, "Second Hal")
  edit_saved(tab, "Second Hal", "Hal  Lindqvist")
  tab.reload()
  expect tab.count(css("tbody .name", showing: "Lindqvist")) == 2
  page = each("/members/4", "/members/25")
  toggle_suspension(tab, page)
  tab.visit(page)
  expect tab.has_text(css("main"), "This membership is suspended.")
  tab.click("Edit")
  pick(tab, "Full name", "Hal Lindqvist Jr")
  expect tab.texts(css("h1")) == ["Hal Lindqvist Jr"]
}

test "a member with a loan can be suspended, but not removed" {
  tab = open_tab(priya_page)
  for target in ["Edit", "Remove member"] { tab.click(target) }
  expect tab.is_visible("Check in their tools and take them out of their lines first.")
  for target in ["Membership is suspended", "Save"] { tab.click(target) }
  expect tab.texts(css(".wait .badge")) == ["Passed over for now", "Passed over for now"]
}

test "a member who's removed by mistake can be brought back" {
  tab = open_tab("/members/7")
  for target in ["Edit", "Remove member"] { tab.click(target) }
  expect tab.count(css("tbody .name")) == 11
  tab.click("Undo")
  expect tab.texts(css("tbody .name")).has("Noor Aziz")
}

test "a suspended member's copy passes on at once, and they keep their place" {
  tab = open_tab("/")
  toggle_suspension(tab, sam_page)
  expect rows(tab, ".at-aside")[1]
    == "Step ladder #1: For June Okafor · until Thu, Mar 4 · tell them at june@example.org"
  expect not tab.is_checked("Told about Step ladder #1") and rows(tab, ".reminders").is_empty()
  tab.visit(ladder_page)
  for_june = "June Okafor: #1 is set aside until Thu, Mar 4"
  expect rows(tab, ".line") == ["Sam Rivers: Passed over while suspended", for_june]

  toggle_suspension(tab, sam_page)
  tab.visit(ladder_page)
  expect rows(tab, ".line") == ["Sam Rivers: Next up · expected tomorrow", for_june]
  tab.click("Renew Step ladder #2")
  expect verdict(tab) == ["Not this time", "It would leave Sam Rivers waiting without a copy."]
}

test "whoever gets a suspended member's copy keeps it while they're only overdue" {
  tab = open_tab("/")
  toggle_suspension(tab, sam_page)
  for _ in 0..2 { tab.click("Skip a day") }
  expect rows(tab, ".at-lent")
    .has("Pressure washer #2: With June Okafor · 1 day overdue · june@example.org")
  expect rows(tab, ".at-aside")[0].starts_with("Step ladder #1: For June Okafor")
  for target in ["Check in Pressure washer #2", "Hose", "Wand", "Nozzles", "Set it aside"] {
    tab.click(target)
  }

  tab.click("Hand over Step ladder #1")
  expect rows(tab, ".at-lent").has("Step ladder #1: With June Okafor · due Mon, Mar 8")
}

test "a member's form says that another tab changed them only on saving, and keeps what was typed" {
  (tab, other) = (open_tab(priya_page), open_tab(priya_page))
  for each_tab in [tab, other] { each_tab.click("Edit") }
  tab.type("Full name", "Priya Rao")
  pick(other, "Phone or email", "555-0999")
  expect not tab.has_text(css("dialog"), changed_elsewhere) and tab.is_enabled("Save")
  tab.click("Save")
  expect tab.texts(role(:alert)) == [changed_elsewhere] and tab.value("Full name") == "Priya Rao"
  tab.click("Cancel")
  expect tab.texts(css("main hgroup > *")) == ["Priya Nair", "555-0999"]
}
