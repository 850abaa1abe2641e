import json
import test_tabs { css, open_blank_tab, open_tab, wait }
import ./rules/basics { KindId, MemberId }
import ./rules/items { Loan }
import ./rules/kinds { Details, Kind }
import ./rules/logbook { Entry, Note }
import ./rules/records { Member, Records }
import ./views/helpers { drill_page, hold_key, mower_page, priya_page, rows, verdict, washer_page }

with test_tabs

test "each link in the frame opens its screen, in a full library and an empty one" {
  tab = open_tab("/nowhere")
  if each(false, true) { tab.click("Open my own library") }
  for name in ["Tools", "Members", "Logbook", "Settings", "Today"] {
    tab.click(css("nav a", text: name))
    expect tab.texts(css("header [aria-current=page]")) == [name]
    expect tab.title() == if name == "Today" { "Lending Desk" } else { "{name} · Lending Desk" }
  }
}

test "the example in README.md runs as shown, on any weekday and around a new year or a leap day" {
  set_time_limit(120s)
  wait(24h * each(0, 1, 2, 3, 4, 5, 6, 306, 365))
  tab = open_tab("/")
  tab.click("Renew Cordless drill #1")
  expect verdict(tab) == [
    "Not this time",
    "It would leave Priya Nair, June Okafor and Wen Zhao waiting without a copy.",
  ]
  for target in ["Close", "Check in Cordless drill #1", "Battery", "Charger", "Bit set", "Case"] {
    tab.click(target)
  }

  expect verdict(tab)[0] == "For Priya Nair"
  expect verdict(tab)[2]
    == "It passes over Marcus Webb (paused) and Hal Lindqvist (has a tool overdue)."
  tab.click("Set it aside")
  expect rows(tab, ".at-aside")
    .any(row => row.starts_with("Cordless drill #1: For Priya Nair") and row.ends_with("555-0105"))
  tab.visit(drill_page)
  expect tab.texts(css(".line .title-link"))[..3] == ["Marcus Webb", "Hal Lindqvist", "Priya Nair"]
}

test "every screen fits a phone" {
  set_time_limit(120s)
  tab = open_tab("/")
  tab.resize(each(320, 360), 740)
  for address in [
    "/",
    "/tools",
    drill_page,
    washer_page,
    "/members",
    priya_page,
    "/logbook",
    "/settings",
  ] {
    tab.visit(address)
    expect not tab.overflows_horizontally(css("html"))
  }
}

test "Undo, a loan's buttons and its date form are all in sight on a phone, with or without touch" {
  set_time_limit(120s)
  tab = open_blank_tab()
  if each(false, true) { tab.add_touch_screen() }
  tab.visit(drill_page)
  for width in [360, 340, 320] {
    tab.resize(width, 640)
    undo = tab.bounding_box("Undo")
    expect undo.x + undo.width <= F64(width)
    expect not tab.overflows_horizontally(css(".copies .rows"))
  }

  helpers.enter_due(tab, "Cordless drill #2", "2027-03-20")
  expect not tab.overflows_horizontally(css("dialog"))
}

test "Enter that's held on a button opens its dialog, and goes no further" {
  set_time_limit(120s)
  (address, button) = each(
    (mower_page, "Lend Lawn mower #1"),
    (mower_page, "Join the line"),
    (priya_page, "Borrow or wait"),
    (priya_page, "Find"),
    (priya_page, "Edit"),
    (priya_page, "Renew Wheelbarrow #1"),
    (priya_page, "Change the due date of Wheelbarrow #1"),
    (drill_page, "Check in Cordless drill #1"),
    (drill_page, "Add a copy"),
    (drill_page, "Pause Priya Nair"),
  )
  tab = open_tab(address)
  tab.focus(button)
  hold_key(tab, "enter")
  expect tab.count(css("dialog")) == 1 and tab.stored(:local, "practice") is none
}

test "Undo's shortcut takes back one step, however long it's held" {
  tab = open_tab("/")
  for target in ["Hand over Step ladder #1", "Hand over Pressure washer #1"] { tab.click(target) }
  tab.key_down("ctrl")
  hold_key(tab, "z")
  expect tab.texts(css(".at-aside .title-link")) == ["Pressure washer #1"]
}

test "no link has a hint that only a mouse can see, and every tooltip can take the focus" {
  tab = open_tab(each("/", "/tools", drill_page, washer_page, priya_page, "/settings"))
  expect tab.count(css("a[title]")) == 0
  expect tab.count(css("[data-tip]:not(a):not(button):not(input)")) == 0
}

test "nothing panics under random clicks and typing" {
  set_time_limit(300s)
  open_tab(each("/", drill_page, priya_page)).run_random_steps(80)
}

// There are 600 members, and 300 kinds of tool that each have three copies out and five in line.
fn large_library() -> Text {
  today = 20_878
  var filed = Records { today, next_id: 900 }
  for n in 0..600 { filed.members[MemberId(n)] = Member { name: "Member {n}" } }
  for n in 0..300 {
    var kind = Kind { details: Details { name: "Tool {n}" } }
    for number in 1..=3 {
      kind.stock.add(["Case"])
      kind.stock.move(number, :lent(Loan {
        member: MemberId(n + number),
        since: today,
        due: today + 7,
      }))
    }

    for place in 0..5 { kind.line.join(MemberId(n + 100 + place), today) }
    filed.kinds[KindId(600 + n)] = kind
  }

  log = List.filled_by(2000, serial => Entry {
    serial,
    day: today,
    note: Note { topic: :loans, text: "Entry {serial}" },
  })

  `{"library":{"desk":{"records":` + json.encode(filed) + `},"log":` + json.encode(log) + `}}`
}

test "a copy is checked in at a large library" {
  set_time_limit(120s)
  tab = open_tab("/tools/607")
  tab.store(:local, "practice", large_library())
  for target in ["Check in Tool 7 #2", "Case"] { tab.click(target) }
  expect verdict(tab)[0] == "For Member 107"
  tab.click("Set it aside")
  expect tab.texts(css(".line .place"))[0] == "#2 is set aside until Thu, Mar 4"
}

test "a due date is changed at a large library" {
  set_time_limit(120s)
  tab = open_tab("/tools/607")
  tab.store(:local, "practice", large_library())
  helpers.change_due(tab, "Tool 7 #2", "2027-03-02")
  expect tab.texts(css(".copies .place"))[1] == "With Member 9 · due tomorrow"
  expect tab.texts(css(".line .place"))[0] == "Next up · expected tomorrow"
}

test "a large library's moves are listed a page at a time, and turning a page doesn't save them" {
  set_time_limit(120s)
  tab = open_tab("/settings")
  text = large_library()
  tab.store(:local, "practice", text)
  for target in ["Change the weekdays", "Monday", "Next page"] { tab.click(target) }
  expect tab.has_text(css("dialog"), "900 dates will move.")
  expect tab.texts(css(".moves tbody td"))[1..4]
    == ["Loan of Tool 8 #2", "Mon, Mar 8", "Tue, Mar 9"]
  expect tab.stored(:local, "practice") == text
  tab.click("Save the opening days")
  tab.visit("/tools/899")
  expect tab.texts(css(".copies .place"))[2] == "With Member 302 · due Tue, Mar 9"
}
