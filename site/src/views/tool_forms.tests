import json
import random
import test_tabs { BrowserTab, css, open_tab }
import ./helpers { drill_page, edit_saved, mower_page, pick, rows, verdict }

with test_tabs

fn chips(tab: BrowserTab) -> List<Text> { tab.texts(css(".chip > :first-child")) }

test "a new tool has its copies and pieces, even the piece with no comma after it" {
  tab = open_tab("/tools")
  tab.click("Add a tool")
  tab.type("Name", "Tile cutter")
  tab.click("saw")
  tab.type("Days in a loan", "3")
  tab.type("Copies", "2")
  tab.paste("Loose pieces", "Tray, Guide, Tray,")
  tab.type("Loose pieces", "Goggles")
  tab.click("Save")
  tab.click(css(".plate strong", text: "Tile cutter"))
  expect tab.is_visible("2 free · lent for 3 days at a time")
  expect tab.texts(css(".pieces"))
    == ["Tray, Guide, Tray 2, Goggles", "Tray, Guide, Tray 2, Goggles"]
}

test "a loan period that's blank or out of range isn't saved" {
  tab = open_tab(mower_page)
  tab.click("Edit")
  tab.type("Days in a loan", each("", "0", "366", "soon"))
  tab.click("Save")
  tab.click("Cancel")
  expect tab.is_visible("1 free · lent for 3 days at a time")
}

test "a donated copy has its own pieces, and goes straight to the line" {
  tab = open_tab(drill_page)
  tab.click("Add a copy")
  tab.click("Remove: Case")
  tab.click("Save")
  expect tab.texts(css(".pieces"))[2..]
    == ["Battery, Charger, Bit set, Case", "Battery, Charger, Bit set"]
  expect rows(tab, ".line")[2] == "Priya Nair: #4 is set aside until Thu, Mar 4"
  for target in ["More for Cordless drill #4", "Retire this copy"] { tab.click(target) }
  expect rows(tab, ".line")[2] == "Priya Nair: Next up · expected today"
}

test "a copy that's found incomplete on the shelf goes for repair" {
  tab = open_tab(mower_page)
  for target in ["More for Lawn mower #1", "Report a problem", "Safety key", "Send for repair"] {
    tab.click(target)
  }

  expect tab.texts(css(".copies .place")) == ["Missing: Safety key · in repair since today"]
  for target in ["Edit", "Remove tool"] { tab.click(target) }
  expect tab.count(css(".peg")) == 11
}

test "each copy's pieces are changed apart from the others'" {
  tab = open_tab(drill_page)
  for (number, piece) in [(3, "Case"), (1, "Battery")] {
    tab.click("More for Cordless drill #{number}")
    tab.click("Change its pieces")
    tab.click("Remove: {piece}")
    tab.click("Save")
  }

  expect tab.texts(css(".pieces"))
    == ["Charger, Bit set, Case", "Battery, Charger, Bit set, Case", "Battery, Charger, Bit set"]
}

test "a new loan period leaves the loans that are out as they were" {
  tab = open_tab(drill_page)
  before = tab.texts(css(".copies .place"))
  tab.click("Edit")
  tab.type("Days in a loan", "2")
  tab.click("Save")
  expect tab.is_visible("5 in line · lent for 2 days at a time")
  expect tab.texts(css(".copies .place")) == before
}

test "a missing piece is still missing once it's been renamed" {
  tab = open_tab(drill_page)
  for target in ["More for Cordless drill #3", "Change its pieces", "Remove: Charger"] {
    tab.click(target)
  }

  tab.type("Loose pieces", "Fast charger")
  for target in ["Save", "Check over Cordless drill #3"] { tab.click(target) }
  expect verdict(tab) == ["To the repair bench", "Missing: Fast charger"]
}

test "a second battery is listed, and a copy that comes back without it goes for repair" {
  tab = open_tab("/tools")
  tab.click("Add a tool")
  tab.type("Name", "Impact driver")
  entered = "Battery, Battery, battery, Charger"
  if each(false, true) {
    tab.paste("Loose pieces", entered)
  } else {
    tab.type("Loose pieces", entered)
  }

  for target in ["Save", css(".plate strong", text: "Impact driver")] { tab.click(target) }
  expect tab.texts(css(".pieces")) == ["Battery, Battery 2, battery 3, Charger"]
  tab.click("Lend Impact driver #1")
  pick(tab, "Member", "noor")
  for target in [
    "Check in Impact driver #1",
    "Battery",
    "battery 3",
    "Charger",
    "Send for repair",
  ] {
    tab.click(target)
  }

  expect tab.texts(css(".copies .place")) == ["Missing: Battery 2 · in repair since today"]
}

// Each form that takes pieces: its page, the clicks that open it, and how many it starts with.
const piece_forms: List<(Text, List<Text>, Int)> = [
  ("/tools", ["Add a tool"], 0),
  (drill_page, ["Add a copy"], 4),
  (drill_page, ["More for Cordless drill #1", "Change its pieces"], 4),
]

test "every piece that's entered is listed under a name of its own, in any form and by any means" {
  set_time_limit(120s)
  (address, clicks, count_before) = piece_forms[each(0..piece_forms.size)]
  var rng = random.new(each(0..3)), entered = List<Text>()
  tab = open_tab(address)
  for target in clicks { tab.click(target) }
  for _ in 0..4 {
    names = List.filled_by(
      1 + rng.below(3),
      _ => Text(["Case", "CASE", "Case 2", "Étui", "étui"][rng.below(5)]),
    )
    entered.extend(names)
    if rng.below(2) == 0 {
      tab.type("Loose pieces", names.join([", ", ";"][rng.below(2)]))
    } else {
      tab.paste("Loose pieces", names.join([", ", ";", "\t", "\n", "\r\n", " ,,"][rng.below(6)]))
    }

    tab.focus("Save")
  }

  listed = chips(tab)
  expect Set.of(listed.map(name => unicode.name_key(name))).size == count_before + entered.size
  expect listed.size == count_before + entered.size
  for i, name in entered { expect listed[count_before + i].starts_with(name) }
}

fn drill_pieces() -> BrowserTab {
  tab = open_tab(drill_page)
  for target in ["More for Cordless drill #1", "Change its pieces"] { tab.click(target) }
  tab
}

test "repeats are kept when they're quoted, or pasted into the middle of what's been typed" {
  tab = drill_pieces()
  tab.type("Loose pieces", "Ét")
  tab.press("left")
  tab.paste("Loose pieces", "tui, Étui; \"a,\tb\", \"a,\tb\", 6\"  bit\n6\"  bit\nBit, Bi")
  expect chips(tab)[4..]
    == ["Étui", "Étui 2", `"a`, `b"`, `"a 2`, `b" 2`, `6" bit`, `6" bit 2`, "Bit", "Bit 2"]
}

// Saves the first drill with an older list, which has this name in place of its bit set.
fn drill_pieces_with(name: Str) -> BrowserTab {
  tab = drill_pieces()
  tab.click("Save")
  edit_saved(tab, `"Bit set"`, json.encode(Text(name)))
  for target in ["More for Cordless drill #1", "Change its pieces"] { tab.click(target) }
  tab
}

test "repeats are kept when one key ends several names" {
  tab = drill_pieces_with(`6" bit, Bit, Bit, Bit,`)
  tab.click(`6" bit, Bit, Bit, Bit,`)
  for key in ["end", "space"] { tab.press(key) }
  expect chips(tab)[2..] == [`6" bit`, "Bit", "Bit 2", "Bit 3", "Case"]
}

test "a saved name keeps its commas until it's corrected" {
  run_together = `10" blade, Guard, Wrench,`
  tab = drill_pieces_with(run_together)
  tab.type("Loose pieces", "Manual,")
  tab.click(run_together)
  for target in ["Save", "More for Cordless drill #1", "Change its pieces"] { tab.click(target) }
  expect chips(tab) == ["Battery", "Charger", run_together, "Case", "Manual"]
  tab.click(run_together)
  for key in ["end", "space"] { tab.press(key) }
  expect chips(tab) == ["Battery", "Charger", `10" blade`, "Guard", "Wrench", "Case", "Manual"]
}

test "a piece that's corrected keeps its place, and isn't a repeat of itself" {
  (typed, name) = each(("Charger", "Charger"), ("charger", "charger"), ("Case", "Case 2"))
  tab = drill_pieces()
  tab.click("Charger")
  pick(tab, "Loose pieces", typed)
  expect chips(tab) == ["Battery", name, "Bit set", "Case"]
}

test "a saved list keeps its names, even two that differ only in their capitals" {
  tab = drill_pieces_with("battery")
  tab.type("Loose pieces", "Battery")
  tab.click("Save")
  expect tab.texts(css(".pieces"))[0] == "Battery, Charger, battery, Case, Battery 2"
}

test "a piece with an inch mark has its own box at check-in, and so does each one after it" {
  tab = open_tab("/tools")
  tab.click("Add a tool")
  tab.type("Name", "Tile cutter")
  tab.type("Loose pieces", `10" blade, Guard, Wrench,`)
  for target in ["Save", css(".plate strong", text: "Tile cutter"), "Lend Tile cutter #1"] {
    tab.click(target)
  }

  pick(tab, "Member", "noor")
  tab.click("Check in Tile cutter #1")
  expect tab.texts(css(".checklist label")) == [`10" blade`, "Guard", "Wrench"]
  for target in [`10" blade`, "Wrench", "Send for repair"] { tab.click(target) }
  expect tab.texts(css(".copies .place")) == ["Missing: Guard · in repair since today"]
}

test "inch marks don't pair up, whether they're pasted or typed" {
  tab = open_tab("/tools")
  tab.click("Add a tool")
  tab.paste("Loose pieces", `1/2" socket, 3/8" socket, 6" extension, Ratchet, Case,`)
  expect chips(tab) == [`1/2" socket`, `3/8" socket`, `6" extension`, "Ratchet", "Case"]
  tab.type("Loose pieces", `6" bit, 6" bit,`)
  expect chips(tab)[5..] == [`6" bit`, `6" bit 2`]
}

test "in any form, each separator ends a piece at once, whatever marks the names have" {
  set_time_limit(180s)
  (address, clicks, count_before) = piece_forms[each(0..piece_forms.size)]
  var rng = random.new(each(0..3)), entered = List<Text>()
  tab = open_tab(address)
  for target in clicks { tab.click(target) }
  marks: List<Text> = ["", `"`, `"`, `""`, "'", "”", `\`, "(", ")", "<"]
  for _ in 0..5 {
    is_typed = rng.below(2) == 0
    separators: List<Text> = if is_typed {
      [",", ", ", ";"]
    } else {
      [",", ";", "\t", "\n", "\r\n"]
    }

    var text = ""
    for _ in 0..2 + rng.below(3) {
      name = "{marks[rng.below(marks.size)]}{entered.size}{marks[rng.below(marks.size)]} bit"
      if not text.is_empty() { text.add(separators[rng.below(separators.size)]) }
      text.add(name)
      entered.push(name)
    }

    if is_typed { tab.type("Loose pieces", "{text},") } else { tab.paste("Loose pieces", text) }
    expect chips(tab)[count_before..] == entered
    expect tab.value("Loose pieces") == ""
  }
}
