import test_tabs { BrowserTab, css, open_tab }
import ./helpers {
  change_due, close_days, drill_page, enter_due, expect_held_back, lend_sander_again, mower_page,
  pause_until, pick, priya_page, sander, sander_page,
}

with test_tabs

// Each form that's filled from a record: its page, and the clicks that open it and change it.
const edits: List<(Text, List<Text>)> = [
  (priya_page, ["Edit", "Membership is suspended"]),
  (drill_page, ["Edit", "saw"]),
  (drill_page, ["More for Cordless drill #1", "Change its pieces", "Remove: Case"]),
  (drill_page, ["Check over Cordless drill #3", "Something is wrong with it"]),
]

fn begin_edit(which: Int, browser: Str) -> BrowserTab {
  (address, clicks) = edits[which]
  tab = open_tab(address, browser: browser)
  for target in clicks { tab.click(target) }
  tab
}

// Saves the open form after the other tab's work, and returns whether that was held back.
fn is_held_back(tab: BrowserTab, other: BrowserTab, is_heard: Bool) -> Bool {
  their_work = other.stored(:local, "practice")
  tab.store(:local, "practice", their_work, is_heard: is_heard)
  if tab.is_enabled(css("dialog .primary")) { tab.click(css("dialog .primary")) }
  if tab.stored(:local, "practice") != their_work { return false }
  expect_held_back(tab)
  true
}

test "a form is saved unless another tab has changed the same record since it was opened" {
  set_time_limit(180s)
  (mine, theirs) = (each(0..edits.size), each(0..edits.size))
  (tab, other) = (begin_edit(mine, "mine"), begin_edit(theirs, "theirs"))
  other.click(css("dialog .primary"))
  expect is_held_back(tab, other, each(true, false)) == (mine == theirs)
}

fn begin_loan_form(tab: BrowserTab, form: Str) {
  match form {
    "check in" => for target in ["Check in {sander}", "Dust bag"] { tab.click(target) }
    "renew" => tab.click("Renew {sander}")
    else => enter_due(tab, sander, "2027-03-20")
  }
}

test "a loan's forms are held back by any change to that loan, heard of or not, and no other's" {
  set_time_limit(180s)
  (tab, other) = (open_tab("/", browser: "mine"), open_tab(sander_page, browser: "theirs"))
  begin_loan_form(tab, each("check in", "renew"))
  their_deed = each("new date", "closure", "new loan", "retired", "other loan")
  match their_deed {
    "new date" => change_due(other, sander, "2027-03-02")
    "closure" => close_days(other, "2027-03-04", "2027-03-04")
    "new loan" => lend_sander_again(other, "rosa")
    "retired" => {
      begin_loan_form(other, "check in")
      for target in ["Put it on the shelf", "More for {sander}", "Retire this copy"] {
        other.click(target)
      }
    }
    else => {
      other.click("Lend Orbital sander #2")
      pick(other, "Member", "rosa")
    }
  }

  expect is_held_back(tab, other, each(true, false)) == (their_deed != "other loan")
}

test "Pause is held back by any change to that wait, heard of or not, and no other's" {
  set_time_limit(180s)
  (tab, other) = (open_tab(drill_page, browser: "mine"), open_tab(drill_page, browser: "theirs"))
  tab.click("Pause June Okafor")
  their_deed = each("paused", "left", "joined again", "other wait")
  match their_deed {
    "paused" => pause_until(other, "June Okafor", "2027-03-10")
    "left" => other.click("Remove June Okafor")
    "joined again" => {
      for target in ["Remove June Okafor", "Join the line"] { other.click(target) }
      pick(other, "Member", "june")
    }
    else => for target in ["Remove Priya Nair", "Resume Marcus Webb"] { other.click(target) }
  }

  expect is_held_back(tab, other, each(true, false)) == (their_deed != "other wait")
}

test "a tab in the background holds a form back, though its record has come to look as it did" {
  set_time_limit(180s)
  (tab, other) = (open_tab("/"), open_tab(drill_page))
  form = each("check in", "renew", "due date", "pause")
  if form == "pause" {
    tab.visit(drill_page)
    tab.click("Pause June Okafor")
    tab.hide()
    pause_until(other, "June Okafor", "2027-03-10")
    other.click("Resume June Okafor")
  } else {
    lend_sander_again(other, "noor")
    change_due(other, sander, "2027-03-02")
    begin_loan_form(tab, form)
    tab.hide()
    lend_sander_again(other, "noor")
    change_due(other, sander, "2027-03-02")
  }

  tab.show()
  expect_held_back(tab)
}

test "so does a tab that was frozen meanwhile, and heard nothing" {
  set_time_limit(180s)
  (tab, other) = (open_tab(drill_page, browser: "mine"), open_tab(drill_page, browser: "theirs"))
  form = each("check in", "renew", "due date", "pause")
  if form == "pause" {
    tab.click("Pause June Okafor")
    pause_until(other, "June Okafor", "2027-03-10")
    other.click("Resume June Okafor")
  } else {
    for each_tab in [tab, other] {
      lend_sander_again(each_tab, "noor")
      change_due(each_tab, sander, "2027-03-02")
    }

    begin_loan_form(tab, form)
    lend_sander_again(other, "noor")
    change_due(other, sander, "2027-03-02")
  }

  expect is_held_back(tab, other, false)
}

test "reporting a problem doesn't take a copy from a member that another tab set it aside for" {
  (tab, other) = (open_tab(mower_page, browser: "mine"), open_tab(mower_page, browser: "theirs"))
  for target in ["More for Lawn mower #1", "Report a problem", "Safety key"] { tab.click(target) }
  other.click("Join the line")
  pick(other, "Member", "noor")
  expect is_held_back(tab, other, each(true, false))
}

test "the days to collect aren't saved over a number that this tab hasn't heard of" {
  (tab, other) = (open_tab("/settings", browser: "mine"), open_tab("/settings", browser: "theirs"))
  pick(other, "Days to collect", "5")
  their_work = other.stored(:local, "practice")
  tab.store(:local, "practice", their_work, is_heard: false)
  pick(tab, "Days to collect", "2")
  expect tab.stored(:local, "practice") == their_work
  expect tab.has_text(css(".toast"), "changed in another tab")
  expect tab.value("Days to collect") == "5"
}
