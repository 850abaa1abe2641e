import test_tabs { BrowserTab, css, open_tab }
import ./helpers {
  change_due, changed_elsewhere, close_days, drill_page, enter_due, expect_refusal,
  lend_sander_again, loan_of, mower_page, pause_until, pick, priya_page, sander, sander_page,
  take_work,
}

with test_tabs

fn expect_saved(tab: BrowserTab) {
  before = tab.stored(:local, "practice")
  tab.click(css("dialog .primary"))
  expect tab.stored(:local, "practice") != before and tab.count(css("dialog")) == 0
}

// Each form that's filled from a record: its page, the clicks that open it and change it, and
// whether it's held back as soon as its tab hears of a change.
const edits: List<(Text, List<Text>, Bool)> = [
  (priya_page, ["Edit", "Membership is suspended"], false),
  (drill_page, ["Edit", "saw"], false),
  (drill_page, ["More for Cordless drill #1", "Change its pieces", "Remove: Case"], false),
  (drill_page, ["Check over Cordless drill #3", "Something is wrong with it"], true),
]

fn begin_edit(which: Int, browser: Str) -> BrowserTab {
  (address, clicks, _) = edits[which]
  tab = open_tab(address, browser: browser)
  for target in clicks { tab.click(target) }
  tab
}

test "a form is saved unless another tab has changed the same record since it was opened" {
  set_time_limit(180s)
  (mine, theirs) = (each(0..edits.size), each(0..edits.size))
  (tab, other) = (begin_edit(mine, "mine"), begin_edit(theirs, "theirs"))
  other.click(css("dialog .primary"))
  is_heard = each(true, false)
  take_work(tab, other, is_heard)
  if mine != theirs { return expect_saved(tab) }
  (_, _, is_watching) = edits[mine]
  expect_refusal(tab, changed_elsewhere, on_saving: not (is_heard and is_watching))
}

// The forms for Rosa's loan of the sander, and what another tab can do to that loan meanwhile.
type LoanForm = check_in | renewal | due_date
type Deed = earlier_date | later_date | renewal | closure | new_loan | retirement

fn begin(tab: BrowserTab, form: LoanForm) {
  match form {
    :check_in => for target in ["Check in {sander}", "Dust bag"] { tab.click(target) }
    :renewal => tab.click("Renew {sander}")
    :due_date => enter_due(tab, sander, "2027-03-20")
  }
}

fn carry_out(tab: BrowserTab, deed: Deed) {
  match deed {
    :earlier_date => change_due(tab, sander, "2027-03-02")
    :later_date => change_due(tab, sander, "2027-03-10")
    :renewal => for target in ["Renew {sander}", "Renew the loan"] { tab.click(target) }
    :closure => close_days(tab, "2027-03-04", "2027-03-04")
    :new_loan => lend_sander_again(tab, "rosa")
    :retirement => {
      begin(tab, :check_in)
      for target in ["Put it on the shelf", "More for {sander}", "Retire this copy"] {
        tab.click(target)
      }
    }
  }
}

test "a loan's forms are held back by any change to that loan, heard of or not" {
  set_time_limit(180s)
  (tab, other) = (open_tab("/", browser: "mine"), open_tab(sander_page, browser: "theirs"))
  begin(tab, LoanForm.all[each(0..LoanForm.all.size)])
  carry_out(other, Deed.all[each(0..Deed.all.size)])
  is_heard = each(true, false)
  take_work(tab, other, is_heard)
  expect_refusal(tab, changed_elsewhere, on_saving: not is_heard)
}

test "a loan's forms are saved beside another tab's changes to other loans, heard of or not" {
  set_time_limit(180s)
  (tab, other) = (open_tab("/", browser: "mine"), open_tab("/", browser: "theirs"))
  (form, saved_loan) = each<(LoanForm, Text?)>(
    (:check_in, none),
    (:renewal, "With Rosa Delgado · due Mon, Mar 8"),
    (:due_date, "With Rosa Delgado · due Sat, Mar 20"),
  )
  begin(tab, form)
  change_due(other, "Wheelbarrow #1", "2027-03-10")
  other.visit(sander_page)
  other.click("Lend Orbital sander #2")
  pick(other, "Member", "rosa")
  take_work(tab, other, each(true, false))
  expect_saved(tab)
  expect loan_of(tab, sander) == saved_loan
  expect loan_of(tab, "Wheelbarrow #1") == "With Priya Nair · due Wed, Mar 10"
}

test "Pause is held back by any change to that wait, heard of or not, and no other's" {
  set_time_limit(180s)
  (tab, other) = (open_tab(drill_page, browser: "mine"), open_tab(drill_page, browser: "theirs"))
  tab.click("Pause June Okafor")
  their_deed = each("paused", "left", "joined again", "other wait")
  match their_deed {
    "paused" => pause_until(other, "June Okafor", "2027-03-10")
    "left" => other.click("Remove June Okafor")
    "joined again" => {
      for target in ["Remove June Okafor", "Join the line"] { other.click(target) }
      pick(other, "Member", "june")
    }
    else => for target in ["Remove Priya Nair", "Resume Marcus Webb"] { other.click(target) }
  }

  is_heard = each(true, false)
  take_work(tab, other, is_heard)
  if their_deed == "other wait" { return expect_saved(tab) }
  expect_refusal(tab, changed_elsewhere, on_saving: not is_heard)
}

// Ends the sander's loan, and makes one that has the same member and dates each time.
fn lend_to_noor(tab: BrowserTab) {
  lend_sander_again(tab, "noor")
  change_due(tab, sander, "2027-03-02")
}

test "a hidden or frozen tab holds a form back, though its record has come to look as it did" {
  set_time_limit(180s)
  is_frozen = each(false, true)
  tab = open_tab(drill_page, browser: "mine")
  other = open_tab(drill_page, browser: if is_frozen { "theirs" } else { "mine" })
  if each("a wait", "a loan") == "a wait" {
    tab.click("Pause June Okafor")
    tab.hide()
    pause_until(other, "June Okafor", "2027-03-10")
    other.click("Resume June Okafor")
  } else {
    lend_to_noor(other)
    if is_frozen { take_work(tab, other, true) }
    tab.click("Today")
    begin(tab, LoanForm.all[each(0..LoanForm.all.size)])
    tab.hide()
    lend_to_noor(other)
  }

  tab.show()
  if is_frozen { take_work(tab, other, false) }
  expect_refusal(tab, changed_elsewhere, on_saving: is_frozen)
}

test "reporting a problem doesn't take a copy from a member that another tab set it aside for" {
  (tab, other) = (open_tab(mower_page, browser: "mine"), open_tab(mower_page, browser: "theirs"))
  for target in ["More for Lawn mower #1", "Report a problem", "Safety key"] { tab.click(target) }
  other.click("Join the line")
  pick(other, "Member", "noor")
  is_heard = each(true, false)
  take_work(tab, other, is_heard)
  expect_refusal(tab, changed_elsewhere, on_saving: not is_heard)
}

test "the days to collect aren't saved over a number that this tab hasn't heard of" {
  (tab, other) = (open_tab("/settings", browser: "mine"), open_tab("/settings", browser: "theirs"))
  pick(other, "Days to collect", "5")
  take_work(tab, other, false)
  pick(tab, "Days to collect", "2")
  expect tab.stored(:local, "practice") == other.stored(:local, "practice")
  expect tab.has_text(css(".toast"), "changed in another tab")
  expect tab.value("Days to collect") == "5"
}
