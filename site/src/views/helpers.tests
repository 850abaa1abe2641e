// Page tests begin on Monday, March 1, 2027, with the library that rules/sample.stet describes.
import test_tabs { BrowserTab, css, wait }

pub const drill_page = "/tools/13"
pub const washer_page = "/tools/14"
pub const ladder_page = "/tools/15"
pub const mower_page = "/tools/17"
pub const sander_page = "/tools/18"
pub const hal_page = "/members/4"
pub const priya_page = "/members/8"
pub const rosa_page = "/members/9"
pub const sam_page = "/members/10"

pub const sander = "Orbital sander #1"
pub const changed_elsewhere = "This was changed in another tab. Cancel, and open it again."

// Each row under a selector, as "title: where it is".
pub fn rows(tab: BrowserTab, within: Str) -> List<Text> {
  titles = tab.texts(css("{within} .title-link"))
  places = tab.texts(css("{within} .place"))
  List.filled_by(titles.size, i => "{titles[i]}: {places[i]}")
}

// What Today says of a copy that's lent.
pub fn loan_of(tab: BrowserTab, tag: Str) -> Text? {
  tab.click("Today")
  rows(tab, ".at-lent").filter_map(row => row.strip_prefix("{tag}: ").map(rest => "{rest}")).first()
}

pub fn verdict(tab: BrowserTab) -> List<Text> { tab.texts(css(".verdict > *")) }

pub fn pick(tab: BrowserTab, field: Str, typed: Str) {
  tab.type(field, typed)
  tab.press("enter")
}

pub fn hold_key(tab: BrowserTab, key: Str) {
  tab.key_down(key)
  for _ in 0..2 { tab.key_repeat(key) }
  tab.key_up(key)
}

// Suspends a member, or lifts their suspension, and goes back to Today.
pub fn toggle_suspension(tab: BrowserTab, member_page: Str) {
  tab.visit(member_page)
  for target in ["Edit", "Membership is suspended", "Save", "Today"] { tab.click(target) }
}

// Edits the practice library's saved text, to make records such as an older page wrote.
pub fn edit_saved(tab: BrowserTab, from: Str, to: Str) {
  text = tab.stored(:local, "practice") else panic("nothing was saved")
  expect text.contains(from)
  tab.store(:local, "practice", text.replace(from, to))
}

// Makes these clicks on Monday, and waits until ten seconds past midnight, which the page has yet
// to notice. `day_left` is how much of Monday is left as a test begins, in the tab's time zone.
pub fn wait_past_midnight(tab: BrowserTab, clicks: [Str] = [], day_left: Duration = 15h) {
  wait(30s)
  tab.reload()  // The page now looks at the calendar on each half minute.
  for target in clicks { tab.click(target) }
  wait(day_left - 20s)
}

pub fn choose_backup(tab: BrowserTab, contents: [u8]) {
  tab.add_file("backup.json", "application/json", contents)
  tab.type(css("input[type=file]"), "backup.json")
}

// Opens the form, and leaves just these weekdays ticked.
pub fn tick_only(tab: BrowserTab, open: [Str]) {
  for target in ["Settings", "Change the weekdays"] { tab.click(target) }
  for day in ["Monday", "Tuesday", "Wednesday", "Thursday", "Friday", "Saturday", "Sunday"] {
    if tab.is_checked(day) != open.has(day) { tab.click(day) }
  }
}

pub fn open_only(tab: BrowserTab, open: [Str]) {
  tick_only(tab, open)
  for target in ["Save the opening days", "Today"] { tab.click(target) }
}

pub fn enter_closure(tab: BrowserTab, first: Str, last: Str, reason: Str = "") {
  for target in ["Settings", "Add a closure"] { tab.click(target) }
  tab.type("First day", first)
  tab.type("Last day", last)
  tab.type("Reason (optional)", reason)
}

pub fn close_days(tab: BrowserTab, first: Str, last: Str, reason: Str = "") {
  enter_closure(tab, first, last, reason: reason)
  for target in ["Save the opening days", "Today"] { tab.click(target) }
}

pub fn enter_due(tab: BrowserTab, tag: Str, day: Str) {
  tab.click("Change the due date of {tag}")
  tab.type("New due date", day)
}

pub fn change_due(tab: BrowserTab, tag: Str, day: Str) {
  enter_due(tab, tag, day)
  tab.click("Change the date")
}

pub fn lend_sander_again(tab: BrowserTab, member: Str) {
  tab.visit(sander_page)
  for target in ["Check in {sander}", "Dust bag"] { tab.click(target) }
  tab.click(css("dialog .primary"))
  tab.click("Lend {sander}")
  pick(tab, "Member", member)
}

pub fn pause_until(tab: BrowserTab, member: Str, day: Str) {
  tab.click("Pause {member}")
  tab.type("Back on", day)
  tab.click("Pause the wait")
}

// The open form has to say why it can't be saved, and to stay open however that's tried. It says so
// on its tag with its button disabled, unless it only finds out `on_saving`.
pub fn expect_refusal(tab: BrowserTab, why: Str, on_saving: Bool = false) {
  (button, date_field) = (css("dialog .primary"), css("dialog input[type=date]"))
  before = tab.stored(:local, "practice")
  if on_saving {
    tab.click(button)
  } else {
    expect verdict(tab)[1] == why and tab.is_disabled(button)
  }

  if tab.is_enabled(button) { tab.click(button) }
  if tab.count(date_field) == 1 { tab.press_in(date_field, "enter") }
  expect tab.stored(:local, "practice") == before and tab.has_text(css("dialog"), why)
}

// Gives a tab the practice library that one in another browser has saved, as if they shared it. A
// tab that's frozen doesn't hear of that.
pub fn take_work(tab: BrowserTab, other: BrowserTab, is_heard: Bool) {
  tab.store(:local, "practice", other.stored(:local, "practice"), is_heard: is_heard)
}

pub fn add_member(tab: BrowserTab, name: Str) {
  tab.visit("/members")
  tab.click("Add a member")
  pick(tab, "Full name", name)
}

pub fn add_tool(tab: BrowserTab, name: Str) {
  tab.visit("/tools")
  tab.click("Add a tool")
  pick(tab, "Name", name)
}
