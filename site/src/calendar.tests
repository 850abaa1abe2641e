// What the page does when the device's date is far from the library's.
import json
import test_tabs { BrowserTab, css, open_blank_tab, open_tab, wait }
import ./rules/basics { Day }
import ./rules/sample
import ./views/helpers {
  choose_backup, drill_page, loan_of, pick, rows, sander, verdict, wait_past_midnight,
}

with test_tabs

const march_1: Day = 20_878

// A test's clock can't be set back, so most of these move the library's date instead.
fn saved_on(day: Day) -> Text {
  `{"library":` + json.encode(sample.practice_library(day)) + "}"
}

fn both_libraries(tab: BrowserTab) -> List<Text?> {
  [tab.stored(:unsent, "library"), tab.stored(:local, "practice")]
}

fn store_both(tab: BrowserTab, text: Str, is_heard: Bool = true) {
  tab.store(:unsent, "library", text, is_heard: is_heard)
  tab.store(:local, "practice", text, is_heard: is_heard)
}

fn open_saved(text: Str) -> BrowserTab {
  tab = open_tab("/")
  store_both(tab, text)
  tab.reload()
  tab
}

test "opening the page with the device a year ahead changes nothing" {
  tab = open_tab("/")
  tab.click("Told about Step ladder #1")
  before = tab.stored(:local, "practice")
  tab.close()
  wait(24h * 365)
  later = open_tab("/")
  expect later.stored(:local, "practice") == before
  expect dates_asked(later) == dates("February 29, 2028", "March 1, 2027")
  expect rows(later, ".at-aside") == [
    "Pressure washer #1: For Rosa Delgado · last day today",
    "Step ladder #1: For Sam Rivers · until Thu, Mar 4",
  ]
  later.visit(drill_page)
  expect rows(later, ".line")[0] == "Marcus Webb: Paused until Sun, Mar 7"
}

test "after a long jump either way, neither time nor any press changes either library" {
  set_time_limit(120s)
  text = saved_on(march_1 + each(-365, -22, 22))
  tab = open_saved(text)
  for target in ["Skip a day", "Settings", "Start practice over"] { tab.click(target) }
  for way_in in ["Today", "Open my own library"] {
    tab.click(way_in)
    wait(2m)
    for target in [
      "Told about Step ladder #1",
      "Hand over Pressure washer #1",
      "Check in Wheelbarrow #1",
      "Put it on the shelf",
    ] {
      tab.click(target)
      expect both_libraries(tab) == [text, text]
    }

    for target in ["Cancel", "Settings"] { tab.click(target) }
    pick(tab, "Days to collect", "5")
    choose_backup(tab, saved_on(march_1))
    tab.click("Replace it")
    expect both_libraries(tab) == [text, text]
    expect tab.has_text(css("dialog .alert"), "First answer the question about the date")
    tab.click("Cancel")
  }
}

test "a tab that was left open changes nothing after a long jump, even before it has noticed it" {
  set_time_limit(120s)
  tab = open_tab("/")
  tab.click("Told about Step ladder #1")
  text = saved_on(march_1 - 22)
  store_both(tab, text, is_heard: false)
  tab.click(each("Hand over Step ladder #1", "Undo", "Skip a day"))
  wait(2m)
  expect both_libraries(tab) == [text, text]
}

const confirm = "Yes, the date is right"

fn dates_asked(tab: BrowserTab) -> Text? { tab.texts(css(".date-question p")).first() }

fn dates(device: Str, library: Str) -> Text {
  "It says {device}, but the last date that this library followed was {library}."
}

test "the page asks just when the dates are more than 21 days apart, and shows both" {
  (days, followed) =
    each((-22, some("February 7, 2027")), (-21, none), (21, none), (22, some("March 23, 2027")))
  tab = open_saved(saved_on(march_1 + days))
  if each(false, true) { tab.click("Open my own library") }
  expect dates_asked(tab) == followed.map(day => dates("March 1, 2027", day))
  if followed is not none { tab.click(confirm) }
  tab.reload()
  expect tab.texts(css("h1")) == ["Monday, March 1"] and dates_asked(tab) is none
}

// Marks Sam as told on March 1, and opens the page again some days later.
fn reopened_after(days: Int, skips: Int = 0) -> BrowserTab {
  tab = open_tab("/")
  tab.click("Told about Step ladder #1")
  for _ in 0..skips { tab.click("Skip a day") }
  tab.close()
  wait(24h * days)
  open_tab("/")
}

test "confirming the date catches up, and only in the library that's open" {
  tab = reopened_after(22)
  tab.store(:unsent, "library", saved_on(march_1))
  tab.click(confirm)
  expect tab.has_text(css(".toast"), "Rosa Delgado didn't collect Pressure washer")
  expect rows(tab, ".at-aside")
    .has("Pressure washer #1: For Amira Haddad · until Fri, Mar 26 · tell them at 555-0142")
  tab.click("Open my own library")
  expect dates_asked(tab) == dates("March 23, 2027", "March 1, 2027")
}

test "a refused press says why, and the question goes by itself once the dates are near enough" {
  tab = open_saved(saved_on(march_1 + 22))
  tab.click("Told about Step ladder #1")
  expect tab.has_text(css(".toast"), "until the device's date is confirmed or corrected")
  expect not tab.is_checked("Told about Step ladder #1")
  wait(15h + 2m)
  expect tab.texts(css("h1")) == ["Tuesday, March 2"] and dates_asked(tab) is none
}

test "a yes only counts for the date that was shown" {
  text = saved_on(march_1 - 22)
  tab = open_saved(text)
  wait_past_midnight(tab)
  tab.click(confirm)
  expect dates_asked(tab) == dates("March 2, 2027", "February 7, 2027")
  expect both_libraries(tab) == [text, text]
}

test "days skipped in practice count neither toward a jump nor against one" {
  set_time_limit(120s)
  days = each(0, 22)
  tab = reopened_after(days, skips: 22)
  expect dates_asked(tab)
    == if days == 0 { none } else { some(dates("March 23, 2027", "March 1, 2027")) }
}

test "an old backup is restored as it is, and can be downloaded again before the date is confirmed" {
  tab = open_tab("/settings")
  choose_backup(tab, saved_on(march_1 - 22))
  tab.click("Replace it")
  expect dates_asked(tab) == dates("March 1, 2027", "February 7, 2027")
  for target in ["Settings", "Download a backup"] { tab.click(target) }
  expect tab.downloads()[0].text().contains(json.encode(sample.practice_library(march_1 - 22)))
}

test "Renew gives its answer while the date is in doubt, but isn't saved" {
  tab = reopened_after(22)
  tab.click("Renew {sander}")
  expect verdict(tab)[0] == "Yes, until Mon, Mar 8"
  tab.click("Renew the loan")
  expect tab.texts(css("dialog .alert"))
    == ["Nothing can be changed until the device's date is confirmed or corrected."]
  tab.click("Cancel")
  expect loan_of(tab, sander) == "With Rosa Delgado · due Thu, Mar 4"
}
