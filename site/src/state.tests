import test_tabs { BrowserTab, css, open_blank_tab, open_tab, wait }
import ./views/helpers { edit_saved, pick, rows, take_work, wait_past_midnight }

with test_tabs

const for_rosa = "Pressure washer #1: For Rosa Delgado · last day today"
const for_amira = "Pressure washer #1: For Amira Haddad · until Fri, Mar 5 · tell them at 555-0142"

test "an uncollected tool passes down the line at the library's own midnight" {
  tab = open_blank_tab()
  tab.set_time_zone("Asia/Tokyo")  // It's six in the evening there.
  tab.visit("/")
  wait(5h + 58m)
  expect rows(tab, ".at-aside").has(for_rosa)
  wait(4m)
  expect rows(tab, ".at-aside").has(for_amira)
}

test "a press just after midnight is judged by the new day, before the screen has caught up" {
  tab = open_blank_tab()
  tab.set_time_zone("Asia/Tokyo")
  tab.visit("/")
  wait_past_midnight(tab, day_left: 6h)
  expect rows(tab, ".at-aside").has(for_rosa)
  tab.click("Hand over Pressure washer #1")
  expect rows(tab, ".at-aside").has(for_amira)
}

// A tab that took this step on Monday, and still shows Monday just after midnight.
fn after_midnight(step: Str) -> BrowserTab {
  tab = open_tab("/")
  wait_past_midnight(tab, clicks: [step])
  expect tab.texts(css("h1")) == ["Monday, March 1"]
  tab
}

test "Undo just after midnight doesn't turn yesterday's loan into a missed pickup" {
  tab = after_midnight("Hand over Pressure washer #1")
  tab.click("Undo")
  expect rows(tab, ".at-lent").has("Pressure washer #1: With Rosa Delgado · due Fri, Mar 5")
}

test "whatever is pressed first after midnight, the volunteer hears what passed on overnight" {
  tab = after_midnight("Told about Step ladder #1")

  // The first of these is accepted, and the second refused.
  tab.click(each("Hand over Step ladder #1", "Hand over Pressure washer #1", "Undo", "Skip a day"))
  expect tab.has_text(css(".toast"), "Pressure washer #1 is set aside for Amira Haddad until Fri")
}

test "an uncollected tool passes on while the page is closed" {
  tab = open_tab("/")
  tab.click("Told about Step ladder #1")
  tab.close()
  wait(24h)
  expect rows(open_tab("/"), ".at-aside").has(for_amira)
}

test "a suspended member's pickup in older records passes on as they're opened, on the same day" {
  tab = open_tab("/")
  tab.click("Hand over Pressure washer #1")
  of_sam = `"555-0176","is_suspended":`
  edit_saved(tab, of_sam + "false", of_sam + "true")
  tab.reload()
  expect rows(tab, ".at-aside")
    == ["Step ladder #1: For June Okafor · until Thu, Mar 4 · tell them at june@example.org"]
}

test "Undo takes back one step at a time, along with what the desk decided" {
  tab = open_tab("/")
  tab.click("Hand over Step ladder #1")
  tab.click("Skip a day")
  expect rows(tab, ".at-aside") == [for_amira]
  tab.click("Undo")
  expect rows(tab, ".at-aside") == [for_rosa]
  tab.click("Undo")
  expect tab.is_visible("Undone: Sam Rivers borrowed Step ladder #1, due Sat, Mar 6.")
  expect rows(tab, ".at-aside").size == 2 and tab.is_disabled("Undo")
}

test "two tabs keep each other's work, which neither can undo" {
  (first, second) = (open_tab("/"), open_tab("/"))
  first.click("Hand over Step ladder #1")
  second.click("Hand over Pressure washer #1")
  expect rows(first, ".at-lent").size == 10 and first.is_disabled("Undo")
}

test "neither Undo nor a stale button overwrites a change that this tab hasn't heard of yet" {
  (tab, other) = (open_tab("/"), open_tab("/", browser: "other"))
  other.click("Pass on Pressure washer #1")
  tab.click("Told about Step ladder #1")
  take_work(tab, other, false)
  tab.click(each("Undo", "Hand over Pressure washer #1"))
  expect tab.stored(:local, "practice") == other.stored(:local, "practice")
}

test "days skipped in practice don't reach the real library" {
  tab = open_tab("/")
  tab.click("Skip a day")
  tab.click("Open my own library")
  expect tab.texts(css("h1")) == ["Monday, March 1"]
  expect tab.is_disabled("Undo") and not tab.is_visible("Skip a day")
}

test "someone who's practicing isn't moved to the real library by another tab" {
  (trainee, desk) = (open_tab("/members"), open_tab("/"))
  desk.click("Open my own library")
  trainee.click("Add a member")
  pick(trainee, "Full name", "Mickey Mouse")
  expect trainee.is_visible("Mickey Mouse became a member.")
  expect desk.stored(:unsent, "library") is none
}

test "a tab keeps its library, its form and its Undo while another works in the other library" {
  tab = open_tab("/")
  is_own = each(false, true)
  if is_own { tab.click("Open my own library") }
  for target in ["Members", "Add a member"] { tab.click(target) }
  pick(tab, "Full name", "Abe")
  tab.click("Add a member")
  tab.type("Full name", "Ada")

  other = open_tab("/settings")
  other.click(if is_own { "Open the practice library" } else { "Open my own library" })
  for target in ["Members", "Add a member"] { other.click(target) }
  pick(other, "Full name", "Aaron")

  expect tab.count(css("dialog")) == 1 and tab.value("Full name") == "Ada"
  tab.click("Cancel")
  expect tab.is_enabled("Undo")
  tab.reload()
  expect tab.texts(css("tbody .name"))[0] == "Abe"

  // A new tab opens the library that was chosen last.
  expect open_tab("/members").texts(css("tbody .name"))[0] == "Aaron"
}
