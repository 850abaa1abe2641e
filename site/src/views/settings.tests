import test_tabs { BrowserTab, css, open_tab, role, wait }
import ./helpers { choose_backup, pick, rows }

with test_tabs

// Sets up a real library, in which Ada has borrowed the only rake.
fn own_library() -> BrowserTab {
  tab = open_tab("/")
  for target in ["Open my own library", "Add a tool"] { tab.click(target) }
  pick(tab, "Name", "Rake")
  tab.click("Add a member")
  pick(tab, "Full name", "Ada")
  tab.visit("/tools/1")
  tab.click("Lend Rake #1")
  pick(tab, "Member", "ada")
  tab.click("Settings")
  tab
}

test "a backup moves a library to another browser, where it catches up with the calendar" {
  tab = own_library()
  tab.click("Download a backup")
  backup = copy tab.downloads()[0]
  tab.close()
  wait(24h * 9)
  other = open_tab("/settings", browser: "laptop")
  choose_backup(other, backup.body)
  expect other.is_visible("The backup has 1 member and 1 kind of tool. This can't be undone.")
  other.click("Replace it")
  expect rows(other, ".at-lent") == ["Rake #1: With Ada · 2 days overdue"]
}

test "neither a wrong file nor practice touches the real library" {
  tab = own_library()
  before = tab.stored(:unsent, "library")
  choose_backup(tab, `{"shopping": []}`)
  expect tab.has_text(css(".toast[data-kind=error]"), "Nothing was changed.")
  for target in [
    "Open the practice library",
    "Skip a day",
    "Settings",
    "Start practice over",
    "Today",
  ] {
    tab.click(target)
  }

  expect tab.texts(css("h1")) == ["Monday, March 1"]
  expect before is not none and tab.stored(:unsent, "library") == before
}

fn damaged_library() -> BrowserTab {
  tab = own_library()
  tab.store(:unsent, "library", "damaged")
  tab.reload()
  tab
}

test "a damaged library is reported, and can be downloaded as it is" {
  tab = damaged_library()
  tab.click("Download the damaged records")
  expect tab.downloads()[0].text() == "damaged"
}

test "a damaged library can still be downloaded after someone has begun to set up the empty one" {
  tab = damaged_library()
  for target in ["Today", "Add a member"] { tab.click(target) }
  pick(tab, "Full name", "Abe")
  for target in ["Settings", "Download the damaged records"] { tab.click(target) }
  expect tab.downloads()[0].text() == "damaged"
}

test "damaged records stay within reach, whatever is saved in their place" {
  set_time_limit(120s)
  sound = own_library()
  expect not sound.is_visible("Download the damaged records")
  backup = sound.stored(:unsent, "library") else panic("nothing was saved")
  sound.store(:unsent, "library", "damaged")
  tab = open_tab("/settings")
  match each("a command", "a backup", "a new day") {
    "a command" => pick(tab, "Days to collect", "5")
    "a backup" => {
      choose_backup(tab, backup)
      for target in ["Replace it", "Settings"] { tab.click(target) }
    }
    else => wait(24h)
  }

  if each(false, true) { tab.reload() }
  tab.click("Download the damaged records")
  expect tab.downloads()[0].text() == "damaged"
}

test "records with a loan to an unknown member are neither restored nor opened" {
  tab = own_library()
  sound = tab.stored(:unsent, "library") else panic("nothing was saved")
  orphaned = sound.replace(`"lent":{"member":2`, `"lent":{"member":3`)
  choose_backup(tab, orphaned)
  expect tab.has_text(css(".toast[data-kind=error]"), "Nothing was changed.")
  expect tab.stored(:unsent, "library") == sound
  tab.store(:unsent, "library", orphaned)
  tab.reload()
  tab.click("Download the damaged records")
  expect tab.downloads()[0].text() == orphaned
}

test "a new pickup period applies to the next copy, and not to those already set aside" {
  tab = open_tab("/settings")
  pick(tab, "Days to collect", "1")
  for target in ["Today", "Pass on Pressure washer #1"] { tab.click(target) }
  expect rows(tab, ".at-aside") == [
    "Pressure washer #1: For Amira Haddad · until tomorrow · tell them at 555-0142",
    "Step ladder #1: For Sam Rivers · until Thu, Mar 4 · tell them at 555-0176",
  ]
}

test "a volunteer is told when a change couldn't be saved" {
  tab = own_library()
  tab.set_storage_full(true)
  pick(tab, "Days to collect", "5")
  expect tab.has_text(role(:alert), "couldn't be saved")
}
