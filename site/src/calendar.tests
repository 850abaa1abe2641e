// What the page does when the device's date is far from the library's.
import json
import test_tabs { BrowserTab, css, open_blank_tab, open_tab, wait }
import ./rules/basics { Day }
import ./rules/sample
import ./views/helpers { choose_backup, pick }

with test_tabs

const march_1: Day = 20_878

// A test's clock can't be set back, so most of these move the library's date instead.
fn saved_on(day: Day) -> Text {
  `{"library":` + json.encode(sample.practice_library(day)) + "}"
}

fn both_libraries(tab: BrowserTab) -> List<Text?> {
  [tab.stored(:unsent, "library"), tab.stored(:local, "practice")]
}

fn store_both(tab: BrowserTab, text: Str, is_heard: Bool = true) {
  tab.store(:unsent, "library", text, is_heard: is_heard)
  tab.store(:local, "practice", text, is_heard: is_heard)
}

fn open_saved(text: Str) -> BrowserTab {
  tab = open_tab("/")
  store_both(tab, text)
  tab.reload()
  tab
}

test "opening the page with the device a year ahead changes nothing" {
  tab = open_tab("/")
  tab.click("Told about Step ladder #1")
  before = tab.stored(:local, "practice")
  tab.close()
  wait(24h * 365)
  later = open_tab("/")
  expect later.stored(:local, "practice") == before
}

test "after a long jump either way, neither time nor any press changes either library" {
  set_time_limit(120s)
  text = saved_on(march_1 + each(-365, -22, 22))
  tab = open_saved(text)
  for target in ["Skip a day", "Settings", "Start practice over"] { tab.click(target) }
  for way_in in ["Today", "Open my own library"] {
    tab.click(way_in)
    wait(2m)
    for target in [
      "Told about Step ladder #1",
      "Hand over Pressure washer #1",
      "Check in Wheelbarrow #1",
      "Put it on the shelf",
    ] {
      tab.click(target)
      expect both_libraries(tab) == [text, text]
    }

    for target in ["Cancel", "Settings"] { tab.click(target) }
    pick(tab, "Days to collect", "5")
    choose_backup(tab, saved_on(march_1))
    tab.click("Replace it")
    expect both_libraries(tab) == [text, text]
  }
}

test "nor does a tab that was left open, even before it has noticed the jump" {
  set_time_limit(120s)
  tab = open_tab("/")
  tab.click("Told about Step ladder #1")
  text = saved_on(march_1 - 22)
  store_both(tab, text, is_heard: false)
  tab.click(each("Hand over Step ladder #1", "Undo", "Skip a day"))
  wait(2m)
  expect both_libraries(tab) == [text, text]
}
