// What the page does when the device's date is far from the library's.
import test_tabs { open_tab, wait }

with test_tabs

test "opening the page with the device a year ahead changes nothing" {
  tab = open_tab("/")
  tab.click("Told about Step ladder #1")
  before = tab.stored(:local, "practice")
  tab.close()
  wait(24h * 365)
  later = open_tab("/")
  expect later.stored(:local, "practice") == before
}
