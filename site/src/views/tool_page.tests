import test_tabs { css, open_tab, role }
import ./helpers { drill_page, mower_page, pick, rows, verdict, washer_page }

with test_tabs

test "the line shows who's passed over, and when the others can expect a copy" {
  expect rows(open_tab(drill_page), ".line") == [
    "Marcus Webb: Paused until Sun, Mar 7",
    "Hal Lindqvist: Passed over while a tool is overdue",
    "Priya Nair: Next up · expected today",
    "June Okafor: 2nd up · expected Wed, Mar 3",
    // Marcus is back in time to take the one on the 8th.
    "Wen Zhao: 3rd up · expected Wed, Mar 10",
  ]
}

test "a pause gives up the copy but keeps the place, and ends on its date" {
  tab = open_tab(washer_page)
  tab.click("Pause Rosa Delgado")
  expect tab.is_visible("They'll give up the copy that's set aside for them.")
  tab.type("Back on", "2027-03-01")
  tab.click("Pause the wait")
  expect tab.is_visible("Choose a day after today.")
  tab.type("Back on", "2027-03-02")
  tab.click("Pause the wait")
  expect rows(tab, ".line")[..2]
    == ["Rosa Delgado: Paused until tomorrow", "Amira Haddad: #1 is set aside until Thu, Mar 4"]
  tab.click("Skip a day")
  expect rows(tab, ".line")[0] == "Rosa Delgado: Next up · expected today"
}

test "someone who leaves and joins again goes to the back" {
  tab = open_tab(washer_page)
  tab.click("Remove Amira Haddad")
  tab.click("Join the line")
  pick(tab, "Member", "amira")
  expect tab.texts(css(".line .title-link")) == ["Rosa Delgado", "Priya Nair", "Amira Haddad"]
}

test "a copy on the shelf is lent, but not to someone with a tool overdue" {
  tab = open_tab(mower_page)
  tab.click("Lend Lawn mower #1")
  pick(tab, "Member", "hal")
  expect tab.has_text(role(:option), "have something overdue")
  pick(tab, "Member", "tomas")
  expect tab.texts(css(".copies .place")) == ["With Tomás Silva · due Thu, Mar 4"]
}

test "an address with no tool says so" { expect open_tab("/tools/99").is_visible("See all tools") }

test "copies stay on the shelf if the only member in line isn't eligible" {
  tab = open_tab("/tools")
  for target in [css(".plate strong", text: "Garden spade"), "Join the line"] { tab.click(target) }
  pick(tab, "Member", "hal")
  expect tab.is_visible("3 free · 1 in line · lent for 14 days at a time")
}

test "a pause until the calendar's last day holds up neither the page nor the next check-in" {
  tab = open_tab(drill_page)
  tab.click("Pause Priya Nair")
  tab.type("Back on", "9999-12-31")
  tab.click("Pause the wait")
  expect rows(tab, ".line")[2..4]
    == ["Priya Nair: Paused until Dec 31, 9999", "June Okafor: Next up · expected today"]
  expect tab.texts(css(".bar"))
    == ["Tomás Silva", "June Okafor", "Marcus Webb", "Edith Moore", "Wen Zhao"]
  for target in ["Check in Cordless drill #1", "Battery", "Charger", "Bit set", "Case"] {
    tab.click(target)
  }

  expect verdict(tab)[0] == "For June Okafor"
  tab.click("Set it aside")
  expect rows(tab, ".line")[3] == "June Okafor: #1 is set aside until Thu, Mar 4"
}
