import test_tabs { css, open_tab }
import ./helpers { priya_page, washer_page }

with test_tabs

test "the logbook shows what the desk decided overnight, newest first" {
  tab = open_tab("/logbook")
  tab.click("Skip a day")
  expect tab.texts(css("tbody td"))[..6] == [
    "Pressure washer #1 is set aside for Amira Haddad until Fri, Mar 5, passing over Rosa Delgado (missed a pickup).",
    "Pickups",
    "Mar 2, 2027",
    "Rosa Delgado didn't collect Pressure washer, so their wait is paused.",
    "Pickups",
    "Mar 2, 2027",
  ]
}

test "a member or a tool shows only its own latest entries" {
  tab = open_tab(priya_page)
  expect tab.texts(css(".lately .about")) == [
    "Priya Nair borrowed Wheelbarrow #1, due Sun, Mar 7.",
    "Priya Nair joined the line for Pressure washer.",
    "Priya Nair joined the line for Cordless drill.",
  ]
  tab.visit(washer_page)
  lately = tab.texts(css(".lately .about"))
  expect lately.size == 6 and lately[0] == "Priya Nair joined the line for Pressure washer."
}
