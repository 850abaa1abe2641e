import test_tabs { css, open_tab }
import ./helpers { hal_page, pick, priya_page, rows }

with test_tabs

test "a member's page explains each of their positions" {
  tab = open_tab(priya_page)
  expect tab.texts(css(".wait .badge")) == ["Next up", "2nd up"]
  expect tab.texts(css(".reasons")) == [
    "You're 3rd in line. Marcus Webb (paused) and Hal Lindqvist (has a tool overdue) are ahead, "
      + "but not in your way for now. If everyone is on time, your turn comes today.",
    "You're 3rd in line. Amira Haddad is served before you. Rosa Delgado has one set aside. "
      + "If everyone is on time, your turn comes on Fri, Mar 5.",
  ]
  expect tab.texts(css(".queue small"))
    == ["paused", "overdue", "next", "2nd up", "3rd up", "ready", "next", "2nd up"]
  expect tab.texts(css(".mine small")) == ["next", "2nd up"]
  expect rows(tab, ".belongings") == ["Wheelbarrow #1: With Priya Nair · due Sun, Mar 7"]
}

test "returning an overdue tool puts its borrower back in the running" {
  tab = open_tab(hal_page)
  expect tab.texts(css(".reasons")) == [
    "Copies pass over you while your Circular saw is overdue. You keep your place, 2nd in line.",
  ]
  for target in ["Check in Circular saw #1", "Rip fence", "Blade key", "Set it aside"] {
    tab.click(target)
  }

  expect tab.texts(css(".wait .badge")) == ["Next up"]
}

test "pausing and resuming leaves a member just where they were" {
  tab = open_tab(priya_page)
  before = tab.texts(css(".reasons"))
  tab.click("Pause the wait for Cordless drill")
  tab.click("Pause the wait")
  expect tab.texts(css(".wait .badge")) == ["Paused", "2nd up"]
  tab.click("Resume the wait for Cordless drill")
  expect tab.texts(css(".reasons")) == before
}

test "a member borrows a tool that's free, and waits for one that isn't" {
  tab = open_tab(priya_page)
  for tool in ["mower", "tent"] {
    tab.click("Borrow or wait")
    pick(tab, "Tool", tool)
  }

  expect tab.texts(css(".belongings .title-link")) == ["Lawn mower #1", "Wheelbarrow #1"]
  expect tab.texts(css(".wait .title-link")) == ["Cordless drill", "Family tent", "Pressure washer"]
}

test "the picker says what each choice would do, and the page says when each wait began" {
  tab = open_tab(priya_page)
  expect tab.texts(css(".wait > small"))
    == ["In line since Thu, Feb 25", "In line since Sat, Feb 27"]
  tab.click("Borrow or wait")
  expect tab.texts(css("[role=option] small"))[..6] == [
    "Waits, 2nd in line",
    "They're already in this line.",
    "Waits, 2nd in line",
    "Borrows #1 until Mon, Mar 15",
    "Borrows #1 until Thu, Mar 4",
    "Borrows #2 until Mon, Mar 8",
  ]
}
