import test_tabs { css, open_tab }

with test_tabs

test "the pegboard counts every copy once, by where it is" {
  tab = open_tab("/tools")
  expect tab.texts(css(".legend li")) == ["11 on the shelf", "2 set aside", "8 lent", "2 in repair"]
  expect ["shelf", "aside", "lent", "repair"].map(it => tab.count(css(".tag.at-{it}")))
    == [11, 2, 8, 2]
}

test "the tools can be filtered by name" {
  tab = open_tab("/tools")
  tab.type("Filter tools", "SA")
  expect tab.texts(css(".plate strong")) == ["Circular saw", "Orbital sander"]
  expect tab.texts(css(".plate small")) == ["1 in line", "1 free"]
  tab.type("Filter tools", "anvil")
  expect tab.is_visible("No tool has that name.")
}
