import test_tabs { css, open_tab, role, wait }
import ../rules/opening { Closure }
import ./helpers { close_days, drill_page, mower_page }

with test_tabs

test "each lane has its borrower, and then those who should follow" {
  tab = open_tab(drill_page)
  expect tab.texts(css("[data-copy='1'] .bar")) == ["Tomás Silva", "Priya Nair", "Marcus Webb"]
  expect tab.texts(css("[data-copy='2'] .bar")) == ["Edith Moore", "June Okafor", "Wen Zhao"]
  expect tab.texts(css("[data-copy='3']")) == ["In repair, so not counted on"]
  tab.visit(mower_page)
  expect tab.count(css(".lane")) == 0
}

test "a bar lies over its own days" {
  tab = open_tab(drill_page)
  lane = tab.bounding_box(css("[data-copy='2']"))
  june = tab.bounding_box(css(".bar", text: "June Okafor"))
  tick = tab.bounding_box(css(".axis span", text: "Mar 10"))

  // The chart has the 19 days from February 26 to March 17, and June's turn is March 3 to 10.
  day = lane.width / 19.0
  expect (june.x - (lane.x + 5.0 * day)).abs() < 2.0
  expect (june.x + june.width - (lane.x + 12.0 * day)).abs() < 2.0
  expect (tick.x + tick.width / 2.0 - (lane.x + 12.0 * day)).abs() < 2.0
}

test "closed days are shaded, and a library that's always open has no shading" {
  set_time_limit(120s)
  tab = open_tab(drill_page)
  expect tab.count(css(".closed")) == 0
  close_days(tab, "2027-03-04", "2027-03-05")
  tab.visit(drill_page)
  lane = tab.bounding_box(css("[data-copy='2']"))
  shade = tab.bounding_box(css("[data-copy='2'] .closed"))

  // The chart still has the 19 days from February 26.
  day = lane.width / 19.0
  expect (shade.x - (lane.x + 6.0 * day)).abs() < 2.0 and (shade.width - 2.0 * day).abs() < 2.0
}

test "closed days that touch are shaded as one, and cut off at the chart's ends" {
  var opening = Opening()
  opening.set_weekdays([:saturday])  // Days 2, 9 and 16 are Saturdays.
  opening.add_closure(Closure { first: 9, last: 9 }, 0)
  expect closed_spans(opening, Span { first: 0, last: 19 }).map(it => (it.first, it.last))
    == [(0, 2), (3, 16), (17, 19)]
  expect closed_spans(opening, Span { first: last_day - 1, last: last_day + 1 })
    == [Span { first: last_day - 1, last: last_day }]
}

test "a bar gives its dates to someone who has only a keyboard" {
  tab = open_tab(drill_page)
  tab.press_in(css(".bar", text: "Priya Nair"), "tab")
  wait(1s)
  expect tab.texts(role(:tooltip)) == ["Marcus Webb should have it: Mon, Mar 8 to Mon, Mar 15"]
}

test "the axis stops at the calendar's last day" {
  expect ticks(span_of([], last_day - 1), last_day - 1) == [last_day - 1, last_day]
  expect ticks(span_of([], last_day), last_day) == [last_day]
}
