import test_tabs { css, open_tab, role, wait }
import ../rules/basics { KindId }
import ../rules/opening { Closure }
import ../rules/sample
import ./helpers { change_due, close_days, drill_page, mower_page, pick }

with test_tabs

test "each lane has its borrower, and then those who should follow" {
  tab = open_tab(drill_page)
  expect tab.texts(css("[data-copy='1'] .bar")) == ["Tomás Silva", "Priya Nair", "Marcus Webb"]
  expect tab.texts(css("[data-copy='2'] .bar")) == ["Edith Moore", "June Okafor", "Wen Zhao"]
  expect tab.texts(css("[data-copy='3']")) == ["In repair, so not counted on"]
  tab.visit(mower_page)
  expect tab.count(css(".lane")) == 0
}

test "a bar lies over its own days" {
  tab = open_tab(drill_page)
  lane = tab.bounding_box(css("[data-copy='2']"))
  june = tab.bounding_box(css(".bar", text: "June Okafor"))
  tick = tab.bounding_box(css(".axis span", text: "Mar 10"))

  // The chart has the 19 days from February 26 to March 17, and June's turn is March 3 to 10.
  day = lane.width / 19.0
  expect (june.x - (lane.x + 5.0 * day)).abs() < 2.0
  expect (june.x + june.width - (lane.x + 12.0 * day)).abs() < 2.0
  expect (tick.x + tick.width / 2.0 - (lane.x + 12.0 * day)).abs() < 2.0
}

test "a loan that's made today and due today still has a bar" {
  set_time_limit(120s)
  tab = open_tab(mower_page)
  tab.click("Lend Lawn mower #1")
  pick(tab, "Member", "noor")
  change_due(tab, "Lawn mower #1", "2027-03-01")
  (lane, bar) = (tab.bounding_box(css(".lane")), tab.bounding_box(css(".bar")))

  // The chart has the 10 days from February 26, and the bar ends at today's line.
  day = lane.width / 10.0
  expect (bar.x + bar.width - (lane.x + 3.0 * day)).abs() < 2.0 and (bar.width - day).abs() < 3.0
  expect tab.attribute(css(".bar"), "data-tip") == "Noor Aziz has it: Mon, Mar 1 to Mon, Mar 1"
}

test "a loan that was made under a wrong date, and is now due before that, is drawn from today" {
  (sander, rosa) = (KindId(18), MemberId(9))
  var desk = sample.practice_library(100).desk  // Rosa borrowed the sander on day 96.
  desk.apply(:turn_to(85))
  desk.apply(:for_kind(sander, :change_due(1, rosa, 92)))
  expect bars_for(desk.records, desk.records.kinds[sander]).map(it => (it.from, it.to))
    == [(85, 92)]
}

test "closed days are shaded, and a library that's always open has no shading" {
  set_time_limit(120s)
  tab = open_tab(drill_page)
  expect tab.count(css(".closed")) == 0
  close_days(tab, "2027-03-04", "2027-03-05")
  tab.visit(drill_page)
  lane = tab.bounding_box(css("[data-copy='2']"))
  shade = tab.bounding_box(css("[data-copy='2'] .closed"))

  // The chart still has the 19 days from February 26.
  day = lane.width / 19.0
  expect (shade.x - (lane.x + 6.0 * day)).abs() < 2.0 and (shade.width - 2.0 * day).abs() < 2.0
}

test "closed days that touch are shaded as one, and cut off at the chart's ends" {
  var opening = Opening()
  opening.set_weekdays([:saturday])  // Days 2, 9 and 16 are Saturdays.
  opening.add_closure(Closure { first: 9, last: 9 }, 0)
  expect closed_spans(opening, Span { first: 0, last: 19 }).map(it => (it.first, it.last))
    == [(0, 2), (3, 16), (17, 19)]
  expect closed_spans(opening, Span { first: last_day - 1, last: last_day + 1 })
    == [Span { first: last_day - 1, last: last_day }]
}

test "a bar gives its dates to someone who has only a keyboard" {
  tab = open_tab(drill_page)
  tab.press_in(css(".bar", text: "Priya Nair"), "tab")
  wait(1s)
  expect tab.texts(role(:tooltip)) == ["Marcus Webb should have it: Mon, Mar 8 to Mon, Mar 15"]
}

test "the axis stops at the calendar's last day" {
  expect ticks(span_of([], last_day - 1), last_day - 1) == [last_day - 1, last_day]
  expect ticks(span_of([], last_day), last_day) == [last_day]
}
