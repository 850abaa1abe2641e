import random
import time

const march_1: Day = 20_878  // It's a Monday.

fn open_on(weekdays: List<Weekday>, closed: [(Int, Int)] = []) -> Opening {
  var opening = Opening()
  opening.set_weekdays(weekdays)
  for (first, last) in closed { opening.add_closure(Closure { first, last }, first) }
  opening
}

test "a day's weekday is the calendar's" (day: Day) {
  expect Int(weekday_of(day)) + 1 == time.Date.from_day_number(day).weekday()
}

test "a loan runs in calendar days, and a pickup in open days after today" {
  opening = open_on([:wednesday, :saturday])
  expect [2, 3, 5, 7].map(days => opening.due_day(march_1, days) - march_1) == [2, 5, 5, 9]
  expect [0, 2, 3].map(n => opening.last_to_collect(march_1 + n, 3) - march_1) == [9, 12, 12]
}

test "both ends of a closure are closed, and closures may overlap in any order" {
  opening = open_on(Opening().weekdays, closed: [(14, 16), (11, 14), (12, 12), (18, 18)])
  expect [10, 11, 12, 16, 17, 18].map(day => opening.next_open(day)) == [10, 17, 17, 17, 17, 19]
}

test "the calendar's last day is open, whatever is closed" {
  opening = open_on([:monday], closed: [(last_day - 20, last_day)])
  expect opening.is_open(last_day) and not opening.is_open(last_day - 1)
  for today in [last_day - 21, last_day - 1, last_day] {
    expect opening.due_day(today, 1) == last_day and opening.last_to_collect(today, 3) == last_day
  }
}

test "the dates agree with crossing days off a wall calendar" (seed: u16) {
  var rng = random.new(seed)
  weekdays = [Weekday.all[rng.below(7)]] + Weekday.all.filter(_ => rng.below(2) == 0)
  closed = List.filled_by(rng.below(5), _ => {
    first = Int(rng.below(40))
    (first, first + rng.below(12))
  })

  // Day 4 was a Monday.
  open_days = List.filled_by(200, day => day).filter(day => {
    weekdays.any(weekday => (day + 7 - 4) % 7 == Int(weekday))
      and not closed.any(((first, last)) => first <= day <= last)
  })

  opening = open_on(weekdays, closed: closed)
  for today in 0..40 {
    days = 1 + rng.below(10)
    expect opening.due_day(today, days) == open_days.first_where(day => day >= today + days)
    expect opening.last_to_collect(today, days) == open_days.filter(day => day > today)[days - 1]
  }
}

test "a closure has to lie between today and 365 days on, and a library needs a weekday" {
  var opening = Opening()
  expect opening.set_weekdays([]) fails :no_open_weekday
  expect opening.add_closure(Closure { first: 9, last: 11 }, 10) fails :closure_in_past
  expect opening.add_closure(Closure { first: 14, last: 13 }, 10) fails :closure_backward
  expect opening.add_closure(Closure { first: 11, last: 376 }, 10) fails :closure_too_far
  expect opening == Opening()
  opening.add_closure(Closure { first: 10, last: 375 }, 10)
  expect opening.next_open(10) == 376
}

test "removing one of two identical closures leaves the other" {
  var opening = open_on(Opening().weekdays, closed: [(3, 4), (3, 4)])
  for next in [5, 3] {
    opening.remove_closure(Closure { first: 3, last: 4 })
    expect opening.next_open(3) == next
  }

  expect opening.remove_closure(Closure { first: 3, last: 4 }) fails :gone
}
