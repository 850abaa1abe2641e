// The days on which the library is open, and the dates that follow from them.
import json { Json }
import ./basics { Day, Period, days_after, last_day }
import ./promises
import ./refusals { Refusal }

// A closure has to end within this many days.
const most_days_ahead = 365

pub table Weekday | label: Str {
  monday          | "Monday"
  tuesday         | "Tuesday"
  wednesday       | "Wednesday"
  thursday        | "Thursday"
  friday          | "Friday"
  saturday        | "Saturday"
  sunday          | "Sunday"
}

// Both `first` and `last` are closed.
pub data Closure { first: Day, last: Day, reason: Text = "" }

// Past closures are kept, since the device's date may yet be put back.
pub type Opening { pub readonly weekdays: List<Weekday>, pub readonly closures: List<Closure> }
  claim not @weekdays.is_empty()

pub Opening is Json

pub fn Opening.new() -> Opening {
  Opening { weekdays: Weekday.all.map(day => day), closures: [] }
}

// Day 0 was a Thursday.
pub fn weekday_of(day: Day) -> Weekday { Weekday.all[(day + 3).floor_mod(7)] }

fn Closure.covers(self, day: Day) -> Bool { @first <= day <= @last }

pub fn Opening.is_open(self, day: Day) -> Bool {
  claim result == promises.is_open_day(self, day)

  day == last_day
    or (@weekdays.has(weekday_of(day)) and not @closures.any(closure => closure.covers(day)))
}

// The first open day that's `from` or later.
pub fn Opening.next_open(self, from: Day) -> Day {
  claim never panics
  claim terminates
  claim from <= result and @is_open(result) and promises.is_closed_between(self, from, result)
  claim if @is_open(from) { result == from }

  var day = from
  while not @is_open(day) {
    last_closed = @closures.first_where(closure => closure.covers(day))?.last else day
    day = days_after(last_closed, 1)
  }

  day
}

// The reasons that were given for closing a day, each once.
pub fn Opening.reasons(self, day: Day) -> List<Text> {
  var found = List<Text>()
  for closure in @closures {
    if closure.covers(day) and not closure.reason.is_blank() and not found.has(closure.reason) {
      found.push(closure.reason)
    }
  }

  found
}

// The day on which a loan that's made or renewed today is due.
pub fn Opening.due_day(self, today: Day, days: Period) -> Day {
  spec end = min(today + days, last_day)
  claim end <= result and @is_open(result) and promises.is_closed_between(self, end, result)

  @next_open(days_after(today, days))
}

// The last day to collect a copy that's set aside today.
pub fn Opening.last_to_collect(self, today: Day, days: Period) -> Day {
  claim never panics
  claim terminates
  claim today <= result and @is_open(result)
  claim promises.open_days(self, today, result) == days
    or (result == last_day and promises.open_days(self, today, result) < days)

  var day = today
  for counted in 0..days {
    invariant today <= day and (counted == 0 or @is_open(day))
    invariant promises.open_days(self, today, day) == counted
      or (day == last_day and promises.open_days(self, today, day) < counted)

    day = @next_open(days_after(day, 1))
  }

  day
}

pub fn Opening.set_weekdays(edit self, weekdays: List<Weekday>) {
  if weekdays.is_empty() { fail Refusal.no_open_weekday }
  @weekdays = weekdays
}

pub fn Opening.add_closure(edit self, closure: Closure, today: Day) {
  if closure.first < today { fail Refusal.closure_in_past }
  if closure.last < closure.first { fail Refusal.closure_backward }
  if closure.last > today + most_days_ahead { fail Refusal.closure_too_far }
  @closures.push(closure)
}

// If the same closure was added twice, the other one stays.
pub fn Opening.remove_closure(edit self, closure: Closure) {
  claim every day: Day {
    if (old self).is_open(day) { @is_open(day) }
  }

  _ = @closures.remove(@closures.find(closure) else fail Refusal.gone)
}
