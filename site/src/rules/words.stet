// How the page words its days, names and positions.
import time
import zone
import ./basics { Day, MemberId }
import ./items { Repair }
import ./kinds { Kind }
import ./opening { Closure, Weekday }
import ./positions { Position, Status }
import ./records { Records }

pub fn date(day: Day, pattern: Str = "%a, %b %-d") -> Text {
  zone.format(pattern, time.Date.from_day_number(day).start_of_day())
}

// A day as it's said in a sentence, such as "tomorrow" or "Mon, Jan 11".
pub fn when(day: Day, today: Day) -> Text {
  match day - today {
    -1 => "yesterday"
    0 => "today"
    1 => "tomorrow"
    else => exact(day, today)
  }
}

// The same after a verb, such as "tomorrow" or "on Mon, Jan 11". The day mustn't be past.
pub fn on(day: Day, today: Day) -> Text {
  if day <= today + 1 { when(day, today) } else { "on {when(day, today)}" }
}

// A day's date, with its year if that isn't obvious.
pub fn exact(day: Day, today: Day) -> Text {
  if day - today is -180..=180 { date(day) } else { date(day, "%b %-d, %Y") }
}

pub fn days(count: Int) -> Text { count.with_noun("day", "days") }

pub fn open_days(count: Int) -> Text { count.with_noun("open day", "open days") }

// This follows "open", as in "every day" or "on Wednesdays and Saturdays".
pub fn weekdays(chosen: [Weekday]) -> Text {
  names = Weekday.all.filter(day => chosen.has(day)).map(day => "{day.label}s")
  if names.size == Weekday.all.size { "every day" } else { "on {list(names)}" }
}

pub fn closed_days(closure: Closure, today: Day) -> Text {
  first = exact(closure.first, today)
  if closure.first == closure.last { first } else { "{first} to {exact(closure.last, today)}" }
}

pub fn ordinal(n: Int) -> Text {
  if n % 100 is 11..=13 { return "{n}th" }
  match n % 10 {
    1 => "{n}st"
    2 => "{n}nd"
    3 => "{n}rd"
    else => "{n}th"
  }
}

pub fn list(parts: [Text]) -> Text {
  if parts.size <= 1 { return parts.join("") }
  "{parts[..parts.size - 1].join(", ")} and {parts[parts.size - 1]}"
}

pub fn name(records: Records, id: MemberId) -> Text {
  records.members.get(id)?.name else "A former member"
}

pub fn tag(kind: Kind, number: Int) -> Text { "{kind.details.name} #{number}" }

pub fn trouble(repair: Repair) -> Text {
  var parts = List<Text>()
  if not repair.missing.is_empty() { parts.push("Missing: {repair.missing.join(", ")}") }
  if repair.fault is some(fault) {
    parts.push(if fault.is_blank() { "Needs repair" } else { fault })
  }

  if parts.is_empty() { "Needs checking" } else { parts.join(" · ") }
}

table reason(status: Status) -> Str {
  :ready(_, _)               => "has one set aside"
  :paused(:missed_pickup(_)) => "missed a pickup"
  :paused(_)                 => "paused"
  :suspended                 => "suspended"
  :overdue                   => "has a tool overdue"
  :waiting(_)                => "waiting"
}

// Names people along with their reasons, as in "Bo (paused) and Cy (suspended)".
pub fn with_reasons(records: Records, people: [Position]) -> Text {
  list(people.map(it => "{name(records, it.member)} ({reason(it.status)})"))
}

expect [1, 2, 3, 4, 11, 13, 21, 112].map(ordinal).join(" ")
  == "1st 2nd 3rd 4th 11th 13th 21st 112th"

expect list(["a"]) == "a" and list(["a", "b", "c"]) == "a, b and c"
expect when(1, 0) == "tomorrow" and when(4, 0) == "Mon, Jan 5" and when(365, 0) == "Jan 1, 1971"
