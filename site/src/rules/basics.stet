// The small types that all of the rules share.
import time

// A day on the library's own calendar. Nothing here is decided by the time of day.
pub type Day = time.DayNumber

// How long a loan lasts, or how long a copy stays set aside.
pub type Period = Int where 1 <= it <= 365, "Choose from 1 to 365 days."

pub type MemberId = distinct Int
pub type KindId = distinct Int

// December 31, 9999, which is the last day that a date field takes.
pub const last_day: Day = 2_932_896

// The day on which a period ends. One that would outlast the calendar ends on its last day.
pub fn days_after(day: Day, days: Period) -> Day {
  claim never panics
  claim if day + days <= last_day { result == day + days } else { result == last_day }

  min(day + days, last_day)
}

expect "{time.Date.from_day_number(last_day)}" == "9999-12-31"
