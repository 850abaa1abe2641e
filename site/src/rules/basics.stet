// The small types that all of the rules share.
import time

// A day on the library's own calendar. Nothing here is decided by the time of day.
pub type Day = time.DayNumber

// How long a loan lasts, or how long a copy stays set aside.
pub type Period = Int where 1 <= it <= 365, "Choose from 1 to 365 days."

pub type MemberId = distinct Int
pub type KindId = distinct Int
