// Which days are open, and what closing one may do to loans and pickups.
part of promises

pub spec fn is_open_day(opening: Opening, day: Day) -> Bool {
  opaque
  is_in_closure = any closure in opening.closures { closure.first <= day <= closure.last }
  day == last_day or (opening.weekdays.has(weekday_of(day)) and not is_in_closure)
}

// Whether every day is closed from `from` until the day before `to`.
pub spec fn is_closed_between(opening: Opening, from: Int, to: Int) -> Bool {
  opaque
  every day: Day {
    if from <= day < to { not opening.is_open(day) }
  }
}

// How many days are open after `today`, up to and including `last`.
pub spec fn open_days(opening: Opening, today: Day, last: Day) -> Int {
  opaque

  decreases last - today

  if last <= today {
    0
  } else {
    open_days(opening, today, last - 1) + if opening.is_open(last) { 1 } else { 0 }
  }
}

// A library that's open every day counts plain calendar days.
pub proof fn daily_dates_are_plain(opening: Opening, today: Day, days: Period) {
  require opening.closures.is_empty() and every weekday: Weekday { opening.weekdays.has(weekday) }
  claim opening.is_open(today) and opening.next_open(today) == today
  claim opening.due_day(today, days) == min(today + days, last_day)
  claim opening.last_to_collect(today, days) == min(today + days, last_day)
}

pub fn has_no_closed_date(records: Records, kind: Kind) -> Bool {
  kind.stock.items.all((_, item) => match item.place {
    :lent(loan) => loan.due < records.today or records.opening.is_open(loan.due)
    :set_aside(hold) => records.opening.is_open(hold.until)
    :shelf | :repair(_) => true
  })
}

pub spec fn changes_opening(command: Command) -> Bool {
  command is :set_weekdays(_) | :add_closure(_) | :remove_closure(_)
}

// Putting the date back can bring round an overdue loan's day, which may have been closed since.
pub spec fn may_move_loans(before: Records, command: Command) -> Bool {
  changes_opening(command) or (command is :turn_to(day) and day < before.today)
}

// An overdue loan stays as it is, any other is due on the first open day from its own, and no
// other copy is lent.
pub spec fn loans_moved(before: Records, after: Records) -> Bool {
  every id, kind in before.kinds {
    every number, item in kind.stock.items {
      after.item(id, number) is some(later) and match item.place {
        :lent(loan) if loan.due < after.today => later.place == item.place
        :lent(loan) => later.place == :lent(Loan { ..loan, due: after.opening.next_open(loan.due) })
        else => later.place is not :lent(_)
      }
    }
  }
}

// If its last day is closed, a pickup runs on to the next open one. A member who was told then has
// a new date to hear.
pub spec fn moved_hold(hold: Hold, opening: Opening) -> Hold {
  if opening.is_open(hold.until) { return hold }
  until = opening.next_open(hold.until)
  Hold { ..hold, until, has_new_date: hold.is_told or hold.has_new_date }
}

// Everyone still has their copy, for at least as long, and nobody's standing has changed. Only
// older records have a pickup for a suspended member, which any command passes on.
pub spec fn closing_harms_nobody(before: Records, after: Records) -> Bool {
  (every member: MemberId { after.may_borrow(member) == before.may_borrow(member) })
    and every id, kind in before.kinds {
      every number, item in kind.stock.items {
        later = after.item(id, number)?.place
        match item.place {
          :lent(was) =>
            later is some(:lent(loan)) and loan.member == was.member and loan.due >= was.due
          :set_aside(was) if not before.is_suspended(was.member) => later is some(:set_aside(hold))
            and hold.member == was.member
            and hold.until >= was.until
            and hold.is_told == was.is_told
          else => true
        }
      }
    }
}
