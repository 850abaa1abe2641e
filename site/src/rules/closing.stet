// What closing a day may do to loans and pickups. Only claims use these.
import ./basics { Day, KindId, MemberId }
import ./changes
import ./commands { Command }
import ./holds
import ./items { Hold, Loan }
import ./kinds { Kind }
import ./next_up
import ./opening { Opening }
import ./promises
import ./records { Records }
import ./reminders
import ./stocks { Stock, same_loans_and_repairs }

pub spec fn changes_opening(command: Command) -> Bool {
  command is :set_weekdays(_) | :add_closure(_) | :remove_closure(_)
}

// Putting the date back can bring round an overdue loan's day, which may have been closed since.
pub spec fn may_move_loans(before: Records, command: Command) -> Bool {
  changes_opening(command) or (command is :turn_to(day) and day < before.today)
}

// An overdue loan stays as it is, any other is due on the first open day from its own, and no
// other copy is lent.
pub spec fn loans_moved(before: Records, after: Records) -> Bool {
  every id, kind in before.kinds {
    every number, item in kind.stock.items {
      after.item(id, number) is some(later) and match item.place {
        :lent(loan) if loan.due < after.today => later.place == item.place
        :lent(loan) => later.place == :lent(Loan { ..loan, due: after.opening.next_open(loan.due) })
        else => later.place is not :lent(_)
      }
    }
  }
}

// If its last day is closed, a pickup runs on to the next open one. A member who was told then has
// a new date to hear.
pub spec fn moved_hold(hold: Hold, opening: Opening) -> Hold {
  if opening.is_open(hold.until) { return hold }
  until = opening.next_open(hold.until)
  Hold { ..hold, until, has_new_date: hold.is_told or hold.has_new_date }
}

// Everyone still has their copy, for at least as long, and nobody's standing has changed. Only
// older records have a pickup for a suspended member, which any command passes on.
pub spec fn harms_nobody(before: Records, after: Records) -> Bool {
  (every member: MemberId { after.may_borrow(member) == before.may_borrow(member) })
    and every id, kind in before.kinds {
      every number, item in kind.stock.items {
        later = after.item(id, number)?.place
        match item.place {
          :lent(was) =>
            later is some(:lent(loan)) and loan.member == was.member and loan.due >= was.due
          :set_aside(was) if not before.is_suspended(was.member) => later is some(:set_aside(hold))
            and hold.member == was.member
            and hold.until >= was.until
            and hold.is_told == was.is_told
          else => true
        }
      }
    }
}

// The rest are steps toward those. This is all that moving its dates does to a stock.
pub spec fn is_moved(stock: Stock, later: Stock, opening: Opening, today: Day) -> Bool {
  (every number, _ in later.items { stock.items.has(number) })
    and every number, item in stock.items {
      later.items.get(number) is some(other) and other.pieces == item.pieces and match item.place {
        :lent(loan) if today <= loan.due =>
          other.place == :lent(Loan { ..loan, due: opening.next_open(loan.due) })
        :set_aside(hold) => other.place == :set_aside(moved_hold(hold, opening))
        else => other.place == item.place
      }
    }
}

pub spec fn are_moved(
  kinds: Map<KindId, Kind>,
  after: Map<KindId, Kind>,
  opening: Opening,
  today: Day,
) -> Bool {
  opaque
  (every id, _ in after { kinds.has(id) }) and every id, kind in kinds {
    after.get(id) is some(later)
      and identical(later.line, kind.line)
      and later.details == kind.details
      and is_moved(kind.stock, later.stock, opening, today)
  }
}

// A command that only moves dates keeps the desk's other promises.
pub proof fn moving_keeps(before: Records, command: Command, after: Records) {
  require command is :turn_to(_) | :set_weekdays(_) | :add_closure(_)
  require are_moved(before.kinds, after.kinds, after.opening, after.today)
  require identical(after.members, before.members)
  require if command is :turn_to(day) {
    after.today == day and identical(after.opening, before.opening)
  } else {
    after.today == before.today
  }

  require promises.has_no_stranger(before)
  require every _, kind in before.kinds { promises.has_no_closed_date(before, kind) }
  require every _, kind in before.kinds { next_up.is_up_to_date(kind, before.today) }
  require every _, kind in before.kinds { holds.are_all_current(kind, before.today) }
  require every _, kind in before.kinds { promises.has_no_waiting_borrower(kind) }
  claim every id, _ in after.kinds { before.kinds.has(id) }
  claim every id: KindId {
    after.kinds.get(id)?.details == before.kinds.get(id)?.details
  }

  claim every _, kind in after.kinds { promises.has_no_closed_date(after, kind) }
  claim every _, kind in after.kinds { promises.has_no_waiting_borrower(kind) }
  claim promises.has_no_stranger(after)
  claim promises.no_repair_was_skipped(before, after, command)
  claim promises.lines_changed_as_asked(before, after, command)
  claim may_move_loans(before, command) or promises.no_loan_was_lost(before, after, command)
  claim promises.no_copy_was_lost(before, after, command)
  claim promises.stocked_as_asked(before, after, command)
  claim promises.no_hold_was_cut_short(before, after, command)
  claim promises.everyone_kept_their_place(before, after)
  claim every id, kind in after.kinds { commands.has_no_new_hold(before.kinds[id], kind) }
  claim loans_moved(before, after)
  claim may_move_loans(before, command) or changes.lent_as_asked(before, after, command)
  claim changes.is_unsettled(before, after, command)
  claim reminders.are_unsettled(before, after, command)
  claim if command is :turn_to(_) { changes.has_same_waits(before, after) }
  claim if command is not :turn_to(_) { next_up.is_ready_to_settle(before, after) }
}

pub proof fn settling_keeps_moves(before: Records, between: Records, after: Records) {
  require loans_moved(before, between)
  require after.today == between.today and identical(after.opening, between.opening)
  require every id, kind in between.kinds {
    after.kinds.get(id) is some(later) and same_loans_and_repairs(later.stock, kind.stock)
  }

  claim loans_moved(before, after)
}

pub proof fn nobody_is_harmed(before: Records, command: Command, after: Records) {
  require changes_opening(command)
  require promises.has_no_expired_hold(before) and changes.filed_as_asked(before, after, command)
  require promises.stocked_as_asked(before, after, command) and loans_moved(before, after)
  require promises.no_hold_was_cut_short(before, after, command)
  require changes.has_full_pickups(before, after, command)
  claim harms_nobody(before, after)
}
