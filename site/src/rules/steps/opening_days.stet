// Why moving dates off closed days keeps the promises.
part of steps

// This is all that moving its dates does to a stock.
pub spec fn is_moved(stock: Stock, later: Stock, opening: Opening, today: Day) -> Bool {
  (every number, _ in later.items { stock.items.has(number) })
    and every number, item in stock.items {
      later.items.get(number) is some(other) and other.pieces == item.pieces and match item.place {
        :lent(loan) if today <= loan.due =>
          other.place == :lent(Loan { ..loan, due: opening.next_open(loan.due) })
        :set_aside(hold) => other.place == :set_aside(promises.moved_hold(hold, opening))
        else => other.place == item.place
      }
    }
}

pub spec fn are_moved(
  kinds: Map<KindId, Kind>,
  after: Map<KindId, Kind>,
  opening: Opening,
  today: Day,
) -> Bool {
  opaque
  (every id, _ in after { kinds.has(id) }) and every id, kind in kinds {
    after.get(id) is some(later)
      and identical(later.line, kind.line)
      and later.details == kind.details
      and is_moved(kind.stock, later.stock, opening, today)
  }
}

// A command that only moves dates keeps the desk's other promises.
pub proof fn moving_keeps(before: Records, command: Command, after: Records) {
  require command is :turn_to(_) | :set_weekdays(_) | :add_closure(_)
  require are_moved(before.kinds, after.kinds, after.opening, after.today)
  require identical(after.members, before.members)
  require if command is :turn_to(day) {
    after.today == day and identical(after.opening, before.opening)
  } else {
    after.today == before.today
  }

  require promises.has_no_stranger(before)
  require every _, kind in before.kinds { promises.has_no_closed_date(before, kind) }
  require every _, kind in before.kinds { is_up_to_date(kind, before.today) }
  require every _, kind in before.kinds { promises.has_only_current_holds(kind, before.today) }
  require every _, kind in before.kinds { promises.has_no_waiting_borrower(kind) }
  claim every id, _ in after.kinds { before.kinds.has(id) }
  claim every id: KindId {
    after.kinds.get(id)?.details == before.kinds.get(id)?.details
  }

  claim every _, kind in after.kinds { promises.has_no_closed_date(after, kind) }
  claim every _, kind in after.kinds { promises.has_no_waiting_borrower(kind) }
  claim promises.has_no_stranger(after)
  claim promises.no_repair_was_skipped(before, after, command)
  claim promises.lines_changed_as_asked(before, after, command)
  claim promises.may_move_loans(before, command)
    or promises.no_loan_was_lost(before, after, command)
  claim promises.no_copy_was_lost(before, after, command)
  claim promises.stocked_as_asked(before, after, command)
  claim promises.no_hold_was_cut_short(before, after, command)
  claim promises.everyone_kept_their_place(before, after)
  claim every id, kind in after.kinds { has_no_new_hold(before.kinds[id], kind) }
  claim promises.loans_moved(before, after)
  claim promises.may_move_loans(before, command) or promises.lent_as_asked(before, after, command)
  claim is_unsettled(before, after, command)
  claim has_unsettled_reminders(before, after, command)
  claim if command is :turn_to(_) { has_same_waits(before, after) }
  claim if command is not :turn_to(_) { is_ready_to_settle(before, after) }
}

pub proof fn settling_keeps_moves(before: Records, between: Records, after: Records) {
  require promises.loans_moved(before, between)
  require after.today == between.today and identical(after.opening, between.opening)
  require every id, kind in between.kinds {
    after.kinds.get(id) is some(later) and same_loans_and_repairs(later.stock, kind.stock)
  }

  claim promises.loans_moved(before, after)
}

pub proof fn closing_is_harmless(before: Records, command: Command, after: Records) {
  require promises.changes_opening(command)
  require promises.has_no_expired_hold(before) and promises.filed_as_asked(before, after, command)
  require promises.stocked_as_asked(before, after, command) and promises.loans_moved(before, after)
  require promises.no_hold_was_cut_short(before, after, command)
  require promises.has_full_pickups(before, after, command)
  claim promises.closing_harms_nobody(before, after)
}
