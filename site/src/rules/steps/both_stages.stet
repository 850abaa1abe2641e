// Settling a line, which turns `kind` into `later`, keeps what a command did.
part of steps

pub proof fn settling_keeps(before: Records, command: Command, between: Records, after: Records) {
  require promises.may_move_loans(before, command)
    or promises.lent_as_asked(before, between, command)
  require is_unsettled(before, between, command)
  require promises.stocked_as_asked(before, between, command)
  require if command is :turn_to(day) {
    has_same_waits(before, between) and between.today == day
  } else {
    is_ready_to_settle(before, between)
  }

  require after.today == between.today and identical(after.opening, between.opening)
  require every id, later in after.kinds {
    between.kinds.get(id) is some(kind)
      and promises.same_order(later.line, kind.line)
      and same_loans_and_repairs(later.stock, kind.stock)
      and promises.has_pauses_on(after.today, after.members, kind, later.line)
      and has_new_holds_until(promises.new_last_day(after), kind, later)
  }

  claim promises.may_move_loans(before, command) or promises.lent_as_asked(before, after, command)
  claim promises.paused_as_asked(before, after, command)
  claim promises.has_full_pickups(before, after, command)
  claim promises.stocked_as_asked(before, after, command)

  prove every id, later in after.kinds {
    if before.kinds.has(id) {
      promises.is_stocked_after(before.kinds[id], promises.request_for(command, id), later)
    }
  } by {
    stock_is_kept(before.kinds[id], promises.request_for(command, id), between.kinds[id], later)
  }

  prove every id, later in after.kinds {
    if before.kinds.has(id) and not promises.may_move_loans(before, command) {
      promises.has_loans_after(before.kinds[id], promises.request_for(command, id), later, before)
    }
  }

  prove every id, later in after.kinds {
    if before.kinds.has(id) {
      promises.has_pickups_after(
        before.kinds[id],
        promises.request_for(command, id),
        later,
        after.opening,
        promises.new_last_day(after),
      )
    }
  } by {
    pickups_are_kept(
      before.kinds[id],
      promises.request_for(command, id),
      between.kinds[id],
      later,
      after.opening,
      promises.new_last_day(after),
    )
  }
}

proof fn stock_is_kept(earlier: Kind, request: Request?, kind: Kind, later: Kind) {
  require promises.is_stocked_after(earlier, request, kind)
  require same_loans_and_repairs(later.stock, kind.stock)
  claim promises.is_stocked_after(earlier, request, later)
}

proof fn pickups_are_kept(
  earlier: Kind,
  request: Request?,
  kind: Kind,
  later: Kind,
  opening: Opening,
  until: Day,
) {
  require has_holds_after(earlier, request, kind, opening) and has_no_shelved_hold(earlier, kind)
  require same_loans_and_repairs(later.stock, kind.stock)
    and has_new_holds_until(until, kind, later)
  claim promises.has_pickups_after(earlier, request, later, opening, until)
}

pub proof fn settling_keeps_holds(
  before: Records,
  command: Command,
  between: Records,
  after: Records,
) {
  require promises.no_hold_was_cut_short(before, between, command)
  require after.today == between.today and identical(after.members, between.members)
  require is_unsettled(before, between, command)
  require every id, kind in between.kinds {
    after.kinds.get(id) is some(later) and kept_unless_suspended(between, kind, later)
  }

  claim promises.no_hold_was_cut_short(before, after, command)
}

pub proof fn settling_keeps_lines(
  before: Records,
  command: Command,
  between: Records,
  after: Records,
) {
  require promises.lines_changed_as_asked(before, between, command)
  require every id, later in after.kinds {
    between.kinds.get(id) is some(kind) and promises.same_order(later.line, kind.line)
  }

  claim promises.lines_changed_as_asked(before, after, command)
}
