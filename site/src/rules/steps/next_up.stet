// Why a copy that comes free goes to the member who was next up.
part of steps

// The first stage is that a command frees at most one copy, and doesn't then change who's next.
pub spec fn is_ready_to_settle(before: Records, after: Records) -> Bool {
  every id, kind in after.kinds {
    if before.kinds.get(id) is some(earlier) {
      is_up_to_date(kind, after.today)
        and has_same_holders(earlier, kind)
        and if has_no_free_copy(before, earlier) { stays_next(before, earlier, after, kind) }
    }
  }
}

pub spec fn stays_next(before: Records, earlier: Kind, after: Records, kind: Kind) -> Bool {
  every number, _ in kind.stock.items {
    if is_free(after, kind, number) {
      is_only_free_copy(after, kind, number) and every member: MemberId {
        if is_next(before, earlier, member) { is_next(after, kind, member) }
      }
    }
  }
}

// The second is that settling the line gives them that copy.
pub spec fn gives_to_next(records: Records, kind: Kind, later: Kind) -> Bool {
  every at, wait in kind.line.waits {
    every number, item in later.stock.items {
      if is_up_to_date(kind, records.today)
          and promises.is_next_up(records, kind, at)
          and is_only_free_copy(records, kind, number) {
        item.place.holder() == wait.member
      }
    }
  }
}

spec fn is_next(records: Records, kind: Kind, member: MemberId) -> Bool {
  any at, wait in kind.line.waits {
    wait.member == member and promises.is_next_up(records, kind, at)
  }
}

// Whether a copy is on the shelf, or about to be released since its member paused, left or is
// suspended.
spec fn is_free(records: Records, kind: Kind, number: Int) -> Bool {
  match kind.stock.items.get(number)?.place {
    some(:shelf) => true
    some(:set_aside(hold)) =>
      not kind.line.has_active(hold.member) or records.is_suspended(hold.member)
    else => false
  }
}

spec fn is_only_free_copy(records: Records, kind: Kind, number: Int) -> Bool {
  is_free(records, kind, number)
    and every other, _ in kind.stock.items { other == number or not is_free(records, kind, other) }
}

pub spec fn has_no_free_copy(records: Records, kind: Kind) -> Bool {
  every number, _ in kind.stock.items { not is_free(records, kind, number) }
}

// Whether no pause or hold has run out. Only a change of day can make this false.
pub spec fn is_up_to_date(kind: Kind, today: Day) -> Bool {
  promises.has_no_stale_pause(kind, today) and every _, item in kind.stock.items {
    if item.place is :set_aside(hold) { today <= hold.until }
  }
}

// Whether each copy that's set aside was already set aside for the same member.
pub spec fn has_same_holders(earlier: Kind, kind: Kind) -> Bool {
  every number, item in kind.stock.items {
    if item.place is :set_aside(hold) {
      earlier.stock.items.get(number)?.place is some(:set_aside(was)) and was.member == hold.member
    }
  }
}

pub proof fn settling_serves(records: Records, cleared: Set<MemberId>, kind: Kind, later: Kind) {
  require every id: MemberId { cleared.has(id) == records.may_borrow(id) }
  require promises.same_order(later.line, kind.line)
  require if is_up_to_date(kind, records.today) {
    every i, wait in later.line.waits { wait.pause == kind.line.waits[i].pause }
  }

  require same_loans_and_repairs(later.stock, kind.stock)
  require is_shared_out(later, cleared) and promises.has_only_current_holds(later, records.today)
  require served_in_order(kind, later, cleared)
  require kept_unless_suspended(records, kind, later)
  require promises.is_held_for_nobody_suspended(records, later)
  claim gives_to_next(records, kind, later)
}

// Someone who frees a copy by leaving had it set aside, and so wasn't next.
pub proof fn leaving_keeps_next(records: Records, earlier: Kind, kind: Kind, leaver: MemberId) {
  require identical(kind.stock, earlier.stock)
  require kind.line.waits == earlier.line.waits.filter(wait => wait.member != leaver)
  claim if has_no_free_copy(records, earlier) { stays_next(records, earlier, records, kind) }

  prove every member: MemberId {
    if member != leaver and is_next(records, earlier, member) { is_next(records, kind, member) }
  }
}

// If one copy is freed while nobody moves, and the same people go without, the same member is next.
pub proof fn same_needs_keep_next(records: Records, earlier: Kind, kind: Kind) {
  require has_no_free_copy(records, kind) or promises.same_order(kind.line, earlier.line)
  require every number, _ in kind.stock.items {
    if is_free(records, kind, number) { is_only_free_copy(records, kind, number) }
  }

  require has_no_free_copy(records, kind) or every i, wait in earlier.line.waits {
    promises.goes_without(records, kind, kind.line.waits[i])
      == promises.goes_without(records, earlier, wait)
  }

  claim stays_next(records, earlier, records, kind)
}

// A command for one tool can only change the standing of its borrowers, who aren't in its line.
pub proof fn standing_is_kept(before: Records, earlier: Kind, after: Records, kind: Kind) {
  require identical(after.members, before.members)
  require every wait in kind.line.waits {
    after.may_borrow(wait.member) == before.may_borrow(wait.member)
  }

  claim if stays_next(before, earlier, before, kind) { stays_next(before, earlier, after, kind) }
}

pub proof fn both_stages_serve(before: Records, between: Records, after: Records) {
  require every _, kind in before.kinds {
    promises.has_no_idle_copy(before, kind) and promises.has_only_current_holds(kind, before.today)
  }

  require promises.has_no_suspended_holder(before) and is_ready_to_settle(before, between)
  require every id, later in after.kinds {
    between.kinds.get(id) is some(kind)
      and gives_to_next(between, kind, later)
      and same_loans_and_repairs(later.stock, kind.stock)
      and kept_unless_suspended(between, kind, later)
  }

  claim promises.next_up_was_served(before, after)
}
