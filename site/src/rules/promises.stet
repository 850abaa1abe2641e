// What the desk promises its members. Only claims use these. They repeat some of the code on
// purpose, so that a slip there can't also change what's claimed.
import ./allowed
import ./basics { Day, KindId, MemberId }
import ./commands { Command, Request }
import ./items { Inspection, Item }
import ./kinds { Kind }
import ./lines { Line, Wait, members_of, same_order }
import ./records { Records }

fn is_eligible(records: Records, wait: Wait) -> Bool {
  wait.pause is none and records.may_borrow(wait.member)
}

pub fn goes_without(records: Records, kind: Kind, wait: Wait) -> Bool {
  is_eligible(records, wait) and not kind.stock.has_hold_for(wait.member)
}

pub fn has_no_idle_copy(records: Records, kind: Kind) -> Bool {
  kind.stock.items.all((_, item) => item.place is not :shelf)
    or kind.line.waits.all(wait => not goes_without(records, kind, wait))
}

pub fn has_no_expired_hold(records: Records) -> Bool {
  records.kinds.all((_, kind) => {
    not kind.stock.items.any(
      (_, item) => item.place is :set_aside(hold) and hold.until < records.today
    )
  })
}

pub fn has_no_closed_date(records: Records, kind: Kind) -> Bool {
  kind.stock.items.all((_, item) => match item.place {
    :lent(loan) => loan.due < records.today or records.opening.is_open(loan.due)
    :set_aside(hold) => records.opening.is_open(hold.until)
    :shelf | :repair(_) => true
  })
}

pub spec fn has_no_suspended_holder(records: Records) -> Bool {
  every _, kind in records.kinds { is_held_for_nobody_suspended(records, kind) }
}

pub spec fn is_held_for_nobody_suspended(records: Records, kind: Kind) -> Bool {
  every _, item in kind.stock.items {
    if item.place is :set_aside(hold) { records.members.get(hold.member)?.is_suspended != true }
  }
}

pub fn has_no_stale_pause(kind: Kind, today: Day) -> Bool {
  not kind.line.waits.any(wait => wait.pause is some(:until(day)) and day <= today)
}

pub fn has_no_waiting_borrower(kind: Kind) -> Bool {
  kind.stock.items.all((_, item) => not (item.place is :lent(loan) and kind.line.has(loan.member)))
}

// Whoever has just been given a copy is eligible, and nobody eligible ahead of them goes without.
pub spec fn nobody_jumped(before: Records, after: Records) -> Bool {
  every id, kind in after.kinds {
    if before.kinds.get(id) is some(earlier) {
      every i, wait in kind.line.waits {
        if kind.stock.has_hold_for(wait.member) and not earlier.stock.has_hold_for(wait.member) {
          is_eligible(after, wait)
            and every ahead in 0..i { not goes_without(after, kind, kind.line.waits[ahead]) }
        }
      }
    }
  }
}

// Whether the wait at this index is the first that's eligible and has no copy.
pub spec fn is_next_up(records: Records, kind: Kind, at: Int) -> Bool {
  kind.line.waits.get(at) is some(wait)
    and goes_without(records, kind, wait)
    and every ahead in 0..at { not goes_without(records, kind, kind.line.waits[ahead]) }
}

pub spec fn everyone_kept_their_place(before: Records, after: Records) -> Bool {
  every id, kind in before.kinds {
    if after.kinds.get(id) is some(later) {
      same_order(later.line, kind.line)
    } else {
      kind.line.waits.is_empty()
    }
  }
}

// Whoever joins goes to the back, and whoever leaves or borrows is taken out. Nobody else moves,
// in that line or in any other, and a new tool's line is empty.
pub spec fn lines_changed_as_asked(before: Records, after: Records, command: Command) -> Bool {
  every id, kind in after.kinds {
    if before.kinds.get(id) is some(earlier) {
      is_line_after(earlier.line, request_for(command, id), kind.line)
    } else {
      kind.line.waits.is_empty()
    }
  }
}

pub spec fn is_line_after(before: Line, request: Request?, after: Line) -> Bool {
  members_of(after) == match request {
    some(:join(member)) => members_of(before) + [member]
    some(:leave(member) | :lend(_, member)) => members_of(before).filter(other => other != member)
    else => members_of(before)
  }
}

pub spec fn has_missed_pickup(kind: Kind, member: MemberId, today: Day) -> Bool {
  any _, item in kind.stock.items {
    item.place is :set_aside(hold) and hold.member == member and hold.until < today
  }
}

pub spec fn may_renew(records: Records, id: KindId, number: Int, member: MemberId) -> Bool {
  records.kinds.get(id) is some(kind) and is_renewable(records, kind, number, member)
}

pub spec fn is_renewable(records: Records, kind: Kind, number: Int, member: MemberId) -> Bool {
  kind.stock.items.get(number)?.place is some(:lent(loan))
    and loan.member == member
    and loan.due < records.opening.due_day(records.today, kind.details.loan_days)
    and may_keep_longer(records, kind, member)
}

pub spec fn may_keep_longer(records: Records, kind: Kind, member: MemberId) -> Bool {
  records.members.get(member)?.is_suspended != true
    and every wait in kind.line.waits { not goes_without(records, kind, wait) }
}

// A copy that's been checked over is in repair just when it has a fault or a piece wasn't found.
// Its note then has that fault and those pieces.
pub spec fn was_sorted(
  before: Records,
  after: Records,
  id: KindId,
  number: Int,
  seen: Inspection,
) -> Bool {
  before.item(id, number) is some(item)
    and after.item(id, number) is some(checked)
    and is_sorted(item, seen, checked)
}

pub spec fn is_sorted(item: Item, seen: Inspection, checked: Item) -> Bool {
  is_sound = seen.fault is none and every piece in item.pieces { seen.found.has(piece) }
  :repair(repair) = checked.place else return is_sound
  not is_sound and repair.fault == seen.fault and every piece: Text {
    repair.missing.has(piece) == (item.pieces.has(piece) and not seen.found.has(piece))
  }
}

// A loan stays just as it is until that copy is renewed, given a new date or taken back.
pub spec fn no_loan_was_lost(before: Records, after: Records, command: Command) -> Bool {
  every id, kind in before.kinds {
    every number, item in kind.stock.items {
      if item.place is :lent(_) and after.item(id, number)?.place != item.place {
        command is :for_kind(asked, :renew(n, _) | :change_due(n, _, _) | :take_back(n, _, _))
          and asked == id
          and n == number
      }
    }
  }
}

// A copy stays in repair until it's checked over, or leaves the library for good.
pub spec fn no_repair_was_skipped(before: Records, after: Records, command: Command) -> Bool {
  every id, kind in before.kinds {
    if after.kinds.get(id) is some(later) {
      has_repairs_after(kind, request_for(command, id), later)
    }
  }
}

pub spec fn has_repairs_after(before: Kind, request: Request?, after: Kind) -> Bool {
  every number, item in before.stock.items {
    if item.place is :repair(repair) and after.stock.items.get(number) is some(later) {
      match request {
        some(:inspect(which, _)) if which == number => true
        // Listing a piece doesn't find it.
        some(:set_pieces(which, listed)) if which == number => later.place is :repair(kept)
          and kept.fault == repair.fault
          and every piece: Text {
            was_found = item.pieces.has(piece) and not repair.missing.has(piece)
            kept.missing.has(piece) == (listed.has(piece) and not was_found)
          }
        else => later.place == item.place
      }
    }
  }
}

// A copy stays on file just until it's retired or its tool is removed, and keeps its list of pieces
// until that's changed.
pub spec fn no_copy_was_lost(before: Records, after: Records, command: Command) -> Bool {
  every id, kind in before.kinds {
    match after.kinds.get(id) {
      some(later) =>
        command != :remove_kind(id) and has_copies_after(kind, request_for(command, id), later)
      none => command == :remove_kind(id)
    }
  }
}

pub spec fn has_copies_after(before: Kind, request: Request?, after: Kind) -> Bool {
  every number, item in before.stock.items {
    pieces = after.stock.items.get(number)?.pieces
    match request {
      some(:retire(which)) if which == number => pieces is none
      some(:set_pieces(which, listed)) if which == number => pieces == listed
      else => pieces == item.pieces
    }
  }
}

// The new copies are just those that were asked for, with their pieces, and no copy is taken out of
// use for repair unless it's the one being checked.
pub spec fn stocked_as_asked(before: Records, after: Records, command: Command) -> Bool {
  every id, kind in after.kinds {
    if before.kinds.get(id) is some(earlier) {
      is_stocked_after(earlier, request_for(command, id), kind)
    } else {
      command is :add_kind(_, pieces, count)
        and every number: Int { kind.stock.items.has(number) == (1 <= number <= count) }
        and every _, item in kind.stock.items {
          item.pieces == pieces and item.place is not :repair(_)
        }
    }
  }
}

pub spec fn is_stocked_after(before: Kind, request: Request?, after: Kind) -> Bool {
  (earlier, later) = (before.stock.items, after.stock.items)
  (request is not some(:add_item(_)) or any number, _ in later { not earlier.has(number) })
    and every number, item in later {
      if earlier.get(number) is some(was) {
        item.place is not :repair(_)
          or was.place is :repair(_)
          or (request is some(:take_back(which, _, _) | :inspect(which, _)) and which == number)
      } else {
        request is some(:add_item(pieces))
          and item.pieces == pieces
          and item.place is not :repair(_)
          and every other, _ in later { other == number or earlier.has(other) }
      }
    }
}

// What a command asks of one kind of tool, if anything.
pub spec fn request_for(command: Command, id: KindId) -> Request? {
  if command is :for_kind(asked, request) and asked == id { request } else { none }
}

// A copy stays set aside through its last day, unless its member is suspended, or the command is
// about it or them.
pub spec fn no_hold_was_cut_short(before: Records, after: Records, command: Command) -> Bool {
  every id, kind in before.kinds {
    every number, item in kind.stock.items {
      if item.place is :set_aside(hold)
          and after.today <= hold.until
          and not after.is_suspended(hold.member) {
        (command is :for_kind(asked, request)
            and asked == id
            and concerns(request, number, hold.member))
          or (after.kinds.get(id) is some(later) and is_still_for(later, number, hold.member))
      }
    }
  }
}

// `changes.has_full_pickups` says what becomes of its last day and its marks.
pub spec fn is_still_for(kind: Kind, number: Int, member: MemberId) -> Bool {
  kind.stock.items.get(number)?.place is some(:set_aside(hold))
    and hold.member == member
    and kind.line.has_active(member)
}

pub spec fn concerns(request: Request, number: Int, member: MemberId) -> Bool {
  match request {
    :leave(who) | :pause(who, _) | :lend(_, who) | :mark_told(who, _) => who == member
    :inspect(which, _) | :retire(which) => which == number
    else => false
  }
}

// A member who was told to come has a copy waiting or a reminder, unless they collected it, gave it
// up or let it run out.
pub spec fn nobody_comes_for_nothing(before: Records, after: Records, command: Command) -> Bool {
  every id, kind in before.kinds {
    every _, item in kind.stock.items {
      if item.place is :set_aside(hold) and hold.is_told {
        (request_for(command, id) is some(:lend(_, who) | :leave(who) | :pause(who, _))
            and who == hold.member)
          or (hold.until < after.today and not after.is_suspended(hold.member))
          or (after.kinds.get(id) is some(later) and has_copy_or_reminder(later, hold.member))
      }
    }
  }
}

spec fn has_copy_or_reminder(kind: Kind, member: MemberId) -> Bool {
  kind.stock.has_hold_for(member) or kind.line.has_reminder(member)
}

// A new record can never take the place of one that's on file.
pub fn is_next_id_unused(records: Records) -> Bool {
  records.members.all((id, _) => Int(id) < records.next_id)
    and records.kinds.all((id, _) => Int(id) < records.next_id)
}

// Every loan, every wait and every copy that's set aside belongs to a member who's on file.
pub fn has_no_stranger(records: Records) -> Bool {
  records.kinds.all((_, kind) => is_for_members(records, kind))
}

pub fn is_for_members(records: Records, kind: Kind) -> Bool {
  kind.line.waits.all(wait => records.members.has(wait.member))
    and kind.stock.items.all((_, item) => match item.place {
      :lent(loan) => records.members.has(loan.member)
      :set_aside(hold) => records.members.has(hold.member)
      :shelf | :repair(_) => true
    })
}

// A new member inherits nobody's loan, pickup or place in line.
pub spec fn newcomers_have_nothing(before: Records, after: Records) -> Bool {
  every member, _ in after.members { before.members.has(member) or has_nothing(after, member) }
}

// A copy is only ever set aside for someone who's in its line.
pub spec fn has_nothing(records: Records, member: MemberId) -> Bool {
  every _, kind in records.kinds {
    not kind.stock.is_lent_to(member) and not kind.line.has(member)
  }
}

// Two members, or two tools, have names that read alike only if both had those names before.
pub spec fn has_no_new_namesakes(before: Records, after: Records) -> Bool {
  (every a, first in after.members {
    every b, second in after.members {
      if a != b and allowed.read_alike(first.name, second.name) {
        before.members.get(a)?.name == first.name and before.members.get(b)?.name == second.name
      }
    }
  })
    and every a, first in after.kinds {
      every b, second in after.kinds {
        if a != b and allowed.read_alike(first.details.name, second.details.name) {
          before.kinds.get(a)?.details.name == first.details.name
            and before.kinds.get(b)?.details.name == second.details.name
        }
      }
    }
}
