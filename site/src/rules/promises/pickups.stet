// How long a copy stays set aside.
part of promises

pub fn has_no_expired_hold(records: Records) -> Bool {
  records.kinds.all((_, kind) => {
    not kind.stock.items.any(
      (_, item) => item.place is :set_aside(hold) and hold.until < records.today
    )
  })
}

pub fn has_only_current_holds(kind: Kind, today: Day) -> Bool {
  kind.stock.items.all((_, item) => {
    if item.place is :set_aside(hold) { holds.is_current(hold, kind.line, today) } else { true }
  })
}

pub spec fn has_no_suspended_holder(records: Records) -> Bool {
  every _, kind in records.kinds { is_held_for_nobody_suspended(records, kind) }
}

pub spec fn is_held_for_nobody_suspended(records: Records, kind: Kind) -> Bool {
  every _, item in kind.stock.items {
    if item.place is :set_aside(hold) { records.members.get(hold.member)?.is_suspended != true }
  }
}

// A copy stays set aside through its last day, unless its member is suspended, or the command is
// about it or them.
pub spec fn no_hold_was_cut_short(before: Records, after: Records, command: Command) -> Bool {
  every id, kind in before.kinds {
    every number, item in kind.stock.items {
      if item.place is :set_aside(hold)
          and after.today <= hold.until
          and not after.is_suspended(hold.member) {
        (command is :for_kind(asked, request)
            and asked == id
            and concerns(request, number, hold.member))
          or (after.kinds.get(id) is some(later) and is_still_for(later, number, hold.member))
      }
    }
  }
}

// `has_full_pickups` says what becomes of its last day and its marks.
pub spec fn is_still_for(kind: Kind, number: Int, member: MemberId) -> Bool {
  kind.stock.items.get(number)?.place is some(:set_aside(hold))
    and hold.member == member
    and kind.line.has_active(member)
}

pub spec fn concerns(request: Request, number: Int, member: MemberId) -> Bool {
  match request {
    :leave(who) | :pause(who, _) | :lend(_, who) | :mark_told(who, _) => who == member
    :inspect(which, _) | :retire(which) => which == number
    else => false
  }
}

// A copy that's newly set aside has the full pickup period, and its member has yet to be told. Any
// other keeps its last day unless that's closed, and its marks unless they're changed.
pub spec fn has_full_pickups(before: Records, after: Records, command: Command) -> Bool {
  every id, kind in after.kinds {
    if before.kinds.get(id) is some(earlier) {
      has_pickups_after(earlier, request_for(command, id), kind, after.opening, new_last_day(after))
    }
  }
}

pub spec fn new_last_day(records: Records) -> Day {
  records.opening.last_to_collect(records.today, records.pickup_days)
}

pub spec fn has_pickups_after(
  earlier: Kind,
  request: Request?,
  kind: Kind,
  opening: Opening,
  until: Day,
) -> Bool {
  every number, item in kind.stock.items {
    if item.place is :set_aside(hold) {
      match earlier.stock.items.get(number)?.place {
        some(:set_aside(was)) if was.member == hold.member =>
          hold == moved_hold(marked(was, request), opening)
        else => hold == Hold { member: hold.member, until }
      }
    }
  }
}

// A new date is to be told until it's ticked off, or the pickup is no longer marked as told.
pub spec fn marked(hold: Hold, request: Request?) -> Hold {
  match request {
    some(:mark_told(who, is_told)) if who == hold.member => Hold {
      ..hold,
      is_told,
      has_new_date: is_told and hold.has_new_date,
    }
    some(:tell_new_date(who)) if who == hold.member => Hold { ..hold, has_new_date: false }
    else => hold
  }
}
