// What a command does to pauses and holds by itself, before the lines are settled.
part of steps

pub spec fn is_unsettled(before: Records, between: Records, command: Command) -> Bool {
  every id, kind in between.kinds {
    if before.kinds.get(id) is some(earlier) {
      promises.has_pauses_after(earlier.line, promises.request_for(command, id), kind.line)
        and has_no_shelved_hold(earlier, kind)
        and has_holds_after(earlier, promises.request_for(command, id), kind, between.opening)
    }
  }
}

// A command sets nothing aside by itself.
pub spec fn has_holds_after(
  earlier: Kind,
  request: Request?,
  kind: Kind,
  opening: Opening,
) -> Bool {
  every number, item in kind.stock.items {
    if item.place is :set_aside(hold) {
      earlier.stock.items.get(number)?.place is some(:set_aside(was))
        and hold == promises.moved_hold(promises.marked(was, request), opening)
    }
  }
}

pub spec fn has_no_new_hold(before: Kind, after: Kind) -> Bool {
  every member: MemberId {
    if after.stock.has_hold_for(member) { before.stock.has_hold_for(member) }
  }
}

// A command that put a held copy back on the shelf would start its days again.
pub spec fn has_no_shelved_hold(earlier: Kind, kind: Kind) -> Bool {
  every number, item in earlier.stock.items {
    if item.place is :set_aside(_) { kind.stock.items.get(number)?.place != :shelf }
  }
}

// A change of day leaves the lines, and who has missed a pickup, for settling to deal with.
pub spec fn has_same_waits(before: Records, between: Records) -> Bool {
  every id, kind in between.kinds {
    before.kinds.get(id) is some(earlier)
      and identical(kind.line, earlier.line)
      and every member: MemberId {
        promises.has_missed_pickup(kind, member, between.today)
          == promises.has_missed_pickup(earlier, member, between.today)
      }
  }
}
