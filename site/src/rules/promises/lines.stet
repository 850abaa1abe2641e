// Everyone's place in line, and their pauses.
part of promises

pub fn has_no_waiting_borrower(kind: Kind) -> Bool {
  kind.stock.items.all((_, item) => not (item.place is :lent(loan) and kind.line.has(loan.member)))
}

pub spec fn everyone_kept_their_place(before: Records, after: Records) -> Bool {
  every id, kind in before.kinds {
    if after.kinds.get(id) is some(later) {
      same_order(later.line, kind.line)
    } else {
      kind.line.waits.is_empty()
    }
  }
}

// Whoever joins goes to the back, and whoever leaves or borrows is taken out. Nobody else moves,
// in that line or in any other, and a new tool's line is empty.
pub spec fn lines_changed_as_asked(before: Records, after: Records, command: Command) -> Bool {
  every id, kind in after.kinds {
    if before.kinds.get(id) is some(earlier) {
      is_line_after(earlier.line, request_for(command, id), kind.line)
    } else {
      kind.line.waits.is_empty()
    }
  }
}

pub spec fn is_line_after(before: Line, request: Request?, after: Line) -> Bool {
  members_of(after) == match request {
    some(:join(member)) => members_of(before) + [member]
    some(:leave(member) | :lend(_, member)) => members_of(before).filter(other => other != member)
    else => members_of(before)
  }
}

// Who is in the line, from the front.
pub spec fn members_of(line: Line) -> [MemberId] { line.waits.map(wait => wait.member) }

// Whether both lines have the same people in the same places.
pub spec fn same_order(a: Line, b: Line) -> Bool {
  a.waits.size == b.waits.size
    and every i in 0..a.waits.size { a.waits[i].member == b.waits[i].member }
}

pub fn has_no_stale_pause(kind: Kind, today: Day) -> Bool {
  not kind.line.waits.any(wait => wait.pause is some(:until(day)) and day <= today)
}

// A wait is paused or resumed just when its member asks, misses a pickup, or is due back.
pub spec fn paused_as_asked(before: Records, after: Records, command: Command) -> Bool {
  every id, kind in after.kinds {
    if before.kinds.get(id) is some(earlier) {
      if command is :turn_to(day) {
        has_pauses_on(day, after.members, earlier, kind.line)
      } else {
        has_pauses_after(earlier.line, request_for(command, id), kind.line)
      }
    }
  }
}

pub spec fn has_pauses_after(earlier: Line, request: Request?, line: Line) -> Bool {
  every wait in line.waits {
    match request {
      some(:pause(who, some(day))) if who == wait.member => wait.pause == :until(day)
      some(:pause(who, none)) if who == wait.member => wait.pause == :until_resumed
      some(:join(who) | :resume(who)) if who == wait.member => wait.pause is none
      else => earlier.waits.any(was => was.member == wait.member and was.pause == wait.pause)
    }
  }
}

// A suspended member couldn't have collected, and so has missed nothing.
pub spec fn has_pauses_on(
  today: Day,
  members: Map<MemberId, Member>,
  earlier: Kind,
  line: Line,
) -> Bool {
  opaque
  every i, was in earlier.line.waits {
    line.waits.get(i) is some(wait)
      and if has_missed_pickup(earlier, was.member, today)
          and members.get(was.member)?.is_suspended != true {
            wait.pause is some(:missed_pickup(_))
          } else if was.pause is some(:until(day)) and day <= today {
            wait.pause is none
          } else {
            wait.pause == was.pause
          }
  }
}

pub spec fn has_missed_pickup(kind: Kind, member: MemberId, today: Day) -> Bool {
  any _, item in kind.stock.items {
    item.place is :set_aside(hold) and hold.member == member and hold.until < today
  }
}
