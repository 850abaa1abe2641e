// Just who has to be told that a copy is no longer ready.
part of promises

// A reminder begins when a member who was told is left waiting without a copy. It lasts until it's
// ticked off, or they have another copy, or they're out of the line.
pub spec fn reminded_as_asked(before: Records, after: Records, command: Command) -> Bool {
  every id, kind in after.kinds {
    if before.kinds.get(id) is some(earlier) {
      has_reminders_after(earlier, request_for(command, id), kind)
    }
  }
}

spec fn has_reminders_after(earlier: Kind, request: Request?, kind: Kind) -> Bool {
  every wait in kind.line.waits {
    is_due = keeps_reminder(earlier.line, request, wait.member)
      or (earlier.stock.has_told(wait.member) and wait.pause is none)
    (wait.reminder is not none) == (is_due and not kind.stock.has_hold_for(wait.member))
  }
}

pub spec fn keeps_reminder(earlier: Line, request: Request?, member: MemberId) -> Bool {
  earlier.has_reminder(member) and request != :call_off(member)
}

// A member who was told to come has a copy waiting or a reminder, unless they collected it, gave it
// up or let it run out.
pub spec fn nobody_comes_for_nothing(before: Records, after: Records, command: Command) -> Bool {
  every id, kind in before.kinds {
    every _, item in kind.stock.items {
      if item.place is :set_aside(hold) and hold.is_told {
        (request_for(command, id) is some(:lend(_, who) | :leave(who) | :pause(who, _))
            and who == hold.member)
          or (hold.until < after.today and not after.is_suspended(hold.member))
          or (after.kinds.get(id) is some(later) and has_copy_or_reminder(later, hold.member))
      }
    }
  }
}

spec fn has_copy_or_reminder(kind: Kind, member: MemberId) -> Bool {
  kind.stock.has_hold_for(member) or kind.line.has_reminder(member)
}
