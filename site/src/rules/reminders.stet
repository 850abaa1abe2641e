// Just who has to be told that a copy is no longer ready. Only claims use these.
import ./basics { MemberId }
import ./commands { Command, Request }
import ./kinds { Kind }
import ./lines { Line }
import ./promises { request_for }
import ./records { Records }

// A reminder begins when a member who was told is left waiting without a copy. It lasts until it's
// ticked off, or they have another copy, or they're out of the line.
pub spec fn changed_as_asked(before: Records, after: Records, command: Command) -> Bool {
  every id, kind in after.kinds {
    if before.kinds.get(id) is some(earlier) { are_after(earlier, request_for(command, id), kind) }
  }
}

spec fn are_after(earlier: Kind, request: Request?, kind: Kind) -> Bool {
  every wait in kind.line.waits {
    is_due = keeps_reminder(earlier.line, request, wait.member)
      or (earlier.stock.has_told(wait.member) and wait.pause is none)
    (wait.reminder is not none) == (is_due and not kind.stock.has_hold_for(wait.member))
  }
}

pub spec fn keeps_reminder(earlier: Line, request: Request?, member: MemberId) -> Bool {
  earlier.has_reminder(member) and request != :call_off(member)
}
