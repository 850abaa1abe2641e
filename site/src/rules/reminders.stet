// Just who has to be told that a copy is no longer ready, and the stages by which that's proved.
// Only claims use these.
import ./basics { MemberId }
import ./changes
import ./commands { Command, Request }
import ./holds
import ./kinds { Kind }
import ./lines { Line, same_order }
import ./promises { request_for }
import ./records { Records }
import ./stocks { Stock }

// A reminder begins when a member who was told is left waiting without a copy. It lasts until it's
// ticked off, or they have another copy, or they're out of the line.
pub spec fn changed_as_asked(before: Records, after: Records, command: Command) -> Bool {
  every id, kind in after.kinds {
    if before.kinds.get(id) is some(earlier) { are_after(earlier, request_for(command, id), kind) }
  }
}

spec fn are_after(earlier: Kind, request: Request?, kind: Kind) -> Bool {
  every wait in kind.line.waits {
    is_due = is_kept(earlier.line, request, wait.member)
      or (earlier.stock.has_told(wait.member) and wait.pause is none)
    (wait.reminder is not none) == (is_due and not kind.stock.has_hold_for(wait.member))
  }
}

spec fn is_kept(earlier: Line, request: Request?, member: MemberId) -> Bool {
  earlier.has_reminder(member) and request != :call_off(member)
}

// The first stage is that a command itself can only tick one off.
pub spec fn are_unsettled(before: Records, between: Records, command: Command) -> Bool {
  every id, kind in between.kinds {
    if before.kinds.get(id) is some(earlier) {
      are_kept(earlier.line, request_for(command, id), kind.line)
    }
  }
}

pub spec fn are_kept(earlier: Line, request: Request?, line: Line) -> Bool {
  opaque
  every wait in line.waits {
    (wait.reminder is not none) == is_kept(earlier, request, wait.member)
  }
}

// The second is that settling the line does the rest.
pub spec fn are_settled(unsettled: Line, earlier: Stock, kind: Kind) -> Bool {
  opaque
  every wait in kind.line.waits {
    is_due =
      unsettled.has_reminder(wait.member) or (earlier.has_told(wait.member) and wait.pause is none)
    (wait.reminder is not none) == (is_due and not kind.stock.has_hold_for(wait.member))
  }
}

pub proof fn both_stages_remind(
  before: Records,
  command: Command,
  between: Records,
  after: Records,
) {
  require are_unsettled(before, between, command)
  require every id, later in after.kinds {
    between.kinds.get(id) is some(kind)
      and same_order(later.line, kind.line)
      and if before.kinds.get(id) is some(earlier) { are_settled(kind.line, earlier.stock, later) }
  }

  claim changed_as_asked(before, after, command)
}

// A member who didn't collect or leave is still in the line.
proof fn stays_in_line(earlier: Line, request: Request?, line: Line, member: MemberId) {
  require promises.is_line_after(earlier, request, line)
  claim if earlier.has(member)
      and not (request is some(:lend(_, who) | :leave(who)) and who == member) {
    line.has(member)
  }
}

pub proof fn leaves_nobody_out(before: Records, command: Command, after: Records) {
  require every _, kind in before.kinds { holds.are_all_current(kind, before.today) }
  require every id, kind in before.kinds { after.kinds.has(id) or kind.line.waits.is_empty() }
  require promises.lines_changed_as_asked(before, after, command)
  require changes.paused_as_asked(before, after, command)
  require if command is :turn_to(day) { after.today == day }
  require changed_as_asked(before, after, command)
  claim promises.nobody_comes_for_nothing(before, after, command)

  prove every id, kind in before.kinds {
    every wait in kind.line.waits {
      (request_for(command, id) is some(:lend(_, who) | :leave(who)) and who == wait.member)
        or after.kinds[id].line.has(wait.member)
    }
  } by {
    stays_in_line(kind.line, request_for(command, id), after.kinds[id].line, wait.member)
  }
}
