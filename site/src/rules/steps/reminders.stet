// Why just the right members get reminders.
part of steps

// The first stage is that a command itself can only tick one off.
pub spec fn has_unsettled_reminders(before: Records, between: Records, command: Command) -> Bool {
  every id, kind in between.kinds {
    if before.kinds.get(id) is some(earlier) {
      only_ticks_off(earlier.line, promises.request_for(command, id), kind.line)
    }
  }
}

pub spec fn only_ticks_off(earlier: Line, request: Request?, line: Line) -> Bool {
  opaque
  every wait in line.waits {
    (wait.reminder is not none) == promises.keeps_reminder(earlier, request, wait.member)
  }
}

// The second is that settling the line does the rest.
pub spec fn has_settled_reminders(unsettled: Line, earlier: Stock, kind: Kind) -> Bool {
  opaque
  every wait in kind.line.waits {
    is_due =
      unsettled.has_reminder(wait.member) or (earlier.has_told(wait.member) and wait.pause is none)
    (wait.reminder is not none) == (is_due and not kind.stock.has_hold_for(wait.member))
  }
}

pub proof fn both_stages_remind(
  before: Records,
  command: Command,
  between: Records,
  after: Records,
) {
  require has_unsettled_reminders(before, between, command)
  require every id, later in after.kinds {
    between.kinds.get(id) is some(kind)
      and promises.same_order(later.line, kind.line)
      and if before.kinds.get(id) is some(earlier) {
        has_settled_reminders(kind.line, earlier.stock, later)
      }
  }

  claim promises.reminded_as_asked(before, after, command)
}

// A member who didn't collect or leave is still in the line.
proof fn stays_in_line(earlier: Line, request: Request?, line: Line, member: MemberId) {
  require promises.is_line_after(earlier, request, line)
  claim if earlier.has(member)
      and not (request is some(:lend(_, who) | :leave(who)) and who == member) {
    line.has(member)
  }
}

pub proof fn leaves_nobody_out(before: Records, command: Command, after: Records) {
  require every _, kind in before.kinds { promises.has_only_current_holds(kind, before.today) }
  require every id, kind in before.kinds { after.kinds.has(id) or kind.line.waits.is_empty() }
  require promises.lines_changed_as_asked(before, after, command)
  require promises.paused_as_asked(before, after, command)
  require if command is :turn_to(day) { after.today == day }
  require promises.reminded_as_asked(before, after, command)
  claim promises.nobody_comes_for_nothing(before, after, command)

  prove every id, kind in before.kinds {
    every wait in kind.line.waits {
      (promises.request_for(command, id) is some(:lend(_, who) | :leave(who))
          and who == wait.member)
        or after.kinds[id].line.has(wait.member)
    }
  } by {
    stays_in_line(kind.line, promises.request_for(command, id), after.kinds[id].line, wait.member)
  }
}
