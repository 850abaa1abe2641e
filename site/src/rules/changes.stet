// Just what a command may change of the facts that decide who's eligible: the date, the members,
// their pauses and their loans. Without these, the desk could keep its promises by quietly pausing
// or suspending someone. Only claims use them.
import ./basics { Day, KindId, MemberId }
import ./closing
import ./commands { Command, Request }
import ./holds
import ./items { Hold, Loan }
import ./kinds { Kind }
import ./lines { Line, same_order }
import ./next_up
import ./opening { Opening }
import ./promises { has_missed_pickup, is_stocked_after, request_for, stocked_as_asked }
import ./records { Member, Records }
import ./stocks { same_loans_and_repairs }

// The date, the settings, the members and each tool's details change only as they're told to.
pub spec fn filed_as_asked(before: Records, after: Records, command: Command) -> Bool {
  after.today == (if command is :turn_to(day) { day } else { before.today })
    and after.pickup_days
      == (if command is :set_pickup_days(days) { days } else { before.pickup_days })
    and is_opening_after(before.opening, command, after.opening)
    and every id: MemberId {
      match command {
        :add_member(member) if Int(id) == before.next_id => after.members.get(id) == member
        :change_member(asked, member) if asked == id => after.members.get(id) == member
        :remove_member(asked) if asked == id => not after.members.has(id)
        else => after.members.get(id) == before.members.get(id)
      }
    }
    and every id: KindId {
      filed = after.kinds.get(id)?.details
      match command {
        :add_kind(details, _, _) if Int(id) == before.next_id => filed == details
        :change_kind(asked, details) if asked == id => filed == details
        :remove_kind(asked) if asked == id => filed is none
        else => filed == before.kinds.get(id)?.details
      }
    }
}

spec fn is_opening_after(before: Opening, command: Command, after: Opening) -> Bool {
  match command {
    :set_weekdays(weekdays) => after.weekdays == weekdays and after.closures == before.closures
    :add_closure(closure) =>
      after.weekdays == before.weekdays and after.closures == before.closures + [closure]
    :remove_closure(closure) => after.weekdays == before.weekdays
      and before.closures.find(closure) is some(at)
      and after.closures == before.closures[..at] + before.closures[at + 1..]
    else => identical(after, before)
  }
}

// Lending and renewing give a full period from today, a chosen date moves on to an open day, taking
// back ends the loan, and no other command makes one.
pub spec fn lent_as_asked(before: Records, after: Records, command: Command) -> Bool {
  every id, kind in after.kinds {
    if before.kinds.get(id) is some(earlier) {
      has_loans_after(earlier, request_for(command, id), kind, before)
    } else {
      every _, item in kind.stock.items { item.place is not :lent(_) }
    }
  }
}

spec fn new_due_day(records: Records, kind: Kind) -> Day {
  records.opening.due_day(records.today, kind.details.loan_days)
}

pub spec fn has_loans_after(earlier: Kind, request: Request?, kind: Kind, before: Records) -> Bool {
  due = new_due_day(before, earlier)
  every number, item in kind.stock.items {
    previous = earlier.stock.items.get(number)?.place
    match request {
      some(:lend(which, member) | :renew(which, member)) if which == number =>
        item.place is :lent(loan) and loan.member == member and loan.due == due
      some(:change_due(which, _, day)) if which == number => previous is some(:lent(was))
        and item.place == :lent(Loan { ..was, due: before.opening.next_open(day) })
      some(:take_back(which, _, _)) if which == number => item.place is not :lent(_)
      else => item.place is not :lent(_) or previous == item.place
    }
  }
}

// A wait is paused or resumed just when its member asks, misses a pickup, or is due back.
pub spec fn paused_as_asked(before: Records, after: Records, command: Command) -> Bool {
  every id, kind in after.kinds {
    if before.kinds.get(id) is some(earlier) {
      if command is :turn_to(day) {
        has_pauses_on(day, after.members, earlier, kind.line)
      } else {
        has_pauses_after(earlier.line, request_for(command, id), kind.line)
      }
    }
  }
}

pub spec fn has_pauses_after(earlier: Line, request: Request?, line: Line) -> Bool {
  every wait in line.waits {
    match request {
      some(:pause(who, some(day))) if who == wait.member => wait.pause == :until(day)
      some(:pause(who, none)) if who == wait.member => wait.pause == :until_resumed
      some(:join(who) | :resume(who)) if who == wait.member => wait.pause is none
      else => earlier.waits.any(was => was.member == wait.member and was.pause == wait.pause)
    }
  }
}

// A suspended member couldn't have collected, and so has missed nothing.
pub spec fn has_pauses_on(
  today: Day,
  members: Map<MemberId, Member>,
  earlier: Kind,
  line: Line,
) -> Bool {
  opaque
  every i, was in earlier.line.waits {
    line.waits.get(i) is some(wait)
      and if has_missed_pickup(earlier, was.member, today)
          and members.get(was.member)?.is_suspended != true {
            wait.pause is some(:missed_pickup(_))
          } else if was.pause is some(:until(day)) and day <= today {
            wait.pause is none
          } else {
            wait.pause == was.pause
          }
  }
}

// A copy that's newly set aside has the full pickup period, and its member has yet to be told. Any
// other keeps its last day unless that's closed, and its marks unless they're changed.
pub spec fn has_full_pickups(before: Records, after: Records, command: Command) -> Bool {
  every id, kind in after.kinds {
    if before.kinds.get(id) is some(earlier) {
      has_pickups_after(earlier, request_for(command, id), kind, after.opening, new_last_day(after))
    }
  }
}

pub spec fn new_last_day(records: Records) -> Day {
  records.opening.last_to_collect(records.today, records.pickup_days)
}

spec fn has_pickups_after(
  earlier: Kind,
  request: Request?,
  kind: Kind,
  opening: Opening,
  until: Day,
) -> Bool {
  every number, item in kind.stock.items {
    if item.place is :set_aside(hold) {
      match earlier.stock.items.get(number)?.place {
        some(:set_aside(was)) if was.member == hold.member =>
          hold == closing.moved_hold(marked(was, request), opening)
        else => hold == Hold { member: hold.member, until }
      }
    }
  }
}

// A new date is to be told until it's ticked off, or the pickup is no longer marked as told.
spec fn marked(hold: Hold, request: Request?) -> Hold {
  match request {
    some(:mark_told(who, is_told)) if who == hold.member => Hold {
      ..hold,
      is_told,
      has_new_date: is_told and hold.has_new_date,
    }
    some(:tell_new_date(who)) if who == hold.member => Hold { ..hold, has_new_date: false }
    else => hold
  }
}

// A command sets nothing aside by itself.
pub spec fn has_holds_after(
  earlier: Kind,
  request: Request?,
  kind: Kind,
  opening: Opening,
) -> Bool {
  every number, item in kind.stock.items {
    if item.place is :set_aside(hold) {
      earlier.stock.items.get(number)?.place is some(:set_aside(was))
        and hold == closing.moved_hold(marked(was, request), opening)
    }
  }
}

// Settling a line makes holds and ends them, but changes none.
pub spec fn has_new_holds_until(day: Day, earlier: Kind, kind: Kind) -> Bool {
  every number, item in kind.stock.items {
    if item.place is :set_aside(hold) {
      match earlier.stock.items.get(number)?.place {
        some(:set_aside(was)) if was.member == hold.member => hold == was
        else => hold == Hold { member: hold.member, until: day }
      }
    }
  }
}

// These lemmas show that settling a line, which turns `kind` into `later`, keeps what a command
// did.
proof fn stock_is_kept(earlier: Kind, request: Request?, kind: Kind, later: Kind) {
  require is_stocked_after(earlier, request, kind)
  require same_loans_and_repairs(later.stock, kind.stock)
  claim is_stocked_after(earlier, request, later)
}

proof fn pickups_are_kept(
  earlier: Kind,
  request: Request?,
  kind: Kind,
  later: Kind,
  opening: Opening,
  until: Day,
) {
  require has_holds_after(earlier, request, kind, opening) and has_no_shelved_hold(earlier, kind)
  require same_loans_and_repairs(later.stock, kind.stock)
    and has_new_holds_until(until, kind, later)
  claim has_pickups_after(earlier, request, later, opening, until)
}

// A command that put a held copy back on the shelf would start its days again.
pub spec fn has_no_shelved_hold(earlier: Kind, kind: Kind) -> Bool {
  every number, item in earlier.stock.items {
    if item.place is :set_aside(_) { kind.stock.items.get(number)?.place != :shelf }
  }
}

pub proof fn settling_keeps_holds(
  before: Records,
  command: Command,
  between: Records,
  after: Records,
) {
  require promises.no_hold_was_cut_short(before, between, command)
  require after.today == between.today and identical(after.members, between.members)
  require is_unsettled(before, between, command)
  require every id, kind in between.kinds {
    after.kinds.get(id) is some(later) and holds.kept_unless_suspended(between, kind, later)
  }

  claim promises.no_hold_was_cut_short(before, after, command)
}

pub proof fn settling_keeps_lines(
  before: Records,
  command: Command,
  between: Records,
  after: Records,
) {
  require promises.lines_changed_as_asked(before, between, command)
  require every id, later in after.kinds {
    between.kinds.get(id) is some(kind) and same_order(later.line, kind.line)
  }

  claim promises.lines_changed_as_asked(before, after, command)
}

pub proof fn settling_keeps(before: Records, command: Command, between: Records, after: Records) {
  require closing.may_move_loans(before, command) or lent_as_asked(before, between, command)
  require is_unsettled(before, between, command)
  require stocked_as_asked(before, between, command)
  require if command is :turn_to(day) {
    has_same_waits(before, between) and between.today == day
  } else {
    next_up.is_ready_to_settle(before, between)
  }

  require after.today == between.today and identical(after.opening, between.opening)
  require every id, later in after.kinds {
    between.kinds.get(id) is some(kind)
      and same_order(later.line, kind.line)
      and same_loans_and_repairs(later.stock, kind.stock)
      and has_pauses_on(after.today, after.members, kind, later.line)
      and has_new_holds_until(new_last_day(after), kind, later)
  }

  claim closing.may_move_loans(before, command) or lent_as_asked(before, after, command)
  claim paused_as_asked(before, after, command)
  claim has_full_pickups(before, after, command)
  claim stocked_as_asked(before, after, command)

  prove every id, later in after.kinds {
    if before.kinds.has(id) {
      is_stocked_after(before.kinds[id], request_for(command, id), later)
    }
  } by {
    stock_is_kept(before.kinds[id], request_for(command, id), between.kinds[id], later)
  }

  prove every id, later in after.kinds {
    if before.kinds.has(id) and not closing.may_move_loans(before, command) {
      has_loans_after(before.kinds[id], request_for(command, id), later, before)
    }
  }

  prove every id, later in after.kinds {
    if before.kinds.has(id) {
      has_pickups_after(
        before.kinds[id],
        request_for(command, id),
        later,
        after.opening,
        new_last_day(after),
      )
    }
  } by {
    pickups_are_kept(
      before.kinds[id],
      request_for(command, id),
      between.kinds[id],
      later,
      after.opening,
      new_last_day(after),
    )
  }
}

// A change of day leaves the lines, and who has missed a pickup, for settling to deal with.
pub spec fn has_same_waits(before: Records, between: Records) -> Bool {
  every id, kind in between.kinds {
    before.kinds.get(id) is some(earlier)
      and identical(kind.line, earlier.line)
      and every member: MemberId {
        has_missed_pickup(kind, member, between.today)
          == has_missed_pickup(earlier, member, between.today)
      }
  }
}

// What a command has done to pauses and holds, before the lines are settled.
pub spec fn is_unsettled(before: Records, between: Records, command: Command) -> Bool {
  every id, kind in between.kinds {
    if before.kinds.get(id) is some(earlier) {
      has_pauses_after(earlier.line, request_for(command, id), kind.line)
        and has_no_shelved_hold(earlier, kind)
        and has_holds_after(earlier, request_for(command, id), kind, between.opening)
    }
  }
}
