// Just what a command may change of the facts that decide who's eligible: the date, the members,
// their pauses and their loans. Without these, the desk could keep its promises by quietly pausing
// or suspending someone. Only claims use them.
import ./basics { Day, KindId, MemberId }
import ./closing
import ./commands { Command, Request }
import ./items { Hold, Loan }
import ./kinds { Kind }
import ./lines { Line }
import ./opening { Opening }
import ./promises { has_missed_pickup, request_for }
import ./records { Member, Records }

// The date, the settings, the members and each tool's details change only as they're told to.
pub spec fn filed_as_asked(before: Records, after: Records, command: Command) -> Bool {
  after.today == (if command is :turn_to(day) { day } else { before.today })
    and after.pickup_days
      == (if command is :set_pickup_days(days) { days } else { before.pickup_days })
    and is_opening_after(before.opening, command, after.opening)
    and every id: MemberId {
      match command {
        :add_member(member) if Int(id) == before.next_id => after.members.get(id) == member
        :change_member(asked, member) if asked == id => after.members.get(id) == member
        :remove_member(asked) if asked == id => not after.members.has(id)
        else => after.members.get(id) == before.members.get(id)
      }
    }
    and every id: KindId {
      filed = after.kinds.get(id)?.details
      match command {
        :add_kind(details, _, _) if Int(id) == before.next_id => filed == details
        :change_kind(asked, details) if asked == id => filed == details
        :remove_kind(asked) if asked == id => filed is none
        else => filed == before.kinds.get(id)?.details
      }
    }
}

spec fn is_opening_after(before: Opening, command: Command, after: Opening) -> Bool {
  match command {
    :set_weekdays(weekdays) => after.weekdays == weekdays and after.closures == before.closures
    :add_closure(closure) =>
      after.weekdays == before.weekdays and after.closures == before.closures + [closure]
    :remove_closure(closure) => after.weekdays == before.weekdays
      and before.closures.find(closure) is some(at)
      and after.closures == before.closures[..at] + before.closures[at + 1..]
    else => identical(after, before)
  }
}

// Lending and renewing give a full period from today, a chosen date moves on to an open day, taking
// back ends the loan, and no other command makes one.
pub spec fn lent_as_asked(before: Records, after: Records, command: Command) -> Bool {
  every id, kind in after.kinds {
    if before.kinds.get(id) is some(earlier) {
      has_loans_after(earlier, request_for(command, id), kind, before)
    } else {
      every _, item in kind.stock.items { item.place is not :lent(_) }
    }
  }
}

spec fn new_due_day(records: Records, kind: Kind) -> Day {
  records.opening.due_day(records.today, kind.details.loan_days)
}

pub spec fn has_loans_after(earlier: Kind, request: Request?, kind: Kind, before: Records) -> Bool {
  due = new_due_day(before, earlier)
  every number, item in kind.stock.items {
    previous = earlier.stock.items.get(number)?.place
    match request {
      some(:lend(which, member) | :renew(which, member)) if which == number =>
        item.place is :lent(loan) and loan.member == member and loan.due == due
      some(:change_due(which, _, day)) if which == number => previous is some(:lent(was))
        and item.place == :lent(Loan { ..was, due: before.opening.next_open(day) })
      some(:take_back(which, _, _)) if which == number => item.place is not :lent(_)
      else => item.place is not :lent(_) or previous == item.place
    }
  }
}

// A wait is paused or resumed just when its member asks, misses a pickup, or is due back.
pub spec fn paused_as_asked(before: Records, after: Records, command: Command) -> Bool {
  every id, kind in after.kinds {
    if before.kinds.get(id) is some(earlier) {
      if command is :turn_to(day) {
        has_pauses_on(day, after.members, earlier, kind.line)
      } else {
        has_pauses_after(earlier.line, request_for(command, id), kind.line)
      }
    }
  }
}

pub spec fn has_pauses_after(earlier: Line, request: Request?, line: Line) -> Bool {
  every wait in line.waits {
    match request {
      some(:pause(who, some(day))) if who == wait.member => wait.pause == :until(day)
      some(:pause(who, none)) if who == wait.member => wait.pause == :until_resumed
      some(:join(who) | :resume(who)) if who == wait.member => wait.pause is none
      else => earlier.waits.any(was => was.member == wait.member and was.pause == wait.pause)
    }
  }
}

// A suspended member couldn't have collected, and so has missed nothing.
pub spec fn has_pauses_on(
  today: Day,
  members: Map<MemberId, Member>,
  earlier: Kind,
  line: Line,
) -> Bool {
  opaque
  every i, was in earlier.line.waits {
    line.waits.get(i) is some(wait)
      and if has_missed_pickup(earlier, was.member, today)
          and members.get(was.member)?.is_suspended != true {
            wait.pause is some(:missed_pickup(_))
          } else if was.pause is some(:until(day)) and day <= today {
            wait.pause is none
          } else {
            wait.pause == was.pause
          }
  }
}

// A copy that's newly set aside has the full pickup period, and its member has yet to be told. Any
// other keeps its last day unless that's closed, and its marks unless they're changed.
pub spec fn has_full_pickups(before: Records, after: Records, command: Command) -> Bool {
  every id, kind in after.kinds {
    if before.kinds.get(id) is some(earlier) {
      has_pickups_after(earlier, request_for(command, id), kind, after.opening, new_last_day(after))
    }
  }
}

pub spec fn new_last_day(records: Records) -> Day {
  records.opening.last_to_collect(records.today, records.pickup_days)
}

pub spec fn has_pickups_after(
  earlier: Kind,
  request: Request?,
  kind: Kind,
  opening: Opening,
  until: Day,
) -> Bool {
  every number, item in kind.stock.items {
    if item.place is :set_aside(hold) {
      match earlier.stock.items.get(number)?.place {
        some(:set_aside(was)) if was.member == hold.member =>
          hold == closing.moved_hold(marked(was, request), opening)
        else => hold == Hold { member: hold.member, until }
      }
    }
  }
}

// A new date is to be told until it's ticked off, or the pickup is no longer marked as told.
pub spec fn marked(hold: Hold, request: Request?) -> Hold {
  match request {
    some(:mark_told(who, is_told)) if who == hold.member => Hold {
      ..hold,
      is_told,
      has_new_date: is_told and hold.has_new_date,
    }
    some(:tell_new_date(who)) if who == hold.member => Hold { ..hold, has_new_date: false }
    else => hold
  }
}
