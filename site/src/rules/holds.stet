// Decides who gets each free copy, and passes uncollected ones down the line. The claims here are
// steps toward those on `Desk.apply`.
import ./basics { Day, MemberId }
import ./items { Hold }
import ./kinds { Kind }
import ./lines { Line }
import ./promises
import ./records { Records }
import ./steps
import ./stocks { Stock }

// Whether a hold still stands: it hasn't run out, and its member hasn't paused or left the line.
pub fn is_current(hold: Hold, line: Line, today: Day) -> Bool {
  today <= hold.until and line.has_active(hold.member)
}

// Brings one kind's holds up to date. `cleared` has the members who may borrow, `until` is the last
// day of a new hold, and `earlier` has the copies as they were before the command.
pub fn settle(
  edit kind: Kind,
  records: Records,
  cleared: Set<MemberId>,
  until: Day,
  earlier: Stock,
) {
  proved require records.today <= until
  proved require every id: MemberId { not (cleared.has(id) and records.is_suspended(id)) }
  claim steps.is_shared_out(kind, cleared) and promises.has_only_current_holds(kind, records.today)
  claim promises.is_held_for_nobody_suspended(records, kind)
  claim kind.details == old kind.details
  claim promises.has_pauses_on(records.today, records.members, old kind, kind.line)
  claim steps.has_new_holds_until(until, old kind, kind)
  claim promises.has_no_stale_pause(kind, records.today)
  claim if steps.is_up_to_date(old kind, records.today) {
    every i, wait in kind.line.waits { wait.pause == (old kind).line.waits[i].pause }
  }

  claim if promises.has_no_waiting_borrower(old kind) { promises.has_no_waiting_borrower(kind) }
  claim steps.served_in_order(old kind, kind, cleared)
  claim promises.same_order(kind.line, old kind.line)
  claim steps.same_loans_and_repairs(kind.stock, old kind.stock)
  claim steps.kept_unless_suspended(records, old kind, kind)
  claim steps.has_settled_reminders(old kind.line, earlier, kind)

  // This comes first, so that a suspended member never counts as having missed a pickup.
  kind.stock.keep_holds(hold => not records.is_suspended(hold.member))

  today = records.today
  kind.line.end_pauses(today)
  pause_no_shows(edit kind, today)
  release(edit kind, today)
  offer(edit kind, cleared, until)
  remind(edit kind, earlier, today)
}

// Someone who gives up a copy or misses it is paused, or out of the line. So anyone else who was
// told, and now has none, has had it taken from them.
fn remind(edit kind: Kind, earlier: Stock, today: Day) {
  kind.line.set_reminders(wait => {
    if kind.stock.has_hold_for(wait.member) { return none }
    if earlier.has_told(wait.member) and wait.pause is none { some(today) } else { wait.reminder }
  })
}

// Someone who didn't collect in time keeps their place. Their wait is paused, or the copy would
// come straight back to them.
fn pause_no_shows(edit kind: Kind, today: Day) {
  claim promises.same_order(kind.line, old kind.line)
    and identical(kind.stock.items, old kind.stock.items)
  claim steps.kept_current_holds(old kind, kind, today)
  claim every i, wait in kind.line.waits {
    if promises.has_missed_pickup(kind, wait.member, today) {
      wait.pause is some(:missed_pickup(_))
    } else {
      wait.pause == (old kind).line.waits[i].pause
    }
  }

  for _, item in kind.stock.items {
    if item.place is :set_aside(hold) and hold.until < today {
      kind.line.set_pause(hold.member, :missed_pickup(hold.until))
    }
  }
}

// Frees each copy whose hold no longer stands, and no other.
fn release(edit kind: Kind, today: Day) {
  claim promises.has_only_current_holds(kind, today)
  claim steps.same_loans_and_repairs(kind.stock, old kind.stock)
  claim identical(kind.line, old kind.line)
  claim every number, item in old kind.stock.items {
    if item.place is :set_aside(hold) and not is_current(hold, kind.line, today) {
      kind.stock.items.get(number)?.place == :shelf
    } else {
      kind.stock.items.get(number) == item
    }
  }

  kind.stock.keep_holds(hold => is_current(hold, kind.line, today))
}

// Sets the shelf's copies aside for the eligible members who are nearest the front.
pub fn offer(edit kind: Kind, cleared: Set<MemberId>, until: Day) {
  claim identical(kind.line, old kind.line)
  claim steps.is_shared_out(kind, cleared)
  claim steps.has_new_holds_until(until, old kind, kind)
  claim steps.same_loans_and_repairs(kind.stock, old kind.stock)
  claim every day: Day {
    if day <= until and promises.has_only_current_holds(old kind, day) {
      promises.has_only_current_holds(kind, day)
    }
  }

  claim steps.served_in_order(old kind, kind, cleared)

  // A copy that's lent, in repair or promised to someone else is never given away.
  claim every number, item in old kind.stock.items {
    item.place is :shelf or kind.stock.items.get(number) == item
  }

  for wait in kind.line.waits {
    if not kind.is_unserved(wait, cleared) { continue }
    number = kind.stock.first_on_shelf() else return
    kind.stock.move(number, :set_aside(Hold { member: wait.member, until }))
  }
}
