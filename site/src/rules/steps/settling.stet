// What settling one line does. holds.stet claims these of its functions.
part of steps

// Whether no copy sits on the shelf while an eligible member goes without.
pub spec fn is_shared_out(kind: Kind, cleared: Set<MemberId>) -> Bool {
  kind.stock.items.all((_, item) => item.place is not :shelf)
    or kind.line.waits.all(wait => not kind.is_unserved(wait, cleared))
}

// Whoever has just been given a copy is eligible, and nobody eligible ahead of them is unserved.
pub spec fn served_in_order(before: Kind, after: Kind, cleared: Set<MemberId>) -> Bool {
  every i, wait in after.line.waits {
    if after.stock.has_hold_for(wait.member) and not before.stock.has_hold_for(wait.member) {
      wait.pause is none
        and cleared.has(wait.member)
        and every ahead in 0..i { not after.is_unserved(after.line.waits[ahead], cleared) }
    }
  }
}

spec fn still_holds(kind: Kind, number: Int, hold: Hold) -> Bool {
  kind.stock.items.get(number)?.place == :set_aside(hold) and kind.line.has_active(hold.member)
}

pub spec fn kept_current_holds(before: Kind, after: Kind, today: Day) -> Bool {
  every number, item in before.stock.items {
    if item.place is :set_aside(hold) and holds.is_current(hold, before.line, today) {
      still_holds(after, number, hold)
    }
  }
}

pub spec fn kept_unless_suspended(records: Records, before: Kind, after: Kind) -> Bool {
  every number, item in before.stock.items {
    if item.place is :set_aside(hold) and holds.is_current(hold, before.line, records.today) {
      records.is_suspended(hold.member) or still_holds(after, number, hold)
    }
  }
}

// Settling a line makes holds and ends them, but changes none.
pub spec fn has_new_holds_until(day: Day, earlier: Kind, kind: Kind) -> Bool {
  every number, item in kind.stock.items {
    if item.place is :set_aside(hold) {
      match earlier.stock.items.get(number)?.place {
        some(:set_aside(was)) if was.member == hold.member => hold == was
        else => hold == Hold { member: hold.member, until: day }
      }
    }
  }
}

// Whether two stocks differ only in which of their complete, free copies are set aside.
pub spec fn same_loans_and_repairs(a: Stock, b: Stock) -> Bool {
  carries_over(a, b) and carries_over(b, a)
}

spec fn carries_over(from: Stock, to: Stock) -> Bool {
  every number, item in from.items {
    to.items.get(number) is some(other)
      and other.pieces == item.pieces
      and (item.place is :shelf | :set_aside(_) or other == item)
  }
}
