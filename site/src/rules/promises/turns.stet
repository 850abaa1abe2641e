// Who's eligible, who gets a free copy, and what each member is told of their turn.
part of promises

fn is_eligible(records: Records, wait: Wait) -> Bool {
  wait.pause is none and records.may_borrow(wait.member)
}

pub fn goes_without(records: Records, kind: Kind, wait: Wait) -> Bool {
  is_eligible(records, wait) and not kind.stock.has_hold_for(wait.member)
}

pub fn has_no_idle_copy(records: Records, kind: Kind) -> Bool {
  kind.stock.items.all((_, item) => item.place is not :shelf)
    or kind.line.waits.all(wait => not goes_without(records, kind, wait))
}

// Whoever has just been given a copy is eligible, and nobody eligible ahead of them goes without.
pub spec fn nobody_jumped(before: Records, after: Records) -> Bool {
  every id, kind in after.kinds {
    if before.kinds.get(id) is some(earlier) {
      every i, wait in kind.line.waits {
        if kind.stock.has_hold_for(wait.member) and not earlier.stock.has_hold_for(wait.member) {
          is_eligible(after, wait)
            and every ahead in 0..i { not goes_without(after, kind, kind.line.waits[ahead]) }
        }
      }
    }
  }
}

// Whether the wait at this index is the first that's eligible and has no copy.
pub spec fn is_next_up(records: Records, kind: Kind, at: Int) -> Bool {
  kind.line.waits.get(at) is some(wait)
    and goes_without(records, kind, wait)
    and every ahead in 0..at { not goes_without(records, kind, kind.line.waits[ahead]) }
}

// Any copy that has just come free is set aside for the member who was next up.
pub spec fn next_up_was_served(before: Records, after: Records) -> Bool {
  every id, later in after.kinds {
    if before.kinds.get(id) is some(earlier) {
      every at, wait in earlier.line.waits {
        every number, item in later.stock.items {
          if is_next_up(before, earlier, at) and came_free(earlier, later, number) {
            item.place is :set_aside(hold) and hold.member == wait.member
          }
        }
      }
    }
  }
}

// Whether a copy is on the shelf, or is set aside for someone who didn't have it before.
spec fn came_free(earlier: Kind, later: Kind, number: Int) -> Bool {
  match later.stock.items.get(number)?.place {
    some(:shelf) => true
    some(:set_aside(hold)) => earlier.stock.items.get(number)?.place.holder() != hold.member
    else => false
  }
}

// Whether a status tells the truth about the wait at this index of the line.
pub spec fn is_true_status(status: Status, records: Records, kind: Kind, at: Int) -> Bool {
  wait = kind.line.waits.get(at) else return false
  is_asking = wait.pause is none and not kind.stock.has_hold_for(wait.member)
  is_suspended = records.members.get(wait.member)?.is_suspended == true
  match status {
    :ready(number, hold) =>
      hold.member == wait.member and kind.stock.items.get(number)?.place == :set_aside(hold)
    :paused(pause) => wait.pause == pause and not kind.stock.has_hold_for(wait.member)
    :suspended => is_asking and is_suspended
    :overdue => is_asking and not is_suspended and not records.may_borrow(wait.member)
    :waiting(turn) => goes_without(records, kind, wait) and turn == 1 + rivals(records, kind, at)
  }
}

// How many eligible members wait without a copy, ahead of this index.
pub spec fn rivals(records: Records, kind: Kind, at: Int) -> Int {
  require 0 <= at <= kind.line.waits.size

  kind.line.waits[..at].count(wait => goes_without(records, kind, wait))
}
