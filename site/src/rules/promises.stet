// What the desk promises its members. Only claims use these. They repeat some of the code on
// purpose, so that a slip there can't also change what's claimed.
import ./kinds { Kind }
import ./lines { Wait }
import ./records { Records }

fn is_eligible(records: Records, wait: Wait) -> Bool {
  wait.pause is none and records.may_borrow(wait.member)
}

fn goes_without(records: Records, kind: Kind, wait: Wait) -> Bool {
  is_eligible(records, wait) and not kind.stock.has_hold_for(wait.member)
}

pub fn has_no_idle_copy(records: Records, kind: Kind) -> Bool {
  kind.stock.items.all((_, item) => item.place is not :shelf)
    or kind.line.waits.all(wait => not goes_without(records, kind, wait))
}
