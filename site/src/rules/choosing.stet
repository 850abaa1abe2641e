// What a due date that a volunteer chooses may never do to anyone. Only claims use these.
import ./basics { KindId, MemberId }
import ./lines { same_order }
import ./promises
import ./records { Records }

// The borrower keeps that copy and isn't late with it, every other loan and pickup is just as it
// was, nobody moves in a line, and nobody loses the right to borrow. Only older records have a
// pickup for a suspended member, which any command passes on.
pub spec fn harms_nobody(before: Records, after: Records, changed: KindId, which: Int) -> Bool {
  (every member: MemberId { after.may_borrow(member) or not before.may_borrow(member) })
    and every id, kind in before.kinds {
      after.kinds.get(id) is some(later)
        and same_order(later.line, kind.line)
        and every number, item in kind.stock.items {
          place = later.stock.items.get(number)?.place
          match item.place {
            :lent(was) if id == changed and number == which =>
              place is some(:lent(loan)) and loan.member == was.member and loan.due >= after.today
            :lent(_) => place == item.place
            :set_aside(hold) if not before.is_suspended(hold.member) => place == item.place
            else => true
          }
        }
    }
}

// However it's asked for, a loan gets longer only if its borrower isn't suspended and no eligible
// member waits without a copy.
pub spec fn keeps_nobody_waiting(before: Records, after: Records) -> Bool {
  every id, kind in before.kinds {
    every number, item in kind.stock.items {
      if item.place is :lent(was)
          and after.item(id, number)?.place is some(:lent(loan))
          and loan.due > was.due {
        not before.is_suspended(was.member)
          and every wait in kind.line.waits { not promises.goes_without(before, kind, wait) }
      }
    }
  }
}
