// What closing a day may do to loans and pickups. Only claims use these.
import ./basics { MemberId }
import ./commands { Command }
import ./items { Hold, Loan }
import ./opening { Opening }
import ./records { Records }

pub spec fn changes_opening(command: Command) -> Bool {
  command is :set_weekdays(_) | :add_closure(_) | :remove_closure(_)
}

// Putting the date back can bring round an overdue loan's day, which may have been closed since.
pub spec fn may_move_loans(before: Records, command: Command) -> Bool {
  changes_opening(command) or (command is :turn_to(day) and day < before.today)
}

// An overdue loan stays as it is, any other is due on the first open day from its own, and no
// other copy is lent.
pub spec fn loans_moved(before: Records, after: Records) -> Bool {
  every id, kind in before.kinds {
    every number, item in kind.stock.items {
      after.item(id, number) is some(later) and match item.place {
        :lent(loan) if loan.due < after.today => later.place == item.place
        :lent(loan) => later.place == :lent(Loan { ..loan, due: after.opening.next_open(loan.due) })
        else => later.place is not :lent(_)
      }
    }
  }
}

// If its last day is closed, a pickup runs on to the next open one. A member who was told then has
// a new date to hear.
pub spec fn moved_hold(hold: Hold, opening: Opening) -> Hold {
  if opening.is_open(hold.until) { return hold }
  until = opening.next_open(hold.until)
  Hold { ..hold, until, has_new_date: hold.is_told or hold.has_new_date }
}

// Everyone still has their copy, for at least as long, and nobody's standing has changed. Only
// older records have a pickup for a suspended member, which any command passes on.
pub spec fn harms_nobody(before: Records, after: Records) -> Bool {
  (every member: MemberId { after.may_borrow(member) == before.may_borrow(member) })
    and every id, kind in before.kinds {
      every number, item in kind.stock.items {
        later = after.item(id, number)?.place
        match item.place {
          :lent(was) =>
            later is some(:lent(loan)) and loan.member == was.member and loan.due >= was.due
          :set_aside(was) if not before.is_suspended(was.member) => later is some(:set_aside(hold))
            and hold.member == was.member
            and hold.until >= was.until
            and hold.is_told == was.is_told
          else => true
        }
      }
    }
}
