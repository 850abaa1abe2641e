// Loans, renewals, and the due dates that volunteers choose.
part of promises

// A loan stays just as it is until that copy is renewed, given a new date or taken back.
pub spec fn no_loan_was_lost(before: Records, after: Records, command: Command) -> Bool {
  every id, kind in before.kinds {
    every number, item in kind.stock.items {
      if item.place is :lent(_) and after.item(id, number)?.place != item.place {
        command is :for_kind(asked, :renew(n, _) | :change_due(n, _, _) | :take_back(n, _, _))
          and asked == id
          and n == number
      }
    }
  }
}

// Lending and renewing give a full period from today, a chosen date moves on to an open day, taking
// back ends the loan, and no other command makes one.
pub spec fn lent_as_asked(before: Records, after: Records, command: Command) -> Bool {
  every id, kind in after.kinds {
    if before.kinds.get(id) is some(earlier) {
      has_loans_after(earlier, request_for(command, id), kind, before)
    } else {
      every _, item in kind.stock.items { item.place is not :lent(_) }
    }
  }
}

spec fn new_due_day(records: Records, kind: Kind) -> Day {
  records.opening.due_day(records.today, kind.details.loan_days)
}

pub spec fn has_loans_after(earlier: Kind, request: Request?, kind: Kind, before: Records) -> Bool {
  due = new_due_day(before, earlier)
  every number, item in kind.stock.items {
    previous = earlier.stock.items.get(number)?.place
    match request {
      some(:lend(which, member) | :renew(which, member)) if which == number =>
        item.place is :lent(loan) and loan.member == member and loan.due == due
      some(:change_due(which, _, day)) if which == number => previous is some(:lent(was))
        and item.place == :lent(Loan { ..was, due: before.opening.next_open(day) })
      some(:take_back(which, _, _)) if which == number => item.place is not :lent(_)
      else => item.place is not :lent(_) or previous == item.place
    }
  }
}

spec fn is_renewable(records: Records, kind: Kind, number: Int, member: MemberId) -> Bool {
  kind.stock.items.get(number)?.place is some(:lent(loan))
    and loan.member == member
    and loan.due < records.opening.due_day(records.today, kind.details.loan_days)
    and may_keep_longer(records, kind, member)
}

spec fn may_keep_longer(records: Records, kind: Kind, member: MemberId) -> Bool {
  records.members.get(member)?.is_suspended != true
    and every wait in kind.line.waits { not goes_without(records, kind, wait) }
}

// However it's asked for, a loan gets longer only if its borrower isn't suspended and no eligible
// member waits without a copy.
pub spec fn keeps_nobody_waiting(before: Records, after: Records) -> Bool {
  every id, kind in before.kinds {
    every number, item in kind.stock.items {
      if item.place is :lent(was)
          and after.item(id, number)?.place is some(:lent(loan))
          and loan.due > was.due {
        not before.is_suspended(was.member)
          and every wait in kind.line.waits { not goes_without(before, kind, wait) }
      }
    }
  }
}

// The borrower keeps that copy and isn't late with it, every other loan and pickup is just as it
// was, nobody moves in a line, and nobody loses the right to borrow. Only older records have a
// pickup for a suspended member, which any command passes on.
pub spec fn new_due_date_harms_nobody(
  before: Records,
  after: Records,
  changed: KindId,
  which: Int,
) -> Bool {
  (every member: MemberId { after.may_borrow(member) or not before.may_borrow(member) })
    and every id, kind in before.kinds {
      after.kinds.get(id) is some(later)
        and same_order(later.line, kind.line)
        and every number, item in kind.stock.items {
          place = later.stock.items.get(number)?.place
          match item.place {
            :lent(was) if id == changed and number == which =>
              place is some(:lent(loan)) and loan.member == was.member and loan.due >= after.today
            :lent(_) => place == item.place
            :set_aside(hold) if not before.is_suspended(hold.member) => place == item.place
            else => true
          }
        }
    }
}
