import ./helpers { ann, bo, cy, everyone }
import ./holds
import ./items { Repair }
import ./kinds { Details }
import ./records { Member }

// Ann has had the first of two saws since day 0, and it's due on day 7.
fn saws() -> Kind {
  var kind = Kind { details: Details { name: "Saw" } }
  for _ in 0..2 { kind.stock.add(["Blade", "Fence"]) }
  lend(edit kind, 1, ann, 0, 7)
  kind
}

// Ann, Bo and Cy are on file, and may borrow unless they're `suspended`.
fn on_day(today: Day, suspended: MemberId? = none) -> Records {
  members = Map.of([ann, bo, cy], id => (id, Member { name: "", is_suspended: id == suspended }))
  Records { today, members }
}

test "a copy that's lent, or set aside for someone else, can't be taken" {
  var kind = saws()
  kind.line.join(bo, 0)
  holds.offer(edit kind, everyone(), 3)
  expect lend(edit kind, 1, cy, 0, 7) fails :not_available
  expect lend(edit kind, 2, cy, 0, 7) fails :not_available
  lend(edit kind, 2, bo, 1, 8)
  expect loan_to(kind, 2, bo)?.due == 8 and kind.line.waits.is_empty()
}

test "a renewal changes only the due date, and can't be stacked" {
  var kind = saws()
  renew(edit kind, 1, ann, on_day(5))
  expect loan_to(kind, 1, ann) == Loan { member: ann, since: 0, due: 12 }
  expect renew(edit kind, 1, ann, on_day(5)) fails :full_period_left
}

test "only an eligible member with no copy stops a renewal" {
  var kind = saws()
  for member in [bo, cy] { kind.line.join(member, 0) }
  holds.offer(edit kind, everyone(), 3)
  expect renew(edit kind, 1, ann, on_day(1)) fails :others_waiting
  renew(edit kind, 1, ann, on_day(1, suspended: cy))
  kind.line.set_pause(cy, :until_resumed)
  renew(edit kind, 1, ann, on_day(2))
}

test "a copy stays in repair until every piece is back" {
  var kind = saws()
  expect inspect(edit kind, 1, Inspection { found: [] }, 2) fails :not_in_library
  take_back(edit kind, 1, ann, Inspection { found: [] }, 2)
  expect take_back(edit kind, 1, ann, Inspection { found: [] }, 2) fails :not_lent
  expect lend(edit kind, 1, bo, 2, 9) fails :not_available
  inspect(edit kind, 1, Inspection { found: ["Blade"] }, 4)
  expect kind.stock.items[1].place == :repair(Repair { since: 2, missing: ["Fence"], fault: none })
  inspect(edit kind, 1, Inspection { found: ["Blade", "Fence"] }, 5)
  expect kind.stock.items[1].place == :shelf
}
