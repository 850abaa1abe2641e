// Lending a copy, renewing it and taking it back.
import ./basics { Day, MemberId }
import ./items { Inspection, Loan }
import ./kinds { Kind }
import ./records { Records }
import ./refusals { Refusal }

// A volunteer may choose a due date up to this many days from today.
pub const most_days_ahead = 365

pub fn lend(edit kind: Kind, number: Int, member: MemberId, today: Day, due: Day) {
  spec was = (old kind).stock.items.get(number)?.place
  claim succeeds == (was is some(place) and (place is :shelf or place.holder() == member))
  claim if succeeds { kind.stock.is_lent_to(member) and not kind.line.has(member) }

  item = kind.stock.items.get(number) else fail Refusal.gone
  if item.place is not :shelf and item.place.holder() != member { fail Refusal.not_available }
  kind.stock.move(number, :lent(Loan { member, since: today, due }))
  kind.line.leave(member)
}

// A renewal runs from today, so renewing twice gains nothing.
pub fn renew(edit kind: Kind, number: Int, member: MemberId, records: Records) {
  // A suspension is the first reason given, even to a member who doesn't have that copy.
  loan = loan_to(kind, number, member) else {
    fail if records.is_suspended(member) { Refusal.suspended } else { Refusal.not_lent }
  }

  check_may_keep_longer(kind, member, records)
  due = records.due_day(kind)
  if loan.due >= due { fail Refusal.full_period_left }
  kind.stock.move(number, :lent(Loan { ..loan, due }))
}

// A later date has to pass the same tests as a renewal, or it would be a way around them.
pub fn change_due(edit kind: Kind, number: Int, member: MemberId, day: Day, records: Records) {
  loan = loan_to(kind, number, member) else fail Refusal.not_lent
  if day < records.today { fail Refusal.due_in_past }
  if day > records.today + most_days_ahead { fail Refusal.due_too_far }
  due = records.opening.next_open(day)
  if due == loan.due { fail Refusal.due_unchanged }
  if due > loan.due { check_may_keep_longer(kind, member, records) }
  kind.stock.move(number, :lent(Loan { ..loan, due }))
}

// Other copies that are out on loan count for nothing, since nobody can be sure that they'll come
// back on time.
fn check_may_keep_longer(kind: Kind, borrower: MemberId, records: Records) {
  if records.is_suspended(borrower) { fail Refusal.suspended }
  cleared = records.cleared_in(kind)
  if kind.line.waits.any(wait => kind.is_unserved(wait, cleared)) { fail Refusal.others_waiting }
}

pub fn take_back(edit kind: Kind, number: Int, member: MemberId, seen: Inspection, today: Day) {
  if loan_to(kind, number, member) is none { fail Refusal.not_lent }
  kind.stock.move(number, kind.stock.items[number].place_after(seen, today))
}

// Checks over a copy that's in the library, to send it for repair or to bring it back from there.
pub fn inspect(edit kind: Kind, number: Int, seen: Inspection, today: Day) {
  item = kind.stock.items.get(number) else fail Refusal.gone
  match (item.place, item.place_after(seen, today)) {
    (:lent(_), _) => fail Refusal.not_in_library
    (:set_aside(_), :shelf) => {}
    (:repair(repair), _) => kind.stock.move(number, item.place_after(seen, repair.since))
    (_, place) => kind.stock.move(number, place)
  }
}

fn loan_to(kind: Kind, number: Int, member: MemberId) -> Loan? {
  :lent(loan) = (try kind.stock.items.get(number)).place else return none
  if loan.member == member { loan } else { none }
}
