// Everything that the library has on file. desk.stet says what must always be true of it.
import json { Json }
import ./basics { Day, KindId, MemberId, Period }
import ./items { Item }
import ./kinds { Kind }
import ./opening { Opening }
import ./promises

pub data Member { name: Text, contact: Text = "", is_suspended: Bool = false }

pub data Records {
  today: Day,
  // A copy can be collected on the day that it's set aside, and for this many open days after.
  pickup_days: Period = 3,
  opening: Opening = Opening(),
  members: Map<MemberId, Member> = Map(),
  kinds: Map<KindId, Kind> = Map(),
  next_id: Int = 1,
}

pub Records is Json

pub fn Records.item(self, kind: KindId, number: Int) -> read Item? {
  claim if @kinds.has(kind) {
    result == @kinds[kind].stock.items.get(number)
  } else {
    result is none
  }

  (try @kinds.get(kind)).stock.items.get(number)
}

// When a copy that's lent or renewed today is due.
pub fn Records.due_day(self, kind: Kind) -> Day { @opening.due_day(@today, kind.details.loan_days) }

pub fn Records.has_overdue(self, member: MemberId) -> Bool {
  @kinds.any((_, kind) => kind.stock.has_overdue(member, @today))
}

pub fn Records.is_suspended(self, member: MemberId) -> Bool {
  claim result == (@members.get(member) is some(found) and found.is_suspended)

  @members.get(member)?.is_suspended == true
}

pub fn Records.may_borrow(self, member: MemberId) -> Bool {
  spec is_punctual = every _, kind in @kinds {
    every _, item in kind.stock.items {
      if item.place is :lent(loan) and loan.member == member { @today <= loan.due }
    }
  }

  claim result == (@members.get(member) is some(found) and not found.is_suspended and is_punctual)

  @members.get(member)?.is_suspended == false and not @has_overdue(member)
}

// All the members who may borrow.
pub fn Records.cleared(self) -> Set<MemberId> {
  claim every id: MemberId { result.has(id) == @may_borrow(id) }

  var cleared = Set<MemberId>()
  for id, _ in @members {
    if @may_borrow(id) { cleared.add(id) }
  }

  cleared
}

// Only older records have such a pickup, and any command passes it on.
pub fn Records.has_suspended_holder(self) -> Bool {
  claim result == not promises.has_no_suspended_holder(self)

  @kinds.any((_, kind) => {
    kind.stock.items.any((_, item) => item.place is :set_aside(hold) and @is_suspended(hold.member))
  })
}

// Those in one line who may borrow.
pub fn Records.cleared_in(self, kind: Kind) -> Set<MemberId> {
  claim every wait in kind.line.waits { result.has(wait.member) == @may_borrow(wait.member) }

  Set.of(kind.line.waits.map(wait => wait.member).filter(member => @may_borrow(member)))
}
