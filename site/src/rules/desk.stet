// The library's records, and the promises that they always keep. Every change goes through `apply`.
import ./basics { Day, MemberId }
import ./commands { Command }
import ./holds
import ./promises
import ./records { Records }

pub type Desk { pub readonly records: Records }
  // No copy is on the shelf while an eligible member waits without one.
  claim every _, kind in @records.kinds { promises.has_no_idle_copy(@records, kind) }
  // No copy stays set aside past its last day, or for someone who has paused or left the line.
  claim every _, kind in @records.kinds { holds.are_all_current(kind, @records.today) }

pub fn Desk.new(today: Day) -> Desk { Desk { records: Records { today } } }

pub fn Desk.apply(edit self, command: Command) {
  claim if fails { identical(self, old self) }

  var next = copy @records
  commands.carry_out(edit next, command)
  @records = settled(next)
}

// Brings every line up to date. A change to one kind of tool can matter to all the others, as when
// someone returns an overdue drill and so becomes eligible for a ladder.
fn settled(records: Records) -> Records {
  claim result.today == records.today
  claim every _, kind in result.kinds { promises.has_no_idle_copy(result, kind) }
  claim every _, kind in result.kinds { holds.are_all_current(kind, records.today) }

  cleared = records.cleared()
  var next = records
  for _, edit kind in next.kinds {
    holds.settle(edit kind, cleared, records.today, records.pickup_days)
  }

  // Settling touches no loan, so it can't change who is eligible.
  prove every id: MemberId { next.has_overdue(id) == records.has_overdue(id) }
  next
}
