// Moves due dates and last days to collect off the days that are closed.
import ./agenda { ItemId }
import ./basics { Day, MemberId }
import ./records { Records }
import ./steps

pub data Move { id: ItemId, member: MemberId, is_pickup: Bool, from: Day, to: Day }

pub fn leave_closed_days(edit records: Records) {
  claim identical(records, Records { ..old records, kinds: records.kinds })
  claim steps.are_moved(old records.kinds, records.kinds, records.opening, records.today)

  for _, edit kind in records.kinds { kind.stock.leave_closed_days(records.opening, records.today) }
}

// The loans and pickups whose dates differ, with the earliest first.
pub fn between(before: Records, after: Records) -> List<Move> {
  var found = List<Move>()
  for kind_id, kind in after.kinds {
    earlier = before.kinds.get(kind_id) else continue
    for number, item in kind.stock.items {
      previous = earlier.stock.items.get(number) else continue
      (member, is_pickup, from, to) = match (previous.place, item.place) {
        (:lent(was), :lent(loan)) => (loan.member, false, was.due, loan.due)
        (:set_aside(was), :set_aside(hold)) if was.member == hold.member =>
          (hold.member, true, was.until, hold.until)
        else => continue
      }

      if from == to { continue }
      found.push(Move { id: ItemId { kind: kind_id, number }, member, is_pickup, from, to })
    }
  }

  found.sorted_by(move => move.from)
}
