// What a volunteer has to do something about, with the most pressing first.
import ./basics { Day, KindId, MemberId }
import ./items { Place }
import ./records { Records }

pub data ItemId { kind: KindId, number: Int }
pub data Reminder { kind: KindId, member: MemberId, since: Day }

pub fn pickups(records: Records) -> List<ItemId> {
  by_day(records, place => if place is :set_aside(hold) { hold.until } else { none })
}

pub fn loans(records: Records) -> List<ItemId> {
  by_day(records, place => if place is :lent(loan) { loan.due } else { none })
}

pub fn repairs(records: Records) -> List<ItemId> {
  by_day(records, place => if place is :repair(repair) { repair.since } else { none })
}

// The members who have to be told that a copy is no longer ready.
pub fn reminders(records: Records) -> List<Reminder> {
  var found = List<Reminder>()
  for id, kind in records.kinds {
    for wait in kind.line.waits {
      if wait.reminder is some(since) {
        found.push(Reminder { kind: id, member: wait.member, since })
      }
    }
  }

  found.sorted_by(reminder => reminder.since)
}

// The pickups whose members have to be told a new last day.
pub fn new_dates(records: Records) -> List<ItemId> {
  by_day(records, place => if place is :set_aside(hold) and hold.has_new_date {
    hold.until
  } else {
    none
  })
}

// The copies that `day_of` gives a day for, earliest first.
pub fn by_day(records: Records, day_of: fn(Place) -> Day?) -> List<ItemId> {
  var found = List<(Day, ItemId)>()
  for id, kind in records.kinds {
    for number, item in kind.stock.items {
      if day_of(item.place) is some(day) { found.push((day, ItemId { kind: id, number })) }
    }
  }

  found.sorted_by(((day, _)) => day).map(((_, id)) => id)
}

pub fn count(records: Records, is_counted: fn(Place) -> Bool) -> Int {
  records.kinds.map((_, kind) => kind.stock.items.count((_, item) => is_counted(item.place))).sum()
}
