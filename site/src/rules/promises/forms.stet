// A form replaces only what it was filled from. Each of these says that whatever differs `after` a
// command had been `seen`, just as it was `before` it.
part of promises

pub spec fn kept_unseen_details(seen: Records, before: Records, after: Records) -> Bool {
  (before.pickup_days == after.pickup_days or before.pickup_days == seen.pickup_days)
    and (before.opening.weekdays == after.opening.weekdays
      or before.opening.weekdays == seen.opening.weekdays)
    and every id, member in before.members {
      after.members.get(id) == member or seen.members.get(id) == member
    }
    and every id, kind in before.kinds {
      after.kinds.get(id)?.details == kind.details or seen.kinds.get(id)?.details == kind.details
    }
}

pub spec fn kept_unseen_loans(seen: Records, before: Records, after: Records) -> Bool {
  every id, kind in before.kinds {
    every number, item in kind.stock.items {
      if item.place is :lent(_) and after.item(id, number)?.place != item.place {
        seen.item(id, number)?.place == item.place
      }
    }
  }
}

pub spec fn kept_unseen_pauses(seen: Records, before: Records, after: Records) -> Bool {
  every id, kind in before.kinds {
    every wait in kind.line.waits {
      if after.kinds.get(id) is some(later)
          and later.line.waits.any(it => it.member == wait.member and it.pause != wait.pause) {
        seen.kinds.get(id) is some(earlier)
          and earlier.line.waits.any(it => it.member == wait.member and it.pause == wait.pause)
      }
    }
  }
}
