// A form is filled from the records as it opens, and saves all of its fields. So it would erase
// whatever another tab had changed in them meanwhile.
import ./commands { Command }
import ./records { Records }

// Whether a command would replace something that has changed since the records were `seen`. Every
// case is named, so that a new one has to be decided on.
pub fn is_out_of_date(command: Command, seen: Records, now: Records) -> Bool {
  match command {
    :change_member(id, _) | :remove_member(id) => seen.members.get(id) != now.members.get(id)
    :change_kind(id, _) | :remove_kind(id) =>
      seen.kinds.get(id)?.details != now.kinds.get(id)?.details
    :set_weekdays(_) => seen.opening.weekdays != now.opening.weekdays
    :for_kind(id, request) => match request {
      :set_pieces(number, _) => seen.item(id, number)?.pieces != now.item(id, number)?.pieces
      :inspect(number, _) => seen.item(id, number)?.last_seen() != now.item(id, number)?.last_seen()
      :change_due(number, _, _) => seen.item(id, number)?.place != now.item(id, number)?.place
      :join(_) | :leave(_) | :pause(_, _) | :resume(_) => false
      :mark_told(_, _) | :call_off(_) | :tell_new_date(_) => false
      :lend(_, _) | :renew(_, _) | :take_back(_, _, _) | :add_item(_) | :retire(_) => false
    }
    :add_closure(_) | :remove_closure(_) => false
    :turn_to(_) | :set_pickup_days(_) | :add_member(_) | :add_kind(_, _, _) => false
  }
}

// These say that whatever differs `after` a command had been `seen`, just as it was `before` it.
pub spec fn kept_unseen_details(seen: Records, before: Records, after: Records) -> Bool {
  (before.pickup_days == after.pickup_days or before.pickup_days == seen.pickup_days)
    and (before.opening.weekdays == after.opening.weekdays
      or before.opening.weekdays == seen.opening.weekdays)
    and every id, member in before.members {
      after.members.get(id) == member or seen.members.get(id) == member
    }
    and every id, kind in before.kinds {
      after.kinds.get(id)?.details == kind.details or seen.kinds.get(id)?.details == kind.details
    }
}

pub spec fn kept_unseen_loans(seen: Records, before: Records, after: Records) -> Bool {
  every id, kind in before.kinds {
    every number, item in kind.stock.items {
      if item.place is :lent(_) and after.item(id, number)?.place != item.place {
        seen.item(id, number)?.place == item.place
      }
    }
  }
}

pub spec fn kept_unseen_pauses(seen: Records, before: Records, after: Records) -> Bool {
  every id, kind in before.kinds {
    every wait in kind.line.waits {
      if after.kinds.get(id) is some(later)
          and later.line.waits.any(it => it.member == wait.member and it.pause != wait.pause) {
        seen.kinds.get(id) is some(earlier)
          and earlier.line.waits.any(it => it.member == wait.member and it.pause == wait.pause)
      }
    }
  }
}
