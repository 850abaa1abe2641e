// A form is filled from the records as it opens, and saves all of its fields. So it would erase
// whatever another tab had changed in them meanwhile.
import ./basics { KindId, MemberId }
import ./commands { Command }
import ./items { Inspection }
import ./lines { Wait }
import ./logbook { Note }
import ./records { Records }

// Whether a command would replace something that has changed since the records were `seen`. Every
// case is named, so that a new one has to be decided on.
pub fn is_out_of_date(command: Command, seen: Records, now: Records) -> Bool {
  match command {
    :change_member(id, _) | :remove_member(id) => seen.members.get(id) != now.members.get(id)
    :change_kind(id, _) | :remove_kind(id) =>
      seen.kinds.get(id)?.details != now.kinds.get(id)?.details
    :set_pickup_days(_) => seen.pickup_days != now.pickup_days
    :set_weekdays(_) => seen.opening.weekdays != now.opening.weekdays
    :for_kind(id, request) => match request {
      :set_pieces(number, _) => seen.item(id, number)?.pieces != now.item(id, number)?.pieces
      :inspect(number, _) => condition_of(seen, id, number) != condition_of(now, id, number)
      :renew(number, _) | :change_due(number, _, _) | :take_back(number, _, _) =>
        seen.item(id, number)?.place != now.item(id, number)?.place
      :leave(member) | :pause(member, _) | :resume(member) =>
        wait_of(seen, id, member) != wait_of(now, id, member)
      :lend(number, member) => seen.item(id, number)?.place.holder() == member
        and now.item(id, number)?.place.holder() != member
      :mark_told(_, _) | :call_off(_) | :tell_new_date(_) => false
      :join(_) | :add_item(_) | :retire(_) => false
    }
    :add_closure(_) | :remove_closure(_) => false
    :turn_to(_) | :add_member(_) | :add_kind(_, _, _) => false
  }
}

// Whether a note tells of a change to the loan or the wait that a form's command is about. Only the
// log can tell a loan from an earlier one with the same member and dates.
pub fn is_overtaken_by(command: Command, note: Note) -> Bool {
  :for_kind(id, request) = command else return false
  note.kind == id and match request {
    :renew(number, _)
      | :change_due(number, _, _)
      | :take_back(number, _, _)
      | :inspect(number, _) => note.loan_of == number
    :pause(member, _) => note.topic is :lines and note.member == member
    else => false
  }
}

// What was last seen of a copy, and who has it or is to collect it.
fn condition_of(records: Records, id: KindId, number: Int) -> (Inspection, MemberId?, MemberId?)? {
  item = try records.item(id, number)
  (item.last_seen(), item.place.borrower(), item.place.holder())
}

// This leaves out any reminder, which comes and goes with the copies.
fn wait_of(records: Records, id: KindId, member: MemberId) -> Wait? {
  wait = try (try records.kinds.get(id)).line.waits.first_where(it => it.member == member)
  Wait { ..wait, reminder: none }
}

// These say that whatever differs `after` a command had been `seen`, just as it was `before` it.
pub spec fn kept_unseen_details(seen: Records, before: Records, after: Records) -> Bool {
  (before.pickup_days == after.pickup_days or before.pickup_days == seen.pickup_days)
    and (before.opening.weekdays == after.opening.weekdays
      or before.opening.weekdays == seen.opening.weekdays)
    and every id, member in before.members {
      after.members.get(id) == member or seen.members.get(id) == member
    }
    and every id, kind in before.kinds {
      after.kinds.get(id)?.details == kind.details or seen.kinds.get(id)?.details == kind.details
    }
}

pub spec fn kept_unseen_loans(seen: Records, before: Records, after: Records) -> Bool {
  every id, kind in before.kinds {
    every number, item in kind.stock.items {
      if item.place is :lent(_) and after.item(id, number)?.place != item.place {
        seen.item(id, number)?.place == item.place
      }
    }
  }
}

pub spec fn kept_unseen_pauses(seen: Records, before: Records, after: Records) -> Bool {
  every id, kind in before.kinds {
    every wait in kind.line.waits {
      if after.kinds.get(id) is some(later)
          and later.line.waits.any(it => it.member == wait.member and it.pause != wait.pause) {
        seen.kinds.get(id) is some(earlier)
          and earlier.line.waits.any(it => it.member == wait.member and it.pause == wait.pause)
      }
    }
  }
}
