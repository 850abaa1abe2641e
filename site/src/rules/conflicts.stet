// A form is filled from the records as it opens, and saves all of its fields. So it would erase
// whatever another tab had changed in them meanwhile.
import ./agenda { ItemId }
import ./basics { KindId, MemberId }
import ./commands { Command }
import ./items { Inspection }
import ./lines { Wait }
import ./logbook { Entry, Note }
import ./records { Records }

// The part of the records that a form would replace.
pub type Subject =
  | member(MemberId)
  | kind(KindId)
  | pickup_days
  | weekdays
  | pieces(ItemId)
  | condition(ItemId)
  | loan(ItemId)
  | pickup(ItemId, MemberId)
  | wait(KindId, MemberId)

// The records that a form was filled from, and the log's last entry at the time.
pub data Baseline { records: Records, last_serial: Int }

// Every command is named, so that a new one has to be decided on.
pub fn subject_of(command: Command) -> Subject? {
  match command {
    :change_member(id, _) | :remove_member(id) => :member(id)
    :change_kind(id, _) | :remove_kind(id) => :kind(id)
    :set_pickup_days(_) => :pickup_days
    :set_weekdays(_) => :weekdays
    :for_kind(kind, request) => match request {
      :set_pieces(number, _) => :pieces(ItemId { kind, number })
      :inspect(number, _) => :condition(ItemId { kind, number })
      :renew(number, _) | :change_due(number, _, _) | :take_back(number, _, _) =>
        :loan(ItemId { kind, number })
      :lend(number, member) => :pickup(ItemId { kind, number }, member)
      :leave(member) | :pause(member, _) | :resume(member) => :wait(kind, member)
      :mark_told(_, _) | :call_off(_) | :tell_new_date(_) => none
      :join(_) | :add_item(_) | :retire(_) => none
    }
    :add_closure(_) | :remove_closure(_) => none
    :turn_to(_) | :add_member(_) | :add_kind(_, _, _) => none
  }
}

// The log is read too, since only it can tell a loan or a wait from an earlier one that looks the
// same.
pub fn has_changed(subject: Subject, since: Baseline, now: Records, log: [Entry]) -> Bool {
  differs(subject, since.records, now)
    or log.any(entry => entry.serial > since.last_serial and is_about(entry.note, subject))
}

fn differs(subject: Subject, then: Records, now: Records) -> Bool {
  match subject {
    :member(id) => then.members.get(id) != now.members.get(id)
    :kind(id) => then.kinds.get(id)?.details != now.kinds.get(id)?.details
    :pickup_days => then.pickup_days != now.pickup_days
    :weekdays => then.opening.weekdays != now.opening.weekdays
    :pieces(id) => then.item(id.kind, id.number)?.pieces != now.item(id.kind, id.number)?.pieces
    :condition(id) => condition_of(then, id) != condition_of(now, id)
    :loan(id) => then.item(id.kind, id.number)?.place != now.item(id.kind, id.number)?.place
    // A pickup's last day and its marks don't matter to a hand-over, so long as it hasn't ended.
    :pickup(id, member) => then.item(id.kind, id.number)?.place.holder() == member
      and now.item(id.kind, id.number)?.place.holder() != member
    :wait(id, member) => wait_of(then, id, member) != wait_of(now, id, member)
  }
}

fn is_about(note: Note, subject: Subject) -> Bool {
  match subject {
    :loan(id) | :condition(id) => note.kind == id.kind and note.loan_of == id.number
    :wait(id, member) => note.kind == id and note.topic is :lines and note.member == member
    else => false
  }
}

// What was last seen of a copy, and who has it or is to collect it.
fn condition_of(records: Records, id: ItemId) -> (Inspection, MemberId?, MemberId?)? {
  item = try records.item(id.kind, id.number)
  (item.last_seen(), item.place.borrower(), item.place.holder())
}

// This leaves out any reminder, which comes and goes with the copies.
fn wait_of(records: Records, id: KindId, member: MemberId) -> Wait? {
  wait = try (try records.kinds.get(id)).line.waits.first_where(it => it.member == member)
  Wait { ..wait, reminder: none }
}
