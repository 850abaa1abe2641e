// What a volunteer can do at the desk, and the direct effect of each. None of these sets a copy
// aside, which the desk does for itself afterward.
import unicode
import ./basics { Day, KindId, MemberId }
import ./items { Inspection }
import ./kinds { Details, Kind }
import ./loans
import ./records { Member, Records }
import ./refusals { Refusal }

pub type Command =
  | turn_to(Day)
  | add_member(Member)
  | add_kind(Details, pieces: List<Text>, count: Int)
  | for_kind(KindId, Request)

// A command about one kind of tool. `number` is a copy's.
pub type Request =
  | join(MemberId)
  | leave(MemberId)
  | pause(MemberId, until: Day?)
  | resume(MemberId)
  | lend(number: Int, MemberId)
  | renew(number: Int, MemberId)
  | take_back(number: Int, MemberId, Inspection)
  | inspect(number: Int, Inspection)

pub fn carry_out(edit records: Records, command: Command) {
  match command {
    :turn_to(day) => records.today = day
    :add_member(member) => add_member(edit records, member)
    :add_kind(details, pieces, count) => add_kind(edit records, details, pieces, count)
    :for_kind(id, request) => {
      var kind = copy records.kinds.get(id) else fail Refusal.gone
      answer(edit kind, request, records)
      records.kinds[id] = kind
    }
  }
}

fn answer(edit kind: Kind, request: Request, records: Records) {
  if refusal_for(kind, request, records) is some(refusal) { fail refusal }
  today = records.today
  match request {
    :join(member) => kind.line.join(member, today)
    :leave(member) => kind.line.leave(member)
    :pause(member, some(day)) => kind.line.set_pause(member, :until(day))
    :pause(member, none) => kind.line.set_pause(member, :until_resumed)
    :resume(member) => kind.line.set_pause(member, none)
    :lend(number, member) => loans.lend(edit kind, number, member, today)
    :renew(number, member) => loans.renew(edit kind, number, member, records.cleared(), today)
    :take_back(number, member, seen) => loans.take_back(edit kind, number, member, seen, today)
    :inspect(number, seen) => loans.inspect(edit kind, number, seen, today)
  }
}

// What stands in the way of the member who's asking. Where the copy is may still refuse them.
fn refusal_for(kind: Kind, request: Request, records: Records) -> Refusal? {
  match request {
    :join(member) if not records.members.has(member) => :gone
    :join(member) if kind.line.has(member) => :already_waiting
    :join(member) if kind.stock.is_lent_to(member) => :already_borrowing
    :leave(member) | :pause(member, _) | :resume(member) if not kind.line.has(member) =>
      :not_waiting
    :pause(_, some(day)) if day <= records.today => :pause_already_over
    :lend(_, member) if not records.may_borrow(member) => :not_in_good_standing
    :renew(_, member) if records.members.get(member)?.is_suspended == true => :suspended
    else => none
  }
}

fn add_member(edit records: Records, member: Member) {
  if records.members.any((_, other) => is_same_name(other.name, member.name)) {
    fail Refusal.name_taken
  }

  records.members[MemberId(records.next_id)] = member
  records.next_id += 1
}

fn add_kind(edit records: Records, details: Details, pieces: List<Text>, count: Int) {
  if records.kinds.any((_, other) => is_same_name(other.details.name, details.name)) {
    fail Refusal.name_taken
  }

  var kind = Kind { details }
  for _ in 0..count { kind.stock.add(pieces) }
  records.kinds[KindId(records.next_id)] = kind
  records.next_id += 1
}

fn is_same_name(a: Str, b: Str) -> Bool { unicode.name_key(a) == unicode.name_key(b) }
