// Adding, correcting and removing the records of members and tools.
import ./basics { KindId, MemberId }
import ./kinds { Details, Kind }
import ./names
import ./records { Member, Records }
import ./refusals { Refusal }

pub fn add_member(edit records: Records, member: Member) {
  id = MemberId(unused_id(records))
  check_member_name(records, id, member.name)
  records.members[id] = member
  records.next_id += 1
}

pub fn change_member(edit records: Records, id: MemberId, member: Member) {
  if not records.members.has(id) { fail Refusal.gone }
  check_member_name(records, id, member.name)
  records.members[id] = member
}

pub fn remove_member(edit records: Records, id: MemberId) {
  if not records.members.has(id) { fail Refusal.gone }
  if records.kinds.any((_, kind) => kind.line.has(id) or kind.stock.is_lent_to(id)) {
    fail Refusal.member_is_active
  }

  records.members.retain((other, _) => other != id)
}

pub fn add_kind(edit records: Records, details: Details, pieces: List<Text>, count: Int) {
  id = KindId(unused_id(records))
  check_kind_name(records, id, details.name)
  var kind = Kind { details }
  for added in 0..count {
    invariant kind.stock.numbers_left() == Int.max_value() - 1 - added
    invariant every _, item in kind.stock.items { item.place is :shelf and item.pieces == pieces }
    invariant every number: Int { kind.stock.items.has(number) == (1 <= number <= added) }

    kind.stock.add(pieces)
  }

  records.kinds[id] = kind
  records.next_id += 1
}

pub fn change_kind(edit records: Records, id: KindId, details: Details) {
  if not records.kinds.has(id) { fail Refusal.gone }
  check_kind_name(records, id, details.name)
  records.kinds[id].details = details
}

pub fn remove_kind(edit records: Records, id: KindId) {
  kind = records.kinds.get(id) else fail Refusal.gone
  if not kind.line.waits.is_empty() or kind.stock.items.any((_, item) => item.place is :lent(_)) {
    fail Refusal.kind_is_wanted
  }

  records.kinds.retain((other, _) => other != id)
}

// Only records that were edited by hand can have used every id.
fn unused_id(records: Records) -> Int {
  if records.next_id == Int.max_value() { fail Refusal.out_of_numbers }
  records.next_id
}

// Volunteers pick members and tools by name, so no two may come to share one. Older records may
// have two that do, and their other details can still be changed.
fn check_member_name(records: Records, id: MemberId, name: Str) {
  if name.is_blank() { fail Refusal.name_blank }
  if records.members.get(id)?.name == name { return }
  if records.members.any((other, member) => other != id and names.are_same(member.name, name)) {
    fail Refusal.name_taken
  }
}

fn check_kind_name(records: Records, id: KindId, name: Str) {
  if name.is_blank() { fail Refusal.name_blank }
  if records.kinds.get(id)?.details.name == name { return }
  if records.kinds.any((other, kind) => other != id and names.are_same(kind.details.name, name)) {
    fail Refusal.name_taken
  }
}
