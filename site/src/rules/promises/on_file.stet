// The date, the settings, the members and the tools. Without these, the desk could keep its other
// promises by quietly suspending someone.
part of promises

// The date, the settings, the members and each tool's details change only as they're told to.
pub spec fn filed_as_asked(before: Records, after: Records, command: Command) -> Bool {
  after.today == (if command is :turn_to(day) { day } else { before.today })
    and after.pickup_days
      == (if command is :set_pickup_days(days) { days } else { before.pickup_days })
    and is_opening_after(before.opening, command, after.opening)
    and every id: MemberId {
      match command {
        :add_member(member) if Int(id) == before.next_id => after.members.get(id) == member
        :change_member(asked, member) if asked == id => after.members.get(id) == member
        :remove_member(asked) if asked == id => not after.members.has(id)
        else => after.members.get(id) == before.members.get(id)
      }
    }
    and every id: KindId {
      filed = after.kinds.get(id)?.details
      match command {
        :add_kind(details, _, _) if Int(id) == before.next_id => filed == details
        :change_kind(asked, details) if asked == id => filed == details
        :remove_kind(asked) if asked == id => filed is none
        else => filed == before.kinds.get(id)?.details
      }
    }
}

spec fn is_opening_after(before: Opening, command: Command, after: Opening) -> Bool {
  match command {
    :set_weekdays(weekdays) => after.weekdays == weekdays and after.closures == before.closures
    :add_closure(closure) =>
      after.weekdays == before.weekdays and after.closures == before.closures + [closure]
    :remove_closure(closure) => after.weekdays == before.weekdays
      and before.closures.find(closure) is some(at)
      and after.closures == before.closures[..at] + before.closures[at + 1..]
    else => identical(after, before)
  }
}

// A new record can never take the place of one that's on file.
pub fn is_next_id_unused(records: Records) -> Bool {
  records.members.all((id, _) => Int(id) < records.next_id)
    and records.kinds.all((id, _) => Int(id) < records.next_id)
}

// Every loan, every wait and every copy that's set aside belongs to a member who's on file.
pub fn has_no_stranger(records: Records) -> Bool {
  records.kinds.all((_, kind) => is_for_members(records, kind))
}

pub fn is_for_members(records: Records, kind: Kind) -> Bool {
  kind.line.waits.all(wait => records.members.has(wait.member))
    and kind.stock.items.all((_, item) => match item.place {
      :lent(loan) => records.members.has(loan.member)
      :set_aside(hold) => records.members.has(hold.member)
      :shelf | :repair(_) => true
    })
}

// A new member inherits nobody's loan, pickup or place in line.
pub spec fn newcomers_have_nothing(before: Records, after: Records) -> Bool {
  every member, _ in after.members { before.members.has(member) or has_nothing(after, member) }
}

// A copy is only ever set aside for someone who's in its line.
pub spec fn has_nothing(records: Records, member: MemberId) -> Bool {
  every _, kind in records.kinds {
    not kind.stock.is_lent_to(member) and not kind.line.has(member)
  }
}
