// Just which commands the desk accepts. A desk that refused everything would keep all of its other
// promises.
part of promises

pub spec fn is_allowed(records: Records, command: Command) -> Bool {
  has_id_left = records.next_id < Int.max_value()
  match command {
    :turn_to(_) | :set_pickup_days(_) => true
    :set_weekdays(weekdays) => weekdays.size >= 1
    :add_closure(closure) => records.today <= closure.first <= closure.last <= records.today + 365
    :remove_closure(closure) => records.opening.closures.has(closure)
    :add_member(member) => has_id_left and may_name_member(records, none, member.name)
    :change_member(id, member) =>
      records.members.has(id) and may_name_member(records, id, member.name)
    :remove_member(id) => records.members.has(id) and has_nothing(records, id)
    :add_kind(details, _, count) =>
      has_id_left and count < Int.max_value() and may_name_kind(records, none, details.name)
    :change_kind(id, details) => records.kinds.has(id) and may_name_kind(records, id, details.name)
    :remove_kind(id) => records.kinds.get(id) is some(kind) and is_unwanted(kind)
    :for_kind(id, request) =>
      records.kinds.get(id) is some(kind) and may_ask(records, kind, request)
  }
}

pub spec fn may_ask(records: Records, kind: Kind, request: Request) -> Bool {
  items = kind.stock.items
  match request {
    :join(member) => records.members.has(member)
      and not kind.line.has(member)
      and not kind.stock.is_lent_to(member)
    :pause(member, some(day)) => kind.line.has(member) and day > records.today
    :leave(member) | :pause(member, none) | :resume(member) => kind.line.has(member)
    :lend(number, member) => records.may_borrow(member) and match items.get(number)?.place {
      some(:shelf) => true
      some(:set_aside(hold)) => hold.member == member
      else => false
    }
    :renew(number, member) => is_renewable(records, kind, number, member)
    :change_due(number, member, day) => records.today <= day <= records.today + 365
      and items.get(number)?.place is some(:lent(loan))
      and loan.member == member
      and (records.opening.next_open(day) < loan.due
        or (records.opening.next_open(day) > loan.due and may_keep_longer(records, kind, member)))
    :take_back(number, member, _) =>
      items.get(number)?.place is some(:lent(loan)) and loan.member == member
    :inspect(number, _) | :retire(number) =>
      items.get(number) is some(item) and item.place is not :lent(_)
    :mark_told(member, _) => kind.stock.has_hold_for(member)
    :call_off(member) => kind.line.has_reminder(member)
    :tell_new_date(member) => any _, item in items {
      item.place is :set_aside(hold) and hold.member == member and hold.has_new_date
    }
    :add_item(_) => kind.stock.numbers_left() > 0
    :set_pieces(number, _) => items.has(number)
  }
}

spec fn is_unwanted(kind: Kind) -> Bool {
  kind.line.waits.is_empty() and every _, item in kind.stock.items { item.place is not :lent(_) }
}
