// All the copies of one kind of tool.
import json { Json }
import ./basics { Day, MemberId }
import ./items { Hold, Item, Place }
import ./opening { Opening }
import ./refusals { Refusal }
import ./steps

// Each copy is kept under the number that's painted on it.
pub type Stock { pub readonly items: Map<Int, Item>, next_number: Int }
  claim every number, _ in @items { number < @next_number }
  // Nobody has two copies set aside.
  // allow(slow-guard): A library has a few copies of each tool.
  claim every m, a in @items {
    every n, b in @items {
      m == n or a.place.holder() is none or a.place.holder() != b.place.holder()
    }
  }

pub Stock is Json

pub fn Stock.new() -> Stock { Stock { items: Map(), next_number: 1 } }

pub fn Stock.has_hold_for(self, member: MemberId) -> Bool {
  claim result == any _, item in @items { item.place is :set_aside(hold) and hold.member == member }

  @items.any((_, item) => item.place.holder() == member)
}

pub fn Stock.has_told(self, member: MemberId) -> Bool {
  claim result == any _, item in @items {
    item.place is :set_aside(hold) and hold.member == member and hold.is_told
  }

  @items.any((_, item) => item.place is :set_aside(hold) and hold.member == member and hold.is_told)
}

pub fn Stock.is_lent_to(self, member: MemberId) -> Bool {
  claim result == any _, item in @items { item.place is :lent(loan) and loan.member == member }

  @items.any((_, item) => item.place.borrower() == member)
}

pub fn Stock.has_overdue(self, member: MemberId, today: Day) -> Bool {
  @items.any(
    (_, item) => item.place is :lent(loan) and loan.member == member and loan.is_overdue(today)
  )
}

pub fn Stock.number_held_for(self, member: MemberId) -> Int? {
  claim match result {
    some(number) => @items.get(number) is some(item) and item.place.holder() == member
    none => not @has_hold_for(member)
  }

  for number, item in @items {
    if item.place.holder() == member { return number }
  }

  none
}

pub fn Stock.first_on_shelf(self) -> Int? {
  for number, item in @items {
    if item.place is :shelf { return number }
  }

  none
}

pub spec fn Stock.numbers_left(self) -> Int { Int.max_value() - @next_number }

pub fn Stock.add(edit self, pieces: List<Text>) {
  if @next_number == Int.max_value() { fail Refusal.out_of_numbers }
  @items[@next_number] = Item { pieces }
  @next_number += 1
}

pub fn Stock.retire(edit self, number: Int) {
  item = @items.get(number) else fail Refusal.gone
  if item.place is :lent(_) { fail Refusal.not_in_library }
  @items.retain((other, _) => other != number)
}

pub fn Stock.set_pieces(edit self, number: Int, pieces: List<Text>) {
  claim every other, item in @items {
    item.place is :repair(_) or (old @items).get(other)?.place == item.place
  }

  edit item = @items.get(number) else fail Refusal.gone
  found = item.last_seen().found
  if edit item.place is :repair(repair) {
    repair.missing = pieces.filter(piece => not found.has(piece))
  }

  item.pieces = pieces
}

pub fn Stock.mark_told(edit self, member: MemberId, is_told: Bool) {
  claim succeeds == old @has_hold_for(member)
  claim if succeeds {
    any _, item in @items {
      item.place is :set_aside(hold) and hold.member == member and hold.is_told == is_told
    }
  }

  claim every number, item in old @items {
    item.place.holder() == member or @items.get(number) == item
  }

  number = @number_held_for(member) else fail Refusal.not_set_aside
  if edit @items[number].place is :set_aside(hold) {
    hold.is_told = is_told
    if not is_told { hold.has_new_date = false }
  }
}

pub fn Stock.tell_new_date(edit self, member: MemberId) {
  claim succeeds == any _, item in old @items {
    item.place is :set_aside(hold) and hold.member == member and hold.has_new_date
  }

  number = @number_held_for(member) else fail Refusal.no_reminder
  :set_aside(hold) = @items[number].place else fail Refusal.no_reminder
  if not hold.has_new_date { fail Refusal.no_reminder }
  @items[number].place = :set_aside(Hold { ..hold, has_new_date: false })
}

pub fn Stock.move(edit self, number: Int, place: Place) {
  proved require @items.has(number)
  proved require if place is :set_aside(hold) { not @has_hold_for(hold.member) }

  @items[number].place = place
}

// Puts every other copy that's set aside back on the shelf.
pub fn Stock.keep_holds(edit self, should_keep: pure fn(Hold) -> Bool) {
  claim every number, _ in @items { (old @items).has(number) }
  claim every number, item in old @items {
    is_dropped = item.place is :set_aside(hold) and not should_keep(hold)
    @items.get(number) == if is_dropped { Item { ..item, place: :shelf } } else { item }
  }

  for _, edit item in @items {
    if item.place is :set_aside(hold) and not should_keep(hold) { item.place = :shelf }
  }
}

pub fn Stock.leave_closed_days(edit self, opening: Opening, today: Day) {
  claim steps.is_moved(old self, self, opening, today)

  for _, edit item in @items { item.place = item.place.on_open_day(opening, today) }
}
