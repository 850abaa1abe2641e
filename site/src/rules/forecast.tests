import random
import ./desk { Desk }
import ./helpers {
  ann, ask, bo, busy_desk, complete, cy, di, drill, everyone, place_of, small_desk,
}
import ./items { Inspection }
import ./opening { Closure, Weekday }
import ./records { Member }

test "there's no forecast while the only copy is in repair" {
  var desk = busy_desk()
  ask(edit desk, drill, [:take_back(1, ann, Inspection { found: [] })])
  expect turns(desk.records.kinds[drill], everyone(), Opening(), 0).is_empty()
}

test "an overdue copy is expected today, and not in the past" {
  expect turns(busy_desk().records.kinds[drill], everyone(), Opening(), 10).map(turn => turn.from)
    == [10, 17, 24]
}

fn expect_true_forecast(take desk: Desk) {
  today = desk.records.today
  expected = Map.of(
    turns(desk.records.kinds[drill], desk.records.cleared(), desk.records.opening, today),
    turn => (turn.member, turn.from),
  )

  var collected = Map<MemberId, Day>()
  numbers = desk.records.kinds[drill].stock.items.keys()
  for day in today..today + 200 {
    if not desk.records.opening.is_open(day) { continue }
    desk.apply(:turn_to(day))
    for number in numbers {
      if place_of(desk, drill, number) is :lent(loan) and loan.due == day {
        ask(edit desk, drill, [:take_back(number, loan.member, complete())])
      }

      if place_of(desk, drill, number).holder() is some(member) {
        ask(edit desk, drill, [:lend(number, member)])
        collected[member] = day
      }
    }
  }

  expect collected == expected
}

test "the forecast comes true at the real desk if everyone is punctual" {
  var desk = busy_desk()
  for member in [bo, cy, di] {
    back_on = each(0, 3, 7, 16)
    if back_on > 0 { ask(edit desk, drill, [:pause(member, back_on)]) }
  }

  if each(false, true) { ask(edit desk, drill, [:add_item([])]) }
  expect_true_forecast(desk)
}

fn crowded_desk(edit rng: random.Rng) -> Desk {
  var desk = small_desk()
  for n in 0..8 {
    desk.apply(:add_member(Member { name: "Member {n}", is_suspended: n == 0 }))
  }

  for i, member in [ann, bo, cy] {
    if rng.below(2) == 0 { continue }
    ask(edit desk, drill, [:add_item([])])
    ask(edit desk, drill, [:lend(desk.records.kinds[drill].stock.items.size, member)])
    desk.apply(:turn_to(2 * i + rng.below(2)))
  }

  today = desk.records.today
  for member in desk.records.members.keys()[3..] {
    ask(edit desk, drill, [:join(member)])
    if rng.below(3) > 0 {
      ask(edit desk, drill, [:pause(member, today + 1 + rng.below(30))])
    }
  }

  desk
}

test "the forecast comes true for a crowd, with several copies that are due on different days" (
  seed: u16,
) {
  var rng = random.new(seed)
  expect_true_forecast(crowded_desk(edit rng))
}

test "the forecast comes true for a crowd at a desk that's only used on its open days" (seed: u16) {
  var rng = random.new(seed), desk = crowded_desk(edit rng)
  desk.apply(:set_weekdays([Weekday.all[rng.below(7)], Weekday.all[rng.below(7)]]))
  for _ in 0..2 {
    first = desk.records.today + rng.below(30)
    desk.apply(:add_closure(Closure { first, last: first + rng.below(10) }))
  }

  expect_true_forecast(desk)
}

test "a turn that begins near the end of the calendar ends with it" {
  var desk = busy_desk()
  ask(edit desk, drill, [:pause(bo, 2_932_896), :pause(cy, 2_932_890)])  // December 31 and 25, 9999
  expect turns(desk.records.kinds[drill], everyone(), Opening(), 0)
      .map(it => (it.member, it.from, it.to))
    == [(di, 7, 14), (cy, 2_932_890, 2_932_896), (bo, 2_932_896, 2_932_896)]
}
