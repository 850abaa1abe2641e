import ./helpers { ann, ask, bo, busy_desk, complete, cy, di, drill, everyone, place_of }
import ./items { Inspection }

test "there's no forecast while the only copy is in repair" {
  var desk = busy_desk()
  ask(edit desk, drill, [:take_back(1, ann, Inspection { found: [] })])
  expect turns(desk.records.kinds[drill], everyone(), 0).is_empty()
}

test "an overdue copy is expected today, and not in the past" {
  expect turns(busy_desk().records.kinds[drill], everyone(), 10).map(turn => turn.from)
    == [10, 17, 24]
}

test "the forecast comes true at the real desk if everyone is punctual" {
  var desk = busy_desk()
  for member in [bo, cy, di] {
    back_on = each(0, 3, 7, 16)
    if back_on > 0 { ask(edit desk, drill, [:pause(member, back_on)]) }
  }

  if each(false, true) { ask(edit desk, drill, [:add_item([])]) }
  expected =
    Map.of(turns(desk.records.kinds[drill], everyone(), 0), turn => (turn.member, turn.from))

  var collected = Map<MemberId, Day>()
  numbers = desk.records.kinds[drill].stock.items.keys()
  for day in 0..40 {
    desk.apply(:turn_to(day))
    for number in numbers {
      if place_of(desk, drill, number) is :lent(loan) and loan.due == day {
        ask(edit desk, drill, [:take_back(number, loan.member, complete())])
      }

      if place_of(desk, drill, number).holder() is some(member) {
        ask(edit desk, drill, [:lend(number, member)])
        collected[member] = day
      }
    }
  }

  expect collected == expected
}

test "a turn that begins near the end of the calendar ends with it" {
  var desk = busy_desk()
  ask(edit desk, drill, [:pause(bo, 2_932_896), :pause(cy, 2_932_890)])  // December 31 and 25, 9999
  expect turns(desk.records.kinds[drill], everyone(), 0).map(it => (it.member, it.from, it.to))
    == [(di, 7, 14), (cy, 2_932_890, 2_932_896), (bo, 2_932_896, 2_932_896)]
}
