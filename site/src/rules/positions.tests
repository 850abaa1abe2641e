import ./helpers { ann, ask, bo, busy_desk, complete, cy, di, drill, ladder }
import ./records { Member }

fn summary(records: Records) -> List<(Int, Status, Day?)> {
  in_line(records, records.kinds[drill]).map(it => (it.place, it.status, it.expected))
}

test "a paused member has a place but no turn" {
  var desk = busy_desk()
  ask(edit desk, drill, [:pause(bo, none)])
  expect summary(desk.records)
    == [(1, :paused(:until_resumed), none), (2, :waiting(1), 7), (3, :waiting(2), 14)]
}

test "someone who'll be back before the copy is expected to get it first" {
  var desk = busy_desk()
  ask(edit desk, drill, [:pause(bo, 8), :pause(cy, 7)])
  expect summary(desk.records)
    == [(1, :paused(:until(8)), 14), (2, :paused(:until(7)), 7), (3, :waiting(1), 21)]
}

test "each member who's passed over has a reason" {
  var desk = busy_desk()
  ask(edit desk, ladder, [:lend(1, bo)])
  desk.apply(:change_member(cy, Member { name: "Cy", is_suspended: true }))
  desk.apply(:turn_to(3))
  ask(edit desk, drill, [:take_back(1, ann, complete())])
  expect summary(desk.records) == [
    (1, :overdue, none),
    (2, :suspended, none),
    (3, :ready(1, Hold { member: di, until: 6 }), 3),
  ]
}

test "the member who's next up gets a copy that passes on overnight, unless someone ahead is back" {
  (back_on, holder) = each((5, di), (4, cy))
  var desk = busy_desk()
  ask(edit desk, drill, [:pause(cy, back_on), :take_back(1, ann, complete())])
  expect summary(desk.records)[2].1 == :waiting(1)
  desk.apply(:turn_to(4))
  expect helpers.place_of(desk, drill, 1).holder() == holder
}
