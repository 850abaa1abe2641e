import ./helpers { ann, bo, cy }

fn three_waiting() -> Line {
  var line = Line()
  for member in [cy, ann, bo] { line.join(member, 0) }
  line
}

fn order(line: Line) -> List<MemberId> { line.waits.map(wait => wait.member) }

test "people who join on the same day stay in the order in which they joined" {
  expect order(three_waiting()) == [cy, ann, bo]
}

test "joining twice changes nothing, but leaving and joining again goes to the back" {
  var line = three_waiting()
  line.join(cy, 4)
  expect line == three_waiting()
  line.leave(cy)
  line.join(cy, 4)
  expect order(line) == [ann, bo, cy]
}

test "a pause keeps its place while others come and go" {
  var line = three_waiting()
  line.set_pause(ann, :until_resumed)
  line.leave(cy)
  line.join(cy, 1)
  expect order(line) == [ann, bo, cy] and not line.has_active(ann)
  line.set_pause(ann, none)
  expect order(line) == [ann, bo, cy] and line.has_active(ann)
}

test "only a pause with a date ends by itself, on that date" {
  var line = three_waiting()
  line.set_pause(ann, :until(5))
  line.set_pause(bo, :until_resumed)
  line.set_pause(cy, :missed_pickup(1))
  line.end_pauses(4)
  expect not line.has_active(ann)
  line.end_pauses(5)
  expect line.has_active(ann) and not line.has_active(bo) and not line.has_active(cy)
}
