import ./desk { Desk }
import ./helpers { ann, ask, bo, busy_desk, complete, di, drill, ladder }
import ./items { Inspection }

fn said(desk: Desk, place: Int) -> List<Text> {
  kind = desk.records.kinds[drill]
  line = positions.in_line(desk.records, kind)
  explanation = position_of(desk.records, kind, line, line[place - 1])
  [explanation.headline] + explanation.reasons
}

test "a member is told who's really ahead of them" {
  var desk = busy_desk()
  ask(edit desk, drill, [:pause(bo, none)])
  expect said(desk, 1)
    == ["Paused", "Copies pass over you until you resume.", "You keep your place, 1st in line."]
  expect said(desk, 3) == [
    "2nd up",
    "You're 3rd in line.",
    "Cy is served before you.",
    "Bo (paused) is ahead, but not in your way for now.",
    "If everyone is on time, your turn comes on Thu, Jan 15.",
  ]
}

test "those who have a copy set aside aren't said to be out of the way" {
  var desk = busy_desk()
  ask(edit desk, drill, [:add_item([]), :add_item([])])
  expect said(desk, 3)[2..4] == [
    "Bo and Cy each have one set aside.",
    "If everyone is on time, your turn comes on Thu, Jan 8.",
  ]
}

test "no date is promised for a copy that's late, broken or gone" {
  var desk = busy_desk()
  desk.apply(:turn_to(8))
  expect said(desk, 1).last() == "If what's overdue comes back today, your turn should come today."
  ask(edit desk, drill, [:take_back(1, ann, Inspection { found: [] })])
  expect said(desk, 1).last() == "Every copy is in repair, so there's no date yet."
  ask(edit desk, drill, [:retire(1)])
  expect said(desk, 1).last() == "The library has no copy at the moment."
}

test "on a closed day, what's overdue is expected when the library next opens" {
  var desk = busy_desk()
  desk.apply(:turn_to(8))
  desk.apply(:set_weekdays([:monday]))
  expect said(desk, 2).last()
    == "If what's overdue comes back on Mon, Jan 12, your turn should come on Mon, Jan 19."
}

test "a member is told what stops them collecting, and then what became of their copy" {
  var desk = busy_desk()
  ask(edit desk, ladder, [:lend(1, bo)])
  ask(edit desk, drill, [:take_back(1, ann, complete())])
  desk.apply(:turn_to(3))
  expect said(desk, 1)[1] == "Copy #1 is set aside for you. The last day to collect it is today."
  expect said(desk, 1).last() == "You can't take it while your Ladder is overdue."
  desk.apply(:turn_to(4))
  expect said(desk, 1)[1].starts_with("A copy was kept for you until yesterday")
}
