import ./basics { last_day }
import ./helpers { ann, ask, bo, busy_desk, complete, cy, di, drill, ladder, place_of, small_desk }
import ./items { Hold, Inspection, Loan, Repair }
import ./kinds { Details }
import ./library { Library }
import ./opening { Closure }
import ./records { Member }

test "a returned copy passes over a paused member, who gets the next one after resuming" {
  var desk = busy_desk()
  ask(edit desk, drill, [:pause(bo, none), :take_back(1, ann, complete()), :resume(bo)])
  expect place_of(desk, drill, 1) == :set_aside(Hold { member: cy, until: 3 })
  ask(edit desk, drill, [:lend(1, cy), :take_back(1, cy, complete())])
  expect place_of(desk, drill, 1).holder() == bo
}

test "an incomplete copy goes to nobody until it's mended" {
  var desk = busy_desk()
  ask(edit desk, drill, [:take_back(1, ann, Inspection { found: [] })])
  expect place_of(desk, drill, 1) is :repair(_)
  ask(edit desk, drill, [:inspect(1, complete())])
  expect place_of(desk, drill, 1).holder() == bo
}

test "a copy stays in repair while others are added, checked and retired" {
  var desk = busy_desk()
  ask(edit desk, drill, [:take_back(1, ann, Inspection { found: [], fault: "Smokes" })])
  ask(edit desk, drill, [
    :add_item([]),
    :set_pieces(2, ["Battery"]),
    :inspect(2, complete()),
    :retire(2),
  ])
  desk.apply(:turn_to(400))
  expect place_of(desk, drill, 1)
    == :repair(Repair { since: 0, missing: ["Battery"], fault: "Smokes" })
}

test "a copy passes on at once if its member pauses or leaves" {
  var desk = busy_desk()
  ask(edit desk, drill, [:take_back(1, ann, complete()), :pause(bo, 9), :leave(cy)])
  expect place_of(desk, drill, 1).holder() == di
}

test "after the desk has been shut for weeks, only one person has missed their turn" {
  var desk = busy_desk()
  ask(edit desk, drill, [:take_back(1, ann, complete())])
  desk.apply(:turn_to(30))
  expect place_of(desk, drill, 1) == :set_aside(Hold { member: cy, until: 33 })
}

test "returning an overdue ladder makes its borrower eligible for the drill" {
  var desk = small_desk()
  ask(edit desk, ladder, [:lend(1, bo)])
  ask(edit desk, drill, [:lend(1, ann), :join(bo)])
  desk.apply(:turn_to(3))
  ask(edit desk, drill, [:renew(1, ann), :take_back(1, ann, complete())])
  expect place_of(desk, drill, 1) == :shelf
  expect ask(edit desk, drill, [:lend(1, bo)]) fails :not_in_good_standing
  ask(edit desk, ladder, [:take_back(1, bo, complete())])
  expect place_of(desk, drill, 1).holder() == bo
}

test "mistakes are refused" {
  var desk = busy_desk()
  expect ask(edit desk, drill, [:join(bo)]) fails :already_waiting
  expect ask(edit desk, drill, [:join(ann)]) fails :already_borrowing
  expect ask(edit desk, drill, [:pause(bo, 0)]) fails :pause_already_over
  expect ask(edit desk, ladder, [:resume(bo)]) fails :not_waiting
  expect desk.apply(:add_member(Member { name: "ANN" })) fails :name_taken
  expect desk == busy_desk()
}

test "a loan, a renewal or a pickup that would outlast the calendar ends on its last day" {
  var desk = small_desk()
  ask(edit desk, ladder, [:lend(1, cy)])
  desk.apply(:turn_to(last_day - 1))
  ask(edit desk, ladder, [:renew(1, cy), :lend(2, di)])
  for number in [1, 2] {
    expect place_of(desk, ladder, number) is :lent(loan) and loan.due == last_day
  }

  expect ask(edit desk, ladder, [:renew(1, cy)]) fails :full_period_left
  ask(edit desk, drill, [:join(bo)])
  expect place_of(desk, drill, 1) == :set_aside(Hold { member: bo, until: last_day })
}

// Day 0 is a Thursday, so the Saturdays are days 2, 9, 16 and so on.
test "in a Saturday library, loans fall due on Saturdays and a pickup has three of them" {
  var desk = small_desk()
  desk.apply(:set_weekdays([:saturday]))
  ask(edit desk, drill, [:lend(1, ann)])
  ask(edit desk, ladder, [:lend(1, bo), :join(cy)])
  expect place_of(desk, drill, 1) is :lent(loan) and loan.due == 9
  expect place_of(desk, ladder, 1) is :lent(loan) and loan.due == 2
  expect place_of(desk, ladder, 2) == :set_aside(Hold { member: cy, until: 16 })
}

test "a renewal runs from today to an open day, and has to make the loan longer" {
  var desk = small_desk()
  desk.apply(:add_closure(Closure { first: 7, last: 9 }))
  ask(edit desk, drill, [:lend(1, ann)])
  desk.apply(:turn_to(3))
  expect ask(edit desk, drill, [:renew(1, ann)]) fails :full_period_left
  desk.apply(:turn_to(4))
  ask(edit desk, drill, [:renew(1, ann)])
  expect place_of(desk, drill, 1) is :lent(loan) and loan.due == 11
}

test "a due date may be any other day from today to 365 days from today" {
  var desk = small_desk()
  ask(edit desk, drill, [:lend(1, ann)])
  desk.apply(:turn_to(2))
  before = copy desk
  expect ask(edit desk, drill, [:change_due(1, ann, 1)]) fails :due_in_past
  expect ask(edit desk, drill, [:change_due(1, ann, 368)]) fails :due_too_far
  expect ask(edit desk, drill, [:change_due(1, ann, 7)]) fails :due_unchanged
  expect ask(edit desk, drill, [:change_due(1, bo, 8)]) fails :not_lent
  expect ask(edit desk, ladder, [:change_due(1, ann, 8)]) fails :not_lent
  expect desk == before
  due = each(2, 6, 8, 367)
  ask(edit desk, drill, [:change_due(1, ann, due)])
  expect place_of(desk, drill, 1) == :lent(Loan { member: ann, since: 0, due })
}

test "while an eligible member waits, a loan can be made shorter but not longer" {
  var desk = busy_desk()
  ask(edit desk, drill, [:change_due(1, ann, 3)])
  expect ask(edit desk, drill, [:change_due(1, ann, 4)]) fails :others_waiting

  // Once it's overdue, even today would make it longer.
  desk.apply(:turn_to(5))
  expect ask(edit desk, drill, [:change_due(1, ann, 5)]) fails :others_waiting
  ask(edit desk, drill, [:add_item([]), :pause(cy, none), :leave(di), :change_due(1, ann, 30)])
  expect place_of(desk, drill, 1) is :lent(loan) and loan.due == 30
}

test "a suspended member's loan can be made shorter but not longer" {
  var desk = small_desk()
  ask(edit desk, drill, [:lend(1, ann)])
  desk.apply(:change_member(ann, Member { name: "Ann", is_suspended: true }))
  expect ask(edit desk, drill, [:change_due(1, ann, 8)]) fails :suspended
  ask(edit desk, drill, [:change_due(1, ann, 6)])
  expect place_of(desk, drill, 1) is :lent(loan) and loan.due == 6
}

test "a chosen day that's closed moves on to the next open one, however far off that is" {
  var desk = small_desk()
  desk.apply(:set_weekdays([:saturday]))
  ask(edit desk, drill, [:lend(1, ann)])
  expect ask(edit desk, drill, [:change_due(1, ann, 3)]) fails :due_unchanged
  (day, due) = each((0, 2), (10, 16), (365, 366))
  ask(edit desk, drill, [:change_due(1, ann, day)])
  expect place_of(desk, drill, 1) is :lent(loan) and loan.due == due
}

test "a borrower is served at once when the last of their overdue loans gets a new date" {
  var desk = small_desk()
  ask(edit desk, ladder, [:lend(1, bo), :lend(2, bo)])
  desk.apply(:turn_to(3))
  ask(edit desk, drill, [:join(bo)])
  ask(edit desk, ladder, [:change_due(1, bo, 9)])
  expect place_of(desk, drill, 1) == :shelf
  ask(edit desk, ladder, [:change_due(2, bo, 3)])
  expect place_of(desk, drill, 1) == :set_aside(Hold { member: bo, until: 6 })
}

// Reads a desk back from its saved text, after one edit by hand.
fn edited(desk: Desk, from: Str, to: Str) -> Desk? {
  text = json.encode(desk)
  expect text.contains(from)
  json.try_decode<Desk>(text.replace(from, to))
}

test "records that have used every number refuse to add to them" {
  largest = Int.max_value()
  var no_ids = edited(small_desk(), `"next_id":7`, `"next_id":` + "{largest}") else panic("unread")
  expect no_ids.apply(:add_member(Member { name: "Ed" })) fails :out_of_numbers
  expect no_ids.apply(:add_kind(Details { name: "Saw" }, [], 1)) fails :out_of_numbers
  var no_numbers =
    edited(small_desk(), `"next_number":2`, `"next_number":` + "{largest}") else panic("unread")
  expect ask(edit no_numbers, drill, [:add_item([])]) fails :out_of_numbers
}

// Ann has the drill, which Bo is waiting for. One ladder is set aside for Cy, and one is free.
fn saved_desk() -> Desk {
  var desk = small_desk()
  ask(edit desk, drill, [:lend(1, ann), :join(bo)])
  ask(edit desk, ladder, [:join(cy)])
  desk
}

test "saved records read back, even after an edit that breaks no rule" {
  expect json.try_decode<Desk>(json.encode(saved_desk())) == saved_desk()
  expect edited(saved_desk(), `"member":1`, `"member":4`) is not none
  expect edited(saved_desk(), `"member":2,`, `"member":2,"pause":{"until":1},`) is not none
}

test "saved records that break a rule aren't read" {
  (from, to) = each(
    // A loan, a wait and a pickup for member 7, who would be the next to be added.
    (`"member":1`, `"member":7`),
    (`"member":2`, `"member":7`),
    (`"member":3`, `"member":7`),
    // Bo is in the line twice.
    (`{"member":2,"since":0}`, `{"member":2,"since":0},{"member":2,"since":0}`),
    // Ann waits for the drill that she has, or Bo is still paused on the day that he's back.
    (`"member":2`, `"member":1`),
    (`{"member":2,"since":0}`, `{"member":2,"since":0,"pause":{"until":0}}`),
    // The drill is on the shelf while Bo waits.
    (`{"lent":{"member":1,"since":0,"due":7}}`, `"shelf"`),
    // A second ladder is set aside for Cy, or one for Di, who isn't waiting.
    (`"shelf"`, `{"set_aside":{"member":3,"until":3}}`),
    (`"shelf"`, `{"set_aside":{"member":4,"until":3}}`),
    // Cy's last day has passed.
    (`"today":0`, `"today":4`),
    // The next record would replace the ladders, or the next copy would replace the drill.
    (`"next_id":7`, `"next_id":6`),
    (`"next_number":2`, `"next_number":1`),
    // The drill is due on a Thursday, or Cy's last day is a Sunday, and that's closed.
    (`"thursday",`, ""),
    (`,"sunday"`, ""),
    // The library never opens.
    (`"monday","tuesday","wednesday","thursday","friday","saturday","sunday"`, ""),
  )
  expect edited(saved_desk(), from, to) is none
}

test "older records with a pickup for a suspended member are read, and it passes on" {
  var desk = busy_desk()
  ask(edit desk, drill, [:take_back(1, ann, complete())])
  ask(edit desk, ladder, [:join(bo)])
  of_bo = `"Bo","contact":"","is_suspended":`
  var older = edited(desk, of_bo + "false", of_bo + "true") else panic("unread")

  // By day 9 the pickup has run out, but neither Bo nor Cy has missed it.
  day = each(0, 9)
  older.apply(:turn_to(day))
  expect place_of(older, drill, 1) == :set_aside(Hold { member: cy, until: day + 3 })
  expect place_of(older, ladder, 1) == :shelf
  expect older.records.kinds[drill].line == desk.records.kinds[drill].line
}

test "in older records, a suspended member who was told gets a reminder, and no pause is logged" {
  var desk = busy_desk()
  ask(edit desk, ladder, [:join(bo), :mark_told(bo, true)])
  of_bo = `"Bo","contact":"","is_suspended":`
  var older = Library { desk: edited(desk, of_bo + "false", of_bo + "true") else panic("unread") }
  expect older.apply(:turn_to(each(0, 9))).map(note => note.text)
    == ["Bo has to be told that Ladder is no longer ready.", "Ladder #1 goes back on the shelf."]
}

test "a renewal of a copy that isn't theirs is refused for a suspension first, and the line last" {
  var desk = busy_desk()
  expect ask(edit desk, drill, [:renew(1, bo)]) fails :not_lent
  desk.apply(:change_member(bo, Member { name: "Bo", is_suspended: true }))
  expect ask(edit desk, drill, [:renew(1, bo)]) fails :suspended
  expect ask(edit desk, drill, [:change_due(1, bo, 9)]) fails :not_lent
}
