import ./helpers { ann, bo, busy_desk, complete, cy, di, drill, ladder }
import ./items { Inspection }
import ./opening { Closure }
import ./records { Member }

fn logged(commands: [Command]) -> List<Text> {
  var library = Library { desk: busy_desk() }
  for command in commands { library.apply(command) }
  library.log.map(entry => entry.note.text)
}

test "the log follows a copy down the line" {
  expect logged([
    :for_kind(drill, :pause(bo, 20)),
    :for_kind(drill, :take_back(1, ann, complete())),
    :for_kind(drill, :mark_told(cy, true)),
    :turn_to(3),
    :turn_to(4),
    :for_kind(drill, :leave(di)),
    :turn_to(20),
  ])
    == [
      "Bo paused their wait for Drill.",
      "Ann returned Drill #1, complete.",
      "Drill #1 is set aside for Cy until Sun, Jan 4, passing over Bo (paused).",
      "Cy was told that Drill is ready.",
      "Cy didn't collect Drill, so their wait is paused.",
      "Drill #1 is set aside for Di until Thu, Jan 8, passing over Bo (paused) and Cy (missed a pickup).",
      "Di left the line for Drill.",
      "Drill #1 goes back on the shelf.",
      "Bo is waiting for Drill again.",
      "Drill #1 is set aside for Bo until Sat, Jan 24.",
    ]
}

test "the log says why a copy went for repair" {
  expect logged([:for_kind(drill, :take_back(1, ann, Inspection { found: [], fault: "Smokes" }))])
    == ["Ann returned Drill #1, which is in repair (Missing: Battery · Smokes)."]
}

test "the log doesn't say that a member was told of a copy that had already passed on" {
  var library = Library { desk: busy_desk() }
  library.apply(:for_kind(drill, :take_back(1, ann, complete())))
  library.apply(:turn_to(4))
  expect library.apply(:for_kind(drill, :mark_told(bo, true))) fails :not_set_aside
  expect library.log.last()?.note.text != "Bo was told that Drill is ready."
}

test "a reminder is logged once and before the copies that pass on" {
  expect logged([
    :for_kind(drill, :take_back(1, ann, complete())),
    :for_kind(ladder, :join(bo)),
    :for_kind(ladder, :mark_told(bo, true)),
    :change_member(bo, Member { name: "Bo", is_suspended: true }),
    :turn_to(1),
  ])[5..]
    == [
      "Bo's membership was suspended.",
      "Bo has to be told that Ladder is no longer ready.",
      "Drill #1 is set aside for Cy until Sun, Jan 4, passing over Bo (suspended).",
      "Ladder #1 goes back on the shelf.",
    ]
}

test "the log records each change to the opening days" {
  expect logged([
    :set_weekdays([:saturday, :thursday]),
    :add_closure(Closure { first: 1, last: 1 }),
    :add_closure(Closure { first: 20, last: 365, reason: "Flood" }),
    :remove_closure(Closure { first: 1, last: 1 }),
  ])
    == [
      "The library is now open on Thursdays and Saturdays.",
      "A closure was added for Fri, Jan 2.",
      "A closure was added for Wed, Jan 21 to Jan 1, 1971 (Flood).",
      "The closure for Fri, Jan 2 was removed.",
    ]
}

test "the log records each date that moves, and doesn't take a renewal for one" {
  expect logged([
    :for_kind(ladder, :lend(1, cy)),
    :for_kind(ladder, :join(bo)),
    :turn_to(1),
    :for_kind(ladder, :renew(1, cy)),
    :add_closure(Closure { first: 3, last: 4 }),
  ])[3..]
    == [
      "Cy renewed Ladder #1, due Sun, Jan 4.",
      "A closure was added for Sun, Jan 4 to Mon, Jan 5.",
      "Cy's due date for Ladder #1 moved from Sun, Jan 4 to Tue, Jan 6.",
      "Bo's last day to collect Ladder #2 moved from Sun, Jan 4 to Tue, Jan 6.",
    ]
}

test "the log has a changed due date once, with the old date and the open day that it became" {
  expect logged([
    :for_kind(ladder, :lend(1, cy)),
    :add_closure(Closure { first: 4, last: 4 }),
    :for_kind(ladder, :change_due(1, cy, 4)),
    :for_kind(ladder, :change_due(1, cy, 365)),
  ])[2..]
    == [
      "Cy had the due date for Ladder #1 changed from Sat, Jan 3 to Tue, Jan 6.",
      "Cy had the due date for Ladder #1 changed from Tue, Jan 6 to Jan 1, 1971.",
    ]
}

test "a full log drops its oldest entry" {
  var library = Library { desk: Desk(0) }
  for _ in 0..=max_entries { library.apply(:set_pickup_days(2)) }
  expect library.log.size == 2000 and library.log[0].serial == 2
}

test "a log that has used the last number doesn't stop the desk" {
  note = Note { topic: :records, text: "Edited by hand." }
  var library = Library { desk: Desk(0), log: [Entry { serial: Int.max_value(), day: 0, note }] }
  library.apply(:set_pickup_days(2))
  expect library.log.map(entry => entry.serial) == [1, 2] and library.log[0].note == note
}
