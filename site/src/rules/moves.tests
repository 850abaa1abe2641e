import ./commands { Request }
import ./desk { Desk }
import ./helpers { ann, ask, bo, busy_desk, cy, di, drill, ladder, place_of }
import ./items { Hold }
import ./opening { Closure, Opening }

// It's day 3, a Sunday. Ann's drill is due on day 7, and has a line. Cy's ladder was due on day 2,
// and this is Di's last day to collect the other.
fn sunday_desk() -> Desk {
  var desk = busy_desk()
  ask(edit desk, ladder, [:lend(1, cy), :join(di)])
  desk.apply(:turn_to(3))
  desk
}

fn moved(before: Desk, after: Desk) -> List<(MemberId, Day, Day)> {
  between(before.records, after.records).map(move => (move.member, move.from, move.to))
}

test "closing days moves the dates from today on, even if someone waits, and not an overdue one" {
  var desk = sunday_desk()
  desk.apply(:set_weekdays([:wednesday]))
  expect moved(sunday_desk(), desk) == [(di, 3, 6), (ann, 7, 13)]
  expect desk.records.has_overdue(cy)
}

test "reopening a day moves nothing back" {
  var desk = sunday_desk()
  closure = Closure { first: 3, last: 4 }
  desk.apply(:add_closure(closure))
  desk.apply(:set_weekdays([:tuesday]))
  desk.apply(:remove_closure(closure))
  desk.apply(:set_weekdays(Opening().weekdays))
  expect moved(sunday_desk(), desk) == [(di, 3, 5), (ann, 7, 12)]
}

test "a pickup gains nothing from a day that's closed before its last" {
  var desk = busy_desk()
  ask(edit desk, ladder, [:join(bo)])
  desk.apply(:add_closure(Closure { first: 1, last: 2 }))
  expect place_of(desk, ladder, 1) == :set_aside(Hold { member: bo, until: 3 })
}

test "if the date is put back, an overdue loan doesn't come due on a day that's been closed since" {
  var desk = sunday_desk()
  desk.apply(:set_weekdays([:thursday, :sunday]))
  expect moved(sunday_desk(), desk).is_empty()
  desk.apply(:turn_to(each(1, 2)))
  expect moved(sunday_desk(), desk) == [(cy, 2, 3)]
}

// Di was told of her ladder, and her last day has since moved twice.
fn owed_desk() -> Desk {
  var desk = sunday_desk()
  ask(edit desk, ladder, [:mark_told(di, true)])
  for day in [3, 4] { desk.apply(:add_closure(Closure { first: day, last: day })) }
  desk
}

test "a member who was told is listed once for a new date, and is still told once it's ticked off" {
  var desk = owed_desk()
  ask(edit desk, ladder, [:mark_told(di, true)])
  expect agenda.new_dates(desk.records) == [ItemId { kind: ladder, number: 2 }]
  ask(edit desk, ladder, [:tell_new_date(di)])
  expect place_of(desk, ladder, 2) == :set_aside(Hold { member: di, until: 5, is_told: true })
  expect ask(edit desk, ladder, [:tell_new_date(di)]) fails :no_reminder
}

test "a new date is no longer to be told once the pickup isn't marked as told" {
  var desk = owed_desk()
  requests: List<List<Request>> = [
    [:mark_told(di, false), :mark_told(di, true)],
    [:lend(2, di)],
    [:pause(di, none), :resume(di)],
    [:add_item([]), :retire(2)],
  ]
  ask(edit desk, ladder, requests[each(0..4)])
  expect agenda.new_dates(desk.records).is_empty() and agenda.reminders(desk.records).is_empty()
}

test "a member who loses their copy before hearing its new date gets the usual reminder instead" {
  var desk = owed_desk()
  ask(edit desk, ladder, [:retire(2)])
  expect agenda.new_dates(desk.records).is_empty()
  expect agenda.reminders(desk.records).map(reminder => reminder.member) == [di]
}
