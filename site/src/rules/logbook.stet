// Writes down what a volunteer did, and what the desk then decided. The decisions are found by
// comparing the records before and after, so the log can't tell a different story from the desk.
import json { Json }
import ./basics { Day, KindId, MemberId }
import ./commands { Command, Request }
import ./kinds { Kind }
import ./moves { Move }
import ./opening { Closure }
import ./positions
import ./records { Records }
import ./words

pub type Topic = loans | pickups | lines | repairs | records

pub data Note {
  topic: Topic,
  text: Text,
  member: MemberId? = none,
  kind: KindId? = none,
  // The number of the copy whose loan a volunteer made, changed or ended.
  loan_of: Int? = none,
}

pub data Entry { key serial: Int, day: Day, note: Note }
pub Entry is Json

pub fn notes(before: Records, after: Records, command: Command) -> List<Note> {
  var found = List<Note>()
  if command_note(before, after, command) is some(note) { found.push(note) }

  // These come next, since the page only announces the first few notes.
  found.append(reminder_notes(before, after))

  // These commands' own notes have their dates.
  if command is not :for_kind(_, :renew(_, _) | :change_due(_, _, _)) {
    found.append(moves.between(before, after).filter_map(move => move_note(after, move)))
  }

  for id, kind in after.kinds {
    earlier = before.kinds.get(id) else continue
    for note in pause_notes(earlier, kind, after, command) + hold_notes(earlier, kind, after) {
      found.push(Note { ..note, kind: id })
    }
  }

  found
}

fn command_note(before: Records, after: Records, command: Command) -> Note? {
  text = match command {
    :turn_to(_) => return none
    :for_kind(id, request) => return Note {
      ..request_note(after, before.kinds[id], after.kinds[id], request),
      kind: id,
      loan_of: loan_of(request),
    }
    :change_member(id, member) => {
      change = match (before.members[id].is_suspended, member.is_suspended) {
        (false, true) => "membership was suspended"
        (true, false) => "membership was restored"
        else => "details were changed"
      }

      return Note { topic: :records, text: "{member.name}'s {change}.", member: id }
    }
    :set_pickup_days(days) => "Copies will now be set aside for {words.open_days(days)}."
    :set_weekdays(weekdays) => "The library is now open {words.weekdays(weekdays)}."
    :add_closure(closure) => "A closure was added for {with_reason(closure, after.today)}."
    :remove_closure(closure) => "The closure for {with_reason(closure, after.today)} was removed."
    :add_member(member) => "{member.name} became a member."
    :remove_member(id) => "{words.name(before, id)} is no longer a member."
    :add_kind(details, _, _) => "{details.name} was added to the library."
    :change_kind(_, details) => "The details of {details.name} were changed."
    :remove_kind(id) => "{before.kinds[id].details.name} was removed from the library."
  }

  Note { topic: :records, text }
}

fn loan_of(request: Request) -> Int? {
  match request {
    :lend(number, _) | :renew(number, _) | :change_due(number, _, _) | :take_back(number, _, _) =>
      number
    else => none
  }
}

fn with_reason(closure: Closure, today: Day) -> Text {
  days = words.closed_days(closure, today)
  if closure.reason.is_blank() { days } else { "{days} ({closure.reason})" }
}

fn request_note(after: Records, earlier: Kind, kind: Kind, request: Request) -> Note {
  tool = kind.details.name
  match request {
    :join(member) => about(after, member, :lines, "joined the line for {tool}")
    :leave(member) => about(after, member, :lines, "left the line for {tool}")
    :pause(member, _) => about(after, member, :lines, "paused their wait for {tool}")
    :resume(member) => about(after, member, :lines, "resumed their wait for {tool}")
    :lend(number, member) => about(after, member, :loans, "borrowed {with_place(kind, number)}")
    :renew(number, member) => about(after, member, :loans, "renewed {with_place(kind, number)}")
    :change_due(number, member, _) => {
      (from, to) = (due_date(earlier, number, after.today), due_date(kind, number, after.today))
      deed = "had the due date for {words.tag(kind, number)} changed from {from} to {to}"
      about(after, member, :loans, deed)
    }
    :take_back(number, member, _) =>
      about(after, member, :loans, "returned {with_place(kind, number)}")
    :mark_told(member, true) => about(after, member, :pickups, "was told that {tool} is ready")
    :mark_told(member, false) => about(after, member, :pickups, "still has to be told about {tool}")
    :call_off(member) => about(after, member, :pickups, "was told that {tool} is no longer ready")
    :tell_new_date(member) =>
      about(after, member, :pickups, "was told the new last day to collect {tool}")
    :inspect(number, _) => Note {
      topic: :repairs,
      text: "Checked over {with_place(kind, number)}.",
    }
    :add_item(_) => Note { topic: :records, text: "A copy of {tool} was added." }
    :set_pieces(number, _) => Note {
      topic: :records,
      text: "The pieces of {words.tag(kind, number)} were changed.",
    }
    :retire(number) => Note { topic: :records, text: "{words.tag(kind, number)} was retired." }
  }
}

fn with_place(kind: Kind, number: Int) -> Text {
  tag = words.tag(kind, number)
  match kind.stock.items[number].place {
    :lent(loan) => "{tag}, due {words.date(loan.due)}"
    :repair(repair) => "{tag}, which is in repair ({words.trouble(repair)})"
    :shelf | :set_aside(_) => "{tag}, complete"
  }
}

fn due_date(kind: Kind, number: Int, today: Day) -> Text {
  :lent(loan) = kind.stock.items[number].place else panic("only a loan has a due date")
  words.exact(loan.due, today)
}

fn reminder_notes(before: Records, after: Records) -> List<Note> {
  var found = List<Note>()
  for id, kind in after.kinds {
    earlier = before.kinds.get(id) else continue
    for wait in kind.line.waits {
      if wait.reminder is none or earlier.line.has_reminder(wait.member) { continue }
      deed = "has to be told that {kind.details.name} is no longer ready"
      found.push(Note { ..about(after, wait.member, :pickups, deed), kind: id })
    }
  }

  found
}

fn move_note(after: Records, move: Move) -> Note? {
  tag = words.tag(try after.kinds.get(move.id.kind), move.id.number)
  (topic, what) = if move.is_pickup {
    (Topic.pickups, "last day to collect")
  } else {
    (Topic.loans, "due date for")
  }

  dates = "from {words.exact(move.from, after.today)} to {words.exact(move.to, after.today)}"
  text = "{words.name(after, move.member)}'s {what} {tag} moved {dates}."
  Note { topic, text, member: move.member, kind: move.id.kind }
}

// The pauses that began or ended because the day changed.
fn pause_notes(earlier: Kind, kind: Kind, after: Records, command: Command) -> List<Note> {
  if command is not :turn_to(_) { return [] }
  tool = kind.details.name
  changed = kind.line.waits.filter(wait => {
    not earlier.line.waits.any(was => was.member == wait.member and was.pause == wait.pause)
  })

  changed.map(wait => {
    if wait.pause is none {
      return about(after, wait.member, :lines, "is waiting for {tool} again")
    }

    about(after, wait.member, :pickups, "didn't collect {tool}, so their wait is paused")
  })
}

fn hold_notes(earlier: Kind, kind: Kind, after: Records) -> List<Note> {
  var found = List<Note>()
  for number, item in kind.stock.items {
    was_for = earlier.stock.items.get(number)?.place.holder()
    tag = words.tag(kind, number)
    match item.place {
      :set_aside(hold) if was_for != hold.member => {
        skipped = positions.passed_over(positions.in_line(after, kind), hold.member)
        why = if skipped.is_empty() {
          ""
        } else {
          ", passing over {words.with_reasons(after, skipped)}"
        }

        text = "{tag} is set aside for {words.name(after, hold.member)} until {words.date(hold.until)}{why}."
        found.push(Note { topic: :pickups, text, member: hold.member })
      }
      :shelf if was_for is not none =>
        found.push(Note { topic: :pickups, text: "{tag} goes back on the shelf." })
      else => {}
    }
  }

  found
}

fn about(records: Records, member: MemberId, topic: Topic, deed: Str) -> Note {
  Note { topic, text: "{words.name(records, member)} {deed}.", member }
}
