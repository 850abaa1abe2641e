// Where each member of a line stands, and why.
import ./basics { Day, MemberId }
import ./forecast
import ./items { Hold }
import ./kinds { Kind }
import ./lines { Pause, Wait }
import ./promises
import ./records { Records }

pub type Status =
  | ready(number: Int, Hold)
  | paused(Pause)
  | suspended
  | overdue
  | waiting(turn: Int)  // Turn 1 gets the next copy.

// `place` counts everyone in the line, from 1.
pub data Position { key member: MemberId, place: Int, since: Day, status: Status, expected: Day? }

pub fn in_line(records: Records, kind: Kind) -> List<Position> {
  claim never panics
  claim terminates
  claim result.size == kind.line.waits.size
  claim every i, wait in kind.line.waits {
    result[i].member == wait.member and result[i].place == i + 1 and result[i].since == wait.since
  }

  claim every i, position in result { promises.is_true_status(position.status, records, kind, i) }

  // `Desk.apply` claims that the member who's next up gets the next copy.
  claim every i, position in result {
    (position.status == :waiting(1)) == promises.is_next_up(records, kind, i)
  }

  cleared = records.cleared_in(kind)
  turns = forecast.turns(kind, cleared, records.opening, records.today)
  var found = List<Position>(), next_turn = 1
  for i, wait in kind.line.waits {
    invariant found.size == i
    invariant next_turn == 1 + promises.rivals(records, kind, i)
    invariant (next_turn == 1) == every ahead in 0..i {
      not promises.goes_without(records, kind, kind.line.waits[ahead])
    }

    invariant every at, position in found {
      promises.is_true_status(position.status, records, kind, at)
    }

    invariant every at, position in found {
      (position.status == :waiting(1)) == promises.is_next_up(records, kind, at)
    }

    status = status_of(records, kind, wait, next_turn)
    if status is :waiting(_) { next_turn += 1 }
    expected = turns.first_where(turn => turn.member == wait.member)?.from
    found.push(Position { member: wait.member, place: i + 1, since: wait.since, status, expected })
  }

  found
}

fn status_of(records: Records, kind: Kind, wait: Wait, next_turn: Int) -> Status {
  for number, item in kind.stock.items {
    if item.place is :set_aside(hold) and hold.member == wait.member { return :ready(number, hold) }
  }

  if wait.pause is some(pause) { return :paused(pause) }
  if records.may_borrow(wait.member) { return :waiting(next_turn) }
  if records.is_suspended(wait.member) { :suspended } else { :overdue }
}

// Those ahead of a member who aren't eligible, and so don't hold them up.
pub fn passed_over(line: [Position], member: MemberId) -> List<Position> {
  at = line.find_where(position => position.member == member) else return []
  line[..at].filter(position => position.status is :paused(_) | :suspended | :overdue)
}
