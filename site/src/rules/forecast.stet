// Works out when each waiting member should get a copy, if from today everyone collects on the
// first open day and returns on time. Copies in repair are left out, since nobody knows when
// they'll be mended.
import ./basics { Day, MemberId }
import ./items { Place }
import ./kinds { Kind }
import ./lines { Wait }
import ./opening { Opening }

// A loan that's expected to happen.
pub data Turn { key member: MemberId, number: Int, from: Day, to: Day }

pub fn turns(kind: Kind, cleared: Set<MemberId>, opening: Opening, today: Day) -> List<Turn> {
  claim never panics
  claim terminates
  claim every turn in result {
    opening.is_open(turn.from) and turn.to == opening.due_day(turn.from, kind.details.loan_days)
  }

  days = kind.details.loan_days
  pickup_from = opening.next_open(today)
  pickup_to = opening.due_day(pickup_from, days)
  var found = List<Turn>(), free = List<(Int, Day)>()
  for number, item in kind.stock.items {
    if free_on(item.place, pickup_to, today) is some(day) { free.push((number, day)) }
    if item.place.holder() is some(member) {
      found.push(Turn { member, number, from: pickup_from, to: pickup_to })
    }
  }

  var ready = kind.line.waits
    .filter(wait => cleared.has(wait.member) and not kind.stock.has_hold_for(wait.member))
    .filter_map(wait => (wait.member, try ready_on(wait, today)))
  loop {
    first_free = free.map(((_, day)) => day).min() else return found
    first_ready = ready.map(((_, day)) => day).min() else return found
    from = opening.next_open(max(first_free, first_ready))
    to = opening.due_day(from, days)
    number = take_first(edit free, from)
    found.push(Turn { member: take_first(edit ready, from), number, from, to })
    free.push((number, to))
  }
}

fn free_on(place: Place, pickup_due: Day, today: Day) -> Day? {
  match place {
    :shelf => today
    :set_aside(_) => pickup_due
    :lent(loan) => max(loan.due, today)
    :repair(_) => none
  }
}

fn ready_on(wait: Wait, today: Day) -> Day? {
  match wait.pause {
    none => today
    some(:until(day)) => day
    some(:until_resumed | :missed_pickup(_)) => none
  }
}

// Removes the first entry whose day has come.
fn take_first<T>(edit entries: List<(T, Day)>, today: Day) -> T {
  at = entries.find_where(((_, day)) => day <= today) else panic("no entry's day has come")
  (value, _) = entries.remove(at)
  value
}
