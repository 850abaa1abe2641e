// Explains a member's position, in words that a volunteer can read out to them.
import ./basics { Day, MemberId }
import ./kinds { Kind }
import ./lines { Pause }
import ./positions { Position }
import ./records { Records }
import ./words { on }

pub data Explanation { headline: Text, reasons: List<Text> }

pub fn position_of(records: Records, kind: Kind, line: [Position], mine: Position) -> Explanation {
  require 1 <= mine.place <= line.size
  claim never panics
  claim (result.headline == "Next up") == (mine.status == :waiting(1))
  claim (result.headline == "Ready to collect") == (mine.status is :ready(_, _))

  place = words.ordinal(mine.place)
  kept = "You keep your place, {place} in line."
  match mine.status {
    :ready(number, hold) => {
      var reasons: List<Text> = [
        "Copy #{number} is set aside for you. The last day to collect it is {words.when(hold.until, records.today)}.",
        "After that it passes down the line, and your wait is paused.",
      ]
      if not records.may_borrow(mine.member) {
        reasons.push("You can't take it while {obstacle(records, mine.member)}.")
      }

      Explanation { headline: "Ready to collect", reasons }
    }
    :paused(pause) => Explanation {
      headline: "Paused",
      reasons: [pause_reason(pause, records.today), kept],
    }
    :suspended | :overdue => Explanation {
      headline: "Passed over for now",
      reasons: ["Copies pass over you while {obstacle(records, mine.member)}.", kept],
    }
    :waiting(turn) => Explanation {
      headline: if turn == 1 { "Next up" } else { "{words.ordinal(turn)} up" },
      reasons: who_is_ahead(records, line, mine) + [outlook(records, kind, mine.expected)],
    }
  }
}

// Why a member who may not borrow can't.
fn obstacle(records: Records, member: MemberId) -> Text {
  if records.is_suspended(member) { return "your membership is suspended" }
  late = records.kinds.values().filter(kind => kind.stock.has_overdue(member, records.today))
  "your {words.list(late.map(kind => kind.details.name))} {is_or_are(late.size)} overdue"
}

fn pause_reason(pause: Pause, today: Day) -> Text {
  match pause {
    :until_resumed => "Copies pass over you until you resume."
    :until(day) => "Copies pass over you until {words.when(day, today)}."
    :missed_pickup(day) => "A copy was kept for you until {words.when(day, today)}, but wasn't collected. Resume when you're ready."
  }
}

fn who_is_ahead(records: Records, line: [Position], mine: Position) -> List<Text> {
  var reasons: List<Text> = ["You're {words.ordinal(mine.place)} in line."]
  ahead = line[..mine.place - 1]
  rivals = ahead.filter(it => it.status is :waiting(_)).map(it => words.name(records, it.member))
  holders = ahead.filter(it => it.status is :ready(_, _)).map(it => words.name(records, it.member))
  others = ahead.filter(it => it.status is :paused(_) | :suspended | :overdue)
  if not rivals.is_empty() {
    reasons.push("{words.list(rivals)} {is_or_are(rivals.size)} served before you.")
  }

  if not holders.is_empty() {
    have = if holders.size == 1 { "has" } else { "each have" }
    reasons.push("{words.list(holders)} {have} one set aside.")
  }

  if not others.is_empty() {
    reasons.push(
      "{words.with_reasons(records, others)} {is_or_are(others.size)} ahead, but not in your way for now."
    )
  }

  reasons
}

fn outlook(records: Records, kind: Kind, expected: Day?) -> Text {
  today = records.today
  if kind.stock.items.is_empty() { return "The library has no copy at the moment." }
  day = expected else return "Every copy is in repair, so there's no date yet."
  if kind.stock.items.any((_, item) => item.place is :lent(loan) and loan.is_overdue(today)) {
    back = on(records.opening.next_open(today), today)
    return "If what's overdue comes back {back}, your turn should come {on(day, today)}."
  }

  "If everyone is on time, your turn comes {on(day, today)}."
}

fn is_or_are(count: Int) -> Str {
  if count == 1 { "is" } else { "are" }
}
