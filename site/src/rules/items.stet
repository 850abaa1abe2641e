// One physical copy of a tool. The code calls it an item, since `copy` is one of Stet's words.
import ./basics { Day, MemberId }
import ./opening { Opening }

pub data Hold {
  member: MemberId,
  // The last day on which the member can collect the copy.
  until: Day,
  is_told: Bool = false,
  // Whether that day has moved since they were told, and they have yet to hear of it.
  has_new_date: Bool = false,
}

pub data Loan { member: MemberId, since: Day, due: Day }
pub data Repair { since: Day, missing: List<Text>, fault: Text? }

// A copy has one Place, so it can never be in two at once.
pub type Place = shelf | set_aside(Hold) | lent(Loan) | repair(Repair)

pub data Item { pieces: List<Text>, place: Place = :shelf }

// What a volunteer saw: the pieces that they checked off, and anything wrong with the tool.
pub data Inspection { found: List<Text>, fault: Text? = none }

pub fn Place.holder(self) -> MemberId? {
  if self is :set_aside(hold) { hold.member } else { none }
}

pub fn Place.borrower(self) -> MemberId? {
  if self is :lent(loan) { loan.member } else { none }
}

pub fn Loan.is_overdue(self, today: Day) -> Bool { @due < today }

// The same place, with a date that has yet to pass moved on to an open day.
pub fn Place.on_open_day(self, opening: Opening, today: Day) -> Place {
  match self {
    :lent(loan) if not loan.is_overdue(today) =>
      :lent(Loan { ..loan, due: opening.next_open(loan.due) })
    :set_aside(hold) => {
      until = opening.next_open(hold.until)
      has_new_date = hold.has_new_date or (hold.is_told and until != hold.until)
      :set_aside(Hold { ..hold, until, has_new_date })
    }
    else => self
  }
}

// Where a copy goes once its pieces have been checked off.
pub fn Item.place_after(self, inspection: Inspection, today: Day) -> Place {
  spec is_complete = every piece in @pieces { inspection.found.has(piece) }
  claim if is_complete and inspection.fault is none {
    result is :shelf
  } else {
    result is :repair(_)
  }

  missing = @pieces.filter(piece => not inspection.found.has(piece))
  if missing.is_empty() and inspection.fault is none { return :shelf }
  :repair(Repair { since: today, missing, fault: inspection.fault })
}

// What's known of a copy before it's checked. Nothing counts as found on one that has been out.
pub fn Item.last_seen(self) -> Inspection {
  claim if @place is :lent(_) { result.found.is_empty() }
  claim if @place is :repair(repair) {
    result.fault == repair.fault and every piece in repair.missing { not result.found.has(piece) }
  }

  match @place {
    :shelf | :set_aside(_) => Inspection { found: @pieces }
    :lent(_) => Inspection { found: [] }
    :repair(repair) => Inspection {
      found: @pieces.filter(piece => not repair.missing.has(piece)),
      fault: repair.fault,
    }
  }
}
