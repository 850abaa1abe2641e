// A kind of tool, with its copies and the line of people waiting for any one of them.
import ./basics { MemberId, Period }
import ./lines { Line, Wait }
import ./stocks { Stock }

pub type Picture =
  | toolbox
  | drill
  | saw
  | sander
  | hammer
  | wrench
  | ladder
  | roller
  | washer
  | mower
  | wheelbarrow
  | spade
  | axe
  | tent

pub data Details { name: Text, picture: Picture = :toolbox, loan_days: Period = 7 }

pub data Kind { details: Details, stock: Stock = Stock(), line: Line = Line() }

// Whether this is an eligible wait that has no copy yet. `cleared` has the members who may borrow.
pub fn Kind.is_unserved(self, wait: Wait, cleared: Set<MemberId>) -> Bool {
  wait.pause is none and cleared.has(wait.member) and not @stock.has_hold_for(wait.member)
}

// The waits that the next copies will go to, in order.
pub fn Kind.unserved(self, cleared: Set<MemberId>) -> List<Wait> {
  @line.waits.filter(wait => @is_unserved(wait, cleared))
}
