// Compares the desk with a plain model that's written from the house rules, and shares none of its
// code. The model has the members and tools of `small_desk`.
import random
import ./basics { KindId, MemberId }
import ./commands { Command, Request }
import ./desk { Desk }
import ./helpers { ann, bo, cy, di, drill, ladder, small_desk }
import ./items { Inspection }
import ./records { Member }

type Spot = shelf | held(MemberId, until: Int) | out(MemberId, due: Int) | broken
data Tool { kind: KindId, number: Int, spot: Spot = :shelf }

// A ticket is paused until `back_on`.
data Ticket { kind: KindId, member: MemberId, back_on: Int = 0 }
const some_day = 1_000_000

data Model {
  today: Int = 0,
  tools: List<Tool>,
  tickets: List<Ticket> = [],
  is_di_suspended: Bool = false,
}

fn Model.may_borrow(self, member: MemberId) -> Bool {
  if member == di and @is_di_suspended { return false }
  not @tools.any(tool => tool.spot is :out(who, due) and who == member and due < @today)
}

fn Model.next_in_line(self, kind: KindId) -> MemberId? {
  for ticket in @tickets {
    if ticket.kind != kind or ticket.back_on > @today or not @may_borrow(ticket.member) { continue }
    has_one =
      @tools.any(tool => tool.kind == kind and tool.spot is :held(who, _) and who == ticket.member)
    if not has_one { return ticket.member }
  }

  none
}

fn Model.ticket(self, kind: KindId, member: MemberId) -> Size? {
  @tickets.find_where(ticket => ticket.kind == kind and ticket.member == member)
}

fn Model.tidy(edit self) {
  for i, tool in copy @tools {
    :held(member, until) = tool.spot else continue
    at = @ticket(tool.kind, member)
    if at is some(n) and until < @today { @tickets[n].back_on = some_day }
    if not (at is some(n) and @tickets[n].back_on <= @today) { @tools[i].spot = :shelf }
  }

  for i, tool in copy @tools {
    if tool.spot is :shelf and @next_in_line(tool.kind) is some(member) {
      @tools[i].spot = :held(member, @today + 3)
    }
  }
}

// Takes a random step, and returns the same as a command, with whether it should be accepted.
fn Model.step(edit self, dice: [Int]) -> (Command, Bool) {
  match dice[0] % 8 {
    0 => {
      @today += 1 + dice[1] % 3
      (:turn_to(@today), true)
    }
    1 => {
      @is_di_suspended = dice[1] % 3 == 0
      (:change_member(di, Member { name: "Di", is_suspended: @is_di_suspended }), true)
    }
    else => {
      (at, member) = (dice[1] % 3, [ann, bo, cy, di][dice[2] % 4])
      (request, is_accepted) = if dice[0] % 2 == 0 {
        @line_step(copy @tools[at].kind, member, dice[3])
      } else {
        @tool_step(at, member, dice[3])
      }

      (:for_kind(@tools[at].kind, request), is_accepted)
    }
  }
}

fn Model.line_step(edit self, kind: KindId, member: MemberId, die: Int) -> (Request, Bool) {
  at = @ticket(kind, member) else {
    has_one = @tools.any(tool => tool.kind == kind and tool.spot is :out(who, _) and who == member)
    if not has_one { @tickets.push(Ticket { kind, member }) }
    return (:join(member), not has_one)
  }

  if die % 8 == 0 {
    _ = @tickets.remove(at)
    return (:leave(member), true)
  }

  (back_on, request) = match die % 8 {
    1 => (some_day, Request.pause(member, none))
    2 => (@today + 2, Request.pause(member, @today + 2))
    else => (0, Request.resume(member))
  }

  @tickets[at].back_on = back_on
  (request, true)
}

fn Model.tool_step(edit self, at: Int, member: MemberId, die: Int) -> (Request, Bool) {
  Tool { kind, number, spot } = copy @tools[at]
  new_due = @today + if kind == drill { 7 } else { 2 }
  is_complete = die % 5 != 0
  seen = Inspection { found: if is_complete { ["Battery"] } else { [] } }
  sorted: Spot = if is_complete or kind == ladder { :shelf } else { :broken }
  match spot {
    :out(who, due) if die % 2 == 0 => {
      may_renew =
        @next_in_line(kind) is none and due < new_due and not (who == di and @is_di_suspended)
      if may_renew { @tools[at].spot = :out(who, new_due) }
      (:renew(number, who), may_renew)
    }
    :out(who, _) => {
      @tools[at].spot = sorted
      (:take_back(number, who, seen), true)
    }
    :broken => {
      @tools[at].spot = sorted
      (:inspect(number, seen), true)
    }
    else => {
      may_take = @may_borrow(member) and not (spot is :held(who, _) and who != member)
      if may_take {
        @tools[at].spot = :out(member, new_due)
        @tickets.retain(ticket => ticket.kind != kind or ticket.member != member)
      }

      (:lend(number, member), may_take)
    }
  }
}

fn expect_same(desk: Desk, model: Model) {
  for tool in model.tools {
    spot: Spot = match helpers.place_of(desk, tool.kind, tool.number) {
      :shelf => :shelf
      :set_aside(hold) => :held(hold.member, hold.until)
      :lent(loan) => :out(loan.member, loan.due)
      :repair(_) => :broken
    }

    expect spot == tool.spot
  }

  for id, kind in desk.records.kinds {
    tickets = model.tickets.filter(ticket => ticket.kind == id)
    expect kind.line.waits.map(wait => (wait.member, wait.pause is none))
      == tickets.map(ticket => (ticket.member, ticket.back_on <= model.today))
  }
}

test "the desk agrees with the model through weeks of random use" (seed: u16) {
  set_time_limit(120s)
  var rng = random.new(seed), desk = small_desk()
  var model = Model {
    tools: [(drill, 1), (ladder, 1), (ladder, 2)].map(((kind, number)) => Tool { kind, number }),
  }

  for _ in 0..120 {
    (command, should_accept) = model.step(List.filled_by(4, _ => Int(rng.below(840))))
    var was_accepted = true
    desk.apply(command) catch _ { was_accepted = false }
    model.tidy()
    expect was_accepted == should_accept
    expect_same(desk, model)
  }
}
