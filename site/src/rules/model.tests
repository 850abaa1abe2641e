// Compares the desk with a plain model that's written from the house rules, and shares none of its
// code. The model starts with the tools of `small_desk`.
import random
import ./basics { KindId, MemberId }
import ./commands { Command, Request }
import ./desk { Desk }
import ./helpers { drill, ladder, small_desk }
import ./items { Inspection }
import ./positions
import ./records { Member }

type Spot = shelf | held(MemberId, until: Int) | out(MemberId, due: Int) | broken
data Tool { kind: KindId, number: Int, spot: Spot = :shelf }

// A ticket is paused until `back_on`.
data Ticket { kind: KindId, member: MemberId, back_on: Int = 0 }
const some_day = 1_000_000

data Model {
  today: Int = 0,
  members: List<(MemberId, Text)>,
  tools: List<Tool>,
  retired: List<Tool> = [],
  tickets: List<Ticket> = [],
  suspended: List<MemberId> = [],
}

fn Model.may_borrow(self, member: MemberId) -> Bool {
  if @suspended.has(member) { return false }
  not @tools.any(tool => tool.spot is :out(who, due) and who == member and due < @today)
}

// Those who would get the next copies, in order.
fn Model.queue(self, kind: KindId) -> List<MemberId> {
  var found = List<MemberId>()
  for ticket in @tickets {
    if ticket.kind != kind or ticket.back_on > @today or not @may_borrow(ticket.member) { continue }
    has_one =
      @tools.any(tool => tool.kind == kind and tool.spot is :held(who, _) and who == ticket.member)
    if not has_one { found.push(ticket.member) }
  }

  found
}

fn Model.ticket(self, kind: KindId, member: MemberId) -> Size? {
  @tickets.find_where(ticket => ticket.kind == kind and ticket.member == member)
}

fn Model.tidy(edit self) {
  for i, tool in copy @tools {
    :held(member, until) = tool.spot else continue
    if @suspended.has(member) {
      @tools[i].spot = :shelf
      continue
    }

    at = @ticket(tool.kind, member)
    if at is some(n) and until < @today { @tickets[n].back_on = some_day }
    if not (at is some(n) and @tickets[n].back_on <= @today) { @tools[i].spot = :shelf }
  }

  for i, tool in copy @tools {
    if tool.spot is :shelf and @queue(tool.kind).first() is some(member) {
      @tools[i].spot = :held(member, @today + 3)
    }
  }
}

// Takes a random step, and returns the same as a command, with whether it should be accepted.
fn Model.step(edit self, dice: [Int]) -> (Command, Bool) {
  (member, name) = copy @members[dice[2] % @members.size]
  (kind, at) = ([drill, ladder][dice[1] % 2], dice[1] % max(@tools.size, 1))
  (asked, (request, is_accepted)) = match dice[0] % 20 {
    0 | 1 => {
      @today += 1 + dice[1] % 3
      return (:turn_to(@today), true)
    }
    2 | 3 => {
      is_suspended = dice[1] % 4 == 0
      @suspended.retain(other => other != member)
      if is_suspended { @suspended.push(member) }
      return (:change_member(member, Member { name, is_suspended }), true)
    }
    4..=10 => (kind, @line_step(kind, member, dice[3]))
    11..=17 if at < @tools.size => (copy @tools[at].kind, @tool_step(at, member, dice[3]))
    18 if at < @tools.size => (copy @tools[at].kind, @withdraw(at, dice[3]))
    else => (kind, @add_tool(kind))
  }

  (:for_kind(asked, request), is_accepted)
}

fn Model.add_tool(edit self, kind: KindId) -> (Request, Bool) {
  number = 1 + (@tools + @retired).count(tool => tool.kind == kind)
  @tools.push(Tool { kind, number })
  (:add_item(if kind == drill { ["Battery"] } else { [] }), true)
}

// Reports a fault in a copy, or retires it. Neither can be done while it's out.
fn Model.withdraw(edit self, at: Int, die: Int) -> (Request, Bool) {
  (number, is_here) = (@tools[at].number, @tools[at].spot is not :out(_, _))
  if die % 3 == 0 {
    if is_here { @tools[at].spot = :broken }
    return (:inspect(number, Inspection { found: ["Battery"], fault: "Bent" }), is_here)
  }

  if is_here { @retired.push(@tools.remove(at)) }
  (:retire(number), is_here)
}

fn Model.line_step(edit self, kind: KindId, member: MemberId, die: Int) -> (Request, Bool) {
  at = @ticket(kind, member) else {
    has_one = @tools.any(tool => tool.kind == kind and tool.spot is :out(who, _) and who == member)
    if not has_one { @tickets.push(Ticket { kind, member }) }
    return (:join(member), not has_one)
  }

  if die % 8 == 0 {
    _ = @tickets.remove(at)
    return (:leave(member), true)
  }

  (back_on, request) = match die % 8 {
    1 => (some_day, Request.pause(member, none))
    2 => (@today + 2, Request.pause(member, @today + 2))
    else => (0, Request.resume(member))
  }

  @tickets[at].back_on = back_on
  (request, true)
}

fn Model.tool_step(edit self, at: Int, member: MemberId, die: Int) -> (Request, Bool) {
  Tool { kind, number, spot } = copy @tools[at]
  new_due = @today + if kind == drill { 7 } else { 2 }
  is_complete = die % 5 != 0
  seen = Inspection { found: if is_complete { ["Battery"] } else { [] } }
  sorted: Spot = if is_complete or kind == ladder { :shelf } else { :broken }
  match spot {
    :out(who, due) if die % 2 == 0 => {
      may_renew = @queue(kind).is_empty() and due < new_due and not @suspended.has(who)
      if may_renew { @tools[at].spot = :out(who, new_due) }
      (:renew(number, who), may_renew)
    }
    :out(who, _) => {
      @tools[at].spot = sorted
      (:take_back(number, who, seen), true)
    }
    :broken => {
      @tools[at].spot = sorted
      (:inspect(number, seen), true)
    }
    else => {
      // In a crowd, the member that a copy is held for would seldom be drawn.
      taker = if spot is :held(who, _) and die % 3 == 0 { who } else { member }
      may_take = @may_borrow(taker) and not (spot is :held(who, _) and who != taker)
      if may_take {
        @tools[at].spot = :out(taker, new_due)
        @tickets.retain(ticket => ticket.kind != kind or ticket.member != taker)
      }

      (:lend(number, taker), may_take)
    }
  }
}

fn expect_same(desk: Desk, model: Model) {
  for tool in model.tools {
    spot: Spot = match helpers.place_of(desk, tool.kind, tool.number) {
      :shelf => :shelf
      :set_aside(hold) => :held(hold.member, hold.until)
      :lent(loan) => :out(loan.member, loan.due)
      :repair(_) => :broken
    }

    expect spot == tool.spot
  }

  for id, kind in desk.records.kinds {
    expect kind.stock.items.size == model.tools.count(tool => tool.kind == id)
    tickets = model.tickets.filter(ticket => ticket.kind == id)
    expect kind.line.waits.map(wait => (wait.member, wait.pause is none))
      == tickets.map(ticket => (ticket.member, ticket.back_on <= model.today))
    turns = positions.in_line(desk.records, kind)
      .filter_map(it => if it.status is :waiting(turn) { some((it.member, turn)) } else { none })
    queue = model.queue(id)
    expect turns == List.filled_by(queue.size, i => (queue[i], i + 1))
  }
}

// Takes the same random steps at the desk and in the model, and returns the model after each.
fn play(seed: u16, member_count: Int) -> List<Model> {
  var rng = random.new(seed), desk = small_desk(), history = List<Model>()
  for n in 4..member_count { desk.apply(:add_member(Member { name: "Member {n}" })) }
  var model = Model {
    members: desk.records.members.map((id, member) => (id, member.name)),
    tools: [(drill, 1), (ladder, 1), (ladder, 2)].map(((kind, number)) => Tool { kind, number }),
  }

  for _ in 0..160 {
    (command, should_accept) = model.step(List.filled_by(4, _ => Int(rng.below(840))))
    var was_accepted = true
    desk.apply(command) catch _ { was_accepted = false }
    model.tidy()
    expect was_accepted == should_accept
    expect_same(desk, model)
    history.push(model)
  }

  history
}

test "the desk agrees with the model through weeks of random use" (seed: u16) {
  set_time_limit(120s)
  for member_count in [4, 12] { _ = play(seed, member_count) }
}

test "random use reaches long lines, retired copies and new ones on loan" {
  seen = List.filled_by(5, seed => u16(seed)).flat_map(seed => play(seed, 12))
  expect seen.any(model => model.tickets.count(ticket => ticket.kind == drill) >= 10)
  expect seen.any(model => model.retired.any(tool => tool.spot is :held(_, _)))
  expect seen.any(model => model.tools.any(tool => tool.number > 2 and tool.spot is :out(_, _)))
}
