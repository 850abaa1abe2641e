// Compares the desk with a plain model that's written from the house rules, and shares none of its
// code. The model starts with the tools of `small_desk`.
import random
import ./agenda
import ./basics { KindId, MemberId }
import ./commands { Command, Request }
import ./desk { Desk }
import ./helpers { drill, ladder, small_desk }
import ./items { Inspection }
import ./opening { Closure, Weekday }
import ./positions
import ./records { Member }

type Spot = shelf | held(MemberId, until: Int) | out(MemberId, due: Int) | broken
data Tool { kind: KindId, number: Int, spot: Spot = :shelf }

// A ticket is paused until `back_on`. `told_of` is the copy that its member was told is ready.
data Ticket {
  kind: KindId,
  member: MemberId,
  back_on: Int = 0,
  told_of: Int? = none,
  has_reminder: Bool = false,
  has_new_date: Bool = false,
}

const some_day = 1_000_000

data Model {
  today: Int = 0,
  members: List<(MemberId, Text)>,
  tools: List<Tool>,
  retired: List<Tool> = [],
  tickets: List<Ticket> = [],
  suspended: List<MemberId> = [],
  closed_weekdays: List<Weekday> = [],
  closures: List<(Int, Int)> = [],
}

fn Model.is_closed(self, day: Int) -> Bool {
  week: List<Weekday> = [:thursday, :friday, :saturday, :sunday, :monday, :tuesday, :wednesday]
  @closed_weekdays.has(week[day % 7]) or @closures.any(((first, last)) => first <= day <= last)
}

fn Model.open_from(self, from: Int) -> Int {
  var day = from
  while @is_closed(day) { day += 1 }
  day
}

fn Model.third_open_day(self) -> Int {
  var day = @today, counted = 0
  while counted < 3 {
    day += 1
    if not @is_closed(day) { counted += 1 }
  }

  day
}

fn Model.may_borrow(self, member: MemberId) -> Bool {
  if @suspended.has(member) { return false }
  not @tools.any(tool => tool.spot is :out(who, due) and who == member and due < @today)
}

// Those who would get the next copies, in order.
fn Model.queue(self, kind: KindId) -> List<MemberId> {
  var found = List<MemberId>()
  for ticket in @tickets {
    if ticket.kind != kind or ticket.back_on > @today or not @may_borrow(ticket.member) { continue }
    has_one =
      @tools.any(tool => tool.kind == kind and tool.spot is :held(who, _) and who == ticket.member)
    if not has_one { found.push(ticket.member) }
  }

  found
}

fn Model.ticket(self, kind: KindId, member: MemberId) -> Size? {
  @tickets.find_where(ticket => ticket.kind == kind and ticket.member == member)
}

// A copy is about to be lost to retirement, repair or suspension.
fn Model.take_away(edit self, tool: Tool) {
  for edit ticket in @tickets {
    if ticket.kind == tool.kind and ticket.told_of == tool.number {
      ticket.told_of = none
      ticket.has_reminder = true
    }
  }
}

fn Model.tidy(edit self) {
  for i, tool in copy @tools {
    match tool.spot {
      :out(who, due) if due >= @today => @tools[i].spot = :out(who, @open_from(due))
      :held(who, until) if until >= @today and @is_closed(until) => {
        @tools[i].spot = :held(who, @open_from(until))
        if @ticket(tool.kind, who) is some(n) { @tickets[n].has_new_date = true }
      }
      else => {}
    }
  }

  for i, tool in copy @tools {
    :held(member, until) = tool.spot else continue
    if @suspended.has(member) {
      @take_away(tool)
      @tools[i].spot = :shelf
      continue
    }

    at = @ticket(tool.kind, member)
    if at is some(n) and until < @today { @tickets[n].back_on = some_day }
    if not (at is some(n) and @tickets[n].back_on <= @today) {
      @tools[i].spot = :shelf
      if at is some(n) { @tickets[n].told_of = none }
    }
  }

  for i, tool in copy @tools {
    if tool.spot is :shelf and @queue(tool.kind).first() is some(member) {
      @tools[i].spot = :held(member, @third_open_day())
      if @ticket(tool.kind, member) is some(n) { @tickets[n].has_reminder = false }
    }
  }

  for edit ticket in @tickets {
    if ticket.told_of is none { ticket.has_new_date = false }
  }
}

// Takes a random step, and returns the same as a command, with whether it should be accepted.
fn Model.step(edit self, dice: [Int]) -> (Command, Bool) {
  (member, name) = copy @members[dice[2] % @members.size]
  (kind, at) = ([drill, ladder][dice[1] % 2], dice[1] % max(@tools.size, 1))
  (asked, (request, is_accepted)) = match dice[0] % 20 {
    0 | 1 => {
      @today += 1 + dice[1] % 3
      return (:turn_to(@today), true)
    }
    2 | 3 => {
      is_suspended = dice[1] % 4 == 0
      @suspended.retain(other => other != member)
      if is_suspended { @suspended.push(member) }
      return (:change_member(member, Member { name, is_suspended }), true)
    }
    4..=10 => (kind, @line_step(kind, member, dice[3]))
    11..=17 if at < @tools.size => (copy @tools[at].kind, @tool_step(at, member, dice[3]))
    18 if at < @tools.size => (copy @tools[at].kind, @withdraw(at, dice[3]))
    else => (kind, @add_tool(kind))
  }

  (:for_kind(asked, request), is_accepted)
}

// A step that changes the opening days, or puts the date back.
fn Model.calendar_step(edit self, dice: [Int]) -> (Command, Bool) {
  match dice[0] % 6 {
    0 | 1 => {
      chosen = Weekday.all.filter(day => (dice[1] >> Int(day)) % 2 == 1 and dice[2] % 8 != 0)
      if not chosen.is_empty() {
        @closed_weekdays = Weekday.all.filter(day => not chosen.has(day))
      }

      (:set_weekdays(chosen), not chosen.is_empty())
    }
    2 | 3 => {
      first = @today - 1 + dice[1] % 8
      last = first - 1 + dice[2] % 6
      is_accepted = first >= @today and last >= first
      if is_accepted { @closures.push((first, last)) }
      (:add_closure(Closure { first, last }), is_accepted)
    }
    4 => {
      (first, last) =
        @closures.pop() else return (:remove_closure(Closure { first: 0, last: 0 }), false)
      (:remove_closure(Closure { first, last }), true)
    }
    else => {
      // A pause that has ended doesn't come back.
      for edit ticket in @tickets {
        if ticket.back_on <= @today { ticket.back_on = 0 }
      }

      @today = max(0, @today - dice[1] % 4)
      (:turn_to(@today), true)
    }
  }
}

// A step that asks for a due date near today or near the limit, mostly for a copy that's out.
fn Model.choose_date(edit self, dice: [Int]) -> (Command, Bool) {
  day = @today + if dice[0] % 8 == 0 { 364 + dice[3] % 3 } else { dice[3] % 12 - 1 }
  (member, _) = copy @members[dice[2] % @members.size]
  lent = @tools.filter(tool => tool.spot is :out(_, _))
  tool = copy lent.get(dice[1] % max(lent.size, 1)) else Tool { kind: drill, number: 1 }
  :out(who, due) =
    tool.spot else return (:for_kind(tool.kind, :change_due(tool.number, member, day)), false)

  asker = if dice[0] % 7 == 0 { member } else { who }
  command = Command.for_kind(tool.kind, :change_due(tool.number, asker, day))
  if asker != who or day < @today or day > @today + 365 { return (command, false) }
  new_due = @open_from(day)
  may_renew = @queue(tool.kind).is_empty() and not @suspended.has(who)
  if new_due == due or (new_due > due and not may_renew) { return (command, false) }
  for edit other in @tools {
    if other == tool { other.spot = :out(who, new_due) }
  }

  (command, true)
}

fn Model.add_tool(edit self, kind: KindId) -> (Request, Bool) {
  number = 1 + (@tools + @retired).count(tool => tool.kind == kind)
  @tools.push(Tool { kind, number })
  (:add_item(if kind == drill { ["Battery"] } else { [] }), true)
}

// Reports a fault in a copy, or retires it. Neither can be done while it's out.
fn Model.withdraw(edit self, at: Int, die: Int) -> (Request, Bool) {
  (number, is_here) = (@tools[at].number, @tools[at].spot is not :out(_, _))
  @take_away(copy @tools[at])
  if die % 3 == 0 {
    if is_here { @tools[at].spot = :broken }
    return (:inspect(number, Inspection { found: ["Battery"], fault: "Bent" }), is_here)
  }

  if is_here { @retired.push(@tools.remove(at)) }
  (:retire(number), is_here)
}

// A step that tells someone that their copy is ready, or that it no longer is.
fn Model.phone(edit self, dice: [Int]) -> (Command, Bool) {
  (member, _) = copy @members[dice[2] % @members.size]
  (kind, at) = ([drill, ladder][dice[1] % 2], dice[1] % max(@tools.size, 1))
  (asked, (request, is_accepted)) = if dice[0] % 5 != 0 and at < @tools.size {
    (copy @tools[at].kind, @tell(at, member, dice[3] % 5 != 0))
  } else {
    (kind, @call_off(kind, member, dice[3]))
  }

  (:for_kind(asked, request), is_accepted)
}

fn Model.tell(edit self, at: Int, drawn: MemberId, is_told: Bool) -> (Request, Bool) {
  kind = @tools[at].kind
  member = if @tools[at].spot is :held(who, _) { who } else { drawn }
  number = @tools.first_where(
    tool => tool.kind == kind and tool.spot is :held(who, _) and who == member
  )?.number
  if @ticket(kind, member) is some(n) {
    @tickets[n].told_of = if is_told { number } else { none }
  }

  (:mark_told(member, is_told), number is not none)
}

fn Model.call_off(edit self, kind: KindId, drawn: MemberId, die: Int) -> (Request, Bool) {
  owed = @tickets.first_where(ticket => ticket.kind == kind and ticket.has_reminder)?.member
  member = if die % 2 == 0 { owed else drawn } else { drawn }
  at = @ticket(kind, member) else return (:call_off(member), false)
  (:call_off(member), replace(edit @tickets[at].has_reminder, false))
}

fn Model.tell_new_date(edit self, dice: [Int]) -> (Command, Bool) {
  drawn = ([drill, ladder][dice[1] % 2], @members[dice[2] % @members.size].0)
  owed = @tickets.first_where(ticket => ticket.has_new_date).map(it => (it.kind, it.member))
  (kind, member) = if dice[3] % 2 == 0 { owed else drawn } else { drawn }
  command = Command.for_kind(kind, :tell_new_date(member))
  at = @ticket(kind, member) else return (command, false)
  (command, replace(edit @tickets[at].has_new_date, false))
}

fn Model.line_step(edit self, kind: KindId, member: MemberId, die: Int) -> (Request, Bool) {
  at = @ticket(kind, member) else {
    has_one = @tools.any(tool => tool.kind == kind and tool.spot is :out(who, _) and who == member)
    if not has_one { @tickets.push(Ticket { kind, member }) }
    return (:join(member), not has_one)
  }

  if die % 8 == 0 {
    _ = @tickets.remove(at)
    return (:leave(member), true)
  }

  (back_on, request) = match die % 8 {
    1 => (some_day, Request.pause(member, none))
    2 => (@today + 2, Request.pause(member, @today + 2))
    else => (0, Request.resume(member))
  }

  @tickets[at].back_on = back_on
  (request, true)
}

fn Model.tool_step(edit self, at: Int, member: MemberId, die: Int) -> (Request, Bool) {
  Tool { kind, number, spot } = copy @tools[at]
  new_due = @open_from(@today + if kind == drill { 7 } else { 2 })
  is_complete = die % 5 != 0
  seen = Inspection { found: if is_complete { ["Battery"] } else { [] } }
  sorted: Spot = if is_complete or kind == ladder { :shelf } else { :broken }
  match spot {
    :out(who, due) if die % 2 == 0 => {
      may_renew = @queue(kind).is_empty() and due < new_due and not @suspended.has(who)
      if may_renew { @tools[at].spot = :out(who, new_due) }
      (:renew(number, who), may_renew)
    }
    :out(who, _) => {
      @tools[at].spot = sorted
      (:take_back(number, who, seen), true)
    }
    :broken => {
      @tools[at].spot = sorted
      (:inspect(number, seen), true)
    }
    else => {
      // In a crowd, the member that a copy is held for would seldom be drawn.
      taker = if spot is :held(who, _) and die % 3 == 0 { who } else { member }
      may_take = @may_borrow(taker) and not (spot is :held(who, _) and who != taker)
      if may_take {
        @tools[at].spot = :out(taker, new_due)
        @tickets.retain(ticket => ticket.kind != kind or ticket.member != taker)
      }

      (:lend(number, taker), may_take)
    }
  }
}

fn expect_same(desk: Desk, model: Model) {
  for tool in model.tools {
    spot: Spot = match helpers.place_of(desk, tool.kind, tool.number) {
      :shelf => :shelf
      :set_aside(hold) => :held(hold.member, hold.until)
      :lent(loan) => :out(loan.member, loan.due)
      :repair(_) => :broken
    }

    expect spot == tool.spot
  }

  for id, kind in desk.records.kinds {
    expect kind.stock.items.size == model.tools.count(tool => tool.kind == id)
    tickets = model.tickets.filter(ticket => ticket.kind == id)
    expect kind.line.waits.map(wait => (wait.member, wait.pause is none))
      == tickets.map(ticket => (ticket.member, ticket.back_on <= model.today))
    expect kind.line.waits.map(wait => wait.reminder is not none)
      == tickets.map(ticket => ticket.has_reminder)
    to_tell = agenda.new_dates(desk.records)
      .filter(it => it.kind == id)
      .filter_map(it => kind.stock.items[it.number].place.holder())
    expect Set.of(to_tell) == Set.of(tickets.filter(it => it.has_new_date).map(it => it.member))
    turns = positions.in_line(desk.records, kind)
      .filter_map(it => if it.status is :waiting(turn) { some((it.member, turn)) } else { none })
    queue = model.queue(id)
    expect turns == List.filled_by(queue.size, i => (queue[i], i + 1))
  }
}

fn roll(edit rng: random.Rng) -> List<Int> { List.filled_by(4, _ => Int(rng.below(840))) }

// Takes the same random steps at the desk and in the model, and returns the model after each.
fn play(
  seed: u16,
  member_count: Int,
  has_closed_days: Bool = false,
  has_chosen_dates: Bool = false,
) -> List<Model> {
  var rng = random.new(seed), phone_rng = random.new(~seed)
  var desk = small_desk(), history = List<Model>()
  for n in 4..member_count { desk.apply(:add_member(Member { name: "Member {n}" })) }
  var model = Model {
    members: desk.records.members.map((id, member) => (id, member.name)),
    tools: [(drill, 1), (ladder, 1), (ladder, 2)].map(((kind, number)) => Tool { kind, number }),
  }

  for turn in 0..240 {
    (command, should_accept) = if turn % 3 == 2 {
      model.phone(roll(edit phone_rng))
    } else if has_closed_days and turn % 9 == 4 {
      model.calendar_step(roll(edit rng))
    } else if has_closed_days and turn % 9 == 7 {
      model.tell_new_date(roll(edit phone_rng))
    } else if has_chosen_dates and turn % 9 == 0 {
      model.choose_date(roll(edit rng))
    } else {
      model.step(roll(edit rng))
    }

    var was_accepted = true
    desk.apply(command) catch _ { was_accepted = false }
    model.tidy()
    expect was_accepted == should_accept
    expect_same(desk, model)
    history.push(model)
  }

  history
}

test "the desk agrees with the model through weeks of random use" (seed: u16) {
  set_time_limit(120s)
  for member_count in [4, 12] { _ = play(seed, member_count) }
}

test "the desk agrees with the model as days are closed and reopened, and the date is put back" (
  seed: u16,
) {
  set_time_limit(120s)
  for member_count in [4, 12] { _ = play(seed, member_count, has_closed_days: true) }
}

test "the desk agrees with the model as volunteers choose due dates" (
  seed: u16,
  has_closed_days: Bool,
) {
  set_time_limit(120s)
  for member_count in [4, 12] {
    _ = play(seed, member_count, has_closed_days: has_closed_days, has_chosen_dates: true)
  }
}

test "random use reaches loans that are made shorter, made longer and no longer overdue" {
  var seen = Set<(Bool, Bool)>()
  for seed in 0..10 {
    history = play(u16(seed), 4, has_chosen_dates: true)
    for turn in 9..history.size by 9 {
      for i, tool in history[turn].tools {
        if tool.spot is :out(_, due)
            and history[turn - 1].tools[i].spot is :out(_, was)
            and due != was {
          seen.add((due > was, was < history[turn].today))
        }
      }
    }
  }

  expect seen == Set.of([(false, false), (true, false), (true, true)])
}

test "random use reaches long lines, retired copies and new ones on loan" {
  seen = List.filled_by(5, seed => u16(seed)).flat_map(seed => play(seed, 12))
  expect seen.any(model => model.tickets.count(ticket => ticket.kind == drill) >= 10)
  expect seen.any(model => model.retired.any(tool => tool.spot is :held(_, _)))
  expect seen.any(model => model.tools.any(tool => tool.number > 2 and tool.spot is :out(_, _)))
}

test "random use reaches reminders for members who are waiting, paused and suspended" {
  seen = List.filled_by(20, seed => u16(seed)).flat_map(seed => play(seed, 4)).flat_map(model => {
    model.tickets
      .filter(ticket => ticket.has_reminder)
      .map(ticket => (ticket.back_on > model.today, model.suspended.has(ticket.member)))
  })

  for standing in [(false, false), (true, false), (false, true)] { expect seen.has(standing) }
}

test "random use reaches new dates to tell" {
  seen =
    List.filled_by(10, seed => u16(seed)).flat_map(seed => play(seed, 4, has_closed_days: true))
  expect seen.count(model => model.tickets.any(ticket => ticket.has_new_date)) >= 20
}
