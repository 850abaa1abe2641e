// What a volunteer can do at the desk, and the direct effect of each. None of these sets a copy
// aside, which the desk does for itself afterward.
import ./basics { Day, KindId, MemberId, Period }
import ./filing
import ./items { Inspection }
import ./kinds { Details, Kind }
import ./loans
import ./moves
import ./opening { Closure, Weekday }
import ./promises
import ./records { Member, Records }
import ./refusals { Refusal }
import ./steps

pub type Command =
  | turn_to(Day)
  | set_pickup_days(Period)
  | set_weekdays(List<Weekday>)
  | add_closure(Closure)
  | remove_closure(Closure)
  | add_member(Member)
  | change_member(MemberId, Member)
  | remove_member(MemberId)
  | add_kind(Details, pieces: List<Text>, count: Int)
  | change_kind(KindId, Details)
  | remove_kind(KindId)
  | for_kind(KindId, Request)

// A command about one kind of tool. `number` is a copy's.
pub type Request =
  | join(MemberId)
  | leave(MemberId)
  | pause(MemberId, until: Day?)
  | resume(MemberId)
  | lend(number: Int, MemberId)
  | renew(number: Int, MemberId)
  | change_due(number: Int, MemberId, Day)
  | take_back(number: Int, MemberId, Inspection)
  | inspect(number: Int, Inspection)
  | mark_told(MemberId, is_told: Bool)
  | call_off(MemberId)  // They've been told that their copy is no longer ready.
  | tell_new_date(MemberId)
  | add_item(pieces: List<Text>)
  | set_pieces(number: Int, pieces: List<Text>)
  | retire(number: Int)

// The claims here and on `answer` are steps toward those on `Desk.apply`.
pub fn carry_out(edit records: Records, command: Command) {
  proved require promises.is_next_id_unused(records)
  proved require every _, kind in records.kinds {
    promises.has_only_current_holds(kind, records.today)
  }

  proved require every _, kind in records.kinds { promises.has_no_idle_copy(records, kind) }
  proved require every _, kind in records.kinds { promises.has_no_stale_pause(kind, records.today) }
  proved require promises.has_no_stranger(records)
  proved require every _, kind in records.kinds { promises.has_no_waiting_borrower(kind) }
  proved require every _, kind in records.kinds { promises.has_no_closed_date(records, kind) }
  claim succeeds == promises.is_allowed(old records, command)

  // What's on file.
  claim promises.is_next_id_unused(records)
  claim promises.has_no_stranger(records)
  claim if succeeds { promises.filed_as_asked(old records, records, command) }
  claim promises.newcomers_have_nothing(old records, records)

  // Copies.
  claim if succeeds { promises.stocked_as_asked(old records, records, command) }
  claim if succeeds { promises.no_copy_was_lost(old records, records, command) }
  claim promises.no_repair_was_skipped(old records, records, command)
  claim if succeeds
      and command is :for_kind(id, :take_back(number, _, seen) | :inspect(number, seen)) {
    promises.was_sorted(old records, records, id, number, seen)
  }

  // Loans and opening days.
  claim every _, kind in records.kinds { promises.has_no_closed_date(records, kind) }
  claim if not promises.may_move_loans(old records, command) {
    promises.no_loan_was_lost(old records, records, command)
  }

  claim if succeeds {
    if promises.may_move_loans(old records, command) {
      promises.loans_moved(old records, records)
    } else {
      promises.lent_as_asked(old records, records, command)
    }
  }

  // Lines.
  claim every _, kind in records.kinds { promises.has_no_waiting_borrower(kind) }
  claim if succeeds {
    promises.lines_changed_as_asked(old records, records, command)
  }

  claim if command is not :for_kind(_, :join(_) | :leave(_) | :lend(_, _)) {
    promises.everyone_kept_their_place(old records, records)
  }

  claim if command is :turn_to(_) { steps.has_same_waits(old records, records) }

  // Pickups and reminders.
  claim promises.no_hold_was_cut_short(old records, records, command)
  claim every id, kind in records.kinds {
    if (old records).kinds.get(id) is some(earlier) { steps.has_no_new_hold(earlier, kind) }
  }

  claim if succeeds { steps.is_unsettled(old records, records, command) }
  claim if succeeds { steps.has_unsettled_reminders(old records, records, command) }

  // Turns.
  claim if command is not :turn_to(_) { steps.is_ready_to_settle(old records, records) } by {
    cases command
  }

  prove every _, kind in records.kinds { steps.is_up_to_date(kind, records.today) }
  match command {
    :turn_to(day) => {
      records.today = day
      moves.leave_closed_days(edit records)  // If the date went back, a closed day may come again.
      proof steps.moving_keeps(old records, command, records)
    }
    :set_pickup_days(days) => records.pickup_days = days
    :set_weekdays(weekdays) => {
      records.opening.set_weekdays(weekdays)
      moves.leave_closed_days(edit records)
      proof steps.moving_keeps(old records, command, records)
    }
    :add_closure(closure) => {
      records.opening.add_closure(closure, records.today)
      moves.leave_closed_days(edit records)
      proof steps.moving_keeps(old records, command, records)
    }
    :remove_closure(closure) => records.opening.remove_closure(closure)
    :add_member(member) => filing.add_member(edit records, member)
    :change_member(id, member) => filing.change_member(edit records, id, member)
    :remove_member(id) => filing.remove_member(edit records, id)
    :add_kind(details, pieces, count) => filing.add_kind(edit records, details, pieces, count)
    :change_kind(id, details) => filing.change_kind(edit records, id, details)
    :remove_kind(id) => filing.remove_kind(edit records, id)
    :for_kind(id, request) => {
      var kind = copy records.kinds.get(id) else fail Refusal.gone
      answer(edit kind, request, records)
      records.kinds[id] = kind
      prove every wait in records.kinds[id].line.waits {
        records.has_overdue(wait.member) == (old records).has_overdue(wait.member)
      }

      proof steps.standing_is_kept(old records, (old records).kinds[id], records, records.kinds[id])
    }
  }
}

fn answer(edit kind: Kind, request: Request, records: Records) {
  proved require promises.has_no_closed_date(records, kind)
  claim succeeds == promises.may_ask(records, old kind, request)

  // What's on file.
  claim kind.details == old kind.details
  claim if promises.is_for_members(records, old kind) { promises.is_for_members(records, kind) }

  // Copies.
  claim if succeeds { promises.is_stocked_after(old kind, request, kind) }
  claim if succeeds { promises.has_copies_after(old kind, request, kind) }
  claim promises.has_repairs_after(old kind, request, kind)
  claim if succeeds and request is :take_back(number, _, seen) | :inspect(number, seen) {
    (old kind).stock.items.get(number) is some(item)
      and kind.stock.items.get(number) is some(checked)
      and promises.is_sorted(item, seen, checked)
  }

  // Loans and opening days.
  claim promises.has_no_closed_date(records, kind)
  claim if succeeds { promises.has_loans_after(old kind, request, kind, records) }
  claim every number, item in old kind.stock.items {
    if item.place is :lent(_) and kind.stock.items.get(number)?.place != item.place {
      request is :renew(which, _) | :change_due(which, _, _) | :take_back(which, _, _)
        and which == number
    }
  }

  // Lines and turns.
  claim if succeeds { promises.is_line_after(old kind.line, request, kind.line) }
  claim if succeeds { promises.has_pauses_after(old kind.line, request, kind.line) }
  claim if steps.is_up_to_date(old kind, records.today) { steps.is_up_to_date(kind, records.today) }
  claim if promises.has_no_waiting_borrower(old kind) { promises.has_no_waiting_borrower(kind) }
  claim if promises.has_no_waiting_borrower(old kind) {
    every wait in kind.line.waits { not (old kind).stock.is_lent_to(wait.member) }
  }

  claim if steps.has_no_free_copy(records, old kind) {
    steps.stays_next(records, old kind, records, kind)
  }

  // Pickups and reminders.
  claim if succeeds {
    steps.has_holds_after(old kind, request, kind, records.opening)
  }

  claim steps.has_no_shelved_hold(old kind, kind)
  claim steps.has_no_new_hold(old kind, kind)
  claim steps.has_same_holders(old kind, kind)
  claim every number, item in old kind.stock.items {
    if item.place is :set_aside(hold) and (old kind).line.has_active(hold.member) {
      promises.concerns(request, number, hold.member)
        or promises.is_still_for(kind, number, hold.member)
    }
  } by {
    cases request
  }

  claim if succeeds { steps.only_ticks_off(old kind.line, request, kind.line) }

  if refusal_for(kind, request, records) is some(refusal) { fail refusal }
  today = records.today
  match request {
    :join(member) => kind.line.join(member, today)
    :leave(member) => {
      kind.line.leave(member)
      proof steps.leaving_keeps_next(records, old kind, kind, member)
    }
    :pause(member, some(day)) => kind.line.set_pause(member, :until(day))
    :pause(member, none) => kind.line.set_pause(member, :until_resumed)
    :resume(member) => kind.line.set_pause(member, none)
    :lend(number, member) => loans.lend(edit kind, number, member, today, records.due_day(kind))
    :renew(number, member) => loans.renew(edit kind, number, member, records)
    :change_due(number, member, day) => loans.change_due(edit kind, number, member, day, records)
    :take_back(number, member, seen) => loans.take_back(edit kind, number, member, seen, today)
    :inspect(number, seen) => loans.inspect(edit kind, number, seen, today)
    :mark_told(member, is_told) => kind.stock.mark_told(member, is_told)
    :call_off(member) =>
      kind.line.set_reminders(wait => if wait.member == member { none } else { wait.reminder })
    :tell_new_date(member) => kind.stock.tell_new_date(member)
    :add_item(pieces) => kind.stock.add(pieces)
    :set_pieces(number, pieces) => kind.stock.set_pieces(number, pieces)
    :retire(number) => kind.stock.retire(number)
  }

  prove if steps.has_no_free_copy(records, old kind) and request is not :leave(_) {
    steps.stays_next(records, old kind, records, kind)
  } by {
    steps.same_needs_keep_next(records, old kind, kind)
  }
}

// What stands in the way of a member who asks to borrow, or about their wait. Where the copy is may
// still refuse them, and loans.stet decides who may keep one longer.
pub fn refusal_for(kind: Kind, request: Request, records: Records) -> Refusal? {
  match request {
    :join(member) if not records.members.has(member) => :gone
    :join(member) if kind.line.has(member) => :already_waiting
    :join(member) if kind.stock.is_lent_to(member) => :already_borrowing
    :leave(member) | :pause(member, _) | :resume(member) if not kind.line.has(member) =>
      :not_waiting
    :pause(_, some(day)) if day <= records.today => :pause_already_over
    :lend(_, member) if not records.may_borrow(member) => :not_in_good_standing
    :call_off(member) if not kind.line.has_reminder(member) => :no_reminder
    else => none
  }
}
