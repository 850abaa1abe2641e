// The library's records, and the promises that they always keep. Every change goes through `apply`.
import json { Json }
import ./basics { Day, MemberId }
import ./commands { Command }
import ./holds
import ./promises
import ./records { Records }
import ./steps
import ./stocks { Stock }

pub type Desk { pub readonly records: Records }
  // No copy is on the shelf while an eligible member waits without one.
  claim every _, kind in @records.kinds { promises.has_no_idle_copy(@records, kind) }
  // No copy stays set aside past its last day, or for someone who has paused or left the line.
  claim every _, kind in @records.kinds { promises.has_only_current_holds(kind, @records.today) }
  claim promises.has_no_expired_hold(@records)
  // No loan is to fall due, and no pickup to run out, on a closed day.
  claim every _, kind in @records.kinds { promises.has_no_closed_date(@records, kind) }
  // No id is given out twice, and every loan, pickup and wait belongs to a member on file.
  claim promises.is_next_id_unused(@records)
  claim promises.has_no_stranger(@records)
  // No pause outlasts its date, and nobody is in the line for a tool that they have on loan.
  claim every _, kind in @records.kinds { promises.has_no_stale_pause(kind, @records.today) }
  claim every _, kind in @records.kinds { promises.has_no_waiting_borrower(kind) }

pub Desk is Json

pub fn Desk.new(today: Day) -> Desk { Desk { records: Records { today } } }

// These are the desk's promises, in the order of the subjects in promises/.
pub fn Desk.apply(edit self, command: Command) {
  // A command is either carried out or refused, and a refusal changes nothing.
  claim never panics
  claim terminates
  claim succeeds == promises.is_allowed(old @records, command)
  claim if fails { identical(self, old self) }

  // What's on file changes only as it's asked to.
  claim if succeeds { promises.filed_as_asked(old @records, @records, command) }
  claim promises.newcomers_have_nothing(old @records, @records)

  // Copies come and go only as they're asked to, and an incomplete one stays in repair.
  claim if succeeds { promises.stocked_as_asked(old @records, @records, command) }
  claim if succeeds { promises.no_copy_was_lost(old @records, @records, command) }
  claim promises.no_repair_was_skipped(old @records, @records, command)
  claim if succeeds
      and command is :for_kind(id, :take_back(number, _, seen) | :inspect(number, seen)) {
    promises.was_sorted(old @records, @records, id, number, seen)
  }

  // Loans change only as they're asked to, and get longer at nobody's cost. `is_allowed`, above,
  // says just who may renew.
  claim if not promises.may_move_loans(old @records, command) {
    promises.no_loan_was_lost(old @records, @records, command)
  }

  claim if succeeds and not promises.may_move_loans(old @records, command) {
    promises.lent_as_asked(old @records, @records, command)
  }

  claim if succeeds and not promises.may_move_loans(old @records, command) {
    promises.keeps_nobody_waiting(old @records, @records)
  }

  claim if succeeds and command is :for_kind(id, :change_due(number, _, _)) {
    promises.new_due_date_harms_nobody(old @records, @records, id, number)
  }

  // The opening days move only the dates that are closed, and harm nobody.
  claim if succeeds and promises.may_move_loans(old @records, command) {
    promises.loans_moved(old @records, @records)
  }

  claim if promises.changes_opening(command) {
    promises.closing_harms_nobody(old @records, @records)
  }

  // Lines change only by joining, leaving and collecting. Pausing and missing a pickup move nobody.
  claim if succeeds {
    promises.lines_changed_as_asked(old @records, @records, command)
  }

  claim if succeeds { promises.paused_as_asked(old @records, @records, command) }
  claim if command is not :for_kind(_, :join(_) | :leave(_) | :lend(_, _)) {
    promises.everyone_kept_their_place(old @records, @records)
  }

  // Turns go in order, and a freed copy to whoever was next up. The second leaves out a new day,
  // which can end a pause or make a loan overdue, and so change who's next. It also leaves out
  // older records with a pickup for a suspended member, which frees a second copy.
  claim promises.nobody_jumped(old @records, @records)
  claim if command is not :turn_to(_) and promises.has_no_suspended_holder(old @records) {
    promises.next_up_was_served(old @records, @records)
  }

  // Pickups last their full time, unless their member is suspended. The last of these isn't a claim
  // of the type, since older records that break it must still load.
  claim if succeeds { promises.has_full_pickups(old @records, @records, command) }
  claim promises.no_hold_was_cut_short(old @records, @records, command)
  claim if succeeds { promises.has_no_suspended_holder(@records) }

  // Reminders go to just those who were told of a copy and then lost it.
  claim if succeeds { promises.reminded_as_asked(old @records, @records, command) }
  claim promises.nobody_comes_for_nothing(old @records, @records, command)

  var next = copy @records
  commands.carry_out(edit next, command)
  @records = settled(next, @records)

  // The rest is only proof.
  proof steps.settling_keeps(old @records, command, next, @records)
  proof steps.settling_keeps_holds(old @records, command, next, @records)
  proof steps.settling_keeps_lines(old @records, command, next, @records)
  proof if promises.may_move_loans(old @records, command) {
    steps.settling_keeps_moves(old @records, next, @records)
  }

  proof if promises.changes_opening(command) {
    steps.closing_is_harmless(old @records, command, @records)
  }

  proof if command is :for_kind(_, :change_due(_, _, _)) {
    steps.new_due_date_is_harmless(old @records, command, @records)
  }

  proof if not promises.may_move_loans(old @records, command) {
    steps.nobody_is_kept_waiting(old @records, command, @records)
  }

  proof steps.both_stages_remind(old @records, command, next, @records)
  proof steps.leaves_nobody_out(old @records, command, @records)
  prove if command is not :turn_to(_) and promises.has_no_suspended_holder(old @records) {
    promises.next_up_was_served(old @records, @records)
  } by {
    steps.both_stages_serve(old @records, next, @records)
  }
}

// Brings every line up to date. A change to one kind of tool can matter to all the others, as when
// someone returns an overdue drill and so becomes eligible for a ladder. `before` has the records
// as they were before the command. The claims are steps toward those on `Desk.apply`.
fn settled(records: Records, before: Records) -> Records {
  proved require every _, kind in records.kinds { promises.has_no_waiting_borrower(kind) }
  proved require every _, kind in records.kinds { promises.has_no_closed_date(records, kind) }
  claim every _, kind in result.kinds { promises.has_no_closed_date(result, kind) }
  claim every _, kind in result.kinds { promises.has_no_waiting_borrower(kind) }
  claim identical(result, Records { ..records, kinds: result.kinds })
  claim every _, kind in result.kinds { promises.has_no_idle_copy(result, kind) }
  claim every _, kind in result.kinds { promises.has_only_current_holds(kind, records.today) }
  claim every _, kind in result.kinds { promises.has_no_stale_pause(kind, records.today) }
  claim promises.has_no_suspended_holder(result)
  claim promises.nobody_jumped(records, result)
  claim if promises.has_no_stranger(records) { promises.has_no_stranger(result) }
  claim every member: MemberId {
    if promises.has_nothing(records, member) { promises.has_nothing(result, member) }
  }

  claim every id, _ in result.kinds { records.kinds.has(id) }
  claim every id, kind in records.kinds {
    result.kinds.get(id) is some(later)
      and promises.same_order(later.line, kind.line)
      and steps.same_loans_and_repairs(later.stock, kind.stock)
      and steps.kept_unless_suspended(records, kind, later)
      and later.details == kind.details
      and promises.has_pauses_on(records.today, records.members, kind, later.line)
      and steps.has_new_holds_until(promises.new_last_day(records), kind, later)
      and steps.gives_to_next(records, kind, later)
      and if before.kinds.get(id) is some(earlier) {
        steps.has_settled_reminders(kind.line, earlier.stock, later)
      }
  }

  cleared = records.cleared()
  until = records.opening.last_to_collect(records.today, records.pickup_days)
  var next = records
  for kind_id, edit kind in next.kinds {
    invariant every id, was in records.kinds {
      next.kinds.get(id) is some(later)
        and if _rest.has(id) {
          identical(later, was)
        } else {
          promises.has_pauses_on(records.today, records.members, was, later.line)
        }
    }

    spec unsettled = kind
    holds.settle(edit kind, records, cleared, until, before.kinds.get(kind_id)?.stock else Stock())
    proof steps.settling_serves(records, cleared, unsettled, kind)
  }

  // Settling touches no loan, so it can't change who is eligible.
  prove every id: MemberId { next.has_overdue(id) == records.has_overdue(id) }
  next
}
