// Why a due date that a volunteer chooses harms nobody.
part of steps

pub proof fn new_due_date_is_harmless(before: Records, command: Command, after: Records) {
  require command is :for_kind(_, :change_due(_, _, _)) and promises.is_allowed(before, command)
  require promises.has_no_expired_hold(before)
  require every _, kind in before.kinds { promises.has_no_closed_date(before, kind) }
  require promises.filed_as_asked(before, after, command)
  require promises.lent_as_asked(before, after, command)
  require promises.has_full_pickups(before, after, command)
  require promises.no_loan_was_lost(before, after, command)
  require promises.no_copy_was_lost(before, after, command)
  require promises.no_hold_was_cut_short(before, after, command)
  require promises.everyone_kept_their_place(before, after)
  claim if command is :for_kind(id, :change_due(number, _, _)) {
    promises.new_due_date_harms_nobody(before, after, id, number)
  }
}

pub proof fn nobody_is_kept_waiting(before: Records, command: Command, after: Records) {
  require promises.is_allowed(before, command) and promises.lent_as_asked(before, after, command)
  claim promises.keeps_nobody_waiting(before, after)
}
