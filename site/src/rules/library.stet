// A desk with its logbook. This is what's saved, backed up and undone.
import json { Json }
import ./commands { Command }
import ./conflicts { Baseline }
import ./desk { Desk }
import ./logbook { Entry, Note }
import ./promises
import ./refusals { Refusal }

// A browser has little room, so the oldest entries make way for new ones.
pub const max_entries = 2000

pub data Library { desk: Desk, log: List<Entry> = [] }

pub Library is Json

// Returns what was written in the log.
pub fn Library.apply(edit self, command: Command) -> ignorable List<Note> {
  claim never panics
  claim terminates
  claim succeeds == promises.is_allowed(old @desk.records, command)
  claim if fails { identical(self, old self) } else { @log.size <= max_entries }
  claim promises.has_no_new_namesakes(old @desk.records, @desk.records)

  before = copy @desk.records
  @desk.apply(command)

  // The log looks up the copy that was renewed.
  prove if command is :for_kind(id, :renew(number, _)) {
    @desk.records.item(id, number) is not none
  }

  notes = logbook.notes(before, @desk.records, command)
  for note in notes {
    serial = next_serial(edit @log)
    @log.push(Entry { serial, day: @desk.records.today, note })
  }

  if @log.size > max_entries { @log.remove_range(0, @log.size - max_entries) }
  notes
}

// The same for a form, which is refused if what it would replace has changed since it was filled.
pub fn Library.save_form(edit self, command: Command, baseline: Baseline) -> List<Note> {
  claim if fails { identical(self, old self) }
  claim if identical(baseline.records, old @desk.records)
      and (old @log).all(entry => entry.serial <= baseline.last_serial) {
    succeeds == promises.is_allowed(baseline.records, command)
  }

  claim promises.kept_unseen_details(baseline.records, old @desk.records, @desk.records)

  // The calendar and the opening days move loans and end pauses as they find them.
  claim if command is not :turn_to(_) and not promises.changes_opening(command) {
    promises.kept_unseen_loans(baseline.records, old @desk.records, @desk.records)
      and promises.kept_unseen_pauses(baseline.records, old @desk.records, @desk.records)
  }

  if conflicts.subject_of(command) is some(subject)
      and conflicts.has_changed(subject, baseline, @desk.records, @log) {
    fail Refusal.changed_meanwhile
  }

  @apply(command)
}

// Only a log that was edited by hand can have used the last number, and it's numbered afresh.
fn next_serial(edit log: List<Entry>) -> Int {
  if (log.last()?.serial else 0).checked_add(1) is some(serial) { return serial }
  for i in 0..log.size { log[i].serial = i + 1 }
  log.size + 1
}
