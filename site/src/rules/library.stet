// A desk with its logbook. This is what's saved, backed up and undone.
import json { Json }
import ./allowed
import ./commands { Command }
import ./desk { Desk }
import ./logbook { Entry, Note }

// A browser has little room, so the oldest entries make way for new ones.
pub const max_entries = 2000

pub data Library { desk: Desk, log: List<Entry> = [] }

pub Library is Json

// Returns what was written in the log.
pub fn Library.apply(edit self, command: Command) -> ignorable List<Note> {
  claim never panics
  claim terminates
  claim succeeds == allowed.is_allowed(old @desk.records, command)
  claim if fails { identical(self, old self) } else { @log.size <= max_entries }

  before = copy @desk.records
  @desk.apply(command)
  notes = logbook.notes(before, @desk.records, command)
  for note in notes {
    serial = next_serial(edit @log)
    @log.push(Entry { serial, day: @desk.records.today, note })
  }

  if @log.size > max_entries { @log.remove_range(0, @log.size - max_entries) }
  notes
}

// Only a log that was edited by hand can have used the last number, and it's numbered afresh.
fn next_serial(edit log: List<Entry>) -> Int {
  if (log.last()?.serial else 0).checked_add(1) is some(serial) { return serial }
  for i in 0..log.size { log[i].serial = i + 1 }
  log.size + 1
}
