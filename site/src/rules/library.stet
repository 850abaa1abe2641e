// A desk with its logbook. This is what's saved, backed up and undone.
import json { Json }
import ./commands { Command }
import ./desk { Desk }
import ./logbook { Entry, Note }

// A browser has little room, so the oldest entries make way for new ones.
pub const max_entries = 2000

pub data Library { desk: Desk, log: List<Entry> = [] }

pub Library is Json

// Returns what was written in the log.
pub fn Library.apply(edit self, command: Command) -> ignorable List<Note> {
  before = copy @desk.records
  @desk.apply(command)
  notes = logbook.notes(before, @desk.records, command)
  for note in notes {
    serial = (@log.last()?.serial else 0) + 1
    @log.push(Entry { serial, day: @desk.records.today, note })
  }

  if @log.size > max_entries { @log.remove_range(0, @log.size - max_entries) }
  notes
}
