// The open library, which is saved in the browser. Views read it here.
import json { Json }
import locale
import storage
import ./rules/basics { Day }
import ./rules/commands { Command }
import ./rules/library { Library }
import ./rules/logbook { Note }
import ./rules/records { Records }
import ./rules/refusals { Refusal }
import ./rules/sample

data Practice { library: Library, days_skipped: Int = 0 }
Practice is Json

var first_practice = new_practice()
live practice = storage.slot("practice", @first_practice)

pub live open_library = @practice.value.library
pub live records = @open_library.desk.records
pub live today = @records.today

// These are in the order of their names.
pub live kind_ids = by_name(@records.kinds.map((id, kind) => (id, kind.details.name)))

pub fn apply(command: Command) -> List<Note> { @practice.change(it => it.library.apply(command)) }

pub type Outcome = accepted(Records) | refused(Refusal)

// Tries a command on a copy of the desk, so that a dialog can say what it would do.
pub fn preview(command: Command) -> Outcome {
  var desk = copy @open_library.desk
  desk.apply(command) catch refusal { return :refused(refusal) }
  :accepted(desk.records)
}

fn by_name<T: Copy + Owned>(take named: List<(T, Text)>) -> List<T> {
  locale.sort_by(edit named, ((_, name)) => name)
  named.map(((id, _)) => id)
}

fn calendar_day() -> Day {
  (locale.local_date(Clock.now()) else panic("the device's clock has no date")).day_number()
}

fn new_practice() -> Practice {
  made = sample.practice_library(calendar_day()) catch _ { panic("the sample breaks a rule") }
  Practice { library: made }
}
