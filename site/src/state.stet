// The open library, which is saved in the browser. Views read it here, and change it by `apply`.
import json { Json }
import locale
import storage
import extra/undo
import ./rules/basics { Day }
import ./rules/commands { Command }
import ./rules/conflicts
import ./rules/desk { Desk }
import ./rules/library { Library }
import ./rules/logbook { Note }
import ./rules/records { Records }
import ./rules/refusals { Refusal }
import ./rules/sample

// Only the practice library ever skips days.
data Saved { library: Library, days_skipped: u16 = 0 }
Saved is Json

pub type Outcome = accepted(Records) | refused(Refusal)

var first_own = Saved { library: Library { desk: Desk(calendar_day()) } }
var first_practice = new_practice()
var history = undo.History<Saved>.new(max_steps: 30)

// Undo is forgotten when another tab saves the open library, since it would erase that tab's work.
live own = storage.slot(
  "library",
  @first_own,
  area: :unsent,
  on.outside_change: if not @is_practice { @history.clear() },
)

live practice =
  storage.slot("practice", @first_practice, on.outside_change: if @is_practice { @history.clear() })

// A new tab opens the library that was chosen last, and from then on makes its own choice.
live last_mode = storage.slot("is_practice", true, area: :unsent)
live mode = storage.slot("tab_is_practice", @last_mode.value, area: :tab)
live saved = if @is_practice { @practice.value } else { @own.value }

pub live is_practice = @mode.value
pub live days_skipped = @saved.days_skipped
pub live open_library = @saved.library
pub live records = @open_library.desk.records
pub live today = @records.today
pub live is_damaged = @own.is_unreadable
pub live can_undo = @history.can_undo()

// These are in the order of their names.
pub live member_ids = by_name(@records.members.map((id, member) => (id, member.name)))
pub live kind_ids = by_name(@records.kinds.map((id, kind) => (id, kind.details.name)))

task keep_first_mode { @mode.set(@mode.value) }

// If the command comes from a form, `seen` has the records that it was filled from.
pub fn apply(command: Command, seen: Records?) -> List<Note> {
  step(it => {
    if seen is some(earlier)
        and conflicts.is_out_of_date(command, earlier, it.library.desk.records) {
      fail Refusal.changed_meanwhile
    }

    it.library.apply(command)
  })
}

// Tries a command on a copy of the desk, so that a dialog can say what it would do.
pub fn preview(command: Command) -> Outcome {
  var trial = copy @open_library.desk
  trial.apply(command) catch refusal { return :refused(refusal) }
  :accepted(trial.records)
}

// Turns the desk to the calendar's day, which also passes on any pickup for a suspended member.
pub fn catch_up() -> List<Note> {
  day = calendar_day()
  if @today == day + @days_skipped and not @records.has_suspended_holder() { return [] }

  // Damaged records aren't saved over until a volunteer has had the chance to rescue them.
  if @is_damaged and not @is_practice { return [] }
  @history.clear()
  change(it => it.follow_calendar(day))
}

pub fn skip_day() -> List<Note> {
  if not @is_practice { return [] }
  day = calendar_day()
  step(it => {
    it.days_skipped += 1
    it.follow_calendar(day)
  })
}

// Returns what the log said about the step that was undone.
pub fn undo_step() -> Note? {
  if @is_practice { @practice.read_again() } else { @own.read_again() }
  var earlier = copy @saved
  if not @history.undo(edit earlier) { return none }
  last_kept = earlier.library.log.last()?.serial else 0
  undone = copy @open_library.log.first_where(entry => entry.serial > last_kept)?.note
  change(it => it = copy earlier)
  undone
}

pub fn set_practice(is_on: Bool) {
  @mode.set(is_on)
  @last_mode.set(is_on)
  @history.clear()
}

pub fn reset_practice() {
  @practice.set(new_practice())
  @history.clear()
}

// The real library as text, whichever library is open.
pub fn backup() -> Text {
  if @is_damaged and damaged_records() is some(text) { return text }
  json.encode(@own.value)
}

// The latest records that couldn't be read. The slot puts them aside when it saves over them.
pub fn damaged_records() -> Text? {
  Storage.get(:unsent, if @is_damaged { "library" } else { "library.unread" })
}

pub fn read_backup(text: Str) -> Library? { json.try_decode<Saved>(text)?.library }

pub fn restore(restored: Library) {
  var next = Saved { library: restored }
  _ = next.follow_calendar(calendar_day())
  @own.set(next)
  set_practice(false)
}

// Makes a change that Undo can take back.
fn step<R: Owned, E>(make_change: pure fn(edit Saved) -> R fails E) -> R fails E {
  (before, answer) = change(it => {
    earlier = copy it
    (earlier, make_change(edit it))
  })

  @history.record(before)
  answer
}

fn change<R: Owned, E>(make_change: pure fn(edit Saved) -> R fails E) -> R fails E {
  if @is_practice { @practice.change(make_change) } else { @own.change(make_change) }
}

fn Saved.follow_calendar(edit self, day: Day) -> List<Note> {
  @library.apply(:turn_to(day + @days_skipped)) catch _ { panic("no day is refused") }
}

fn by_name<T: Copy + Owned>(take named: List<(T, Text)>) -> List<T> {
  locale.sort_by(edit named, ((_, name)) => name)
  named.map(((id, _)) => id)
}

pub fn calendar_day() -> Day {
  (locale.local_date(Clock.now()) else panic("the device's clock has no date")).day_number()
}

fn new_practice() -> Saved {
  made = sample.practice_library(calendar_day()) catch _ { panic("the sample breaks a rule") }
  Saved { library: made }
}
