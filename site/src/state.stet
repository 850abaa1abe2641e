// The open library, which is saved in the browser. Views read it here, and change it by `apply`.
import json { Json }
import locale
import storage
import extra/undo
import ./rules/basics { Day }
import ./rules/commands { Command }
import ./rules/conflicts { Baseline, Subject }
import ./rules/desk { Desk }
import ./rules/library { Library }
import ./rules/logbook { Note }
import ./rules/records { Records }
import ./rules/refusals { Refusal }
import ./rules/sample

// A device's date that's further than this from the library's has to be confirmed.
const max_trusted_days = 21

// Only the practice library ever skips days.
data Saved { library: Library, days_skipped: u16 = 0 }
Saved is Json

// The open library, as it was when a form was filled from it.
pub type Snapshot { desk: Desk, days_skipped: u16, last_serial: Int }

pub type Outcome = accepted(Records) | refused(Refusal)

// The device's date, as of the last `catch_up`.
pub var device_day = calendar_day()

var first_own = Saved { library: Library { desk: Desk(calendar_day()) } }
var first_practice = new_practice()
var history = undo.History<Saved>.new(max_steps: 30)

// Undo is forgotten when another tab saves the open library, since it would erase that tab's work.
live own = storage.slot(
  "library",
  @first_own,
  area: :unsent,
  on.outside_change: if not @is_practice { @history.clear() },
)

live practice =
  storage.slot("practice", @first_practice, on.outside_change: if @is_practice { @history.clear() })

// A new tab opens the library that was chosen last, and from then on makes its own choice.
live last_mode = storage.slot("is_practice", true, area: :unsent)
live mode = storage.slot("tab_is_practice", @last_mode.value, area: :tab)
live saved = if @is_practice { @practice.value } else { @own.value }

pub live is_practice = @mode.value
pub live days_skipped = @saved.days_skipped
pub live open_library = @saved.library
pub live records = @open_library.desk.records
pub live today = @records.today
pub live is_damaged = @own.is_unreadable
pub live can_undo = @history.can_undo()
pub live followed_day = @saved.last_followed()
pub live is_date_in_doubt = @saved.is_far_from(@device_day)

// These are in the order of their names.
pub live member_ids = by_name(@records.members.map((id, member) => (id, member.name)))
pub live kind_ids = by_name(@records.kinds.map((id, kind) => (id, kind.details.name)))

task keep_first_mode { @mode.set(@mode.value) }

pub fn snapshot() -> Snapshot {
  last_serial = @open_library.log.last()?.serial else 0
  Snapshot { desk: @open_library.desk, days_skipped: @days_skipped, last_serial }
}

// Whether the records that this tab has heard of would hold back a form about `subject`.
pub fn has_heard_of_change(subject: Subject, since: Snapshot) -> Bool {
  conflicts.has_changed(subject, since.baseline_on(@followed_day), @records, @open_library.log)
}

// Only a command that comes from a form has a snapshot.
pub fn apply(command: Command, filled_from: Snapshot?) -> List<Note> {
  step(calendar_day(), it => match filled_from {
    some(earlier) => it.library.save_form(command, earlier.baseline_on(it.last_followed()))
    none => it.library.apply(command)
  })
}

// Tries a command on a copy of the desk, so that a dialog can say what it would do.
pub fn preview(command: Command) -> Outcome {
  var trial = copy @open_library.desk
  trial.apply(command) catch refusal { return :refused(refusal) }
  :accepted(trial.records)
}

// Turns the desk to the calendar's day, which also passes on any pickup for a suspended member.
// After a long jump it does nothing.
pub fn catch_up() -> List<Note> {
  day = calendar_day()
  @device_day = day
  if @today == day + @days_skipped and not @records.has_suspended_holder() { return [] }

  // Damaged records aren't saved over until a volunteer has had the chance to rescue them.
  if @is_damaged and not @is_practice { return [] }
  notes = change(day, it => it.follow_calendar(day)) catch _ { return [] }
  @history.clear()
  notes
}

// Follows a jump to the day that a volunteer was shown, unless the device has changed since.
pub fn confirm_day(day: Day) -> List<Note> {
  if day != calendar_day() { return catch_up() }
  @history.clear()
  save(it => it.follow_calendar(day))
}

pub fn skip_day() -> List<Note> {
  if not @is_practice { return [] }
  day = calendar_day()
  step(day, it => {
    it.days_skipped += 1
    it.follow_calendar(day)
  })
}

// Returns what the log said about the step that was undone.
pub fn undo_step() -> Note? {
  if @is_practice { @practice.read_again() } else { @own.read_again() }

  // This comes first, so that a refusal doesn't use up a step.
  day = calendar_day()
  @saved.check_day(day)

  var earlier = copy @saved
  if not @history.undo(edit earlier) { return none }
  last_kept = earlier.library.log.last()?.serial else 0
  undone = copy @open_library.log.first_where(entry => entry.serial > last_kept)?.note
  change(day, it => it = copy earlier)
  undone
}

pub fn set_practice(is_on: Bool) {
  @mode.set(is_on)
  @last_mode.set(is_on)
  @history.clear()
}

pub fn reset_practice() {
  if not @is_practice { return }
  fresh = new_practice()
  change(calendar_day(), it => it = copy fresh)
  @history.clear()
}

// The real library as text, whichever library is open.
pub fn backup() -> Text {
  if @is_damaged and damaged_records() is some(text) { return text }
  json.encode(@own.value)
}

// The latest records that couldn't be read. The slot puts them aside when it saves over them.
pub fn damaged_records() -> Text? {
  Storage.get(:unsent, if @is_damaged { "library" } else { "library.unread" })
}

pub fn read_backup(text: Str) -> Library? { json.try_decode<Saved>(text)?.library }

pub fn restore(restored: Library) {
  day = calendar_day()
  @own.read_again()
  if @own.found is some(replaced) { replaced.check_day(day) }
  var next = Saved { library: restored }
  if not next.is_far_from(day) { _ = next.follow_calendar(day) }
  @own.set(next)
  set_practice(false)
}

// Makes a change that Undo can take back.
fn step<R: Owned, E>(day: Day, make_change: pure fn(edit Saved) -> R fails E) -> R
    fails E | Refusal {
  (before, answer) = change(day, it => {
    earlier = copy it
    (earlier, make_change(edit it))
  })

  @history.record(before)
  answer
}

// `day` is the device's. It's checked against the newest records, which may be another tab's.
fn change<R: Owned, E>(day: Day, make_change: pure fn(edit Saved) -> R fails E) -> R
    fails E | Refusal {
  save(it => {
    it.check_day(day)
    make_change(edit it)
  })
}

fn save<R: Owned, E>(make_change: pure fn(edit Saved) -> R fails E) -> R fails E {
  if @is_practice { @practice.change(make_change) } else { @own.change(make_change) }
}

fn Saved.check_day(self, day: Day) {
  claim succeeds == (-21 <= day + @days_skipped - @library.desk.records.today <= 21)

  if @is_far_from(day) { fail Refusal.date_unconfirmed }
}

fn Saved.is_far_from(self, day: Day) -> Bool { (day - @last_followed()).abs() > max_trusted_days }

fn Saved.last_followed(self) -> Int { @library.desk.records.today - @days_skipped }

fn Saved.follow_calendar(edit self, day: Day) -> List<Note> {
  @library.apply(:turn_to(day + @days_skipped)) catch _ { panic("no day is refused") }
}

// What midnight does to the records, such as ending a pickup, is no other tab's work.
fn Snapshot.baseline_on(self, day: Int) -> Baseline {
  var desk = copy @desk
  if desk.records.today != day + @days_skipped {
    desk.apply(:turn_to(day + @days_skipped)) catch _ { panic("no day is refused") }
  }

  Baseline { records: desk.records, last_serial: @last_serial }
}

fn by_name<T: Copy + Owned>(take named: List<(T, Text)>) -> List<T> {
  locale.sort_by(edit named, ((_, name)) => name)
  named.map(((id, _)) => id)
}

pub fn calendar_day() -> Day {
  (locale.local_date(Clock.now()) else panic("the device's clock has no date")).day_number()
}

fn new_practice() -> Saved {
  made = sample.practice_library(calendar_day()) catch _ { panic("the sample breaks a rule") }
  Saved { library: made }
}
