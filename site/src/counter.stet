// Carries out what a volunteer asks for, and tells them what came of it.
import widgets/toasts
import ./rules/basics { Day, KindId }
import ./rules/commands { Command, Request }
import ./rules/logbook { Note }
import ./rules/refusals { Refusal }
import ./state { Snapshot }

// Fails if the desk refuses. Only a command that comes from a form has a snapshot.
pub fn attempt(command: Command, filled_from: Snapshot?) {
  catch_up()
  announce(state.apply(command, filled_from))
}

pub fn run(command: Command, filled_from: Snapshot? = none) {
  attempt(command, filled_from) catch refusal { explain(refusal) }
}

pub fn ask(kind: KindId, request: Request) { run(:for_kind(kind, request)) }

pub fn undo() {
  catch_up()
  undone = state.undo_step() catch refusal { return explain(refusal) }
  if undone is some(note) { toasts.show("Undone: {note.text}") }
}

pub fn skip_day() {
  catch_up()
  announce(state.skip_day()) catch refusal { explain(refusal) }
}

pub fn reset_practice() {
  state.reset_practice() catch refusal { return explain(refusal) }
  toasts.show("The practice library is as good as new.")
}

pub fn confirm_day(day: Day) { announce(state.confirm_day(day)) }

fn explain(refusal: Refusal) { toasts.show(refusal.message, kind: :error) }

fn catch_up() { announce(state.catch_up()) }

fn announce(notes: [Note]) {
  if notes.is_empty() { return }
  shown = notes[..min(notes.size, 3)]
  rest = if shown.size < notes.size { " The logbook has the rest." } else { "" }
  toasts.show(shown.map(note => note.text).join(" ") + rest, duration: 4s * shown.size)
}

task follow_calendar {
  restart on state.is_practice

  loop {
    catch_up()
    await sleep(1m)
  }
}
