// Carries out what a volunteer asks for, and tells them what came of it.
import widgets/toasts
import ./rules/basics { KindId }
import ./rules/commands { Command, Request }
import ./rules/logbook { Note }
import ./state

// Returns false if the desk refused.
pub fn run(command: Command) -> ignorable Bool {
  notes = state.apply(command) catch refusal {
    toasts.show(refusal.message, kind: :error)
    return false
  }

  announce(notes)
  true
}

pub fn ask(kind: KindId, request: Request) -> ignorable Bool { run(:for_kind(kind, request)) }

pub fn announce(notes: [Note]) {
  if notes.is_empty() { return }
  shown = notes[..min(notes.size, 3)]
  rest = if shown.size < notes.size { " The logbook has the rest." } else { "" }
  toasts.show(shown.map(note => note.text).join(" ") + rest, duration: 4s * shown.size)
}

pub fn undo() {
  if state.undo_step() is some(note) { toasts.show("Undone: {note.text}") }
}

task follow_calendar {
  restart on state.is_practice

  loop {
    announce(state.catch_up())
    await sleep(1m)
  }
}
