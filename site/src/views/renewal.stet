// Answers a borrower who asks to keep a tool for longer.
import ../rules/agenda { ItemId }
import ../rules/basics { MemberId }
import ../rules/commands { Command }
import ../rules/kinds { Kind }
import ../rules/positions
import ../rules/refusals { Refusal }
import ../rules/words
import ../state
import ./dialogs { Footer, Frame, NotThisTime, UnlessChanged, Verdict }

const save_label = "Renew the loan"

pub view Renewal(id: ItemId, borrower: MemberId) {
  live command = Command.for_kind(id.kind, :renew(id.number, borrower))
  live outcome = state.preview(@command)

  kind = state.records.kinds.get(id.kind) else return

  <Frame title="Renew {words.tag(kind, id.number)}" on.submit={dialogs.submit(@command)}>
    <p>"May {words.name(state.records, borrower)} keep it for longer?"</p>
    <UnlessChanged subject={:loan(id)} button={save_label}>
      if @outcome is :refused(refusal) {
        <NotThisTime why={why_refused(kind, refusal)} cancel="Close"/>
      } else {
        due = words.when(state.records.due_day(kind), state.today)
        <Verdict color={:shelf} heading="Yes, until {due}"><p>{why_allowed(kind)}</p></Verdict>
        <Footer><button class="primary" autofocus>{save_label}</button></Footer>
      }
    </UnlessChanged>
  </Frame>
}

fn why_allowed(kind: Kind) -> Text {
  line = positions.in_line(state.records, kind)
  if line.is_empty() { return "Nobody is waiting for one." }
  "Nobody in the line is held up by it: {words.with_reasons(state.records, line)}."
}

pub fn why_refused(kind: Kind, refusal: Refusal) -> Text {
  if refusal is not :others_waiting { return refusal.message }
  waits = kind.unserved(state.records.cleared_in(kind))
  names = waits.map(wait => words.name(state.records, wait.member))
  "It would leave {words.list(names)} waiting without a copy."
}
