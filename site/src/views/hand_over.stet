// Asks before a hand-over that was chosen in Find is recorded.
import ../rules/agenda { ItemId }
import ../rules/basics { MemberId }
import ../rules/commands { Command }
import ../rules/words
import ../state
import ./clicks
import ./dialogs { Footer, Frame, NotThisTime, UnlessChanged, Verdict }

const save_label = "Hand it over"

pub view HandOver(id: ItemId, member: MemberId) {
  live command = Command.for_kind(id.kind, :lend(id.number, member))
  live outcome = state.preview(@command)

  kind = state.records.kinds.get(id.kind) else return

  <Frame
    title="Hand {words.tag(kind, id.number)} to {words.name(state.records, member)}?"
    on.submit={dialogs.submit(@command)}
  >
    <UnlessChanged subject={:pickup(id, member)} button={save_label}>
      if @outcome is :refused(refusal) {
        <NotThisTime why={refusal.message}/>
      } else {
        due = words.when(state.records.due_day(kind), state.today)
        <Verdict color={:lent} heading="It will be due {due}">
          <p>"This records the loan, so say yes only if they're taking it now."</p>
        </Verdict>
        <Footer>
          <button
            class="primary"
            autofocus
            on.click={if clicks.is_repeat(event) { event.prevent_default() }}
          >
            {save_label}
          </button>
        </Footer>
      }
    </UnlessChanged>
  </Frame>
}
