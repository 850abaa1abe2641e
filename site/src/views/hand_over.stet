// Asks before a hand-over that was chosen in Find is recorded.
import ../rules/agenda { ItemId }
import ../rules/basics { MemberId }
import ../rules/commands { Command }
import ../rules/words
import ../state
import ./dialogs { Footer, Frame, HeldBack, Verdict }

pub view HandOver(id: ItemId, member: MemberId) {
  live command = Command.for_kind(id.kind, :lend(id.number, member))
  live outcome = state.preview(@command)

  kind = state.records.kinds.get(id.kind) else return

  <Frame
    title="Hand {words.tag(kind, id.number)} to {words.name(state.records, member)}?"
    watched={@command}
    on.submit={dialogs.submit(@command)}
  >
    match @outcome {
      _ if dialogs.has_changed => <HeldBack button="Hand it over"/>
      :accepted(_) => {
        due = words.when(state.records.due_day(kind), state.today)
        <Verdict color={:lent} heading="It will be due {due}">
          <p>"This records the loan, so say yes only if they're taking it now."</p>
        </Verdict>
        // The second half of a double click in Find may land here, and is no answer.
        <Footer>
          <button
            class="primary"
            autofocus
            on.click={if event.click_count > 1 { event.prevent_default() }}
          >
            "Hand it over"
          </button>
        </Footer>
      }
      :refused(refusal) => {
        <Verdict color={:repair} heading="Not this time"><p>{refusal.message}</p></Verdict>
        <Footer/>
      }
    }
  </Frame>
}
