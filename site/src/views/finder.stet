// Finds a member, a tool or a job by typing, for when the counter is busy.
import router
import widgets/combobox { Combobox }
import widgets/dialog { Dialog }
import ../rules/agenda { ItemId }
import ../rules/basics { KindId, MemberId }
import ../rules/names
import ../rules/words
import ../state
import ./dialogs
import ./links

type Target =
  | member(MemberId)
  | kind(KindId)
  | check_in(ItemId, MemberId)
  | hand_over(ItemId, MemberId)

data Entry { target: Target, label: Text }

pub view Finder() {
  var typed = ""
  live entries = pages() + jobs()
  live listed = @entries.filter(entry => names.contains(entry.label, @typed))

  <Dialog class="palette" aria-label="Commands" on.close={dialogs.close()}>
    <Combobox
      aria-label="Commands"
      placeholder="Search commands"
      popup_label="Commands"
      mode={:always_open}
      text={@typed}
      options={@listed}
      on.input={@typed = value}
      on.pick={go_to(value.target)}
    >
      view row(entry) { {entry.label} }
    </Combobox>
  </Dialog>
}

fn pages() -> List<Entry> {
  members =
    state.member_ids.map(id => Entry { target: :member(id), label: words.name(state.records, id) })

  tools = state.kind_ids.map(id => Entry {
    target: :kind(id),
    label: state.records.kinds[id].details.name,
  })

  // Enter picks the first match, so a name has to come before any that contains it.
  (members + tools).sorted_by(page => names.tidy(page.label).char_count())
}

fn jobs() -> List<Entry> {
  (agenda.loans(state.records) + agenda.pickups(state.records)).filter_map(id => job_for(id))
}

fn job_for(id: ItemId) -> Entry? {
  kind = state.records.kinds[id.kind]
  tag = words.tag(kind, id.number)
  match kind.stock.items[id.number].place {
    :lent(loan) => Entry {
      target: :check_in(id, loan.member),
      label: "Check in {tag} from {words.name(state.records, loan.member)}",
    }
    :set_aside(hold) => Entry {
      target: :hand_over(id, hold.member),
      label: "Hand {tag} to {words.name(state.records, hold.member)}",
    }
    :shelf | :repair(_) => none
  }
}

fn go_to(target: Target) {
  // Whatever is chosen here only leads to a page or a form.
  claim never uses Storage.set

  dialogs.close()
  match target {
    :member(id) => router.push(links.to_member(id))
    :kind(id) => router.push(links.to_kind(id))
    :check_in(id, member) => dialogs.open(:check_in(id, member))
    :hand_over(id, member) => dialogs.open(:hand_over(id, member))
  }
}
