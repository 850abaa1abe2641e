// Finds a member, a tool or a job by typing, for when the counter is busy.
import router
import widgets/shortcuts { Command, Palette }
import ../counter
import ../rules/agenda { ItemId }
import ../rules/basics { KindId, MemberId }
import ../rules/words
import ../state
import ./dialogs

type Target =
  | member(MemberId)
  | kind(KindId)
  | check_in(ItemId, MemberId)
  | hand_over(ItemId, MemberId)

pub view Finder() {
  live commands = pages() + jobs()

  <Palette commands={@commands} on.run={go_to(value)} on.close={dialogs.close()}/>
}

fn pages() -> List<Command<Target>> {
  members = state.member_ids.map(id => Command {
    id: Target.member(id),
    label: words.name(state.records, id),
  })

  tools = state.kind_ids.map(id => Command {
    id: Target.kind(id),
    label: state.records.kinds[id].details.name,
  })

  // Enter picks the first match, so a name has to come before any that contains it.
  (members + tools).sorted_by(page => page.label.char_count())
}

fn jobs() -> List<Command<Target>> {
  (agenda.loans(state.records) + agenda.pickups(state.records)).filter_map(id => job_for(id))
}

fn job_for(id: ItemId) -> Command<Target>? {
  kind = state.records.kinds[id.kind]
  tag = words.tag(kind, id.number)
  match kind.stock.items[id.number].place {
    :lent(loan) => Command {
      id: Target.check_in(id, loan.member),
      label: "Check in {tag} from {words.name(state.records, loan.member)}",
    }
    :set_aside(hold) => Command {
      id: Target.hand_over(id, hold.member),
      label: "Hand {tag} to {words.name(state.records, hold.member)}",
    }
    :shelf | :repair(_) => none
  }
}

fn go_to(target: Target) {
  // Whatever is chosen here only leads to a page or a form.
  claim never uses Storage.set

  match target {
    :member(id) => router.push("/members/{Int(id)}")
    :kind(id) => router.push("/tools/{Int(id)}")
    :check_in(id, member) => dialogs.open(:check_in(id, member))
    :hand_over(id, member) => counter.ask(id.kind, :lend(id.number, member))
  }
}
