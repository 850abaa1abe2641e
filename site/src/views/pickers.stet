// Dialogs that pair a member with a tool, for a loan or a place in line.
import text_search
import unicode
import widgets/combobox { Combobox }
import ../rules/agenda { ItemId }
import ../rules/basics { KindId, MemberId }
import ../rules/commands { Request }
import ../rules/refusals { Refusal }
import ../rules/words
import ../state
import ./dialogs { Footer, Frame }

const max_listed = 50

type Choice { name: Text, kind: KindId, request: Request }

pub view LendPicker(id: ItemId) {
  kind = state.records.kinds.get(id.kind) else return

  <Picker
    title="Lend {words.tag(kind, id.number)}"
    label="Member"
    choices={for_each_member(id.kind, member => :lend(id.number, member))}
  />
}

pub view JoinPicker(id: KindId) {
  kind = state.records.kinds.get(id) else return

  <Picker
    title="Join the line for {kind.details.name}"
    label="Member"
    choices={for_each_member(id, member => :join(member))}
  />
}

pub view ToolPicker(member: MemberId) {
  <Picker
    title="A tool for {words.name(state.records, member)}"
    label="Tool"
    choices={state.kind_ids.map(id => borrow_or_wait(id, member))}
  />
}

view Picker(title: Str, label: Str, choices: [Choice]) {
  var typed = ""
  live matches = matching(choices, @typed.trim())
  live listed = copy @matches[..min(@matches.size, max_listed)]

  <Frame title={title}>
    if choices.is_empty() {
      <p class="empty">"There are no {label.lower_ascii()}s yet. Add one first."</p>
    } else {
      <div class="picker">
        <Combobox
          aria-label={label}
          placeholder="Type a name"
          mode={:always_open}
          text={@typed}
          options={@listed}
          disabled={@listed.filter(choice => choice.refusal() is not none)}
          on.input={@typed = value}
          on.pick={dialogs.submit(:for_kind(value.kind, value.request))}
        >
          view row(choice) {
            <span>{choice.name}</span> <small>{choice.hint()}</small>
          }
        </Combobox>
        if @matches.size > max_listed {
          <small class="muted">"Keep typing to find the rest."</small>
        }
      </div>
    }
    <Footer/>
  </Frame>
}

// Enter picks the first choice that isn't refused. So one whose whole name was typed comes first,
// and stands alone if it's refused.
fn matching(choices: [Choice], typed: Str) -> List<Choice> {
  found = choices.filter(choice => text_search.contains(choice.name, typed))
  named = found
      .filter(choice => text_search.fold(choice.name) == text_search.fold(typed))
      .min_by(choice => unicode.name_key(choice.name) != unicode.name_key(typed))
    else return found
  if named.refusal() is not none { return [named] }
  found.sorted_by(choice => choice != named)
}

fn for_each_member(kind: KindId, request_for: fn(MemberId) -> Request) -> List<Choice> {
  state.member_ids.map(id => Choice {
    name: words.name(state.records, id),
    kind,
    request: request_for(id),
  })
}

fn borrow_or_wait(id: KindId, member: MemberId) -> Choice {
  kind = state.records.kinds[id]
  free = if kind.stock.has_hold_for(member) {
    kind.stock.number_held_for(member)
  } else {
    kind.stock.first_on_shelf()
  }

  request: Request = if free is some(number) and state.records.may_borrow(member) {
    :lend(number, member)
  } else {
    :join(member)
  }

  Choice { name: kind.details.name, kind: id, request }
}

fn Choice.refusal(self) -> Refusal? {
  kind = state.records.kinds.get(@kind) else return :gone
  commands.refusal_for(kind, @request, state.records)
}

fn Choice.hint(self) -> Text {
  if @refusal() is some(refusal) { return refusal.message }
  kind = state.records.kinds[@kind]
  :lend(number, _) = @request else return "Waits, {words.ordinal(kind.line.waits.size + 1)} in line"
  "Borrows #{number} until {words.when(state.records.due_day(kind), state.today)}"
}
