// Dialogs that pair a member with a tool, for a loan or a place in line.
import widgets/combobox
import ../rules/agenda { ItemId }
import ../rules/basics { KindId, MemberId }
import ../rules/commands { Request }
import ../rules/names
import ../rules/refusals { Refusal }
import ../rules/words
import ../state
import ./clicks
import ./dialogs { Footer, Frame }

const max_listed = 50

type Choice { name: Text, kind: KindId, request: Request }

pub view LendPicker(id: ItemId) {
  kind = state.records.kinds.get(id.kind) else return

  <Picker
    title="Lend {words.tag(kind, id.number)}"
    label="Member"
    choices={for_each_member(id.kind, member => :lend(id.number, member))}
  />
}

pub view JoinPicker(id: KindId) {
  kind = state.records.kinds.get(id) else return

  <Picker
    title="Join the line for {kind.details.name}"
    label="Member"
    choices={for_each_member(id, member => :join(member))}
  />
}

pub view ToolPicker(member: MemberId) {
  <Picker
    title="A tool for {words.name(state.records, member)}"
    label="Tool"
    choices={state.kind_ids.map(id => borrow_or_wait(id, member))}
  />
}

view Picker(title: Str, label: Str, choices: [Choice]) {
  var typed = ""
  live matches = matching(choices, @typed)
  live listed = copy @matches[..min(@matches.size, max_listed)]
  live refused = @listed.filter(choice => choice.refusal() is not none)
  live is_sure = meant(@matches, @typed) is some(choice) and not @refused.has(choice)

  // Enter picks the active choice. With `:suggest` there's none until an arrow key is pressed.
  live list = combobox.choices(
    @listed,
    disabled: @refused,
    mode: if @is_sure { :always_open } else { :suggest },
    on.pick: dialogs.submit(:for_kind(value.kind, value.request)),
  )

  <Frame
    title={title}
    on.submit={dialogs.complain("Choose one from the list, by a click or the arrow keys.")}
  >
    if choices.is_empty() {
      <p class="empty">"There are no {label.lower_ascii()}s yet. Add one first."</p>
    } else {
      <div class="picker">
        <input
          role="combobox"
          aria-label={label}
          aria-autocomplete="list"
          aria-expanded={not @listed.is_empty()}
          aria-controls={@list.id}
          aria-activedescendant={@list.active_id}
          autocomplete="off"
          placeholder="Type a name"
          value={edit @typed}
          on.input={@list.start_over()}
          on.keydown={_ = @list.press(event)}
        />
        <ChoiceList list={@list}/>
        if @matches.size > max_listed {
          <small class="muted">"Keep typing to find the rest."</small>
        }
      </div>
    }
    <Footer/>
  </Frame>
}

// Combobox's own list stays open only if its first option starts out active.
view ChoiceList(list: combobox.choices<Choice>) {
  if list.listed.is_empty() {
    <p class="muted" role="status">"No matches"</p>
    return
  }

  // A press on the list leaves the focus in the field.
  <div id={list.id} role="listbox" aria-label="Suggestions" tabindex="-1" on.mousedown.prevent={}>
    for i, choice in list.listed key i {
      <div
        id={list.option_id(i)}
        role="option"
        aria-selected={list.active == i}
        aria-disabled={list.is_disabled(choice)}
        on.click={if not clicks.is_repeat(event) { list.pick(i) }}
      >
        <span>{choice.name}</span> <small>{choice.hint()}</small>
      </div>
    }
  </div>
}

// The choice that's meant comes first, and stands alone if it's refused.
fn matching(choices: [Choice], typed: Str) -> List<Choice> {
  found = choices.filter(choice => names.contains(choice.name, typed))
  named = meant(found, typed) else return found
  if named.refusal() is not none { return [named] }
  found.sorted_by(choice => choice != named)
}

fn meant(listed: [Choice], typed: Str) -> Choice? {
  listed[try names.meant(listed.map(choice => choice.name), typed)]
}

fn for_each_member(kind: KindId, request_for: fn(MemberId) -> Request) -> List<Choice> {
  state.member_ids.map(id => Choice {
    name: words.name(state.records, id),
    kind,
    request: request_for(id),
  })
}

fn borrow_or_wait(id: KindId, member: MemberId) -> Choice {
  kind = state.records.kinds[id]
  free = if kind.stock.has_hold_for(member) {
    kind.stock.number_held_for(member)
  } else {
    kind.stock.first_on_shelf()
  }

  request: Request = if free is some(number) and state.records.may_borrow(member) {
    :lend(number, member)
  } else {
    :join(member)
  }

  Choice { name: kind.details.name, kind: id, request }
}

fn Choice.refusal(self) -> Refusal? {
  kind = state.records.kinds.get(@kind) else return :gone
  commands.refusal_for(kind, @request, state.records)
}

fn Choice.hint(self) -> Text {
  if @refusal() is some(refusal) { return refusal.message }
  kind = state.records.kinds[@kind]
  :lend(number, _) = @request else return "Waits, {words.ordinal(kind.line.waits.size + 1)} in line"
  "Borrows #{number} until {words.when(state.records.due_day(kind), state.today)}"
}
