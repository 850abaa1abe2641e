// Pausing, resuming and leaving a wait.
import time
import ../counter
import ../rules/basics { KindId, MemberId }
import ../rules/commands { Command }
import ../rules/positions { Position }
import ../rules/words
import ../state
import ./dialogs { Footer, Frame, UnlessChanged }
import ./item_rows { RowButton }

const save_label = "Pause the wait"

pub view WaitButtons(kind: KindId, position: Position, subject: Str) {
  <div class="buttons">
    <RowButton
      label="Remove"
      tip="They lose their place in line."
      subject={subject}
      is_quiet={true}
      on.press={counter.ask(kind, :leave(position.member))}
    />
    if position.status is :paused(_) {
      <RowButton
        label="Resume"
        subject={subject}
        on.press={counter.ask(kind, :resume(position.member))}
      />
    } else {
      <RowButton
        label="Pause"
        subject={subject}
        on.press={dialogs.open(:pause(kind, position.member))}
      />
    }
  </div>
}

pub view PauseForm(id: KindId, member: MemberId) {
  var back_on: time.Date? = none
  live command = Command.for_kind(id, :pause(member, @back_on?.day_number()))

  kind = state.records.kinds.get(id) else return

  <Frame title="Pause the wait for {kind.details.name}" on.submit={dialogs.submit(@command)}>
    <p>
      "{words.name(state.records, member)} keeps their place. Copies pass over them until they're back."
    </p>
    if kind.stock.has_hold_for(member) {
      <p class="alert warning">"They'll give up the copy that's set aside for them."</p>
    }
    <label>
      "Back on"
      <input type="date" aria-label="Back on" value={edit @back_on}/>
      <small>"Leave this blank to pause until they say so."</small>
    </label>
    <UnlessChanged subject={:wait(id, member)} button={save_label}>
      <Footer><button class="primary">{save_label}</button></Footer>
    </UnlessChanged>
  </Frame>
}
