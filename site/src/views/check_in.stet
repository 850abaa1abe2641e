// Checking off a copy's pieces. The dialog shows where the copy will go before anything is saved.
import ../rules/agenda { ItemId }
import ../rules/basics { MemberId }
import ../rules/commands { Command }
import ../rules/conflicts { Subject }
import ../rules/items { Inspection, Place }
import ../rules/positions
import ../rules/records { Records }
import ../rules/words
import ../state
import ./dialogs { CantBeSaved, Footer, Frame, UnlessChanged, Verdict }
import ./pictures { ToolPicture }

// There's no borrower if the copy is already in the library, as it is after a repair.
pub view CheckIn(id: ItemId, borrower: MemberId?) {
  var found = last_seen(id).found
  var has_fault = last_seen(id).fault is not none
  var fault = last_seen(id).fault else ""
  live seen = Inspection { found: @found, fault: if @has_fault { @fault.trim() } else { none } }
  live command = command_for(id, borrower, @seen)
  live outcome = state.preview(@command)

  kind = state.records.kinds.get(id.kind) else return
  pieces = kind.stock.items.get(id.number)?.pieces else []
  verb = if borrower is none { "Check over" } else { "Check in" }
  subject: Subject = if borrower is none { :condition(id) } else { :loan(id) }
  is_unchecked =
    borrower is not none and not pieces.is_empty() and @found.is_empty() and not @has_fault

  <Frame title="{verb} {words.tag(kind, id.number)}" on.submit={dialogs.submit(@command)}>
    <div class="bench">
      <ToolPicture picture={kind.details.picture}/>
      <Checklist pieces={pieces} found={edit @found}/>
    </div>
    <label>
      <input type="checkbox" role="switch" checked={edit @has_fault}/>"Something is wrong with it"
    </label>
    if @has_fault {
      <label>"What's wrong?" <input value={edit @fault}/></label>
    }
    <UnlessChanged subject={subject} button={verb}>
      match @outcome {
        :refused(refusal) => {
          <CantBeSaved why={refusal.message}/>
          <Footer/>
        }
        :accepted(_) if is_unchecked => {
          <Verdict color={none} heading="Check its pieces">
            <p>"Tick each one that's here. If they're all missing, send it for repair."</p>
          </Verdict>
          // Enter doesn't press this, since nothing has yet been said to be wrong.
          <Footer>
            <button type="button" on.click={dialogs.submit(@command)}>"Send for repair"</button>
          </Footer>
        }
        :accepted(after) => if after.item(id.kind, id.number) is some(checked) {
          <Destination after={after} id={id} place={checked.place}/>
          <Footer><button class="primary">{button_label(checked.place)}</button></Footer>
        }
      }
    </UnlessChanged>
  </Frame>
}

view Checklist(pieces: [Text], edit found: List<Text>) {
  if pieces.is_empty() {
    <p class="muted">"This tool has no loose pieces."</p>
    return
  }

  <fieldset class="checklist">
    <legend>"Check off each piece that's here"</legend>
    for piece in pieces {
      <label>
        <input
          type="checkbox"
          checked={@found.has(piece)}
          on.change={if checked { @found.push(piece) } else { @found.retain(it => it != piece) }}
        />
        {piece}
      </label>
    }
  </fieldset>
}

view Destination(after: Records, id: ItemId, place: Place) {
  live line = positions.in_line(after, after.kinds[id.kind])

  match place {
    :repair(repair) => <Verdict color={:repair} heading="To the repair bench">
      <p>{words.trouble(repair)}</p>
    </Verdict>
    :set_aside(hold) => <Verdict color={:aside} heading="For {words.name(after, hold.member)}">
      <p>"They have until {words.when(hold.until, after.today)} to collect it."</p>
      skipped = positions.passed_over(@line, hold.member)
      if not skipped.is_empty() {
        <p>"It passes over {words.with_reasons(after, skipped)}."</p>
      }
    </Verdict>
    :shelf | :lent(_) => <Verdict color={:shelf} heading="Back on the shelf">
      if @line.is_empty() {
        <p>"Nobody is waiting for one."</p>
      } else {
        <p>"Nobody in the line can take it: {words.with_reasons(after, @line)}."</p>
      }
    </Verdict>
  }
}

fn last_seen(id: ItemId) -> Inspection {
  state.records.item(id.kind, id.number)?.last_seen() else Inspection { found: [] }
}

fn command_for(id: ItemId, borrower: MemberId?, seen: Inspection) -> Command {
  match borrower {
    some(member) => :for_kind(id.kind, :take_back(id.number, member, seen))
    none => :for_kind(id.kind, :inspect(id.number, seen))
  }
}

table button_label(place: Place) -> Str {
  :repair(_)         => "Send for repair"
  :set_aside(_)      => "Set it aside"
  :shelf or :lent(_) => "Put it on the shelf"
}
