// Gives a loan the due date that a volunteer chooses.
import time
import ../rules/agenda { ItemId }
import ../rules/basics { Day, days_after }
import ../rules/commands { Command }
import ../rules/items { Loan }
import ../rules/kinds { Kind }
import ../rules/loans
import ../rules/refusals { Refusal }
import ../rules/words
import ../state
import ./dialogs { CantBeSaved, Footer, Frame, UnlessChanged, Verdict }
import ./renewal

const save_label = "Change the date"

// `loan` is as it was when the form was opened.
pub view DueDateForm(id: ItemId, loan: Loan) {
  var chosen: time.Date? = none
  live day = @chosen?.day_number()

  // There's no command until a day has been chosen.
  live command =
    @day.map(due => Command.for_kind(id.kind, :change_due(id.number, loan.member, due)))
  live outcome = @command.map(asked => state.preview(asked))
  live can_save = @outcome is some(:accepted(_)) and not state.is_date_in_doubt

  kind = state.records.kinds.get(id.kind) else return
  latest = days_after(state.today, loans.most_days_ahead)

  <Frame
    title="Change the due date of {words.tag(kind, id.number)}"
    on.submit={if @command is some(asked) { dialogs.submit(asked) }}
  >
    <p class="present-loan">
      "{words.name(state.records, loan.member)} has it, and "
      if loan.is_overdue(state.today) { "it was due " } else { "it's due " }
      <span class="unbroken">"{words.exact(loan.due, state.today)}."</span>
    </p>
    <label>
      "New due date"
      <input
        type="date"
        required
        min="{time.Date.from_day_number(state.today)}"
        max="{time.Date.from_day_number(latest)}"
        value={edit @chosen}
      />
    </label>
    <UnlessChanged subject={:loan(id)} button={save_label}>
      match @outcome {
        // The days to choose from count from today, so they mean nothing until that's settled.
        _ if state.is_date_in_doubt => <CantBeSaved why={Refusal.date_unconfirmed.message}/>
        none => <Verdict color={none} heading="Choose a day">
          <p>"It can be from today to {words.exact(latest, state.today)}."</p>
        </Verdict>
        some(:refused(refusal)) => <CantBeSaved why={why_refused(kind, refusal, @day)}/>
        some(:accepted(_)) => if @day is some(asked) { <NewDate day={asked} was={loan.due}/> }
      }
      <Footer><button class="primary" disabled={not @can_save}>{save_label}</button></Footer>
    </UnlessChanged>
  </Frame>
}

view NewDate(day: Day, was: Day) {
  live due = state.records.opening.next_open(day)

  <Verdict color={:shelf} heading="It will be due {words.when(@due, state.today)}">
    if @due != day { <p>{closed_note(day)}</p> }
    <p>
      "That's {words.days((@due - was).abs())} {if @due > was { "later" } else { "earlier" }} than before."
    </p>
  </Verdict>
}

fn why_refused(kind: Kind, refusal: Refusal, day: Day?) -> Text {
  match (refusal, day) {
    (:others_waiting | :suspended, _) =>
      "A later date counts as a renewal. {renewal.why_refused(kind, refusal)}"
    (:due_unchanged, some(asked)) if not state.records.opening.is_open(asked) =>
      "{closed_note(asked)} {refusal.message}"
    else => refusal.message
  }
}

fn closed_note(day: Day) -> Text {
  "We're closed {words.on(day, state.today)}, so it moves on to the next open day."
}
