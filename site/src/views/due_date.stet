// Gives a loan the due date that a volunteer chooses.
import time
import ../rules/agenda { ItemId }
import ../rules/basics { Day, days_after }
import ../rules/commands { Command }
import ../rules/items { Loan }
import ../rules/kinds { Kind }
import ../rules/loans
import ../rules/refusals { Refusal }
import ../rules/words
import ../state { Outcome }
import ./dialogs { Footer, Frame, Verdict }
import ./renewal

// `loan` is as it was when the form was opened.
pub view DueDateForm(id: ItemId, loan: Loan) {
  var chosen: time.Date? = none
  live day = @chosen?.day_number()
  live command = @day.map(it => change_to(it))
  live outcome = outcome_of(@command)

  fn change_to(due: Day) -> Command { :for_kind(id.kind, :change_due(id.number, loan.member, due)) }

  kind = state.records.kinds.get(id.kind) else return
  latest = days_after(state.today, loans.most_days_ahead)

  <Frame
    title="Change the due date of {words.tag(kind, id.number)}"
    watched={change_to(loan.due)}
    on.submit={if @command is some(asked) { dialogs.submit(asked) }}
  >
    <p class="present-loan">
      "{words.name(state.records, loan.member)} has it, and "
      if loan.is_overdue(state.today) { "it was due " } else { "it's due " }
      <span class="unbroken">"{words.exact(loan.due, state.today)}."</span>
    </p>
    <label>
      "New due date"
      <input
        type="date"
        required
        min="{time.Date.from_day_number(state.today)}"
        max="{time.Date.from_day_number(latest)}"
        value={edit @chosen}
      />
    </label>
    match @outcome {
      none => <Verdict color={none} heading="Choose a day">
        <p>"It can be from today to {words.exact(latest, state.today)}."</p>
      </Verdict>
      some(:refused(refusal)) => <Verdict color={:repair} heading="This can't be saved">
        <p>{why_refused(kind, refusal, @day)}</p>
      </Verdict>
      some(:accepted(_)) => if @day is some(asked) { <NewDate day={asked} was={loan.due}/> }
    }
    <Footer>
      <button class="primary" disabled={@outcome is not some(:accepted(_))}>
        "Change the date"
      </button>
    </Footer>
  </Frame>
}

view NewDate(day: Day, was: Day) {
  live due = state.records.opening.next_open(day)

  <Verdict color={:shelf} heading="It will be due {words.when(@due, state.today)}">
    if @due != day { <p>{closed_note(day)}</p> }
    <p>
      "That's {words.days((@due - was).abs())} {if @due > was { "later" } else { "earlier" }} than before."
    </p>
  </Verdict>
}

// There's no command until a day has been chosen.
fn outcome_of(command: Command?) -> Outcome? {
  if dialogs.has_changed { return :refused(:changed_meanwhile) }
  if state.is_date_in_doubt { return :refused(:date_unconfirmed) }
  state.preview(try command)
}

fn why_refused(kind: Kind, refusal: Refusal, day: Day?) -> Text {
  match (refusal, day) {
    (:others_waiting | :suspended, _) =>
      "A later date counts as a renewal. {renewal.why_refused(kind, refusal)}"
    (:due_unchanged, some(asked)) if not state.records.opening.is_open(asked) =>
      "{closed_note(asked)} {refusal.message}"
    else => refusal.message
  }
}

fn closed_note(day: Day) -> Text {
  "We're closed {words.on(day, state.today)}, so it moves on to the next open day."
}
