// Which dialog is open, and the parts that the dialogs share.
import router
import widgets/dialog
import ../counter
import ../rules/agenda { ItemId }
import ../rules/basics { KindId, MemberId }
import ../rules/commands { Command }
import ../rules/conflicts { Subject }
import ../rules/items { Loan }
import ../rules/refusals { Refusal }
import ../state { Snapshot }
import ./check_in { CheckIn }
import ./due_date { DueDateForm }
import ./finder { Finder }
import ./hand_over { HandOver }
import ./members { MemberForm }
import ./opening_days { ClosureForm, WeekdaysForm }
import ./pegboard { Whereabouts }
import ./pickers { JoinPicker, LendPicker, ToolPicker }
import ./renewal { Renewal }
import ./tool_forms { ItemForm, KindForm }
import ./waits { PauseForm }

pub type Form =
  | check_in(ItemId, borrower: MemberId?)
  | renewal(ItemId, MemberId)
  | due_date(ItemId, Loan)
  | hand_over(ItemId, MemberId)
  | lend(ItemId)
  | join(KindId)
  | borrow(MemberId)
  | pause(KindId, MemberId)
  | member(MemberId?)
  | kind(KindId?)
  | item(KindId, number: Int?)
  | weekdays
  | closure
  | finder

var current: Form? = none
var at_opening: Snapshot? = none
var problem = ""

// Once `UnlessChanged` has set this, it stays set even if the change is undone.
var is_held_back = false

pub fn open(form: Form) {
  @current = form
  @at_opening = state.snapshot()
  @problem = ""
  @is_held_back = false
}

pub fn close() { @current = none }

// Says what's wrong, until the form is next changed.
pub fn complain(message: Str) { @problem = message }

// Closes the dialog if the desk accepts the command, and otherwise shows why it didn't. No form is
// saved over another tab's work, whether or not it uses `UnlessChanged`.
pub fn submit(command: Command) -> ignorable Bool {
  if @is_held_back { return false }
  counter.attempt(command, @at_opening) catch refusal {
    @problem = refusal.message
    return false
  }

  close()
  true
}

task close_on_leaving {
  restart on router.url, state.is_practice

  close()
}

pub view OpenDialog() {
  match @current {
    none => {}
    some(:check_in(id, borrower)) => <CheckIn id={id} borrower={borrower}/>
    some(:renewal(id, borrower)) => <Renewal id={id} borrower={borrower}/>
    some(:due_date(id, loan)) => <DueDateForm id={id} loan={loan}/>
    some(:hand_over(id, member)) => <HandOver id={id} member={member}/>
    some(:lend(id)) => <LendPicker id={id}/>
    some(:join(id)) => <JoinPicker id={id}/>
    some(:borrow(member)) => <ToolPicker member={member}/>
    some(:pause(id, member)) => <PauseForm id={id} member={member}/>
    some(:member(id)) => <MemberForm id={id}/>
    some(:kind(id)) => <KindForm id={id}/>
    some(:item(id, number)) => <ItemForm id={id} number={number}/>
    some(:weekdays) => <WeekdaysForm/>
    some(:closure) => <ClosureForm/>
    some(:finder) => <Finder/>
  }
}

// A click outside doesn't close this, so that a slip of the hand loses nothing.
pub view Frame(title: Str, on.submit, children: view()) {
  <dialog.AlertDialog aria-label={title} on.close={close()}>
    <form class="stack" on.submit={on.submit()} on.input={@problem = ""}>
      <h2>{title}</h2>
      children()
    </form>
  </dialog.AlertDialog>
}

pub view Footer(cancel: Str = "Cancel", children: view()) {
  if not @problem.is_empty() { <p class="alert danger" role="alert">{@problem}</p> }
  <footer>
    <button type="button" on.click={close()}>{cancel}</button>
    children()
  </footer>
}

// Put a form's answer and its footer in this to hold the form back as soon as another tab changes
// its subject. They then give way to a tag that says so, and a disabled `button`.
pub view UnlessChanged(subject: Subject, button: Str, children: view()) {
  live has_changed = @at_opening is some(snapshot) and state.has_heard_of_change(subject, snapshot)

  // Saving checks this too, but can't see a change that Undo has taken back.
  task hold_back {
    run while @has_changed

    @is_held_back = true
    @problem = ""
  }

  if @has_changed or @is_held_back {
    <CantBeSaved why={Refusal.changed_meanwhile.message}/>
    <Footer><button class="primary" disabled>{button}</button></Footer>
  } else {
    children()
  }
}

pub view CantBeSaved(why: Str) {
  <Verdict color={:repair} heading="This can't be saved"><p>{why}</p></Verdict>
}

// The answer and the footer of a question that the desk says no to.
pub view NotThisTime(why: Str, cancel: Str = "Cancel") {
  <Verdict color={:repair} heading="Not this time"><p>{why}</p></Verdict>
  <Footer cancel={cancel}/>
}

// What the desk has decided, drawn as the paper tag that would be tied to the tool. It has no color
// until there's something to decide on.
pub view Verdict(color: Whereabouts?, heading: Str, children: view()) {
  <div class="verdict at-{color?.name else "desk"}" role="status">
    <strong>{heading}</strong>
    children()
  </div>
}
