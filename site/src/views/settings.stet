// The house rules, opening days, backups, and the choice of library.
import ../counter
import ../rules/basics { Period }
import ../rules/words
import ../state
import ./backups { Backups }
import ./layout { Layout }
import ./opening_days { OpeningDays }

view Settings() at "/settings" in Layout {
  <title>"Settings · Lending Desk"</title>
  <header><h1>"Rules and settings"</h1></header>
  <div class="halves">
    <HouseRules/>
    <div class="stack">
      <OpeningDays/>
      <PickupDays key={state.records.pickup_days}/>
      <Backups/>
      <Practice/>
    </div>
  </div>
}

view HouseRules() {
  <section class="panel">
    <h2>"How the desk decides"</h2>
    <ol class="house-rules">
      <li>
        <b>"Only complete copies go out. "</b>"A missing piece or a fault sends a copy for repair."
      </li>
      <li>
        <b>"First come, first served. "</b>
        "A free copy is set aside for the first eligible member in its line."
      </li>
      <li>
        <b>"You're eligible "</b>
        "unless your wait is paused, you have a tool overdue, or your membership is suspended."
      </li>
      <li>
        <b>"You keep your place "</b>"however long you pause, and however often you're passed over."
      </li>
      <li>
        <b>"You have {words.open_days(state.records.pickup_days)} to collect, "</b>
        "starting after the day that the copy is set aside. Then the copy passes down the line, and your wait is paused until you resume it."
      </li>
      <li>
        <b>"You may renew "</b>
        "unless you're suspended, or an eligible member is waiting without a copy. A renewal runs from the day you ask, and has to make the loan longer."
      </li>
      <li>
        <b>"A volunteer may change your due date "</b>
        "to a day from today to 365 days ahead. A later date is refused if you're suspended, or an eligible member is waiting without a copy."
      </li>
      <li>
        <b>"Nothing falls due on a closed day. "</b>
        "A due date or a last day to collect moves on to the next open day. Closing a day leaves an overdue loan overdue, and closed days count toward how late it is."
      </li>
    </ol>
  </section>
}

view PickupDays() {
  var days: Period? = state.records.pickup_days

  // The field starts over at any change that this tab hears of, so it has seen all of those.
  fn save() {
    if @days is some(chosen) {
      counter.run(:set_pickup_days(chosen), filled_from: state.snapshot())
    }
  }

  <form class="panel stack" on.submit={save()}>
    <h2>"Days to collect"</h2>
    <p class="muted">"Only open days count. Copies that are already set aside keep their dates."</p>
    <div class="row">
      <input aria-label="Days to collect" required inputmode="numeric" value={edit @days}/>
      <button disabled={@days == state.records.pickup_days}>"Save"</button>
    </div>
  </form>
}

view Practice() {
  <section class="panel stack">
    <h2>"Practice"</h2>
    <p class="muted">
      "New volunteers can try anything in the practice library. It never touches your own."
    </p>
    <div class="row">
      if state.is_practice {
        <button on.click={counter.reset_practice()}>"Start practice over"</button>
      } else {
        <button on.click={layout.switch_library()}>"Open the practice library"</button>
      }
    </div>
  </section>
}
