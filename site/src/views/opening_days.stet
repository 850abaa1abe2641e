// Choosing the open weekdays and the closures. Each form lists what would move before it's saved.
import fields
import time
import unicode
import extra/data_table
import ../counter
import ../rules/commands { Command }
import ../rules/moves { Move }
import ../rules/opening { Closure, Weekday }
import ../rules/records { Records }
import ../rules/words
import ../state
import ./dialogs { Footer, Frame }
import ./item_rows { RowButton }

data Row { id: Text, member: Text, contact: Text, what: Text, from: Text, to: Text }
Row is fields.Fields

pub view OpeningDays() {
  live closures = state.records.opening.closures
    .filter(closure => closure.last >= state.today)
    .sorted_by(closure => (closure.first, closure.last))

  <section class="panel stack opening-days">
    <h2>"Opening days"</h2>
    <p>"Open {words.weekdays(state.records.opening.weekdays)}."</p>
    <ul class="rows" aria-label="Closures" tabindex="-1">
      for i, closure in @closures key i {
        days = words.closed_days(closure, state.today)
        <li>
          <div class="about">
            <b>"Closed {days}"</b>
            if not closure.reason.is_blank() { <p>{closure.reason}</p> }
          </div>
          <RowButton
            label="Remove"
            tip="Dates that have moved stay where they are."
            subject="the closure for {days}"
            is_quiet={true}
            on.press={counter.run(:remove_closure(closure))}
          />
        </li>
      }
    </ul>
    <div class="row">
      <button on.click={dialogs.open(:weekdays)}>"Change the weekdays"</button>
      <button on.click={dialogs.open(:closure)}>"Add a closure"</button>
    </div>
  </section>
}

pub view WeekdaysForm() {
  var chosen = state.records.opening.weekdays
  live command = Command.set_weekdays(Weekday.all.filter(day => @chosen.has(day)))

  <Frame title="Open weekdays" on.submit={dialogs.submit(@command)}>
    <fieldset class="weekdays">
      <legend>"Tick each day that the library opens"</legend>
      for day in Weekday.all {
        <label>
          <input
            type="checkbox"
            checked={@chosen.has(day)}
            on.change={if checked { @chosen.push(day) } else { @chosen.retain(it => it != day) }}
          />
          {day.label}
        </label>
      }
    </fieldset>
    <Preview command={@command}/>
  </Frame>
}

pub view ClosureForm() {
  var first: time.Date? = none
  var last: time.Date? = none
  var reason = ""
  live days = closure_of(@first, @last)

  fn save() {
    closure = @days else return
    dialogs.submit(:add_closure(Closure { ..closure, reason: unicode.trim(@reason) }))
  }

  <Frame title="New closure" on.submit={save()}>
    <div class="row closure-days">
      <label>"First day" <input type="date" required value={edit @first}/></label>
      <label>"Last day" <input type="date" required value={edit @last}/></label>
    </div>
    <label>"Reason (optional)" <input autocomplete="off" value={edit @reason}/></label>
    <Preview command={@days.map(closure => Command.add_closure(closure))}/>
  </Frame>
}

fn closure_of(first: time.Date?, last: time.Date?) -> Closure? {
  Closure { first: (try first).day_number(), last: (try last).day_number() }
}

// There's no command until the form has been filled in.
view Preview(command: Command?) {
  live outcome = command.map(it => state.preview(it))

  match @outcome {
    none => <p class="muted">"Both days are closed, and so is every day between them."</p>
    some(:refused(refusal)) => <p class="alert warning" role="alert">{refusal.message}</p>
    some(:accepted(after)) => <Moves after={after}/>
  }
  <Footer>
    <button class="primary" disabled={@outcome is some(:refused(_))}>
      "Save the opening days"
    </button>
  </Footer>
}

view Moves(after: Records) {
  live columns = [
    data_table.column("member", "Member", sortable: false, cell_class: "wrap"),
    data_table.column("what", "What", sortable: false, cell_class: "wrap"),
    data_table.column("from", "From", sortable: false),
    data_table.column("to", "To", sortable: false),
  ]
  live rows = moves.between(state.records, after).map(move => row_for(after, move))
  live table = data_table.table(@rows, row => row.id, @columns)

  <p role="status">
    if @rows.is_empty() {
      "No dates will move."
    } else {
      "{@rows.size.with_noun("date", "dates")} will move. Reopening a day won't move any back."
    }
  </p>
  if @rows.is_empty() { return }
  <data_table.Table
    table={@table}
    label="Dates that will move"
    class="moves"
    style.max-height="55vh"
  >
    view cell(row, field) {
      if field == "member" {
        <div>{row.member} " " <small class="muted">{row.contact}</small></div>
      } else {
        {@table.cell_text(row, field)}
      }
    }
  </data_table.Table>
  if @table.page_count > 1 { <data_table.Footer table={@table}/> }
}

fn row_for(records: Records, move: Move) -> Row {
  tag = words.tag(records.kinds[move.id.kind], move.id.number)
  member = records.members[move.member]
  Row {
    id: "{Int(move.id.kind)}/{move.id.number}",
    member: member.name,
    contact: member.contact,
    what: if move.is_pickup { "Pickup of {tag}" } else { "Loan of {tag}" },
    from: words.exact(move.from, records.today),
    to: words.exact(move.to, records.today),
  }
}
