// The first screen, with all that a volunteer has to see to on their shift.
import ../counter
import ../rules/agenda { ItemId }
import ../rules/basics { KindId, MemberId }
import ../rules/records { Records }
import ../rules/words
import ../state
import ./dialogs
import ./item_rows { Contact, ItemList, RowButton, When }
import ./layout { Layout }
import ./links { KindLink, MemberLink }
import ./pegboard { Legend, Pegboard, Whereabouts }
import ./pictures { ToolPicture }

view Today() at "/" in Layout {
  live wanted = state.kind_ids.filter(id => not state.records.kinds[id].line.waits.is_empty())

  <title>"Lending Desk"</title>
  <header>
    <hgroup>
      <h1>
        "{words.date(state.today, "%A")}, "
        <span class="unbroken">{words.date(state.today, "%B %-d")}</span>
      </h1>
      <p>{summary(state.records)}</p>
    </hgroup>
  </header>
  if not state.records.opening.is_open(state.today) { <Closed/> }
  if state.kind_ids.is_empty() or state.member_ids.is_empty() { <Welcome/> }
  if not @wanted.is_empty() {
    <div class="stack">
      <div class="row"><h2>"In demand"</h2><Legend has_counts={false}/></div>
      <Pegboard ids={@wanted} is_strip={true}/>
    </div>
  }
  <div class="halves">
    <div class="stack" tabindex="-1">
      <Reminders/>
      <NewDates/>
      <Tray
        place={:aside}
        ids={agenda.pickups(state.records)}
        empty="Nothing is waiting to be collected."
      />
      <Tray place={:repair} ids={agenda.repairs(state.records)} empty="The repair bench is clear."/>
    </div>
    <Tray place={:lent} ids={agenda.loans(state.records)} empty="Nothing is out on loan."/>
  </div>
}

view Closed() {
  live reasons = state.records.opening.reasons(state.today)
  live next = state.records.opening.next_open(state.today)

  why = if @reasons.is_empty() { "" } else { " ({@reasons.join(" · ")})" }

  <p class="alert warning closed-today">
    <span>
      <strong>"We're closed today"</strong> "{why}. We next open "
      <span class="unbroken">"{words.on(@next, state.today)}."</span>
    </span>
  </p>
}

view Welcome() {
  <section class="panel portrait">
    <ToolPicture picture={:toolbox}/>
    <div class="stack">
      <hgroup>
        <h2>"Set up your library"</h2>
        <p>"You can start lending as soon as you have one tool and one member."</p>
      </hgroup>
      <div class="row">
        <button class.primary={state.kind_ids.is_empty()} on.click={dialogs.open(:kind(none))}>
          "Add a tool"
        </button>
        <button
          class.primary={not state.kind_ids.is_empty()}
          on.click={dialogs.open(:member(none))}
        >
          "Add a member"
        </button>
      </div>
    </div>
  </section>
}

view Reminders() {
  live reminders = agenda.reminders(state.records)

  if @reminders.is_empty() { return }
  <section class="panel reminders">
    <h2>"No longer ready " <span class="count">"{@reminders.size}"</span></h2>
    <ul class="rows">
      for reminder in @reminders key (reminder.kind, reminder.member) {
        <CallRow
          kind_id={reminder.kind}
          member_id={reminder.member}
          on.told={counter.ask(reminder.kind, :call_off(reminder.member))}
        >
          "that it's no longer ready"
        </CallRow>
      }
    </ul>
  </section>
}

view NewDates() {
  live ids = agenda.new_dates(state.records)

  if @ids.is_empty() { return }
  <section class="panel new-dates">
    <h2>"New last day " <span class="count">"{@ids.size}"</span></h2>
    <ul class="rows">
      for id in @ids key (id.kind, id.number) {
        item = state.records.item(id.kind, id.number) else continue
        :set_aside(hold) = item.place else continue
        <CallRow
          kind_id={id.kind}
          member_id={hold.member}
          on.told={counter.ask(id.kind, :tell_new_date(hold.member))}
        >
          "that the last day to collect is " <When lead="now" day={hold.until}/>
        </CallRow>
      }
    </ul>
  </section>
}

// `children` has what the member has to be told.
view CallRow(kind_id: KindId, member_id: MemberId, on.told, children: view()) {
  kind = state.records.kinds.get(kind_id) else return
  member = state.records.members.get(member_id) else return

  <li>
    <ToolPicture picture={kind.details.picture}/>
    <div class="about">
      <KindLink id={kind_id}>{kind.details.name}</KindLink>
      <p class="place">
        "Tell " <MemberLink id={member_id}/> " "
        children()
        <Contact member={member_id}/>
      </p>
    </div>
    <div class="buttons">
      <RowButton
        label="Told"
        tip="Ticks this off, once they've been told."
        subject="{member.name} about {kind.details.name}"
        on.press={on.told()}
      />
    </div>
  </li>
}

view Tray(place: Whereabouts, ids: [ItemId], empty: Str) {
  <section class="panel tray at-{place.name}">
    <h2>{place.label} " " <span class="count">"{ids.size}"</span></h2>
    <ItemList ids={ids} empty={empty}/>
  </section>
}

fn summary(records: Records) -> Text {
  due = agenda.count(records, place => place is :lent(loan) and loan.due == records.today)
  overdue = agenda.count(records, place => place is :lent(loan) and loan.is_overdue(records.today))
  untold = agenda.count(records, place => place is :set_aside(hold) and not hold.is_told)
  moved = agenda.new_dates(records).size
  lost = agenda.reminders(records).size

  var parts = List<Text>()
  if due > 0 {
    parts.push("{due.with_noun("tool", "tools")} due back today")
  }

  if overdue > 0 { parts.push("{overdue.with_noun("tool", "tools")} overdue") }
  if untold > 0 {
    parts.push("{untold.with_noun("pickup", "pickups")} to tell someone about")
  }

  if moved > 0 {
    parts.push("{moved.with_noun("new date", "new dates")} to tell someone about")
  }

  if lost > 0 {
    parts.push("{lost.with_noun("pickup", "pickups")} to call off")
  }

  if parts.is_empty() { "All quiet. Nothing is due today." } else { "{words.list(parts)}." }
}
