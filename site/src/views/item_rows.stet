// A copy as a row in a list, with where it is and what can be done with it there.
import icons { Icon }
import ../counter
import ../rules/agenda { ItemId }
import ../rules/basics { Day, MemberId }
import ../rules/items { Hold, Loan, Place, Repair }
import ../rules/words
import ../state
import ./clicks
import ./dialogs
import ./links { KindLink, MemberLink }
import ./pictures { ToolPicture }

pub view ItemList(ids: [ItemId], empty: Str) {
  if ids.is_empty() { <p class="muted">{empty}</p> }
  <ul class="rows" tabindex="-1">
    for id in ids key (id.kind, id.number) {
      kind = state.records.kinds.get(id.kind) else continue
      item = kind.stock.items.get(id.number) else continue
      tag = words.tag(kind, id.number)
      <li>
        <ToolPicture picture={kind.details.picture}/>
        <div class="about">
          <KindLink id={id.kind}>{tag}</KindLink>
          <PlaceLine place={item.place}/>
        </div>
        <div class="buttons"><PlaceButtons id={id} tag={tag} place={item.place}/></div>
      </li>
    }
  </ul>
}

pub view PlaceLine(place: Place) {
  <p class="place">
    match place {
      :shelf => "On the shelf"
      :set_aside(hold) => <HoldLine hold={hold}/>
      :lent(loan) => <LoanLine loan={loan}/>
      :repair(repair) => <RepairLine repair={repair}/>
    }
  </p>
}

view RepairLine(repair: Repair) {
  "{words.trouble(repair)} · in repair " <When lead="since" day={repair.since}/>
}

view HoldLine(hold: Hold) {
  "For " <MemberLink id={hold.member}/> " · "
  if hold.until == state.today {
    <b class="warning unbroken">"last day today"</b>
  } else {
    <When lead="until" day={hold.until}/>
  }
  if not state.records.may_borrow(hold.member) { " · " <b class="danger">"can't borrow yet"</b> }
  if not hold.is_told { <Contact member={hold.member} lead="tell them at "/> }
}

view LoanLine(loan: Loan) {
  "With " <MemberLink id={loan.member}/> " · "
  if loan.is_overdue(state.today) {
    <b class="danger unbroken">"{words.days(state.today - loan.due)} overdue"</b>
    <Contact member={loan.member}/>
  } else if loan.due == state.today {
    <b class="warning unbroken">"due today"</b>
  } else {
    <When lead="due" day={loan.due}/>
  }
}

pub view When(lead: Str, day: Day) {
  <span class="unbroken">"{lead} {words.when(day, state.today)}"</span>
}

// A member's phone or email, if they have one, for the end of a line.
pub view Contact(member: MemberId, lead: Str = "") {
  contact = state.records.members.get(member)?.contact else ""

  if not contact.is_empty() { " · {lead}" <span class="contact">{contact}</span> }
}

pub view PlaceButtons(id: ItemId, tag: Str, place: Place) {
  match place {
    :set_aside(hold) => <HoldButtons id={id} tag={tag} hold={hold}/>
    :lent(loan) => <LoanButtons id={id} tag={tag} loan={loan}/>
    :repair(_) => <RowButton
      label="Check over"
      subject={tag}
      on.press={dialogs.open(:check_in(id, none))}
    />
    :shelf => <RowButton label="Lend" subject={tag} on.press={dialogs.open(:lend(id))}/>
  }
}

view LoanButtons(id: ItemId, tag: Str, loan: Loan) {
  <button
    class="small ghost icon"
    data-tip="Change the due date"
    aria-label="Change the due date of {tag}"
    on.click={if not clicks.is_repeat(event) { dialogs.open(:due_date(id, loan)) }}
  >
    <Icon name={icons.calendar_days}/>
  </button>
  <RowButton
    label="Renew"
    subject={tag}
    is_quiet={true}
    on.press={dialogs.open(:renewal(id, loan.member))}
  />
  <RowButton label="Check in" subject={tag} on.press={dialogs.open(:check_in(id, loan.member))}/>
}

view HoldButtons(id: ItemId, tag: Str, hold: Hold) {
  <label>
    <input
      type="checkbox"
      aria-label="Told about {tag}"
      data-tip="Have they been told that it's ready?"
      checked={hold.is_told}
      on.change={counter.ask(id.kind, :mark_told(hold.member, checked))}
    />
    "Told"
  </label>
  <RowButton
    label="Pass on"
    tip="Pauses their wait. They keep their place."
    subject={tag}
    is_quiet={true}
    on.press={counter.ask(id.kind, :pause(hold.member, none))}
  />
  <RowButton
    label="Hand over"
    subject={tag}
    on.press={counter.ask(id.kind, :lend(id.number, hold.member))}
  />
}

pub view RowButton(label: Str, subject: Str, is_quiet: Bool = false, tip: Str? = none, on.press) {
  <button
    class="small"
    class.ghost={is_quiet}
    data-tip={tip}
    aria-label="{label} {subject}"
    on.click={if not clicks.is_repeat(event) { on.press() }}
  >
    {label}
  </button>
}
