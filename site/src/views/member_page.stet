// One member, with what they've borrowed and where they stand in each line.
import avatar { Avatar }
import ../rules/agenda
import ../rules/basics { KindId, MemberId }
import ../rules/explain
import ../rules/kinds { Kind }
import ../rules/positions { Position, Status }
import ../rules/words
import ../state
import ./dialogs
import ./history { Lately }
import ./item_rows { ItemList }
import ./layout { Layout }
import ./links { KindLink }
import ./pictures { ToolPicture }
import ./waits { WaitButtons }

view MemberPage(number: Int) at "/members/{number}" in Layout {
  id = MemberId(number)

  if state.records.members.get(id) is some(member) {
    <title>"{member.name} · Lending Desk"</title>
    <header>
      <div class="portrait">
        <Avatar name={member.name}/>
        <hgroup><h1>{member.name}</h1><p>{member.contact}</p></hgroup>
      </div>
      <div class="row">
        <button on.click={dialogs.open(:member(id))}>"Edit"</button>
        <button class="primary" on.click={dialogs.open(:borrow(id))}>"Borrow or wait"</button>
      </div>
    </header>
    if member.is_suspended {
      <p class="alert danger">
        "This membership is suspended. Places in line are kept, but nothing can be borrowed or renewed."
      </p>
    } else if state.records.has_overdue(id) {
      <p class="alert warning">
        "A tool is overdue. Nothing more can be borrowed until it's returned, renewed or given a new date."
      </p>
    }
    <div class="halves">
      <Waits member={id}/>
      <div class="stack">
        <Belongings member={id}/>
        <Lately entries={state.open_library.log.filter(entry => entry.note.member == id)}/>
      </div>
    </div>
  } else {
    <title>"No such member · Lending Desk"</title>
    <p class="empty">"This library has no such member." <a href="/members">"See all members"</a></p>
  }
}

view Belongings(member: MemberId) {
  live held = agenda.by_day(
    state.records,
    place => if place is :set_aside(hold) and hold.member == member { hold.until } else { none },
  )
  live lent = agenda.by_day(
    state.records,
    place => if place is :lent(loan) and loan.member == member { loan.due } else { none },
  )

  <section class="panel belongings">
    <h2>"Set aside and on loan"</h2>
    <ItemList ids={@held + @lent} empty="Nothing at the moment."/>
  </section>
}

view Waits(member: MemberId) {
  live wanted = state.kind_ids.filter(id => state.records.kinds[id].line.has(member))

  <section class="panel" tabindex="-1">
    <h2>"Waiting for"</h2>
    if @wanted.is_empty() { <p class="muted">"Not in any line."</p> }
    for id in @wanted {
      kind = state.records.kinds.get(id) else continue
      <WaitCard id={id} kind={kind} member={member}/>
    }
  </section>
}

view WaitCard(id: KindId, kind: Kind, member: MemberId) {
  live line = positions.in_line(state.records, kind)

  mine = @line.first_where(position => position.member == member) else return
  explanation = explain.position_of(state.records, kind, @line, mine)

  <article class="wait">
    <div class="row">
      <KindLink id={id}>{kind.details.name}</KindLink>
      <span class="badge {tone(mine.status)}">{explanation.headline}</span>
      <WaitButtons kind={id} position={mine} subject="the wait for {kind.details.name}"/>
    </div>
    <div class="queue">
      <ToolPicture picture={kind.details.picture}/>
      <ol aria-label="The line for {kind.details.name}">
        for position in @line {
          name = words.name(state.records, position.member)
          <li
            title={name}
            class.mine={position.member == member}
            class.skipped={position.status is :paused(_) | :suspended | :overdue}
          >
            <Avatar name={name}/>
            <small>{caption(position.status)}</small>
          </li>
        }
      </ol>
    </div>
    <p class="reasons">{explanation.reasons.join(" ")}</p>
    <small class="muted">"In line since {words.when(mine.since, state.today)}"</small>
  </article>
}

table tone(status: Status) -> Literal {
  :ready(_, _)           => "warning"
  :waiting(_)            => "success"
  :paused(_)             => ""
  :suspended or :overdue => "danger"
}

fn caption(status: Status) -> Text {
  match status {
    :ready(_, _) => "ready"
    :waiting(1) => "next"
    :waiting(turn) => "{words.ordinal(turn)} up"
    :paused(_) => "paused"
    :suspended => "suspended"
    :overdue => "overdue"
  }
}
