// One kind of tool, with its copies and its line.
import avatar { Avatar }
import icons { Icon }
import widgets/menus { Menu, MenuItem }
import ../counter
import ../rules/agenda { ItemId }
import ../rules/basics { KindId }
import ../rules/items { Item, Place }
import ../rules/kinds { Kind }
import ../rules/positions { Position }
import ../rules/words
import ../state
import ./dialogs
import ./history { Lately }
import ./item_rows { PlaceButtons, PlaceLine }
import ./layout { Layout }
import ./links
import ./pegboard { Tag }
import ./pictures { ToolPicture }
import ./timeline { Timeline }
import ./waits { WaitButtons }

view ToolPage(number: Int) at "/tools/{number}" in Layout {
  id = KindId(number)

  if state.records.kinds.get(id) is some(kind) {
    <title>"{kind.details.name} · Lending Desk"</title>
    <header>
      <div class="portrait">
        <ToolPicture picture={kind.details.picture}/>
        <hgroup>
          <h1>{kind.details.name}</h1>
          <p>"{pegboard.demand(kind)} · lent for {words.days(kind.details.loan_days)} at a time"</p>
        </hgroup>
      </div>
      <div class="row">
        <button on.click={dialogs.open(:kind(id))}>"Edit"</button>
        <button class="primary" on.click={dialogs.open(:join(id))}>"Join the line"</button>
      </div>
    </header>
    <div class="halves">
      <Copies id={id} kind={kind}/>
      <WaitingLine id={id} kind={kind}/>
    </div>
    <Timeline kind={kind}/>
    <Lately entries={state.open_library.log.filter(entry => entry.note.kind == id)}/>
  } else {
    <title>"No such tool · Lending Desk"</title>
    <p class="empty">"This library has no such tool." <a href="/tools">"See all tools"</a></p>
  }
}

view Copies(id: KindId, kind: Kind) {
  <section class="panel copies">
    <div class="row">
      <h2>"Copies " <span class="count">"{kind.stock.items.size}"</span></h2>
      <button class="small ghost end" on.click={dialogs.open(:item(id, none))}>
        <Icon name={icons.plus}/>"Add a copy"
      </button>
    </div>
    if kind.stock.items.is_empty() {
      <p class="muted">"The library has none of these at the moment."</p>
    }
    <ul class="rows" tabindex="-1">
      for number, item in kind.stock.items {
        <CopyRow id={ItemId { kind: id, number }} tag={words.tag(kind, number)} item={item}/>
      }
    </ul>
  </section>
}

view CopyRow(id: ItemId, tag: Str, item: Item) {
  <li>
    <Tag number={id.number} place={item.place}/>
    <div class="about">
      <PlaceLine place={item.place}/>
      <p class="pieces">
        if item.pieces.is_empty() { "No loose pieces" } else { {item.pieces.join(", ")} }
      </p>
    </div>
    <div class="buttons">
      <PlaceButtons id={id} tag={tag} place={item.place}/>
      <CopyMenu id={id} tag={tag} place={item.place}/>
    </div>
  </li>
}

view CopyMenu(id: ItemId, tag: Str, place: Place) {
  <Menu class="small ghost icon" aria-label="More for {tag}">
    view label() { <Icon name={icons.ellipsis}/> }
    <MenuItem on.click={dialogs.open(:item(id.kind, id.number))}>"Change its pieces"</MenuItem>
    if place is :shelf | :set_aside(_) {
      <MenuItem on.click={dialogs.open(:check_in(id, none))}>"Report a problem"</MenuItem>
    }
    if place is not :lent(_) {
      <MenuItem on.click={counter.ask(id.kind, :retire(id.number))}>"Retire this copy"</MenuItem>
    }
  </Menu>
}

view WaitingLine(id: KindId, kind: Kind) {
  live line = positions.in_line(state.records, kind)

  <section class="panel line">
    <h2>"The line " <span class="count">"{@line.size}"</span></h2>
    if @line.is_empty() { <p class="muted">"Nobody is waiting."</p> }
    <ol class="rows" tabindex="-1">
      for position in @line {
        name = words.name(state.records, position.member)
        <li>
          <span class="muted number">"{position.place}"</span>
          <Avatar name={name}/>
          <div class="about">
            <a class="title-link" href={links.to_member(position.member)}>{name}</a>
            <p class="place">{outlook(position)}</p>
          </div>
          <WaitButtons kind={id} position={position} subject={name}/>
        </li>
      }
    </ol>
  </section>
}

fn outlook(position: Position) -> Text {
  expected = position.expected.map(day => " · expected {words.when(day, state.today)}") else ""
  match position.status {
    :ready(number, hold) => "#{number} is set aside until {words.when(hold.until, state.today)}"
    :paused(:until_resumed) => "Paused"
    :paused(:until(day)) => "Paused until {words.when(day, state.today)}"
    :paused(:missed_pickup(_)) => "Paused after missing a pickup"
    :suspended => "Passed over while suspended"
    :overdue => "Passed over while a tool is overdue"
    :waiting(1) => "Next up{expected}"
    :waiting(turn) => "{words.ordinal(turn)} up{expected}"
  }
}
