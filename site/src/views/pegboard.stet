// The wall of tools. Each hangs above a tag for every copy, colored by where that copy is.
import text_search
import ../rules/basics { KindId }
import ../rules/items { Place }
import ../rules/kinds { Kind }
import ../state
import ./dialogs
import ./layout { Layout }
import ./links
import ./pictures { ToolPicture }

// A Place without its details.
pub table Whereabouts | label: Str {
  shelf               | "On the shelf"
  aside               | "Set aside"
  lent                | "Lent"
  repair              | "In repair"
}

pub table whereabouts(place: Place) -> Whereabouts {
  :shelf        => :shelf
  :set_aside(_) => :aside
  :lent(_)      => :lent
  :repair(_)    => :repair
}

view Tools(edit search: Text = "") at "/tools" in Layout {
  live found = state.kind_ids.filter(
    id => text_search.contains(state.records.kinds[id].details.name, @search.trim())
  )

  <title>"Tools · Lending Desk"</title>
  <header>
    <hgroup>
      <h1>"Tools"</h1><p>"Each tag is one copy. Pick a tool to lend it, or to join its line."</p>
    </hgroup>
    <button class="primary" on.click={dialogs.open(:kind(none))}>"Add a tool"</button>
  </header>
  if state.kind_ids.is_empty() {
    <p class="empty">"The pegboard is bare. Add your first tool."</p>
    return
  }

  <div class="row">
    <input type="search" aria-label="Filter tools" placeholder="Filter tools" value={edit @search}/>
    <Legend/>
  </div>
  if @found.is_empty() {
    <p class="empty">"No tool has that name."</p>
  } else {
    <Pegboard ids={@found}/>
  }
}

pub view Legend(has_counts: Bool = true) {
  live places = state.records.kinds.values()
    .flat_map(kind => kind.stock.items.map((_, item) => whereabouts(item.place)))

  <ul class="legend end" aria-label="What the tags mean">
    for place in Whereabouts.all {
      <li>
        <span class="swatch at-{place.name}"></span>
        if has_counts {
          "{@places.count(it => it == place)} {place.label.lower_ascii()}"
        } else {
          {place.label}
        }
      </li>
    }
  </ul>
}

// A strip has one row, which scrolls sideways.
pub view Pegboard(ids: [KindId], is_strip: Bool = false) {
  <ul class="pegboard" class.strip={is_strip}>
    for id in ids {
      kind = state.records.kinds.get(id) else continue
      <li><Peg id={id} kind={kind}/></li>
    }
  </ul>
}

view Peg(id: KindId, kind: Kind) {
  <a class="peg" href={links.to_kind(id)}>
    <ToolPicture picture={kind.details.picture}/>
    <span class="plate">
      <strong>{kind.details.name}</strong>
      <small>{demand(kind)}</small>
    </span>
    <span class="tags">
      for number, item in kind.stock.items { <Tag number={number} place={item.place}/> }
    </span>
  </a>
}

pub view Tag(number: Int, place: Place) {
  live label = "#{number}: {whereabouts(place).label}"

  <span class="tag at-{whereabouts(place).name}" role="img" aria-label={@label} title={@label}>
    "{number}"
  </span>
}

pub fn demand(kind: Kind) -> Text {
  free = kind.stock.items.count((_, item) => item.place is :shelf)
  match (free, kind.line.waits.size) {
    (0, 0) => "None free"
    (0, waiting) => "{waiting} in line"
    (_, 0) => "{free} free"
    (_, waiting) => "{free} free · {waiting} in line"
  }
}
