// The table of members, and the form that adds or corrects one.
import avatar { Avatar }
import fields
import router
import unicode
import extra/data_table { DataTable }
import ../rules/agenda
import ../rules/basics { MemberId }
import ../rules/records { Member, Records }
import ../state
import ./dialogs { Footer, Frame }
import ./layout { Layout }
import ./links

data Row {
  id: Int,
  name: Text,
  contact: Text,
  standing: Text,
  loans: Int,
  pickups: Int,
  waits: Int,
}

Row is fields.Fields

view Members() at "/members" in Layout {
  live columns = [
    data_table.column("name", "Name"),
    data_table.column("contact", "Contact"),
    data_table.column("standing", "Standing", filter: true),
    data_table.column("loans", "On loan"),
    data_table.column("pickups", "To collect"),
    data_table.column("waits", "In line for"),
  ]
  live rows = state.member_ids.map(id => row_for(state.records, id))
  live table = data_table.table(@rows, row => "{row.id}", @columns, default_sort: "name")

  <title>"Members · Lending Desk"</title>
  <header>
    <hgroup>
      <h1>"Members"</h1><p>"Open a member's page to see where they stand, and why."</p>
    </hgroup>
    <button class="primary" on.click={dialogs.open(:member(none))}>"Add a member"</button>
  </header>
  <div class="panel">
    <DataTable table={@table} label="Members" empty="Nobody has joined yet.">
      view cell(row, field) {
        match field {
          "name" => <a class="row-link person" href={links.to_member(MemberId(row.id))}>
            <Avatar name={row.name}/><span class="name">{row.name}</span>
          </a>
          "standing" => <span class="status {if state.records.may_borrow(MemberId(row.id)) { "success" } else { "danger" }}">
            {row.standing}
          </span>
          else => "{@table.cell_text(row, field)}"
        }
      }
    </DataTable>
  </div>
}

fn row_for(records: Records, id: MemberId) -> Row {
  member = records.members[id]
  Row {
    id: Int(id),
    name: member.name,
    contact: member.contact,
    standing: standing(member.is_suspended, records.has_overdue(id)),
    loans: agenda.count(records, place => place.borrower() == id),
    pickups: agenda.count(records, place => place.holder() == id),
    waits: records.kinds.count((_, kind) => kind.line.has(id)),
  }
}

table standing(is_suspended: Bool, has_overdue: Bool) -> Str {
  true  | _     => "Suspended"
  false | true  => "Tool overdue"
  false | false => "May borrow"
}

// There's no id for a new member.
pub view MemberForm(id: MemberId?) {
  var draft = on_file(id) else Member { name: "" }

  fn save() {
    member = Member {
      ..@draft,
      name: unicode.trim(@draft.name),
      contact: unicode.trim(@draft.contact),
    }

    dialogs.submit(
      if id is some(known) { :change_member(known, member) } else { :add_member(member) }
    )
  }

  <Frame title={if id is none { "New member" } else { "Edit member" }} on.submit={save()}>
    <label>"Full name" <input autocomplete="off" value={edit @draft.name}/></label>
    <label>"Phone or email" <input autocomplete="off" value={edit @draft.contact}/></label>
    if id is not none {
      <label>
        <input type="checkbox" role="switch" checked={edit @draft.is_suspended}/>
        "Membership is suspended"
      </label>
    }
    <Footer>
      if id is some(known) {
        <button
          type="button"
          class="ghost danger"
          on.click={if dialogs.submit(:remove_member(known)) { router.replace("/members") }}
        >
          "Remove member"
        </button>
      }
      <button class="primary">"Save"</button>
    </Footer>
  </Frame>
}

fn on_file(id: MemberId?) -> Member? { state.records.members.get(try id) }
