// The forms that add or correct a kind of tool, and the pieces of one copy.
import router
import unicode
import ../rules/basics { KindId, Period }
import ../rules/commands { Request }
import ../rules/kinds { Details, Picture }
import ../rules/words
import ../state
import ./dialogs { Footer, Frame }
import ./pictures { ToolPicture }
import ./pieces_field { PiecesField }

type Batch = Int where 1 <= it <= 50, "Add from 1 to 50 copies at a time."

// There's no id for a new kind of tool.
pub view KindForm(id: KindId?) {
  var draft = first_draft(id)
  var loan_days: Period? = first_draft(id).loan_days
  var count: Batch? = 1
  var pieces = List<Text>()

  fn save() {
    (some(days), some(copies)) = (@loan_days, @count) else return
    details = Details { ..@draft, name: unicode.trim(@draft.name), loan_days: days }
    dialogs.submit(
      if id is some(known) {
        :change_kind(known, details)
      } else {
        :add_kind(details, @pieces, copies)
      }
    )
  }

  fn remove(known: KindId) {
    if dialogs.submit(:remove_kind(known)) { router.replace("/tools") }
  }

  <Frame title={if id is none { "New tool" } else { "Edit tool" }} on.submit={save()}>
    <label>"Name" <input autocomplete="off" value={edit @draft.name}/></label>
    <PicturePicker chosen={edit @draft.picture}/>
    <div class="pair">
      <label>"Days in a loan" <input required inputmode="numeric" value={edit @loan_days}/></label>
      if id is none {
        <label>"Copies" <input required inputmode="numeric" value={edit @count}/></label>
      }
    </div>
    if id is none { <PiecesField listed={edit @pieces}/> }
    <Footer>
      if id is some(known) {
        <button type="button" class="ghost danger" on.click={remove(known)}>"Remove tool"</button>
      }
      <button class="primary">"Save"</button>
    </Footer>
  </Frame>
}

// There's no number for a new copy.
pub view ItemForm(id: KindId, number: Int?) {
  var pieces = first_pieces(id, number) else []
  live request: Request = if number is some(known) {
    :set_pieces(known, @pieces)
  } else {
    :add_item(@pieces)
  }

  kind = state.records.kinds.get(id) else return
  title =
    number.map(known => "Pieces of {words.tag(kind, known)}") else "Another {kind.details.name}"

  <Frame title={title} on.submit={dialogs.submit(:for_kind(id, @request))}>
    <PiecesField listed={edit @pieces}/>
    <Footer><button class="primary">"Save"</button></Footer>
  </Frame>
}

view PicturePicker(edit chosen: Picture) {
  <div class="pictures" role="group" aria-label="Picture">
    for picture in Picture.all {
      <button
        type="button"
        class="plain"
        aria-label={picture.name}
        aria-pressed={picture == @chosen}
        on.click={@chosen = picture}
      >
        <ToolPicture picture={picture}/>
      </button>
    }
  </div>
}

fn first_draft(id: KindId?) -> Details {
  if id is some(known) and state.records.kinds.get(known) is some(kind) { return kind.details }
  Details { name: "" }
}

// A new copy starts with the same pieces as the last one.
fn first_pieces(id: KindId, number: Int?) -> List<Text>? {
  items = (try state.records.kinds.get(id)).stock.items
  items.get(number else try items.keys().last())?.pieces
}
