// The field for a copy's loose pieces. MultiSelect drops a repeated name without a word, and takes
// an inch mark for the start of a quotation, so most of this is about keeping every piece.
import browser
import unicode
import widgets/combobox { MultiSelect, Option }
import ../rules/pieces { is_separator, new_names, split }

pub view PiecesField(edit listed: List<Text>) {
  // The names that the latest paste or key has ended, read before MultiSelect gets to them.
  var ended = List<Text>()

  // Each piece has the chip at its own position. MultiSelect trims what's entered, so the leading
  // space keeps it from ever finding a new name among these.
  live chips = @listed.map(piece => Option { value: " {piece}", label: " {piece}" })

  fn listen(frame: HTMLElement) {
    frame.on_input(input => @ended = end_names(input), capture: true)
    frame.on_paste(paste => @ended = split(text_after(paste)), capture: true)
  }

  fn update(chosen: [Option]) {
    kept = chosen.filter_map(chip => @listed[try @chips.find(chip)])
    added = chosen.filter(chip => not @chips.has(chip)).map(chip => chip.value)
    entered = if added.is_empty() or @ended.is_empty() { added } else { @ended }

    // A name that's been corrected keeps its place.
    at = chosen.find_where(chip => not @chips.has(chip)) else kept.size
    @listed = kept[..at] + new_names(kept, entered) + kept[at..]
    @ended = []
  }

  <div class="pieces-field" on.mount={listen(element)}>
    <label for="pieces">"Loose pieces"</label>
    <MultiSelect
      id="pieces"
      allows_custom={true}
      options={[]}
      no_options=""
      chosen={@chips}
      on.change={update(value)}
    />
    <small class="muted">"Put a comma after each. They're checked off at every return."</small>
  </div>
}

// Returns the names that a change to the field has ended. Their quotation marks are swapped for
// apostrophes there, so that MultiSelect takes them out of the field too.
fn end_names(input: Event) -> List<Text> {
  field = input.target?.as<HTMLInputElement>() else return []
  var text = field.value

  // A list that's pasted needs no separator after its last name.
  is_pasted = input.as<InputEvent>()?.input_type == "insertFromPaste"
  if is_pasted and text.chars.any(is_separator) { text.add(",") }
  (done, rest) = unicode.split_suffix_where(text, letter => not is_separator(letter))
  if not done.is_empty() { field.value = done.replace(`"`, "'") + rest }
  split(done)
}

fn text_after(paste: ClipboardEvent) -> Text {
  field = paste.target?.as<HTMLInputElement>() else return ""
  (some(from), some(to)) = (field.selection_start, field.selection_end) else return ""
  pasted = paste.clipboard_data?.get_data("text/plain") else ""
  typed = field.value
  String.slice(typed, 0, from) + pasted + String.slice(typed, to, typed.utf16_size())
}
