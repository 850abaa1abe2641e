// The field for a copy's loose pieces. MultiSelect drops a repeated name without a word, so most of
// this is about keeping one.
import browser
import unicode
import widgets/combobox { MultiSelect, Option }
import ../rules/pieces { new_names }

pub view PiecesField(edit listed: List<Text>) {
  // The names that the latest paste or key has ended, read before MultiSelect drops their repeats.
  var ended = List<Text>()

  // MultiSelect trims what's entered, so it never finds a new name among these.
  live chips = @listed.map(piece => Option { value: " {piece}", label: " {piece}" })

  fn listen(frame: HTMLElement) {
    frame.on_input(input => @ended = ended_names(text_of(input)), capture: true)
    frame.on_paste(paste => @ended = ended_names("{text_after(paste)}\n"), capture: true)
  }

  fn update(chosen: [Option]) {
    kept = chosen.filter(chip => @chips.has(chip)).map(chip => Text(chip.value[1..]))
    added = chosen.filter(chip => not @chips.has(chip)).map(chip => chip.value)
    entered = if @ended.size > added.size { @ended } else { added }

    // A name that's been corrected keeps its place.
    at = chosen.find_where(chip => not @chips.has(chip)) else kept.size
    @listed = kept[..at] + new_names(kept, entered) + kept[at..]
    @ended = []
  }

  <div class="pieces-field" on.mount={listen(element)}>
    <label for="pieces">"Loose pieces"</label>
    <MultiSelect
      id="pieces"
      allows_custom={true}
      options={[]}
      no_options=""
      chosen={@chips}
      on.change={update(value)}
    />
    <small class="muted">"Put a comma after each. They're checked off at every return."</small>
  </div>
}

fn text_of(input: Event) -> Text { input.target?.as<HTMLInputElement>()?.value else "" }

fn text_after(paste: ClipboardEvent) -> Text {
  field = paste.target?.as<HTMLInputElement>() else return ""
  (some(from), some(to)) = (field.selection_start, field.selection_end) else return ""
  pasted = paste.clipboard_data?.get_data("text/plain") else ""
  typed = field.value
  String.slice(typed, 0, from) + pasted + String.slice(typed, to, typed.utf16_size())
}

// Splits text where MultiSelect does, leaving out what's after the last separator.
fn ended_names(text: Str) -> List<Text> {
  var names = List<Text>(), name = "", is_quoted = false
  for letter in text.chars {
    if letter is '\n' | '\r' or (letter is ',' | ';' | '\t' and not is_quoted) {
      names.push(unicode.trim(name))
      name = ""
      is_quoted = false
    } else {
      name.push_char(letter)
      if letter == '"' { is_quoted = not is_quoted }
    }
  }

  names.filter(found => not found.is_empty())
}
