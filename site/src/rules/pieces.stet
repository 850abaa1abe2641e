// Naming a copy's pieces. They're checked off by name, so each needs one of its own.
import unicode { name_key }
import ./promises

pub fn is_separator(letter: Char) -> Bool { letter is ',' | ';' | '\t' | '\n' | '\r' }

// The pieces that `text` names. Nothing quotes a separator, since a quotation mark may mean inches.
pub fn split(text: Str) -> List<Text> {
  unicode.split_where(text, is_separator)
    .map(part => Text(unicode.trim(part)))
    .filter(name => not name.is_empty())
}

// The names to list for `entered`. One that's taken gets the lowest number from 2 that's free.
pub fn new_names(listed: [Text], entered: [Text]) -> List<Text> {
  claim result.size == entered.size
  claim promises.are_new_names(listed, result)

  var taken = Set.of(listed.map(name => name_key(name))), names = List<Text>()
  for typed in entered {
    invariant every other in listed { taken.has(name_key(other)) }
    invariant every other in names { taken.has(name_key(other)) }

    name = first_free(typed, taken)
    taken.add(name_key(name))
    names.push(name)
  }

  names
}

fn first_free(typed: Str, taken: Set<Text>) -> Text {
  claim not taken.has(name_key(result))

  var name = Text(typed), number = 2
  while taken.has(name_key(name)) {
    name = "{typed} {number}"
    number += 1
  }

  name
}

expect new_names(["Bit", "bit 3"], ["BIT", "Bit", "Bit 2", "Case"])
  == ["BIT 2", "Bit 4", "Bit 2 2", "Case"]

expect split(" 10\" blade,,\"Guard;\tNut\"\r\nCase ") == [`10" blade`, `"Guard`, `Nut"`, "Case"]
