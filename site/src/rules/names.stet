// Comparing the names of members and tools, with each other and with what a volunteer types.
import text_search
import unicode
import ./promises

// Whether they differ only in capitals, or in the number or kind of spaces.
pub fn are_same(a: Str, b: Str) -> Bool {
  claim result == promises.read_alike(a, b)

  word_keys(a) == word_keys(b)
}

fn word_keys(name: Str) -> List<Text> { unicode.words(name).map(word => unicode.name_key(word)) }

// The words of `text`, with one plain space between them.
pub fn tidy(text: Str) -> Text { unicode.words(text).join(" ") }

// Whether a list that's searched for `typed` shows this name.
pub fn contains(name: Str, typed: Str) -> Bool { text_search.contains(tidy(name), tidy(typed)) }

// How well what's typed fits a name, from the worst to the best.
type Closeness = not_whole | whole_but_for_accents | whole

// The position of the one listed name that `typed` can be taken for, without guessing.
pub fn meant(listed: [Text], typed: Str) -> Int? {
  claim if result is some(at) { 0 <= at < listed.size }
  claim every at in 0..listed.size {
    (result == at) == every other in 0..listed.size {
      other == at or Int(closeness(listed[other], typed)) < Int(closeness(listed[at], typed))
    }
  }

  // However names are ranked, part of one is never taken for it while there's another.
  claim if result is some(at) and listed.size > 1 {
    text_search.fold(tidy(listed[at])) == text_search.fold(tidy(typed))
  }

  ranks = listed.map(name => Int(closeness(name, typed)))
  best = try ranks.max()
  at = try ranks.find(best)
  if ranks[at + 1..].has(best) { none } else { at }
}

fn closeness(name: Str, typed: Str) -> Closeness {
  if text_search.fold(tidy(name)) != text_search.fold(tidy(typed)) { return :not_whole }
  if are_same(name, typed) { :whole } else { :whole_but_for_accents }
}

test meant {
  [], ""                            => none
  ["Sam Rivers"], "riv"             => some(0)
  ["Bassam", "Sam Rivers"], "sam"   => none
  ["Bassam", "Sam"], "sam"          => some(1)
  ["Renée", "René", "Rene"], "RENE" => some(2)
  ["Renée", "René"], "rene"         => some(1)
  ["Zoé", "Zoë"], "zoe"             => none
  ["Al Bo Jr", "Al  Bo"], " al bo " => some(1)
  ["Al Bo", "Al  Bo"], "Al Bo"      => none
}
