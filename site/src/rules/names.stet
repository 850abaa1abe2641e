// Matching what a volunteer types with the names of members and tools.
import text_search
import unicode

// The position of the one listed name that `typed` can be taken for, without guessing.
pub fn meant(listed: [Text], typed: Str) -> Int? {
  claim if result is some(at) { 0 <= at < listed.size }
  claim every at in 0..listed.size {
    (result == at) == every other in 0..listed.size {
      other == at or closeness(listed[other], typed) < closeness(listed[at], typed)
    }
  }

  // However names are ranked, part of one is never taken for it while there's another.
  claim if result is some(at) and listed.size > 1 {
    text_search.fold(listed[at]) == text_search.fold(typed)
  }

  ranks = listed.map(name => closeness(name, typed))
  best = try ranks.max()
  at = try ranks.find(best)
  if ranks[at + 1..].has(best) { none } else { at }
}

// This is 2 for the whole name, 1 for the whole name with other accents, and 0 for anything else.
fn closeness(name: Str, typed: Str) -> Int {
  if text_search.fold(name) != text_search.fold(typed) { return 0 }
  if unicode.name_key(name) == unicode.name_key(typed) { 2 } else { 1 }
}

test meant {
  [], ""                            => none
  ["Sam Rivers"], "riv"             => some(0)
  ["Bassam", "Sam Rivers"], "sam"   => none
  ["Bassam", "Sam"], "sam"          => some(1)
  ["Renée", "René", "Rene"], "RENE" => some(2)
  ["Renée", "René"], "rene"         => some(1)
  ["Zoé", "Zoë"], "zoe"             => none
  ["Sam", "Sam"], "Sam"             => none
}
