import json

test "a library reads back as it was saved" {
  library = practice_library(20_000)
  expect json.try_decode<Library>(json.encode(library)) == library
}

test "saved text that breaks a rule isn't loaded" {
  saved = json.encode(practice_library(20_000))
  (from, to) = each(
    (`"today":20000`, `"today":20009`),                  // Holds have run out.
    (`"next_id":25`, `"next_id":3`),                     // A new member would replace Edith.
    (`"waits":[]`, `"waits":[{"member":1,"since":0}]`),  // Amira waits for what's on the shelf.
    (`"member":6,"since"`, `"member":4,"since"`),        // Hal is in a line twice.
  )
  expect saved.contains(from)
  expect json.try_decode<Library>(saved.replace(from, to)) is none
}
