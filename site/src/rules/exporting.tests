import ./fixtures { fr, fr_ca, ht, place, two_phrases }

test "a regional file has what it inherits, stale or not, and leaves out what's missing" {
  expect file_of(two_phrases(), fr_ca)
    == "\{\n  \"hello\": \"Bonjour\",\n  \"maps_one\": \"1 carte\"\n}\n"
  expect file_of(two_phrases(), ht) == "\{}\n"
}

test "any text comes out as it went in" (text: Text) {
  var table = two_phrases()
  table.write(place("hello", fr), text)
  expect (json.parse(file_of(table, fr_ca)).at("hello").opt_text() else "") == text
}
