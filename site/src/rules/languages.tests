import ./fixtures { ca, en, es, fr, fr_ca, ht, pl, seven_languages }

test "each language is followed by those that depend on it" {
  expect seven_languages().in_order() == [en, fr, fr_ca, ht, es, ca, pl]
  expect seven_languages().lineage(ht) == [en, fr, fr_ca, ht]
}

test "a regional language has its parent's plural forms" {
  var all = seven_languages()
  id = all.add(Language { code: "pl-LT", name: "Polish", plurals: :arabic, origin: :regional(pl) })
  expect all.at(id).plurals == :polish
}

test "a code can't be used twice, however it's spelled" {
  var all = seven_languages()
  again = Language { code: "FR_ca", name: "Québécois", plurals: :french, origin: :regional(fr) }

  expect all.add(again) fails Refusal.code_taken
  expect Code.of("../fr") is none and Code.of("") is none
}

test "only a language that nothing depends on can be removed" {
  var all = seven_languages()
  expect all.remove(en) fails Refusal.is_source
  expect all.remove(es) fails Refusal.has_dependents
  all.remove(ca)
  all.remove(es)
  expect all.in_order() == [en, fr, fr_ca, ht, pl]
}

test "saved languages that go round in a circle aren't read" {
  saved = json.encode(seven_languages())
  expect json.try_decode<Languages>(saved) == seven_languages()
  expect json.try_decode<Languages>(saved.replace(`"regional":1`, `"regional":6`)) is none
}
