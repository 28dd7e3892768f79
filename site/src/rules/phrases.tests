import ./fixtures { ca, en, es, fr, fr_ca, ht, pl, seven_languages }
import ./languages { Language }
import ./plurals { PluralRule }

fn Phrase.put(edit self, language: LanguageId, text: Str, form: Form = :other) {
  @write(seven_languages(), Slot { language, form }, text)
}

fn Phrase.text(self, language: LanguageId, form: Form = :other) -> Text {
  @shown(seven_languages(), Slot { language, form })
}

fn Phrase.stale(self, form: Form = :other) -> List<LanguageId> {
  all = seven_languages()
  all.in_order().filter(language => @stale_at(all, Slot { language, form }) is not none)
}

fn greeting() -> Phrase {
  var phrase = Phrase()
  phrase.put(en, "Hello")
  phrase.put(fr, "Bonjour")
  phrase.put(ht, "Bonjou")
  phrase.put(es, "Hola")
  phrase.put(ca, "Bon dia")
  phrase
}

test "a regional cell follows its parent until it's typed over, and again once it's cleared" {
  var phrase = greeting()
  expect phrase.text(fr_ca) == "Bonjour"
  phrase.put(fr_ca, "Allô")
  phrase.put(fr, "Salut")
  expect phrase.text(fr_ca) == "Allô" and phrase.stale().has(fr_ca)
  phrase.put(fr_ca, "")
  expect phrase.text(fr_ca) == "Salut" and not phrase.stale().has(fr_ca)
}

test "a translated language doesn't inherit" { expect greeting().text(pl) == "" }

test "editing the source reaches through other languages, and changing it back undoes that" {
  var phrase = greeting()
  expect phrase.stale() == []
  phrase.put(en, "Hello!")
  expect phrase.stale() == [fr, fr_ca, ht, es, ca]
  phrase.put(en, "Hello")
  expect phrase.stale() == []
}

test "approving the language in between clears those after it, unless its text changed" {
  var phrase = greeting()
  phrase.put(en, "Hi")
  phrase.put(es, "Hola")
  phrase.put(fr, "Salut")
  expect phrase.stale() == [ht]
}

test "a translation that's approved against a stale text is still stale" {
  var phrase = greeting()
  phrase.put(en, "Hi")
  phrase.put(ca, "Ei")
  expect phrase.stale_at(seven_languages(), Slot { language: ca }) == Slot { language: es }
}

test "a translation that was made before the language in between follows the source" {
  var phrase = Phrase()
  phrase.put(en, "Hello")
  phrase.put(ca, "Bon dia")
  phrase.put(es, "Hola")
  expect phrase.stale() == []
  phrase.put(en, "Bye")
  phrase.put(es, "Hola")
  expect phrase.stale() == [ca]
}

test "clearing a text makes its translations stale" {
  var phrase = greeting()
  phrase.put(es, "")
  expect phrase.stale() == [ca]
}

test "a plural form follows the same form upstream, or else `other`" {
  var phrase = Phrase(is_counted: true)
  phrase.put(en, "1 map", form: :one)
  phrase.put(en, "# maps")
  phrase.put(pl, "1 mapa", form: :one)
  phrase.put(pl, "# mapy", form: :few)
  phrase.put(en, "# charts")
  expect phrase.stale(form: :one) == [] and phrase.stale(form: :few) == [pl]
  expect phrase.forms(seven_languages(), pl) == [:one, :few, :many, :other]
  expect greeting().forms(seven_languages(), pl) == [:other]
}

test "a form that the source lacks follows the same form in the language in between" {
  var all = seven_languages()
  cs = all.add(Language { code: "cs", name: "Czech", plurals: :czech, origin: :translated(pl) })
  czech_few = Slot { language: cs, form: :few }
  var phrase = Phrase(is_counted: true)
  phrase.write(all, Slot { language: en }, "# maps")
  phrase.write(all, Slot { language: pl }, "# mapy")
  phrase.write(all, Slot { language: pl, form: :few }, "# mapy")
  phrase.write(all, czech_few, "# mapy")
  phrase.write(all, Slot { language: pl }, "# planu")
  expect phrase.stale_at(all, czech_few) is none
  phrase.write(all, Slot { language: pl, form: :few }, "# plany")
  expect phrase.stale_at(all, czech_few) == czech_few
}

test "which form `many` follows goes by its own language, and not by an empty one in between" {
  (rule, between, expected) = each(
    (PluralRule.polish, PluralRule.spanish, Form.other),
    (PluralRule.arabic, PluralRule.english, Form.other),
    (PluralRule.spanish, PluralRule.polish, Form.many),
    (PluralRule.spanish, PluralRule.english, Form.many),
  )
  var all = Languages("fr", "French", :french)
  middle = all.add(Language { code: "x", name: "Middle", plurals: between, origin: :translated(0) })
  last = all.add(Language { code: "y", name: "Last", plurals: rule, origin: :translated(middle) })
  expect Phrase(is_counted: true).reference(all, Slot { language: last, form: :many })
    == Slot { language: source_id, form: expected }
}

test "typing over inherited wording marks what was translated from it" {
  var phrase = greeting()
  phrase.put(fr_ca, "Allô")
  expect phrase.stale() == [ht]
  phrase.put(fr_ca, "Bonjour")
  expect phrase.stale() == []
}
