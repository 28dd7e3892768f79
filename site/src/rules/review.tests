import ./fixtures { en, fr, seven_languages }
import ./languages { Language }
import ./plurals { PluralRule }

// Two tokens that have the same number are one placeholder, and 0 is for plain text.
table Token    | text: Str                     | number: Int {
  name         | `{{name}}`                    | 1
  spaced_name  | `{{ name }}`                  | 1
  single_name  | `{name}`                      | 2
  price        | `{{price,currency}}`          | 3
  spaced_price | "\{\{price,\u{a0}currency }}" | 3
  dotted       | `{user.prénom}`               | 4
  count        | `{count}`                     | 5
  percent      | "%s"                          | 0
  words        | `{a b}`                       | 0
}

fn text_of(tokens: [Token]) -> Text { "Text {tokens.map(token => token.text).join(" ")}" }

// The first spelling of each placeholder that the others lack.
fn lacking(tokens: [Token], others: [Token]) -> List<Text> {
  var seen = Set.of(others.map(token => token.number)), found = List<Text>()
  for token in tokens {
    if token.number != 0 and seen.add(token.number) { found.push(token.text) }
  }

  found
}

test "each placeholder that just one side has is named once" (
  source: List<Token>,
  translation: List<Token>,
) {
  all = seven_languages()
  var phrase = Phrase()
  phrase.write(all, Slot { language: en }, text_of(source))
  expect placeholder_warnings(phrase, all, Slot { language: fr }, text_of(translation))
    == lacking(source, translation).map(name => "This leaves out {name}.")
      + lacking(translation, source).map(name => "The source has no {name}.")
}

// The source's `one` may spell its number out, which doesn't excuse a `one` that's also for 21.
test "in any language, a text without the count is warned of unless it's for just one number" {
  rule = PluralRule.all[each(0..PluralRule.all.size)]
  (count, is_one_spelled_out) = (each(`{count}`, `{{count}}`, `{{ count }}`), each(false, true))
  var all = Languages("en", "English", :english), phrase = Phrase(is_counted: true)
  language = all.add(Language { code: "xx", name: "Other", plurals: rule, origin: :translated(en) })
  phrase.write(
    all,
    Slot { language: en, form: :one },
    if is_one_spelled_out { "A map" } else { "{count} map" },
  )
  phrase.write(all, Slot { language: en }, "{count} maps")
  numbers = List.filled_by(200, n => n) + [1_000_000, 2_000_000]
  for id in [en, language] {
    plurals = all.at(id).plurals
    for form in plurals.forms() {
      slot = Slot { language: id, form }
      taken = numbers.count(n => plurals.form_for(n) == form)
      expect placeholder_warnings(phrase, all, slot, "Maps")
        == if taken == 1 { [] } else { ["This leaves out {count}."] }
      expect placeholder_warnings(phrase, all, slot, "Maps: {count.replace(" ", "")}") == []
    }
  }
}

test "a count that the source lacks may be added or not" {
  all = seven_languages()
  var phrase = Phrase(is_counted: true)
  phrase.write(all, Slot { language: en }, "Maps")
  text = each("Cartes", `{count} cartes`, `{{ count }} cartes`)
  expect placeholder_warnings(phrase, all, Slot { language: fr }, text) == []
}
