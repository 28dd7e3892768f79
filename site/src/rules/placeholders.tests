import ./fixtures { en, fr, seven_languages }
import ./languages { Language }
import ./plurals { PluralRule }

table Symbol         | text: Str | is_in_names: Bool {
  open               | `{`       | false
  close              | `}`       | false
  open_twice         | `{{`      | false
  close_twice        | `}}`      | false
  latin              | "é"       | true
  hindi              | "ना"      | true
  digit              | "٣"       | true
  dot_and_underscore | "._"      | true
  comma              | ","       | false
  space              | " "       | false
  no_break_space     | "\u{a0}"  | false
  line_feed          | "\n"      | false
  carriage_return    | "\r"      | false
}

// The rule in README.md, put to one whole text.
fn is_placeholder(text: Str) -> Bool {
  if text.strip_prefix(`{{`)?.strip_suffix(`}}`) is some(inside) {
    return inside.chars.all(c => not "\{}\n\r".chars.has(c))
      and inside.chars.any(c => not " \u{a0}".chars.has(c))
  }

  name = text.strip_prefix(`{`)?.strip_suffix(`}`) else return false
  allowed = Symbol.all.filter(symbol => symbol.is_in_names).map(symbol => symbol.text).join("")
  name != "" and name.chars.all(c => allowed.contains("{c}"))
}

fn colored(text: Str) -> List<Text> {
  pieces.split(text).filter(piece => piece.kind == :placeholder).map(piece => Text(piece.text))
}

// Tries every stretch of the text, from the left.
fn slow_placeholders(text: Str) -> List<Text> {
  var found = List<Text>(), done = 0
  for start in 0..text.size {
    for end in start..text.size {
      if start >= done
          and text[start] == '{'
          and text[end] == '}'
          and is_placeholder(text[start..=end]) {
        found.push(text[start..=end])
        done = end + 1
      }
    }
  }

  found
}

test "the placeholders in any four symbols are just the stretches that the rule allows" {
  for n in 0..Symbol.all.size.pow(4) {
    text =
      List.filled_by(4, i => Symbol.all[n / Symbol.all.size.pow(i) % Symbol.all.size].text).join("")
    expect colored(text) == slow_placeholders(text)
  }
}

test "and likewise in a longer text" (symbols: List<Symbol>) {
  text = symbols.map(symbol => symbol.text).join("")
  expect colored(text) == slow_placeholders(text)
}

// Two tokens that have the same number are one placeholder, and 0 is for plain text.
table Token    | text: Str                     | number: Int {
  name         | `{{name}}`                    | 1
  spaced_name  | `{{ name }}`                  | 1
  single_name  | `{name}`                      | 2
  price        | `{{price,currency}}`          | 3
  spaced_price | "\{\{price,\u{a0}currency }}" | 3
  dotted       | `{user.prénom}`               | 4
  count        | `{count}`                     | 5
  percent      | "%s"                          | 0
  words        | `{a b}`                       | 0
}

fn text_of(tokens: [Token]) -> Text { "Text {tokens.map(token => token.text).join(" ")}" }

// The first spelling of each placeholder that the others lack.
fn lacking(tokens: [Token], others: [Token]) -> List<Text> {
  var seen = Set.of(others.map(token => token.number)), found = List<Text>()
  for token in tokens {
    if token.number != 0 and seen.add(token.number) { found.push(token.text) }
  }

  found
}

test "each placeholder that just one side has is named once" (
  source: List<Token>,
  translation: List<Token>,
) {
  all = seven_languages()
  var phrase = Phrase()
  phrase.write(all, Slot { language: en }, text_of(source))
  expect warnings(phrase, all, Slot { language: fr }, text_of(translation))
    == lacking(source, translation).map(name => "This leaves out {name}.")
      + lacking(translation, source).map(name => "The source has no {name}.")
}

// The source's `one` may spell its number out, which doesn't excuse a `one` that's also for 21.
test "in any language, a text without the count is warned of unless it's for just one number" {
  rule = PluralRule.all[each(0..PluralRule.all.size)]
  (count, is_one_spelled_out) = (each(`{count}`, `{{count}}`, `{{ count }}`), each(false, true))
  var all = Languages("en", "English", :english), phrase = Phrase(is_counted: true)
  language = all.add(Language { code: "xx", name: "Other", plurals: rule, origin: :translated(en) })
  phrase.write(
    all,
    Slot { language: en, form: :one },
    if is_one_spelled_out { "A map" } else { "{count} map" },
  )
  phrase.write(all, Slot { language: en }, "{count} maps")
  numbers = List.filled_by(200, n => n) + [1_000_000, 2_000_000]
  for id in [en, language] {
    plurals = all.at(id).plurals
    for form in plurals.forms() {
      slot = Slot { language: id, form }
      taken = numbers.count(n => plurals.form_for(n) == form)
      expect warnings(phrase, all, slot, "Maps")
        == if taken == 1 { [] } else { ["This leaves out {count}."] }
      expect warnings(phrase, all, slot, "Maps: {count.replace(" ", "")}") == []
    }
  }
}

test "a count that the source lacks may be added or not" {
  all = seven_languages()
  var phrase = Phrase(is_counted: true)
  phrase.write(all, Slot { language: en }, "Maps")
  text = each("Cartes", `{count} cartes`, `{{ count }} cartes`)
  expect warnings(phrase, all, Slot { language: fr }, text) == []
}
