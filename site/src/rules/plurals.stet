// The plural forms that a language has, and which of them a count takes. The names and the rules
// follow Unicode's CLDR.
import json { Json }

// A form is exported under its phrase's key and its suffix, such as "maps_one".
pub table Form | suffix: Str {
  zero         | "_zero"
  one          | "_one"
  two          | "_two"
  few          | "_few"
  many         | "_many"
  other        | "_other"
}

pub Form is Json

// Each rule is named after a language that uses it.
pub table PluralRule | label: Str {
  japanese           | "Japanese"
  english            | "English"
  hindi              | "Hindi"
  spanish            | "Spanish"
  french             | "French"
  hebrew             | "Hebrew"
  romanian           | "Romanian"
  czech              | "Czech"
  polish             | "Polish"
  russian            | "Russian"
  slovenian          | "Slovenian"
  irish              | "Irish"
  arabic             | "Arabic"
  welsh              | "Welsh"
}

// Older tables gave French just `one` and `other`, as Hindi has, and saved that rule as "french".
// They have to open with the cells that they had, so French with `many` is saved under another
// name.
pub PluralRule is Json { hindi as "french", french as "french_with_many" }

const million = 1_000_000

// Whether this form is just for 1,000,000 and its multiples.
pub fn PluralRule.is_for_millions(self, form: Form) -> Bool {
  self is :spanish | :french and form == :many
}

// The form that one of this rule's is translated from, in a language that has the rule `upstream`.
pub fn PluralRule.original_form(self, form: Form, upstream: PluralRule) -> Form {
  is_narrower = upstream.is_for_millions(form) and not @is_for_millions(form)
  if upstream.forms().has(form) and not is_narrower { form } else { :other }
}

pub fn PluralRule.forms(self) -> List<Form> {
  claim result.has(:other)

  match self {
    :japanese => [:other]
    :english | :hindi => [:one, :other]
    :spanish | :french => [:one, :many, :other]
    :hebrew => [:one, :two, :other]
    :romanian => [:one, :few, :other]
    :czech | :polish | :russian => [:one, :few, :many, :other]
    :slovenian => [:one, :two, :few, :other]
    :irish => [:one, :two, :few, :many, :other]
    :arabic | :welsh => [:zero, :one, :two, :few, :many, :other]
  }
}

pub fn PluralRule.form_names(self) -> Text { @forms().map(form => Text(form.name)).join(", ") }

pub fn PluralRule.form_for(self, count: Size) -> Form {
  // No count is left without a cell to translate it in.
  claim @forms().has(result)

  if @is_for_millions(:many) and count > 0 and count % million == 0 { return :many }
  choose_form(self, count, count % 100, count % 10)
}

// In any rule, a form that several counts take has two of them here.
const counts_of_every_form: List<Size> = [
  0, 1, 2, 3, 4, 5, 6, 7, 8, 11, 12, 20, 21, 100, 101, 102, 1_000_000, 2_000_000,
]

// Whether exactly one whole count takes this form.
pub fn PluralRule.is_for_one_number(self, form: Form) -> Bool {
  claim if result {
    any only in 0..=6 {
      every count: Size { (@form_for(count) == form) == (count == only) }
    }
  }

  // Otherwise no count has the form to itself.
  claim result or every count: Size {
    @form_for(count) != form
      or any other in counts_of_every_form { other != count and @form_for(other) == form }
  }

  match self {
    :english | :spanish | :romanian | :czech | :polish => form == :one
    :hebrew | :irish => form is :one | :two
    :arabic => form is :zero | :one | :two
    :welsh => form != :other
    :japanese | :hindi | :french | :russian | :slovenian => false
  }
}

// A test compares the counts up to 199, and a million, with CLDR. This carries that to the rest.
pub proof fn larger_counts_repeat(rule: PluralRule, count: Size) {
  require count >= 100
  claim if rule is :spanish | :french and count % 1_000_000 == 0 {
    rule.form_for(count) == :many
  } else {
    rule.form_for(count) == rule.form_for(100 + count % 100)
  }
}

table choose_form(rule: PluralRule, count: Int, last_two_digits: Int, last_digit: Int) -> Form {
  :japanese           | _      | _       | _     => :other
  _                   | 1      | _       | _     => :one
  :hindi or :french   | 0      | _       | _     => :one
  :arabic or :welsh   | 0      | _       | _     => :zero
  :hebrew or :irish   | 2      | _       | _     => :two
  :arabic or :welsh   | 2      | _       | _     => :two
  :romanian           | 0      | _       | _     => :few
  :romanian           | _      | 1..=19  | _     => :few
  :czech              | 2..=4  | _       | _     => :few
  :polish or :russian | _      | 11..=14 | _     => :many
  :russian            | _      | _       | 1     => :one
  :polish or :russian | _      | _       | 2..=4 => :few
  :polish or :russian | _      | _       | _     => :many
  :slovenian          | _      | 1       | _     => :one
  :slovenian          | _      | 2       | _     => :two
  :slovenian          | _      | 3..=4   | _     => :few
  :irish              | 3..=6  | _       | _     => :few
  :irish              | 7..=10 | _       | _     => :many
  :arabic             | _      | 3..=10  | _     => :few
  :arabic             | _      | 11..=99 | _     => :many
  :welsh              | 3      | _       | _     => :few
  :welsh              | 6      | _       | _     => :many
  _                   | _      | _       | _     => :other
}

// The first few counts that take a form, as a hint for its translator. Some Slavic forms are only
// for fractions, which no whole count reaches.
pub fn PluralRule.examples(self, form: Form) -> Text {
  var counts = List<Text>()
  step = if @is_for_millions(form) { million } else { 1 }
  for multiple in 0..1000 {
    count = multiple * step
    if @form_for(count) != form { continue }
    if counts.size == 5 { return "{counts.join(", ")}…" }
    counts.push("{count}")
  }

  if counts.is_empty() { "fractions, such as 1.5" } else { counts.join(", ") }
}
