import ./fixtures { fr, seven_languages }
import ./plurals { Form }

// What Intl.PluralRules answers with CLDR 48, so none of it comes from this project's rules. Each
// paragraph has some language codes, their forms, and a letter for each count from 0 to 199. Its
// last line is Chromium 156's answer for each of `large_counts`.
const cldr: [u8] = embed "cldr_plurals.txt"

const large_counts: List<Size> = [
  1000, 100_000, 999_999, 1_000_000, 1_000_001, 1_000_002, 1_000_100, 1_500_000, 2_000_000,
  10_000_000, 1_000_000_000, 1_000_000_000_000,
]

table letter(form: Form) -> Str {
  :zero  => "0"
  :one   => "1"
  :two   => "2"
  :few   => "f"
  :many  => "m"
  :other => "."
}

test "every suggested language has CLDR's plural forms, and each count takes CLDR's" {
  known = all[each(0..all.size)]
  lines = cldr.utf8_lossy().lines()
  at = lines.find_where(line => " {line} ".contains(" {known.code} "))
    else panic("this language isn't in cldr_plurals.txt")
  expect known.plurals.forms().map(form => Text(form.name)).join(" ") == lines[at + 1]
  expect List.filled_by(200, count => Text(letter(known.plurals.form_for(count)))).join("")
    == "{lines[at + 2]}{lines[at + 3]}"
  expect large_counts.map(count => Text(letter(known.plurals.form_for(count)))).join("")
    == lines[at + 4]
}

test "every plural rule has a suggested language, and so is compared with CLDR" {
  for rule in PluralRule.all { expect named(rule.label)?.plurals == rule }
}

test "only a code with a region has a likely parent, and only one that's in the table" {
  expect likely_parent("FR-be", seven_languages()) == fr
  expect likely_parent(each("fr", "de-AT", ""), seven_languages()) is none
}
