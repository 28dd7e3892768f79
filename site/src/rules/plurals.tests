fn forms_of(rule: PluralRule, counts: [Size]) -> Text {
  counts.map(count => "{rule.form_for(count).name}").join(" ")
}

test "counts take the forms that their speakers use" {
  expect forms_of(:japanese, [0, 1, 2]) == "other other other"
  expect forms_of(:english, [0, 1, 2, 21]) == "other one other other"
  expect forms_of(:hindi, [0, 1, 2, 1_000_000]) == "one one other other"
  expect forms_of(:spanish, [0, 1, 2, 1_000_000]) == "other one other many"
  expect forms_of(:french, [0, 1, 2, 1_000_000]) == "one one other many"
  expect forms_of(:hebrew, [1, 2, 3, 20]) == "one two other other"
  expect forms_of(:romanian, [0, 1, 19, 20, 100, 101]) == "few one few other other few"
  expect forms_of(:czech, [1, 2, 4, 5, 22]) == "one few few other other"
  expect forms_of(:polish, [0, 1, 2, 5, 12, 21, 24, 114]) == "many one few many many many few many"
  expect forms_of(:russian, [1, 11, 21, 22, 111, 101]) == "one many one few many one"
  expect forms_of(:slovenian, [101, 2, 104, 5, 21]) == "one two few other other"
  expect forms_of(:irish, [2, 3, 6, 7, 10, 11]) == "two few few many many other"
  expect forms_of(:arabic, [0, 1, 2, 10, 11, 99, 102, 103])
    == "zero one two few many many other few"
  expect forms_of(:welsh, [0, 2, 3, 4, 6]) == "zero two few other many"
}

test "a form's examples are the first counts that take it" {
  expect PluralRule.polish.examples(:one) == "1"
  expect PluralRule.polish.examples(:few) == "2, 3, 4, 22, 23…"
  expect PluralRule.polish.examples(:other) == "fractions, such as 1.5"
  expect PluralRule.french.examples(:many) == "1000000, 2000000, 3000000, 4000000, 5000000…"
}

test "a rule keeps the name that it's saved under" {
  (rule, name) = each((PluralRule.hindi, `"french"`), (PluralRule.french, `"french_with_many"`))
  expect json.encode(rule) == name and json.decode<PluralRule>(name) == rule
}
