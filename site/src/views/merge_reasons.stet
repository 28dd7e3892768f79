// Why a file, or a part of it, can't be merged.
import ../rules/merging { Refusal }
import ../rules/plurals { PluralRule }

pub fn of_refusal(refusal: Refusal) -> Text {
  match refusal {
    :not_a_table => "That isn’t a saved table. To import one language, use its column’s menu."
    :other_source(mine, theirs) => "That table’s source is {theirs.name} ({theirs.code}), and yours is {mine.name} ({mine.code}), so it can’t be merged."
    :other_plurals(mine, theirs) =>
      "That table can’t be merged. Its source’s {plurals_differ(mine, theirs)}."
  }
}

fn plurals_differ(mine: PluralRule, theirs: PluralRule) -> Text {
  if mine.forms() == theirs.forms() {
    return "plural forms are like {theirs.label} in the file, and like {mine.label} here"
  }

  "plural forms are “{theirs.form_names()}” in the file, and “{mine.form_names()}” here"
}
