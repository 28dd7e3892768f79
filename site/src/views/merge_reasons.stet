// Why a file, or a part of it, can't be merged.
import ../rules/languages { Languages, Origin }
import ../rules/matching { Reason }
import ../rules/merging { Comparison, Refusal }
import ../rules/plurals { PluralRule }
import ../state/notices

pub fn of_refusal(refusal: Refusal) -> Text {
  match refusal {
    :not_a_table => notices.not_a_table
    :other_source(mine, theirs) => "That table’s source is {theirs.name} ({theirs.code}), and yours is {mine.name} ({mine.code}), so it can’t be merged."
    :other_plurals(mine, theirs) =>
      "That table can’t be merged. Its source’s {plurals_differ(mine, theirs)}."
  }
}

pub fn of_leaving_out(comparison: Comparison, reason: Reason) -> Text {
  (my_languages, their_languages) = (comparison.mine.languages, comparison.theirs.languages)
  match reason {
    :below(id) => "It comes from {their_languages.at(id).name}, which is left out."
    :other_origin(mine, theirs) => "It’s {origin_in(their_languages, theirs)} in the file, and {origin_in(my_languages, mine)} here."
    :other_plurals(mine, theirs) => "Its {plurals_differ(mine, theirs)}."
    :repeated_code => "Another language in the file has its code."
    :counted_in_one(true) => "It’s counted here, but not in the file."
    :counted_in_one(false) => "It’s counted in the file, but not here."
    :refused_key(:clashes(other)) => "It and your {other} would be exported under the same name."
    :refused_key(_) => "Its key can’t be used."
    :stray_approval => "One of its texts was approved against a language that it doesn’t come from."
  }
}

pub fn origin_in(all: Languages, origin: Origin) -> Text {
  match origin {
    :source => "the source"
    :translated(from) => "translated from {all.at(from).name}"
    :regional(parent) => "a region of {all.at(parent).name}"
  }
}

fn plurals_differ(mine: PluralRule, theirs: PluralRule) -> Text {
  if mine.forms() == theirs.forms() {
    return "plural forms are like {theirs.label} in the file, and like {mine.label} here"
  }

  "plural forms are “{theirs.form_names()}” in the file, and “{mine.form_names()}” here"
}
