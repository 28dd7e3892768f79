// How the languages and phrases of another copy of the table stand to mine.
import ./catalog { Catalog, KeyProblem }
import ./languages { LanguageId, Languages, Origin, is_same_code }
import ./phrases { Phrase }
import ./plurals { PluralRule }

// Only a table that was edited by hand has a repeated code or a stray approval.
pub type Reason =
  | below(left_out: LanguageId)
  | other_origin(mine: Origin, theirs: Origin)
  | other_plurals(mine: PluralRule, theirs: PluralRule)
  | repeated_code
  | counted_in_one(is_mine: Bool)
  | refused_key(KeyProblem)
  | stray_approval

pub type Standing = shared | offered | left_out(Reason)

// `id` is one of theirs.
pub fn of_language(mine: Languages, theirs: Languages, id: LanguageId) -> Standing {
  claim if theirs == mine { result != :offered }
  claim if result == :shared { has_own_code(theirs, id) }

  language = theirs.at(id)
  if language.origin.upstream() is some(up) and of_language(mine, theirs, up) is :left_out(_) {
    return :left_out(:below(up))
  }

  if theirs.by_id.any((other, twin) => other != id and is_same_code(twin.code, language.code)) {
    return :left_out(:repeated_code)
  }

  own = mine.at(mine.id_of(language.code) else return :offered)
  is_same_origin = match (own.origin, language.origin) {
    (:source, :source) => true
    (:translated(a), :translated(b)) | (:regional(a), :regional(b)) =>
      is_same_code(mine.at(a).code, theirs.at(b).code)
    else => false
  }

  if not is_same_origin { return :left_out(:other_origin(own.origin, language.origin)) }
  if own.plurals != language.plurals {
    return :left_out(:other_plurals(own.plurals, language.plurals))
  }

  :shared
}

pub spec fn has_own_code(all: Languages, id: LanguageId) -> Bool {
  all.by_id.get(id) is some(language)
    and every other, twin in all.by_id { other == id or not is_same_code(twin.code, language.code) }
}

// `key` is one of theirs.
pub fn of_phrase(mine: Catalog, theirs: Catalog, key: Str) -> Standing {
  claim if mine.phrases.has(key) { result != :offered }

  phrase = theirs.phrases[key]
  if has_stray_approval(phrase, theirs.languages) { return :left_out(:stray_approval) }
  if mine.phrases.get(key) is some(own) {
    if own.is_counted != phrase.is_counted { return :left_out(:counted_in_one(own.is_counted)) }
    return :shared
  }

  :left_out(:refused_key(mine.key_problem(key, phrase.is_counted) else return :offered))
}

// An approval against a language that isn't above its own might have nothing to refer to in mine.
fn has_stray_approval(phrase: Phrase, all: Languages) -> Bool {
  phrase.wordings.any(
    (slot, wording) => all.by_id.has(slot.language)
      and wording.against is some(against)
      and not all.lineage(slot.language).has(against.slot.language)
  )
}
