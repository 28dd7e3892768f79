// Placeholders, such as {name}: recognizing them, comparing a text's with its source's, and filling
// in the count.
import unicode
import ./cells
import ./languages { Languages, source_id }
import ./phrases { Phrase, Slot }
import ./pieces
import ./review

const count_names: List<Text> = [`{count}`, `{{count}}`]

// Each placeholder of a text as it's first written, by its name.
type Found = Map<Text, Text>

// The size of the placeholder that a text begins with. That's a name in single braces, as in
// {user.name}, or anything on one line in double ones, as in {{ price, currency }}.
pub fn size_at_start(text: Str) -> Int? {
  if text.strip_prefix(`{{`) is some(opened) {
    (inside, rest) =
      unicode.split_prefix_where(opened, c => c is not '{' | '}' and not is_line_break(c))
    return if inside.chars.any(c => not c.is_space()) and rest.starts_with(`}}`) {
      inside.size + 4
    } else {
      none
    }
  }

  (name, after) = unicode.split_prefix_where(
    try text.strip_prefix(`{`),
    c => unicode.is_word_char(c) or c is '_' | '.',
  )
  if not name.is_empty() and after.starts_with(`}`) { name.size + 2 } else { none }
}

fn is_line_break(c: Char) -> Bool { c is '\n'..='\r' | '\u{85}' | '\u{2028}' | '\u{2029}' }

// Two placeholders are the same if their names are.
fn name_of(placeholder: Str) -> Text {
  unicode.split_where(placeholder, c => c.is_space()).join("")
}

fn found_in(text: Str) -> Found {
  var found: Found = Map()
  for piece in pieces.split(text) {
    if piece.kind == :placeholder { _ = found.get_or_insert(name_of(piece.text), piece.text) }
  }

  found
}

// Sentences about the placeholders that a cell's text and its source don't share.
pub fn warnings(phrase: Phrase, all: Languages, slot: Slot, text: Str) -> List<Text> {
  if text.is_empty() { return [] }
  given = found_in(text)
  source = review.trail(phrase, all, slot)[0]

  // A form that's for just one number may spell it out, as Arabic does for two.
  may_spell_out = phrase.is_counted and all.at(slot.language).plurals.is_for_one_number(slot.form)
  needs_count = phrase.is_counted and not may_spell_out

  // With no source text to compare it with, a text can only lack the count.
  if source.slot == slot or source.text.is_empty() {
    if not needs_count or count_in(given) is not none { return [] }
    return missing_count(phrase, all, given).map(left_out)
  }

  wanted = found_in(source.text)
  var missing = only_in(wanted, given, excuses_count: may_spell_out)

  // The source's `one` may spell its number out, where a translation's `one` is also for 0 or 21.
  if needs_count and count_in(wanted) is none { missing += missing_count(phrase, all, given) }
  extra = only_in(given, wanted, excuses_count: phrase.is_counted)
  missing.map(left_out) + extra.map(written => "The source has no {written}.")
}

fn left_out(written: Text) -> Text { "This leaves out {written}." }

fn count_in(found: Found) -> Text? {
  found.get(try count_names.first_where(name => found.has(name)))
}

// The count, if any of the source's forms has one and `given` lacks it.
fn missing_count(phrase: Phrase, all: Languages, given: Found) -> List<Text> {
  count = cells.in_language(phrase, all, source_id)
      .filter_map(cell => count_in(found_in(cell.text)))
      .first()
    else return []
  if given.has(name_of(count)) { [] } else { [count] }
}

fn only_in(these: Found, others: Found, excuses_count: Bool) -> List<Text> {
  var unshared = List<Text>()
  for name, written in these {
    if not others.has(name) and not (excuses_count and count_names.has(name)) {
      unshared.push(written)
    }
  }

  unshared
}

pub fn with_count(text: Str, count: Size) -> Text {
  var filled = ""
  for piece in pieces.split(text) {
    is_count = piece.kind == :placeholder and count_names.has(name_of(piece.text))
    if is_count { filled.add("{count}") } else { filled.add(piece.text) }
  }

  filled
}
