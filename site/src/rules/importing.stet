// Reads one language's JSON file into its column.
import json
import ./catalog { Catalog, Place }
import ./export_meaning { has_only_cells }
import ./import_meaning { is_name_of, keeps_other_columns, texts_add_up, took_text, was_given }
import ./languages { LanguageId, source_id }
import ./phrases { Slot }
import ./plurals { Form }

// A name here is the full dotted one of the first entry at fault.
pub type Refusal = not_an_object | not_a_text(name: Text) | repeated(name: Text)

pub data Outcome { changed: Int = 0, unchanged: Int = 0, skipped: List<Text> = [] }

// The texts in a file, by name. The names in nested objects are joined with dots.
pub fn read(file: Str) -> Map<Text, Text> {
  var texts = Map<Text, Text>()
  without_mark = file.strip_prefix("\u{feff}") else file

  // The parser's own refusal of a repeated name would hide an earlier entry that's at fault. What's
  // nested too deeply is left unparsed, and so is refused as not a text.
  options = json.Options { allow_duplicates: true, max_depth: 50, keep_deeper_raw: true }
  document = json.parse_with(without_mark, options) catch _ { fail Refusal.not_an_object }
  collect(document.root().as_object() else fail Refusal.not_an_object, "", edit texts)
  texts
}

fn collect(entries: json.Members, prefix: Str, edit texts: Map<Text, Text>) {
  var siblings = Set<Text>()
  for entry in entries {
    name = "{prefix}{entry.name}"
    if not siblings.add(name) { fail Refusal.repeated(name) }
    match entry.value.value() {
      :text(_) if texts.has(name) => fail Refusal.repeated(name)
      :text(text) => texts[name] = text
      :object(inner) => collect(inner, "{name}.", edit texts)
      else => fail Refusal.not_a_text(name)
    }
  }
}

// A text that its cell already shows is left alone. So a file that went out and came back neither
// approves stale cells nor turns inherited wording into regional. Only the source adds phrases.
pub fn take_texts(edit table: Catalog, language: LanguageId, texts: Map<Text, Text>) -> Outcome {
  // Importing a parent's file never overwrites regional wording, or any other language's.
  claim keeps_other_columns(old table, table, language)
  claim language == source_id or every key, _ in table.phrases { (old table).phrases.has(key) }

  // Each text that's new to its cell is typed there, and no other cell is touched.
  claim every at: Place {
    every its_name: Text {
      if at.slot.language == language and is_name_of(its_name, old table, at) {
        was_given(old table, table, at, texts.get(its_name) else "")
      }
    }
  }

  // An export's texts are like this, so they change nothing when they come back.
  spec is_from_grid = has_only_cells(texts, old table, language)
  claim if is_from_grid { identical(table, old table) and result.changed == 0 }

  var outcome = Outcome {}
  for name, text in texts {
    invariant if is_from_grid { identical(table, old table) and outcome.changed == 0 }
    invariant keeps_other_columns(old table, table, language)
    invariant language == source_id
      or every key, _ in table.phrases { (old table).phrases.has(key) }
    invariant every at: Place {
      every its_name: Text {
        if at.slot.language == language and is_name_of(its_name, old table, at) {
          given = if _rest.has(its_name) { "" } else { texts.get(its_name) else "" }
          was_given(old table, table, at, given)
        }
      }
    }

    if text.is_empty() { continue }
    spec before = table
    if language == source_id and place_named(table, language, name) is none {
      add_phrase_for(edit table, name, texts)
    }

    spec between = table
    take_text(edit table, language, name, text, edit outcome)
    proof texts_add_up(old table, before, between, table, language, name, text)
  }

  outcome
}

fn take_text(
  edit table: Catalog,
  language: LanguageId,
  name: Str,
  text: Str,
  edit outcome: Outcome,
) {
  require text != ""
  claim took_text(old table, table, language, name, text)

  place = place_named(table, language, name) else return outcome.skipped.push(name)
  if table.cell(place)?.text == text {
    outcome.unchanged += 1
  } else {
    table.write(place, text)
    outcome.changed += 1
  }
}

fn place_named(table: Catalog, language: LanguageId, name: Str) -> Place? {
  claim if result is some(place) {
    place.slot.language == language and is_name_of(name, table, place)
  }

  claim every key, _ in table.phrases {
    every form: Form {
      place = Place { phrase: key, slot: Slot { language, form } }
      if is_name_of(name, table, place) { result == place }
    }
  }

  // Another tab may have removed the language while its file was being chosen.
  if not table.languages.by_id.has(language) { return none }
  if table.phrases.get(name)?.is_counted == false {
    return Place { phrase: name, slot: Slot { language } }
  }

  (stem, form) = try split_name(name)
  place = Place { phrase: stem, slot: Slot { language, form } }
  if table.phrases.get(stem)?.is_counted == true and table.cell(place) is not none {
    place
  } else {
    none
  }
}

// "step_one" is only taken for a plural form if the file has "step_other" too.
fn add_phrase_for(edit table: Catalog, name: Str, texts: Map<Text, Text>) {
  claim identical(table.languages, old table.languages)
  claim every key, phrase in old table.phrases {
    table.phrases.get(key) is some(kept) and identical(kept, phrase)
  }

  (key, is_counted) = match split_name(name) {
    some((stem, _)) if has_usual_forms(table, stem, texts) => (stem, true)
    else => (name, false)
  }

  // A key that's refused is left without a cell, and so is reported as skipped.
  table.add_phrase(key, is_counted: is_counted) catch _ {}
}

// Whether a file has each of the source's forms, though it may leave out the one for millions.
fn has_usual_forms(table: Catalog, stem: Str, texts: Map<Text, Text>) -> Bool {
  rule = table.languages.at(source_id).plurals
  rule.forms().all(form => texts.has("{stem}{form.suffix}") or rule.is_for_millions(form))
}

fn split_name(name: Str) -> (Str, Form)? {
  claim if result is some((stem, form)) { name.strip_suffix(form.suffix) == stem }
  claim every form: Form {
    if name.strip_suffix(form.suffix) is some(stem) { result == (stem, form) }
  }

  for form in Form.all {
    if name.strip_suffix(form.suffix) is some(stem) { return (stem, form) }
  }

  none
}
