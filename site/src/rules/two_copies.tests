// Two people work apart on generated copies, and one merges the other's. The model beside that
// knows languages only by their codes, and shares none of the merge's code.
import json
import random
import ./catalog { Catalog, Place }
import ./choosing { Side }
import ./fixtures { place, two_phrases }
import ./languages { Code, Language, LanguageId }
import ./merging { Choices }
import ./plurals { Form, PluralRule }

type Word = red | green | empty

type Action =
  | write(Form, Word)
  | fill(Word)
  | translate_all(Word)
  | add_language(is_regional: Bool, is_polish: Bool)
  | remove_language
  | add_phrase(is_counted: Bool)
  | remove_phrase
  | toggle_counted

// The first number picks a language, and the second a key or a code.
type Steps = List<(u8, u8, Action)> where 4 <= it.size <= 12

const keys: List<Text> = ["hello", "maps", "days", "days_one"]
const codes: List<Code> = ["de", "it", "ca"]

fn worked_on(take table: Catalog, steps: Steps) -> Catalog {
  for (first, second, action) in steps {
    ids = table.languages.in_order()
    (id, key) = (ids[Int(first) % ids.size], keys[Int(second) % keys.size])
    match action {
      :write(form, word) => table.write(place(key, id, form: form), word.text())
      :fill(word) => fill(edit table, key, id, word)
      :translate_all(word) => for each_id in ids[1..] { fill(edit table, key, each_id, word) }
      :add_language(is_regional, is_polish) => _ = table.add_language(Language {
        code: codes[Int(second) % codes.size],
        name: "Name {first}",
        plurals: if is_polish { :polish } else { :spanish },
        origin: if is_regional { :regional(id) } else { :translated(id) },
      }) catch _ {
        continue
      }
      :remove_language => table.remove_language(id) catch _ {}
      :add_phrase(is_counted) => table.add_phrase(
        key,
        note: "Note {first}",
        is_counted: is_counted,
      ) catch _ {}
      :remove_phrase => table.remove_phrase(key)
      :toggle_counted => table.describe_phrase(
        key,
        key,
        "Note {first}",
        table.phrases.get(key)?.is_counted == false,
      ) catch _ {}
    }
  }

  table
}

fn Word.text(self) -> Text {
  if self == :empty { "" } else { @name }
}

fn fill(edit table: Catalog, key: Str, id: LanguageId, word: Word) {
  for form in Form.all { table.write(place(key, id, form: form), word.text()) }
}

data Spot { phrase: Text, code: Text, form: Form }
data Column { name: Text, above: Text?, inherits: Bool, rule: PluralRule }
data Row { note: Text, is_counted: Bool }
data Typed { text: Text, against: (Spot, Text)? }

data Model {
  columns: Map<Text, Column> = Map(),
  rows: Map<Text, Row> = Map(),
  typed: Map<Spot, Typed> = Map(),
}

fn spot_of(table: Catalog, at: Place) -> Spot {
  Spot { phrase: at.phrase, code: table.languages.at(at.slot.language).code, form: at.slot.form }
}

fn model_of(table: Catalog) -> Model {
  var model = Model {}
  for _, language in table.languages.by_id {
    model.columns[language.code] = Column {
      name: language.name,
      above: language.origin.upstream().map(id => Text(table.languages.at(id).code)),
      inherits: language.origin is :regional(_),
      rule: language.plurals,
    }
  }

  for key, phrase in table.phrases {
    model.rows[key] = Row { note: phrase.note, is_counted: phrase.is_counted }
    for slot, wording in phrase.wordings {
      against = wording.against.map(
        seen => (spot_of(table, Place { phrase: key, slot: seen.slot }), seen.text)
      )
      model.typed[spot_of(table, Place { phrase: key, slot })] = Typed {
        text: wording.text,
        against,
      }
    }
  }

  model
}

fn Model.parent(self, spot: Spot) -> Spot? {
  column = @columns[spot.code]
  if column.inherits { Spot { ..spot, code: try column.above } } else { none }
}

fn Model.text(self, spot: Spot) -> Text {
  if @typed.get(spot) is some(typed) { typed.text } else { @text(@parent(spot) else return "") }
}

fn Model.is_stale(self, spot: Spot) -> Bool {
  typed = @typed.get(spot) else return @is_stale(@parent(spot) else return false)
  (original, text) = typed.against else return false
  @text(original) != text or @is_stale(original)
}

fn Model.leaves_out_column(self, theirs: Model, code: Str) -> Bool {
  column = theirs.columns[code]
  (@columns.get(code) is some(own) and own != Column { ..column, name: own.name })
    or (column.above is some(above) and @leaves_out_column(theirs, above))
}

fn Model.leaves_out_row(self, theirs: Model, key: Str) -> Bool {
  is_counted = theirs.rows[key].is_counted
  @rows.get(key)?.is_counted == (not is_counted)
    or (key == "days" and is_counted and @rows.has("days_one"))
    or (key == "days_one" and @rows.get("days")?.is_counted == true)
}

// Every spot of theirs that isn't left out, with each language after the one above it.
fn Model.usable(self, theirs: Model) -> List<Spot> {
  columns = theirs.columns.keys().filter(code => not @leaves_out_column(theirs, code))
  theirs.rows.keys()
    .filter(key => not @leaves_out_row(theirs, key))
    .flat_map(phrase => columns.flat_map(code => Form.all.map(form => Spot { phrase, code, form })))
}

fn Model.differences(self, theirs: Model) -> List<Spot> {
  @usable(theirs).filter(
    spot => @rows.get(spot.phrase) is some(row)
      and @columns.get(spot.code) is some(column)
      and (spot.form == :other or (row.is_counted and column.rule.forms().has(spot.form)))
      and @typed.get(spot) != theirs.typed.get(spot)
  )
}

fn Model.taking(take self, spot: Spot, from: Model) -> Model {
  _ = @typed.swap_remove(spot)
  if from.typed.get(spot) is some(typed) { @typed[spot] = typed }
  self
}

test "the preview lists the model's cells, and starts at its choices" (
  my_steps: Steps,
  their_steps: Steps,
) {
  (table, file) = (worked_on(two_phrases(), my_steps), worked_on(two_phrases(), their_steps))
  (mine, theirs) = (model_of(table), model_of(file))
  comparison = merging.compare(table, json.encode(file))
  expect Set.of(comparison.differences.map(at => spot_of(table, at)))
    == Set.of(mine.differences(theirs))

  var so_far = copy mine, expected = Set<Spot>()
  for spot in mine.differences(theirs) {
    taken = so_far.taking(spot, theirs)
    if not mine.typed.has(spot)
        or (so_far.is_stale(spot) and theirs.typed.has(spot) and not taken.is_stale(spot)) {
      so_far = taken
      expected.add(spot)
    }
  }

  expect Set.of(choosing.at_start(comparison).theirs.map(at => spot_of(table, at))) == expected
}

test "any choices give the model's table, with the cells that the preview showed" (
  my_steps: Steps,
  their_steps: Steps,
  seed: u64,
) {
  (before, file) = (worked_on(two_phrases(), my_steps), worked_on(two_phrases(), their_steps))
  (mine, theirs) = (model_of(before), model_of(file))
  comparison = merging.compare(before, json.encode(file))

  var dice = random.new(seed), choices = Choices {}, expected = copy mine
  for id, language in file.languages.by_id {
    if dice.below(4) == 0 { continue }
    choices.ticked.add(:language(id))
    column = theirs.columns[language.code]
    if not mine.leaves_out_column(theirs, language.code)
        and expected.columns.has(column.above else continue) {
      _ = expected.columns.get_or_insert(language.code, column)
    }
  }

  for key, row in theirs.rows {
    if dice.below(4) == 0 { continue }
    choices.ticked.add(:phrase(key))
    if not mine.leaves_out_row(theirs, key) { _ = expected.rows.get_or_insert(key, row) }
  }

  for spot in mine.usable(theirs) {
    is_there = expected.rows.has(spot.phrase) and expected.columns.has(spot.code)
    was_there = mine.rows.has(spot.phrase) and mine.columns.has(spot.code)
    if is_there and not was_there { expected = expected.taking(spot, theirs) }
  }

  for at in comparison.differences {
    if dice.below(2) == 0 { continue }
    choices.theirs.add(at)
    expected = expected.taking(spot_of(before, at), theirs)
  }

  var table = copy before
  comparison.merge(edit table, choices)
  expect model_of(table) == expected and table.phrases.keys() == expected.rows.keys()

  // A side's mark is the same whether or not it's the chosen one.
  for at in comparison.differences {
    var flipped = copy choices
    side = choosing.side_at(choices, at)
    choosing.choose(edit flipped, at, if side == :mine { Side.theirs } else { :mine })
    cell = choosing.candidate(comparison, flipped, at, side).cell
    expect table.cell(at) == cell and cell.is_stale() == expected.is_stale(spot_of(table, at))
  }
}
