// Generated sessions of work on one phrase, beside a model that shares none of the rules' code.
import json
import ./catalog { Catalog, Place }
import ./fixtures { place }
import ./importing
import ./languages { Code, Language, LanguageId, Languages }
import ./navigation { Area }
import ./plurals { Form, PluralRule }
import ./progress
import ./cells
import ./sightings

// With so few texts, an edit often brings back an earlier one.
table Word | text: Str {
  plain    | "a"
  spaced   | "a "
  capital  | "A"
  empty    | ""
}

table Grammar | rule: PluralRule | forms: Str {
  polish      | :polish          | "one few many other"
  spanish     | :spanish         | "one many other"
  english     | :english         | "one other"
  japanese    | :japanese        | "other"
}

type Action =
  | write(Form, Word)
  | fill(Word)
  | fix(Word)
  | import_file(Word, Word)
  | add_translation(Grammar)
  | add_region
  | remove
  | toggle_counted

// The number picks the language that the action is on.
type Steps = List<(u8, Action)> where 20 <= it.size <= 40

data Column { above: LanguageId?, inherits: Bool, grammar: Grammar }
data Typed { text: Text, against: (LanguageId, Form, Text)? }

data Model {
  columns: Map<LanguageId, Column> = Map(),
  typed: Map<(LanguageId, Form), Typed> = Map(),
  is_counted: Bool = true,
}

fn Model.forms(self, id: LanguageId) -> List<Form> {
  if not @is_counted { return [:other] }
  Form.all.filter(form => @columns[id].grammar.forms.contains(form.name))
}

fn Model.parent(self, id: LanguageId) -> LanguageId? {
  if @columns[id].inherits { @columns[id].above } else { none }
}

fn Model.text(self, id: LanguageId, form: Form) -> Text {
  if @typed.get((id, form)) is some(typed) { return typed.text }
  @text(@parent(id) else return "", form)
}

fn Model.is_stale(self, id: LanguageId, form: Form) -> Bool {
  typed = @typed.get((id, form)) else return @is_stale(@parent(id) else return false, form)
  (above, its_form, text) = typed.against else return false
  @text(above, its_form) != text or @is_stale(above, its_form)
}

// `grammar` is that of the language that's being written.
fn Model.original(self, id: LanguageId, form: Form, grammar: Grammar) -> (LanguageId, Form, Text)? {
  above = try @columns[id].above
  is_false_friend = form == :many and grammar == :polish and @columns[above].grammar == :spanish
  its_form = if @forms(above).has(form) and not is_false_friend { form } else { Form.other }
  text = @text(above, its_form)
  if text == "" and above != 0 { @original(above, form, grammar) } else { (above, its_form, text) }
}

fn Model.write(edit self, id: LanguageId, form: Form, text: Str) {
  if not @forms(id).has(form) { return }
  @typed[(id, form)] = Typed { text, against: @original(id, form, @columns[id].grammar) }
  if text == "" { _ = @typed.swap_remove((id, form)) }
}

// Whether a cell's text would change along with this one's.
fn Model.shows(self, id: LanguageId, form: Form, fixed: (LanguageId, Form)) -> Bool {
  if @typed.has((id, form)) { return (id, form) == fixed }
  @shows(@parent(id) else return false, form, fixed)
}

// Returns false if there's nothing to fix.
fn Model.fix(edit self, id: LanguageId, form: Form, text: Str) -> Bool {
  before = copy self
  typo = before.typed.get((id, form))?.text else return false
  if text == "" or text == typo { return false }
  @typed[(id, form)].text = text
  for cell, typed in before.typed {
    (above, its_form, approved) = typed.against else continue
    if approved == typo and before.shows(above, its_form, (id, form)) {
      @typed[cell].against = (above, its_form, Text(text))
    }
  }

  true
}

data Session { table: Catalog, model: Model }

fn Session.new(source: Grammar) -> Session {
  var table = Catalog(Languages("source", "Source", source.rule)), model = Model {}
  table.add_phrase("key", is_counted: true)
  model.columns[0] = Column { above: none, inherits: false, grammar: source }
  Session { table, model }
}

fn Session.act(edit self, pick: u8, action: Action) {
  id = @model.columns.keys()[Int(pick) % @model.columns.size]
  match action {
    :write(form, word) => @write(id, form, word.text)
    :fill(word) => for form in Form.all { @write(id, form, word.text) }
    :fix(word) => for form in @model.forms(id) { @fix(id, form, word.text) }
    :import_file(few, other) => @import_file(id, [(:few, few), (:other, other)])
    :add_translation(grammar) => @add(id, false, grammar)
    :add_region => @add(id, true, @model.columns[id].grammar)
    :remove => if id == 0 or @model.columns.any((_, column) => column.above == id) {
      expect @table.remove_language(id) fails _
    } else {
      @table.remove_language(id)
      _ = @model.columns.swap_remove(id)
      @model.typed.retain((cell, _) => cell.0 != id)
    }
    :toggle_counted => {
      @model.is_counted = not @model.is_counted
      @table.describe_phrase("key", "key", "", @model.is_counted)
    }
  }
}

fn Session.write(edit self, id: LanguageId, form: Form, text: Str) {
  @table.write(place("key", id, form: form), text)
  @model.write(id, form, text)
}

fn to_do(table: Catalog) -> List<Place> {
  places = Area { phrases: ["key"], languages: table.languages.in_order() }.places(table)
  places.filter(at => navigation.needs_work(table, at))
}

// The cells that are spared are those that Enter would have added to the work.
fn Session.fix(edit self, id: LanguageId, form: Form, text: Str) {
  fixed = place("key", id, form: form)
  before = to_do(@table)
  var entered = copy @table
  entered.write(fixed, text)
  added = to_do(entered).count(at => not before.has(at))

  seen = sightings.of(@table, fixed) else panic("there's such a cell")
  spared = sightings.fix(edit @table, seen, text)
  expect spared == if @model.fix(id, form, text) { added } else { none }
  expect to_do(@table).all(at => before.has(at))
}

fn Session.import_file(edit self, id: LanguageId, words: [(Form, Word)]) {
  var file = Map<Text, Text>()
  for (form, word) in words {
    name: Text = if @model.is_counted or form != :other { "key_{form.name}" } else { "key" }
    file[name] = word.text
    if word != :empty and word.text != @model.text(id, form) { @model.write(id, form, word.text) }
  }

  _ = importing.take_texts(edit @table, id, importing.read(json.encode(file)))

  // In the source's file, a name that has no cell is a new phrase. The model has only the one.
  is_added = id == 0 and not @model.is_counted and file["key_few"] != ""
  expect @table.phrases.has("key_few") == is_added
  @table.remove_phrase("key_few")
}

fn Session.add(edit self, above: LanguageId, inherits: Bool, grammar: Grammar) {
  newest = @model.columns.keys().max() else panic("there's a source")
  id = @table.add_language(Language {
    code: Code.of("after-{newest}") else panic("that's a code"),
    name: "Added",
    plurals: grammar.rule,
    origin: if inherits { :regional(above) } else { :translated(above) },
  })

  @model.columns[id] = Column { above, inherits, grammar }
}

test "after each step, every cell and tally is the model's" (source: Grammar, steps: Steps) {
  var session = Session(source)
  for (pick, action) in steps {
    session.act(pick, action)
    (table, model) = (session.table, session.model)
    for id, _ in model.columns {
      expected = model.forms(id).map(form => (form, model.text(id, form), model.is_stale(id, form)))
      column = cells.in_language(table.phrases["key"], table.languages, id)
      expect column.map(cell => (cell.slot.form, cell.text, cell.is_stale())) == expected
      tally = progress.of_language(table, id)
      expect (tally.total(), tally.missing, tally.stale)
        == (expected.size, expected.count(cell => cell.1 == ""), expected.count(cell => cell.2))
    }
  }
}

test "after any session, one round of the jump leaves nothing stale or missing" (
  source: Grammar,
  steps: Steps,
) {
  var session = Session(source)
  for (pick, action) in steps { session.act(pick, action) }

  edit table = session.table
  places = Area { phrases: ["key"], languages: table.languages.in_order() }.places(table)
  var start: Size = 0
  while navigation.next_work(table, places, start) is some(found) {
    expect found >= start
    table.write(places[found], "done")
    start = found + 1
  }

  for id, _ in table.languages.by_id { expect progress.of_language(table, id).percent() == 100 }
}
