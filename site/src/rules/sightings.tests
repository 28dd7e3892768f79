import ./cells { State }
import ./fixtures { ca, en, es, fr, fr_ca, ht, pl, place, two_phrases }
import ./languages { LanguageId }

fn see(table: Catalog, language: LanguageId) -> Sighting {
  of(table, place("hello", language)) else panic("there's such a cell")
}

fn fix_now(edit table: Catalog, language: LanguageId, text: Str) -> Int? {
  fix(edit table, see(table, language), text)
}

fn state(table: Catalog, language: LanguageId) -> State? {
  table.cell(place("hello", language))?.state
}

fn approved_text(table: Catalog, language: LanguageId) -> Text? {
  table.phrases["hello"].wordings.get(place("hello", language).slot)?.against?.text
}

test "a fix doesn't excuse a translation of an earlier wording, unless it brings that back" {
  var table = two_phrases()
  expect fix_now(edit table, en, "Hi!") == 1
  expect state(table, pl) == :current and state(table, fr) == :changed
  expect approved_text(table, fr) == "Hello"
  expect fix_now(edit table, en, "Hello") == 1
  expect state(table, pl) == :current and state(table, fr) == :current
}

test "what's made from a stale cell that was fixed only waits for that one's review" {
  var table = two_phrases()
  expect fix_now(edit table, es, "¡Hola!") == 1
  expect state(table, es) == :changed and state(table, ca) == :waiting
  approve(edit table, see(table, es))
  expect state(table, ca) == :current
}

test "a region's own wording isn't fixed with its parent's, even if they're the same" {
  var table = two_phrases()
  for language in [fr, fr_ca, ht] { table.write(place("hello", language), "Salut") }
  expect fix_now(edit table, fr, "Salut !") == 1
  expect see(table, fr_ca).text() == "Salut" and state(table, fr_ca) == :current
  expect approved_text(table, ht) == "Salut" and state(table, ht) == :current
}

test "a form that's hidden is spared too, but isn't counted" {
  var table = two_phrases()
  table.describe_phrase("maps", "maps", "", false)
  seen = of(table, place("maps", en)) else panic("there's such a cell")
  expect fix(edit table, seen, "# Maps") == 0
  table.describe_phrase("maps", "maps", "", true)
  expect table.cell(place("maps", pl, form: :few))?.state == :current
}

test "a fix keeps the approvals that another tab gave meanwhile" {
  var table = two_phrases()
  seen = see(table, fr)
  approve(edit table, see(table, fr))
  table.write(place("hello", ht), "Bonjou")
  expect fix(edit table, seen, "Bonjour !") == 1
  expect state(table, fr) == :current and state(table, ht) == :current
}

test "a fix is refused if another tab has reworded, cleared or removed the cell" {
  var table = two_phrases()
  seen = see(table, es)
  match each("reworded", "cleared", "removed") {
    "reworded" => table.write(place("hello", es), "Adiós")
    "cleared" => table.write(place("hello", es), "")
    else => table.remove_phrase("hello")
  }

  before = copy table
  expect fix(edit table, seen, "¡Hola!") is none
  expect table == before
}

test "an edit that began before another tab's fix is approved against the text that was seen" {
  var table = two_phrases()
  seen = see(table, pl)
  expect fix_now(edit table, en, "Hi!") == 1
  save(edit table, seen, "Hej")
  expect approved_text(table, pl) == "Hi" and state(table, pl) == :changed
}
