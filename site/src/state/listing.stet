// Which rows and columns the grid has, and in what order.
import fields
import text_search
import extra/data_table
import ../rules/catalog { Place }
import ../rules/languages { LanguageId, source_id }
import ../rules/navigation { Area }
import ../rules/phrases { Phrase }
import ./anchor
import ./screen
import ./store

// `words` is what the search reads, besides the key.
pub data Row { phrase: Text, words: Text }
pub Row is fields.Fields

pub var is_only_work = false
var query = data_table.Query {}

pub live source_width: data_table.Width = if screen.is_narrow { 160 } else { 230 }

live choices = data_table.column_choices()
live columns = store.languages.in_order().map(id => column_of(id, store.languages.at(id).name))

live shown_languages = @choices.arrange(@columns)
  .filter(column => not column.hidden)
  .map(column => language_in(column.field))

live all_rows =
  store.table.phrases.map((key, phrase) => Row { phrase: key, words: words_of(phrase) })

// The selected row stays whatever happens to its texts, or the next key would land in another. But
// a new search is a request for other rows, so there it has to match like the rest. This is that
// row only if it doesn't match, since the table searches all its rows again when one changes.
live unmatched_row = if anchor.row is some(key) and not anchor.is_search_new and not is_found(key) {
  anchor.row
} else {
  none
}

// The table does its own searching, so that row is given the words that it's looking for.
live searched_rows = match @unmatched_row {
  some(key) =>
    @all_rows.map(row => if row.phrase == key { Row { ..row, words: @query.search } } else { row })
  none => @all_rows
}

// "Only to do" never hides the selected row, even in a new search.
live rows = if @is_only_work {
  @searched_rows.filter(row => row.phrase == anchor.row or has_work(row.phrase))
} else {
  @searched_rows
}

pub live table = data_table.table(
  @rows,
  row => row.phrase,
  @columns,
  query: @query,
  is_paged: false,
  choices: @choices,
  on.query: set_query(value),
)

pub live area = Area {
  phrases: @table.matching_rows().map(row => row.phrase),
  languages: @shown_languages,
}

pub fn set_only_work(is_on: Bool) { @is_only_work = is_on }

fn set_query(next: data_table.Query) {
  if next.search != @query.search { anchor.note_new_search() }
  @query = next
}

// Lifts whichever filters would hide this cell.
pub fn uncover(place: Place) {
  @table.show_column(field_of(place.slot.language), true)
  if not @area.has(place) { show_every_row() }
}

pub fn show_everything() {
  for column in copy @columns { @table.show_column(column.field, true) }
  show_every_row()
}

fn show_every_row() {
  @is_only_work = false
  @table.show(@table.shown_query.unfiltered())
}

fn words_of(phrase: Phrase) -> Text { phrase.wordings.map((_, wording) => wording.text).join(" ") }

fn is_found(key: Str) -> Bool {
  phrase = store.table.phrases.get(key) else return false
  @query.search_words().all(word => text_search.contains("{key} {words_of(phrase)}", word))
}

fn has_work(key: Str) -> Bool {
  places = Area { phrases: [key], languages: @shown_languages }.places(store.table)
  places.any(place => navigation.needs_work(store.table, place))
}

// The source's column also holds the phrase's key, so that both stay in view as the grid scrolls.
fn column_of(language: LanguageId, name: Str) -> data_table.Column {
  if language == source_id {
    return data_table.column("phrase", name, width: @source_width, also_shows: ["words"])
  }

  data_table.column(field_of(language), name, width: 210, has_data: false)
}

fn field_of(language: LanguageId) -> Text {
  if language == source_id { "phrase" } else { "{language}" }
}

pub fn language_in(field: Str) -> LanguageId {
  LanguageId.of(field.to_int() else source_id) else panic("a column is named by its language")
}

pub fn cell_id(place: Place) -> HtmlName {
  "cell-{place.slot.language}-{place.slot.form.name}-{place.phrase}"
}
