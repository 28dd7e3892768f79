// Which rows and columns the grid has, and in what order.
import fields
import extra/data_table
import ../rules/catalog { Place }
import ../rules/languages { LanguageId, source_id }
import ../rules/navigation { Area }
import ./store

pub data Row { phrase: Text }
pub Row is fields.Fields

live rows = store.table.phrases.keys().map(phrase => Row { phrase })
live columns = store.languages.in_order().map(id => column_of(id, store.languages.at(id).name))

pub live table = data_table.table(@rows, row => row.phrase, @columns, is_paged: false)

pub live area = Area {
  phrases: @table.matching_rows().map(row => row.phrase),
  languages: @table.visible_columns.map(column => language_in(column.field)),
}

// The source's column also holds the phrase's key, so that both stay in view as the grid scrolls.
fn column_of(language: LanguageId, name: Str) -> data_table.Column {
  if language == source_id { return data_table.column("phrase", name, width: 230) }
  data_table.column("{language}", name, width: 210, has_data: false)
}

pub fn language_in(field: Str) -> LanguageId {
  LanguageId.of(field.to_int() else source_id) else panic("a column is named by its language")
}

pub fn cell_id(place: Place) -> HtmlName {
  "cell-{place.slot.language}-{place.slot.form.name}-{place.phrase}"
}
