import fields
import extra/data_table { Column }

pub data Row { position: Int }
pub Row is fields.Fields

// A table whose rows are known by their positions. It's in pages, so that Tab can get past it.
pub view PagedTable(
  id: HtmlName,
  label: Str,
  count: Size,
  columns: [Column],
  content: view(Int, Text),
) {
  live rows = List.filled_by(count, position => Row { position })
  live table = data_table.table(@rows, row => "{row.position}", columns)

  <data_table.Table id={id} table={@table} label={label}>
    view cell(row, field) { content(row.position, field) }
  </data_table.Table>
  if count > data_table.Query {}.page_size {
    <data_table.Footer table={@table} label="{label}: pages"/>
  }
}

pub fn column(field: Str, label: Str) -> Column {
  data_table.column(field, label, cell_class: "wrap", has_data: false)
}
