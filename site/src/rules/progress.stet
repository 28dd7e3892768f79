// How far along each language is.
import ./catalog { Catalog }
import ./cells { Cell }
import ./languages { LanguageId }

pub data Tally { current: Int, stale: Int, missing: Int, needing_work: Int }

pub fn Tally.total(self) -> Int { @current + @stale + @missing }

// It's rounded down, so that it only says 100 when nothing is left.
pub fn Tally.percent(self) -> Int {
  if @total() == 0 { 0 } else { @current * 100 / @total() }
}

pub fn of_language(table: Catalog, language: LanguageId) -> Tally {
  var column = List<Cell>()
  for _, phrase in table.phrases {
    column.append(cells.in_language(phrase, table.languages, language))
  }

  Tally {
    current: column.count(cell => cell.state == :current),
    stale: column.count(cell => cell.is_stale()),
    missing: column.count(cell => cell.state == :missing),
    needing_work: column.count(cell => cell.needs_work()),
  }
}
