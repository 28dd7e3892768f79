// The table, and the changes to it that Undo can take back.
import ../rules/catalog { Catalog }
import ./history
import ./sharing
import ./unreadable

pub live table = sharing.table
pub live languages = @table.languages

pub fn change<R: Owned, E>(make_change: pure fn(edit Catalog) -> R fails E) -> R fails E {
  sharing.catch_up_or_cut_off()

  // A tab that's cut off has no Undo, and stores nothing.
  if sharing.is_cut_off { return sharing.change(make_change) }
  before = copy @table
  outcome = sharing.change(make_change)
  if @table != before { history.record(before) }
  unreadable.refresh()
  outcome
}

pub fn travel(step: history.Step) {
  sharing.catch_up_or_cut_off()
  var version = copy @table
  if history.travel(edit version, step) { sharing.save(version) }
  unreadable.refresh()
}
