// Keeps the table in the browser's storage, where the tabs share it. A tab is cut off if another
// saves while it has changes that it couldn't, since storing those would erase the other's.
import router
import storage
import ../rules/catalog { Catalog }
import ../rules/sample
import ./history

pub const table_key = "catalog"

// Each step of Undo is a whole table, so undoing past another tab's change would erase its work.
live saved =
  storage.slot(table_key, sample.hiking_app(), area: :unsent, on.outside_change: history.clear())

// What was stored before the slot's latest save. If that failed, the slot stops following other
// tabs, so this is how their saves are noticed.
var last_stored: Text? = none

// A tab that's cut off keeps its table here until a reload, and stores nothing more.
var own_table: Catalog? = none

pub live table = @own_table else @saved.value
pub live is_cut_off = @own_table is not none
pub live has_failed = @saved.has_failed
pub live is_unreadable = @saved.is_unreadable

live other_tabs = storage.watch(table_key, on.outside_change: catch_up_or_cut_off())

task guard_unsaved_work {
  run while @has_failed or @is_cut_off

  await router.ask_before_leaving("Leave without saving?")
}

// If another tab has saved, this one takes its table, or is cut off if its own last save failed.
// Either way, that empties Undo. A tab can miss the news of a save, so call this before changing
// the table, or asking whether a change can be made.
pub fn catch_up_or_cut_off() {
  if @is_cut_off { return }
  stored = Storage.get(:unsent, table_key)
  if not @has_failed {
    @last_stored = stored
  } else if stored is not none and stored != @last_stored {
    @own_table = copy @table
    return history.clear()
  }

  @saved.read_again()
}

// This records no step of Undo, so the rest of the page calls `store.change`.
pub fn change<R: Owned, E>(make_change: pure fn(edit Catalog) -> R fails E) -> R fails E {
  if edit @own_table is some(own) { make_change(edit own) } else { @saved.change(make_change) }
}

// Stores a whole table, unless the tab is cut off.
pub fn save(table: Catalog) {
  if not @is_cut_off { @saved.set(table) }
}
