// The table, which is saved in the browser and is the same in every tab that can save it.
import json
import router
import storage
import extra/undo
import ../rules/catalog { Catalog }
import ../rules/sample

const undo_steps = 50
const table_key = "catalog"

var history = undo.History<Catalog>.new(max_steps: undo_steps)

// Each step is a whole table, so undoing past another tab's change would erase that tab's work.
live saved =
  storage.slot(table_key, sample.hiking_app(), area: :unsent, on.outside_change: @history.clear())

// What was stored before the slot's latest save. If that failed, the slot stops following other
// tabs, so this is how their saves are noticed.
var last_stored: Text? = none

// Once another tab has saved while this one has unsaved changes, the table is kept here until a
// reload, and nothing more is stored.
var own_table: Catalog? = none
pub live is_cut_off = @own_table is not none

pub live table = @own_table else @saved.value
pub live languages = @table.languages
pub live is_sample_standing_in = @saved.is_unreadable and @table == sample.hiking_app()
pub live can_undo = @history.can_undo()
pub live can_redo = @history.can_redo()

// The saved texts that can't be read as tables, and haven't been discarded.
pub var unreadable = List<Text>()

live other_tabs = storage.watch(table_key, on.outside_change: {
  catch_up()
  find_unreadable()
})

task find_unreadable_at_start { find_unreadable() }

task guard_unsaved_work {
  run while @saved.has_failed or @is_cut_off

  await router.ask_before_leaving("Leave without saving?")
}

// A tab can miss the news of another's save, so call this before asking whether a change can be
// made.
pub fn catch_up() {
  if @is_cut_off { return }
  stored = Storage.get(:unsent, table_key)
  if not @saved.has_failed {
    @last_stored = stored
  } else if stored is not none and stored != @last_stored {
    @own_table = copy @table
    return @history.clear()
  }

  @saved.read_again()
}

pub fn change<R: Owned, E>(make_change: pure fn(edit Catalog) -> R fails E) -> R fails E {
  catch_up()
  if edit @own_table is some(own) { return make_change(edit own) }
  before = copy @table
  outcome = @saved.change(make_change)
  if @table != before { @history.record(before) }
  find_unreadable()
  outcome
}

// A notice of a change, which only offers Undo if that's there.
pub fn notice(done: Str, undoing: Str) -> Text {
  if @can_undo { "{done} {undoing}" } else { Text(done) }
}

pub type Step = back | forward

pub fn travel(step: Step) {
  catch_up()
  var version = copy @table
  has_moved = if step == :back { @history.undo(edit version) } else { @history.redo(edit version) }
  if has_moved { @saved.set(version) }
  find_unreadable()
}

fn find_unreadable() {
  @unreadable = []
  for _, text in unreadable_by_key() {
    if not @unreadable.has(text) { @unreadable.push(text) }
  }
}

// Such a text stays under the table's key until the next save. The slot then copies it to
// "catalog.unread", or "catalog.unread.2" and so on, and doesn't save if there's no room for that.
fn unreadable_by_key() -> Map<Text, Text> {
  var found = Map<Text, Text>()
  for key in Storage.keys(:unsent) {
    if key.starts_with("{table_key}.unread") and Storage.get(:unsent, key) is some(text) {
      found[key] = text
    }
  }

  // Decoding is slow, so the slot is asked first. After a failed save, it may be out of date.
  catch_up()
  if (@saved.is_unreadable or @saved.has_failed)
      and Storage.get(:unsent, table_key) is some(text)
      and json.try_decode<Catalog>(text) is none {
    found[table_key] = text
  }

  found
}

// This goes by the text and not by its key, since another tab may have moved it meanwhile.
pub fn discard_unreadable(discarded: Str) {
  for key, text in unreadable_by_key() {
    if text != discarded { continue }
    shown = copy @table
    if Storage.set(:unsent, key, none) and key == table_key and not @is_cut_off {
      @saved.set(shown)
    }
  }

  find_unreadable()
}
