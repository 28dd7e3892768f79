// The table, which is saved in the browser and is the same in every tab.
import router
import storage
import extra/undo
import ../rules/catalog { Catalog }
import ../rules/sample

const undo_steps = 50

var history = undo.History<Catalog>.new(max_steps: undo_steps)

// Each step is a whole table, so undoing past another tab's change would erase that tab's work.
live saved =
  storage.slot("catalog", sample.hiking_app(), area: :unsent, on.outside_change: @history.clear())

pub live table = @saved.value
pub live languages = @table.languages
pub live is_unreadable = @saved.is_unreadable
pub live can_undo = @history.can_undo()
pub live can_redo = @history.can_redo()

task guard_unsaved_work {
  run while @saved.has_failed

  await router.ask_before_leaving("Leave without saving?")
}

// A tab can miss the news of another's save, so call this before asking whether a change can be
// made.
pub fn catch_up() { @saved.read_again() }

pub fn change<R: Owned, E>(make_change: pure fn(edit Catalog) -> R fails E) -> R fails E {
  catch_up()
  before = copy @table
  outcome = @saved.change(make_change)
  if @table != before { @history.record(before) }
  outcome
}

pub type Step = back | forward

pub fn travel(step: Step) {
  catch_up()
  var version = copy @table
  has_moved = if step == :back { @history.undo(edit version) } else { @history.redo(edit version) }
  if has_moved { @saved.set(version) }
}
