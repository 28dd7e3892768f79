// The tables that Undo and Redo go back to.
import extra/undo
import ../rules/catalog { Catalog }

const undo_steps = 50

pub type Step = back | forward

var tables = undo.History<Catalog>.new(max_steps: undo_steps)

pub live can_undo = @tables.can_undo()
pub live can_redo = @tables.can_redo()

pub fn record(take before: Catalog) { @tables.record(before) }

// Returns false if there's no such step to take.
pub fn travel(edit table: Catalog, step: Step) -> Bool {
  if step == :back { @tables.undo(edit table) } else { @tables.redo(edit table) }
}

pub fn clear() { @tables.clear() }
