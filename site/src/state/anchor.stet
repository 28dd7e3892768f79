// What's remembered of the selection. The listing reads it to keep that row in the grid, and the
// selection itself, `selection.place`, is the nearest cell to it that then shows.
import ../rules/catalog { Place }
import ../rules/sample

data Anchor {
  // Where the selection was last put.
  chosen: Place,
  // The row that it was last in, which is another if the chosen one was hidden or removed.
  row: Text? = none,
  // Whether the search has changed since it was there.
  is_search_new: Bool = true,
}

var anchor = Anchor { chosen: sample.first_place }

pub live row = @anchor.row
pub live is_search_new = @anchor.is_search_new

// A new search tries the chosen row again, so that clearing a search goes back to it.
pub live place = match @row {
  some(phrase) if not @is_search_new => Place { ..@anchor.chosen, phrase }
  else => @anchor.chosen
}

pub fn choose(chosen: Place) {
  @anchor = Anchor { chosen, row: chosen.phrase, is_search_new: false }
}

pub fn settle_in(row: Str) { @anchor = Anchor { ..@anchor, row, is_search_new: false } }

pub fn note_new_search() { @anchor.is_search_new = true }
