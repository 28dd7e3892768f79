// The selected cell, and the ways to move it. Each of them saves an open edit first.
import ../rules/catalog { Place }
import ../rules/navigation { Direction }
import ./anchor
import ./editor
import ./listing
import ./saving
import ./store

// This is the selection. It's none if the grid has no cells to show.
pub live place = listing.area.nearest(store.table, anchor.place)
pub live cell = store.table.cell(try @place)

// When a search or a change puts the selection in another row, that row has to stay in its turn. An
// edit that lost its cell is saved first, since its new text may bring its row back.
task settle {
  run while @place is some(here)
    and (anchor.row != here.phrase or anchor.is_search_new)
    and not editor.has_lost_cell

  anchor.settle_in(copy (@place else return).phrase)
}

pub fn go_to(target: Place) {
  saving.keep_edit()
  anchor.choose(target)
  reached = copy (@place else return)
  Window.reveal_row("grid", reached.phrase)
  Window.focus(listing.cell_id(reached))
  Window.scroll_into_view(listing.cell_id(reached))
}

// Goes to a cell that a filter may be hiding.
pub fn seek(target: Place) {
  listing.uncover(target)
  go_to(target)
}

pub fn refocus() { go_to(copy (@place else return)) }

pub fn move(direction: Direction) {
  from = copy (@place else return)
  go_to(listing.area.beside(store.table, from, direction) else from)
}
