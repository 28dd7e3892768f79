// How much work is left, and the jump to the next of it.
import widgets/toasts
import ../rules/navigation
import ../rules/progress
import ./listing
import ./saving
import ./selection
import ./store

pub live tallies =
  Map.of(store.languages.in_order(), id => (id, progress.of_language(store.table, id)))

live places = listing.area.places(store.table)
pub live in_view = @places.count(place => navigation.needs_work(store.table, place))

pub fn go_to_next() {
  saving.keep_edit()
  start = if selection.place is some(here) and @places.find(here) is some(at) { at + 1 } else { 0 }
  if navigation.next_work(store.table, @places, start) is some(found) {
    return selection.go_to(copy @places[found])
  }

  hidden = @tallies.values().sum(tally => tally.needing_work)
  if hidden == 0 {
    toasts.show("All done. Nothing is missing or stale.", kind: :success)
  } else {
    toasts.show(
      "Nothing to do in this view. Work remains in {hidden.with_noun("hidden cell", "hidden cells")}."
    )
  }
}
