// The stored texts that can't be read as tables. Each is kept until its owner discards it.
import json
import storage
import ../rules/catalog { Catalog }
import ../rules/sample
import ./sharing { table_key }

pub var texts = List<Text>()
pub live is_sample_standing_in = sharing.is_unreadable and sharing.table == sample.hiking_app()

live other_tabs = storage.watch(table_key, on.outside_change: refresh())

task refresh_at_start { refresh() }

// Any save can move such a text, so call this after one. It begins by catching up with other tabs,
// which can cut this one off.
pub fn refresh() {
  sharing.catch_up_or_cut_off()
  @texts = []
  for _, text in by_key() {
    if not @texts.has(text) { @texts.push(text) }
  }
}

// This goes by the text and not by its key, since another tab may have moved it meanwhile.
pub fn discard(discarded: Str) {
  sharing.catch_up_or_cut_off()
  for key, text in by_key() {
    if text != discarded { continue }
    shown = copy sharing.table
    if Storage.set(:unsent, key, none) and key == table_key { sharing.save(shown) }
  }

  refresh()
}

// Such a text stays under the table's key until the next save. The slot then copies it to
// "catalog.unread", or "catalog.unread.2" and so on, and doesn't save if there's no room for that.
fn by_key() -> Map<Text, Text> {
  var found = Map<Text, Text>()
  for key in Storage.keys(:unsent) {
    if key.starts_with("{table_key}.unread") and Storage.get(:unsent, key) is some(text) {
      found[key] = text
    }
  }

  // Decoding is slow, so the slot is asked first. After a failed save, it may be out of date.
  if (sharing.is_unreadable or sharing.has_failed)
      and Storage.get(:unsent, table_key) is some(text)
      and json.try_decode<Catalog>(text) is none {
    found[table_key] = text
  }

  found
}
