// Reading and writing the table that the browser stores.
import json
import test_tabs { BrowserTab }
import ../rules/catalog { Catalog }

const table_key = "catalog"

// The sample, as the page saved it when the Romance languages had only `one` and `other`.
pub const earlier_table: [u8] = embed "sample_without_many.json"

// This is none until something has been saved.
pub fn stored_text(tab: BrowserTab) -> Text? { tab.stored(:unsent, table_key) }

pub fn stored_table(tab: BrowserTab) -> Catalog {
  json.decode<Catalog>(stored_text(tab) else panic("a table was saved"))
}

// The page takes this for another tab's save. Unless `is_heard`, it misses the news.
pub fn store_text(tab: BrowserTab, text: Str, is_heard: Bool = true) {
  tab.store(:unsent, table_key, text, is_heard: is_heard)
}

pub fn store_table(tab: BrowserTab, table: Catalog, is_heard: Bool = true) {
  store_text(tab, json.encode(table), is_heard: is_heard)
}
