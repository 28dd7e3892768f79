// The table, which is saved in the browser and is the same in every tab.
import storage
import ../rules/catalog { Catalog }
import ../rules/sample

live saved = storage.slot("catalog", sample.hiking_app(), area: :unsent)

pub live table = @saved.value
pub live languages = @table.languages

pub fn change<E>(make_change: pure fn(edit Catalog) fails E) fails E { @saved.change(make_change) }
