// The table, which is saved in the browser and is the same in every tab.
import storage
import ../rules/sample

live saved = storage.slot("catalog", sample.hiking_app())

pub live catalog = @saved.value
pub live languages = @catalog.languages
