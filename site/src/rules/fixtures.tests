// The languages and phrases that the rules' tests share.
import ./catalog { Catalog, Place }
import ./languages { Language, LanguageId, Languages }
import ./phrases { Slot }
import ./plurals { Form }

pub const en: LanguageId = 0
pub const fr: LanguageId = 1
pub const es: LanguageId = 2
pub const fr_ca: LanguageId = 3
pub const ca: LanguageId = 4
pub const pl: LanguageId = 5
pub const ht: LanguageId = 6

// Catalan is translated through Spanish, and Haitian Creole through a regional language.
pub fn seven_languages() -> Languages {
  var all = Languages("en", "English", :english)
  for language in [
    Language { code: "fr", name: "French", plurals: :french, origin: :translated(en) },
    Language { code: "es", name: "Spanish", plurals: :spanish, origin: :translated(en) },
    Language { code: "fr-CA", name: "Canadian", plurals: :french, origin: :regional(fr) },
    Language { code: "ca", name: "Catalan", plurals: :spanish, origin: :translated(es) },
    Language { code: "pl", name: "Polish", plurals: :polish, origin: :translated(en) },
    Language { code: "ht", name: "Creole", plurals: :japanese, origin: :translated(fr_ca) },
  ] {
    _ = all.add(language)
  }

  all
}

pub fn place(phrase: Str, language: LanguageId, form: Form = :other) -> Place {
  Place { phrase, slot: Slot { language, form } }
}

// The source of "hello" has changed since it was translated, and "maps" is only partly translated.
pub fn two_phrases() -> Catalog {
  var table = Catalog(seven_languages())
  table.add_phrase("hello")
  table.write(place("hello", en), "Hello")
  table.write(place("hello", fr), "Bonjour")
  table.write(place("hello", es), "Hola")
  table.write(place("hello", ca), "Bon dia")
  table.write(place("hello", en), "Hi")
  table.write(place("hello", pl), "Cześć")
  table.add_phrase("maps", is_counted: true)
  table.write(place("maps", en, form: :one), "1 map")
  table.write(place("maps", en), "# maps")
  table.write(place("maps", fr, form: :one), "1 carte")
  table.write(place("maps", pl, form: :few), "# mapy")
  table
}
