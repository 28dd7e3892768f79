// The languages that the rules' tests share.
import ./languages { Language, LanguageId, Languages }

pub const en: LanguageId = 0
pub const fr: LanguageId = 1
pub const es: LanguageId = 2
pub const fr_ca: LanguageId = 3
pub const ca: LanguageId = 4
pub const pl: LanguageId = 5
pub const ht: LanguageId = 6

// Catalan is translated through Spanish, and Haitian Creole through a regional language.
pub fn seven_languages() -> Languages {
  var all = Languages("en", "English", :english)
  for language in [
    Language { code: "fr", name: "French", plurals: :french, origin: :translated(en) },
    Language { code: "es", name: "Spanish", plurals: :english, origin: :translated(en) },
    Language { code: "fr-CA", name: "Canadian", plurals: :french, origin: :regional(fr) },
    Language { code: "ca", name: "Catalan", plurals: :english, origin: :translated(es) },
    Language { code: "pl", name: "Polish", plurals: :polish, origin: :translated(en) },
    Language { code: "ht", name: "Creole", plurals: :japanese, origin: :translated(fr_ca) },
  ] {
    _ = all.add(language)
  }

  all
}
