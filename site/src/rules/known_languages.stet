// The languages that the page suggests. Any other can be entered by hand.
import text_search
import ./languages { LanguageId, Languages }
import ./plurals { PluralRule }

pub data Known { code: Text, name: Text, plurals: PluralRule }

pub fn matching(typed: Str) -> List<Known> {
  all.filter(known => text_search.contains("{known.name} {known.code}", typed))
}

pub fn named(name: Str) -> Known? {
  all.first_where(known => text_search.equals_no_case(known.name, name))
}

// The language in the table that a code such as fr-CA is a region of.
pub fn likely_parent(code: Str, present: Languages) -> LanguageId? {
  (base, some(_)) = code.cut_last('-') else return none
  present.id_of(base)
}

const all: List<Known> = [
  Known { code: "ar", name: "Arabic", plurals: :arabic },
  Known { code: "bg", name: "Bulgarian", plurals: :english },
  Known { code: "ca", name: "Catalan", plurals: :spanish },
  Known { code: "zh", name: "Chinese", plurals: :japanese },
  Known { code: "zh-TW", name: "Chinese (Taiwan)", plurals: :japanese },
  Known { code: "cs", name: "Czech", plurals: :czech },
  Known { code: "da", name: "Danish", plurals: :english },
  Known { code: "nl", name: "Dutch", plurals: :english },
  Known { code: "nl-BE", name: "Dutch (Belgium)", plurals: :english },
  Known { code: "en", name: "English", plurals: :english },
  Known { code: "en-AU", name: "English (Australia)", plurals: :english },
  Known { code: "en-GB", name: "English (UK)", plurals: :english },
  Known { code: "fi", name: "Finnish", plurals: :english },
  Known { code: "fr", name: "French", plurals: :french },
  Known { code: "fr-BE", name: "French (Belgium)", plurals: :french },
  Known { code: "fr-CA", name: "French (Canada)", plurals: :french },
  Known { code: "gl", name: "Galician", plurals: :english },
  Known { code: "de", name: "German", plurals: :english },
  Known { code: "de-AT", name: "German (Austria)", plurals: :english },
  Known { code: "de-CH", name: "German (Switzerland)", plurals: :english },
  Known { code: "el", name: "Greek", plurals: :english },
  Known { code: "he", name: "Hebrew", plurals: :hebrew },
  Known { code: "hi", name: "Hindi", plurals: :hindi },
  Known { code: "hu", name: "Hungarian", plurals: :english },
  Known { code: "id", name: "Indonesian", plurals: :japanese },
  Known { code: "ga", name: "Irish", plurals: :irish },
  Known { code: "it", name: "Italian", plurals: :spanish },
  Known { code: "ja", name: "Japanese", plurals: :japanese },
  Known { code: "ko", name: "Korean", plurals: :japanese },
  Known { code: "nb", name: "Norwegian", plurals: :english },
  Known { code: "fa", name: "Persian", plurals: :hindi },
  Known { code: "pl", name: "Polish", plurals: :polish },
  Known { code: "pt", name: "Portuguese", plurals: :french },
  Known { code: "pt-BR", name: "Portuguese (Brazil)", plurals: :french },
  Known { code: "ro", name: "Romanian", plurals: :romanian },
  Known { code: "ru", name: "Russian", plurals: :russian },
  Known { code: "sk", name: "Slovak", plurals: :czech },
  Known { code: "sl", name: "Slovenian", plurals: :slovenian },
  Known { code: "es", name: "Spanish", plurals: :spanish },
  Known { code: "es-AR", name: "Spanish (Argentina)", plurals: :spanish },
  Known { code: "es-MX", name: "Spanish (Mexico)", plurals: :spanish },
  Known { code: "sw", name: "Swahili", plurals: :english },
  Known { code: "sv", name: "Swedish", plurals: :english },
  Known { code: "th", name: "Thai", plurals: :japanese },
  Known { code: "tr", name: "Turkish", plurals: :english },
  Known { code: "uk", name: "Ukrainian", plurals: :russian },
  Known { code: "vi", name: "Vietnamese", plurals: :japanese },
  Known { code: "cy", name: "Welsh", plurals: :welsh },
]
