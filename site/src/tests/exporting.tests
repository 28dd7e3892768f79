import json
import test_tabs { BrowserTab, css, open_tab, role }
import ../rules/plurals { Form }
import ../rules/sample { en, fr, fr_ca }
import ./steps { at, enter, import_into, rows, select, start_typing }

with test_tabs

test "a regional download has its column's text, with an edit that was still open" {
  tab = open_tab("/")
  enter(tab, at("trail.favorite", fr), " «\u{a0}a\"  \\\n<b> 🥾 ")
  start_typing(tab, at("trail.parking", fr_ca), "Aire")
  tab.click("Export")
  expect tab.texts(css(".export-notes .badge"))
    == ["2 stale cells included", "1 missing cell left out"]
  tab.click("Download fr-CA.json")
  [file] = tab.downloads() else panic("one file was downloaded")
  expect file.name == "fr-CA.json"
  expect json.decode<Map<Text, Text>>(file.body).map((name, text) => "{name}={text}") == [
    "trail.parking=Aire",
    "map.download=Téléchargez cette carte avant de partir",
    "share.email=Envoyer par courriel",
    `trail.nearby_one={count} sentier proche`,
    `trail.nearby_many={count} de sentiers proches`,
    `trail.nearby_other={count} sentiers proches`,
    `home.greeting=Bon retour, {name}`,
    "plan.weekend=Prévoir une randonnée cette fin de semaine",
    "weather.storm=Orage à \{time}. Faire demi-tour\u{a0}?",
    "trail.favorite= «\u{a0}a\"  \\\n<b> 🥾 ",
  ]
}

test "each language is downloaded separately" {
  tab = open_tab("/")
  tab.click("Export")
  tab.click(role(:tab, "en-GB"))
  expect tab.is_visible("Complete and up to date") and tab.has_text(role(:tabpanel), "Car park")
  tab.click("Download en-GB.json")
  expect json.parse(tab.downloads()[0].body).at("trail.parking").text() == "Car park"
}

// What a column has on the page, by the names that a file should give it. Unlike `texts`, `name_of`
// keeps the spaces and line breaks inside a text.
fn drawn_texts(tab: BrowserTab, language: Int) -> Map<Text, Text> {
  var drawn = Map<Text, Text>()
  for key in rows(tab) {
    is_counted = tab.count(css("{at(key, language)} .form")) == 1
    for form in Form.all.filter(form => is_counted or form == :other) {
      wording = css("{at(key, language, form: form)} .wording")
      name = if is_counted { "{key}_{form.name}" } else { key }
      if tab.count(wording) == 1 { drawn[name] = tab.name_of(wording) }
    }
  }

  drawn
}

test "every language's download has just the characters that its column draws" {
  set_time_limit(120s)
  tab = open_tab("/")
  odd = "A  b\tc\r\n\nd\u{a0}e\u{202f}e\u{301} <b>&amp; \"\\ \{n} \{\{n}} \u{200f}🥾"
  import_into(tab, "English", json.fill(`{"account.sign_out": ?}`, odd))
  columns = List.filled_by(8, language => drawn_texts(tab, language))
  expect columns[en].get("account.sign_out") == odd
  codes = tab.texts(css("th code"))
  tab.click("Export")
  for code in codes {
    tab.click(role(:tab, code))
    tab.click("Download {code}.json")
  }

  expect tab.downloads().map(file => json.decode<Map<Text, Text>>(file.body)) == columns
}

test "spaces at a text's ends are exported, however its edit began or ended" {
  tab = open_tab("/")
  select(tab, at("trail.favorite", en))
  tab.paste(css(at("trail.favorite", en)), " pasted ")
  tab.click("Add a phrase")
  tab.type("Key", "new")
  tab.type("English text", " added ")
  tab.click("Save")
  tab.click("Export")
  tab.click("Download en.json")
  texts = json.decode<Map<Text, Text>>(tab.downloads()[0].body)
  expect texts.get("trail.favorite") == " pasted " and texts.get("new") == " added "
}

test "the grid gives room to every space that an export would have" {
  tab = open_tab("/")
  enter(tab, at("trail.parking", fr), " a  b ")
  spaces = tab.bounding_boxes(css("{at("trail.parking", fr)} .tinted"))
  expect spaces.size == 3 and spaces.all(space => space.width > 2.0)
}

test "no style changes a text's capitals or joins its lines" {
  tab = open_tab("/")

  // Placeholders are elements of their own, so they can be measured.
  enter(tab, at("trail.parking", fr), "\{rr}\n\{Rr}")
  [lower, upper] = tab.bounding_boxes(css("{at("trail.parking", fr)} .placeholder"))
    else panic("there are two placeholders")
  expect upper.width > lower.width and upper.y > lower.y
}

test "the grid shows a final line break, or a character with no width, since an export has it" {
  tab = open_tab("/")
  cell = at("trail.parking", fr)
  for pasted in ["Aire\r\n", "Ai\u{200b}re", "\u{feff}Aire"] {
    select(tab, cell)
    tab.paste(css(cell), pasted)
    tab.press("enter")
    expect tab.bounding_box(css("{cell} .tinted")).width > 2.0
  }
}
