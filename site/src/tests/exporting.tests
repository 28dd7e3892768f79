import json
import test_tabs { css, open_tab, role }
import ../rules/sample { fr, fr_ca }
import ./steps { at, enter, start_typing }

with test_tabs

test "a regional download has its column's text, with an edit that was still open" {
  tab = open_tab("/")
  enter(tab, at("trail.favorite", fr), " «\u{a0}a\"  \\\n<b> 🥾 ")
  start_typing(tab, at("trail.parking", fr_ca), "Aire")
  tab.click("Export")
  expect tab.texts(css(".export-notes .badge"))
    == ["2 stale cells included", "1 missing cell left out"]
  tab.click("Download fr-CA.json")
  [file] = tab.downloads() else panic("one file was downloaded")
  expect file.name == "fr-CA.json"
  expect json.decode<Map<Text, Text>>(file.body).map((name, text) => "{name}={text}") == [
    "trail.parking=Aire",
    "map.download=Téléchargez cette carte avant de partir",
    "share.email=Envoyer par courriel",
    `trail.nearby_one={count} sentier proche`,
    `trail.nearby_other={count} sentiers proches`,
    `home.greeting=Bon retour, {name}`,
    "plan.weekend=Prévoir une randonnée cette fin de semaine",
    "weather.storm=Orage à \{time}. Faire demi-tour\u{a0}?",
    "trail.favorite= «\u{a0}a\"  \\\n<b> 🥾 ",
  ]
}

test "each language is downloaded separately" {
  tab = open_tab("/")
  tab.click("Export")
  tab.click(role(:tab, "en-GB"))
  expect tab.is_visible("Complete and up to date") and tab.has_text(role(:tabpanel), "Car park")
  tab.click("Download en-GB.json")
  expect json.parse(tab.downloads()[0].body).at("trail.parking").text() == "Car park"
}

test "the grid gives room to every space that an export would have" {
  tab = open_tab("/")
  enter(tab, at("trail.parking", fr), " a  b ")
  spaces = tab.bounding_boxes(css("{at("trail.parking", fr)} .odd-space"))
  expect spaces.size == 3 and spaces.all(space => space.width > 2.0)
}
