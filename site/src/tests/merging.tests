import json
import test_tabs { BrowserTab, css, open_tab, role }
import ../rules/catalog { Catalog }
import ../rules/fixtures { place }
import ../rules/languages { Languages }
import ../rules/sample { ar, ca, en, es, fr, fr_ca, pl }
import ./merge_steps { choice, listed, preview, two_browsers }
import ./steps { at, drop, enter, exported, has_to_do, mark_in, saved_file, select, text_in }
import ./storage_steps { store_table, stored_text }

with test_tabs

test "a merged text keeps its approval, so what went stale meanwhile shows, until one Undo" {
  set_time_limit(120s)
  (mine, theirs) = two_browsers()
  (english, french, arabic) =
    (at("account.sign_out", en), at("account.sign_out", fr), at("map.download", ar))
  enter(theirs, french, "Se déconnecter")
  select(theirs, arabic)
  theirs.click("Still right")
  enter(mine, english, "Log out")

  preview(mine, saved_file(theirs))
  expect listed(mine) == [
    "map.download Arabic: Theirs",
    "account.sign_out English: Mine",
    "account.sign_out French: Theirs",
  ]
  expect mine.texts(css("#differences .wording"))
    == ["Download this map before you lose signal", "Log out", "Log out"]
  expect mine.texts(css(".approval")) == [
    "Approved against English: “Download this map before you leave”",
    "Approved against English: “Download this map before you lose signal”",
  ]
  expect mine.texts(css(".choice .text"))[2..]
    == ["Log out", "Sign out", "No text of its own", "Se déconnecter"]
  expect mine.texts(css(".choice mark")) == ["Log", "Sign", "Se déconnecter"]
  expect [1, 2, 3].map(row => mark_in(mine, choice(row, "mine"))) == ["Stale", "", "Missing"]
  expect [1, 2, 3].map(row => mark_in(mine, choice(row, "theirs"))) == ["", "", "Stale"]

  mine.click("Merge")
  expect mark_in(mine, french) == "Stale" and mark_in(mine, arabic) == ""
  expect mine.texts(css("{french} del")) == ["Sign"] and mine.texts(css("{french} ins")) == ["Log"]
  canadian = at("account.sign_out", fr_ca)
  expect text_in(mine, canadian) == "Se déconnecter" and mark_in(mine, canadian) == "Stale upstream"

  mine.click("Undo")
  expect mark_in(mine, french) == "Missing" and mark_in(mine, arabic) == "Stale"
  expect text_in(mine, english) == "Log out"
}

test "their Catalan is up to date with their Spanish, and stale with mine" {
  set_time_limit(120s)
  (mine, theirs) = two_browsers()
  (spanish, catalan) = (at("map.download", es), at("map.download", ca))
  enter(theirs, spanish, "Descarga el mapa ya")
  enter(theirs, catalan, "Baixa el mapa ara")
  preview(mine, saved_file(theirs))
  expect listed(mine) == ["map.download Spanish: Theirs", "map.download Catalan: Theirs"]

  (side, mark, to_do) = each(("theirs", "", 8), ("mine", "Stale", 10))
  mine.click(css("{choice(1, side)} input"))
  expect listed(mine)[1] == "map.download Catalan: Theirs"
    and mark_in(mine, choice(2, "theirs")) == mark
  mine.click("Merge")
  expect mark_in(mine, spanish) == mark and mark_in(mine, catalan) == mark
  expect has_to_do(mine, to_do)
}

test "what a region inherits isn't listed, and is still inherited afterward" {
  set_time_limit(120s)
  (mine, theirs) = two_browsers()
  enter(mine, at("trail.favorite", en), "Remove from favorites")
  enter(mine, at("trail.favorite", fr), "Retirer des favoris")
  preview(mine, saved_file(theirs))
  expect listed(mine) == ["trail.favorite English: Mine", "trail.favorite French: Mine"]
  mine.click("Merge")
  expect mine.is_visible("You took nothing from the file, so the table is as it was.")
  expect mark_in(mine, at("trail.favorite", fr_ca)) == "Inherited"
  expect exported(mine, "fr-CA").get("trail.favorite") == "Retirer des favoris"

  preview(mine, saved_file(mine))
  expect mine.is_visible("There’s nothing to merge.")
    and not mine.is_visible(role(:button, "Merge"))
  mine.click("Close")
  mine.click("Undo")
  expect text_in(mine, at("trail.favorite", fr)) == "Ajouter aux favoris"
}

test "a whole language is chosen at once, whatever the search, and their empty cell clears mine" {
  set_time_limit(120s)
  (mine, theirs) = two_browsers()
  cells = [at("trail.parking", fr_ca), at("trail.parking", pl), at("account.sign_out", pl)]
  for i, text in ["", "Parking leśny", "Wyloguj"] { enter(theirs, cells[i], text) }
  enter(mine, cells[1], "Postój")
  mine.type("Search", "storm")
  before = stored_text(mine)

  for button in ["Cancel", "Merge"] {
    preview(mine, saved_file(theirs))
    expect listed(mine) == [
      "trail.parking French (Canada): Mine",
      "trail.parking Polish: Mine",
      "account.sign_out Polish: Mine",
    ]
    mine.click("Theirs for all of Polish")
    expect listed(mine).map(line => line.ends_with("Theirs")) == [false, true, true]
    expect mine.attribute("Theirs for all of Polish", "aria-pressed") == "true"
    mine.click(css("{choice(1, "theirs")} input"))
    expect stored_text(mine) == before
    mine.click(button)
  }

  mine.type("Search", "")
  expect cells.map(cell => text_in(mine, cell)) == ["Parking", "Parking leśny", "Wyloguj"]
  expect mark_in(mine, cells[0]) == "Inherited"
}

test "a counted cell is listed with its form, and the source's text for that form" {
  var theirs = sample.hiking_app()
  theirs.write(place("trail.nearby", pl, form: :one), "Jeden szlak")
  theirs.write(place("trail.nearby", pl, form: :many), `{count} szlaków`)
  tab = open_tab("/")
  preview(tab, json.encode(theirs))
  expect listed(tab) == ["trail.nearby Polish, one: Mine", "trail.nearby Polish, many: Theirs"]
  expect tab.texts(css("#differences .wording"))
    == [`{count} trail nearby`, `{count} trails nearby`]
}

// The labels that one side of a listed cell has on its spaces.
fn labels(tab: BrowserTab, side: Str) -> List<Str> {
  ["no-break space", "narrow no-break space"].filter(
    label => tab.count(css("{side} [data-label='{label}']")) > 0
  )
}

test "a no-break space is labeled, on the side that has it" {
  set_time_limit(120s)
  (mine, theirs) = two_browsers()
  (space, expected): (Str, List<Str>) = each((" ", []), ("\u{202f}", ["narrow no-break space"]))
  enter(theirs, at("weather.storm", fr), "Orage à \{time}. Faire demi-tour{space}?")
  preview(mine, saved_file(theirs))
  expect listed(mine) == ["weather.storm French: Mine"]
  expect labels(mine, choice(1, "mine")) == ["no-break space"]
  expect labels(mine, choice(1, "theirs")) == expected

  // The label is drawn, which makes it much wider than a space.
  expect mine.bounding_box(css("{choice(1, "mine")} .labeled")).width > 50.0
}

test "so is one that's all that differs between two approvals" {
  var theirs = sample.hiking_app()
  _ = theirs.fix(place("trail.parking", en), "Parking\u{a0}lot")
  tab = open_tab("/")
  preview(tab, json.encode(theirs))
  expect listed(tab)[1] == "trail.parking French: Mine"
  expect labels(tab, "{choice(2, "mine")} .approval") == []
  expect labels(tab, "{choice(2, "theirs")} .approval") == ["no-break space"]
}

test "their cleared Canadian shows what it would inherit, beside French that differs by a space" {
  set_time_limit(120s)
  (mine, theirs) = two_browsers()
  enter(theirs, at("weather.storm", fr), `Orage à {time}. Faire demi-tour ?`)
  enter(theirs, at("trail.parking", fr_ca), "")
  preview(mine, saved_file(theirs))
  expect listed(mine) == ["trail.parking French (Canada): Mine", "weather.storm French: Mine"]
  expect mine.texts(css("{choice(1, "theirs")} .text")) == ["No text of its own"]
  expect mine.texts(css("{choice(1, "theirs")} .inherits")) == ["Would inherit “Parking”"]
  expect mine.count(css(".inherits")) == 1 and mine.count(css(".labeled")) == 1
  expect labels(mine, choice(2, "mine")) == ["no-break space"]
}

test "what a side would inherit follows the choice for its parent, which may have no text" {
  var theirs = sample.hiking_app()
  theirs.write(place("account.sign_out", fr), "Déconnexion")
  theirs.write(place("account.sign_out", fr_ca), "Fermer la session")
  tab = open_tab("/")
  preview(tab, json.encode(theirs))
  expect tab.texts(css("{choice(2, "mine")} .inherits")) == ["Would inherit “Déconnexion”"]
  expect tab.count(css(".inherits")) == 1
  tab.click(css("{choice(1, "mine")} input"))
  expect tab.count(css(".inherits")) == 0
  expect mark_in(tab, choice(2, "mine")) == "Nothing to inherit"
}

test "an export is refused, and so is a table with another source" {
  set_time_limit(120s)
  tab = open_tab("/")
  preview(tab, json.encode(exported(tab, "fr")))
  expect tab.has_text(css("dialog .alert"), "That isn’t a saved table.")
  drop(tab, "es.json", json.encode(Catalog(Languages("es", "Spanish", :spanish))))
  expect tab.is_visible(
    "That table’s source is Spanish (es), and yours is English (en), so it can’t be merged."
  )
  drop(tab, "en.json", json.encode(Catalog(Languages("en", "English", :hindi))))
  expect tab.has_text(
    css("dialog .alert"),
    "Its source’s plural forms are like Hindi in the file, and like English here.",
  )
  expect stored_text(tab) is none
}

test "the preview starts again when another tab changes the table" {
  set_time_limit(120s)
  (mine, theirs) = two_browsers()
  french = at("account.sign_out", fr)
  enter(theirs, french, "Se déconnecter")
  preview(mine, saved_file(theirs))
  expect listed(mine) == ["account.sign_out French: Theirs"]
    and mine.count(css("dialog .alert")) == 0

  is_heard = each(true, false)
  if is_heard {
    enter(open_tab("/"), french, "Déconnexion")
  } else {
    var changed = sample.hiking_app()
    changed.write(place("account.sign_out", fr), "Déconnexion")
    store_table(mine, changed, is_heard: false)
    mine.click("Merge")
  }

  mine.press("enter")
  expect mine.is_visible("Another tab has changed the table, so this preview has started again.")
  expect listed(mine) == ["account.sign_out French: Mine"]
  mine.click("Merge")
  expect text_in(mine, french) == "Déconnexion"
}

test "the file is refused after all if another tab starts a table with another source" {
  tab = open_tab("/")
  enter(tab, at("account.sign_out", fr), "Déconnexion")
  preview(tab, json.encode(sample.hiking_app()))
  store_table(tab, Catalog(Languages("es", "Spanish", :spanish)))
  expect tab.has_text(
    css("dialog .alert"),
    "Another tab has changed the table. That table’s source is English",
  )
  expect not tab.is_visible(role(:button, "Merge"))
}

test "a merge that the browser has no room for still shows, and can be undone" {
  var theirs = sample.hiking_app()
  theirs.write(place("account.sign_out", fr), "Se déconnecter")
  tab = open_tab("/")
  enter(tab, at("trail.parking", fr), "Aire")
  preview(tab, json.encode(theirs))
  tab.set_storage_full(true)
  tab.click("Merge")
  expect text_in(tab, at("account.sign_out", fr)) == "Se déconnecter"
  tab.click("Undo")
  expect text_in(tab, at("account.sign_out", fr)) == ""
    and text_in(tab, at("trail.parking", fr)) == "Aire"
}
