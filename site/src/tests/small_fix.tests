import test_tabs { BrowserTab, css, open_tab }
import ../rules/sample { ar, ca, en, en_gb, es, fr, fr_ca, pl }
import ./steps { at, enter, exported, has_to_do, mark_in, select, start_typing, text_in }
import ./storage_steps { stored_text }

with test_tabs

const button = "Save as a small fix"
const keys = "ctrl+shift+enter"

fn fix(tab: BrowserTab, cell: Str, text: Str) {
  start_typing(tab, cell, text)
  tab.press(keys)
}

// Each one's text, without the button that dismisses it.
fn notices(tab: BrowserTab) -> List<Text> {
  tab.texts(css("[data-kind]")).map(text => text.replace(" ×", ""))
}

fn stale_in_row(tab: BrowserTab, phrase: Str) -> Int {
  tab.count(css(".cell[id$='-{phrase}'] .mark.stale"))
}

test "a fix leaves nothing to review, keeps the selection, and is one step of Undo" {
  set_time_limit(120s)
  tab = open_tab("/")
  english = at("trail.parking", en)
  expect not tab.is_visible(button)
  start_typing(tab, english, "Parking Lot")
  if each(true, false) { tab.click(button) } else { tab.press(keys) }
  expect text_in(tab, english) == "Parking Lot" and tab.is_focused(css("{english}.selected"))
  expect stale_in_row(tab, "trail.parking") == 0 and has_to_do(tab, 9)
  regional = [fr_ca, en_gb].map(id => at("trail.parking", id))
  expect regional.map(cell => text_in(tab, cell)) == ["Stationnement", "Car park"]
  expect regional.map(cell => mark_in(tab, cell)) == ["Regional", "Regional"]
  expect notices(tab) == ["5 cells were spared a review."]

  tab.click("Undo")
  expect text_in(tab, english) == "Parking lot" and stale_in_row(tab, "trail.parking") == 0
  expect tab.is_disabled("Undo")
  tab.click("Redo")
  expect text_in(tab, english) == "Parking Lot" and stale_in_row(tab, "trail.parking") == 0

  tab.click("Undo")
  enter(tab, english, "Parking Lot")
  expect stale_in_row(tab, "trail.parking") == 7 and has_to_do(tab, 14)
}

test "a fix outlasts a reload, and a later edit is compared with the corrected text" {
  set_time_limit(120s)
  tab = open_tab("/")
  fix(tab, at("trail.parking", en), "Parking Lot")
  tab.reload()
  expect stale_in_row(tab, "trail.parking") == 0
  enter(tab, at("trail.parking", en), "Trailhead")
  expect has_to_do(tab, 14) and mark_in(tab, at("trail.parking", fr)) == "Stale"
  select(tab, at("trail.parking", fr))
  expect tab.texts(css("aside del")) == ["Parking Lot"]
  expect tab.texts(css("aside ins")) == ["Trailhead"]
}

test "a fix of a translation spares those made from it, and a region keeps its own text" {
  set_time_limit(120s)
  tab = open_tab("/")
  fix(tab, at("home.greeting", es), `¡Hola de nuevo, {name}!`)
  expect mark_in(tab, at("home.greeting", ca)) == ""
  expect notices(tab) == ["1 cell was spared a review."]

  tab.reload()
  fix(tab, at("plan.weekend", fr), "Prévoir une randonnée ce weekend")
  canadian = at("plan.weekend", fr_ca)
  expect text_in(tab, canadian) == "Prévoir une randonnée cette fin de semaine"
  expect mark_in(tab, canadian) == "Regional" and notices(tab) == ["1 cell was spared a review."]
}

test "a fix of a plural form spares every form that was made from it" {
  set_time_limit(120s)
  tab = open_tab("/")
  fix(tab, at("trail.nearby", en), `{count} trails nearby.`)
  expect notices(tab) == ["11 cells were spared a review."]
  expect stale_in_row(tab, "trail.nearby") == 0
  expect mark_in(tab, at("trail.nearby", ca)) == "Missing"
  expect mark_in(tab, at("trail.nearby", pl, form: :many)) == "Missing"
  expect exported(tab, "en-GB").get("trail.nearby_other") == `{count} trails nearby.`
}

test "a fix spares the translations of a cell that inherits it" {
  set_time_limit(120s)
  tab = open_tab("/")
  tab.click("Add a language")
  tab.type("Name", "German")
  tab.type("Translated from", "English (UK)")
  tab.press_in("Code", "enter")
  german = at("account.sign_out", en_gb + 1)
  enter(tab, german, "Abmelden")
  expect tab.is_visible("Up to date with English (UK).")

  fix(tab, at("account.sign_out", en), "Sign Out")
  british = at("account.sign_out", en_gb)
  expect text_in(tab, british) == "Sign Out" and mark_in(tab, british) == "Inherited"
  expect mark_in(tab, german) == "" and mark_in(tab, at("account.sign_out", fr)) == "Missing"
  expect notices(tab) == ["4 cells were spared a review."]
}

test "a stale cell that's fixed is still stale, and there's no notice if none was spared" {
  tab = open_tab("/")
  arabic = at("map.download", ar)
  fixed = "{text_in(tab, arabic)}."
  fix(tab, arabic, fixed)
  expect text_in(tab, arabic) == fixed and mark_in(tab, arabic) == "Stale" and notices(tab) == []
}

test "with no text of its own, or an empty or unchanged editor, there's nothing to fix" {
  set_time_limit(120s)
  tab = open_tab("/")
  for (cell, text) in [
    (at("account.sign_out", fr), "Déconnexion"),
    (at("trail.favorite", fr_ca), "Favori"),
    (at("trail.parking", en), ""),
    (at("trail.parking", en), "Parking lot"),
  ] {
    start_typing(tab, cell, text)
    expect tab.is_disabled(button)
    tab.press(keys)
    expect tab.value(css("#editor")) == text and tab.is_focused(css("#editor"))

    // A press anywhere else would save the edit.
    tab.point_at(css(".small-fix"), 20.0, 10.0)
    tab.pointer_down()
    tab.pointer_up()
    expect tab.value(css("#editor")) == text and tab.is_focused(css("#editor"))
    expect stored_text(tab) is none and notices(tab) == []
    tab.press("escape")
  }
}

test "the keys save nothing from another text field, but do from a button" {
  tab = open_tab("/")
  start_typing(tab, at("trail.parking", en), "Parking Lot")
  tab.focus("Search")
  tab.press(keys)
  expect stored_text(tab) is none
  tab.focus(button)
  tab.press(keys)
  expect notices(tab) == ["5 cells were spared a review."]
}

test "on a phone, the button shows without scrolling the pane" {
  tab = open_tab("/")
  tab.resize(360, 640)
  start_typing(tab, at("map.download", fr), "Téléchargez")
  box = tab.bounding_box(button)
  expect box.x + box.width <= 360.0 and box.y + box.height <= 640.0
}

test "the help explains a small fix, and gives its keys" {
  tab = open_tab("/")
  tab.click("How it works")
  expect tab.has_text(css("dl.shortcuts"), button) and tab.has_text(css(".legend"), button)
}
