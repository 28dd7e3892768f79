import test_tabs { css, open_tab }
import ../rules/sample { ar, ca, en, es, fr, fr_ca, pl }
import ./steps { at, has_to_do, is_selected, mark_in, press_keys_for, select, text_in }

with test_tabs

test "Space visits each cell that needs work, and no other, and then goes round again" {
  tab = open_tab("/")
  expect has_to_do(tab, 9)
  for cell in [
    at("map.download", es),
    at("map.download", ar),
    at("share.email", fr_ca),
    at("trail.nearby", ca),
    at("trail.nearby", pl, form: :many),
    at("plan.weekend", ca),
    at("plan.weekend", ar),
    at("account.sign_out", fr),
    at("map.download", fr),
  ] {
    tab.press("space")
    expect is_selected(tab, cell) and tab.is_focused(css(cell))
  }
}

test "doing each cell that the jump finds leaves every language complete" {
  tab = open_tab("/")

  // There are nine to begin with, and rewording the Spanish adds the Catalan that was made from it.
  for _ in 0..10 {
    tab.press("x")
    tab.press("ctrl+enter")
  }

  expect tab.is_visible("All done. Nothing is missing or stale.")
  expect tab.texts(css("th .progress")) == List.filled(8, Text("100%"))
}

test "Ctrl+Enter approves a stale cell as it is, and Space in the editor doesn't jump" {
  tab = open_tab("/")
  tab.press("ctrl+enter")
  expect mark_in(tab, at("map.download", fr)) == "" and is_selected(tab, at("map.download", es))
  for key in ["a", "space", "b", "enter"] { tab.press(key) }
  expect text_in(tab, at("map.download", es)) == "a b"
}

test "each heading counts its own cells, plural forms included" {
  tab = open_tab("/")
  expect tab.texts(css("th .progress"))
    == ["100%", "81%", "72%", "90%", "72%", "91%", "85%", "100%"]
  canadian = "th:nth-child(3) .progress"
  expect tab.name_of(css(canadian)) == "8 up to date, 2 stale, 1 missing"
  whole = tab.bounding_box(css("{canadian} .bar")).width
  elevenths = ["current", "stale", "missing"].map(
    part => (tab.bounding_box(css("{canadian} .{part}")).width * 11.0 / whole).round()
  )
  expect elevenths == [8.0, 2.0, 1.0]
}

test "the help names the jump's key, which works as soon as the help is closed" {
  tab = open_tab("/")
  tab.click("How it works")
  expect tab.has_text(css("dl.shortcuts"), "Space")
  tab.click("Close")
  tab.press("space")
  expect is_selected(tab, at("map.download", es))
}

test "Space still jumps after a click on something that isn't a control" {
  tab = open_tab("/")
  tab.click(css(each("h1", "th:first-child .origin", "aside h2")))
  tab.press("space")
  expect is_selected(tab, at("map.download", es))
}

// README.md shows these steps as its example.
test "a reworded source is followed up in French, and then in the Canadian that was made from it" {
  set_time_limit(120s)
  tab = open_tab("/")
  (french, canadian) = (at("trail.parking", fr), at("trail.parking", fr_ca))
  expect has_to_do(tab, 9)
  select(tab, at("trail.parking", en))
  press_keys_for(tab, "Trailhead")
  tab.press("enter")
  expect has_to_do(tab, 14)
  tab.press("space")
  expect is_selected(tab, french) and mark_in(tab, french) == "Stale"
  expect tab.texts(css("aside del")) == ["Parking lot"]
  expect tab.texts(css("aside ins")) == ["Trailhead"]

  press_keys_for(tab, "Départ du sentier")
  tab.press("enter")
  expect text_in(tab, french) == "Départ du sentier" and mark_in(tab, french) == ""
  expect text_in(tab, canadian) == "Stationnement" and mark_in(tab, canadian) == "Stale"
  expect has_to_do(tab, 14)

  tab.press("space")
  expect is_selected(tab, canadian)
  tab.click("Inherit again")
  expect text_in(tab, canadian) == "Départ du sentier" and mark_in(tab, canadian) == "Inherited"
  expect has_to_do(tab, 13)
  for button in ["Export", "Download fr-CA.json"] { tab.click(button) }
  expect tab.downloads()[0].text().contains(`"trail.parking": "Départ du sentier"`)
}
