// A tab whose save has failed never erases what another tab has saved.
import json
import test_tabs { BrowserTab, css, open_tab }
import ../rules/catalog { Catalog }
import ../rules/sample { es, fr }
import ./merge_steps { saved_file }
import ./steps { at, enter, import_into, text_in }

with test_tabs

fn is_warned(tab: BrowserTab) -> Bool {
  tab.is_visible(
    "Another tab has saved, so this one can’t store its changes. To keep them, choose “Save to a file” in the Table menu, then reload and merge that file."
  )
}

fn import_too_much(tab: BrowserTab) {
  texts = Map.of(List.filled_by(5400, i => i), i => ("big.{i}", "x".repeat(1000)))
  import_into(tab, "English", json.encode(texts))
  expect tab.is_visible("Your changes couldn't be saved on this device.")
}

fn load_sample(tab: BrowserTab) {
  for button in ["Table", "Load the sample…", "Load"] { tab.click(button) }
}

test "once another tab has saved, one with an import that didn't fit stores nothing until a reload" {
  set_time_limit(240s)
  (full, other) = (open_tab("/"), open_tab("/"))
  (sign_out, parking) = (at("account.sign_out", fr), at("trail.parking", fr))
  import_too_much(full)
  enter(other, sign_out, "Déconnexion")
  stored = other.stored(:unsent, "catalog")
  full.press("ctrl+z")
  expect other.stored(:unsent, "catalog") == stored
  expect is_warned(full) and full.is_disabled("Undo")

  enter(full, parking, "Aire")
  expect text_in(full, parking) == "Aire" and full.is_disabled("Undo")
  expect json.decode<Catalog>(saved_file(full)).phrases.count((key, _) => key.starts_with("big."))
    == 5400
  load_sample(full)
  expect is_warned(full) and not is_warned(other)
  other.reload()
  expect text_in(other, sign_out) == "Déconnexion" and other.stored(:unsent, "catalog") == stored

  full.reload()
  expect text_in(full, sign_out) == "Déconnexion" and not is_warned(full)
  enter(full, parking, "Aire")
  expect text_in(other, parking) == "Aire"
}

test "if no other tab has saved, Undo takes that import back, and the next edit is stored" {
  set_time_limit(240s)
  (full, other) = (open_tab("/"), open_tab("/"))
  import_too_much(full)
  other.reload()
  full.click("Undo")
  expect not is_warned(full) and full.count(css(".phrase-key")) == 9
  enter(full, at("trail.parking", es), "Zona")
  full.reload()
  expect text_in(full, at("trail.parking", es)) == "Zona"
}
