// The keys go to the cell that's drawn as selected.
import test_tabs { css, open_tab }
import ../rules/sample { es, fr }
import ./steps { at, start_typing, text_in }

with test_tabs

test "typing goes on in its cell after the window is made narrow" {
  tab = open_tab("/")
  start_typing(tab, at("map.download", fr), "Téléchargez")
  tab.resize(700, 800)
  for key in ["space", "l", "a", "enter"] { tab.press(key) }
  expect text_in(tab, at("map.download", es)) == "Descarga este mapa antes de salir"
  expect text_in(tab, at("map.download", fr)) == "Téléchargez la"
}
