// The keys go to the cell that's drawn as selected.
import test_tabs { css, open_tab }
import ../rules/sample { es, fr }
import ./steps { at, remove_language, start_typing, text_in }

with test_tabs

test "typing goes on in its cell after the window is made narrow" {
  tab = open_tab("/")
  start_typing(tab, at("map.download", fr), "Téléchargez")
  tab.resize(700, 800)
  for key in ["space", "l", "a", "enter"] { tab.press(key) }
  expect text_in(tab, at("map.download", es)) == "Descarga este mapa antes de salir"
  expect text_in(tab, at("map.download", fr)) == "Téléchargez la"
}

type Upset = narrowing | widening | tab_out_of_search | click_out_of_search | removing_a_language

test "whatever takes the focused element away, the selected cell gets the focus" {
  set_time_limit(120s)
  upset = Upset.all[each(0..Upset.all.size)]
  tab = open_tab("/")
  if upset is :tab_out_of_search | :click_out_of_search {
    tab.type("Search", "cette")
    start_typing(tab, at("map.download", fr), "Téléchargez")
  }

  match upset {
    :narrowing => tab.resize(700, 800)
    :widening => for width in [700, 1280] { tab.resize(width, 800) }
    :tab_out_of_search => tab.press("tab")
    :click_out_of_search => tab.click(css(at("map.download", es)))
    :removing_a_language => remove_language(tab, "Polish")
  }

  expect tab.is_focused(css(".cell.selected"))
}

test "making the window narrow doesn't take the focus from the search" {
  tab = open_tab("/")
  tab.type("Search", "map")
  tab.resize(700, 800)
  expect tab.is_focused("Search")
}
