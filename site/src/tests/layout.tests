import test_tabs { BrowserTab, css, open_tab }
import ../rules/fixtures { place }
import ../rules/sample { ar, en, pl }
import ./steps { at, select, text_in, thousand_phrases }
import ./storage_steps { store_table }

with test_tabs

// Whether a cell is wholly inside the grid, and clear of its headings and the source's column.
fn is_in_view(tab: BrowserTab, cell: Str) -> Bool {
  (box, grid) = (tab.bounding_box(css(cell)), tab.bounding_box(css("#grid")))
  corner = tab.bounding_box(css("th:first-child"))
  box.x >= corner.x + corner.width - 1.0
    and box.y >= corner.y + corner.height - 1.0
    and box.x + box.width <= grid.x + grid.width + 1.0
    and box.y + box.height <= grid.y + grid.height + 1.0
}

test "the page fits a phone and a laptop, and each jump lands in view" {
  set_time_limit(120s)
  tab = open_tab("/")
  tab.resize(each(390, 1280), 720)
  expect not tab.overflows_horizontally(css("html"))
  for _ in 0..9 {
    tab.click("Next cell to do")
    expect is_in_view(tab, ".cell.selected")
  }
}

test "selecting the source doesn't scroll away from the language in hand" {
  tab = open_tab("/")
  select(tab, at("trail.parking", ar))
  select(tab, at("trail.parking", en))
  expect is_in_view(tab, at("trail.parking", ar))
}

test "the jump finds the one missing cell among a thousand phrases" {
  set_time_limit(120s)
  var table = thousand_phrases()
  table.write(place("phrase.900", pl), "")
  tab = open_tab("/")
  store_table(tab, table)
  tab.click("Next cell to do")
  expect is_in_view(tab, at("phrase.900", pl))
  for key in ["o", "k", "enter"] { tab.press(key) }
  expect text_in(tab, at("phrase.900", pl)) == "ok"
}

test "nothing that a person presses at random makes the page panic" {
  set_time_limit(120s)
  open_tab("/").run_random_steps(80)
}

test "the side pane goes below the grid and back, and a dragged width doesn't become its height" {
  tab = open_tab("/")
  width = tab.bounding_box(css("aside")).width
  tab.press_in(css("[role=separator][aria-label=Grid]"), "home")
  expect tab.bounding_box(css("aside")).width > width
  tab.resize(700, 800)
  (grid, pane) = (tab.bounding_box(css("#grid")), tab.bounding_box(css("aside")))
  expect pane.y >= grid.y + grid.height and pane.y == 800.0 - 250.0
  tab.resize(1280, 800)
  expect tab.bounding_box(css("aside")).width == width
}
