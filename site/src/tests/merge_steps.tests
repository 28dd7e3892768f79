// Steps and questions that the tests of merging share.
import test_tabs { BrowserTab, css, open_tab }
import ./steps { drop }

// Mine and theirs, each with the fresh sample.
pub fn two_browsers() -> (BrowserTab, BrowserTab) {
  (open_tab("/"), open_tab("/", browser: "translator"))
}

pub fn preview(tab: BrowserTab, file: [u8]) {
  tab.click("Table")
  tab.click("Merge a saved table…")
  drop(tab, "phrasebook.json", file)
}

// Each listed cell, with the side that's chosen.
pub fn listed(tab: BrowserTab) -> List<Text> {
  cells = tab.texts(css("#differences .which"))
  sides = tab.texts(css("#differences :checked + .body .side"))
  List.filled_by(cells.size, i => "{cells[i].replace("\n", " ")}: {sides[i]}")
}

// A selector for one side of a listed cell, counting from 1.
pub fn choice(row: Int, side: Str) -> Text { "#differences tbody tr:nth-of-type({row}) .{side}" }
