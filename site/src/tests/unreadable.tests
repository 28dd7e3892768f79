// A saved table that can't be read is offered as a file until its owner discards it.
import test_tabs { BrowserTab, css, open_tab }
import ../rules/sample { fr }
import ./steps { at, enter, text_in }

with test_tabs

const damaged = `{"languages": é`

fn open_with(saved: Str) -> BrowserTab {
  tab = open_tab("/")
  tab.store(:unsent, "catalog", saved)
  tab.reload()
  tab
}

// Downloads the file that each warning offers.
fn offered(tab: BrowserTab) -> List<Text> {
  earlier = tab.downloads().size
  for number in 1..=tab.count(css(".unreadable")) {
    tab.click(css(".unreadable:nth-of-type({number}) button", text: "Download it"))
  }

  tab.downloads()[earlier..].map(file => Text(file.body.utf8() else panic("it's text")))
}

test "the warning and its file outlast an edit and a reload, until a discard is confirmed" {
  tab = open_with(damaged)
  expect tab.has_text(css("[role=alert]"), "can’t be read, so this is the sample.")
  enter(tab, at("trail.parking", fr), "Aire")
  tab.reload()
  expect text_in(tab, at("trail.parking", fr)) == "Aire" and offered(tab) == [damaged]
  expect not tab.has_text(css(".unreadable"), "sample")

  for button in ["Discard it…", "Cancel"] { tab.click(button) }
  expect offered(tab) == [damaged]
  for button in ["Discard it…", "Discard"] { tab.click(button) }
  expect offered(tab) == []
  tab.reload()
  expect text_in(tab, at("trail.parking", fr)) == "Aire" and offered(tab) == []
}
