// A saved table that can't be read is offered as a file until its owner discards it.
import random
import test_tabs { BrowserTab, css, open_tab, wait }
import ../rules/sample { fr }
import ./steps { at, enter, load_sample, start_typing, text_in }
import ./storage_steps { store_text, stored_text }

with test_tabs

const damaged = `{"languages": é`

fn open_with(saved: Str) -> BrowserTab {
  tab = open_tab("/")
  store_text(tab, saved)
  tab.reload()
  tab
}

// Downloads the file that each warning offers.
fn offered(tab: BrowserTab) -> List<Text> {
  earlier = tab.downloads().size
  for number in 1..=tab.count(css(".unreadable")) {
    tab.click(css(".unreadable:nth-of-type({number}) button", text: "Download it"))
  }

  wait(2s)  // A browser begins only ten downloads at a time.
  tab.downloads()[earlier..].map(file => Text(file.body.utf8() else panic("it's text")))
}

test "a saved table that can't be read is reported" {
  tab = open_tab("/")
  store_text(tab, "damaged")
  expect tab.has_text(css(".alert"), "can’t be read")
}

test "the warning and its file outlast an edit and a reload, until a discard is confirmed" {
  tab = open_with(damaged)
  expect tab.has_text(css("[role=alert]"), "can’t be read, so this is the sample.")
  enter(tab, at("trail.parking", fr), "Aire")
  tab.reload()
  expect text_in(tab, at("trail.parking", fr)) == "Aire" and offered(tab) == [damaged]
  expect not tab.has_text(css(".unreadable"), "sample")

  for button in ["Discard it…", "Cancel"] { tab.click(button) }
  expect offered(tab) == [damaged]
  for button in ["Discard it…", "Discard"] { tab.click(button) }
  expect offered(tab) == []
  tab.reload()
  expect text_in(tab, at("trail.parking", fr)) == "Aire" and offered(tab) == []
}

type Step = type_in | fail_to_save | undo | reload | load_sample | damage | unheard_damage | discard

// These are shuffled and not generated, since hundreds of sessions would take minutes.
test "after any step, just the texts that haven't been discarded are offered" {
  set_time_limit(240s)
  var rng = random.new(each(1, 2, 3, 4)), steps = List<Step>()
  for _ in 0..2 { steps.extend(Step.all) }
  rng.shuffle(edit steps)
  tab = open_with(damaged)
  var kept: List<Text> = [damaged]
  for i, step in steps {
    if step is :damage | :unheard_damage {
      // The page keeps a text only from its own saves, so one comes before the next damage.
      enter(tab, at("trail.parking", fr), "Avant {i}")
      store_text(tab, "damage {i}", is_heard: step == :damage)
      kept.push("damage {i}")
    }

    tab.set_storage_full(step == :fail_to_save)
    match step {
      :damage => {}
      :type_in | :fail_to_save | :unheard_damage => enter(tab, at("trail.parking", fr), "Aire {i}")
      :undo => tab.press("ctrl+z")
      :reload => tab.reload()
      :load_sample => load_sample(tab)
      :discard => if offered(tab).first() is some(first) {
        shown = text_in(tab, at("trail.parking", fr))
        tab.click(css(".unreadable:first-of-type button", text: "Discard it…"))
        tab.click("Discard")
        kept.retain(text => text != first)
        expect text_in(tab, at("trail.parking", fr)) == shown
      }
    }

    tab.set_storage_full(false)
    expect offered(tab).sorted() == kept.sorted()
    if text_in(tab, at("trail.parking", fr)) != "Parking" {
      expect not tab.screen().contains("this is the sample")
    }
  }
}

test "the file has the stored text, character for character, before and after an edit" {
  set_time_limit(120s)
  text = each("", "null", "\u{feff} \{\"a\":\t\"\\u00e9\"}\r\n\u{0}e\u{301} 🥾\n")
  tab = open_with(text)
  expect offered(tab) == [text]
  enter(tab, at("trail.parking", fr), "Aire")
  expect offered(tab) == [text]
}

test "a table that's discarded before any edit doesn't come back" {
  tab = open_with(damaged)
  for button in ["Discard it…", "Discard"] { tab.click(button) }
  if each(false, true) { enter(tab, at("trail.parking", fr), "Aire") }
  tab.reload()
  expect offered(tab) == []
}

test "a discard takes nothing that another tab saved while it was asking" {
  asking = open_with(damaged)
  other = open_tab("/")
  asking.click("Discard it…")
  enter(other, at("trail.parking", fr), "Aire")
  store_text(other, "more damage")
  enter(other, at("trail.parking", fr), "Garage")
  asking.click("Discard")
  for tab in [asking, other] {
    expect offered(tab) == ["more damage"] and text_in(tab, at("trail.parking", fr)) == "Garage"
  }
}

test "one that leaves no room for an edit is kept, and discarding it saves that edit" {
  set_time_limit(120s)
  large = "x".repeat(3_500_000)
  tab = open_with(large)
  enter(tab, at("trail.parking", fr), "Aire")
  expect tab.is_visible("Your changes couldn't be saved on this device.")
  expect offered(tab) == [large] and not tab.has_text(css(".unreadable"), "sample")
  for button in ["Discard it…", "Discard"] { tab.click(button) }
  tab.reload()
  expect text_in(tab, at("trail.parking", fr)) == "Aire" and offered(tab) == []
}

test "the warning's buttons work in the middle of the first edit, which rewords it" {
  set_time_limit(120s)
  tab = open_with(damaged)
  tab.resize(each(390, 700), 800)
  start_typing(tab, at("trail.parking", fr), "Aire")
  expect offered(tab) == [damaged] and text_in(tab, at("trail.parking", fr)) == "Aire"
  expect not tab.overflows_horizontally(css("html"))
}

test "a discard doesn't store the table of a tab that another has saved over" {
  tab = open_tab("/")
  tab.set_storage_full(true)
  enter(tab, at("trail.parking", fr), "Aire")
  tab.set_storage_full(false)
  store_text(tab, damaged)
  for button in ["Discard it…", "Discard"] { tab.click(button) }
  expect stored_text(tab) is none and offered(tab) == []
  expect text_in(tab, at("trail.parking", fr)) == "Aire"
}
