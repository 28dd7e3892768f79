// Where the keys take the selection, among the rows and columns that are showing.
import ./catalog { Catalog, Place }
import ./languages { LanguageId }
import ./meaning
import ./phrases { Slot }

pub data Area { phrases: List<Text>, languages: List<LanguageId> }

pub type Direction = up | down | left | right

pub fn Area.has(self, place: Place) -> Bool {
  @phrases.has(place.phrase) and @languages.has(place.slot.language)
}

// Where the selection is, given where it was put. It keeps as much of that place as still shows.
pub fn Area.nearest(self, table: Catalog, to: Place) -> Place? {
  var place = to
  if not @phrases.has(to.phrase) { place.phrase = try @phrases.first() }
  if not @languages.has(to.slot.language) { place.slot.language = try @languages.first() }
  if table.cell(place) is none { place.slot.form = :other }
  place
}

// Every cell, row by row. A language comes after the one that it's translated from, so in this
// order a text is put right before its translations are.
pub fn Area.places(self, table: Catalog) -> List<Place> {
  // The jump can't miss a cell that's showing, or land on one that isn't.
  claim every place: Place {
    if @has(place) and meaning.has_cell(table, place) { result.has(place) }
  }

  claim every place in result { @has(place) }

  var places = List<Place>()
  for key in @phrases {
    phrase = table.phrases.get(key) else continue
    for language in @languages {
      for form in phrase.forms(table.languages, language) {
        places.push(Place { phrase: key, slot: Slot { language, form } })
      }
    }
  }

  places
}

// The cell beside this one, or none at the edge. Up and down go through each plural form, and left
// and right keep to the same form if the next language has it.
pub fn Area.beside(self, table: Catalog, from: Place, direction: Direction) -> Place? {
  step = if direction is :up | :left { -1 } else { 1 }
  if direction is :up | :down {
    column = Area { phrases: @phrases, languages: [from.slot.language] }.places(table)
    return column.get((try column.find(from)) + step)
  }

  language = try @languages.get((try @languages.find(from.slot.language)) + step)
  @nearest(table, Place { ..from, slot: Slot { ..from.slot, language } })
}

pub fn needs_work(table: Catalog, place: Place) -> Bool {
  claim result
    == (meaning.has_cell(table, place)
      and table.phrases.get(place.phrase) is some(phrase)
      and meaning.needs_work(phrase, table.languages, place.slot))

  table.cell(place) is some(cell) and cell.needs_work()
}

// The position of the first cell from `start` on that needs work, going round to the top at the
// end.
pub fn next_work(table: Catalog, places: [Place], start: Size) -> Size? {
  require start <= places.size
  claim (result is none) == not places.any(place => needs_work(table, place))
  claim if result is some(found) { found < places.size and needs_work(table, places[found]) }

  // No cell that needs work is jumped over.
  claim if result is some(found) {
    every i in 0..places.size {
      is_passed = if found >= start { start <= i < found } else { i >= start or i < found }
      not (is_passed and needs_work(table, places[i]))
    }
  }

  for i in start..places.size {
    if needs_work(table, places[i]) { return i }
  }

  for i in 0..start {
    if needs_work(table, places[i]) { return i }
  }

  none
}
