import extra/data_table
import ../rules/catalog { Place }
import ../rules/cells
import ../rules/languages { LanguageId, source_id }
import ../rules/phrases { Slot }
import ../state/commands
import ../state/dialogs
import ../state/listing
import ../state/pointer
import ../state/store
import ./cell { CellView }
import ./heading { Heading }

pub view Grid() {
  <data_table.Table
    id="grid"
    class="pin-first"
    table={listing.table}
    label="Translations"
    empty="There are no phrases yet. Add one above, or import a JSON file from the Table menu."
    cards={false}
    on.keydown={if event.target_is_self { commands.press(event, true) }}
    style.--source-width="{listing.source_width}px"
  >
    view header(_, column) {
      <Heading id={listing.language_in(column.field)} width={column.width else 0}/>
    }
    view cell(row, field) {
      <PhraseCells phrase_key={row.phrase} language={listing.language_in(field)}/>
    }
  </data_table.Table>
}

view PhraseCells(phrase_key: Str, language: LanguageId) {
  phrase = store.table.phrases.get(phrase_key) else return

  // Beside plural cells, blank space belongs to none of them.
  blank_space: Literal = if phrase.is_counted { "" } else { pointer.hears_presses_near_editor }

  <div
    class="cells {blank_space} {pointer.buttons_end_edit}"
    class.counted={phrase.is_counted}
    on.mousedown={
      if event.target_is_self and not phrase.is_counted {
        pointer.press_below_cell(Place { phrase: phrase_key, slot: Slot { language } }, event)
      }
    }
  >
    for cell in cells.in_language(phrase, store.languages, language) {
      <CellView place={Place { phrase: phrase_key, slot: cell.slot }} phrase={phrase} cell={cell}/>
    }
    if language == source_id {
      <button
        class="plain phrase-key"
        tabindex="-1"
        on.click={dialogs.open(:phrase(Text(phrase_key)))}
      >
        {phrase_key}
      </button>
    }
  </div>
}
