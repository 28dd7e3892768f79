import diff
import icons { Icon }
import ../rules/catalog { Place }
import ../rules/cells { Cell }
import ../rules/phrases { Phrase }
import ../rules/review
import ../state/editor
import ../state/keys
import ../state/listing
import ../state/pointer
import ../state/selection
import ../state/store
import ./wording { Wording }

pub view CellView(place: Place, phrase: Phrase, cell: Cell) {
  live is_selected = selection.place == place

  <div
    id={listing.cell_id(place)}
    class="cell is-{cell.state.name} {pointer.hears_presses}"
    class.inherited={cell.is_inherited}
    class.selected={@is_selected}
    tabindex={if @is_selected { 0 } else { -1 }}
    on.mousedown={pointer.press_cell(place, event)}
    on.focus={editor.resume()}
    on.keydown={if event.target_is_self { keys.press_on_cell(event) }}
    on.paste={if not event.in_text_field { keys.paste(event) }}
  >
    if phrase.is_counted { <small class="form">{cell.slot.form.name}</small> }
    <div class="content">
      if @is_selected and editor.draft is some(draft) {
        <Editor draft={draft}/>
      } else {
        if cell.state != :missing { <Wording text={cell.text}/> }
        <Mark cell={cell}/>
        if cell.state == :changed { <ChangedWords phrase={phrase} cell={cell}/> }
      }
    </div>
  </div>
}

view Editor(draft: editor.Draft) {
  language = store.languages.by_id.get(draft.seen.place.slot.language) else return

  <textarea
    id={editor.field_id}
    rows="1"
    dir="auto"
    lang={language.code}
    aria-label="{draft.seen.place.phrase} in {language.name}"
    value={draft.text}
    on.mousedown={pointer.press_editor(event)}
    on.input={editor.set_text(value)}
    on.keydown={keys.press_in_editor(event)}
  ></textarea>
}

view ChangedWords(phrase: Phrase, cell: Cell) {
  change = review.change_behind(phrase, store.languages, cell.slot) else return

  <small class="changed-words">
    for i, segment in diff.words(change.before, change.after) key i {
      if segment.kind == :removed { <del dir="auto">{segment.text}</del> }
      if segment.kind == :added { <ins dir="auto">{segment.text}</ins> }
    }
  </small>
}

// Says in words what a cell's color says.
pub view Mark(cell: Cell) {
  match cell.state {
    :missing if cell.is_inherited => <small class="mark">"Nothing to inherit"</small>
    :missing => <small class="mark missing"><Icon name={icons.circle_dashed}/>"Missing"</small>
    :changed => <small class="mark stale"><Icon name={icons.triangle_alert}/>"Stale"</small>
    :waiting => <small class="mark stale"><Icon name={icons.hourglass}/>"Stale upstream"</small>
    :current if cell.is_inherited => <small class="mark">
      <Icon name={icons.corner_down_right}/>"Inherited"
    </small>
    :current => if store.languages.parent(cell.slot.language) is not none {
      <small class="mark regional"><Icon name={icons.map_pin}/>"Regional"</small>
    }
  }
}
