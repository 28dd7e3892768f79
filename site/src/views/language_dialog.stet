import widgets/dialog
import ../rules/catalog { Place }
import ../rules/known_languages
import ../rules/languages { Code, Language, LanguageId, Origin, source_id }
import ../rules/phrases { Slot }
import ../state/dialogs
import ../state/selection
import ../state/sharing
import ../state/store
import ./language_fields { NameAndCode, PluralsField }

pub view LanguageDialog() {
  var typed = language_fields.blank
  var is_regional = false
  var upstream: LanguageId = source_id
  var is_regional_chosen = false
  var is_upstream_chosen = false

  live code = Code.of(@typed.code.trim())
  live is_taken = store.languages.has_code(@typed.code.trim())
  live is_ready = @code is not none
    and not @is_taken
    and not @typed.name.is_blank()
    and store.languages.by_id.has(@upstream)

  fn suggest_origin() {
    if @is_upstream_chosen { return }
    parent = known_languages.likely_parent(@typed.code, store.languages)
    if parent is not none or @is_regional { @upstream = parent else source_id }
    if not @is_regional_chosen { @is_regional = parent is not none }
  }

  fn add() {
    sharing.catch_up_or_cut_off()
    if not @is_ready { return }
    origin: Origin = if @is_regional { :regional(@upstream) } else { :translated(@upstream) }
    language = Language {
      code: @code else return,
      name: @typed.name.trim(),
      plurals: @typed.plurals,
      origin,
    }

    id = store.change(table => table.add_language(language))
    phrase = copy (selection.place?.phrase else return dialogs.close())
    dialogs.close_at(Place { phrase, slot: Slot { language: id } })
  }

  <dialog.AlertDialog aria-label="Add a language" on.close={dialogs.close()}>
    <h2>"Add a language"</h2>
    <form on.submit={add()}>
      <NameAndCode typed={edit @typed} is_taken={@is_taken} on.recognize={suggest_origin()}/>
      <label>
        <input type="checkbox" checked={edit @is_regional} on.change={@is_regional_chosen = true}/>
        "Regional, so it inherits until typed over"
      </label>
      relation = if @is_regional { "Inherits from" } else { "Translated from" }
      <label>
        {relation}
        <select aria-label={relation} value={edit @upstream} on.change={@is_upstream_chosen = true}>
          for id in store.languages.in_order() {
            <option value="{id}">{store.languages.at(id).name}</option>
          }
        </select>
      </label>
      if not @is_regional { <PluralsField rule={edit @typed.plurals}/> }
      <footer>
        <button type="button" on.click={dialogs.close()}>"Cancel"</button>
        <button class="primary" disabled={not @is_ready}>"Add"</button>
      </footer>
    </form>
  </dialog.AlertDialog>
}
