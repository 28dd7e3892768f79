import widgets/dialog
import widgets/toasts
import ../rules/catalog { KeyProblem, Place }
import ../rules/languages { source_id }
import ../rules/phrases { Phrase, Slot }
import ../rules/plurals { Form }
import ../state/dialogs
import ../state/notices
import ../state/selection
import ../state/sharing
import ../state/store

// Adds a phrase, or changes the one whose key is `current`.
pub view PhraseDialog(current: Text?) {
  live existing = store.table.phrases.get(current else "") else Phrase()
  var typed_key: Text = current else ""
  var typed_note: Text? = none
  var ticked: Bool? = none
  var texts = Map<Form, Text>()

  // A setting that wasn't touched stays just as the table has it, which another tab may change.
  live new_key: Text = if @typed_key == current { @typed_key } else { @typed_key.trim() }
  live note: Text = if @typed_note is some(typed) { typed.trim() } else { @existing.note }
  live is_counted = @ticked else @existing.is_counted

  live source = store.languages.at(source_id)
  live forms = Phrase(is_counted: @is_counted).forms(store.languages, source_id)
  live problem = store.table.key_problem(@new_key, @is_counted, current: current)

  fn save() {
    sharing.catch_up_or_cut_off()
    if @problem is not none { return }
    (key, new_note, counted) = (copy @new_key, copy @note, @is_counted)
    if copy current is some(old_key) {
      language = selection.place?.slot.language else source_id
      store.change(table => table.describe_phrase(old_key, key, new_note, counted))
      return dialogs.close_at(Place { phrase: key, slot: Slot { language } })
    }

    wordings =
      @forms.map(form => (Slot { language: source_id, form }, Text(@texts.get(form) else "")))
    store.change(table => {
      table.add_phrase(key, note: new_note, is_counted: counted)
      for (slot, text) in wordings { table.write(Place { phrase: key, slot }, text) }
    })

    dialogs.close_at(Place { phrase: key, slot: Slot { language: source_id } })
  }

  fn delete(key: Str) {
    store.change(table => table.remove_phrase(key))
    toasts.show(notices.with_undo("Deleted {key}.", "Undo brings it back."))
    dialogs.close()
  }

  title = if current is none { "Add a phrase" } else { "Phrase settings" }

  <dialog.AlertDialog aria-label={title} on.close={dialogs.close()}>
    <h2>{title}</h2>
    <form on.submit={save()}>
      <label>
        "Key"
        <input
          autofocus
          aria-label="Key"
          placeholder="map.zoom_in"
          spellcheck="false"
          value={edit @typed_key}
        />
        <small class.danger={@problem is not none and @problem != :blank}>{hint(@problem)}</small>
      </label>
      <label>
        <input type="checkbox" checked={@is_counted} on.change={@ticked = checked}/>
        "Counted, with a cell for each plural form"
      </label>
      if current is none {
        for form in @forms {
          <label>
            if @is_counted { "{@source.name}, {form.name}" } else { "{@source.name} text" }
            <input
              dir="auto"
              placeholder={if @is_counted { `Write {count} for the number` } else { "" }}
              value={@texts.get(form) else ""}
              on.input={@texts[form] = value}
            />
          </label>
        }
      }
      <label>
        "Note for translators"
        <input value={@typed_note else @existing.note} on.input={@typed_note = value}/>
      </label>
      <footer>
        if current is some(key) and @problem != :phrase_is_gone {
          <button type="button" class="danger apart" on.click={delete(key)}>"Delete phrase"</button>
        }
        <button type="button" on.click={dialogs.close()}>"Cancel"</button>
        <button class="primary" disabled={@problem is not none}>"Save"</button>
      </footer>
    </form>
  </dialog.AlertDialog>
}

fn hint(problem: KeyProblem?) -> Text {
  match problem {
    some(:taken) => "Another phrase has this key."
    some(:clashes(other)) => "This and {other} would be exported under the same name."
    some(:phrase_is_gone) => "Another tab has renamed or deleted this phrase."
    else => "The name that your code looks it up by."
  }
}
