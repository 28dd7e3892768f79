import browser
import icons { Icon }
import uploads
import widgets/dialog
import widgets/toasts
import ../rules/importing { Outcome, Refusal }
import ../rules/languages { LanguageId, source_id }
import ../state/dialogs
import ../state/store

pub view ImportDialog(id: LanguageId) {
  var language = store.languages.at(id)
  var problem = ""

  fn import_file(file: Str) {
    texts = importing.read(file) catch refusal {
      @problem = explain(refusal)
      return
    }

    code = copy @language.code
    outcome = store.change(
      table => some(importing.take_texts(edit table, try table.languages.id_of(code), texts))
    ) else {
      @problem = "Another tab removed {@language.name}, so nothing was imported."
      return
    }

    toasts.show(
      summary(outcome),
      kind: if outcome.skipped.is_empty() { :success } else { :warning },
      duration: 10s,
    )
    dialogs.close()
  }

  <FileDialog title="Import {@language.name}" problem={@problem} on.read={import_file(value)}>
    if id == source_id {
      "New keys become phrases, and a changed text marks its translations stale."
    } else {
      "Each text that differs from the grid replaces it, and counts as approved."
    }
  </FileDialog>
}

fn explain(refusal: Refusal) -> Text {
  match refusal {
    :not_an_object => "That isn’t a JSON file of keys and texts."
    :not_a_text(name) => "“{name}” isn’t a text, so nothing was imported."
    :repeated(name) => "“{name}” is repeated, so nothing was imported."
  }
}

fn summary(outcome: Outcome) -> Text {
  counts =
    "{outcome.changed.with_noun("cell", "cells")} changed, {outcome.unchanged} already the same."
  first = outcome.skipped.first() else return counts
  "{counts} Skipped {outcome.skipped.size} with no cell here, starting with {first}."
}

// Asks for a file, and sends its text. One that isn't text is sent as empty, which no reader
// accepts.
pub view FileDialog(title: Str, problem: Str, children: view(), on.read: Text) {
  action read(files: List<File>) {
    skip if running

    file = files.first() else return
    text = await Files.read_text(file)
    on.read(text else "")
  }

  <dialog.Dialog aria-label={title} on.close={dialogs.close()}>
    <h2>{title}</h2>
    <p>children()</p>
    <uploads.DropZone class="empty" on.files={read(value)}>
      <Icon name={icons.upload}/>
      <p>"Drop a JSON file here"</p>
      <uploads.FileButton accept=".json" multiple={false} on.files={read(value)}>
        "Choose a file"
      </uploads.FileButton>
    </uploads.DropZone>
    if not problem.is_empty() { <p class="alert danger" role="alert">{problem}</p> }
    <footer class="row"><button class="end" on.click={dialogs.close()}>"Cancel"</button></footer>
  </dialog.Dialog>
}
