import widgets/toasts
import ../rules/importing { Outcome, Refusal }
import ../rules/languages { LanguageId, source_id }
import ../state/dialogs
import ../state/store
import ./file_dialog { FileDialog }

pub view ImportDialog(id: LanguageId) {
  var language = store.languages.at(id)
  var problem = ""

  fn import_file(file: Str) {
    texts = importing.read(file) catch refusal {
      @problem = explain(refusal)
      return
    }

    code = copy @language.code
    outcome = store.change(
      table => some(importing.take_texts(edit table, try table.languages.id_of(code), texts))
    ) else {
      @problem = "Another tab removed {@language.name}, so nothing was imported."
      return
    }

    toasts.show(
      summary(outcome),
      kind: if outcome.skipped.is_empty() { :success } else { :warning },
      duration: 10s,
    )
    dialogs.close()
  }

  <FileDialog title="Import {@language.name}" problem={@problem} on.read={import_file(value)}>
    if id == source_id {
      "New keys become phrases, and a changed text marks its translations stale."
    } else {
      "Each text that differs from the grid replaces it, and counts as approved."
    }
  </FileDialog>
}

fn explain(refusal: Refusal) -> Text {
  match refusal {
    :not_an_object => "That isn’t a JSON file of keys and texts."
    :not_a_text(name) => "“{name}” isn’t a text, so nothing was imported."
    :repeated(name) => "“{name}” is repeated, so nothing was imported."
  }
}

fn summary(outcome: Outcome) -> Text {
  counts =
    "{outcome.changed.with_noun("cell", "cells")} changed, {outcome.unchanged} already the same."
  first = outcome.skipped.first() else return counts
  "{counts} Skipped {outcome.skipped.size} with no cell here, starting with {first}."
}
