// Asks for another copy of the table, and previews what merging it would do.
import widgets/dialog
import widgets/toasts
import ../rules/choosing
import ../rules/merging { Choices, Comparison }
import ../state/dialogs
import ../state/notices
import ../state/sharing
import ../state/store
import ./file_dialog { FileDialog }
import ./merge_differences { Differences }
import ./merge_items { Additions, LeftOut }
import ./merge_reasons

pub view MergeDialog() {
  var file = ""
  var comparison: Comparison? = none
  var problem = ""
  var restarts = 0

  fn start(text: Str) {
    sharing.catch_up_or_cut_off()
    (@file, @restarts) = (text, 0)
    compare()
  }

  fn start_again() {
    @restarts += 1
    compare()
  }

  fn compare() {
    @comparison = none
    @comparison = merging.compare(store.table, @file) catch refusal {
      cause = if @restarts > 0 { "Another tab has changed the table. " } else { "" }
      @problem = "{cause}{merge_reasons.of_refusal(refusal)}"
      return
    }
  }

  fn confirm(choices: Choices) {
    previewed = copy (@comparison else return)
    store.change(table => previewed.merge(edit table, choices)) catch _ { return start_again() }
    if store.table == previewed.mine {
      toasts.show("You took nothing from the file, so the table is as it was.")
    } else {
      toasts.show(
        notices.with_undo("The tables were merged.", "Undo takes the merge back."),
        kind: :success,
      )
    }

    dialogs.close()
  }

  task follow_other_tabs {
    restart on store.table

    if @comparison is some(previewed) and previewed.mine != store.table { start_again() }
  }

  if @comparison is some(comparison) {
    <Preview
      key={@restarts}
      comparison={comparison}
      is_restarted={@restarts > 0}
      on.confirm={confirm(value)}
    />
  } else {
    <FileDialog title="Merge a saved table" problem={@problem} on.read={start(value)}>
      "Choose a file from “Save to a file”. You’ll see a preview, and nothing changes until you confirm it."
    </FileDialog>
  }
}

// The focus starts on the title, so a key that was meant for the last preview can't confirm this
// one.
view Preview(comparison: Comparison, is_restarted: Bool, on.confirm: Choices) {
  var choices = choosing.at_start(comparison)
  live is_empty = comparison.is_empty()

  <dialog.AlertDialog class="merge" aria-label="Merge a saved table" on.close={dialogs.close()}>
    <h2 tabindex="-1" autofocus>"Merge a saved table"</h2>
    <div class="sections">
      if is_restarted {
        <p class="alert warning" role="alert">
          "Another tab has changed the table, so this preview has started again."
        </p>
      }
      if @is_empty { <p role="status">"There’s nothing to merge."</p> }
      <LeftOut comparison={comparison}/>
      if not comparison.additions().is_empty() {
        <Additions comparison={comparison} choices={edit @choices}/>
      }
      if not comparison.differences.is_empty() {
        <Differences comparison={comparison} choices={edit @choices}/>
      }
    </div>
    <footer class="row">
      if @is_empty {
        <button class="end" on.click={dialogs.close()}>"Close"</button>
      } else {
        <small class="muted" role="status">
          "Takes {@choices.theirs.size.with_noun("cell", "cells")}"
          if not @choices.ticked.is_empty() {
            " and {@choices.ticked.size.with_noun("addition", "additions")}"
          }
        </small>
        <button class="end" on.click={dialogs.close()}>"Cancel"</button>
        <button class="primary" on.click={on.confirm(@choices)}>"Merge"</button>
      }
    </footer>
  </dialog.AlertDialog>
}
