// The bars above the grid.
import icons { Icon }
import extra/data_table
import widgets/shortcuts
import ../rules/languages { source_id }
import ../state/commands
import ../state/dialogs
import ../state/history
import ../state/listing
import ../state/selection
import ../state/sharing
import ../state/work
import ./table_menu { TableMenu }

pub view Masthead() {
  <header class="masthead">
    <span class="logo"><Icon name={icons.languages}/></span>
    <h1>"Phrasebook"</h1>
    <p class="tagline">"Edit a source phrase, and see which translations go stale."</p>
    <button
      class="ghost icon"
      aria-label="Undo"
      data-tip="Undo"
      disabled={not history.can_undo}
      on.click={commands.travel(:back)}
    >
      <Icon name={icons.undo_2}/>
    </button>
    <button
      class="ghost icon"
      aria-label="Redo"
      data-tip="Redo"
      disabled={not history.can_redo}
      on.click={commands.travel(:forward)}
    >
      <Icon name={icons.redo_2}/>
    </button>
    <button
      class="ghost icon"
      aria-label="How it works"
      data-tip="How it works"
      on.click={dialogs.open(:help)}
    >
      <Icon name={icons.circle_question_mark}/>
    </button>
    <TableMenu/>
    <button
      aria-label="Export"
      on.click={dialogs.open(:export(selection.place?.slot.language else source_id))}
    >
      <Icon name={icons.download}/><span class="wide-only">"Export"</span>
    </button>
  </header>
}

pub view Toolbar() {
  <div class="toolbar">
    <div class="search"><data_table.Search table={listing.table} label="Search"/></div>
    <label class="only-work">
      <input
        type="checkbox"
        role="switch"
        checked={listing.is_only_work}
        on.change={listing.set_only_work(checked)}
      />
      "Only to do"
    </label>
    <data_table.ColumnChooser table={listing.table}/>
    <button class="ghost" aria-label="Add a phrase" on.click={dialogs.open(:phrase(none))}>
      <Icon name={icons.plus}/>"Phrase"
    </button>
    <button class="ghost" aria-label="Add a language" on.click={dialogs.open(:language)}>
      <Icon name={icons.plus}/>"Language"
    </button>
    <button class="primary next" aria-label="Next cell to do" on.click={work.go_to_next()}>
      if work.in_view == 0 {
        <Icon name={icons.check}/>
        "Nothing to do"
      } else {
        "Next of {work.in_view.with_commas()} to do"
      }
      <span class="wide-only"><shortcuts.KeyCaps keys="space"/></span>
    </button>
  </div>
}

pub view CutOffWarning() {
  if sharing.is_cut_off {
    <p class="alert danger cut-off" role="alert">
      "Another tab has saved, so this one can’t store its changes. To keep them, choose “Save to a file” in the Table menu, then reload and merge that file."
    </p>
  }
}
