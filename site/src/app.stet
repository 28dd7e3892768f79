import extra/panes { Pane, Panes }
import widgets/dialog
import widgets/toasts
import widgets/tooltips
import ./state/commands
import ./state/dialogs
import ./state/screen
import ./state/selection
import ./state/unreadable
import ./views/bars { CutOffWarning, Masthead, Toolbar }
import ./views/export_dialog { ExportDialog }
import ./views/grid { Grid }
import ./views/help_dialog { HelpDialog }
import ./views/import_dialog { ImportDialog }
import ./views/inspector { Inspector }
import ./views/language_dialog { LanguageDialog }
import ./views/merge_dialog { MergeDialog }
import ./views/phrase_dialog { PhraseDialog }
import ./views/table_menu { NewTableDialog, OpenTableDialog }
import ./views/unreadable_tables { UnreadableTables }

// An unreadable table is discarded only once its owner has confirmed that.
claim before unreadable.discard(_) { dialog.confirm returned true }

view Page() {
  task focus_first_cell { selection.refocus() }

  <main class="app" on.keydown={commands.press(event, event.target_is_self)}>
    <Masthead/>
    <Toolbar/>
    <CutOffWarning/>
    <UnreadableTables/>
    <Workspace/>
    <CurrentDialog/>
    <dialog.ConfirmDialog/>
    <toasts.ToastList/>
    <tooltips.Tooltips/>
  </main>
}

const side_by_side = [
  Pane { label: "Grid", least: 320 },
  Pane { label: "Selected cell", size: 320, least: 260, collapses: true },
]

const stacked = [
  Pane { label: "Grid", least: 120 },
  Pane { label: "Selected cell", size: 250, least: 80, collapses: true },
]

// The panes have no `key`, since drawing them afresh would take the focus from the grid.
view Workspace() {
  var sizes = List<Int>()

  task forget_sizes {
    restart on screen.is_narrow

    @sizes = []
  }

  <div class="workspace">
    <Panes
      sizes={edit @sizes}
      panes={if screen.is_narrow { stacked } else { side_by_side }}
      is_stacked={screen.is_narrow}
    >
      view pane(index) {
        if index == 0 { <Grid/> } else { <Inspector/> }
      }
    </Panes>
  </div>
}

view CurrentDialog() {
  current = dialogs.current else return

  match current {
    :export(language) => <ExportDialog first={language}/>
    :import_into(language) => <ImportDialog id={language}/>
    :help => <HelpDialog/>
    :language => <LanguageDialog/>
    :open_table => <OpenTableDialog/>
    :merge_table => <MergeDialog/>
    :new_table => <NewTableDialog/>
    :phrase(key) => <PhraseDialog current={key}/>
  }
}
