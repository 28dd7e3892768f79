import extra/panes { Pane, Panes }
import widgets/dialog
import widgets/toasts
import widgets/tooltips
import ./state/commands
import ./state/cursor
import ./state/dialogs
import ./views/bars { Masthead, Toolbar }
import ./views/export_dialog { ExportDialog }
import ./views/grid { Grid }
import ./views/import_dialog { ImportDialog }
import ./views/inspector { Inspector }
import ./views/language_dialog { LanguageDialog }
import ./views/phrase_dialog { PhraseDialog }

view Page() {
  task focus_first_cell { cursor.refocus() }

  <main class="app" on.keydown={commands.press(event, event.target_is_self)}>
    <Masthead/>
    <Toolbar/>
    <Workspace/>
    <OpenDialog/>
    <dialog.ConfirmDialog/>
    <toasts.ToastList/>
    <tooltips.Tooltips/>
  </main>
}

const side_by_side = [
  Pane { label: "Grid", least: 320 },
  Pane { label: "Selected cell", size: 320, least: 260, collapses: true },
]

view Workspace() {
  <div class="workspace">
    <Panes panes={side_by_side}>
      view pane(index) {
        if index == 0 { <Grid/> } else { <Inspector/> }
      }
    </Panes>
  </div>
}

view OpenDialog() {
  current = dialogs.current else return

  match current {
    :export(language) => <ExportDialog first={language}/>
    :import_into(language) => <ImportDialog id={language}/>
    :language => <LanguageDialog/>
    :phrase(key) => <PhraseDialog current={key}/>
  }
}
