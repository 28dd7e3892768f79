import browser
import icons { Icon }
import extra/code_view
import widgets/dialog
import widgets/tabs
import ../rules/exporting
import ../rules/languages { LanguageId }
import ../state/dialogs
import ../state/store
import ../state/work

pub view ExportDialog(first: LanguageId) {
  var chosen = first

  <dialog.Dialog class="roomy" aria-label="Export a language" on.close={dialogs.close()}>
    <h2>"Export a language"</h2>
    <tabs.Tabs
      id="export"
      aria-label="Language"
      items={store.languages.in_order()}
      selected={@chosen}
      on.select={@chosen = value}
    >
      view label(id) { {store.languages.at(id).code} }
    </tabs.Tabs>
    <tabs.Panel id="export" class="stack"><Preview id={@chosen}/></tabs.Panel>
  </dialog.Dialog>
}

view Preview(id: LanguageId) {
  tally = work.tallies.get(id) else return
  name = "{store.languages.at(id).code}.json"
  text = exporting.file_of(store.table, id)

  <code_view.Code text={text} title={name} line_numbers={false} wrap={true}/>
  <p class="row export-notes">
    if tally.stale > 0 {
      <span class="badge warning">
        "{tally.stale.with_noun("stale cell", "stale cells")} included"
      </span>
    }
    if tally.missing > 0 {
      <span class="badge danger">
        "{tally.missing.with_noun("missing cell", "missing cells")} left out"
      </span>
    }
    if tally.percent() == 100 { <span class="badge success">"Complete and up to date"</span> }
  </p>
  <footer class="row">
    <button class="end" on.click={dialogs.close()}>"Close"</button>
    <button class="primary" autofocus on.click={Files.download(File([text], name))}>
      <Icon name={icons.download}/>"Download {name}"
    </button>
  </footer>
}
