// The menu for the table as a whole, and its dialogs.
import icons { Icon }
import json
import widgets/dialog
import widgets/menus
import ../rules/catalog { Catalog }
import ../rules/languages { Code, Languages, source_id }
import ../rules/sample
import ../state/dialogs
import ../state/notices
import ../state/table_file
import ./file_dialog { FileDialog }
import ./language_fields { NameAndCode, PluralsField }

pub view TableMenu() {
  <menus.Menu class="ghost" aria-label="Table">
    view label() { "Table" <Icon name={icons.chevron_down}/> }
    <menus.MenuItem on.click={table_file.download()}>
      <Icon name={icons.save}/>"Save to a file"
    </menus.MenuItem>
    <menus.MenuItem on.click={dialogs.open(:open_table)}>
      <Icon name={icons.folder_open}/>"Open a saved table…"
    </menus.MenuItem>
    <menus.MenuItem on.click={dialogs.open(:merge_table)}>
      <Icon name={icons.git_merge}/>"Merge a saved table…"
    </menus.MenuItem>
    <menus.MenuItem on.click={dialogs.open(:import_into(source_id))}>
      <Icon name={icons.upload}/>"Import source phrases…"
    </menus.MenuItem>
    <menus.MenuItem on.click={dialogs.open(:new_table)}>
      <Icon name={icons.file_plus}/>"Start an empty table…"
    </menus.MenuItem>
    <menus.MenuItem on.click={load_sample()}>
      <Icon name={icons.mountain}/>"Load the sample…"
    </menus.MenuItem>
  </menus.Menu>
}

action load_sample() {
  skip if running

  if await dialog.confirm(
    "Load the sample?",
    detail: table_file.warning,
    accept: "Load",
    is_destructive: true,
  ) {
    table_file.replace_with(sample.hiking_app())
  }
}

pub view OpenTableDialog() {
  var problem = ""

  fn open(file: Str) {
    match json.try_decode<Catalog>(file) {
      some(table) => table_file.replace_with(table)
      none => @problem = notices.not_a_table
    }
  }

  <FileDialog title="Open a saved table" problem={@problem} on.read={open(value)}>
    {table_file.warning}
  </FileDialog>
}

pub view NewTableDialog() {
  var typed = language_fields.blank
  live code = if @typed.name.is_blank() { none } else { Code.of(@typed.code.trim()) }

  fn start() {
    table_file.replace_with(
      Catalog(Languages(@code else return, @typed.name.trim(), @typed.plurals))
    )
  }

  <dialog.AlertDialog aria-label="Start an empty table" on.close={dialogs.close()}>
    <h2>"Which language is your source?"</h2>
    <p>{table_file.warning}</p>
    <form on.submit={start()}>
      <NameAndCode typed={edit @typed}/>
      <PluralsField rule={edit @typed.plurals}/>
      <footer>
        <button type="button" on.click={dialogs.close()}>"Cancel"</button>
        <button class="primary" disabled={@code is none}>"Start"</button>
      </footer>
    </form>
  </dialog.AlertDialog>
}
