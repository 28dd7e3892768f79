import icons { Icon }
import widgets/dialog
import widgets/menus
import widgets/toasts
import ../rules/languages { LanguageId, source_id }
import ../rules/progress { Tally }
import ../state/dialogs
import ../state/selection
import ../state/store
import ../state/work

// The top of one language's column.
pub view Heading(id: LanguageId, width: Int) {
  language = store.languages.by_id.get(id) else return

  <th scope="col" style.width="{width}px">
    <div class="title">
      <strong>{language.name}</strong>
      <code>{language.code}</code>
      <LanguageMenu id={id} code={language.code} name={language.name}/>
    </div>
    <small class="origin">
      <Icon
        name={if language.origin == :source { icons.pen_line } else { icons.corner_down_right }}
      />
      match language.origin {
        :source => "Source"
        :translated(from) => "From {store.languages.at(from).name}"
        :regional(parent) => "Inherits {store.languages.at(parent).name}"
      }
    </small>
    if work.tallies.get(id) is some(tally) { <Progress tally={tally}/> }
  </th>
}

view LanguageMenu(id: LanguageId, code: Str, name: Str) {
  <menus.Menu class="ghost icon small more" aria-label="Options for {name}">
    view label() { <Icon name={icons.ellipsis}/> }
    <menus.MenuItem on.click={dialogs.open(:export(id))}>
      <Icon name={icons.download}/>"Export {name}…"
    </menus.MenuItem>
    <menus.MenuItem on.click={dialogs.open(:import_into(id))}>
      <Icon name={icons.upload}/>"Import {name}…"
    </menus.MenuItem>
    if id != source_id {
      is_needed = store.languages.has_dependents(id)
      <menus.MenuItem disabled={is_needed} on.click={remove(code, name)}>
        <Icon name={icons.trash}/>
        if is_needed { "Remove (others depend on it)" } else { "Remove…" }
      </menus.MenuItem>
    }
  </menus.Menu>
}

action remove(code: Text, name: Text) {
  skip if running

  if await dialog.confirm(
    "Remove {name}?",
    detail: "All its wording goes with it.",
    accept: "Remove",
    is_destructive: true,
  ) {
    store.change(table => table.remove_language(table.languages.id_of(code) else return)) catch _ {
      toasts.show("Another language now depends on {name}.", kind: :error)
    }

    selection.refocus()
  }
}

view Progress(tally: Tally) {
  summary = "{tally.current} up to date, {tally.stale} stale, {tally.missing} missing"

  <div class="progress" role="img" aria-label={summary} data-tip={summary}>
    <div class="bar">
      <span class="current" style.flex-grow="{tally.current}"></span>
      <span class="stale" style.flex-grow="{tally.stale}"></span>
      <span class="missing" style.flex-grow="{tally.missing}"></span>
    </div>
    "{tally.percent()}%"
  </div>
}
