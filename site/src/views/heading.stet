import icons { Icon }
import ../rules/languages { LanguageId }
import ../rules/progress { Tally }
import ../state/store
import ../state/work

// The top of one language's column.
pub view Heading(id: LanguageId, width: Int) {
  language = store.languages.by_id.get(id) else return

  <th scope="col" style.width="{width}px">
    <div class="title"><strong>{language.name}</strong><code>{language.code}</code></div>
    <small class="origin">
      <Icon
        name={if language.origin == :source { icons.pen_line } else { icons.corner_down_right }}
      />
      match language.origin {
        :source => "Source"
        :translated(from) => "From {store.languages.at(from).name}"
        :regional(parent) => "Inherits {store.languages.at(parent).name}"
      }
    </small>
    if work.tallies.get(id) is some(tally) { <Progress tally={tally}/> }
  </th>
}

view Progress(tally: Tally) {
  summary = "{tally.current} up to date, {tally.stale} stale, {tally.missing} missing"

  <div class="progress" role="img" aria-label={summary} data-tip={summary}>
    <div class="bar">
      <span class="current" style.flex-grow="{tally.current}"></span>
      <span class="stale" style.flex-grow="{tally.stale}"></span>
      <span class="missing" style.flex-grow="{tally.missing}"></span>
    </div>
    "{tally.percent()}%"
  </div>
}
