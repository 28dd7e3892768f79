import icons { Icon }
import ../rules/languages { LanguageId }
import ../state/store

// The top of one language's column.
pub view Heading(id: LanguageId, width: Int) {
  language = store.languages.by_id.get(id) else return

  <th scope="col" style.width="{width}px">
    <div class="title"><strong>{language.name}</strong><code>{language.code}</code></div>
    <small class="origin">
      match language.origin {
        :source => <Icon name={icons.pen_line}/>
        :translated(_) => <Icon name={icons.arrow_right}/>
        :regional(_) => <Icon name={icons.corner_down_right}/>
      }
      match language.origin {
        :source => "Source"
        :translated(from) => "From {store.languages.at(from).name}"
        :regional(parent) => "Inherits {store.languages.at(parent).name}"
      }
    </small>
  </th>
}
