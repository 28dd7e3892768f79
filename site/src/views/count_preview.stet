import ../rules/phrases { Phrase, Slot }
import ../rules/placeholders
import ../state/listing
import ../state/store
import ./wording { Wording }

// Shows which form each language would use for a number.
pub view CountPreview(phrase: Phrase) {
  var typed = "22"
  live count = Size.of(try @typed.trim().to_int())

  <section>
    <label><h3>"Try a count"</h3><input inputmode="numeric" value={edit @typed}/></label>
    if @count is some(count) {
      <dl class="preview">
        for id in listing.area.languages {
          language = store.languages.at(id)
          form = language.plurals.form_for(count)
          text = phrase.shown(store.languages, Slot { language: id, form })
          <dt><strong>{language.code}</strong>" {form.name}"</dt>
          <dd>
            if text.is_empty() {
              <span class="danger">"Missing"</span>
            } else {
              <Wording text={placeholders.with_count(text, count)}/>
            }
          </dd>
        }
      </dl>
    } else {
      <p class="muted">"Enter a whole number, from 0 up."</p>
    }
  </section>
}
