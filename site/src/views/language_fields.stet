// The fields that describe a language, which fill themselves in for one that's known.
import widgets/combobox
import ../rules/known_languages { Known }
import ../rules/languages { Code }
import ../rules/plurals { PluralRule }

pub const blank = Known { code: "", name: "", plurals: :english }

pub view NameAndCode(edit typed: Known, is_taken: Bool = false, on.recognize) {
  var suggested = blank

  // A field that differs from the last suggestion was set by hand, and stays.
  fn fill_in(known: Known) {
    @typed.name = known.name
    if @typed.code == @suggested.code or @typed.code.is_blank() { @typed.code = known.code }
    if @typed.plurals == @suggested.plurals { @typed.plurals = known.plurals }
    @suggested = known
    on.recognize()
  }

  fn set_name(name: Str) {
    if known_languages.named(name) is some(known) { fill_in(known) } else { @typed.name = name }
  }

  <label>
    "Name"
    <combobox.Combobox
      autofocus
      aria-label="Name"
      placeholder="Pick one, or type your own"
      text={@typed.name}
      options={known_languages.matching(@typed.name)}
      on.input={set_name(value)}
      on.pick={fill_in(value)}
    >
      view row(known) { "{known.name}" }
    </combobox.Combobox>
  </label>
  <label>
    "Code"
    <input aria-label="Code" spellcheck="false" value={edit @typed.code}/>
    if is_taken {
      <small class="danger">"The table already has this language."</small>
    } else {
      <small class.danger={@typed.code != "" and Code.of(@typed.code.trim()) is none}>
        "Letters, digits and hyphens, such as pt-BR."
      </small>
    }
  </label>
}

pub view PluralsField(edit rule: PluralRule) {
  <label>
    "Plural forms"
    <select aria-label="Plural forms" value={edit @rule}>
      for choice in PluralRule.all {
        <option value={choice.name}>"Like {choice.label}: {choice.form_names()}"</option>
      }
    </select>
  </label>
}
