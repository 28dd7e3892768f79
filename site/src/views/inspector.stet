// The pane that explains the selected cell.
import icons { Icon }
import extra/diff_view
import extra/prose_diff { Paragraph, Span }
import widgets/shortcuts
import ../rules/catalog { Place }
import ../rules/cells { Cell }
import ../rules/languages { LanguageId }
import ../rules/phrases { Phrase }
import ../rules/placeholders
import ../rules/review { Change }
import ../state/commands
import ../state/dialogs
import ../state/editor
import ../state/pointer
import ../state/saving
import ../state/selection
import ../state/store
import ./cell { Mark }
import ./count_preview { CountPreview }
import ./wording { Wording }

pub view Inspector() {
  <aside class={pointer.buttons_end_edit} aria-label="Selected cell">
    if selection.place is some(place)
        and selection.cell is some(cell)
        and store.table.phrases.get(place.phrase) is some(phrase) {
      <Title place={place} phrase={phrase}/>
      <Status place={place} phrase={phrase} cell={cell}/>
      steps = review.trail(phrase, store.languages, place.slot)
      <FollowingWarnings place={place} phrase={phrase} steps={steps}/>
      <PlaceholderWarnings phrase={phrase} cell={cell}/>
      if steps.size > 1 { <Trail phrase={phrase} steps={steps}/> }
      if phrase.is_counted { <CountPreview phrase={phrase}/> }
    } else {
      <p class="muted">"The selected cell is explained here."</p>
    }
  </aside>
}

// A table that was edited by hand can have an approval against a language that it lacks.
fn name_of(language: LanguageId) -> Text {
  store.languages.by_id.get(language)?.name else "A removed language"
}

view Title(place: Place, phrase: Phrase) {
  language = store.languages.at(place.slot.language)

  <header>
    <button
      class="ghost icon settings"
      aria-label="Phrase settings"
      data-tip="Phrase settings"
      on.click={dialogs.open(:phrase(place.phrase))}
    >
      <Icon name={icons.settings_2}/>
    </button>
    <h2>{language.name}</h2>
    <code>{place.phrase}</code>
    if not phrase.note.is_empty() { <p class="note">{phrase.note}</p> }
    if phrase.is_counted {
      <p class="counts">
        "The form " <strong>{place.slot.form.name}</strong>
        " is for {language.plurals.examples(place.slot.form)}"
      </p>
    }
  </header>
}

view Status(place: Place, phrase: Phrase, cell: Cell) {
  live change = review.change_behind(phrase, store.languages, place.slot)

  <section class="verdict is-{cell.state.name}">
    <p class="reason">{explain(phrase, cell, @change)}</p>
    if @change is some(change) {
      <diff_view.Prose
        class="changes"
        before={paragraphs(change.before)}
        after={paragraphs(change.after)}
        whole_text={true}
      />
    }
    <Actions place={place} phrase={phrase} cell={cell} change={@change}/>
    if editor.draft is not none {
      <small><kbd>"Enter"</kbd> " saves and approves. " <kbd>"Esc"</kbd> " cancels."</small>
      <SmallFix/>
    }
  </section>
}

view SmallFix() {
  <div
    class="actions small-fix {pointer.hears_presses}"
    on.mousedown={pointer.press_small_fix(event)}
  >
    <button class="small" disabled={not saving.can_fix} on.click={saving.fix()}>
      <Icon name={icons.spell_check}/>"Save as a small fix"
    </button>
    <span class="wide-only"><shortcuts.KeyCaps keys={commands.small_fix_keys}/></span>
  </div>
}

// `prose_diff.from_text` would drop a final line break or a carriage return, which may be the
// change.
fn paragraphs(text: Str) -> List<Paragraph> {
  if text.is_empty() { return [] }
  text.split('\n').list().map(line => Paragraph { spans: [Span { text: line }] })
}

fn explain(phrase: Phrase, cell: Cell, change: Change?) -> Text {
  owner = name_of(phrase.owner(store.languages, cell.slot).language)
  if change is some(found) {
    edited = name_of(found.edited)
    if cell.state == :changed { return "{edited} has changed since this was approved." }
    return "This is stale until {name_of(found.unreviewed.language)} is reviewed, because {edited} has changed."
  }

  if cell.state == :missing {
    return if cell.is_inherited {
      "{owner} has no wording to inherit yet."
    } else {
      "There’s no wording yet. Just start typing."
    }
  }

  if cell.is_inherited {
    return "Inherited from {owner}. It follows that until you type over it."
  }

  against = phrase.wordings.get(cell.slot)?.against
    else return "This is the source. Editing it marks its translations stale."
  if store.languages.parent(cell.slot.language) is some(parent) {
    return "Regional wording, and up to date. Editing {name_of(parent)} never overwrites it."
  }

  "Up to date with {name_of(against.slot.language)}."
}

view Actions(place: Place, phrase: Phrase, cell: Cell, change: Change?) {
  <div class="actions">
    if saving.can_approve {
      <button class="small" on.click={saving.approve()}>
        <Icon name={icons.check}/>"Still right"
      </button>
    }
    if cell.state != :current and not cell.needs_work() {
      slot = change?.unreviewed else phrase.owner(store.languages, cell.slot)
      <button class="small" on.click={selection.seek(Place { ..place, slot })}>
        <Icon name={icons.arrow_left}/>"Go to {name_of(slot.language)}"
      </button>
    }
    <button class="small" on.click={editor.open()}>
      <Icon name={icons.pencil}/>
      if cell.is_inherited { "Type over" } else { "Edit" }
    </button>
    if not cell.is_inherited and store.languages.parent(cell.slot.language) is not none {
      <button class="small" on.click={saving.clear()}>
        <Icon name={icons.corner_down_right}/>"Inherit again"
      </button>
    }
  </div>
}

// Warns of each cell on the trail that doesn't follow the one that it seems to.
view FollowingWarnings(place: Place, phrase: Phrase, steps: [Cell]) {
  for step in steps {
    subject: Text = if step.slot == place.slot { "This cell" } else { name_of(step.slot.language) }
    if review.millions_followed(phrase, store.languages, step.slot) is some(language) {
      <p class="alert warning">
        "{subject} follows the {name_of(language)} form for millions, until it’s typed or approved again."
      </p>
    }
    passed = review.passed_over(phrase, store.languages, step.slot)
    if passed.is_empty() { continue }
    names = passed.map(slot => name_of(slot.language)).join(" or ")
    <p class="alert warning">
      "{subject} doesn’t follow {names}, and won’t until it’s typed or approved again."
    </p>
  }
}

view PlaceholderWarnings(phrase: Phrase, cell: Cell) {
  text = editor.draft?.text else cell.text

  for warning in placeholders.warnings(phrase, store.languages, cell.slot, text) {
    <p class="alert warning">{warning}</p>
  }
}

view Trail(phrase: Phrase, steps: [Cell]) {
  <section>
    <h3>"From the source to here"</h3>
    <ol class="trail">
      for step in steps {
        <li class="is-{step.state.name}">
          <div class="step">
            <strong>{name_of(step.slot.language)}</strong>
            if phrase.is_counted { <span class="muted">{step.slot.form.name}</span> }
            <Mark cell={step}/>
          </div>
          <Wording text={step.text}/>
        </li>
      }
    </ol>
  </section>
}
