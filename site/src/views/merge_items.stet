// The languages and phrases that a merge's preview offers, or leaves out.
import ../rules/catalog { Catalog }
import ../rules/choosing
import ../rules/languages { source_id }
import ../rules/merging { Choices, Comparison, Item }
import ../rules/phrases { Slot }
import ./merge_reasons
import ./paged_table { PagedTable, column }
import ./wording { Wording }

pub view Additions(comparison: Comparison, edit choices: Choices) {
  live items = comparison.additions()

  <section class="stack">
    <h3>"{@items.size.with_commas()} only in the file"</h3>
    <p class="muted">"You may have removed these, so only those that you tick are added."</p>
    <label>
      <input
        type="checkbox"
        checked={@choices.ticked.size == @items.size}
        on.change={@choices.ticked = if checked { Set.of(@items) } else { Set() }}
      />
      "Add them all"
    </label>
    <PagedTable
      id="additions"
      label="Only in the file"
      count={@items.size}
      columns={[column("item", "Language or phrase"), column("about", "What it is")]}
    >
      view content(position, field) {
        item = @items[position]
        if field == "item" {
          <label>
            <input
              type="checkbox"
              checked={@choices.ticked.has(item)}
              on.change={choosing.tick(edit @choices, comparison, item, checked)}
            />
            {name_of(comparison.theirs, item)}
          </label>
        } else {
          <About theirs={comparison.theirs} item={item}/>
        }
      }
    </PagedTable>
  </section>
}

view About(theirs: Catalog, item: Item) {
  match item {
    :language(id) => {
      language = theirs.languages.at(id)
      "The language {language.code}, {merge_reasons.origin_in(theirs.languages, language.origin)}"
    }
    :phrase(key) => {
      phrase = theirs.phrases[key]
      <Wording text={phrase.shown(theirs.languages, Slot { language: source_id })}/>
      <small class="muted">{phrase.note}</small>
    }
  }
}

pub view LeftOut(comparison: Comparison) {
  live items = comparison.left_out()

  if @items.is_empty() { return }

  <section class="stack">
    <h3>"{@items.size.with_commas()} left out"</h3>
    <PagedTable
      id="left-out"
      label="Left out"
      count={@items.size}
      columns={[column("item", "Language or phrase"), column("reason", "Why")]}
    >
      view content(position, field) {
        (item, reason) = @items[position]
        if field == "item" {
          "{name_of(comparison.theirs, item)}"
        } else {
          "{merge_reasons.of_leaving_out(comparison, reason)}"
        }
      }
    </PagedTable>
  </section>
}

fn name_of(theirs: Catalog, item: Item) -> Text {
  match item {
    :language(id) => theirs.languages.at(id).name
    :phrase(key) => key
  }
}
