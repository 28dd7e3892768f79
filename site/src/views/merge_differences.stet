// The cells that differ, in a merge's preview.
import diff
import ../rules/catalog { Place }
import ../rules/choosing { Side }
import ../rules/languages { LanguageId }
import ../rules/merging { Choices, Comparison }
import ./cell { Mark }
import ./paged_table { PagedTable, column }
import ./wording { MarkedText, Wording }

const columns = [
  column("cell", "Cell"), column("source", "Source"), column("mine", "Mine"),
  column("theirs", "Theirs"),
]

pub view Differences(comparison: Comparison, edit choices: Choices) {
  count = comparison.differences.size

  <section class="stack">
    <h3>{count.with_noun("cell differs", "cells differ")}</h3>
    <div class="row whole-languages">
      for language in comparison.mine.languages.in_order() {
        <WholeLanguage comparison={comparison} choices={edit @choices} language={language}/>
      }
    </div>
    <PagedTable id="differences" label="Cells that differ" count={count} columns={columns}>
      view content(position, field) {
        place = comparison.differences.key_at(position)
        if Side.from_name(field) is some(side) {
          <Choice comparison={comparison} choices={edit @choices} place={place} side={side}/>
        } else if field == "source" {
          <Wording text={choosing.source_text(comparison, @choices, place)}/>
        } else {
          <div class="which">
            <code>{place.phrase}</code> " " <span>{column_name(comparison, place)}</span>
          </div>
        }
      }
    </PagedTable>
  </section>
}

view WholeLanguage(comparison: Comparison, edit choices: Choices, language: LanguageId) {
  live total = comparison.differences.count(place => place.slot.language == language)
  live taken = @choices.theirs.count(place => place.slot.language == language)

  if @total == 0 { return }

  name = comparison.mine.languages.at(language).name

  <div class="whole-language">
    <span>"All {name} " <span class="muted">"({@total.with_commas()})"</span></span>
    <div class="segmented">
      for side in Side.all {
        <button
          class="small"
          aria-label="{side.label} for all of {name}"
          aria-pressed={@taken == (if side == :theirs { @total } else { 0 })}
          on.click={choosing.choose_language(edit @choices, comparison, language, side)}
        >
          {side.label}
        </button>
      }
    </div>
  </div>
}

fn column_name(comparison: Comparison, place: Place) -> Text {
  name = comparison.mine.languages.at(place.slot.language).name
  if comparison.mine.phrases[place.phrase].is_counted {
    "{name}, {place.slot.form.name}"
  } else {
    name
  }
}

view Choice(comparison: Comparison, edit choices: Choices, place: Place, side: Side) {
  live mine = choosing.candidate(comparison, @choices, place, :mine)
  live theirs = choosing.candidate(comparison, @choices, place, :theirs)
  live shown = if side == :mine { @mine } else { @theirs }

  <label class="choice {side.name}">
    <input
      type="radio"
      name="side-{place.slot.language}-{place.slot.form.name}-{place.phrase}"
      checked={choosing.side_at(@choices, place) == side}
      on.change={choosing.choose(edit @choices, place, side)}
    />
    <span class="body">
      <span class="sr-only">"{place.phrase} in {column_name(comparison, place)}: "</span>
      <small class="side">{side.label}</small>
      if @shown.own is none {
        <span class="text muted">"No text of its own"</span>
        if @shown.cell.state != :missing {
          <span class="inherits">
            <span class="muted">"Would inherit"</span>
            " “"
            <bdi><MarkedText text={@shown.cell.text} marking={:labels}/></bdi>
            "”"
          </span>
        }
      } else {
        <ComparedText
          mine={@mine.own?.text else ""}
          theirs={@theirs.own?.text else ""}
          side={side}
        />
      }
      // The approval is all that differs.
      if @mine.own?.text == @theirs.own?.text
          and @shown.own?.against is some(against)
          and comparison.mine.languages.by_id.has(against.slot.language) {
        <small class="approval muted">
          "Approved against {column_name(comparison, Place { ..place, slot: against.slot })}: “"
          <bdi><MarkedText text={against.text} marking={:labels}/></bdi>
          "”"
        </small>
      }
      <Mark cell={@shown.cell}/>
    </span>
  </label>
}

// One side's text, with the words marked that the other's lacks.
view ComparedText(mine: Str, theirs: Str, side: Side) {
  <span class="text" dir="auto">
    for i, segment in diff.words(mine, theirs) key i {
      match segment.kind {
        :removed => if side == :mine {
          <mark><MarkedText text={segment.text} marking={:labels}/></mark>
        }
        :added => if side == :theirs {
          <mark><MarkedText text={segment.text} marking={:labels}/></mark>
        }
        else => <MarkedText text={segment.text} marking={:labels}/>
      }
    }
  </span>
}
