# Phrasebook

Phrasebook is a table for translating an app's interface, with a row for each phrase and a column for each language. When you reword a phrase, it marks the translations that need another look, shows which words changed, and takes you to each in turn. A regional language inherits its parent's wording until you type over it, and a phrase with a number in it has a cell for each plural form.

The page runs in your browser with no server, and saves your work there. It's written in Stet, whose pages are experimental, and it has only been tried in Chromium. To start it, run this and open the address that it prints:

    stet run --watch

## An example

The page opens with a sample from a hiking app, which has 9 cells to do. If you've already changed it, choose "Load the sample…" in the Table menu.

1. Select the English "Parking lot", in the row `trail.parking`. Type `Trailhead` and press Enter. Its translations go stale, and there are now 14 cells to do.
2. Press Space, which jumps to the French. The side pane shows that "Parking lot" has become "Trailhead".
3. Type `Départ du sentier` and press Enter, and the French loses its mark. French (Canada) keeps its own "Stationnement", but that's now "Stale", so there are still 14 to do.
4. Press Space to go there, and click "Inherit again" in the side pane. The cell shows "Départ du sentier" and is marked "Inherited", which leaves 13 to do.
5. Click "Export", and then "Download fr-CA.json". The file has `"trail.parking": "Départ du sentier"`.

## Using it

- **To change a cell,** type over it, or press Enter to edit it. With an input method, as for Japanese, press Enter first. Enter saves and approves, Escape cancels, and Delete clears the cell.
- **To get through the work,** press Space for the next cell that needs it. Ctrl+Enter saves or approves, and then jumps.
- **To fix a typo without sending its translations to review,** edit the cell and choose "Save as a small fix", or press Ctrl+Shift+Enter. You vouch that the meaning is the same.
- **To understand a cell,** read the side pane. It shows the changed words, the way from the source to that cell, and any warnings. For a counted phrase, it tries a number in every language.
- **To use your own phrases,** start an empty table from the Table menu, and import a JSON file from a column's menu. Export gives one language as such a file.
- **To work with others,** give each a file from "Save to a file", and bring theirs back by "Merge a saved table…". Both are in the Table menu.

## Rules that always hold

1. A translation is stale exactly when the text it was approved against has changed or is itself stale.
2. Editing a parent never overwrites regional wording.
3. Exported text matches what the grid shows, character for character.
4. A small fix changes no other cell's own wording.
5. A small fix never gives anyone a new cell to do.
6. A merge approves nothing. Each text keeps the approval from the table that it came from, and rule 1 decides whether it's stale.
7. In a merge, your own wording and approvals, regional ones included, change only in cells that the preview listed with "Theirs" chosen. What only you have stays, as do your notes and names.
8. Merging a table's own file changes nothing.
9. What you type goes into the cell that you chose, and no other.
10. A failed save never leads a tab to erase what another has saved.
11. Closing an editor never approves against a text that changed after it opened.

## What's proved, and what's only tested

**Rules 1 to 8 are proved** of the code in site/src/rules, for every table. The proofs don't show that it never crashes or hangs.

**Rules 9 to 11 are only tested,** like the rest of the page around that code. That covers what it draws and downloads, what each key and button does, Undo, the browser's storage and sharing between tabs. It also covers handing the proved code the cell, text and choices that were on the screen.

These are proved too, up to the limits in italics:

- **Going stale.** An inherited text is stale when its parent's is. Changing a text, except by a small fix, makes stale every up-to-date translation that came from it, and changes nothing in the languages above. Every stale cell has an old and a new text to compare. *Which words are marked, that a "Stale upstream" cell shows the right change, and the counts in the headings are only tested.*
- **Editing.** Saving or clearing a cell leaves every other cell's own wording as it was. An edit is approved against the nearest language above that shows a text, or else the source, and approving changes nobody's words. If an approval passed over a language that now has a text, the nearest one is found. *The side pane's warnings are only tested.*
- **Small fixes.** A fix keeps the cell's approval, and its up-to-date translations stay so. A review that was due stays due, unless the fix brings back the approved text. It's refused only if it's empty or unchanged, the cell had no text of its own, or someone has since reworded or removed it. *The count in the notice is only tested.*
- **The jump.** Among the cells that it's given, it finds the next that needs work, and skips none. *That it's given what shows, in order, from the selection on, and that one round leaves nothing to do, are only tested.*
- **Plural forms.** A counted phrase has just its language's forms, and every whole count takes one of them. From 100 up, only the last two digits matter, except for round millions. *That a speaker would use those forms is only tested,* against Unicode's CLDR 48 up to 199, and Chromium's for twelve larger counts.
- **Placeholders.** A form counts as being for one number exactly when just one whole count takes it. Splitting a text to color it adds and drops no character. *What's recognized, tinted and warned of is only tested.*
- **Importing and exporting.** An export has each text of its column, and nothing else. An import changes no other language's own wording, and each existing cell takes the file's text as if it were typed, unless that's absent, empty or what it shows already. Only the source's file adds phrases. *Reading the file, the phrases that it adds, the counts in the notice and the spelling of suffixes such as `_one` are only tested.*
- **Merging.** A listed cell with "Theirs" chosen takes the file's text and approval, and nothing is added unless it's ticked. Confirming is refused exactly when your table has changed since the preview. *Which files are refused, which codes match, what the preview shows, where its choices start, and that an addition comes whole and in order are only tested.*
- **Phrases and languages.** Adding either, or renaming a phrase, loses no wording or approval, and removing either loses only its own. A language can be removed exactly when it isn't the source and none depends on it. *Which keys and codes are accepted, and the order of rows and columns, are only tested.*
- **Saving.** A saved file reads back with the same languages, phrases, wording and approvals. The step that discards an unreadable table runs only after a yes in a confirmation. *That nothing else loses such a table, and that it downloads exactly, are only tested.*

Two things are checked each time, as the page runs. A saved table is refused if it breaks what the proofs rely on, as when its languages go round in a circle. And each approval that a merge takes has to be against a language that was added before its own.

No native speaker has checked the sample's translations.

## The other rules

### Inheriting and going stale

- Only a regional language inherits, and clearing its cell makes it inherit again. An empty cell in any other language is missing.
- A translation keeps a copy of the text that it was approved against. So changing a source back clears its marks, and approving Spanish unchanged clears the Catalan that was made from it. Regional wording goes stale in the same way.
- If the language above has no text yet, a translation or a regional wording is approved against the nearest one that has, or else the source. It doesn't follow a nearer language that gets a text later, until it's typed or approved again. Only the side pane says so, there and in the cells that come from it, and it can be approved even if it isn't stale.
- A language's name, code, origin and plural forms are fixed when it's added.

### Selecting and editing

- The selected row stays in the grid, whatever happens to its texts, until the selection leaves it or the search changes. "Only to do" never hides it.
- The jump keeps to the rows and columns that show. It passes over cells that inherit, or that only wait on another language, since their work is elsewhere.
- A press anywhere in the cell that's being edited leaves the edit going. A press outside it saves an ordinary edit, even on a scroll bar or in a swipe, so choose a small fix first. Closing or reloading the tab saves the edit too.
- If you type a parent's very words in a regional cell, only Enter or Ctrl+Enter makes them regional. After Tab or a press elsewhere, the cell still inherits.
- Typing in a text drops its carriage returns, even in a small fix. Its line breaks stay.
- In any text field but the cell's editor, Ctrl+Enter approves nothing and Ctrl+Shift+Enter does nothing.
- Undo has 50 steps, and forgets them at a reload. A small fix or a merge is one step.

### Small fixes

- A small fix works in any language and plural form. If the cell has no text of its own, or the editor is empty or unchanged, the button is disabled and the keys do nothing.
- Translations that were approved against the text, in that cell or in one that inherits it, now count as approved against the corrected text. Later edits mark them as usual, and the changed words start from there. One that was approved against an earlier wording still needs its review, unless the fix brings that wording back.
- The fixed cell keeps its approval, so a stale one stays stale. The selection stays on it.
- A notice says how many cells were spared a review, if any were. It counts those that Enter would have added to the work, whatever the filters, even one that stays "Stale upstream". The forms that a phrase hides while it isn't counted are spared too, but not counted.
- A fix only spares the translations that your table has at the time. One that was made from the uncorrected text and arrives later is stale, whether it's merged or was being typed in another tab. A merge with an older file lists the spared cells, since their approvals differ.

### Plural forms

- French, Spanish, Catalan, Italian and Portuguese have `one`, `many` and `other`. Their `many` is for 1,000,000 and its multiples, but not 0. It's an ordinary cell, which never borrows from `other`. A regional language has its parent's forms.
- A form is translated from the same form upstream, or from `other` if there's no such form. A `many` that isn't for millions, such as Polish's, is translated from `other` wherever the upstream `many` is for millions.
- Forms go by their names, and not by their counts. So with a Russian source, English `other` follows Russian `other`, which is for fractions, and rewording `few` or `many` doesn't mark it.

### Placeholders

- A placeholder is anything in double braces that isn't blank and has no brace or line break, such as `{{ name }}` or `{{price, currency}}`. In single braces, it's a name of letters in any script, digits, underscores and dots, so `{prénom}` is one and `{ name }` isn't. Other styles, such as `%s`, are plain text, and can be left out with no warning.
- The grid colors placeholders, and the side pane warns of each that just one of a text and its source has. Spaces of any kind inside don't count, but `{name}` and `{{name}}` differ.
- A counted phrase's count is `{count}` or `{{count}}`. If any of the source's forms has it, every form is asked for it, in the source too. A form that's for exactly one whole number is excused, such as Polish `one`, but not French `one`, which is also for 0. Adding a count that the source lacks is fine.
- A formatted count, such as `{{count, number}}`, is treated like any other placeholder, so no form is excused from it.

### Exporting and importing

- An export names plural forms `key_one`, `key_other` and so on. It includes inherited and stale texts, and leaves out missing cells.
- Nothing is trimmed. So the grid tints line breaks, spaces that are easy to miss, and characters that have no width, except joiners and the like, which shape their neighbors.
- An import leaves alone a text that its cell already shows. Any other counts as typed and approved against today's source, since a file can't say what it was translated from. So a translation of a source that changed while the file was out shows as up to date, and an old regional export turns its parent's former wording into the region's own.
- In the source's file, a new key becomes a phrase. If its text is empty, it's left out with no report.
- Keys such as `maps_one` and `maps_other` become one counted phrase if the file has each of the source's forms, and otherwise separate phrases. The form for millions may be absent, and is then missing. With a Japanese source, `gender_other` by itself becomes the counted `gender`.
- A name that has no cell is skipped, so later exports lack it. That includes a key that would clash, as Japanese `category_other` does after `category`, and a form that the language lacks, such as English `key_zero` or `key_ordinal_two`. The notice counts them, and names the first.
- Nested names are joined with dots. If a name is repeated, or an entry isn't a text, the whole file is refused and nothing changes. The message gives the first such entry's full name and its fault. An object that's nested over 50 deep counts as not a text.

### Merging

A merge begins with a preview, and nothing changes until you confirm it. Opening a saved table is different: it replaces yours, after a warning.

- A file is refused if it isn't a saved table, or its source has another code or other plural forms. Forms differ if they're for other counts, even with the same names, as Czech's and Polish's are.
- Languages match by code, whatever its case, and `pt_BR` is `pt-BR`. Phrases match by key. So a renamed key looks like a new phrase, which is offered as an addition, and the phrase under your key stays as it is.
- The preview leaves some things out, and gives each reason. They are a language whose origin or plural forms differ from yours, the file's languages below it, a phrase that's counted in just one table, and one whose key would clash with your exported names. In a file that was edited by hand, so are languages that share a code, and a phrase with an approval against a language that isn't above it.
- The phrases and languages that only the file has start unticked, since you may have removed them. Ticking a language ticks those above it, and unticking one unticks those below.
- An addition comes with its note or name, texts and approvals, and phrases go last, in the file's order. It brings no text for a language or a phrase that's left out or unticked. The preview shows an added phrase's source text, but not its translations.
- The preview lists each cell that both tables have whose own text or approval differs, whatever the grid's filters. Choose "Mine" or "Theirs" for a cell, or for a whole language across all the list's pages. Taking their empty cell clears yours.
- A cell starts at "Theirs" if you have no text of your own there, or if yours would be stale and their own text up to date, given the starting choices above it. Any other starts at "Mine".
- A table has no history, so a merge can't tell who changed a cell. One that you cleared starts at "Theirs". A text that they improved starts at "Mine" if yours is up to date too, or if both are stale, as after your small fix of its source.
- Each side shows the mark that it would have under the present choices, beside the source text that's chosen. A regional side with no text of its own shows what it would inherit. Where only the approvals differ, each side says what it was approved against.
- A no-break space, narrow or not, is labeled in a side's own text, inherited text or approval. Any other character that the grid tints is labeled by its code, such as U+200B, except ordinary spaces and line breaks.
- The forms that a phrase hides while it isn't counted aren't compared. Yours stay, and an addition brings its own.

### Other tabs

- Tabs in one browser share the table as they go. When another tab changes it, Undo forgets its steps, and a merge's preview starts again and says why.
- If two tabs edit the same cell, or save within a few milliseconds of each other, the later save wins. But if another tab has reworded a cell since your edit began, a small fix is refused with a notice, and the editor stays open. Enter or "Still right" in an untouched editor then changes nothing.
- Whatever you save or approve from an editor is approved against its original as that was when the editor opened. So it's stale if another tab has reworded that since.
- If another tab takes away the cell that you're editing, a notice quotes what you typed.

### When the browser can't save or read the table

- The browser has room for about 5 MB. If a save fails, the page says so, and asks before it's closed.
- Once another tab has saved, a tab whose own save failed stores nothing more until it's reloaded, even if there's room again. You can still edit its table, with no Undo or Redo. A lasting warning says to save it to a file, reload and merge.
- If the stored table can't be read, the page opens with the sample, and a warning offers the text as a file, exactly as it was stored. Each such text has its own warning, which stays until you confirm discarding it. If there's no room to keep it beside the new table, it's the new table's save that fails.

### Older tables

- An older table can have just `one` and `other` in French, Spanish and the like. It keeps those two cells, and so does a region that's added to such a language. A merge with a table where they have three leaves those languages out.
- In an older table, a `many` such as Polish's can have been approved against a form for millions. It follows that form until it's typed or approved again, and the side pane treats it like a cell that [passed over a language](#inheriting-and-going-stale).

### Speed

With 1,000 phrases in eight languages, a save took about a quarter of a second. A merge's preview took about as long with 2,000 differing cells, and about 0.6 seconds with 18,000, from a file of 3.6 MB.

## The code

- site/src/rules has the types and plain functions, with their claims. The files whose names end in "meaning", and promises.stet, say what that code has to do.
- site/src/state has the vars and what changes them. Start with store.stet for the table, selection.stet for the selected cell, and editor.stet for an open edit.
- site/src/views draws them.
- site/src/tests drives the page, and the files whose names end in "steps" have the helpers.

Some tests compare edits, small fixes, merges, placeholders and failed saves with plain models, in case the claims and the code share a mistake. Keep those models and the spec functions apart from the code that they check, however alike they look. To run all the checks, which takes some minutes:

    stet prove && stet test

The page uses Stet's look, data_table, panes, diff_view, code_view, undo, uploads, icons, dialog, toasts, tabs, menus, tooltips, shortcuts and combobox. It leaves these:

- **data_table's `grid` cursor** edits a record's fixed fields, one to a cell. Here the columns are made as the page runs, and one of the table's cells can hold six plural cells, so the selection is the page's own.
- **diff_view** is too large for a cell, and draws one text where a merge needs two to choose from. So the changed words in both come straight from `diff.words`.
- **sortable and tree_view** aren't needed, since the columns already follow the tree of languages, and the rows keep the order of the source's file.
