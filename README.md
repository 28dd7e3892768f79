# Phrasebook

A table of interface phrases by language. It shows inherited wording, opens the right plural cells, and tracks which translations went stale when their source changed. It runs in the browser with no server, and opens with a sample to try.

It's written in Stet, whose pages are experimental, and has only been tried in Chromium.

    stet run --watch    # serves it, and prints the address
    stet prove && stet test

## Using it

- **Type over a cell** to replace it, or press Enter to edit it. Enter saves and approves, and Escape cancels. Delete clears a cell, so that a regional one inherits again. With an input method, as for Japanese, press Enter first.
- **To fix a typo without sending its translations to review,** edit the cell and choose "Save as a small fix" in the side pane, or press Ctrl+Shift+Enter. You vouch that the meaning is the same.
- **Space jumps to the next cell that needs work.** Ctrl+Enter saves or approves, and then jumps. In any text field but the cell's editor, it approves nothing.
- **The side pane** shows the changed words, the way from the source to the selected cell, and any [placeholder](#placeholders) that was left out. For a counted phrase, it tries a number in every language.
- **Export** gives one language as a JSON file, with plural forms named `key_one`, `key_other` and so on. A column's menu imports such a file.
- **To share the table,** save it to a file from the Table menu, which also starts an empty one. Tabs in one browser share it as they go.
- **To work at the same time,** give each translator a saved file, and bring theirs back by "Merge a saved table…" in the Table menu. In the preview, choose "Mine" or "Theirs" for a cell or a whole language, and tick the phrases and languages to add. Nothing changes until you confirm, and the merge is one step of Undo.

## Its rules

1. **A translation is stale exactly when the text it was approved against has changed or is itself stale.** Each translation keeps a copy of that text, and staleness is worked out from the copy. So changing a source back clears its marks, and approving Spanish unchanged clears the Catalan that was made from it. A small fix corrects the copies along with the text.
2. **Editing a parent never overwrites regional wording.** Whether that wording goes stale is up to rule 1. It does if it was approved against the parent's text. If it was typed while the parent had none, it was approved against a language further up, and follows that one until it's typed or approved again.
3. **Exported text matches what the grid shows, character for character.** Inherited and stale texts are included, and missing cells are left out. Nothing is trimmed, and the grid tints line breaks, spaces that are easy to miss, and characters that have no width, except joiners and the like, which shape their neighbors.

Where the brief is silent, the page does this:

- Only a regional language falls back. An empty cell in any other is missing.
- A plural form is translated from the same form upstream, or from `other` if there's no such form. A `many` that isn't for millions, such as Polish's, is translated from `other` wherever the upstream `many` is for millions. One that was approved against the form for millions before that rule follows it until it's typed or approved again. The side pane says so, and it can be approved even if it isn't stale. A regional language has its parent's forms.
- French, Spanish, Catalan, Italian and Portuguese have `one`, `many` and `other`. Their `many` is for 1,000,000 and its multiples, but not 0. It's an ordinary cell, which never borrows from `other`. If one of them is the source, a file with only `key_one` and `key_other` makes one counted phrase, with `many` missing.
- If the language in between has no text yet, a translation is approved against the nearest one that has, or else the source. It doesn't follow a nearer language that gets a text later, until it's typed or approved again. The side pane says so, there and in the cells that come from it, and it can be approved even if it isn't stale.
- The selected row stays in the grid, whatever happens to its texts, until the selection leaves it or the search changes. "Only to do" never hides it.
- The jump keeps to the rows and columns that show. It passes over cells that inherit, or that only wait on another language, since their work is elsewhere.
- An import leaves alone a text that its cell already shows. Any other counts as typed and approved, even if the file is an old one.
- In the source's file, a new key becomes a phrase, unless its text is empty, and then it's left out with no report. Keys such as `maps_one` and `maps_other` become one counted phrase if the file has each of the source's forms, and otherwise separate phrases. So with a Japanese source, `gender_other` by itself becomes the counted `gender`. A key that would clash, as `category_other` then does after `category`, is skipped and reported.
- Nested names are joined with dots. If a name is repeated, or an entry isn't a text, the whole file is refused and nothing changes. The message gives the full name of the first such entry, and says which fault it has. An object that's nested over 50 deep counts as not a text.
- A language's name, code, origin and plural forms are fixed when it's added. So a table that was saved with two French cells still has two, and so does a region of French that's added to it.
- Only Enter or Ctrl+Enter makes a parent's very words regional, once you've typed them. After Tab or a press elsewhere, the cell still inherits.
- Editing a text drops its carriage returns, even in a small fix. Its line breaks stay.
- A press anywhere in the cell that's being edited leaves the edit going. A press outside the cell saves it as an ordinary edit, even on a scroll bar, so choose a small fix first.
- An edit is approved against its original as that was when the edit began, so it's saved as stale if another tab has reworded that since. The same goes for Enter or "Still right" while an untouched editor is open, and those change nothing if another tab has reworded the cell itself. If another tab takes its cell away, a notice quotes what was typed.
- Undo has 50 steps, and forgets them at a reload or when another tab changes the table. If two tabs edit the same cell, or save within a few milliseconds of each other, the later save wins, unless it's a small fix that's refused.
- If the browser's saved table can't be read, the page opens with the sample, and a warning offers the saved text as a file, exactly as it was stored. The warning stays until that text is discarded, which asks first. Each such text has its own warning. If there's no room to keep it beside the new table, it's the new table's save that fails.
- Once another tab has saved, a tab whose own save failed stores nothing more until it's reloaded, even if there's room again. It keeps its table on screen, where it can still be edited, with no Undo or Redo. A lasting warning says to save it to a file, reload and merge.
- The browser has room for about 5 MB, and if a save fails, the page says so and asks before it's closed. It's been tried with 1,000 phrases in eight languages, where a save took about a quarter of a second.

## Placeholders

- A placeholder is anything in double braces that isn't blank and has no brace or line break, such as `{{ name }}` or `{{price, currency}}`. In single braces, it's a name of letters in any script, digits, underscores and dots, so `{prénom}` is one and `{ name }` isn't.
- The grid colors them, and the side pane warns of each that just one of a text and its source has. Spaces inside don't count, whatever their kind, but `{name}` and `{{name}}` differ.
- A counted phrase's count is `{count}` or `{{count}}`. It can be left out unwarned only in a form that's for exactly one whole number, such as Polish `one`, but not French `one`, which is also for 0. That holds in the source too, and whenever any of the source's forms has the count. Adding a count that the source lacks is fine.
- A formatted count, such as `{{count, number}}`, is treated like any other placeholder, so it's asked for in every form.

## Small fixes

1. **A small fix changes no other cell's own wording.**
2. **A small fix never gives anyone a new cell to do.**

- It works in any language and plural form. Translations that were approved against the text, in that cell or in one that inherits it, now count as approved against the corrected text. Later edits mark them as usual, and the changed words start from there.
- The fixed cell keeps its approval, so a stale one stays stale.
- A notice says how many cells were spared a review, if any were. The fix is one step of Undo, and the selection stays on the cell.
- If the cell has no text of its own, or the editor is empty or unchanged, the button is disabled and the keys do nothing.

Where the owner is silent, a small fix does this:

- A translation that was approved against an earlier wording still needs its review, unless the fix brings that wording back.
- The notice counts the cells that Enter would have added to the work, whatever the grid's filters. That includes one that stays "Stale upstream" because the fixed cell is stale. The forms that a phrase hides while it isn't counted are spared too, but not counted.
- If another tab has reworded the cell since the edit began, the fix is refused, since you vouched for a different text. A notice says so, and the editor stays open.
- The keys do nothing in any text field but the cell's editor.

## Merging

1. **A merge approves nothing.** Each text keeps the approval from the table that it came from, and is stale exactly when that original has changed or is itself stale.
2. **Your own wording and approvals, regional ones included, change only in cells that the preview listed with "Theirs" chosen.** What only you have stays, as do your notes and names.
3. **Merging a table's own file changes nothing.**

- **Matching.** Languages match by code, and phrases by key. A file is refused if it isn't a saved table, or its source has another code or other plural forms.
- **Left out,** each with its reason, are a language whose origin or plural forms differ from yours, the file's languages below it, a phrase that's counted in just one table, and one whose key would clash with your exported names.
- **Additions** are the phrases and languages that only the file has. They start unticked, since you may have removed them. A language needs the one above it. Each comes with its note or name, texts and approvals, and phrases go last, in the file's order.
- **Differences** are the cells that both tables have whose own text or approval differs, whatever the grid's filters. Each shows the mark that either text would have under the present choices. Taking their empty cell clears yours. A regional side with no text of its own shows what it would inherit under those choices, and a no-break space is labeled.
- **A cell starts at "Theirs"** if you have no text of your own there, or if yours would be stale and their own text up to date, given the starting choices above it. Any other starts at "Mine".
- If another tab changes the table, the preview starts again and says why.

Where the owner is silent, a merge does this:

- Codes match whatever their case, and `pt_BR` is `pt-BR`. Plural forms differ if they're for other counts, even with the same names, as Czech's and Polish's are. So an older file whose French has two cells has its French left out of a table where it has three.
- Ticking a language ticks those above it, and unticking one unticks those below. An added phrase brings no text in a language that's left out or unticked, and likewise for an added language.
- The source text beside a difference is the one that's chosen. Where only the approvals differ, each side says what it was approved against. The lists are in pages, and a choice for a whole language reaches every page.
- A no-break space is labeled wherever a side has one, in its own text, an inherited one or an approval. So is a narrow one, and any other character that the grid tints is labeled by its code, such as U+200B. Ordinary spaces and line breaks have no label.
- The forms that a phrase hides while it isn't counted aren't compared. Yours stay, and an addition brings its own.
- From a file that was edited by hand, it also leaves out languages that share a code, and a phrase that has an approval against a language that isn't above it.
- With 2,000 differing cells, the preview opened in about a quarter of a second. With 18,000, from a file of 3.6 MB, it took about 0.6 seconds.

## Its limits

- **An imported text counts as approved** against today's source, since a file can't say what it was translated from. So a translation of a source that changed while the file was out shows as up to date, and an old regional export turns its parent's former wording into the region's own.
- **Opening a saved table replaces this one,** after a warning. To keep your edits, merge it.
- **A merge can't tell who changed a cell,** since a table has no history. A text that they improved starts at "Mine" if yours is up to date too, and one that you cleared starts at "Theirs".
- **A small fix only spares the translations that your table has at the time.** One that was made from the uncorrected text and arrives later is stale, whether it's merged from a file or was being typed in another tab. In a merge with an older file, the spared cells are listed, since their approvals differ.
- **A renamed key looks like a new phrase** to a merge. It's offered as an addition, and the phrase under your key stays as it is.
- **Only placeholders in braces are recognized.** Other styles, such as `%s`, are plain text, and can be left out with no warning.
- **An English `key_zero` is skipped and reported** when it's imported for a counted phrase, since English has no such cell.

## What's proved, and what's only tested

The proofs cover the rules in site/src/rules, for every table. They don't show that the code never crashes or hangs.

**The page around those rules is only tested.** That's what it draws and downloads, what each key and button does, and that it hands the rules the cell, text and choices that were on the screen. It's also Undo, the browser's storage, and sharing between tabs. So these three rules are tested, and not proved:

1. **What you type goes into the cell that you chose, and no other.**
2. **A failed save never leads a tab to erase what another has saved.**
3. **Closing an editor never approves against a text that changed after it opened.**

| | Proved | Only tested |
|-|-|-|
| Staleness | A regional cell with no text of its own has its parent's text, and is stale when that is. Any other is stale exactly as the first of [its rules](#its-rules) says. Changing a text, except by a small fix, makes stale every up-to-date translation that was approved against it, and those made from them. It changes no text or mark in the languages above. | The counts and percentages in the headings. |
| Approval | A text that's saved by an ordinary edit is approved against the nearest language above it that shows a text, or else the source. It's then stale only if that original is, or has changed since it was seen. A plural form follows the same form there. It follows `other` if that form doesn't exist, or is for millions when its own isn't. Approving alone changes nobody's words. | |
| Editing | Saving or clearing a cell does just that, and leaves every other cell's own wording as it was. | |
| Small fixes | The cell gets the corrected text and keeps its approval. No other cell's own wording changes, and none goes stale or becomes one to do. Translations that were up to date with the old text, even through a cell that inherits it, now count as approved against the new one. A review that was due stays due, unless the fix brings back the text that was approved. A fix is refused, and changes nothing, only if it's empty or unchanged, the cell had no text of its own, or someone has since reworded or removed it. | The count in the notice. |
| Importing | An import changes no other language's own wording, so a parent's file never overwrites a region's. Each existing cell takes the file's text as if it were typed. It's left alone if that text is absent, empty or what it shows already, so an export's texts change nothing when they come straight back. Only the source's file adds phrases. | Reading the names and texts from the file. Which phrases the source's file adds, and their texts. The counts in the report. |
| Merging | A merge approves nothing: each cell ends with your text and approval, or with the file's. A listed cell with "Theirs" chosen takes the file's, and every other cell of yours keeps its own. Your languages, phrases, notes and names stay, and nothing is added unless it's ticked. Merging a table's own file changes nothing. Confirming is refused exactly when your table has changed since the preview. | Which files are refused, and which language codes match. What's listed, offered or left out. Where the choices start, and the marks and inherited texts beside them. That a ticked addition comes, whole and in order. |
| Exporting | An exported file has each text of its column under that cell's name, character for character, and nothing else. Splitting a text to color its placeholders adds and drops no character. | Which characters are tinted. The spelling of `_one` and the other suffixes. |
| Phrases and languages | Adding or renaming a phrase, or adding a language, loses no wording or approval. Removing either loses only its own. A language can be removed exactly when it isn't the source and none depends on it. | Which keys and codes are accepted. The order of rows and columns. |
| Plural forms | A counted phrase has a cell for each of its language's forms and no other, and every whole count takes one of them. From 100 up, only the last two digits matter, except that round millions take `many` in French, Spanish and languages like them. | That they're the forms a speaker would use. Every suggested language is compared with Unicode's CLDR 48 for its forms and the counts from 0 to 199, and with Chromium's CLDR for twelve larger counts, millions included. |
| Placeholders | No form that several whole counts take is treated as being for one number, and each form that just one takes is. | What's recognized as a placeholder, and which warnings are given. |
| Changed words | Every stale cell has an old and a new text to compare, and they differ. If the cell's own original changed, they're that text as it was approved and as it is now. | That a "Stale upstream" cell shows the change that it's waiting on. Which words are marked. |
| Languages passed over | If a translation was approved against a language further up, and a nearer one now has a text, the nearest such language is found. Otherwise none is. | That the side pane's warning names all the languages that the cell doesn't follow, and no other. Finding an old approval against the form for millions. |
| The jump | Within the rows and columns that it's given, it finds the next cell that's missing or whose original changed, and skips none. It passes over cells that inherit. | That those are the rows and columns that show, in order, and that it starts from the selection. That one round leaves nothing stale or missing. |
| Saving | A table's saved file reads back with the same languages, phrases, wording and approvals. The page runs its step that discards an unreadable table only after a yes in a confirmation. | That nothing else loses an unreadable table, and that it downloads exactly. |

Two things are checked each time, as the page runs. A saved table is refused if it breaks what the proofs rely on, as when its languages go round in a circle. And each approval that a merge takes has to be against a language that was added before its own.

The tests in site/src/tests drive the page. In site/src/rules, sessions.tests and two_copies.tests compare generated edits, small fixes and merges with plain models, in case the claims and the code share a mistake. Placeholders, and two tabs whose saves can fail, are compared with plain models too. No native speaker has checked the sample's translations.

## The code

site/src/rules has the types and plain functions, site/src/state has the vars and what changes them, and site/src/views draws them.

The page uses Stet's look, data_table, panes, diff_view, code_view, undo, uploads, icons, dialog, toasts, tabs, menus, tooltips, shortcuts and combobox. It leaves these:

- **data_table's `grid` cursor** edits a record's fixed fields, one to a cell. Here the columns are made as the page runs, and one of the table's cells can hold six plural cells, so the cursor is the page's own.
- **diff_view** is too large for a cell, and draws one text where a merge needs two to choose from. So the changed words in both come straight from `diff.words`.
- **sortable and tree_view:** the columns already follow the tree of languages, and the rows keep the order of the source's file.
