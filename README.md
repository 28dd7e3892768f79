# Phrasebook

A table of interface phrases by language. It shows inherited wording, opens the right plural cells, and tracks which translations went stale when their source changed. It runs in the browser with no server, and opens with a sample to try.

It's written in Stet, whose pages are experimental, and has only been tried in Chromium.

    stet run --watch    # serves it, and prints the address
    stet prove && stet test

## Using it

- **Type over a cell** to replace it, or press Enter to edit it. Enter saves and approves, and Escape cancels. Delete clears a cell, so that a regional one inherits again.
- **Space jumps to the next cell that needs work.** Ctrl+Enter saves or approves, and then jumps.
- **The side pane** shows the changed words, the way from the source to the selected cell, and any placeholder that was left out. For a counted phrase, it tries a number in every language.
- **Export** gives one language as a JSON file, with plural forms named `key_one`, `key_other` and so on. A column's menu imports such a file.
- **To share the table,** save it to a file from the Table menu, which also starts an empty one. Tabs in one browser share it as they go.

## Its rules

1. **A translation is stale exactly when the text it was approved against has changed or is itself stale.** Each translation keeps a copy of that text, and staleness is worked out from the copy. So changing a source back clears its marks, and approving Spanish unchanged clears the Catalan that was made from it.
2. **Editing a parent never overwrites regional wording.** Whether that wording goes stale is up to rule 1. It does if it was approved against the parent's text. If it was typed while the parent had none, it was approved against a language further up, and follows that one until it's typed or approved again.
3. **Exported text matches what the grid shows, character for character.** Inherited and stale texts are included, and missing cells are left out. Nothing is trimmed, and the grid tints spaces that are easy to miss.

Where the brief is silent, the page does this:

- Only a regional language falls back. An empty cell in any other is missing.
- A plural form is translated from the same form upstream, or from `other` if there's no such form. A regional language has its parent's forms. The `many` that French and Spanish have for round millions is left out.
- If the language in between has no text yet, a translation is approved against the nearest one that has, or else the source.
- The jump keeps to the rows and columns that show. It passes over cells that inherit, or that only wait on another language, since their work is elsewhere.
- An import leaves alone a text that its cell already shows. Any other counts as typed and approved, even if the file is an old one. Nested names are joined with dots, and a file that then has a name twice is refused.
- A language's origin and plural forms are fixed when it's added.
- Undo has 50 steps, and forgets them at a reload or when another tab changes the table. If two tabs edit the same cell, or save within a few milliseconds of each other, the later save wins.
- The browser has room for about 5 MB, and the page says if a save fails. It's been tried with 1,000 phrases in eight languages, where a save took about a quarter of a second.

## What's proved, and what's only tested

These are proved of the code in site/src/rules, for every table, and for calls that return. It isn't proved that they never panic.

- A cell's text and its stale mark follow rule 1 and inheritance, as meaning.stet words them.
- Changing a text makes stale every up-to-date translation that was made from it, through any number of languages, and changes no text or mark upstream. A translation that was just written is stale only if the text that it was made from is.
- What's written in a cell is approved against the nearest language above it that shows a text, its own or inherited, or else the source. It takes the same plural form there if that language has it, and otherwise `other`.
- Writing in a cell gives it that text, and leaves every other cell's own wording as it was.
- An exported file, read back as JSON, has each text of its column under that cell's name, and nothing else.
- Splitting a text to color its placeholders adds and drops no character.
- A counted phrase has a cell for each of its language's forms and no other, and every whole count takes one of them. That it's the form a speaker would use is only tested.
- Every stale cell has an old and a new text to compare, and they differ.
- Among the cells that it's given, the jump finds the next that needs work and skips none. Listing those cells is only tested.

Everything else is only tested: what the views draw, the keys and the editor, the marking of changed words, progress, filters, imports, renaming, undo, saving and sharing between tabs. The page's tests are in site/src/tests. No native speaker has checked the sample's translations.

## The code

site/src/rules has the types and plain functions, site/src/state has the vars and what changes them, and site/src/views draws them.

The page uses Stet's look, data_table, panes, diff_view, code_view, undo, uploads, icons, dialog, toasts, tabs, menus, tooltips, shortcuts and combobox. It leaves these:

- **data_table's `grid` cursor** edits a record's fixed fields, one to a cell. Here the columns are made as the page runs, and one of the table's cells can hold six plural cells, so the cursor is the page's own.
- **diff_view** is too large for a cell, so the changed words there come straight from `diff.words`.
- **sortable and tree_view:** the columns already follow the tree of languages, and the rows keep the order of the source's file.
