# Reviews

The three bugs below have since been fixed, and the owner has answered the questions. README.md says what holds today.

## 2027-01-08, after small fixes were added

I tried the built page in Chromium, with its real storage, keys, touch and files.

- **The rules:** 270 random edits, small fixes, clears and merges between two browsers, with some undone and redone. Every text, mark, count of work and notice of spared cells matched a separate model, as did the final exports.
- **Odd input:** keys such as `__proto__` or with spaces, control and unseen characters, fast typing and an input method. Files that were cut short, weren't UTF-8, or had their languages in a circle were refused.
- **Size:** with 10,000 phrases, or a text of 33 KB, no step took over two seconds.
- **Other situations:** two tabs, full storage, replacing the table and undoing that, shortcuts behind a dialog, the merge preview's labels, and a phone's screen.

### Bugs, worst first

**1. After a failed save, Undo erases what another tab has saved since, with no warning.**

- **Input.** Open the sample in tabs A and B. In A, import an English file that the browser has no room for, such as 5,400 keys of 1,000 characters each. A says that it couldn't save. In B, type "Déconnexion" in French `account.sign_out`, and reload to see that it's saved. In A, press Undo to take the import back.
- **Right answer.** "Déconnexion" stays. README.md says that Undo forgets its steps when another tab changes the table, and that only an edit of the same cell, or a save at the same moment, loses to a later one. With a file of 50 keys, it does stay.
- **What it did.** A never showed B's edit, and still offered Undo. After that Undo the cell was "Missing" in both tabs, and after a reload. Neither tab said so, and B's Undo was disabled.
- **Also seen.** Once B has saved, making room in A doesn't help. Import 2,000 such keys in English, and then in Polish, which fails. Edit in B, remove Polish in A, and edit a cell there. A still says that it can't save, and neither change is stored. Without B's edit, both are.

**2. Enter in an untouched editor approves against a source that changed after the editor was opened.**

- **Input.** Open the sample in tabs A and B. In A, press Enter on French `trail.parking`, which is up to date, and type nothing. In B, change the English to "Trailhead". In A, press Enter to close the editor.
- **Right answer.** French is "Stale", with 14 to do. README.md says that an edit is approved against its original as that was when the edit began. That's what happens if you type a letter and delete it before B's change.
- **What it did.** French lost its mark, leaving 13 to do, so "Parking" passes for a translation of "Trailhead". A's side pane did show the change, but the cell that was being edited had no mark.
- **Also seen.** If B first rewords the French to "Aire", A's Enter approves "Aire" while its editor shows "Parking".

### For the owner to decide

I saw each of these. README.md gives the first four as rules or limits.

1. **After a small fix, a merge starts by passing over a translator's finished review.** They retranslate the stale French `map.download` in their copy, while you add a full stop to the English as a fix. Both French texts then count as stale, so the cell starts at "Mine", and confirming keeps the old one. Should it start at "Theirs"?
2. **An old file passes for new work.** An imported French `map.download` clears its mark, whatever it was translated from. Export French (Canada), reword French `trail.favorite` and import that export, and the former French becomes regional wording. Should an import have a preview?
3. **A merge starts by bringing back what you cleared.** Save the sample, clear French (Canada) `trail.parking`, and merge that file as it starts. "Stationnement" is back.
4. **Regional wording that's typed before its parent's doesn't follow the parent.** Type French (Canada) `account.sign_out`, then type the French and reword it. The Canadian is never marked or jumped to. Should the grid show this, as the side pane does?
5. **Scrolling can turn a small fix into an ordinary edit.** Type "Parking Lot" in the English, and swipe the side pane on a phone. It's saved as if by Enter, with 14 to do. A press on the pane's scroll bar also saves an edit. Undo takes it back.
6. **A source's file is read by rules that README.md doesn't give.** With a Japanese source, `gender_other` by itself becomes the counted phrase `gender`, and `category_other` after `category` is skipped and reported. In any source, a new key with an empty text is left out and isn't reported.
7. **Editing an imported text drops its carriage returns,** even in a small fix. With `"a\r\nb"` as the English, typing a letter, deleting it and pressing Enter saves `"a\nb"`, and marks its translations stale.

## 2027-01-08, a second review of the same code

I tried the built page in Chromium, where the review above hadn't looked. Its two bugs are still open, and I didn't try them again.

- **The mouse and keys during an edit:** clicks around the editor, double clicks, scrolling far away among 500 phrases, Ctrl+Z in a text field, copy and paste, and keys as Russian and Arabic keyboards send them.
- **Keeping work:** closing or leaving a tab in the middle of an edit, killing the browser just after a save, and blocked storage, which the page reports. Nothing that it had saved was lost. Dialogs that were open when another tab replaced the table didn't crash.
- **Changing the table's shape:** counting and renaming a phrase, removing and adding a language, deleting a phrase, and replacing the table twice. Undoing it all gave the same saved file.
- **Odd input:** searches, huge counts, keys that are numbers, the same import twice, and changed words in Japanese, Arabic, emoji and several lines.
- **Width:** 40 languages in one chain, with 600 phrases, and a merge with 23,401 differences. "Only to do" took 3.6 seconds, and every other step about a second or less.

### The bug

**After a click inside the cell that's being edited, the next key replaces or clears its whole text, and Escape doesn't cancel.**

- **Input.** In the sample, select French `trail.parking`, press Enter, and type " gratuit". Click in the same cell, in the blank part below the text. That's about half of the cell, and nothing shows where the editor ends. Then type "s", or press Backspace, or press Escape.
- **Right answer.** The edit goes on, since the editor is still open and the side pane still says "Enter saves and approves. Esc cancels." So "s" adds a letter, Backspace takes one away, and Escape leaves "Parking", as README.md says.
- **What it did.** After "s", the editor held just "s", and leaving the cell saved and exported that. Backspace cleared the cell at once, so it was "Missing" and left out of the export. Escape did nothing, and a click on another cell then saved "Parking gratuit". There was no warning, though Undo takes each back.
- **Also seen.** A double click in the blank part of a selected cell gets there too, as does a click in the margin beside the text. A paste then replaces the whole text, and Space jumps to another cell. The left arrow saves, so a small fix of English `trail.parking` becomes an ordinary edit, with 14 to do. In the stale French `map.download`, the edit that Escape didn't cancel was saved as approved.

### For the owner to decide

I saw each of these. README.md gives 3, 4 and 5 as rules or limits.

1. **In a search, clearing a cell and then typing overwrites another phrase.** Search for "ruta", select Spanish `plan.weekend`, press Backspace, type a new text and press Enter. The cleared row leaves the search and the selection moves, so the text replaces Spanish `other` of `trail.nearby`, and `plan.weekend` is "Missing". Should the selected row stay, as it does under "Only to do"?
2. **Some placeholders can be left out with no warning,** though README.md says that the side pane shows any. French `other` of `trail.nearby` can be "sentiers proches", with no `{count}`. Nor is there a warning for `{{ name }}`, `{{user.name}}`, `{{price, currency}}`, `{prénom}` or `%s`.
3. **With a Russian source, English `other` follows the form for fractions.** Reword Russian `few` and `many` from files to folders. "{count} files" stays up to date, with nothing to do, while "Try a count" shows "22 папки" beside "22 files". Should it follow the forms that its counts take?
4. **A source's extra forms can't be kept.** English `key_zero`, and the ordinals `key_ordinal_two` and `key_ordinal_few`, are skipped, so an export that replaces the app's file lacks them. The notice counts them, but names only the first.
5. **A merge can't bring in some finished work.** If you rename `account.sign_out` while a translator fills in its French, their text can only come as a second phrase, and the preview doesn't show that it has a translation. A file from before French and Spanish had three cells has both left out, with French (Canada) and Catalan.
6. **Regional wording that's the same as its parent's is kept by Enter, but not by Tab.** Type "Ajouter aux favoris" over French (Canada) `trail.favorite`, and press Tab. It's still "Inherited", so rewording the French changes it.
