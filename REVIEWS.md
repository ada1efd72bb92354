# Reviews

## 2027-01-07, at 59a0361
**No bug found.**

### What I tried
All of it was on the built program, in a terminal.
- `r`: after edits to each file, with a fabric gone and then back in another case, with a recipe that moves from last to first, with files that are empty, cut short or not UTF-8, and with the folder removed, replaced or reached through a link that moves.
- A mix, a leftover, `r` and two undos, on 300 random layouts of inks.csv and tubs.csv (separators, column order, quotes, notes of several lines, blank rows, byte-order marks, line endings). The stock went down by just the batch, the other cells stayed, and undo gave back the same bytes.
- A kill or a disk error at each rename of a save and at its first ten syncs, and an edit to either sheet after each broken rename. The next start always had all of the change or none. Also two copies recording at once, a lock that's never released, and sheets that are links.
- Long and odd names, pasted text, keys under a dialog, windows from 1 by 1 to 200 by 60, and the limits of amounts and colors.
- 20,000 recipes and 1,000 tubs, where every tub fits every recipe and none can be made. A search or `r` takes 5 to 6 s. With 2,000 and 200, it takes under 0.2 s.

I didn't try read-only files or folders, since the review ran as root, or a power cut.

### For the owner to decide
None of these breaks a rule, but each could hurt, the worst first. Each starts from the sample, with `teal`, 750 g and Black cotton.

1. **Correcting a recipe also changes what its tubs are taken to hold.** Change Lagoon's Green to Yellow in recipes.csv, and press `r`. Lagoon becomes "Yes" from all of A3, which really has 111.5 g of Green in it. NOTES.md gives this rule, but README.md didn't. Should `r` warn when a recipe that's in a tub has changed?
2. **Saving an old view in the spreadsheet takes back half of a mix.** Record Harbor Teal, save an inks.csv that was opened before that, with a delivery in it, and press `r`. The line says "Read the changes in inks.csv". Green is 120 g again, though 70.3 g is left, while A3 stays gone, and nothing can be undone. README.md warns of it, but it's an easy slip now that deliveries are entered while the program runs. Should `r` point out weights that have gone back to what they were before a mix?
3. **A point between thousands is read as a decimal, except between semicolons.** In a recipes.csv with tabs, give Sky `1.500` parts of Mixing White and `500` of Process Blue. Its sheet says 2.2 g and 747.8 g with no warning, where 562.5 g and 187.5 g were meant. README.md says so. Should it be refused between tabs too?
4. **Any edit ends undo, even in a file that undo doesn't write.** Record Harbor Teal by mistake, and add a blank line to swatches.csv. `u` is refused and says to press `r`, and after `r` the mix can't be taken back. A3's row is gone for good, with any note in it. This bears on the open question in NOTES.md: could undo outlast edits to recipes.csv and swatches.csv that leave its recipe alone?
5. **A sheet that's linked from elsewhere isn't kept in step.** After a save, a hard link to inks.csv still has the old stock, with no warning. A symbolic link that leaves the folder is refused as "access is denied", along with advice about package.stet that's meant for a programmer. Neither README.md nor NOTES.md says so.

## 2027-01-07, at 5130453
A second review, of what the first didn't try. **One small bug found.** Each case below starts from the sample, with `teal`, 750 g and Black cotton.

### Bug: a read-only sheet is replaced, and made writable, after a save that was cut short
- **Input.** Record Harbor Teal, and kill the program after it has replaced inks.csv but before tubs.csv. Running it under `strace -f -o /dev/null -e inject=rename,renameat,renameat2:signal=KILL:when=3` does that. Then `chmod 444 inks.csv`, and start it again. That start has to obey file modes, which root's normally doesn't.
- **The right answer.** inks.csv is left alone, since NOTES.md says "A file that's read-only isn't replaced, even if its folder can be written." The program can still show the shop with none of the change, as it does when the whole folder is read-only.
- **What it did.** The start replaced inks.csv without a word. Green went from 70.3 to 120, and the mode from 444 to 644, so the next mix was written to it too. `r` or a save in another running copy does the same. So does a read-only tubs.csv, if inks.csv has been edited and the change is finished. The weights were right each time, and only the protection was lost.

### What I tried
All of it was on the built program, in a terminal.
- Read-only and unreadable sheets and folders, with the program run as root but without the right to ignore file modes. Apart from the bug, each save that needed one was refused and left nothing behind, and a save kept the files' modes.
- 300 random shops against a separate model in exact fractions, with weights, parts and colors up to their limits. It compared ΔE, the order, reasons, sheets and `w`, and the files after 450 mixes. One ΔE differed, by the model's own rounding of white.
- SIGTERM, SIGHUP, SIGINT and SIGQUIT at each rename of a save, and a kill during the save of a 24 MB tubs.csv. Each left all of the change or none by the next start.
- The mouse, Ctrl-Z with an edit meanwhile, NO_COLOR, no terminal, keys typed far ahead and then every change undone, odd spellings of the folder, and quotes and invisible or control characters in a tub's name.
- Long weigh-out sheets in 32 window sizes. No step was hidden without the hint to scroll.
- Sheets padded with a million blank rows or 16,000 columns, 5,000 fabrics, and recipes of 300 inks. No start, search or save that I timed took over 2 s.

I didn't try a power cut, a real spreadsheet, or a folder that two users share.

### For the owner to decide
None of these breaks a rule, but each could hurt, the worst first.

1. **A slip in a recipe's name drops an ink from it, with no warning.** In recipes.csv, change `Harbor Teal,Green,21.5` to `Harbour Teal,Green,21.5`. Harbor Teal is still "1.7 close" and "Yes, from a leftover", but its sheet has no Green at all, where 161.3 g belongs, and `x` records it. A doubled space does the same, and so does a no-break space, which can't be seen. The stray row counts as a recipe of its own, since a recipe needs no swatch. Should a start and `r` point out a recipe that has neither a swatch nor a tub?
2. **Two fabrics can look just the same.** In swatches.csv, give Harbor Teal's `Black cotton` a no-break space, as pasted text may have. `f` offers Black cotton twice, with 1 recipe and with 12, and the 12 leave out the closest match. Should any run of spaces inside a name count as one space?
3. **A second Enter hides a refused save.** Open Harbor Teal, edit inks.csv, and press `x`, Enter, Enter. The second Enter clears "Nothing was saved…" and opens the recipe again, so the printer may never see that his mix wasn't recorded. Should a refusal stay until it's dismissed?
4. **Deleting a cut-short save's hidden sheets stops all saving, for a reason that misleads.** After the kill above, delete `.inkfinder-*.csv` but not the .json. The program shows 120.0 g of Green while inks.csv has 70.3, and `r` says "No file has changed". Each save fails with "inks.csv: no such file or folder", though it's there. README.md says to leave those files, but nothing tells how to get out of this.
5. **A new tub goes below any blank rows.** If tubs.csv ends with 990 rows of `,,`, as a spreadsheet may save it, a kept leftover lands in row 998, where the printer won't think to look. Should it go just after the last tub?
