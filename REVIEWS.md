# Reviews

## 2027-01-07, at 59a0361
**No bug found.**

### What I tried
All of it was on the built program, in a terminal.
- `r`: after edits to each file, with a fabric gone and then back in another case, with a recipe that moves from last to first, with files that are empty, cut short or not UTF-8, and with the folder removed, replaced or reached through a link that moves.
- A mix, a leftover, `r` and two undos, on 300 random layouts of inks.csv and tubs.csv (separators, column order, quotes, notes of several lines, blank rows, byte-order marks, line endings). The stock went down by just the batch, the other cells stayed, and undo gave back the same bytes.
- A kill or a disk error at each rename of a save and at its first ten syncs, and an edit to either sheet after each broken rename. The next start always had all of the change or none. Also two copies recording at once, a lock that's never released, and sheets that are links.
- Long and odd names, pasted text, keys under a dialog, windows from 1 by 1 to 200 by 60, and the limits of amounts and colors.
- 20,000 recipes and 1,000 tubs, where every tub fits every recipe and none can be made. A search or `r` takes 5 to 6 s. With 2,000 and 200, it takes under 0.2 s.

I didn't try read-only files or folders, since the review ran as root, or a power cut.

### For the owner to decide
None of these breaks a rule, but each could hurt, the worst first. Each starts from the sample, with `teal`, 750 g and Black cotton.

1. **Correcting a recipe also changes what its tubs are taken to hold.** Change Lagoon's Green to Yellow in recipes.csv, and press `r`. Lagoon becomes "Yes" from all of A3, which really has 111.5 g of Green in it. NOTES.md gives this rule, but README.md didn't. Should `r` warn when a recipe that's in a tub has changed?
2. **Saving an old view in the spreadsheet takes back half of a mix.** Record Harbor Teal, save an inks.csv that was opened before that, with a delivery in it, and press `r`. The line says "Read the changes in inks.csv". Green is 120 g again, though 70.3 g is left, while A3 stays gone, and nothing can be undone. README.md warns of it, but it's an easy slip now that deliveries are entered while the program runs. Should `r` point out weights that have gone back to what they were before a mix?
3. **A point between thousands is read as a decimal, except between semicolons.** In a recipes.csv with tabs, give Sky `1.500` parts of Mixing White and `500` of Process Blue. Its sheet says 2.2 g and 747.8 g with no warning, where 562.5 g and 187.5 g were meant. README.md says so. Should it be refused between tabs too?
4. **Any edit ends undo, even in a file that undo doesn't write.** Record Harbor Teal by mistake, and add a blank line to swatches.csv. `u` is refused and says to press `r`, and after `r` the mix can't be taken back. A3's row is gone for good, with any note in it. This bears on the open question in NOTES.md: could undo outlast edits to recipes.csv and swatches.csv that leave its recipe alone?
5. **A sheet that's linked from elsewhere isn't kept in step.** After a save, a hard link to inks.csv still has the old stock, with no warning. A symbolic link that leaves the folder is refused as "access is denied", along with advice about package.stet that's meant for a programmer. Neither README.md nor NOTES.md says so.
