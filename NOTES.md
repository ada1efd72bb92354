# Notes

## Rules that must always hold
1. A leftover is suggested only if adding ink to it reaches the recipe. I'm never asked to take an ink out, or to use more than the tub holds.
2. The weights that I'm told to add come to exactly the batch weight.
3. What I end up with is the recipe: each ink is within 0.1 g of its exact share, counting what came from the tub.
4. A color measured on one fabric is never shown as a result on another.
5. If it says that I can make a recipe, there's enough of every ink on the shelf, and the batch has at least half of each ink's exact share.
6. Every recipe that was measured on my fabric is listed, with the closest first.
7. When the list says that I can't make a recipe, its reason is that of the way that the recipe opens at, and no other way of it lacks less.
8. The same ΔE on the screen always has the same word beside it.
9. Recording a mix takes exactly the sheet's weights from the shelf and the tub, which come to the batch. Nothing goes below zero.
10. After any change, and after `r` has read the files, I see the same answers that a restart would give for that job. If `r` can't read all four files, it takes nothing from any of them.
11. Saving never loses anything else that I've put in my files. Only the cells and rows that a change is about may change, and nothing is saved if any of the four files differs from what the program last read or wrote.
12. A change is saved whole or not at all, and I see all of it or none, even if the save fails or the program is killed. No read-only file is replaced, even to settle such a save.
13. Undo leaves the files byte for byte as they were before that change.
14. Browsing writes nothing, and works in a read-only folder. A start or `r` writes only to settle a save that was cut short.
15. Names that differ only in case or spacing are the same name.

## Other rules

### Weights and ways
- A weight is at most 10,000 kg, and one that's finer than 0.1 g is refused, not rounded. `w` isn't offered if the whole tub is used already, or would need a larger batch than that. A recipe's parts have up to four decimals, and come to at most 10,000,000.
- When shares don't fall on 0.1 g, those that lose the most by rounding down are rounded up. In a tie, that's the ink that recipes.csv has first. An ink is passed over if the extra 0.1 g is just what the shelf lacks, unless no other can take it.
- An ink is too little to weigh if the sheet adds 0.0 g of it.
- A recipe can be made if any of its ways can, so a tub can make up for a base ink that's short.
- An opened recipe lists its ways by what they lack, least first. That's the grams that a way is short over all of its inks, where one that's too little to weigh counts as 0.1 g. Among equals, the way that uses the most leftover comes first, and then the tub that tubs.csv has first.
- A reason names the first of the recipe's inks that's in the way, and counts the rest. In the list, it ends with the name of the way's tub if it has one, as in "(using A3)".

### Colors
- The fabric is always asked for, and never assumed.
- ΔE is shown to one decimal, and that number is called a match below 1.0, close below 3.0, near below 10.0, and otherwise far. The list's order goes by the unrounded ΔE, and ties keep the order of swatches.csv.
- In L\*a\*b\*, L is from 0 to 100, and a and b are from -128 to 127. Each is shown to one decimal, with no sign on 0.0. Short hex such as #185 is refused, since it may be a Pantone number.

### The screen
- A refused answer says why, and stays to be corrected. Escape cancels a question, or both of a leftover's, and quits if there hasn't been a search yet.
- After a new color or fabric, the list goes to the closest recipe. After anything else, it stays on the recipe of the same name if that's still listed, and otherwise goes to the closest.
- A new amount keeps the same recipe open, even if `m` now hides it, and the same tub chosen if it still fits.
- A mix, a leftover or an undo returns to the list, with the same job and `m`. A line says what was done, until the next key.
- If a change wasn't saved, a red line says why. If that's because a file has changed, it names the file and tells me to press `r`. It stays, in the list and in an opened recipe, until I press `r` in the list, even if that's refused, or the next save is tried. A question that's canceled, or an answer that's refused, isn't a try.
- While any recipe has neither a swatch nor a tub, even an empty one, a "Misspelled?" line stays under the list, whatever the job. It names the one with the fewest inks, or the earliest in a tie, and gives its first row. A recipe needs no swatch, so nothing is refused.
- A long name or reason wraps onto more rows. From 80 columns up, only a panel's title is ever cut short, or a "Misspelled?" line of over eight rows. At 80 by 24, all of the keys on offer can be read, and so can the line about a change that wasn't saved.

### Mixes, leftovers and undo
- An ink that runs out stays listed, at 0. A recorded batch doesn't become a tub, and a leftover changes no base ink.
- A new name makes a new tub. Spaces around a name are dropped, and a blank one is refused.
- A leftover is added to a tub that holds its recipe, unless that would pass 10,000 kg. A tub of another recipe is refused, unless it has 0 g, and then it takes this recipe. A tub keeps the spelling of its name.
- `u` is offered only when there's something to take back. An `r` that finds no change, or is refused, ends no undo.

### Reading the files
- Headings match whatever their case. Other columns and blank rows are ignored, but any other row needs a cell for each heading. Cells may be separated by commas, semicolons or tabs.
- In a name, in the files or typed for a tub, any run of spaces counts as one, whether they're plain, no-break, tabs or line breaks. A missing space, or an invisible character that isn't a space, makes another name. My cells keep their spelling, and a recipe or a fabric is shown as its first row has it.
- A start refuses the files if one is missing or isn't UTF-8, a cell is blank or invalid, a name is unknown, anything is given twice, even as one tub in two spacings, or there are no swatches at all. It then exits with 1 and shows no screen.
- `r` is offered even in an empty list. It asks nothing, reads the files by the rules of a start, and keeps the job and `m`. Until the next key, a line gives a start's reason for refusing them, or says that none had changed, or names those that differ by any byte, in the order inks, recipes, swatches, tubs. A second line says if earlier changes can no longer be taken back.
- After `r`, my fabric is spelled as swatches.csv has it, and `f` offers the fabrics that it has now. If nothing is measured on mine any more, it stays the job's fabric, and the list is empty and says so, with or without `m`.

### Saving
- A changed weight is written in grams with one decimal, as 2585.0. A new row is blank in my other columns, and has its name as I typed it, even one such as =A1 that a spreadsheet takes for a formula. A file with no line break at its end still has none, unless a blank row needs it.
- A save waits up to 5 seconds for another copy's to finish, and otherwise fails as busy.
- If the disk fails again while a failed save is being taken back, it says so, and tells me to restart.
- If a save is cut short between the two sheets, the next start, `r` or save takes it back, or finishes it if the sheet that it reached has been edited since. The hidden .json is enough for that, even if the hidden .csv files have been deleted or spoiled.
- Such a save of both sheets can't be settled if both have been edited and only one has the change, or if an edited one has lost its hidden .csv files, or has none of the change that they say it got. The files are then refused, and nothing is written. It names the sheet that lacks the change, or tells me to check both, and says to delete the .json.
- A read-only file is left alone even if its folder can be written, or the program runs as root. If that keeps a cut-short save from being settled, I see the shop as it will be once it is, and every save fails, naming that file.
