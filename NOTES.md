# Notes

## Open questions about the spec
- **May part of a tub be used?** I read "nothing can be taken out" as "no ink can be separated from a mix". So if a whole tub is too much for the job, the program says how much of it to weigh into a clean container, and also how large a batch would use all of it.
- **Should mixing a batch take its ink off the shelf?** The spec only loads and shows, so the program changes no file. The printer keeps the weights up to date himself.
- **Which light were the colors measured under?** L\*a\*b\* readings are taken to be D50, as is usual in printing. That only matters when they're compared with a hex or named color. If they're really D65, a perfect teal is off by about ΔE 0.7, and a pure blue by 6.
- **Should a recipe that can't be made show its smallest shortage?** The list gives the shortage of mixing it from base inks alone, and it opens at the tub that's used most. So in the sample, 1100 g of Harbor Teal is 116.5 g short of Green in both places, though from tub A3 it's only 5 g short. Both could go by the way that lacks the least.
- **Should the closeness word go by the ΔE that's shown?** It goes by the unrounded one, so 2.97 is "3.0 close" and 3.02 is "3.0 near". Going by the shown one would call both near.
- **Are the sheets ever saved where the decimal mark is a comma?** If so, 1,5 is refused. So is 1.250 between semicolons, but between commas or tabs it's read as 1.25. A setting for the decimal mark would settle both.

## Rules that must always hold
1. A leftover is suggested only if adding ink to it reaches the recipe. I'm never asked to take an ink out, or to use more than the tub holds.
2. The weights that I'm told to add come to exactly the batch weight.
3. What I end up with is the recipe: each ink is within 0.1 g of its exact share, counting what came from the tub.
4. A color measured on one fabric is never shown as a result on another.
5. If it says that I can make a recipe, there's enough of every ink on the shelf.
6. Every recipe that was measured on my fabric is listed, with the closest first.

## Other rules
- The fabric is always asked for, and never assumed. A recipe with no swatch on that fabric isn't listed.
- Weights are in steps of 0.1 g, up to 10,000 kg. A finer one is refused, not rounded. A recipe's parts have up to four decimals, and come to at most 10,000,000.
- When shares don't fall on 0.1 g, those that lose the most by rounding down are rounded up. In a tie, that's the ink that recipes.csv has first. An ink is passed over if the extra 0.1 g is just what the shelf lacks, unless no other can take it.
- A mix can't be made if one of its inks rounds to 0 g and the leftover has none of it.
- A mix starts from one tub at most. A recipe that's short of a base ink still counts as makeable if a tub makes up for it.
- An opened recipe lists the ways that can be made first, and then those that use the most leftover.
- A new amount keeps the same recipe open, even if `m` now hides it, and the same tub chosen if it still fits. The list stays on its recipe if that's still listed. Otherwise, or after a new color or fabric, it goes to the closest.
- A long name or reason wraps onto more rows. From 80 columns up, only a panel's title is ever cut short.
- Escape cancels a question, or quits if there hasn't been a search yet.
- A tub holds its recipe as recipes.csv has it now. So a changed or one-off mix needs a recipe name of its own, though it needs no swatch.
- ΔE is called a match below 1, close below 3, near below 10, and otherwise far. Ties keep the order of swatches.csv.
- In L\*a\*b\*, L is from 0 to 100, and a and b are from -128 to 127. Short hex such as #185 is refused, since it may be a Pantone number.
- Names and headings match whatever their case. Other columns and blank rows are ignored, but any other row needs a cell for each heading. Cells may be separated by commas, semicolons or tabs. Decimals need a point, and thousands have no mark. Between semicolons, grams or parts such as 1.250 are refused, since that may mean 1250.
- The program exits with 1 and shows nothing if a file is missing, a cell is blank or invalid, a name is unknown, anything is given twice, or there are no swatches at all.
