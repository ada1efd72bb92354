# Notes

## Open questions about the spec
- **May part of a tub be used?** I read "nothing can be taken out" as "no ink can be separated from a mix". So if a whole tub is too much for the job, the program says how much of it to weigh into a clean container, and also how large a batch would use all of it.
- **Should mixing a batch take its ink off the shelf?** The spec only loads and shows, so the program changes no file. The printer keeps the weights up to date himself.
- **Which light were the colors measured under?** L\*a\*b\* readings are taken to be D50, as is usual in printing. That only matters when they're compared with a hex or named color.

## Rules that must always hold
1. A leftover is suggested only if adding ink to it reaches the recipe. I'm never asked to take an ink out, or to use more than the tub holds.
2. The weights that I'm told to add come to exactly the batch weight.
3. What I end up with is the recipe: each ink is within 0.1 g of its exact share, counting what came from the tub.
4. A color measured on one fabric is never shown as a result on another.
5. If it says that I can make a recipe, there's enough of every ink on the shelf.
6. Every recipe that was measured on my fabric is listed, with the closest first.
