// Searches a shop that's far larger than a real one, for the largest amount. Nothing can be made,
// so every tub is tried for every recipe. Then keeps the largest leftover, mixes all of it, and
// takes both back. Then reads a delivery that makes every recipe, a respelled fabric and a slip
// in a recipe's name.
import io
import ./driver

fn main() {
  var inks = "ink,grams\n", recipes = "recipe,ink,parts\n"
  var swatches = "recipe,fabric,color\n", tubs = "tub,recipe,grams\n"
  for ink in 0..30 { inks.add("Ink {ink},5000\n") }
  for recipe in 0..20_000 {
    for step in 0..4 {
      recipes.add("R{recipe},Ink {(recipe + 7 * step) % 30},{1 + recipe * step % 97}\n")
    }

    for fabric in 0..5 {
      swatches.add("R{recipe},Fabric {fabric},{recipe % 101} {recipe % 127} -{recipe % 113}\n")
    }
  }

  for tub in 0..1000 { tubs.add("T{tub},R{tub},300\n") }

  io.make_folders("shop")
  io.save("shop/inks.csv", inks)
  io.save("shop/recipes.csv", recipes)
  io.save("shop/swatches.csv", swatches)
  io.save("shop/tubs.csv", tubs)
  steps: List<(Str, Str)> = [
    ("", "What color?"),
    ("0 0 0\r10000kg\r\r", "20,000 recipes measured on Fabric 0"),
    ("", "(using T"),
    ("\r", "34 of 1,000 leftover tubs"),
    ("", "Weigh out 10,000,000.0 g"),
    ("l10000kg\rVat\r", "Kept 10,000,000.0 g"),
    ("\rx\r", "Recorded 10,000,000.0 g"),
    ("u\r", "Took back the mix"),
    ("u\r", "Took back the leftover"),
  ]
  driver.play(
    steps,
    () => {
      io.save("shop/inks.csv", inks.replace(",5000", ",10000000"))
      io.save("shop/swatches.csv", swatches.replace("Fabric", "FABRIC"))
      io.save("shop/recipes.csv", "{recipes}R 19999,Ink 1,5\n")
    },
    [
      ("r", "Read the changes in inks.csv, recipes.csv, swatches.csv"),
      ("", "Misspelled? R 19999 (recipes.csv, row 80002) has no swatch or tub"),
      ("", "20,000 recipes measured on FABRIC 0"),
      ("", "Yes, from a leftover"),
      ("r", "No file has changed"),
    ],
  )
  if io.read_text("shop/tubs.csv") != tubs { panic("undo didn't put the tubs back") }
}
