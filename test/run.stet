// Takes one job from its color to its weights in the built program, records it and keeps a
// leftover. Then reads a delivery that's entered while it runs.
import io
import ./driver

fn main() {
  io.make_folders("shop")
  io.save("shop/inks.csv", "ink,grams\nBlue,900\nGreen,900\n")
  io.save("shop/recipes.csv", "recipe,ink,parts\nHarbor,Blue,3\nHarbor,Green,1\nSky,Blue,1\n")
  io.save("shop/swatches.csv", "recipe,fabric,color\nHarbor,Black,46 -27 -10\n")
  io.save("shop/tubs.csv", "tub,recipe,grams\nT1,Sky,100\n")
  steps: List<(Str, Str)> = [
    ("", "What color?"),
    ("teal\r500\r\r", "Yes, from a leftover"),
    ("\r", "275.0 g"),
    ("x\r", "Recorded 500.0 g of Harbor"),
    ("\rl50\rT2\r", "Kept 50.0 g of Harbor in T2"),
    ("\rl7\rT3\ru\r", "Took back the leftover of 7.0 g"),
  ]
  driver.play(steps, () => io.append_lines("shop/inks.csv", "Gold,50\n"), [
    ("\rl7\rT3\r", "inks.csv has changed. Press r"),
    ("r", "Read the changes in inks.csv"),
    ("\rl7\rT3\r", "Kept 7.0 g of Harbor in T3"),
    ("u\r", "Took back the leftover of 7.0 g"),
  ])
  saved = io.read_text("shop/inks.csv") + io.read_text("shop/tubs.csv")
  if saved != "ink,grams\nBlue,625.0\nGreen,775.0\nGold,50\ntub,recipe,grams\nT2,Harbor,50.0\n" {
    panic("the files are {saved}")
  }

  if io.list_names("shop").size != 4 { panic("a save left a file behind") }
}
