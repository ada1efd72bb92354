// Takes one job from its color to its weights in the built program.
import io
import ./driver

fn main() {
  io.make_folders("shop")
  io.save("shop/inks.csv", "ink,grams\nBlue,900\nGreen,900\n")
  io.save("shop/recipes.csv", "recipe,ink,parts\nHarbor,Blue,3\nHarbor,Green,1\nSky,Blue,1\n")
  io.save("shop/swatches.csv", "recipe,fabric,color\nHarbor,Black,46 -27 -10\n")
  io.save("shop/tubs.csv", "tub,recipe,grams\nT1,Sky,100\n")
  driver.play([("", "What color?"), ("teal\r500\r\r", "Yes, from a leftover"), ("\r", "275.0 g")])
}
