// The formulas and shops that several modules' tests share.
import ./formula { Formula, Ingredient }
import ./sheets { Sheets }

// Ink i gets `parts[i]`, and is left out if that's 0.
pub fn formula_of(parts: [Int]) -> Formula {
  ingredients = List
    .filled_by(parts.size, ink => ink)
    .filter(ink => parts[ink] > 0)
    .map(ink => Ingredient { ink, parts: parts[ink] })
  var built = Formula.new(ingredients[0])
  for ingredient in ingredients[1..] { built.add(ingredient) }
  built
}

// Few enough inks and recipes to work a test's answers out by hand.
pub const small_shop = Sheets {
  inks: """
    ink,grams
    White,5000
    Blue,1000
    Green,50
    Red,1000
    """,
  recipes: """
    recipe,ink,parts
    Harbor,White,60
    Harbor,Blue,30
    Harbor,Green,10
    Lagoon,White,2
    Lagoon,Green,1
    Sky,White,1
    Sky,Blue,1
    Rose,White,4
    Rose,Red,1
    Bullseye,Blue,1
    """,
  swatches: """
    recipe,fabric,color
    Bullseye,White,#008080
    Harbor,White,55 -35 -12
    Rose,Black,60 40 5
    Harbor,Black,46 -27 -10
    Sky,Black,50 -10 -30
    Lagoon,Black,48 -30 -7
    """,
  tubs: """
    tub,recipe,grams
    Pink tub,Rose,300
    Sky tub,Sky,400
    """,
}

const sample_inks: Str = embed "../sample/inks.csv"
const sample_recipes: Str = embed "../sample/recipes.csv"
const sample_swatches: Str = embed "../sample/swatches.csv"
const sample_tubs: Str = embed "../sample/tubs.csv"

// The folder sample/, which README.md has a new user copy.
pub const sample = Sheets {
  inks: sample_inks,
  recipes: sample_recipes,
  swatches: sample_swatches,
  tubs: sample_tubs,
}

// The sample's sheets, with or without other edits, once 750 g of Harbor Teal has been recorded.
pub fn after_harbor_teal(texts: Sheets) -> Sheets {
  inks = texts.inks
    .replace("9200", "8961.2")
    .replace("2600", "2588.7")
    .replace("2200", "2015.3")
    .replace("120", "70.3")
  Sheets { ..texts, inks, tubs: texts.tubs.replace("A3,Lagoon,265.5\n", "") }
}
