import ./helpers { sample }
import ./sheets { Sheets }
import ./shelf

fn gray(recipe: RecipeId, fabric: Str, lightness: F64) -> Swatch {
  Swatch { recipe, fabric, color: Lab { lightness, a: 0.0, b: 0.0 } }
}

const grays = Shop {
  inks: [],
  recipes: [],
  tubs: [],
  swatches: [
    gray(0, "White", 50.0),
    gray(1, "Black", 20.0),
    gray(2, "Black", 55.0),
    gray(0, "Black", 30.0),
    gray(3, "White", 51.0),
    gray(4, "Black", 55.0),
  ],
}

fn ranking(fabric: Str) -> List<RecipeId> {
  grays.closest(Lab { lightness: 50.0, a: 0.0, b: 0.0 }, fabric).map(found => found.swatch.recipe)
}

test "a perfect match on white counts for nothing on black" {
  expect ranking("White") == [0, 3]
  expect ranking("Black") == [2, 4, 0, 1]
}

test "a fabric with no swatches has no results" { expect ranking("Navy").is_empty() }

expect grays.fabrics() == [("White", 2), ("Black", 4)]

// Records 500 g of the sample's Harbor, and returns the weights of the inks and tubs that are left.
fn left_after_harbor(tubs: Str, tub: Size?) -> (List<Text>, List<Text>) {
  var stocked = Sheets { ..sample, tubs: "tub,recipe,grams\n{tubs}" }.to_shop()
  ways = shelf.ways(stocked, stocked.recipes[0].formula, 500)
  way = ways.first_where(way => way.tub == tub) else panic("that tub doesn't fit")
  stocked.take_out(way.plan, way.tub)
  (
    stocked.inks.map(ink => "{ink.stock}"),
    stocked.tubs.map(left => "{left.name} {left.leftover.weight}"),
  )
}

test "a fresh mix takes only base inks, and one that runs out stays listed" {
  expect left_after_harbor("A,Sky,400", none) == (["4700.0", "850.0", "0.0", "1000.0"], ["A 400.0"])
}

test "a tub goes down by what's used of it" {
  expect left_after_harbor("A,Sky,300.1", 0) == (["4850.0", "1000.0", "0.0", "1000.0"], ["A 0.1"])
}

test "a tub that's used up is removed, but not one that was empty already" {
  expect left_after_harbor("A,Sky,0\nB,Sky,300\nC,Sky,5\nD,Sky,6", 1).1
    == ["A 0.0", "C 5.0", "D 6.0"]
}
