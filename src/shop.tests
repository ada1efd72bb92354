import ./helpers { small_shop }
import ./sheets { Sheets }
import ./shelf

fn gray(recipe: RecipeId, fabric: Str, lightness: F64) -> Swatch {
  Swatch { recipe, fabric, color: Lab { lightness, a: 0.0, b: 0.0 } }
}

const grays = Shop {
  inks: [],
  recipes: [],
  tubs: [],
  swatches: [
    gray(0, "White", 50.0),
    gray(1, "Black", 20.0),
    gray(2, "Black", 55.0),
    gray(0, "Black", 30.0),
    gray(3, "White", 51.0),
    gray(4, "Black", 55.0),
  ],
}

fn ranking(fabric: Str) -> List<RecipeId> {
  grays.closest(Lab { lightness: 50.0, a: 0.0, b: 0.0 }, fabric).map(found => found.swatch.recipe)
}

test "a perfect match on white counts for nothing on black" {
  expect ranking("White") == [0, 3]
  expect ranking("Black") == [2, 4, 0, 1]
}

test "a fabric with no swatches has no results" { expect ranking("Navy").is_empty() }

expect grays.fabrics() == [("White", 2), ("Black", 4)]

// Records 500 g of the small shop's Harbor, and returns the weights of the inks and tubs that are
// left.
fn left_after_harbor(tubs: Str, tub: Size?) -> (List<Text>, List<Text>) {
  var stocked = Sheets { ..small_shop, tubs: "tub,recipe,grams\n{tubs}" }.to_shop()
  ways = shelf.ways(stocked, stocked.recipes[0].formula, 500)
  way = ways.first_where(way => way.tub == tub) else panic("that tub doesn't fit")
  stocked.take_out(way.plan, way.tub)
  (
    stocked.inks.map(ink => "{ink.stock}"),
    stocked.tubs.map(left => "{left.name} {left.leftover.weight}"),
  )
}

test "a fresh mix takes only base inks, and one that runs out stays listed" {
  expect left_after_harbor("A,Sky,400", none) == (["4700.0", "850.0", "0.0", "1000.0"], ["A 400.0"])
}

test "a tub goes down by what's used of it" {
  expect left_after_harbor("A,Sky,300.1", 0) == (["4850.0", "1000.0", "0.0", "1000.0"], ["A 0.1"])
}

test "a tub that's used up is removed, but not one that was empty already" {
  expect left_after_harbor("A,Sky,0\nB,Sky,300\nC,Sky,5\nD,Sky,6", 1).1
    == ["A 0.0", "C 5.0", "D 6.0"]
}

// Puts away some of the small shop's Harbor, and returns the tubs. No ink may change, and nor may
// any tub if it's refused.
fn tubs_after(weight: Batch, name: Str) -> List<Text> {
  tubs = "tub,recipe,grams\nÄ1,Harbor,9999 kg\nB1,Sky,0.1\nC1,Sky,0"
  before = Sheets { ..small_shop, tubs }.to_shop()
  var stocked = copy before
  at = stocked.put_away(0, weight, name) catch refusal {
    expect stocked == before
    fail refusal
  }

  expect stocked.inks == before.inks
    and stocked.tubs[at].leftover.formula == before.recipes[0].formula
  stocked.tubs.map(tub => "{tub.name} {stocked.recipes[tub.recipe].name} {tub.leftover.weight}")
}

test "a new name makes a new tub after the others, without the spaces around it" {
  expect tubs_after(5, " \u{a0}d 1 ")
    == ["Ä1 Harbor 9999000.0", "B1 Sky 0.1", "C1 Sky 0.0", "d 1 Harbor 5.0"]
  expect tubs_after(5, each("", " ", "\u{a0}")) fails :blank_name
}

test "a tub of the same recipe is added to, up to 10,000 kg" {
  expect tubs_after(1000, "ä1") == ["Ä1 Harbor 10000000.0", "B1 Sky 0.1", "C1 Sky 0.0"]
  expect tubs_after(1000.1, "ä1") fails :too_heavy("Ä1")
}

test "a tub of another recipe is refused, unless it's empty" {
  expect tubs_after(5, "b1") fails :other_recipe("B1", "Sky")
  expect tubs_after(5, "c1") == ["Ä1 Harbor 9999000.0", "B1 Sky 0.1", "C1 Harbor 5.0"]
}
