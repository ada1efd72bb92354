fn gray(recipe: RecipeId, fabric: Str, lightness: F64) -> Swatch {
  Swatch { recipe, fabric, color: Lab { lightness, a: 0.0, b: 0.0 } }
}

const grays = Shop {
  inks: [],
  recipes: [],
  tubs: [],
  swatches: [
    gray(0, "White", 50.0),
    gray(1, "Black", 20.0),
    gray(2, "Black", 55.0),
    gray(0, "Black", 30.0),
    gray(3, "White", 51.0),
    gray(4, "Black", 55.0),
  ],
}

fn ranking(fabric: Str) -> List<RecipeId> {
  grays.closest(Lab { lightness: 50.0, a: 0.0, b: 0.0 }, fabric).map(found => found.swatch.recipe)
}

test "a perfect match on white counts for nothing on black" {
  expect ranking("White") == [0, 3]
  expect ranking("Black") == [2, 4, 0, 1]
}

test "a fabric with no swatches has no results" { expect ranking("Navy").is_empty() }

expect grays.fabrics() == [("White", 2), ("Black", 4)]
