import ./formula { Ingredient }

// Ink i gets `parts[i]`, and is left out if that's 0.
fn formula_of(parts: [Int]) -> Formula {
  ingredients = List
    .filled_by(parts.size, ink => ink)
    .filter(ink => parts[ink] > 0)
    .map(ink => Ingredient { ink, parts: parts[ink] })
  var built = Formula.new(ingredients[0])
  for ingredient in ingredients[1..] { built.add(ingredient) }
  built
}

fn Mix.weights(self) -> List<Grams> { @additions.map(addition => addition.weight) }

test "a recipe is scaled up or down to the batch" {
  expect fresh(formula_of([60, 30, 10]), 2500).weights() == [1500, 750, 250]
  expect fresh(formula_of([6000, 3000, 1000]), 5).weights() == [3, 1.5, 0.5]
}

test "thirds still add up" {
  expect fresh(formula_of([1, 1, 1]), 100).weights().sorted() == [33.3, 33.3, 33.4]
}

test "the largest batch of the largest recipe is exact" {
  mix = fresh(formula_of([99_999_999_000, 1000]), 10_000_000)
  expect mix.weights() == [9_999_999.9, 0.1]
}
