// What several modules' tests share.
import ./formula { Formula, Ingredient }

// Ink i gets `parts[i]`, and is left out if that's 0.
pub fn formula_of(parts: [Int]) -> Formula {
  ingredients = List
    .filled_by(parts.size, ink => ink)
    .filter(ink => parts[ink] > 0)
    .map(ink => Ingredient { ink, parts: parts[ink] })
  var built = Formula.new(ingredients[0])
  for ingredient in ingredients[1..] { built.add(ingredient) }
  built
}
