// The proportions of base inks in a recipe.

// A position in the shop's list of base inks.
pub type InkId = Size

// A recipe may be written in grams, percent or parts, since only the ratios matter. These are whole
// numbers of 0.0001 of that unit, and the limit is the same as for a weight.
pub type Parts = Int where 0 <= it <= 100_000_000_000

pub data Ingredient { ink: InkId, parts: Parts } where parts > 0

pub type Formula { pub readonly ingredients: List<Ingredient>, pub readonly total: Parts }
  claim @total > 0 and @total == @ingredients.sum(ingredient => ingredient.parts)
  // No ink is listed twice.
  claim every i in 0..@ingredients.size {
    every j in 0..i { @ingredients[i].ink != @ingredients[j].ink }
  }

pub type Refusal = repeated_ink | too_large

pub fn Formula.new(first: Ingredient) -> Formula {
  Formula { ingredients: [first], total: first.parts }
}

pub fn Formula.add(edit self, ingredient: Ingredient) {
  claim @ingredients == if succeeds { old @ingredients + [ingredient] } else { old @ingredients }

  if @ingredients.any(known => known.ink == ingredient.ink) { fail Refusal.repeated_ink }
  @total = Parts.of(@total + ingredient.parts) else fail Refusal.too_large
  @ingredients.push(ingredient)
}

pub spec fn Formula.has(self, ink: InkId) -> Bool {
  any ingredient in @ingredients { ingredient.ink == ink }
}

pub spec fn Formula.parts_of(self, ink: InkId) -> Int { parts_in(@ingredients, ink) }

spec fn parts_in(ingredients: [Ingredient], ink: InkId) -> Int {
  ingredients.sum(ingredient => if ingredient.ink == ink { ingredient.parts } else { 0 })
}

// Returns this formula's parts of each ink in `recipe`, in the recipe's order, or none if it has an
// ink that the recipe doesn't.
pub fn Formula.lined_up_with(self, recipe: Formula) -> List<Parts>? {
  claim (result is not none) == every ingredient in @ingredients { recipe.has(ingredient.ink) }
  claim if result is some(parts) {
    parts.size == recipe.ingredients.size
      and parts.sum() == @total
      and every i in 0..parts.size { parts[i] == @parts_of(recipe.ingredients[i].ink) }
  }

  var parts = List.filled(recipe.ingredients.size, Parts(0))
  for at, ingredient in @ingredients {
    invariant parts.sum() == @ingredients[..at].sum(done => done.parts)

    // Each ink's parts end up at that ink's place in the recipe.
    invariant every i in 0..parts.size {
      parts[i] == parts_in(@ingredients[..at], recipe.ingredients[i].ink)
    }

    position = try recipe.ingredients.find_where(wanted => wanted.ink == ingredient.ink)
    parts[position] += ingredient.parts
  }

  parts
}

test "an ink can't be added twice, or take the total past its limit" {
  var formula = Formula.new(Ingredient { ink: 0, parts: 99_999_999_999 })
  expect formula.add(Ingredient { ink: 0, parts: 1 }) fails :repeated_ink
  expect formula.add(Ingredient { ink: 1, parts: 2 }) fails :too_large
  formula.add(Ingredient { ink: 1, parts: 1 })
  expect formula.total == 100_000_000_000
}
