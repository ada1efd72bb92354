// Scales a recipe to a job.
import ./formula { Formula, InkId }
import ./grams { Batch, Grams, Tenths }
import ./rounding

// A base ink to weigh out.
pub data Addition { ink: InkId, weight: Grams }

// What to put on the scale. There's an addition for each of the recipe's inks, in its order.
pub type Mix { pub readonly batch: Batch, pub readonly additions: List<Addition> }
  // The weights come to exactly the batch weight.
  claim @additions.sum(addition => addition.weight.units) == @batch.units

// Returns the mix that makes a recipe from base inks alone.
pub fn fresh(recipe: Formula, batch: Batch) -> Mix {
  claim result.batch == batch and result.additions.size == recipe.ingredients.size

  // Each ink is within 0.1 g of its exact share. Both sides are multiplied by the recipe's total.
  claim every i, ingredient in recipe.ingredients {
    result.additions[i].ink == ingredient.ink
      and (result.additions[i].weight.units * recipe.total - batch.units * ingredient.parts).abs()
        < recipe.total
  }

  var exact = List<i128>()
  for at, ingredient in recipe.ingredients {
    invariant exact.sum() == batch.units * recipe.ingredients[..at].sum(done => done.parts)
    invariant exact.size == at
    invariant every i in 0..at { exact[i] == batch.units * recipe.ingredients[i].parts }

    exact.push(i128(batch.units) * ingredient.parts)
  }

  tenths = rounding.round_shares(exact, recipe.total, batch.units)
  var additions = List<Addition>()
  for at, ingredient in recipe.ingredients {
    invariant additions.sum(addition => addition.weight.units) == tenths[..at].sum()
    invariant additions.size == at
    invariant every i in 0..at {
      additions[i].ink == recipe.ingredients[i].ink and additions[i].weight.units == tenths[i]
    }

    additions.push(Addition { ink: ingredient.ink, weight: Tenths.units(tenths[at]) })
  }

  Mix { batch, additions }
}
