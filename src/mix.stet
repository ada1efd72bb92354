// Scales a recipe to a job, from base inks alone or on top of a leftover.
//
// Exact shares are fractions, so they're compared here after multiplying by the totals of both
// formulas. Weights are in tenths of a gram.
import ./formula { Formula, InkId, Parts }
import ./grams { Batch, Grams, Tenths }
import ./rounding

// A base ink, and how much of it is on the shelf.
pub data Ink { name: Text, stock: Grams }

// What's in a tub.
pub data Leftover { formula: Formula, weight: Grams }

// A base ink to weigh out. `is_half_in_leftover` says whether the leftover brings at least half of
// its exact share.
pub data Addition { ink: InkId, weight: Grams, is_half_in_leftover: Bool }

// What to put on the scale. There's an addition for each of the recipe's inks, in its order.
pub type Mix {
  pub readonly batch: Batch,
  pub readonly from_leftover: Grams,
  pub readonly additions: List<Addition>,
}
  // The weights come to exactly the batch weight.
  claim @from_leftover.units + @additions.sum(addition => addition.weight.units) == @batch.units

// Returns the mix that makes a recipe from base inks alone.
pub fn fresh(recipe: Formula, batch: Batch, inks: [Ink]) -> Mix {
  claim result.batch == batch and result.from_leftover == 0
  claim result.additions.size == recipe.ingredients.size
  claim every addition in result.additions { not addition.is_half_in_leftover }
  claim is_in_stock_if_possible(result, recipe, recipe, inks) by {
    no_rounding_is_better(result, recipe, recipe, inks)
  }

  // Each ink is within 0.1 g of its exact share.
  claim every i, ingredient in recipe.ingredients {
    result.additions[i].ink == ingredient.ink
      and (result.additions[i].weight.units * recipe.total - batch.units * ingredient.parts).abs()
        < recipe.total
  }

  top_up(
    recipe,
    batch,
    used: 0,
    held: List.filled(recipe.ingredients.size, Parts(0)),
    held_total: recipe.total,
    inks: inks,
  )
}

// Whether `tenths` of the leftover can go into the batch with nothing to take out afterward:
// there's that much of it, and it brings no foreign ink and no more of any ink than the batch
// should have.
pub spec fn can_go_in(leftover: Leftover, tenths: Int, recipe: Formula, batch: Batch) -> Bool {
  tenths <= leftover.weight.units
    and every held in leftover.formula.ingredients { recipe.has(held.ink) }
    and every wanted in recipe.ingredients {
      tenths * leftover.formula.parts_of(wanted.ink) * recipe.total
        <= batch.units * wanted.parts * leftover.formula.total
    }
}

// Whether each ink is within 0.1 g of its exact share, counting what came from the leftover.
pub spec fn makes(mix: Mix, recipe: Formula, leftover: Formula) -> Bool {
  mix.additions.size == recipe.ingredients.size and every i, wanted in recipe.ingredients {
    added = mix.additions[i].weight.units * (recipe.total * leftover.total)
    brought = mix.from_leftover.units * leftover.parts_of(wanted.ink) * recipe.total
    share = mix.batch.units * wanted.parts * leftover.total
    mix.additions[i].ink == wanted.ink
      and (added + brought - share).abs() < recipe.total * leftover.total
  }
}

// Whether the batch has at least half of each ink's exact share, counting what came from the
// leftover.
pub spec fn has_half_of_each_ink(mix: Mix, recipe: Formula, leftover: Formula) -> Bool {
  mix.additions.size == recipe.ingredients.size and every i, wanted in recipe.ingredients {
    added = mix.additions[i].weight.units * (recipe.total * leftover.total)
    brought = mix.from_leftover.units * leftover.parts_of(wanted.ink) * recipe.total
    2 * (added + brought) >= mix.batch.units * wanted.parts * leftover.total
  }
}

pub spec fn is_in_stock(mix: Mix, inks: [Ink]) -> Bool {
  every addition in mix.additions {
    inks.get(addition.ink) is some(ink) and addition.weight <= ink.stock
  }
}

// Whether the shelf has enough for a mix, unless it has too little for every mix that makes this
// batch of the recipe from as much of the leftover.
pub spec fn is_in_stock_if_possible(
  mix: Mix,
  recipe: Formula,
  leftover: Formula,
  inks: [Ink],
) -> Bool {
  every other: Mix {
    if other.batch == mix.batch
        and other.from_leftover == mix.from_leftover
        and makes(other, recipe, leftover)
        and is_in_stock(other, inks) {
      is_in_stock(mix, inks)
    }
  }
}

// Returns the mix that uses as much of the leftover as it can, or none if adding ink to it can't
// reach the recipe.
pub fn from_leftover(recipe: Formula, batch: Batch, leftover: Leftover, inks: [Ink]) -> Mix? {
  claim if result is some(mix) {
    mix.batch == batch
      and mix.from_leftover > 0
      and can_go_in(leftover, mix.from_leftover.units, recipe, batch)
      and makes(mix, recipe, leftover.formula)
  }

  claim if result is some(mix) { is_in_stock_if_possible(mix, recipe, leftover.formula, inks) } by {
    if result is some(mix) { no_rounding_is_better(mix, recipe, leftover.formula, inks) }
  }

  // The leftover is said to bring half of an ink's share just when it does.
  claim if result is some(mix) {
    every i, wanted in recipe.ingredients {
      brought = mix.from_leftover.units * leftover.formula.parts_of(wanted.ink) * recipe.total
      share = batch.units * wanted.parts * leftover.formula.total
      mix.additions[i].is_half_in_leftover == (2 * brought >= share)
    }
  }

  // No leftover is passed over, and not another 0.1 g of it would fit.
  claim match result {
    none => not can_go_in(leftover, 1, recipe, batch)
    some(mix) => not can_go_in(leftover, mix.from_leftover.units + 1, recipe, batch)
  }

  held = try leftover.formula.lined_up_with(recipe)
  used = most_that_fits(recipe, batch, leftover.weight, held, leftover.formula.total)
  if used == 0 { return none }
  top_up(recipe, batch, used, held, leftover.formula.total, inks)
}

pub spec fn takes_all(leftover: Leftover, recipe: Formula, batch: Batch) -> Bool {
  can_go_in(leftover, leftover.weight.units, recipe, batch)
}

pub spec fn is_least_to_take_all(least: Batch, leftover: Leftover, recipe: Formula) -> Bool {
  takes_all(leftover, recipe, least) and every batch: Batch {
    if batch < least { not takes_all(leftover, recipe, batch) }
  }
}

// Returns the smallest batch that uses all of the leftover, or none if there's no such batch.
pub fn batch_to_use_up(recipe: Formula, leftover: Leftover) -> Batch? {
  claim if result is some(least) { is_least_to_take_all(least, leftover, recipe) }
  claim if result is none and leftover.weight > 0 {
    every batch: Batch { not takes_all(leftover, recipe, batch) }
  }

  held = try leftover.formula.lined_up_with(recipe)
  var tenths = i128(0)
  for at, wanted in recipe.ingredients {
    invariant tenths > 0 or leftover.weight == 0 or held[..at].sum() == 0

    // A batch of `tenths` has room for each ink so far, and a smaller one doesn't.
    invariant every i in 0..at {
      leftover.weight.units * held[i] * recipe.total
        <= tenths * recipe.ingredients[i].parts * leftover.formula.total
    }

    invariant tenths == 0 or any i in 0..at {
      leftover.weight.units * held[i] * recipe.total
        > (tenths - 1) * recipe.ingredients[i].parts * leftover.formula.total
    }

    brought = i128(leftover.weight.units) * held[at] * recipe.total
    per_tenth = i128(wanted.parts) * leftover.formula.total
    tenths = max(tenths, (brought + per_tenth - 1) / per_tenth)
  }

  Batch.of(Tenths.units(try Int.of(tenths)))
}

// Below, `held[i] / held_total` of the leftover is the recipe's ink i.
spec fn fits(tenths: Int, recipe: Formula, batch: Batch, held: [Parts], held_total: Int) -> Bool {
  every i in 0..held.size {
    tenths * held[i] * recipe.total <= batch.units * recipe.ingredients[i].parts * held_total
  }
}

fn most_that_fits(
  recipe: Formula,
  batch: Batch,
  available: Grams,
  held: [Parts],
  held_total: Parts,
) -> Grams {
  proved require held.size == recipe.ingredients.size
  claim result <= available and fits(result.units, recipe, batch, held, held_total)
  claim result == available or not fits(result.units + 1, recipe, batch, held, held_total)

  var most = available
  for at, wanted in recipe.ingredients {
    share = i128(batch.units) * wanted.parts * held_total
    per_tenth = i128(held[at]) * recipe.total
    if per_tenth * most.units > share { most = Tenths.units(Int(share / per_tenth)) }
  }

  most
}

// Returns the mix that adds base inks to `used` of the leftover. The stock only decides which
// shares are rounded up.
fn top_up(
  recipe: Formula,
  batch: Batch,
  used: Grams,
  held: [Parts],
  held_total: Parts,
  inks: [Ink],
) -> Mix {
  proved require held.size == recipe.ingredients.size and held_total > 0
  proved require used == 0 or held.sum() == held_total
  proved require fits(used.units, recipe, batch, held, held_total)
  claim result.batch == batch and result.from_leftover == used
  claim result.additions.size == recipe.ingredients.size
  claim every i, wanted in recipe.ingredients {
    added = result.additions[i].weight.units * (recipe.total * held_total)
    brought = used.units * held[i] * recipe.total
    share = batch.units * wanted.parts * held_total
    result.additions[i].ink == wanted.ink
      and (added + brought - share).abs() < recipe.total * held_total
  }

  claim every i, wanted in recipe.ingredients {
    result.additions[i].is_half_in_leftover
      == (2 * used.units * held[i] * recipe.total >= batch.units * wanted.parts * held_total)
  }

  // If an ink is rounded up past its stock, those that are rounded down have none to spare.
  claim every i, up in result.additions {
    if excess(result, i, recipe, held[i], held_total) > 0 and exceeds_stock_by(up, 1, inks) {
      every j, down in result.additions {
        excess(result, j, recipe, held[j], held_total) >= 0 or exceeds_stock_by(down, 0, inks)
      }
    }
  }

  var lacking = List<i128>(), additions = List<Addition>()
  for at, wanted in recipe.ingredients {
    // What the inks lack comes to the batch less the leftover, which is why the weights add up.
    invariant lacking.sum()
      == batch.units * recipe.ingredients[..at].sum(done => done.parts) * held_total
        - used.units * held[..at].sum() * recipe.total

    // Each ink lacks its exact share, less what the leftover brings of it.
    invariant every i in 0..at {
      lacking[i]
        == batch.units * recipe.ingredients[i].parts * held_total
          - used.units * held[i] * recipe.total
    }

    share = i128(batch.units) * wanted.parts * held_total
    brought = i128(used.units) * held[at] * recipe.total
    lacking.push(share - brought)

    // Its weight has to wait until all of the shares have been rounded together.
    additions.push(Addition {
      ink: wanted.ink,
      weight: 0,
      is_half_in_leftover: 2 * brought >= share,
    })
  }

  stocks = recipe.ingredients.map(wanted => inks[wanted.ink].stock.units)
  tenths = rounding.round_shares(
    lacking,
    i128(recipe.total) * held_total,
    batch.units - used.units,
    stocks,
  )
  for at, edit addition in additions { addition.weight = Tenths.units(tenths[at]) }

  made = Mix { batch, from_leftover: used, additions }
  prove every i, addition in made.additions {
    excess(made, i, recipe, held[i], held_total)
        == tenths[i] * (recipe.total * held_total) - lacking[i]
      and exceeds_stock_by(addition, tenths[i] - stocks[i], inks)
  }

  made
}

// How much more of the recipe's ink `at` a mix has than its exact share, if `held / held_total` of
// the leftover is that ink.
spec fn excess(mix: Mix, at: Int, recipe: Formula, held: Int, held_total: Int) -> Int {
  require 0 <= at < recipe.ingredients.size and at < mix.additions.size

  mix.additions[at].weight.units * (recipe.total * held_total)
    + mix.from_leftover.units * held * recipe.total
    - mix.batch.units * recipe.ingredients[at].parts * held_total
}

spec fn excess_with(leftover: Formula, mix: Mix, at: Int, recipe: Formula) -> Int {
  require 0 <= at < recipe.ingredients.size and at < mix.additions.size

  excess(mix, at, recipe, leftover.parts_of(recipe.ingredients[at].ink), leftover.total)
}

spec fn exceeds_stock_by(addition: Addition, tenths: Int, inks: [Ink]) -> Bool {
  inks.get(addition.ink) is some(ink) and addition.weight.units == ink.stock.units + tenths
}

// An ink is rounded up past its stock only if those that are rounded down have none to spare. So
// any other mix in stock would have less of that ink and no more of the rest, and weigh too little.
proof fn no_rounding_is_better(mix: Mix, recipe: Formula, leftover: Formula, inks: [Ink]) {
  require makes(mix, recipe, leftover)
  require every i, up in mix.additions {
    if excess_with(leftover, mix, i, recipe) > 0 and exceeds_stock_by(up, 1, inks) {
      every j, down in mix.additions {
        excess_with(leftover, mix, j, recipe) >= 0 or exceeds_stock_by(down, 0, inks)
      }
    }
  }

  claim is_in_stock_if_possible(mix, recipe, leftover, inks)

  prove every other: Mix {
    if other.batch == mix.batch
        and other.from_leftover == mix.from_leftover
        and makes(other, recipe, leftover)
        and is_in_stock(other, inks) {
      is_in_stock(mix, inks)
    }
  } by {
    if other.batch == mix.batch
        and other.from_leftover == mix.from_leftover
        and makes(other, recipe, leftover) {
      prove every i, addition in mix.additions {
        step = other.additions[i].weight.units - addition.weight.units
        step == 0
          or (step == 1 and excess_with(leftover, mix, i, recipe) < 0)
          or (step == -1 and excess_with(leftover, mix, i, recipe) > 0)
      } by {
        one_step_apart(
          mix.additions[i].weight.units,
          other.additions[i].weight.units,
          recipe.total * leftover.total,
          excess_with(leftover, mix, i, recipe),
        )
      }

      no_heavier_in_total(other.additions, mix.additions)
    }
  }
}

// Two weights that are both within a step of one share are equal, or lie on either side of it.
proof fn one_step_apart(one: Int, other: Int, scale: Int, over: Int) {
  require over.abs() < scale and (over + other * scale - one * scale).abs() < scale
  claim other == one or (other == one + 1 and over < 0) or (other == one - 1 and over > 0)
}

proof fn no_heavier_in_total(one: [Addition], other: [Addition]) {
  require one.size == other.size
  claim if every i in 0..one.size { one[i].weight <= other[i].weight } {
    one.sum(addition => addition.weight.units) < other.sum(addition => addition.weight.units)
      or (one.sum(addition => addition.weight.units) == other.sum(addition => addition.weight.units)
        and every i in 0..one.size { one[i].weight == other[i].weight })
  }

  if one.size > 0 {
    no_heavier_in_total(one[..one.size - 1], other[..one.size - 1])
  }
}
