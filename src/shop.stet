// What the shop knows and has: its base inks, past recipes, measured swatches and leftover tubs.
import unicode
import ./color { Difference, Lab }
import ./formula { Formula }
import ./grams { Batch, Grams }
import ./mix { Addition, Ink, Leftover, Mix }
import ./names { name_key }

// `row` is its first in recipes.csv.
pub data Recipe { name: Text, row: Size, formula: Formula }

// A position in the shop's list of recipes.
pub type RecipeId = Size

// A recipe as it came out on one fabric. A recipe has no color apart from its swatches.
pub data Swatch { recipe: RecipeId, fabric: Text, color: Lab }

pub data Tub { name: Text, recipe: RecipeId, leftover: Leftover }

// The swatches are private, so that a screen can only get a color by naming a fabric.
pub type Shop {
  pub readonly inks: List<Ink>,
  pub readonly recipes: List<Recipe>,
  swatches: List<Swatch>,
  pub readonly tubs: List<Tub>,
}
  claim every tub in @tubs { holds_its_recipe(tub, @recipes) }

// Whether the formula that a tub is mixed by is that of the recipe that it's shown with.
pub spec fn holds_its_recipe(tub: Tub, recipes: [Recipe]) -> Bool {
  recipes.get(tub.recipe) is some(recipe) and tub.leftover.formula == recipe.formula
}

pub fn Shop.new(
  take inks: List<Ink>,
  take recipes: List<Recipe>,
  take swatches: List<Swatch>,
  take tubs: List<Tub>,
) -> Shop {
  proved require every tub in tubs { holds_its_recipe(tub, recipes) }

  Shop { inks, recipes, swatches, tubs }
}

// Takes a mix's weights from the shelf, and from the tub that it starts from. They have to be
// there.
pub fn Shop.take_out(edit self, plan: Mix, tub: Size?) {
  claim is_after_mix(self, old self, plan, tub)
  claim identical(@recipes, old @recipes) and identical(@swatches, old @swatches)

  // The shop is lighter by just the batch.
  claim if tub is not none or plan.from_leftover == 0 {
    @total_weight() == (old self).total_weight() - plan.batch.units
  }

  for at, addition in plan.additions {
    invariant @inks.size == (old @inks).size and every id, ink in @inks {
      ink.name == (old @inks)[id].name
        and ink.stock.units == (old @inks)[id].stock.units - added_of(id, plan.additions[..at])
    }

    invariant @inks.sum(ink => ink.stock.units)
      == (old @inks).sum(ink => ink.stock.units)
        - plan.additions[..at].sum(done => done.weight.units)

    @inks[addition.ink].stock -= addition.weight
  }

  if tub is some(at) {
    @tubs[at].leftover.weight -= plan.from_leftover
    if @tubs[at].leftover.weight == 0 { _ = @tubs.remove(at) }
  }
}

// Whether each ink has gone down by what the mix adds of it, and its tub by what it uses. That tub
// is gone if it's used up, and the others are as they were.
pub spec fn is_after_mix(after: Shop, before: Shop, plan: Mix, tub: Size?) -> Bool {
  has_inks = after.inks.size == before.inks.size and every id, ink in after.inks {
    ink.name == before.inks[id].name
      and ink.stock.units == before.inks[id].stock.units - added_of(id, plan.additions)
  }

  has_inks and match tub {
    none => after.tubs == before.tubs
    some(at) => before.tubs.get(at) is some(used)
      and if used.leftover.weight == plan.from_leftover {
        after.tubs == before.tubs[..at] + before.tubs[at + 1..]
      } else {
        after.tubs.size == before.tubs.size and every i, left in after.tubs {
          if i == at {
            left.name == used.name
              and left.recipe == used.recipe
              and left.leftover.weight.units
                == used.leftover.weight.units - plan.from_leftover.units
          } else {
            left == before.tubs[i]
          }
        }
      }
  }
}

// In tenths of a gram, as is the total below.
pub spec fn added_of(ink: Int, additions: [Addition]) -> Int {
  additions.sum(addition => if addition.ink == ink { addition.weight.units } else { 0 })
}

pub spec fn Shop.total_weight(self) -> Int {
  @inks.sum(ink => ink.stock.units) + @tubs.sum(tub => tub.leftover.weight.units)
}

// Why a leftover can't go in the tub that was named.
pub type Refusal = blank_name | other_recipe(tub: Text, recipe: Text) | too_heavy(tub: Text)

// Puts a leftover in the tub with this name, or in a new one, and returns that tub's position.
pub fn Shop.put_away(edit self, recipe: RecipeId, weight: Batch, typed: Str) -> Size {
  claim identical(self, Shop { ..old self, tubs: @tubs })
  claim if fails { @tubs == old @tubs }

  // One tub is heavier by just the leftover, and the others are as they were.
  claim if succeeds {
    @tubs.get(result) is some(tub)
      and tub.recipe == recipe
      and tub.leftover.weight.units
        == ((old @tubs).get(result)?.leftover.weight.units else 0) + weight.units
      and @tubs.size == max((old @tubs).size, result + 1)
      and result <= (old @tubs).size
      and every at, other in old @tubs { at == result or @tubs[at] == other }
  }

  // Ink that was in a tub is never passed off as another recipe.
  claim every at, tub in old @tubs {
    @tubs.get(at) is some(now)
      and now.name == tub.name
      and (now.recipe == tub.recipe or tub.leftover.weight == 0)
  }

  name = unicode.trim(typed)
  if name.is_empty() { fail Refusal.blank_name }
  formula = @recipes[recipe].formula
  at = @find_tub(name) else {
    @tubs.push(Tub { name, recipe, leftover: Leftover { formula, weight } })
    return @tubs.size - 1
  }

  tub = @tubs[at]
  if tub.recipe != recipe and tub.leftover.weight > 0 {
    fail Refusal.other_recipe(tub.name, @recipes[tub.recipe].name)
  }

  total = Grams.of(tub.leftover.weight + weight) else fail Refusal.too_heavy(tub.name)
  @tubs[at] = Tub { name: tub.name, recipe, leftover: Leftover { formula, weight: total } }
  at
}

fn Shop.find_tub(self, name: Str) -> Size? {
  key = name_key(name)
  @tubs.find_where(tub => name_key(tub.name) == key)
}

pub fn Shop.find_recipe(self, name: Str) -> RecipeId? {
  key = name_key(name)
  @recipes.find_where(recipe => name_key(recipe.name) == key)
}

// Returns the shop's own spelling of a fabric, or none if nothing was measured on it.
pub fn Shop.find_fabric(self, name: Str) -> Text? {
  claim match result {
    some(fabric) => name_key(fabric) == name_key(name) and @is_measured_on(fabric)
    none => every swatch in @swatches { name_key(swatch.fabric) != name_key(name) }
  }

  key = name_key(name)
  @swatches.first_where(swatch => name_key(swatch.fabric) == key)?.fabric
}

pub fn Shop.is_measured_on(self, fabric: Str) -> Bool {
  @swatches.any(swatch => swatch.fabric == fabric)
}

// The recipes that have neither a swatch nor a tub, as a slip in one row's name makes. Such a slip
// has few inks, so the recipe with the fewest is the likeliest.
pub data Strays { likeliest: RecipeId, count: Size }

spec fn Shop.is_stray(self, recipe: Int) -> Bool {
  0 <= recipe < @recipes.size
    and every swatch in @swatches { swatch.recipe != recipe }
    and every tub in @tubs { tub.recipe != recipe }
}

pub fn Shop.strays(self) -> Strays? {
  claim if result is some(found) { @is_stray(found.likeliest) }
  claim every id, recipe in @recipes {
    if @is_stray(id) {
      result is some(found)
        and @recipes[found.likeliest].formula.ingredients.size <= recipe.formula.ingredients.size
    }
  }

  used = Set.of(@swatches.map(swatch => swatch.recipe) + @tubs.map(tub => tub.recipe))
  unused = List.filled_by(@recipes.size, recipe => recipe).filter(recipe => not used.has(recipe))
  likeliest = try unused.min_by(recipe => @recipes[recipe].formula.ingredients.size)
  Strays { likeliest, count: unused.size }
}

pub data Match { swatch: Swatch, difference: Difference }

// Returns each fabric and how many recipes were measured on it, in the order that they first
// appear.
pub fn Shop.fabrics(self) -> List<(Text, Int)> {
  var counts = Map<Text, Int>()
  for swatch in @swatches { counts.increment(swatch.fabric) }
  counts.map((fabric, count) => (fabric, count))
}

// Returns the swatches on this fabric, from the closest to the wanted color to the farthest.
pub fn Shop.closest(self, wanted: Lab, fabric: Str) -> List<Match> {
  // Each result was measured on this fabric, and is one of the shop's own measurements.
  claim every found in result {
    found.swatch.fabric == fabric and any swatch in @swatches { identical(swatch, found.swatch) }
  }

  // None is left out, and the closest come first.
  claim result.size == @swatches.count(swatch => swatch.fabric == fabric)
  claim every swatch in @swatches {
    if swatch.fabric == fabric {
      any found in result { identical(swatch, found.swatch) }
    }
  }

  claim every i in 1..result.size { result[i - 1].difference <= result[i].difference }
  claim every found in result {
    found.difference == color.difference(wanted, found.swatch.color)
  }

  @swatches
    .filter(swatch => swatch.fabric == fabric)
    .map(swatch => Match { swatch, difference: color.difference(wanted, swatch.color) })
    .sorted_by(found => found.difference.units)
}
