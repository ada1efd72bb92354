// Decides which mixes can be made from what's on the shelf.
import ./formula { Formula, InkId }
import ./grams { Batch, Grams }
import ./mix { Addition, Ink, Mix }
import ./shop { Shop }

// Why an ink can't go into a mix. `too_little` means that its share rounds to nothing, so the batch
// would be missing one of the recipe's inks.
pub type Obstacle = short_by(Grams) | too_little

pub fn obstacle(addition: Addition, stock: Grams) -> Obstacle? {
  if addition.weight > stock { return :short_by(addition.weight - stock) }
  if addition.weight == 0 and not addition.is_in_leftover { :too_little } else { none }
}

// Whether the shelf has all that a mix adds, and none of its inks has been rounded away.
pub spec fn can_be_made(plan: Mix, inks: [Ink]) -> Bool {
  mix.is_in_stock(plan, inks)
    and every addition in plan.additions { addition.weight > 0 or addition.is_in_leftover }
}

// Whether this is really what's wrong with an addition.
spec fn explains(why: Obstacle, addition: Addition, inks: [Ink]) -> Bool {
  match why {
    :short_by(lack) => inks.get(addition.ink) is some(ink)
      and lack > 0
      and ink.stock.units + lack.units == addition.weight.units
    :too_little => addition.weight == 0 and not addition.is_in_leftover
  }
}

// Returns each ink that's in the way of a mix, and why.
pub fn obstacles(plan: Mix, inks: [Ink]) -> List<(InkId, Obstacle)> {
  claim result.is_empty() == can_be_made(plan, inks)
  claim every (ink, why) in result {
    any addition in plan.additions { addition.ink == ink and explains(why, addition, inks) }
  }

  var found = List<(InkId, Obstacle)>()
  for addition in plan.additions {
    if obstacle(addition, inks[addition.ink].stock) is some(why) { found.push((addition.ink, why)) }
  }

  found
}

// One way to make a recipe. `tub` is a position in the shop's tubs, or none for a fresh mix.
pub type Way {
  pub readonly tub: Size?,
  pub readonly plan: Mix,
  pub readonly obstacles: List<(InkId, Obstacle)>,
}
  claim if @tub is none { @plan.from_leftover == 0 }

fn fresh_way(stocked: Shop, recipe: Formula, batch: Batch) -> Way {
  plan = mix.fresh(recipe, batch, stocked.inks)
  Way { tub: none, plan, obstacles: obstacles(plan, stocked.inks) }
}

// Returns none if the tub can't be turned into the recipe.
fn way_from_tub(stocked: Shop, at: Size, recipe: Formula, batch: Batch) -> Way? {
  plan = try mix.from_leftover(recipe, batch, stocked.tubs[at].leftover, stocked.inks)
  Way { tub: at, plan, obstacles: obstacles(plan, stocked.inks) }
}

// Returns what a way lacks over all of its inks, in tenths of a gram.
pub fn Way.lack(self) -> Int {
  @obstacles.sum(((_, why)) => match why {
    :short_by(weight) => weight.units
    :too_little => 1
  })
}

// The way that lacks the least comes first, then the one that uses the most leftover, and then the
// earlier tub. Only the fresh mix uses no leftover, so no two ways tie.
fn Way.rank(self) -> (Int, Int, Int) { (@lack(), -@plan.from_leftover.units, @tub else 0) }

// Returns the fresh mix, and one for each tub that can be turned into the recipe, in order of rank.
pub fn ways(stocked: Shop, recipe: Formula, batch: Batch) -> List<Way> {
  claim every way in result { is_sound(way, stocked, recipe, batch) }
  claim every way in result { way.obstacles == obstacles(way.plan, stocked.inks) }

  // A way is never short of ink just because of how it was rounded.
  claim every way in result {
    start = if way.tub is some(at) { stocked.tubs[at].leftover.formula } else { recipe }
    mix.is_in_stock_if_possible(way.plan, recipe, start, stocked.inks)
  }

  // No way is left out.
  claim any way in result { way.tub is none }
  claim every at, tub in stocked.tubs {
    if mix.can_go_in(tub.leftover, 1, recipe, batch) {
      any way in result { way.tub == at }
    }
  }

  // If any of them can be made then the first can, which is the one that a recipe opens at.
  claim every way in result {
    if way.obstacles.is_empty() { result[0].obstacles.is_empty() }
  }

  var found: List<Way> = [fresh_way(stocked, recipe, batch)]
  for at in 0..stocked.tubs.size {
    invariant every way in found { is_sound(way, stocked, recipe, batch) }

    if way_from_tub(stocked, at, recipe, batch) is some(way) { found.push(way) }
  }

  found.sorted_by(way => way.rank())
}

// Whether a way is for this batch, starts from as much as fits of the tub that it names, and has no
// obstacle just when it can be made.
pub spec fn is_sound(way: Way, stocked: Shop, recipe: Formula, batch: Batch) -> Bool {
  is_from_its_tub = match way.tub {
    // No leftover is used, so any formula will do for it.
    none => way.plan.from_leftover == 0 and mix.makes(way.plan, recipe, recipe)
    some(at) => stocked.tubs.get(at) is some(tub)
      and mix.can_go_in(tub.leftover, way.plan.from_leftover.units, recipe, batch)
      and not mix.can_go_in(tub.leftover, way.plan.from_leftover.units + 1, recipe, batch)
      and way.plan.from_leftover > 0
      and mix.makes(way.plan, recipe, tub.leftover.formula)
  }

  way.plan.batch == batch
    and is_from_its_tub
    and way.obstacles.is_empty() == can_be_made(way.plan, stocked.inks)
}

// Whether a recipe can be made. If it can't, this has the first of its ways.
pub type Supply = with_leftover | fresh | blocked(Way)

// This runs for every recipe in the list, so it stops at a tub that will do, and sorts nothing.
pub fn supply(stocked: Shop, recipe: Formula, batch: Batch) -> Supply {
  claim (result is :with_leftover) == any tub in stocked.tubs {
    mix.from_leftover(recipe, batch, tub.leftover, stocked.inks) is some(plan)
      and can_be_made(plan, stocked.inks)
  }

  claim if result is :fresh {
    can_be_made(mix.fresh(recipe, batch, stocked.inks), stocked.inks)
  }

  claim if result is :blocked(way) {
    not way.obstacles.is_empty() and way == ways(stocked, recipe, batch)[0]
  }

  var best = fresh_way(stocked, recipe, batch)
  for at in 0..stocked.tubs.size {
    way = way_from_tub(stocked, at, recipe, batch) else continue
    if way.obstacles.is_empty() { return :with_leftover }
    if way.rank() < best.rank() { best = way }
  }

  if best.obstacles.is_empty() { :fresh } else { :blocked(best) }
}
