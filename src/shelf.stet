// Decides which mixes can be made from what's on the shelf.
import ./formula { Formula, InkId }
import ./grams { Batch, Grams }
import ./mix { Addition, Ink, Mix }
import ./shop { Shop }

// Why an ink can't go into a mix. `too_little` means that what's to be added rounds to nothing, and
// the batch would be missing more than half of that ink.
pub type Obstacle = short_by(Grams) | too_little

pub fn obstacle(addition: Addition, stock: Grams) -> Obstacle? {
  if addition.weight > stock { return :short_by(addition.weight - stock) }
  if addition.weight == 0 and not addition.is_half_in_leftover { :too_little } else { none }
}

// Whether the shelf has all that a mix adds, and none of its inks has been rounded away.
pub spec fn can_be_made(plan: Mix, inks: [Ink]) -> Bool {
  mix.is_in_stock(plan, inks)
    and every addition in plan.additions { addition.weight > 0 or addition.is_half_in_leftover }
}

// Whether this is really what's wrong with an addition.
spec fn explains(why: Obstacle, addition: Addition, inks: [Ink]) -> Bool {
  match why {
    :short_by(lack) => inks.get(addition.ink) is some(ink)
      and lack > 0
      and ink.stock.units + lack.units == addition.weight.units
    :too_little => addition.weight == 0 and not addition.is_half_in_leftover
  }
}

// What a mix lacks, in tenths of a gram: all that it's short of, and one for each ink that has been
// rounded away.
pub spec fn lack_of(additions: [Addition], inks: [Ink]) -> Int {
  additions.sum(addition => {
    stock = inks.get(addition.ink)?.stock.units else 0
    is_lost = addition.weight == 0 and not addition.is_half_in_leftover
    max(addition.weight.units - stock, 0) + if is_lost { 1 } else { 0 }
  })
}

fn Obstacle.tenths(self) -> Size {
  match self {
    :short_by(weight) => weight.units
    :too_little => 1
  }
}

// Returns each ink that's in the way of a mix, and why.
pub fn obstacles(plan: Mix, inks: [Ink]) -> List<(InkId, Obstacle)> {
  claim result.is_empty() == can_be_made(plan, inks)
  claim every (ink, why) in result {
    any addition in plan.additions { addition.ink == ink and explains(why, addition, inks) }
  }

  claim result.sum(((_, why)) => why.tenths()) == lack_of(plan.additions, inks)
  claim result.is_empty() == (lack_of(plan.additions, inks) == 0)

  var found = List<(InkId, Obstacle)>()
  for at, addition in plan.additions {
    invariant found.sum(((_, why)) => why.tenths()) == lack_of(plan.additions[..at], inks)

    if obstacle(addition, inks[addition.ink].stock) is some(why) { found.push((addition.ink, why)) }
  }

  found
}

// One way to make a recipe. `tub` is a position in the shop's tubs, or none for a fresh mix.
pub type Way {
  pub readonly tub: Size?,
  pub readonly plan: Mix,
  pub readonly obstacles: List<(InkId, Obstacle)>,
  pub readonly lack: Int,  // over all of its inks, in tenths of a gram
}
  claim if @tub is none { @plan.from_leftover == 0 }
  claim @lack >= 0 and (@lack == 0) == @obstacles.is_empty()

fn Way.new(tub: Size?, take plan: Mix, inks: [Ink]) -> Way {
  proved require tub is not none or plan.from_leftover == 0
  claim result.tub == tub and result.plan == plan and result.obstacles == obstacles(plan, inks)
  claim result.lack == lack_of(plan.additions, inks)

  in_the_way = obstacles(plan, inks)
  Way { tub, plan, lack: in_the_way.sum(((_, why)) => why.tenths()), obstacles: in_the_way }
}

// The way that lacks the least comes first, then the one that uses the most leftover, and then the
// earlier tub. Only the fresh mix uses no leftover, so no two ways tie.
fn Way.rank(self) -> (Int, Int, Int) { (@lack, -@plan.from_leftover.units, @tub else 0) }

// Returns the fresh mix, and one for each tub that can be turned into the recipe, in order of rank.
pub fn ways(stocked: Shop, recipe: Formula, batch: Batch) -> List<Way> {
  // All but the last of these claims are promises, which README.md gives the printer.
  //
  // Each way makes the recipe, and has an obstacle just when it can't be made.
  claim every way in result { keeps_the_mixing_rules(way, stocked, recipe, batch) }

  // What it's said to lack is just what its own plan lacks, so a shortage is exact.
  claim every way in result { is_worked_out_from_shop(way, stocked, recipe, batch) }

  // A way is never short of ink just because of how it was rounded.
  claim every way in result {
    start = if way.tub is some(at) { stocked.tubs[at].leftover.formula } else { recipe }
    mix.is_in_stock_if_possible(way.plan, recipe, start, stocked.inks)
  }

  // One that can be made never leaves out most of an ink, however small that ink's share is.
  claim every way in result {
    start = if way.tub is some(at) { stocked.tubs[at].leftover.formula } else { recipe }
    if way.obstacles.is_empty() { mix.has_half_of_each_ink(way.plan, recipe, start) }
  }

  // No way is left out.
  claim any way in result { way.tub is none }
  claim every at, tub in stocked.tubs {
    if mix.can_go_in(tub.leftover, 1, recipe, batch) {
      any way in result { way.tub == at }
    }
  }

  // They're in order, and no way lacks less than the first. So if any can be made then the first
  // can, which is the one that a recipe opens at.
  claim every i in 1..result.size { may_precede(result[i - 1], result[i]) }
  claim every way in result { may_precede(result[0], way) }

  // This is only a step in the proof of `supply`, which finds the same first way without sorting.
  claim is_best_of(stocked.tubs.size, result[0], stocked, recipe, batch)

  var found: List<Way> = [Way.new(none, mix.fresh(recipe, batch, stocked.inks), stocked.inks)]
  for at, tub in stocked.tubs {
    plan = mix.from_leftover(recipe, batch, tub.leftover, stocked.inks) else continue
    found.push(Way.new(at, plan, stocked.inks))
  }

  found.sorted_by(way => way.rank())
}

// Whether a way is for this batch, starts from as much as fits of the tub that it names, and has no
// obstacle just when it can be made.
pub spec fn keeps_the_mixing_rules(way: Way, stocked: Shop, recipe: Formula, batch: Batch) -> Bool {
  is_from_its_tub = match way.tub {
    // No leftover is used, so any formula will do for it.
    none => way.plan.from_leftover == 0 and mix.makes(way.plan, recipe, recipe)
    some(at) => stocked.tubs.get(at) is some(tub)
      and mix.can_go_in(tub.leftover, way.plan.from_leftover.units, recipe, batch)
      and not mix.can_go_in(tub.leftover, way.plan.from_leftover.units + 1, recipe, batch)
      and way.plan.from_leftover > 0
      and mix.makes(way.plan, recipe, tub.leftover.formula)
  }

  way.plan.batch == batch
    and is_from_its_tub
    and way.obstacles.is_empty() == can_be_made(way.plan, stocked.inks)
}

// Whether a way has the very plan that mix.stet gives for its tub, or for none, with that plan's
// obstacles and lack. This says where a way comes from, and the one above says that it's right.
pub spec fn is_worked_out_from_shop(
  way: Way,
  stocked: Shop,
  recipe: Formula,
  batch: Batch,
) -> Bool {
  has_its_plan = match way.tub {
    none => way.plan == mix.fresh(recipe, batch, stocked.inks)
    some(at) => stocked.tubs.get(at) is some(tub)
      and way.plan == mix.from_leftover(recipe, batch, tub.leftover, stocked.inks)
  }

  has_its_plan
    and way.obstacles == obstacles(way.plan, stocked.inks)
    and way.lack == lack_of(way.plan.additions, stocked.inks)
}

// Whether one way lacks less than another, or as much while it uses more leftover, or as much of
// both while its tub is no later.
pub spec fn may_precede(one: Way, other: Way) -> Bool {
  if one.lack != other.lack { return one.lack < other.lack }
  if one.plan.from_leftover != other.plan.from_leftover {
    return one.plan.from_leftover > other.plan.from_leftover
  }

  (one.tub else 0) <= (other.tub else 0)
}

// Whether a way comes first among the fresh mix and those from the first `count` tubs.
pub spec fn is_best_of(
  count: Int,
  best: Way,
  stocked: Shop,
  recipe: Formula,
  batch: Batch,
) -> Bool {
  is_worked_out_from_shop(best, stocked, recipe, batch) and every way: Way {
    if is_worked_out_from_shop(way, stocked, recipe, batch) and (way.tub else -1) < count {
      may_precede(best, way)
    }
  }
}

// A way that can be made never takes more of an ink or of its tub than there is.
pub proof fn there_is_enough(way: Way, stocked: Shop, recipe: Formula, batch: Batch) {
  require keeps_the_mixing_rules(way, stocked, recipe, batch) and way.obstacles.is_empty()
  claim every id, ink in stocked.inks { shop.added_of(id, way.plan.additions) <= ink.stock.units }
  claim if way.tub is some(at) { way.plan.from_leftover <= stocked.tubs[at].leftover.weight }
}

// Whether a recipe can be made. If it can't, this has the first of its ways.
pub type Supply = with_leftover | fresh | blocked(Way)

// This runs for every recipe in the list, so it stops at a tub that will do, and sorts nothing.
pub fn supply(stocked: Shop, recipe: Formula, batch: Batch) -> Supply {
  claim (result is :with_leftover) == any tub in stocked.tubs {
    mix.from_leftover(recipe, batch, tub.leftover, stocked.inks) is some(plan)
      and can_be_made(plan, stocked.inks)
  }

  claim if result is :fresh {
    can_be_made(mix.fresh(recipe, batch, stocked.inks), stocked.inks)
  }

  claim if result is :blocked(way) {
    not way.obstacles.is_empty()
      and not can_be_made(mix.fresh(recipe, batch, stocked.inks), stocked.inks)
  }

  claim if ways(stocked, recipe, batch) returns listed {
    if result is :blocked(way) { way == listed[0] }
  }

  var best = Way.new(none, mix.fresh(recipe, batch, stocked.inks), stocked.inks)
  for at, tub in stocked.tubs {
    invariant is_best_of(at, best, stocked, recipe, batch)

    plan = mix.from_leftover(recipe, batch, tub.leftover, stocked.inks) else continue
    way = Way.new(at, plan, stocked.inks)
    if way.obstacles.is_empty() { return :with_leftover }
    if way.rank() < best.rank() { best = way }
  }

  if best.obstacles.is_empty() { :fresh } else { :blocked(best) }
}
