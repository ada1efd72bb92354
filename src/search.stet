// The results for one job, and where the printer is in them.
import ./color { Lab }
import ./grams { Batch }
import ./mix
import ./names { name_key }
import ./shelf { Supply, Way }
import ./shop { Match, Recipe, RecipeId, Shop, Swatch }

// `name` is the color as it was typed.
pub data Wanted { name: Text, color: Lab }
pub data Job { wanted: Wanted, batch: Batch, fabric: Text }
pub data Listing { found: Match, supply: Supply }

// A recipe that's been scaled to the job. `chosen` is a position in `ways`, which is never empty.
pub data Opened { found: Match, ways: List<Way>, chosen: Size }

// The state is copied at every key, so the large parts are shared.
pub type Search {
  pub readonly shop: Frozen<Shop>,
  pub readonly job: Job,
  pub readonly listings: Frozen<List<Listing>>,
  pub readonly is_makeable_only: Bool,
  pub selected: Size = 0,
  pub readonly opened: Opened? = none,
}
  // Whatever has changed since, every result was measured on the job's fabric.
  claim every listing in @listings.value { listing.found.swatch.fabric == @job.fabric }
  claim if @opened is some(open) { open.found.swatch.fabric == @job.fabric }

  // The weights of an opened recipe are never left over from an earlier amount.
  claim if @opened is some(open) {
    every way in open.ways { way.plan.batch == @job.batch }
  }

  // The list is never out of date, so all that `list` claims is true of it for the current job.
  claim identical(@listings.value, list(@shop.value, @job, @is_makeable_only))

  // An opened color is one of the ranking's.
  claim if @opened is some(open) {
    any found in @shop.closest(@job.wanted.color, @job.fabric) { identical(found, open.found) }
  }

  // The ways are those of the opened recipe, whichever one is selected in the list.
  claim if @opened is some(open) {
    @shop.recipes.get(open.found.swatch.recipe) is some(recipe)
      and open.ways == shelf.ways(@shop.value, recipe.formula, @job.batch)
  }

pub fn Search.new(take stocked: Frozen<Shop>, take job: Job, is_makeable_only: Bool) -> Search {
  claim identical(result.shop.value, stocked.value) and identical(result.job, job)
  claim result.is_makeable_only == is_makeable_only and result.opened is none

  listings = Frozen.of(list(stocked.value, job, is_makeable_only))
  Search { shop: stocked, job, listings, is_makeable_only }
}

fn list(stocked: Shop, job: Job, is_makeable_only: Bool) -> List<Listing> {
  claim every listing in result { listing.found.swatch.fabric == job.fabric }

  // Each supply is that of the listing's own recipe, in the job's amount.
  claim every listing in result {
    stocked.recipes.get(listing.found.swatch.recipe) is some(recipe)
      and listing.supply == shelf.supply(stocked, recipe.formula, job.batch)
  }

  // The list is part of the ranking, in its order.
  claim every listing in result {
    any found in stocked.closest(job.wanted.color, job.fabric) { identical(found, listing.found) }
  }

  claim every i in 1..result.size { result[i - 1].found.difference <= result[i].found.difference }

  // The filter hides all that can't be made, and nothing else is left out.
  claim every listing in result { not (is_makeable_only and listing.supply is :blocked(_)) }
  claim every found in stocked.closest(job.wanted.color, job.fabric) {
    (is_makeable_only and is_blocked(stocked, found.swatch, job.batch))
      or any listing in result { identical(found, listing.found) }
  }

  var listings = List<Listing>()
  for found in stocked.closest(job.wanted.color, job.fabric) {
    recipe = stocked.recipes[found.swatch.recipe]
    supply = shelf.supply(stocked, recipe.formula, job.batch)
    if is_makeable_only and supply is :blocked(_) { continue }
    listings.push(Listing { found, supply })
  }

  listings
}

// Only `list`'s claim calls this.
fn is_blocked(stocked: Shop, swatch: Swatch, batch: Batch) -> Bool {
  shelf.supply(stocked, stocked.recipes[swatch.recipe].formula, batch) is :blocked(_)
}

pub fn Search.recipe_of(self, swatch: Swatch) -> read Recipe { @shop.recipes[swatch.recipe] }

pub fn Search.set_batch(edit self, batch: Batch) {
  claim identical(@job, Job { ..old @job, batch })
  claim identical(@opened?.found, (old @opened)?.found)

  was_open = @opened.take()
  @list_again(@shop, Job { ..@job, batch }, @is_makeable_only, @selected_recipe())
  if was_open is some(open) {
    tub = open.ways[open.chosen].tub
    ways = shelf.ways(@shop.value, @recipe_of(open.found.swatch).formula, batch)
    @opened = Opened {
      found: open.found,
      ways,
      chosen: ways.find_where(way => way.tub == tub) else 0,
    }
  }
}

pub fn Search.open_selected(edit self) {
  claim if (old @listings).value.get(old @selected) is some(listing) {
    @opened is some(open) and identical(open.found, listing.found)
  }

  // A recipe that can't be made opens at the way that the list gave as its reason.
  claim if (old @listings).value.get(old @selected)?.supply is some(:blocked(way)) {
    @opened is some(open) and open.ways.get(open.chosen) == way
  }

  listing = @listings.value.get(@selected) else return
  ways = shelf.ways(@shop.value, @recipe_of(listing.found.swatch).formula, @job.batch)
  @opened = Opened { found: listing.found, ways, chosen: 0 }
}

pub fn Search.close(edit self) { @opened = none }

pub fn Search.choose_way(edit self, chosen: Size) {
  if edit @opened is some(open) { open.chosen = chosen }
}

pub fn Search.can_be_recorded(self) -> Bool {
  @opened is some(open) and open.ways[open.chosen].obstacles.is_empty()
}

// If the chosen way leaves some of its tub behind, returns the smallest batch that wouldn't.
pub fn Search.batch_for_whole_tub(self) -> Batch? {
  // It's for the opened recipe and the chosen way's tub, and it only ever grows the batch.
  claim if @opened is none { result is none }
  claim if @opened is some(open) {
    open.ways.get(open.chosen) is some(way) and match way.tub {
      none => result is none
      some(at) => @shop.tubs.get(at) is some(tub)
        and @shop.recipes.get(open.found.swatch.recipe) is some(recipe)
        and match result {
          some(batch) =>
            batch > @job.batch and mix.is_least_to_take_all(batch, tub.leftover, recipe.formula)
          none => way.plan.from_leftover == tub.leftover.weight
            or every batch: Batch { not mix.takes_all(tub.leftover, recipe.formula, batch) }
        }
    }
  }

  open = try @opened
  way = open.ways[open.chosen]
  leftover = @shop.tubs[try way.tub].leftover
  if way.plan.from_leftover == leftover.weight { return none }
  mix.batch_to_use_up(@recipe_of(open.found.swatch).formula, leftover)
}

pub fn Search.toggle_makeable_only(edit self) {
  claim @is_makeable_only != old @is_makeable_only and identical(@job, old @job)

  @list_again(@shop, @job, not @is_makeable_only, @selected_recipe())
}

// Goes back to the list after a mix, a leftover or an undo. Only the inks and the tubs may differ,
// so each recipe has the position that it had.
pub fn Search.follow_stock_change(edit self, take stocked: Frozen<Shop>) {
  claim identical(@shop.value, stocked.value) and @opened is none
  claim identical(@job, old @job) and @is_makeable_only == old @is_makeable_only

  @list_again(stocked, @job, @is_makeable_only, @selected_recipe())
}

// Lists the same job after the printer has edited the sheets. Recipes may have moved, and names may
// be in another case or spacing, so the selected recipe and the fabric are found again by name.
pub fn Search.follow_edited_sheets(edit self, take edited: Frozen<Shop>) {
  claim identical(@shop.value, edited.value) and @opened is none
  claim @is_same_job_as(old self)
  claim if edited.find_fabric((old @job).fabric) is some(spelling) { @job.fabric == spelling }

  recipe = if @selected_recipe() is some(id) {
    edited.find_recipe(@shop.recipes[id].name)
  } else {
    none
  }

  fabric = edited.find_fabric(@job.fabric) else @job.fabric
  @list_again(edited, Job { ..@job, fabric }, @is_makeable_only, recipe)
}

// Whether the color, the amount, the fabric and the filter are the same, however the fabric is
// spelled.
pub spec fn Search.is_same_job_as(self, other: Search) -> Bool {
  identical(@job, Job { ..other.job, fabric: @job.fabric })
    and name_key(@job.fabric) == name_key(other.job.fabric)
    and @is_makeable_only == other.is_makeable_only
}

fn Search.selected_recipe(self) -> RecipeId? { @listings.value.get(@selected)?.found.swatch.recipe }

// Builds a new list, with nothing opened. It selects `recipe`, which is a position in `stocked`, if
// that's listed, and otherwise the closest.
fn Search.list_again(
  edit self,
  take stocked: Frozen<Shop>,
  take job: Job,
  is_makeable_only: Bool,
  recipe: RecipeId?,
) {
  self = Search.new(stocked, job, is_makeable_only)
  @selected = @listings.value.find_where(listing => listing.found.swatch.recipe == recipe) else 0
}
