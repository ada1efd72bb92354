// The results for one job, and where the printer is in them.
import ./color { Lab }
import ./grams { Batch }
import ./mix
import ./shelf { Supply, Way }
import ./shop { Match, Recipe, Shop, Swatch }

// `name` is the color as it was typed.
pub data Wanted { name: Text, color: Lab }
pub data Job { wanted: Wanted, batch: Batch, fabric: Text }
pub data Listing { found: Match, supply: Supply }

// A recipe that's been scaled to the job. `chosen` is a position in `ways`, which is never empty.
pub data Opened { found: Match, ways: List<Way>, chosen: Size }

// The state is copied at every key, so the large parts are shared.
pub type Search {
  pub readonly shop: Frozen<Shop>,
  pub readonly job: Job,
  pub readonly listings: Frozen<List<Listing>>,
  pub readonly is_makeable_only: Bool,
  pub selected: Size = 0,
  pub readonly opened: Opened? = none,
}
  // Whatever has changed since, every result was measured on the job's fabric.
  claim every listing in @listings.value { listing.found.swatch.fabric == @job.fabric }
  claim if @opened is some(open) { open.found.swatch.fabric == @job.fabric }

  // The weights of an opened recipe are never left over from an earlier amount.
  claim if @opened is some(open) {
    every way in open.ways { way.plan.batch == @job.batch }
  }

pub fn Search.new(take stocked: Frozen<Shop>, take job: Job, is_makeable_only: Bool) -> Search {
  listings = Frozen.of(list(stocked.value, job, is_makeable_only))
  Search { shop: stocked, job, listings, is_makeable_only }
}

fn list(stocked: Shop, job: Job, is_makeable_only: Bool) -> List<Listing> {
  claim every listing in result { listing.found.swatch.fabric == job.fabric }

  var listings = List<Listing>()
  for found in stocked.closest(job.wanted.color, job.fabric) {
    recipe = stocked.recipes[found.swatch.recipe]
    supply = shelf.supply(stocked, recipe.formula, job.batch)
    if is_makeable_only and supply is :blocked(_) { continue }
    listings.push(Listing { found, supply })
  }

  listings
}

pub fn Search.recipe_of(self, swatch: Swatch) -> read Recipe { @shop.recipes[swatch.recipe] }

pub fn Search.set_batch(edit self, batch: Batch) {
  was_open = @opened.take()
  @job.batch = batch
  @list_again()
  if was_open is some(open) {
    tub = open.ways[open.chosen].tub
    ways = shelf.ways(@shop.value, @recipe_of(open.found.swatch).formula, batch)
    @opened = Opened {
      found: open.found,
      ways,
      chosen: ways.find_where(way => way.tub == tub) else 0,
    }
  }
}

pub fn Search.open_selected(edit self) {
  listing = @listings.value.get(@selected) else return
  ways = shelf.ways(@shop.value, @recipe_of(listing.found.swatch).formula, @job.batch)
  @opened = Opened { found: listing.found, ways, chosen: 0 }
}

pub fn Search.close(edit self) { @opened = none }

pub fn Search.choose_way(edit self, chosen: Size) {
  if edit @opened is some(open) { open.chosen = chosen }
}

// If the chosen way leaves some of its tub behind, returns the smallest batch that wouldn't.
pub fn Search.batch_for_whole_tub(self) -> Batch? {
  open = try @opened
  way = open.ways[open.chosen]
  leftover = @shop.tubs[try way.tub].leftover
  if way.plan.from_leftover == leftover.weight { return none }
  mix.batch_to_use_up(@recipe_of(open.found.swatch).formula, leftover)
}

pub fn Search.toggle_makeable_only(edit self) {
  @is_makeable_only = not @is_makeable_only
  @list_again()
}

// The same recipe stays selected if it's still listed. Otherwise the closest one is.
fn Search.list_again(edit self) {
  recipe = @listings.value.get(@selected)?.found.swatch.recipe
  listings = list(@shop.value, @job, @is_makeable_only)
  @selected = listings.find_where(listing => listing.found.swatch.recipe == recipe) else 0
  @listings = Frozen.of(listings)
}
