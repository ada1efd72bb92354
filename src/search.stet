// The results for one job, and where the printer is in them.
import ./color { Lab }
import ./grams { Batch }
import ./shelf { Supply }
import ./shop { Match, Recipe, Shop, Swatch }

// `name` is the color as it was typed.
pub data Wanted { name: Text, color: Lab }
pub data Job { wanted: Wanted, batch: Batch, fabric: Text }
pub data Listing { found: Match, supply: Supply }

// The state is copied at every key, so the large parts are shared.
pub type Search {
  pub readonly shop: Frozen<Shop>,
  pub readonly job: Job,
  pub readonly listings: Frozen<List<Listing>>,
  pub readonly is_makeable_only: Bool,
  pub selected: Size = 0,
}
  // Whatever has changed since, every result was measured on the job's fabric.
  claim every listing in @listings.value { listing.found.swatch.fabric == @job.fabric }

pub fn Search.new(take stocked: Frozen<Shop>, take job: Job, is_makeable_only: Bool) -> Search {
  listings = Frozen.of(list(stocked.value, job, is_makeable_only))
  Search { shop: stocked, job, listings, is_makeable_only }
}

fn list(stocked: Shop, job: Job, is_makeable_only: Bool) -> List<Listing> {
  claim every listing in result { listing.found.swatch.fabric == job.fabric }

  var listings = List<Listing>()
  for found in stocked.closest(job.wanted.color, job.fabric) {
    recipe = stocked.recipes[found.swatch.recipe]
    supply = shelf.supply(stocked, recipe.formula, job.batch)
    if is_makeable_only and supply is :blocked(_) { continue }
    listings.push(Listing { found, supply })
  }

  listings
}

pub fn Search.recipe_of(self, swatch: Swatch) -> read Recipe { @shop.recipes[swatch.recipe] }

pub fn Search.set_batch(edit self, batch: Batch) {
  @job.batch = batch
  @list_again()
}

pub fn Search.toggle_makeable_only(edit self) {
  @is_makeable_only = not @is_makeable_only
  @list_again()
}

// The same recipe stays selected if it's still listed. Otherwise the closest one is.
fn Search.list_again(edit self) {
  recipe = @listings.value.get(@selected)?.found.swatch.recipe
  listings = list(@shop.value, @job, @is_makeable_only)
  @selected = listings.find_where(listing => listing.found.swatch.recipe == recipe) else 0
  @listings = Frozen.of(listings)
}
