// The shop as its files have it. Every change goes through here, and is saved before it's shown.
import ./grams { Batch }
import ./shelf { Way }
import ./sheets { Sheets }
import ./shop { RecipeId, Shop }
import ./storage

pub type Books {
  folder: Path,
  texts: Frozen<Sheets>,  // as they were last read or written
  pub readonly shop: Frozen<Shop>,
}

pub fn Books.new(take folder: Path, take texts: Sheets) -> Books {
  Books { folder, shop: Frozen.of(texts.to_shop()), texts: Frozen.of(texts) }
}

// The way has to be one that can be made.
pub fn Books.record(edit self, way: Way) {
  var changed = copy @shop.value
  changed.take_out(way.plan, way.tub)
  @save(changed)
}

// Returns the position of the tub that the leftover went in.
pub fn Books.keep(edit self, recipe: RecipeId, weight: Batch, name: Str) -> Size {
  var changed = copy @shop.value
  tub = changed.put_away(recipe, weight, name)
  @save(changed)
  tub
}

// The new shop is read from the new sheets, just as a restart would read it.
fn Books.save(edit self, changed: Shop) {
  (texts, read_back) = {
    texts = @texts.with_stock_of(changed)
    (texts, texts.to_shop())
  } catch mistake {
    panic("the changed sheets can't be read: {mistake.message}")
  }

  if read_back != changed { panic("the changed sheets don't say what they should") }
  storage.save(@folder, @texts.value, texts)
  (@texts, @shop) = (Frozen.of(texts), Frozen.of(read_back))
}
