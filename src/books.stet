// The shop as its files have it. Every change goes through here, and is saved before it's shown.
import io
import ./grams { Batch }
import ./recovery { Unsettled }
import ./shelf { Way }
import ./sheets { Mistake, Sheet, Sheets }
import ./shop { RecipeId, Shop, Strays }
import ./storage

// A change to the shelf, by the names that the printer knows.
pub type Deed = mix(weight: Batch, recipe: Text) | leftover(weight: Batch, recipe: Text, tub: Text)

// Why the files are refused.
pub type Unread = failed(io.Error) | unsettled(Unsettled) | mistake(Mistake)

// A change, and the two sheets as they were before it.
data Entry { deed: Deed, inks: Text, tubs: Text }

// The state is copied at every key, so the large parts are shared.
pub type Books {
  folder: Path,
  texts: Frozen<Sheets>,  // as they were last read or written
  pub readonly shop: Frozen<Shop>,
  pub readonly strays: Strays?,  // kept, since finding them at every key would be slow
  history: List<Frozen<Entry>> = [],
}
  // The shop is the one that a restart would read from those texts.
  claim @texts.value.to_shop() returns stocked and identical(@shop.value, stocked)
  claim @strays == @shop.strays()

// All that follows from the texts is worked out here, for a start, for r and after each change.
pub fn Books.new(take folder: Path, take texts: Sheets) -> Books {
  stocked = Frozen.of(texts.to_shop())
  Books { folder, strays: stocked.strays(), shop: stocked, texts: Frozen.of(texts) }
}

pub fn Books.load(folder: Path) -> Books {
  Books.new(folder, storage.load(folder)) catch e {
    fail match e {
      io.Error(reason) => Unread.failed(reason)
      Unsettled(why) => Unread.unsettled(why)
      Mistake(found) => Unread.mistake(found)
    }
  }
}

// Reads the files as a start does, and returns those that had changed. If any had, the history goes
// too, since an undo would write the old sheets over the printer's edit.
pub fn Books.reload(edit self) -> List<Sheet> {
  // It takes all that was read, or nothing, and fails only if a start would.
  claim if succeeds { last storage.load returned found and @texts.value == found }
  claim if fails { Books.load failed _ and identical(self, old self) }

  claim if succeeds {
    every sheet: Sheet {
      result.has(sheet) == (@texts.text(sheet) != (old @texts).text(sheet))
    }
  }

  // No undo can reach back past an edit, and none is lost if there was no edit.
  claim if @texts.value == (old @texts).value {
    identical(self, old self)
  } else {
    @history.is_empty()
  }

  loaded = Books.load(@folder)
  changed = Sheet.all.filter(sheet => loaded.texts.text(sheet) != @texts.text(sheet))
  if not changed.is_empty() { self = loaded }
  changed
}

// The way has to be one of this recipe's that can be made.
pub fn Books.record(edit self, recipe: RecipeId, way: Way) -> Deed {
  claim if fails { identical(self, old self) }
  claim if succeeds {
    shop.is_after_mix(@shop.value, (old @shop).value, way.plan, way.tub)
  }

  claim if succeeds { @can_go_back_to(old self) }

  var changed = copy @shop.value
  changed.take_out(way.plan, way.tub)
  deed = Deed.mix(way.plan.batch, changed.recipes[recipe].name)
  @enter(deed, changed)
  deed
}

pub fn Books.keep(edit self, recipe: RecipeId, weight: Batch, name: Str) -> Deed {
  claim if fails { identical(self, old self) }
  claim if succeeds { @can_go_back_to(old self) }

  var changed = copy @shop.value
  tub = changed.put_away(recipe, weight, name)
  deed = Deed.leftover(weight, changed.recipes[recipe].name, changed.tubs[tub].name)
  @enter(deed, changed)
  deed
}

// Whether the history is that of `earlier` and one entry more, which has all that has changed of
// its texts.
spec fn Books.can_go_back_to(self, earlier: Books) -> Bool {
  @history.last() is some(entry)
    and identical(@history[..@history.size - 1], earlier.history[..])
    and @texts_before(entry.value) == earlier.texts.value
}

fn Books.texts_before(self, entry: Entry) -> Sheets {
  Sheets { ..@texts.value, inks: entry.inks, tubs: entry.tubs }
}

// The change that `undo` would take back.
pub fn Books.latest(self) -> read Deed? { @history.last()?.deed }

// There has to be something to take back.
pub fn Books.undo(edit self) -> Deed {
  claim if fails { identical(self, old self) }
  claim if succeeds { (old self).can_go_back_to(self) }

  entry = copy @history.last() else panic("there's nothing to undo")
  @save(@read_back(@texts_before(entry.value)))
  _ = @history.pop()
  entry.deed
}

fn Books.enter(edit self, deed: Deed, changed: Shop) {
  entry = Entry { deed, inks: @texts.inks, tubs: @texts.tubs }
  texts = @texts.with_stock_of(changed) catch _ { panic("the sheets have been read before") }
  next = @read_back(texts)
  if next.shop.value != changed { panic("the changed sheets don't say what they should") }
  @save(next)
  @history.push(Frozen.of(entry))
}

// A changed shop is read from its sheets, just as a restart would read it.
fn Books.read_back(self, take texts: Sheets) -> Books {
  Books.new(@folder, texts) catch mistake {
    panic("the changed sheets can't be read: {mistake.message}")
  }
}

fn Books.save(edit self, take next: Books) {
  storage.save(@folder, @texts.value, next.texts.value)
  self = Books { ..next, history: @history }
}
