// The state of the interface: the questions that describe a job, the search that follows them, and
// the changes to the shelf.
import ./books { Books, Deed, Unread }
import ./color
import ./grams { Batch }
import ./journal { Unsaved }
import ./search { Job, Search, Wanted }
import ./sheets { Sheet }
import ./shelf { Way }
import ./shop { RecipeId, Refusal }

pub type Question = color | amount | fabric | mix | leftover_weight | tub_name(Batch) | undo

// What came of a change to the shelf, or of reading the files again.
pub type Notice =
  | done(Deed)
  | undone(Deed)
  | unsaved(Unsaved)
  | reloaded(changed: List<Sheet>, has_ended_undo: Bool)
  | unread(Unread)

pub type App {
  pub readonly books: Books,
  pub readonly fabrics: Frozen<List<(Text, Int)>>,
  // The answers so far. The search starts once there are all three.
  wanted: Wanted? = none,
  batch: Batch? = none,
  fabric: Text? = none,
  pub search: Search? = none,
  // The question on the screen, and the answer that's being given.
  pub readonly question: Question? = :color,
  pub typed: Text = "",
  pub highlighted_fabric: Size = 0,
  pub is_refused: Bool = false,
  pub readonly tub_refusal: Refusal? = none,  // why the latest name was refused
  pub notice: Notice? = none,
}

pub fn App.new(take books: Books) -> App {
  fabrics = Frozen.of(books.shop.fabrics())
  App { books, fabrics }
}

pub fn App.ask(edit self, question: Question) {
  @question = question
  @typed.clear()
  @is_refused = false
  @highlighted_fabric = @fabrics.value.find_where(((name, _)) => @fabric == name) else 0
}

pub fn App.cancel(edit self) { @question = none }

// A change that wasn't saved mustn't be missed, so its notice stays until another takes its place.
pub fn App.dismiss_notice(edit self) {
  if @notice is not some(:unsaved(_)) { @notice = none }
}

pub fn App.answer_color(edit self) {
  lab = color.parse_wanted(@typed) else return @refuse()
  @wanted = Wanted { name: @typed.trim(), color: lab }
  @go_on()
}

pub fn App.answer_amount(edit self) {
  batch = @typed_weight() else return @refuse()
  if edit @search is some(current) {
    current.set_batch(batch)
    @question = none
  } else {
    @batch = batch
    @go_on()
  }
}

fn App.typed_weight(self) -> Batch? { Batch.of(try grams.parse(@typed)) }

pub fn App.answer_fabric(edit self) {
  @fabric = @fabrics.value[@highlighted_fabric].0
  @go_on()
}

pub fn App.record_mix(edit self) {
  claim if (old self).is_up_to_date() { @is_up_to_date() }

  (recipe, way) = @chosen()
  deed = @books.record(recipe, way) catch why { return @back_to_list(:unsaved(why)) }
  @back_to_list(:done(deed))
}

pub fn App.answer_leftover_weight(edit self) {
  weight = @typed_weight() else return @refuse()
  @ask(:tub_name(weight))
}

pub fn App.keep_leftover(edit self, weight: Batch) {
  claim if (old self).is_up_to_date() { @is_up_to_date() }

  (recipe, _) = @chosen()
  deed = @books.keep(recipe, weight, @typed) catch e {
    match e {
      Refusal(why) => (@tub_refusal, @is_refused) = (why, true)
      Unsaved(why) => @back_to_list(:unsaved(why))
    }

    return
  }

  @back_to_list(:done(deed))
}

pub fn App.undo(edit self) {
  claim if (old self).is_up_to_date() { @is_up_to_date() }

  deed = @books.undo() catch why { return @back_to_list(:unsaved(why)) }
  @back_to_list(:undone(deed))
}

pub fn App.reload(edit self) {
  // Either nothing changes but the line, or the list and the fabrics are those of the new shop.
  claim if Books.reload failed _ { identical(self, App { ..old self, notice: @notice }) }
  claim if Books.reload returned _ { @is_up_to_date() and @fabrics.value == @books.shop.fabrics() }

  claim if old @search is some(before) { @search is some(now) and now.is_same_job_as(before) }

  could_undo = @books.latest() is not none
  changed = @books.reload() catch why {
    @notice = :unread(why)
    return
  }

  @fabrics = Frozen.of(@books.shop.fabrics())
  if edit @search is some(current) {
    current.move_to(@books.shop)
    @fabric = current.job.fabric
  }

  @notice = :reloaded(changed, could_undo and @books.latest() is none)
}

// Returns the opened recipe and its chosen way.
pub fn App.chosen(self) -> (RecipeId, Way) {
  open = @search?.opened else panic("no recipe is open")
  (open.found.swatch.recipe, open.ways[open.chosen])
}

// Whether the search is of the shop as it was last saved.
spec fn App.is_up_to_date(self) -> Bool {
  if @search is some(current) { identical(current.shop.value, @books.shop.value) }
}

fn App.back_to_list(edit self, take notice: Notice) {
  if edit @search is some(current) { current.restock(@books.shop) }
  (@question, @notice) = (none, notice)
}

fn App.refuse(edit self) { @is_refused = true }

// Asks the next question, or searches if there's none left. The fabric is always asked for, since
// a default could pass off results on white as results on black.
fn App.go_on(edit self) {
  claim if (old self).is_up_to_date() { @is_up_to_date() }

  wanted = @wanted else return @ask(:color)
  batch = @search?.job.batch else @batch else return @ask(:amount)
  fabric = @fabric else return @ask(:fabric)
  is_makeable_only = @search?.is_makeable_only else false
  @search = Search.new(@books.shop, Job { wanted, batch, fabric }, is_makeable_only)
  @question = none
}
