// The state of the interface: the questions that describe a job, the search that follows them, and
// the changes to the shelf.
import ./books { Books, Deed, Unread }
import ./color
import ./grams { Batch }
import ./journal { Unsaved }
import ./search { Job, Search, Wanted }
import ./sheets { Sheet }
import ./shelf { Way }
import ./shop { RecipeId, Refusal }

// A question holds the answers that lead up to it. The job itself is kept only by the search.
pub type Question =
  | color
  | amount(Wanted)
  | fabric(Wanted, Batch)
  | mix
  | leftover_weight
  | tub_name(Batch)
  | undo

// Why an answer was refused.
pub type BadAnswer = not_a_color | not_a_weight | wrong_tub(Refusal)

// What came of a change to the shelf, or of reading the files again.
pub type Notice =
  | done(Deed)
  | undone(Deed)
  | unsaved(Unsaved)
  | reloaded(changed: List<Sheet>, has_ended_undo: Bool)
  | unread(Unread)

pub type App {
  pub readonly books: Books,
  pub readonly fabrics: Frozen<List<(Text, Int)>>,
  pub search: Search? = none,  // none until the first job has all three answers
  // The question on the screen, and the answer that's being given.
  pub readonly question: Question? = :color,
  pub typed: Text = "",
  pub highlighted_fabric: Size = 0,
  pub refusal: BadAnswer? = none,  // until the answer is changed, or the question goes
  pub notice: Notice? = none,
}

pub fn App.new(take books: Books) -> App {
  fabrics = Frozen.of(books.shop.fabrics())
  App { books, fabrics }
}

pub fn App.ask(edit self, take question: Question) {
  @question = question
  @typed.clear()
  @refusal = none
  @highlighted_fabric = @fabrics.value.find_where(((name, _)) => @search?.job.fabric == name) else 0
}

pub fn App.cancel(edit self) { (@question, @refusal) = (none, none) }

// A change that wasn't saved mustn't be missed, so its notice stays until another takes its place.
pub fn App.dismiss_notice(edit self) {
  if @notice is not some(:unsaved(_)) { @notice = none }
}

pub fn App.answer_color(edit self) {
  lab = color.parse_wanted(@typed) else return @refuse(:not_a_color)
  wanted = Wanted { name: @typed.trim(), color: lab }
  job = @search?.job else return @ask(:amount(wanted))
  @search_for(Job { ..job, wanted })
}

// The first job goes on to ask for its fabric, since a default could pass off results on white as
// results on black.
pub fn App.answer_amount(edit self, wanted: Wanted) {
  batch = @typed_weight() else return @refuse(:not_a_weight)
  if edit @search is some(current) {
    current.set_batch(batch)
    @question = none
  } else {
    @ask(:fabric(wanted, batch))
  }
}

fn App.typed_weight(self) -> Batch? { Batch.of(try grams.parse(@typed)) }

pub fn App.answer_fabric(edit self, wanted: Wanted, batch: Batch) {
  @search_for(Job { wanted, batch, fabric: @fabrics.value[@highlighted_fabric].0 })
}

pub fn App.record_mix(edit self) {
  claim if (old self).is_up_to_date() { @is_up_to_date() }

  (recipe, way) = @chosen()
  deed = @books.record(recipe, way) catch why { return @back_to_list(:unsaved(why)) }
  @back_to_list(:done(deed))
}

pub fn App.answer_leftover_weight(edit self) {
  weight = @typed_weight() else return @refuse(:not_a_weight)
  @ask(:tub_name(weight))
}

pub fn App.keep_leftover(edit self, weight: Batch) {
  claim if (old self).is_up_to_date() { @is_up_to_date() }

  (recipe, _) = @chosen()
  deed = @books.keep(recipe, weight, @typed) catch e {
    match e {
      Refusal(why) => @refuse(:wrong_tub(why))
      Unsaved(why) => @back_to_list(:unsaved(why))
    }

    return
  }

  @back_to_list(:done(deed))
}

pub fn App.undo(edit self) {
  claim if (old self).is_up_to_date() { @is_up_to_date() }

  deed = @books.undo() catch why { return @back_to_list(:unsaved(why)) }
  @back_to_list(:undone(deed))
}

pub fn App.reload(edit self) {
  // Either nothing changes but the line, or the list and the fabrics are those of the new shop.
  claim if Books.reload failed _ { identical(self, App { ..old self, notice: @notice }) }
  claim if Books.reload returned _ { @is_up_to_date() and @fabrics.value == @books.shop.fabrics() }

  claim if old @search is some(before) { @search is some(now) and now.is_same_job_as(before) }

  could_undo = @books.latest() is not none
  changed = @books.reload() catch why {
    @notice = :unread(why)
    return
  }

  @fabrics = Frozen.of(@books.shop.fabrics())
  if edit @search is some(current) { current.follow_edited_sheets(@books.shop) }
  @notice = :reloaded(changed, could_undo and @books.latest() is none)
}

// Returns the opened recipe and its chosen way.
pub fn App.chosen(self) -> (RecipeId, Way) {
  open = @search?.opened else panic("no recipe is open")
  (open.found.swatch.recipe, open.ways[open.chosen])
}

// Whether the search is of the shop as it was last saved.
spec fn App.is_up_to_date(self) -> Bool {
  if @search is some(current) { identical(current.shop.value, @books.shop.value) }
}

fn App.back_to_list(edit self, take notice: Notice) {
  if edit @search is some(current) { current.follow_stock_change(@books.shop) }
  (@question, @notice) = (none, notice)
}

fn App.refuse(edit self, take why: BadAnswer) { @refusal = why }

fn App.search_for(edit self, take job: Job) {
  claim @is_up_to_date()

  is_makeable_only = @search?.is_makeable_only else false
  @search = Search.new(@books.shop, job, is_makeable_only)
  @question = none
}
