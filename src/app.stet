// The state of the interface: the questions that describe a job, and the search that follows them.
import ./color
import ./grams { Batch }
import ./search { Job, Search, Wanted }
import ./shop { Shop }

pub type Question = color | amount | fabric

pub type App {
  pub readonly shop: Frozen<Shop>,
  pub readonly fabrics: Frozen<List<(Text, Int)>>,
  // The answers so far. The search starts once there are all three.
  wanted: Wanted? = none,
  batch: Batch? = none,
  fabric: Text? = none,
  pub search: Search? = none,
  // The question on the screen, and the answer that's being given.
  pub readonly question: Question? = :color,
  pub typed: Text = "",
  pub highlighted_fabric: Size = 0,
  pub is_refused: Bool = false,
}

pub fn App.new(take stocked: Shop) -> App {
  fabrics = Frozen.of(stocked.fabrics())
  App { shop: Frozen.of(stocked), fabrics }
}

pub fn App.ask(edit self, question: Question) {
  @question = question
  @typed.clear()
  @is_refused = false
  @highlighted_fabric = @fabrics.value.find_where(((name, _)) => @fabric == name) else 0
}

pub fn App.cancel(edit self) { @question = none }

pub fn App.answer_color(edit self) {
  lab = color.parse_wanted(@typed) else return @refuse()
  @wanted = Wanted { name: @typed.trim(), color: lab }
  @go_on()
}

pub fn App.answer_amount(edit self) {
  weight = grams.parse(@typed) else return @refuse()
  batch = Batch.of(weight) else return @refuse()
  if edit @search is some(current) {
    current.set_batch(batch)
    @question = none
  } else {
    @batch = batch
    @go_on()
  }
}

pub fn App.answer_fabric(edit self) {
  @fabric = @fabrics.value[@highlighted_fabric].0
  @go_on()
}

fn App.refuse(edit self) { @is_refused = true }

// Asks the next question, or searches if there's none left. The fabric is always asked for, since
// a default could pass off results on white as results on black.
fn App.go_on(edit self) {
  wanted = @wanted else return @ask(:color)
  batch = @search?.job.batch else @batch else return @ask(:amount)
  fabric = @fabric else return @ask(:fabric)
  is_makeable_only = @search?.is_makeable_only else false
  @search = Search.new(@shop, Job { wanted, batch, fabric }, is_makeable_only)
  @question = none
}
