// Presses random keys in random shops, and compares every screen, and the files, with what the
// plain shop says.
import io
import random { Rng }
import system { FakeDisk }
import ./keys { down, escape, home, up }
import ./plain_shop { PlainShop, PlainSwatch, PlainWay, distance, lab, palette, pick, written }
import ./runs { Run, play }
import ./sheets { Sheet, Sheets }
import ./shop_folder { disk_with, files }

with Fs, Disk, FileInfo, FileControl = FakeDisk.new()

const batches: List<Int> = [1, 3, 10, 37, 100, 250]

// What the printer has asked for, and where he should be.
data Model {
  stocked: PlainShop,
  wanted: Text,
  batch: Int,
  fabric: Text,
  is_filtered: Bool = false,
  selected: Int = 0,
  opened: PlainSwatch? = none,
  chosen: Int = 0,
  past: List<(PlainShop, Text)> = [],  // the shop before each change, and that change's name
  notice: List<Text> = [],
  start: Sheets,            // the files that undo can go back as far as
  to_mend: Sheets? = none,  // the files as they were before one was spoiled
}

fn Model.listed(self) -> List<PlainSwatch> {
  @stocked.ranking(@wanted, @fabric).filter(swatch => {
    not @is_filtered or @stocked.ways(swatch.recipe, @batch).any(way => way.problems.is_empty())
  })
}

fn Model.list_again(edit self, batch: Int, is_filtered: Bool) {
  recipe = @listed().get(@selected)?.recipe
  (@batch, @is_filtered) = (batch, is_filtered)
  @selected = @listed().find_where(swatch => swatch.recipe == recipe) else 0
}

// Goes back to the list after a change to the shelf.
fn Model.restock(edit self, take stocked: PlainShop, take notice: Text) {
  recipe = @listed().get(@selected)?.recipe
  (@stocked, @opened, @notice) = (stocked, none, ["[green] {notice}"])
  @selected = @listed().find_where(swatch => swatch.recipe == recipe) else 0
}

// Now and then a file is edited just before a save, which is then refused.
fn Model.is_save_refused(edit self, edit rng: Rng) -> Bool {
  if rng.below(4) > 0 { return false }
  file = pick(edit rng, Sheet.all).file()
  @to_mend = files()
  io.append_lines("shop/{file}", "\n")
  @opened = none
  @notice = ["[red] Nothing was saved, since {file} has changed. Press r to read it."]
  true
}

// Chooses a fabric, and returns the keys that do so in its dialog.
fn Model.choose_fabric(edit self, edit rng: Rng) -> Text {
  at = rng.below(@stocked.fabrics().size)
  (@fabric, @selected) = (@stocked.fabrics()[at], 0)
  "{home}{down.repeat(at)}\r"
}

// Takes a random step, and returns its keys.
fn Model.step(edit self, edit rng: Rng) -> Text {
  @notice.retain(line => line.starts_with("[red] Nothing was saved"))
  if @opened is some(swatch) {
    @step_in_recipe(swatch.recipe, edit rng)
  } else {
    @step_in_list(edit rng)
  }
}

type ListAction =
  | up
  | down
  | open
  | filter
  | color
  | fabric
  | amount
  | cancel
  | undo
  | read
  | misread

fn Model.step_in_list(edit self, edit rng: Rng) -> Text {
  match pick(edit rng, ListAction.all) {
    :up => {
      @selected = max(@selected - 1, 0)
      up
    }
    :down => {
      if @selected + 1 < @listed().size { @selected += 1 }
      down
    }
    :open => {
      (@opened, @chosen) = (@listed().get(@selected), 0)
      "\r"
    }
    :filter => {
      @list_again(@batch, not @is_filtered)
      "m"
    }
    :color => {
      (@wanted, @selected) = (pick(edit rng, palette), 0)
      "c{@wanted}\r"
    }
    :fabric => "f{@choose_fabric(edit rng)}"
    :amount => {
      @list_again(pick(edit rng, batches), @is_filtered)
      "a{written(@batch)}\r"
    }
    :cancel => "{pick(edit rng, ["cred", "a77", "f{down}", "f{up}"])}{escape}"
    :undo => {
      if not @past.is_empty() and @is_save_refused(edit rng) { return "u\r" }
      (before, name) = @past.pop() else return "u"
      @restock(before, "Took back the {name}")
      "u\r"
    }
    :read => @read(@stocked.edited(edit rng))
    :misread => @misread(@stocked.edited(edit rng), pick(edit rng, Sheet.all))
  }
}

// Saves the sheets that differ in this shop, as the printer would, and returns them.
fn Model.write(self, edited: PlainShop) -> List<Sheet> {
  (before, after) = (@stocked.to_sheets(), edited.to_sheets())
  changed = Sheet.all.filter(sheet => before.text(sheet) != after.text(sheet))
  for sheet in changed { io.save("shop/{sheet.file()}", after.text(sheet)) }
  changed
}

fn Model.read(edit self, take edited: PlainShop) -> Text {
  names = @write(edited).map(sheet => sheet.file())
  if names.is_empty() {
    @notice = ["[green] No file has changed"]
    return "r"
  }

  recipe = @listed().get(@selected)?.recipe
  @fabric = edited.fabrics().first_where(name => name.equals_no_case_ascii(@fabric)) else @fabric
  @stocked = edited
  @selected = @listed().find_where(swatch => swatch.recipe == recipe) else 0
  @notice = ["[green] Read the changes in {names.join(", ")}"]
  if not @past.is_empty() {
    @notice.push("Earlier mixes and leftovers can no longer be taken back")
  }

  (@past, @start) = ([], files())
  "r"
}

// One sheet is emptied, so the edits to the others mustn't show.
fn Model.misread(edit self, edited: PlainShop, spoiled: Sheet) -> Text {
  @to_mend = files()
  _ = @write(edited)
  io.save("shop/{spoiled.file()}", "")
  column = match spoiled {
    :inks => "ink"
    :recipes | :swatches => "recipe"
    :tubs => "tub"
  }

  @notice = [
    "[red] Nothing was read: {spoiled.file()}, row 1: there's no column headed \"{column}\"",
  ]
  "r"
}

type RecipeAction = up | down | amount | whole_tub | close | record | keep

fn Model.step_in_recipe(edit self, recipe: Int, edit rng: Rng) -> Text {
  match pick(edit rng, RecipeAction.all) {
    :up => {
      @chosen = max(@chosen - 1, 0)
      up
    }
    :down => {
      if @chosen + 1 < @stocked.ways(recipe, @batch).size { @chosen += 1 }
      down
    }
    :amount => {
      @scale(recipe, pick(edit rng, batches))
      "a{written(@batch)}\r"
    }
    :whole_tub => {
      if @whole_tub_batch(recipe) is some(batch) { @scale(recipe, batch) }
      "w"
    }
    :close => {
      @opened = none
      escape
    }
    :record => @record(recipe, edit rng)
    :keep => @keep(recipe, edit rng)
  }
}

fn Model.record(edit self, recipe: Int, edit rng: Rng) -> Text {
  way = @stocked.ways(recipe, @batch)[@chosen]
  if not way.problems.is_empty() { return "x" }
  if @is_save_refused(edit rng) { return "x\r" }
  var changed = copy @stocked
  changed.record(way)
  what = "{written(@batch)} of Mix{recipe}"
  @past.push((@stocked, "mix of {what}"))
  @restock(changed, "Recorded {what}")
  "x\r"
}

fn Model.keep(edit self, recipe: Int, edit rng: Rng) -> Text {
  weight = pick(edit rng, batches)
  name = pick(edit rng, ["Tub0", "tub1", "TUB2", "Jar", "jar"])
  keys = "l{written(weight)}\r{name}\r"
  var changed = copy @stocked
  tub = changed.keep(recipe, weight, name) else return "{keys}{escape}"
  if @is_save_refused(edit rng) { return keys }
  what = "{written(weight)} of Mix{recipe} in {tub}"
  @past.push((@stocked, "leftover of {what}"))
  @restock(changed, "Kept {what}")
  keys
}

fn Model.scale(edit self, recipe: Int, batch: Int) {
  tub = @stocked.ways(recipe, @batch)[@chosen].tub
  @list_again(batch, @is_filtered)
  @chosen = @stocked.ways(recipe, batch).find_where(way => way.tub == tub) else 0
}

fn Model.whole_tub_batch(self, recipe: Int) -> Int? {
  way = @stocked.ways(recipe, @batch)[@chosen]
  tub = @stocked.tubs[try way.tub]
  if way.used < tub.weight { @stocked.batch_for_all(recipe, tub) } else { none }
}

fn counted(count: Int, noun: Str) -> Text { "{count} {noun}{if count == 1 { "" } else { "s" }}" }

fn verdict(way: PlainWay) -> Text {
  match way.problems.size {
    0 => "[green] Yes"
    1 => "[red] No: {way.problems[0]}"
    else => "[red] No: {way.problems[0]}, +{way.problems.size - 1} more"
  }
}

// Returns the ΔE of a swatch, and the word for it.
fn Model.closeness(self, swatch: PlainSwatch) -> (Text, Text) {
  shown = (F64(distance(@wanted, swatch.hex).units) / 10_000.0).to_fixed(1)
  whole = shown.cut('.').0.to_int() else panic("{shown} isn't a number")
  (shown, ["match", "close", "near", "far"][[1, 3, 10].count(limit => whole >= limit)])
}

fn Model.list_rows(self) -> List<Text> {
  listed = @listed()
  which = if @is_filtered { " that can be made" } else { "" }
  title = "{counted(listed.size, "recipe")} measured on {@fabric}{which}"
  if not @stocked.fabrics().has(@fabric) {
    return [title, "No recipe has been measured on {@fabric}. Press f for another fabric."]
  }

  if listed.is_empty() {
    return [title, "None can be made in this amount. Press m to see what each one is short of."]
  }

  var rows: List<Text> = [title, "ΔE Recipe Can it be made?"]
  for swatch in listed {
    (apart, word) = @closeness(swatch)
    ways = @stocked.ways(swatch.recipe, @batch)
    supply = if ways.any(way => way.tub is not none and way.problems.is_empty()) {
      "[green] Yes, from a leftover"
    } else if ways[0].tub is some(at) {
      "{verdict(ways[0])} (using {@stocked.tubs[at].name})"
    } else {
      verdict(ways[0])
    }

    rows.push("[{swatch.hex}] {apart} {word} Mix{swatch.recipe} {supply}")
  }

  rows
}

fn Model.color_rows(self, swatch: PlainSwatch) -> List<Text> {
  (wanted, measured) = (lab(@wanted), lab(swatch.hex))
  var words = List<Str>()
  if measured.lightness >= wanted.lightness + 1.0 { words.push("lighter") }
  if measured.lightness <= wanted.lightness - 1.0 { words.push("darker") }
  if measured.a >= wanted.a + 1.0 { words.push("redder") }
  if measured.a <= wanted.a - 1.0 { words.push("greener") }
  if measured.b >= wanted.b + 1.0 { words.push("yellower") }
  if measured.b <= wanted.b - 1.0 { words.push("bluer") }

  (apart, word) = @closeness(swatch)
  drift = if words.is_empty() { "" } else { " ({words.join(", ")})" }
  [
    "Mix{swatch.recipe}: ΔE {apart}, {word}{drift}",
    "[{@wanted}] {wanted.describe()} wanted",
    "[{swatch.hex}] {measured.describe()} measured on {@fabric}",
  ]
}

fn Model.start_of(self, way: PlainWay) -> Text {
  if way.tub is some(at) {
    "{@stocked.tubs[at].name} (Mix{@stocked.tubs[at].recipe})"
  } else {
    "Base inks alone"
  }
}

fn Model.way_rows(self, ways: [PlainWay]) -> List<Text> {
  title = "{ways.size - 1} of {counted(@stocked.tubs.size, "leftover tub")} can be turned into it"
  var rows: List<Text> = [title, "Start from Uses Can it be made?"]
  for way in ways {
    used = if way.tub is none { "" } else { " {written(way.used)}" }
    rows.push("{@start_of(way)}{used} {verdict(way)}")
  }

  rows
}

fn Model.weighing_rows(self, way: PlainWay) -> List<Text> {
  var rows: List<Text> = ["Weigh out {written(@batch)}", "Ingredient Add Scale reads"]
  var reading = way.used
  if way.tub is some(at) {
    left = @stocked.tubs[at].weight - way.used
    note = if left == 0 { "the whole tub" } else { "{written(left)} stays in the tub" }
    rows.push("{@start_of(way)} {written(way.used)} {written(reading)} {note}")
  }

  for line in way.lines {
    stock = @stocked.stocks[line.ink]
    note = match line.weight {
      0 if line.is_half_in_tub => "enough is in the leftover"
      0 => "[red] under 0.1 g: mix more"
      _ if line.weight > stock => "[red] only {written(stock)} on the shelf"
      else => "{written(stock)} on the shelf"
    }

    reading += line.weight
    rows.push("Ink{line.ink} {written(line.weight)} {written(reading)} {note}")
  }

  expect reading == @batch
  rows
}

fn Model.check(self, run: Run) {
  var rows = run.rows()
  key_help = rows.pop() else panic("the screen is blank")
  for line in reverse @notice { expect rows.pop() == line }
  expect key_help.contains("r read") == (@opened is none)
  expect key_help.contains("u undo") == (@opened is none and not @past.is_empty())
  expect rows[0] == "[{@wanted}] {written(@batch)} of {@wanted} on {@fabric}"
  if @opened is some(swatch) {
    ways = @stocked.ways(swatch.recipe, @batch)
    expect rows[1..] == @color_rows(swatch) + @way_rows(ways) + @weighing_rows(ways[@chosen])
    expect run.highlighted().starts_with(@start_of(ways[@chosen]))
    expect key_help.contains("x record") == ways[@chosen].problems.is_empty()
    match @whole_tub_batch(swatch.recipe) {
      some(batch) => expect key_help.contains("whole tub ({written(batch)} batch)")
      none => expect not key_help.contains("whole tub")
    }
  } else {
    if @stocked.misspelled() is some(line) { expect rows.pop() == line }
    expect rows[1..] == @list_rows()
    if @listed().get(@selected) is some(swatch) {
      expect run.highlighted().contains("Mix{swatch.recipe}")
    }
  }
}

// The plain shop writes " g" after each weight, and the program doesn't.
fn without_units(texts: Sheets) -> Sheets {
  Sheets { ..texts, inks: texts.inks.replace(" g\n", "\n"), tubs: texts.tubs.replace(" g\n", "\n") }
}

test "every screen shows what the plain shop says" (seed: u64) {
  run_as_written()
  var rng = random.new(seed)
  stocked = plain_shop.random_shop(edit rng)
  Fs.files = disk_with(stocked.to_sheets()).files
  var model = Model {
    stocked,
    wanted: pick(edit rng, palette),
    batch: pick(edit rng, batches),
    fabric: "",
    start: stocked.to_sheets(),
  }

  job = "{model.wanted}\r{written(model.batch)}\r{model.choose_fabric(edit rng)}"

  // The model doesn't wrap, so the window is wide enough for the longest reason.
  var run = play(stocked.to_sheets(), job, (120, 36))
  for step in 0..75 {
    if step > 0 { run.press(model.step(edit rng)) }
    model.check(run)
    if model.to_mend.take() is some(texts) { Fs.files = disk_with(texts).files }
    saved = files()
    expect without_units(saved) == without_units(model.stocked.to_sheets())
    if model.past.is_empty() { expect saved == model.start }
  }
}
