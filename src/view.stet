// The screen and its keys: the job at the top, its results, and a dialog for each question.
import extra/term_ui as ui
import extra/tui { Run }
import ./app { App, BadAnswer }
import ./color
import ./grams { Batch }
import ./notices
import ./recipe_view
import ./search { Job, Listing, Search, Wanted }
import ./shelf { Way }
import ./shop { Refusal, Shop, Strays }
import ./widgets { bad, bold, dim, good, warning }

// This runs again after every key, so the state is changed only inside a handler.
pub fn show(edit state: App) {
  ui.intercept_keys(_ => {
    state.dismiss_notice()
    false
  })

  if edit state.search is some(current) {
    job = copy current.job
    job_line(job)
    if current.opened is some(open) {
      recipe_view.show(edit current, copy open)
      if current.can_be_recorded() and ui.is_pressed(:char('x'), help: "record mix") {
        state.ask(:mix)
      }

      if ui.is_pressed(:char('l'), help: "keep leftover") { state.ask(:leftover_weight) }
    } else {
      results(edit current)
      if current.strays is some(strays) { strays_line(current.shop.value, strays) }
      if ui.is_pressed(:char('c'), help: "color") { state.ask(:color) }
      if ui.is_pressed(:char('f'), help: "fabric") { state.ask(:fabric(job.wanted, job.batch)) }
      if state.books.latest() is not none and ui.is_pressed(:char('u'), help: "undo") {
        state.ask(:undo)
      }

      if ui.is_pressed(:char('r'), help: "read") { state.reload() }
    }

    if state.notice is some(notice) { notices.show(notice) }
    if ui.is_pressed(:char('a'), help: "amount") { state.ask(:amount(job.wanted)) }
    if ui.is_pressed(:char('q'), help: "quit") { ui.quit() }
    if state.question is none { ui.key_help() } else { ui.label("") }
  } else {
    welcome(state)
  }

  match state.question {
    some(:color) => color_dialog(edit state)
    some(:amount(wanted)) => amount_dialog(edit state, wanted)
    some(:fabric(wanted, batch)) => fabric_dialog(edit state, wanted, batch)
    some(:mix) => mix_dialog(edit state)
    some(:leftover_weight) => leftover_dialog(edit state)
    some(:tub_name(weight)) => tub_dialog(edit state, weight)
    some(:undo) => undo_dialog(edit state)
    none => {}
  }
}

fn welcome(state: App) {
  recipes = state.books.shop.recipes.size.with_noun("recipe", "recipes")
  inks = state.books.shop.inks.size.with_noun("base ink", "base inks")
  tubs = state.books.shop.tubs.size.with_noun("leftover tub", "leftover tubs")
  ui.panel("Ink Recipe Finder", height: :fill, padding: (1, 0), () => {
    ui.text("Loaded {recipes}, {inks} and {tubs}.")
  })
}

fn job_line(job: Job) {
  runs: List<Run> = [
    Run { text: " " },
    widgets.patch(job.wanted.color, 4),
    Run { text: " {grams.show(job.batch)} of " },
    Run { text: job.wanted.name, style: bold },
    Run { text: " on " },
    Run { text: job.fabric, style: bold },
  ]
  ui.styled_text(runs)
}

const result_columns = [
  ui.TableColumn { title: "", width: :fixed(4) },
  ui.TableColumn { title: "ΔE", width: :fixed(5), align: :right },
  ui.TableColumn { title: "", width: :fixed(5) },
  ui.TableColumn { title: "Recipe", width: :weighted(2) },
  ui.TableColumn { title: "Can it be made?", width: :weighted(3) },
]

fn results(edit current: Search) {
  count = current.listings.value.size
  which = if current.is_makeable_only { " that can be made" } else { "" }
  title = "{count.with_noun("recipe", "recipes")} measured on {current.job.fabric}{which}"
  ui.panel(title, height: :fill, () => {
    if count == 0 { return ui.text(why_empty(current)) }

    current.selected = ui.table_list(
      "results",
      result_columns,
      count,
      current.selected,
      (row, column) => { result_cell(current, current.listings.value[row], column) },
    )
  })

  if count > 0 and ui.is_pressed(:enter, help: "open") { current.open_selected() }
  filter_help = if current.is_makeable_only { "show all" } else { "makeable only" }
  if ui.is_pressed(:char('m'), help: filter_help) { current.toggle_makeable_only() }
}

fn why_empty(current: Search) -> Text {
  if current.shop.is_measured_on(current.job.fabric) {
    "None can be made in this amount. Press m to see what each one is short of."
  } else {
    "No recipe has been measured on {current.job.fabric}. Press f for another fabric."
  }
}

fn result_cell(current: Search, listing: Listing, column: Size) {
  match column {
    0 => ui.styled_text([widgets.patch(listing.found.swatch.color, 4)], wraps: false)
    1 => ui.label(widgets.difference_text(listing.found.difference), align: :right)
    2 => ui.label(widgets.closeness(listing.found.difference), style: dim)
    3 => ui.text(current.recipe_of(listing.found.swatch).name)
    else => match listing.supply {
      :with_leftover => ui.label("Yes, from a leftover", style: good)
      :fresh => ui.label("Yes", style: good)
      :blocked(way) => ui.text("No: {reason(current.shop.value, way)}", style: bad)
    }
  }
}

fn reason(stocked: Shop, way: Way) -> Text {
  why = widgets.obstacles_text(way.obstacles, stocked.inks)
  if way.tub is some(at) { "{why} (using {stocked.tubs[at].name})" } else { why }
}

fn strays_line(stocked: Shop, strays: Strays) {
  recipe = stocked.recipes[strays.likeliest]
  more = if strays.count > 1 { ", +{strays.count - 1} more" } else { "" }
  line = "Misspelled? {recipe.name} (recipes.csv, row {recipe.row}) has no swatch or tub{more}"

  // No key clears this line, so a paragraph pasted as a name mustn't crowd out the rest.
  ui.column(height: :at_most(8), () => ui.text(line, style: warning))
}

fn color_dialog(edit state: App) {
  ui.dialog("color", "What color?", width: :fixed(60), () => {
    if answer_input(edit state, "teal, #008080, or L*a*b* such as 48 -30 -9") {
      state.answer_color()
    }

    if color.parse_wanted(state.typed) is some(shade) {
      ui.styled_text([widgets.patch(shade, 8), Run { text: " {shade.describe()}" }], wraps: false)
    } else {
      refusal_line(state.refusal)
    }

    dialog_keys(edit state)
  })
}

fn amount_dialog(edit state: App, wanted: Wanted) {
  ui.dialog("amount", "How much ink?", width: :fixed(60), () => {
    if answer_input(edit state, "grams, as in 750, or 1.5 kg") { state.answer_amount(wanted) }
    refusal_line(state.refusal)
    dialog_keys(edit state)
  })
}

fn fabric_dialog(edit state: App, wanted: Wanted, batch: Batch) {
  ui.dialog("fabric", "On what fabric?", width: :fixed(60), () => {
    count = state.fabrics.value.size
    state.highlighted_fabric = ui.list(
      "fabrics",
      count,
      state.highlighted_fabric,
      height: :at_most(10),
      item: at => {
        (name, measured) = state.fabrics.value[at]
        ui.row(gap: 1, () => {
          ui.text(name, width: :fill)
          ui.label(measured.with_noun("recipe", "recipes"), style: dim)
        })
      },
    )
    if ui.is_pressed(:enter, help: "choose") { state.answer_fabric(wanted, batch) }
    ui.label("")
    dialog_keys(edit state)
  })
}

fn mix_dialog(edit state: App) {
  (recipe, way) = state.chosen()
  stocked = state.books.shop
  start = if way.tub is some(at) {
    "{grams.show(way.plan.from_leftover)} of {stocked.tubs[at].name}"
  } else {
    "base inks alone"
  }

  ui.dialog("mix", "Record this mix?", width: :fixed(60), () => {
    ui.text("{grams.show(way.plan.batch)} of {stocked.recipes[recipe].name}, from {start}")
    if ui.is_pressed(:enter, help: "record") { state.record_mix() }
    ui.label("")
    dialog_keys(edit state)
  })
}

fn leftover_dialog(edit state: App) {
  ui.dialog("leftover", "How much is left over?", width: :fixed(60), () => {
    ui.text("{opened_name(state)}, without its tub")
    if answer_input(edit state, "grams, as in 180, or 0.5 kg") { state.answer_leftover_weight() }
    refusal_line(state.refusal)
    dialog_keys(edit state)
  })
}

fn tub_dialog(edit state: App, weight: Batch) {
  recipe = opened_name(state)
  ui.dialog("tub", "In which tub?", width: :fixed(60), () => {
    ui.text("{grams.show(weight)} of {recipe}")
    if answer_input(edit state, "a new name, or a tub that's empty or has this recipe") {
      state.keep_leftover(weight)
    }

    refusal_line(state.refusal)
    dialog_keys(edit state)
  })
}

fn opened_name(state: App) -> Text { state.books.shop.recipes[state.chosen().0].name }

fn undo_dialog(edit state: App) {
  name = notices.deed_name(state.books.latest() else panic("there's nothing to undo"))
  ui.dialog("undo", "Take this back?", width: :fixed(60), () => {
    ui.text("The {name}")
    if ui.is_pressed(:enter, help: "undo") { state.undo() }
    ui.label("")
    dialog_keys(edit state)
  })
}

// Returns true at Enter. A refusal is shown until the answer is changed.
fn answer_input(edit state: App, example: Str) -> Bool {
  is_entered = ui.text_input("answer", edit state.typed, placeholder: example)
  if ui.has_changed("typed", state.typed) { state.refusal = none }
  is_entered
}

fn refusal_line(refusal: BadAnswer?) {
  match refusal {
    none => ui.label("")
    some(:not_a_color) =>
      ui.label("Give a name, six hex digits, or L (0 to 100), a and b.", style: bad)
    some(:not_a_weight) =>
      ui.label("Give a weight from 0.1 g to 10000 kg, in steps of 0.1 g.", style: bad)
    some(:wrong_tub(why)) => ui.text(why_wrong_tub(why), style: bad)
  }
}

fn why_wrong_tub(why: Refusal) -> Text {
  match why {
    :blank_name => "Give the tub a name."
    :other_recipe(tub, recipe) => "{tub} holds {recipe}"
    :too_heavy(tub) => "{tub} would hold more than 10,000 kg"
  }
}

// Before the first search there's nothing to go back to.
fn dialog_keys(edit state: App) {
  if state.search is none {
    if ui.is_pressed(:escape, help: "quit") { ui.quit() }
  } else if ui.is_pressed(:escape, help: "cancel") {
    state.cancel()
  }

  ui.key_help()
}
