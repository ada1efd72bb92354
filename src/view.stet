// The screen and its keys: the job at the top, its results, and a dialog for each question.
import extra/term_ui as ui
import extra/tui { Run }
import ./app { App }
import ./dialogs
import ./grams
import ./notices
import ./recipe_view
import ./search { Job, Listing, Search }
import ./shelf { Way }
import ./shop { Shop, Strays }
import ./widgets { bad, bold, dim, good, warning }

// This runs again after every key, so the state is changed only inside a handler.
pub fn show(edit state: App) {
  ui.intercept_keys(_ => {
    state.dismiss_notice()
    false
  })

  if edit state.search is some(current) {
    job = copy current.job
    job_line(job)
    if current.opened is some(open) {
      recipe_view.show(edit current, copy open)
      if current.can_be_recorded() and ui.is_pressed(:char('x'), help: "record mix") {
        state.ask(:mix)
      }

      if ui.is_pressed(:char('l'), help: "keep leftover") { state.ask(:leftover_weight) }
    } else {
      results(edit current)
      if current.strays is some(strays) { strays_line(current.shop.value, strays) }
      if ui.is_pressed(:char('c'), help: "color") { state.ask(:color) }
      if ui.is_pressed(:char('f'), help: "fabric") { state.ask(:fabric(job.wanted, job.batch)) }
      if state.books.latest() is not none and ui.is_pressed(:char('u'), help: "undo") {
        state.ask(:undo)
      }

      if ui.is_pressed(:char('r'), help: "read") { state.reload() }
    }

    if state.notice is some(notice) { notices.show(notice) }
    if ui.is_pressed(:char('a'), help: "amount") { state.ask(:amount(job.wanted)) }
    if ui.is_pressed(:char('q'), help: "quit") { ui.quit() }
    if state.question is none { ui.key_help() } else { ui.label("") }
  } else {
    welcome(state)
  }

  if state.question is some(question) { dialogs.show(edit state, copy question) }
}

fn welcome(state: App) {
  recipes = state.books.shop.recipes.size.with_noun("recipe", "recipes")
  inks = state.books.shop.inks.size.with_noun("base ink", "base inks")
  tubs = state.books.shop.tubs.size.with_noun("leftover tub", "leftover tubs")
  ui.panel("Ink Recipe Finder", height: :fill, padding: (1, 0), () => {
    ui.text("Loaded {recipes}, {inks} and {tubs}.")
  })
}

fn job_line(job: Job) {
  runs: List<Run> = [
    Run { text: " " },
    widgets.patch(job.wanted.color, 4),
    Run { text: " {grams.show(job.batch)} of " },
    Run { text: job.wanted.name, style: bold },
    Run { text: " on " },
    Run { text: job.fabric, style: bold },
  ]
  ui.styled_text(runs)
}

const result_columns = [
  ui.TableColumn { title: "", width: :fixed(4) },
  ui.TableColumn { title: "ΔE", width: :fixed(5), align: :right },
  ui.TableColumn { title: "", width: :fixed(5) },
  ui.TableColumn { title: "Recipe", width: :weighted(2) },
  ui.TableColumn { title: "Can it be made?", width: :weighted(3) },
]

fn results(edit current: Search) {
  count = current.listings.value.size
  which = if current.is_makeable_only { " that can be made" } else { "" }
  title = "{count.with_noun("recipe", "recipes")} measured on {current.job.fabric}{which}"
  ui.panel(title, height: :fill, () => {
    if count == 0 { return ui.text(why_empty(current)) }

    current.selected = ui.table_list(
      "results",
      result_columns,
      count,
      current.selected,
      (row, column) => { result_cell(current, current.listings.value[row], column) },
    )
  })

  if count > 0 and ui.is_pressed(:enter, help: "open") { current.open_selected() }
  filter_help = if current.is_makeable_only { "show all" } else { "makeable only" }
  if ui.is_pressed(:char('m'), help: filter_help) { current.toggle_makeable_only() }
}

fn why_empty(current: Search) -> Text {
  if current.shop.is_measured_on(current.job.fabric) {
    "None can be made in this amount. Press m to see what each one is short of."
  } else {
    "No recipe has been measured on {current.job.fabric}. Press f for another fabric."
  }
}

fn result_cell(current: Search, listing: Listing, column: Size) {
  match column {
    0 => ui.styled_text([widgets.patch(listing.found.swatch.color, 4)], wraps: false)
    1 => ui.label(widgets.difference_text(listing.found.difference), align: :right)
    2 => ui.label(widgets.closeness(listing.found.difference), style: dim)
    3 => ui.text(current.recipe_of(listing.found.swatch).name)
    else => match listing.supply {
      :with_leftover => ui.label("Yes, from a leftover", style: good)
      :fresh => ui.label("Yes", style: good)
      :blocked(way) => ui.text("No: {reason(current.shop.value, way)}", style: bad)
    }
  }
}

fn reason(stocked: Shop, way: Way) -> Text {
  why = widgets.obstacles_text(way.obstacles, stocked.inks)
  if way.tub is some(at) { "{why} (using {stocked.tubs[at].name})" } else { why }
}

fn strays_line(stocked: Shop, strays: Strays) {
  recipe = stocked.recipes[strays.likeliest]
  more = if strays.count > 1 { ", +{strays.count - 1} more" } else { "" }
  line = "Misspelled? {recipe.name} (recipes.csv, row {recipe.row}) has no swatch or tub{more}"

  // No key clears this line, so a paragraph pasted as a name mustn't crowd out the rest.
  ui.column(height: :at_most(8), () => ui.text(line, style: warning))
}
