// The screen that lists a job's recipes by closeness, and its keys.
import extra/term_ui as ui
import ./app { App }
import ./search { Listing, Search }
import ./shelf { Way }
import ./shop { Shop, Strays }
import ./widgets { bad, dim, good, warning }

// The keys are offered in the order that they're written here.
pub fn show(edit state: App) {
  edit current = state.search else panic("there's no search")
  results(edit current)
  if state.books.strays is some(strays) { strays_line(state.books.shop.value, strays) }

  if not current.listings.value.is_empty() and ui.is_pressed(:enter, help: "open") {
    current.open_selected()
  }

  filter_help = if current.is_makeable_only { "show all" } else { "makeable only" }
  if ui.is_pressed(:char('m'), help: filter_help) { current.toggle_makeable_only() }

  job = copy current.job
  if ui.is_pressed(:char('c'), help: "color") { state.ask(:color) }
  if ui.is_pressed(:char('f'), help: "fabric") { state.ask(:fabric(job.wanted, job.batch)) }
  if state.books.latest() is not none and ui.is_pressed(:char('u'), help: "undo") {
    state.ask(:undo)
  }

  if ui.is_pressed(:char('r'), help: "read") { state.reload() }
}

const result_columns = [
  ui.TableColumn { title: "", width: :fixed(4) },
  ui.TableColumn { title: "ΔE", width: :fixed(5), align: :right },
  ui.TableColumn { title: "", width: :fixed(5) },
  ui.TableColumn { title: "Recipe", width: :weighted(2) },
  ui.TableColumn { title: "Can it be made?", width: :weighted(3) },
]

fn results(edit current: Search) {
  count = current.listings.value.size
  which = if current.is_makeable_only { " that can be made" } else { "" }
  title = "{count.with_noun("recipe", "recipes")} measured on {current.job.fabric}{which}"
  ui.panel(title, height: :fill, () => {
    if count == 0 { return ui.text(why_empty(current)) }

    current.selected = ui.table_list(
      "results",
      result_columns,
      count,
      current.selected,
      (row, column) => { result_cell(current, current.listings.value[row], column) },
    )
  })
}

fn why_empty(current: Search) -> Text {
  if current.shop.is_measured_on(current.job.fabric) {
    "None can be made in this amount. Press m to see what each one is short of."
  } else {
    "No recipe has been measured on {current.job.fabric}. Press f for another fabric."
  }
}

fn result_cell(current: Search, listing: Listing, column: Size) {
  match column {
    0 => ui.styled_text([widgets.patch(listing.found.swatch.color, 4)], wraps: false)
    1 => ui.label(widgets.difference_text(listing.found.difference), align: :right)
    2 => ui.label(widgets.closeness(listing.found.difference), style: dim)
    3 => ui.text(current.recipe_of(listing.found.swatch).name)
    else => match listing.supply {
      :with_leftover => ui.label("Yes, from a leftover", style: good)
      :fresh => ui.label("Yes", style: good)
      :blocked(way) => ui.text("No: {reason(current.shop.value, way)}", style: bad)
    }
  }
}

fn reason(stocked: Shop, way: Way) -> Text {
  why = widgets.obstacles_text(way.obstacles, stocked.inks)
  if way.tub is some(at) { "{why} (using {stocked.tubs[at].name})" } else { why }
}

fn strays_line(stocked: Shop, strays: Strays) {
  recipe = stocked.recipes[strays.likeliest]
  more = if strays.count > 1 { ", +{strays.count - 1} more" } else { "" }
  line = "Misspelled? {recipe.name} (recipes.csv, row {recipe.row}) has no swatch or tub{more}"

  // No key clears this line, so a paragraph pasted as a name mustn't crowd out the rest.
  ui.column(height: :at_most(8), () => ui.text(line, style: warning))
}
