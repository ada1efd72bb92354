// The screen for an opened recipe: its color, the ways to make it, what to weigh, and its keys.
import extra/term_ui as ui
import extra/tui { Run, Style }
import ./app { App }
import ./color { Lab }
import ./grams { Grams }
import ./search { Opened, Search }
import ./shelf { Way }
import ./shop { Match, Shop }
import ./widgets { bad, bold, dim, good }

// The keys are offered in the order that they're written here.
pub fn show(edit state: App) {
  edit current = state.search else panic("there's no search")
  open = copy current.opened else panic("no recipe is open")
  comparison(current, open.found)
  ui.with_size((_, rows) => {
    // Each panel has two borders and a heading. The weights get more of what's left.
    way_list(edit current, open, max((rows - 6) * 2 / 5, 1))
    ui.with_size((columns, rows_left) => {
      weighing(current.shop.value, open.ways[open.chosen], columns, rows_left)
    })
  })

  if ui.is_pressed(:escape, help: "back") { current.close() }
  if current.batch_for_whole_tub() is some(batch)
      and ui.is_pressed(:char('w'), help: "use the whole tub ({grams.show(batch)} batch)") {
    current.set_batch(batch)
  }

  if current.can_be_recorded() and ui.is_pressed(:char('x'), help: "record mix") { state.ask(:mix) }
  if ui.is_pressed(:char('l'), help: "keep leftover") { state.ask(:leftover_weight) }
}

// The fabric that's named here is the swatch's own, and not the job's.
fn comparison(current: Search, found: Match) {
  (wanted, measured) = (current.job.wanted.color, found.swatch.color)
  name = current.recipe_of(found.swatch).name
  verdict = "ΔE {widgets.difference_text(found.difference)}, {widgets.closeness(found.difference)}"
  ui.panel("{name}: {verdict}{drift(wanted, measured)}", padding: (1, 0), () => {
    color_line(wanted, "wanted")
    color_line(measured, "measured on {found.swatch.fabric}")
  })
}

fn color_line(shade: Lab, caption: Str) {
  text = " {shade.describe().pad_end(26)} {caption}"
  ui.styled_text([widgets.patch(shade, 8), Run { text }])
}

// Says which way the measured color is off, leaving out steps that are too small to see.
fn drift(wanted: Lab, measured: Lab) -> Text {
  var words = List<Str>()
  for (step, more, less) in [
    (measured.lightness - wanted.lightness, "lighter", "darker"),
    (measured.a - wanted.a, "redder", "greener"),
    (measured.b - wanted.b, "yellower", "bluer"),
  ] {
    if step.abs() >= 1.0 {
      words.push(if step > 0.0 { more } else { less })
    }
  }

  if words.is_empty() { "" } else { " ({words.join(", ")})" }
}

const way_columns = [
  ui.TableColumn { title: "Start from", width: :fill },
  ui.TableColumn { title: "Uses", width: :fixed(14), align: :right },
  ui.TableColumn { title: "Can it be made?", width: :fill },
]

fn way_list(edit current: Search, open: Opened, max_rows: Size) {
  count = open.ways.size
  tubs = current.shop.tubs.size.with_noun("leftover tub", "leftover tubs")
  ui.panel("{(count - 1).with_commas()} of {tubs} can be turned into it", () => {
    height = ui.Length.at_most(1 + max_rows)
    chosen = ui.table_list(
      "ways",
      way_columns,
      count,
      open.chosen,
      height: height,
      cell: (row, column) => { way_cell(current.shop.value, open.ways[row], column) },
    )
    current.choose_way(chosen)
  })
}

fn way_cell(stocked: Shop, way: Way, column: Size) {
  match column {
    0 => ui.text(if way.tub is some(at) { tub_title(stocked, at) } else { "Base inks alone" })
    1 => ui.label(
      if way.tub is none { "" } else { grams.show(way.plan.from_leftover) },
      align: :right,
    )
    _ if way.obstacles.is_empty() => ui.label("Yes", style: good)
    else => ui.text("No: {widgets.obstacles_text(way.obstacles, stocked.inks)}", style: bad)
  }
}

fn tub_title(stocked: Shop, at: Size) -> Text {
  tub = stocked.tubs[at]
  "{tub.name} ({stocked.recipes[tub.recipe].name})"
}

// One thing to put on the scale.
data Step { name: Text, weight: Grams, note: Text, style: Style }

fn steps(stocked: Shop, way: Way) -> List<Step> {
  // What's listed comes to exactly the batch weight.
  claim result.sum(step => step.weight.units) == way.plan.batch.units

  // The tub comes first, if there is one. Then each ink has its own weight beside its name.
  spec first_ink = if way.tub is none { 0 } else { 1 }
  claim result.size == first_ink + way.plan.additions.size
  claim if way.tub is some(at) {
    result[0].name == tub_title(stocked, at) and result[0].weight == way.plan.from_leftover
  }

  claim every i, addition in way.plan.additions {
    step = result[first_ink + i]
    stocked.inks.get(addition.ink) is some(ink)
      and step.name == ink.name
      and step.weight == addition.weight
  }

  var listed = List<Step>()
  if way.tub is some(at) {
    weight = way.plan.from_leftover
    left = stocked.tubs[at].leftover.weight - weight
    note = if left == 0 { "the whole tub" } else { "{grams.show(left)} stays in the tub" }
    listed.push(Step { name: tub_title(stocked, at), weight, note, style: dim })
  }

  for at, addition in way.plan.additions {
    invariant listed.sum(step => step.weight.units)
      == way.plan.from_leftover.units + way.plan.additions[..at].sum(done => done.weight.units)

    ink = stocked.inks[addition.ink]
    (note, style) = match shelf.obstacle(addition, ink.stock) {
      some(:short_by(_)) => ("only {grams.show(ink.stock)} on the shelf", bad)
      some(:too_little) => ("under 0.1 g: mix more", bad)
      none if addition.weight == 0 => ("enough is in the leftover", dim)
      none => ("{grams.show(ink.stock)} on the shelf", dim)
    }

    listed.push(Step { name: ink.name, weight: addition.weight, note, style })
  }

  listed
}

// The scale isn't zeroed between steps, so the last reading is the batch weight.
fn weighing(stocked: Shop, way: Way, columns: Size, rows: Size) {
  listed = steps(stocked, way)
  weight_width = max(grams.show(way.plan.batch).size, 11)

  // Names and notes wrap in what's left by the weights, two borders, the gaps and a scroll bar.
  text_width = max((columns - 2 * weight_width - 7) / 2, 1)
  rows_needed =
    listed.sum(step => max(height_of(step.name, text_width), height_of(step.note, text_width)))
  fits = rows_needed <= rows - 3  // The borders and the heading take three.
  hint = if not fits { " in {listed.size} steps (Tab and arrows scroll)" } else { "" }
  ui.panel("Weigh out {grams.show(way.plan.batch)}{hint}", height: :fill, () => {
    ui.row(gap: 1, () => {
      ui.label("Ingredient", style: bold, width: :fixed(text_width))
      ui.label("Add", style: bold, align: :right, width: :fixed(weight_width))
      ui.label("Scale reads", style: bold, align: :right, width: :fixed(weight_width))
    })

    // Another way or amount starts again at its first step.
    ui.component("{way.tub else -1} {way.plan.batch}", () => ui.scroll("steps", () => {
      var reading = Grams(0)
      for step in listed {
        reading += step.weight
        ui.row(gap: 1, () => {
          ui.text(step.name, width: :fixed(text_width))
          ui.label(grams.show(step.weight), style: bold, align: :right, width: :fixed(weight_width))
          ui.label(grams.show(reading), align: :right, width: :fixed(weight_width))
          ui.label("")
          ui.text(step.note, style: step.style, width: :fixed(text_width))
        })
      }
    }))
  })
}

fn height_of(text: Str, width: Size) -> Size { tui.wrap([Run { text }], width).size }
