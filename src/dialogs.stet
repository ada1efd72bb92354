// The dialog for each question, and its keys.
import extra/term_ui as ui
import extra/tui { Run }
import ./app { App, BadAnswer, Question }
import ./color
import ./grams { Batch }
import ./notices
import ./search { Wanted }
import ./shop { Refusal }
import ./widgets { bad, dim }

pub fn show(edit state: App, question: Question) {
  (name, title) = name_and_title(question)
  ui.dialog(name, title, width: :fixed(60), () => {
    match question {
      :color => ask_color(edit state)
      :amount(wanted) => ask_amount(edit state, wanted)
      :fabric(wanted, batch) => ask_fabric(edit state, wanted, batch)
      :mix => confirm_mix(edit state)
      :leftover_weight => ask_leftover_weight(edit state)
      :tub_name(weight) => ask_tub(edit state, weight)
      :undo => confirm_undo(edit state)
    }

    keys(edit state)
  })
}

// Each has its own name, so that its cursor and focus don't carry over from the question before.
table name_and_title(question: Question) -> (Str, Str) {
  :color           => ("color", "What color?")
  :amount(_)       => ("amount", "How much ink?")
  :fabric(_, _)    => ("fabric", "On what fabric?")
  :mix             => ("mix", "Record this mix?")
  :leftover_weight => ("leftover", "How much is left over?")
  :tub_name(_)     => ("tub", "In which tub?")
  :undo            => ("undo", "Take this back?")
}

fn ask_color(edit state: App) {
  if answer_input(edit state, "teal, #008080, or L*a*b* such as 48 -30 -9") { state.answer_color() }
  if color.parse_wanted(state.typed) is some(shade) {
    ui.styled_text([widgets.patch(shade, 8), Run { text: " {shade.describe()}" }], wraps: false)
  } else {
    refusal_line(state.refusal)
  }
}

fn ask_amount(edit state: App, wanted: Wanted) {
  if answer_input(edit state, "grams, as in 750, or 1.5 kg") { state.answer_amount(wanted) }
  refusal_line(state.refusal)
}

fn ask_fabric(edit state: App, wanted: Wanted, batch: Batch) {
  count = state.fabrics.value.size
  state.highlighted_fabric = ui.list(
    "fabrics",
    count,
    state.highlighted_fabric,
    height: :at_most(10),
    item: at => {
      (name, measured) = state.fabrics.value[at]
      ui.row(gap: 1, () => {
        ui.text(name, width: :fill)
        ui.label(measured.with_noun("recipe", "recipes"), style: dim)
      })
    },
  )
  if ui.is_pressed(:enter, help: "choose") { state.answer_fabric(wanted, batch) }
  ui.label("")
}

fn confirm_mix(edit state: App) {
  (_, way) = state.chosen()
  start = if way.tub is some(at) {
    "{grams.show(way.plan.from_leftover)} of {state.books.shop.tubs[at].name}"
  } else {
    "base inks alone"
  }

  ui.text("{grams.show(way.plan.batch)} of {opened_name(state)}, from {start}")
  if ui.is_pressed(:enter, help: "record") { state.record_mix() }
  ui.label("")
}

fn ask_leftover_weight(edit state: App) {
  ui.text("{opened_name(state)}, without its tub")
  if answer_input(edit state, "grams, as in 180, or 0.5 kg") { state.answer_leftover_weight() }
  refusal_line(state.refusal)
}

fn ask_tub(edit state: App, weight: Batch) {
  ui.text("{grams.show(weight)} of {opened_name(state)}")
  if answer_input(edit state, "a new name, or a tub that's empty or has this recipe") {
    state.keep_leftover(weight)
  }

  refusal_line(state.refusal)
}

fn confirm_undo(edit state: App) {
  name = notices.deed_name(state.books.latest() else panic("there's nothing to undo"))
  ui.text("The {name}")
  if ui.is_pressed(:enter, help: "undo") { state.undo() }
  ui.label("")
}

fn opened_name(state: App) -> Text { state.books.shop.recipes[state.chosen().0].name }

// Returns true at Enter. A refusal is shown until the answer is changed.
fn answer_input(edit state: App, example: Str) -> Bool {
  is_entered = ui.text_input("answer", edit state.typed, placeholder: example)
  if ui.has_changed("typed", state.typed) { state.refusal = none }
  is_entered
}

fn refusal_line(refusal: BadAnswer?) {
  match refusal {
    none => ui.label("")
    some(:not_a_color) =>
      ui.label("Give a name, six hex digits, or L (0 to 100), a and b.", style: bad)
    some(:not_a_weight) =>
      ui.label("Give a weight from 0.1 g to 10000 kg, in steps of 0.1 g.", style: bad)
    some(:wrong_tub(why)) => ui.text(why_wrong_tub(why), style: bad)
  }
}

fn why_wrong_tub(why: Refusal) -> Text {
  match why {
    :blank_name => "Give the tub a name."
    :other_recipe(tub, recipe) => "{tub} holds {recipe}"
    :too_heavy(tub) => "{tub} would hold more than 10,000 kg"
  }
}

// Before the first search there's nothing to go back to.
fn keys(edit state: App) {
  if state.search is none {
    if ui.is_pressed(:escape, help: "quit") { ui.quit() }
  } else if ui.is_pressed(:escape, help: "cancel") {
    state.cancel()
  }

  ui.key_help()
}
