// The whole screen: the job, then the list or an opened recipe, and any notice or question. The
// keys here are those that work in both.
import extra/term_ui as ui
import extra/tui { Run }
import ./app { App }
import ./dialogs
import ./grams
import ./list_view
import ./notices
import ./recipe_view
import ./search { Job }
import ./widgets { bold }

// This runs again after every key, so the state is changed only inside a handler.
pub fn show(edit state: App) {
  ui.intercept_keys(_ => {
    state.dismiss_notice()
    false
  })

  if state.search is some(current) {
    job = copy current.job
    job_line(job)
    if current.opened is none { list_view.show(edit state) } else { recipe_view.show(edit state) }
    if state.notice is some(notice) { notices.show(notice) }
    if ui.is_pressed(:char('a'), help: "amount") { state.ask(:amount(job.wanted)) }
    if ui.is_pressed(:char('q'), help: "quit") { ui.quit() }
    if state.question is none { ui.key_help() } else { ui.label("") }
  } else {
    welcome(state)
  }

  if state.question is some(question) { dialogs.show(edit state, copy question) }
}

fn welcome(state: App) {
  recipes = state.books.shop.recipes.size.with_noun("recipe", "recipes")
  inks = state.books.shop.inks.size.with_noun("base ink", "base inks")
  tubs = state.books.shop.tubs.size.with_noun("leftover tub", "leftover tubs")
  ui.panel("Ink Recipe Finder", height: :fill, padding: (1, 0), () => {
    ui.text("Loaded {recipes}, {inks} and {tubs}.")
  })
}

fn job_line(job: Job) {
  runs: List<Run> = [
    Run { text: " " },
    widgets.patch(job.wanted.color, 4),
    Run { text: " {grams.show(job.batch)} of " },
    Run { text: job.wanted.name, style: bold },
    Run { text: " on " },
    Run { text: job.fabric, style: bold },
  ]
  ui.styled_text(runs)
}
