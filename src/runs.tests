// Runs the view with no terminal. Tests press keys and read the screen through this.
import extra/term_ui as ui
import extra/tui { Frame }
import ./app { App }
import ./books { Books }
import ./keys { down, home }
import ./sheets { Sheets }
import ./shop_folder { files }
import ./view

// One run of the program. `frame` is the screen after the latest keys.
pub data Run { state: App, session: ui.Session, frame: Frame }

// Starts the program with these sheets, which it takes to be in the folder "shop", and presses
// keys.
pub fn play(texts: Sheets, keys: Str, size: (Int, Int) = (80, 24)) -> Run {
  var state = App.new(Books.new("shop", texts)), session = ui.Session.new(size)
  frame = frame_after(keys, edit session, edit state)
  Run { state, session, frame }
}

// Starts on the files as they are, and searches for the sample's job: 750 g of teal on Black
// cotton.
pub fn start() -> Run {
  run_as_written()
  play(files(), "teal\r750\r{down}\r")
}

pub fn Run.press(edit self, keys: Str) { @frame = frame_after(keys, edit @session, edit @state) }

pub fn Run.then(take self, keys: Str) -> Run {
  @press(keys)
  self
}

fn frame_after(keys: Str, edit session: ui.Session, edit state: App) -> Frame {
  session.send_keys(keys)
  session.render((edit provider) => with ui.View = edit provider { view.show(edit state) })
}

// Opens a recipe from the list.
pub fn Run.open(edit self, recipe: Str) {
  @press(home)
  for _ in 0..20 {
    if not @highlighted().contains(recipe) { @press(down) }
  }

  @press("\r")
  expect @shows("{recipe}: ΔE")
}

pub fn Run.record(edit self, recipe: Str) {
  @open(recipe)
  @press("x\r")
}

pub fn Run.keep(edit self, recipe: Str, weight: Str, tub: Str) {
  @open(recipe)
  @press("l{weight}\r{tub}\r")
}

pub fn Run.highlighted(self) -> Text { ui.highlighted_text(@frame) }

// Returns the screen without its colors, and with one space between words.
pub fn Run.text(self) -> Text {
  @frame.text().lines().map(line => line.words().list().join(" ")).join("\n")
}

// Rows are joined, so that this finds a line that wraps.
pub fn Run.shows(self, text: Str) -> Bool {
  @rows().join(" ").replace("[green] ", "").replace("[red] ", "").contains(text)
}

// Returns the rows that have anything on them, without borders, and with one space between words.
// A patch is written as in [#008080], and colored text follows [green] or [red].
pub fn Run.rows(self) -> List<Text> {
  @frame.runs()
    .map(runs => {
      var row = runs.map(run => "{color_tag(run.style)}{run.text}").join("")
      for border in ["╭", "╮", "╰", "╯", "│", "─"] { row = row.replace(border, " ") }
      row.words().list().join(" ")
    })
    .filter(row => not row.is_empty())
}

fn color_tag(style: tui.Style) -> Text {
  match (style.background, style.color) {
    (:rgb(red, green, blue), _) =>
      " [#{[red, green, blue].map(channel => Int(channel).hex(2)).join("")}] "
    (_, :green) => " [green] "
    (_, :red) => " [red] "
    else => ""
  }
}
