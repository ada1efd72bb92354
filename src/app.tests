// Changes the shelf by pressing keys, at 80 by 24, in a copy of the sample on a fake disk.
import file_details
import io
import extra/term_ui as ui
import extra/tui
import ./app { App }
import ./helpers { app_with, colored_rows, disk_with, sample_folder }
import ./sheets { Sheet, Sheets }
import ./storage
import ./view

with Fs, Disk, FileInfo, FileControl = disk_with(sample_folder)

const down = "\x1b[B"
const home = "\x1b[H"
const escape = "\x1b"

// One run of the program.
type Run { state: App, session: ui.Session }

// Starts on the files as they are, and searches for 750 g of teal on Black cotton.
fn start() -> Run {
  run_as_written()
  var run = Run { state: app_with(files()), session: ui.Session.new((80, 24)) }
  run.press("teal\r750\r{down}\r")
  run
}

fn files() -> Sheets { storage.load("shop") }

fn Run.frame(edit self) -> tui.Frame {
  @session.render((edit provider) => with ui.View = edit provider { view.show(edit @state) })
}

fn Run.press(edit self, keys: Str) {
  @session.send_keys(keys)
  _ = @frame()
}

fn Run.rows(edit self) -> List<Text> { colored_rows(@frame()) }

// Rows are joined, so that this finds a line that wraps.
fn Run.shows(edit self, text: Str) -> Bool {
  @rows().join(" ").replace("[green] ", "").replace("[red] ", "").contains(text)
}

fn Run.highlighted(edit self) -> Text { ui.highlighted_text(@frame()) }

fn Run.open(edit self, recipe: Str) {
  @press(home)
  for _ in 0..20 {
    if not @highlighted().contains(recipe) { @press(down) }
  }

  @press("\r")
  expect @shows("{recipe}: ΔE")
}

fn Run.record(edit self, recipe: Str) {
  @open(recipe)
  @press("x\r")
}

fn after_harbor_teal(texts: Sheets) -> Sheets {
  inks = texts.inks
    .replace("9200", "8961.2")
    .replace("2600", "2588.7")
    .replace("2200", "2015.3")
    .replace("120", "70.3")
  Sheets { ..texts, inks, tubs: texts.tubs.replace("A3,Lagoon,265.5\n", "") }
}

test "a mix is named, recorded and saved, and a restart gives the same list" {
  var run = start()
  run.open("Harbor Teal")
  run.press("x")
  expect run.shows("750.0 g of Harbor Teal, from 265.5 g of A3") and files() == sample_folder
  run.press("\r")
  expect run.rows().has("[green] Recorded 750.0 g of Harbor Teal")
  expect run.shows("Harbor Teal No: 66.2 g short of Green (using A1)")
  expect files() == after_harbor_teal(sample_folder)

  // The line goes at the next key, even one that does nothing else.
  run.press("z")
  var restarted = start()
  expect run.rows() == restarted.rows()
}

test "a tub that's partly used stays, and an ink that isn't added keeps its cell" {
  var run = start()
  run.record("Brewery Teal")
  expect files() == Sheets {
    ..sample_folder,
    inks: sample_folder.inks
      .replace("2200", "1995.0")
      .replace("3100", "2950.0")
      .replace("2600", "2585.0"),
    tubs: sample_folder.tubs.replace("820", "440.0"),
  }

  expect run.highlighted().contains("Brewery Teal")
}

test "the way that's recorded is the chosen one" {
  var run = start()
  run.open("Brewery Teal")
  run.press("{down.repeat(9)}x")
  expect run.shows("750.0 g of Brewery Teal, from base inks alone")
  run.press("\r")
  expect files().tubs == sample_folder.tubs and files().inks.contains("Mixing White,8915.0\n")
}

test "m stays on, and the list goes to the closest if its recipe drops out" {
  var run = start()
  run.press("m")
  run.record("Harbor Teal")
  expect run.shows("that can be made") and not run.highlighted().contains("Harbor Teal")

  var restarted = start()
  restarted.press("m")
  expect run.highlighted() == restarted.highlighted()
}

test "a way that's short can't be recorded, and Escape writes nothing" {
  var run = start()
  run.open("Harbor Teal")
  opened = run.rows()
  expect run.shows("x record")
  run.press(down)
  short = run.rows()
  expect run.highlighted().contains("16.5 g short") and not run.shows("x record")
  run.press("x\r")
  expect run.rows() == short

  run.press("{home}x{escape}")
  expect run.rows() == opened and Fs.changes_tried == 0
}

test "a mix is refused once a file has changed" {
  var run = start()
  run.record("Brewery Teal")
  io.save("shop/inks.csv", files().inks.replace("Green,120", "Green,5000"))
  edited = files()
  run.record("Harbor Teal")
  expect run.shows("inks.csv has changed. Quit and restart") and files() == edited
}

test "if tubs.csv can't be saved, it says why, and nothing changes" {
  var run = start()
  listed = run.rows()
  file_details.chmod("shop/tubs.csv", 0o444)
  run.record("Harbor Teal")
  expect run.rows().has("[red] Nothing was saved: shop/tubs.csv: access is denied")
  run.press("z")
  expect run.rows() == listed and files() == sample_folder

  file_details.chmod("shop/tubs.csv", 0o644)
  run.record("Harbor Teal")
  expect files() == after_harbor_teal(sample_folder)
}

test "browsing writes nothing, and works in a read-only folder" {
  run_as_written()
  file_details.chmod("shop", 0o555)
  changes = Fs.changes_tried
  var run = start()
  run.open("Harbor Teal")
  run.press("{down}wa500\r{escape}mcred\rq")
  expect run.session.has_quit() and Fs.changes_tried == changes
}
