// Edits a copy of the sample while the program runs, and presses r to read it again.
import io
import ./helpers { sample }
import ./keys { down, escape }
import ./runs { start }
import ./sheets { Sheet }
import ./shop_folder { deliver_green, disk_with, edit_by_hand, files }

with Fs, Disk, FileInfo, FileControl = disk_with(sample)

test "r reads a delivery, stays on its recipe and writes nothing" {
  var run = start()
  run.press(down)
  expect run.highlighted().contains("Lagoon")
  expect run.shows("Lagoon No: 83.5 g short of Green (using A3)")
  deliver_green()
  changes = Fs.changes_tried
  run.press("r")
  expect run.rows().has("[green] Read the changes in inks.csv") and not run.shows("taken back")
  expect run.highlighted().contains("Lagoon") and run.shows("Lagoon Yes, from a leftover")
  expect run.rows().any(row => row.ends_with("Deep Sea [green] Yes"))
  run.press("r")
  expect run.rows().has("[green] No file has changed") and run.highlighted().contains("Lagoon")
  expect Fs.changes_tried == changes

  run.press("z")
  restarted = start()
  expect run.rows() == restarted.rows()
}

test "r reads a new recipe and a new fabric, and m and the chosen recipe stay" {
  var run = start()
  run.press("m{down}")
  expect run.highlighted().contains("Brewery Teal")
  edit_by_hand(:recipes, "parts\n", "parts\nPool,Mixing White,60\nPool,Process Blue,40\n")
  io.save(
    "shop/swatches.csv",
    "{sample.swatches}Pool,Black cotton,48 -30 -9\nPool,Red poly,45 -20 -5\n",
  )
  run.press("r")
  expect run.rows().has("[green] Read the changes in recipes.csv, swatches.csv")
  expect run.rows()[3].ends_with(" 0.2 match Pool [green] Yes, from a leftover")
  expect run.highlighted().contains("Brewery Teal") and not run.shows("Lagoon")
  run.press("f")
  expect run.shows("Red poly 1 recipe")
}

test "r names the files in order, even if only their bytes have changed" {
  var run = start()
  for sheet in reverse Sheet.all { edit_by_hand(sheet, "\n", "\r\n") }
  run.press("r")
  expect run.rows().has("[green] Read the changes in inks.csv, recipes.csv, swatches.csv, tubs.csv")
}

test "a fabric that's been respelled is still the job's, for a new color and in its question" {
  var run = start()
  edit_by_hand(:swatches, "Black cotton", "BLACK Cotton")
  run.press("r{each("", "cteal\r", "f\r")}z")
  restarted = start()
  expect run.rows() == restarted.rows() and run.shows("13 recipes measured on BLACK Cotton")
}

test "r takes nothing while one file has a mistake, and reads them once it's mended" {
  var run = start()
  edit_by_hand(:inks, "Green,120", "Green,lots")
  edit_by_hand(:tubs, "A3,Lagoon,265.5\n", "")
  run.press("r")
  expect run.shows(`Nothing was read: inks.csv, row 12: "lots" should be a weight`)
  run.open("Harbor Teal")
  expect run.highlighted().starts_with("A3")
  edit_by_hand(:inks, "Green,lots", "Green,120")
  run.press("{escape}")
  run.press("r")
  expect run.rows().has("[green] Read the changes in tubs.csv")
  expect run.shows("Harbor Teal No: 16.5 g short of Green (using A1)")
}

test "r says that a file is missing, and the program goes on with what it had" {
  var run = start()
  listed = run.rows()
  if each(false, true) { deliver_green() }
  io.remove("shop/tubs.csv")
  run.press("r")
  expect run.rows().has(`[red] Nothing was read: "shop/tubs.csv": no such file or folder`)
  run.press("z")
  expect run.rows() == listed and not run.session.has_quit()
}

test "r isn't offered in an opened recipe, and does nothing there" {
  var run = start()
  run.open("Harbor Teal")
  opened = run.rows()
  deliver_green()
  run.press("r")
  expect run.rows() == opened and not run.shows("r read")
  expect run.rows().any(row => row.starts_with("Green") and row.ends_with(" 120.0 g on the shelf"))
}

test "undo never writes over an edit that r has read" {
  var run = start()
  run.record("Harbor Teal")
  sheet = each(Sheet.all)
  edit_by_hand(sheet, "\n", "\n\n")
  edited = files()
  run.press("r")
  expect run.rows().has("[green] Read the changes in {sheet.file()}")
  expect run.shows("can no longer be taken back") and not run.shows("u undo")
  run.press("u")
  expect files() == edited and not run.shows("Take this back?")

  run.record("Brewery Teal")
  run.press("u\r")
  expect files() == edited and not run.shows("u undo")
}

test "a change can still be taken back after an r that's refused or finds nothing new" {
  var run = start()
  run.record("Harbor Teal")
  edit_by_hand(:tubs, "Seafoam", "Seafoan")
  run.press("r")
  expect run.shows("Nothing was read")
  edit_by_hand(:tubs, "Seafoan", "Seafoam")
  run.press("r")
  expect run.shows("No file has changed") and not run.shows("taken back")
  run.press("u\r")
  expect files() == sample
}

fn remove_black_cotton() {
  kept = sample.swatches.lines().filter(line => not line.contains("Black cotton"))
  io.save("shop/swatches.csv", kept.join("\n"))
}

test "if nothing is measured on the fabric any more, the list says so, and f offers the others" {
  var run = start()
  remove_black_cotton()
  run.press("{each("", "m")}r{each("", "cteal\r", "a750\r", "\r")}")
  expect run.rows()[1].starts_with("0 recipes measured on Black cotton")
  expect run.rows()[2].starts_with("No recipe has been measured on Black cotton.")
  run.press("f")
  expect run.rows().filter(row => row.ends_with(" recipes"))
    == ["White cotton 14 recipes", "Gray heather 8 recipes"]
  run.press("\r")
  expect run.shows("teal on White cotton") and run.rows()[3].contains(" 0.2 match Swim Club Teal ")
}

test "r is offered in an empty list, and can fill it again" {
  var run = start()
  run.press("m")
  listed = run.rows()
  if each(false, true) {
    remove_black_cotton()
  } else {
    io.save(
      "shop/inks.csv",
      "ink,grams\n{files().to_shop().inks.map(ink => "{ink.name},0\n").join("")}",
    )
    io.save("shop/tubs.csv", "tub,recipe,grams\n")
  }

  run.press("r")
  expect run.shows("0 recipes") and run.shows("r read")
  Fs.files = disk_with(sample).files
  run.press("rz")
  expect run.rows() == listed
  run.press(down)
  expect run.highlighted().contains("Brewery Teal")
}

test "however long the cell that r refuses, its row is named and the keys can be read" {
  var run = start()
  run.record("Brewery Teal")
  keys = run.rows().last()
  cell = each("word ", "x", "line\n", "緑").repeat(each(1, 100, 2000))
  edit_by_hand(:inks, "Green,120", "Green,\"{cell}\"")
  run.press("r")
  expect run.shows("Nothing was read: inks.csv, row 12:") and run.rows().last() == keys
  run.press("z")
  expect run.highlighted().contains("Brewery Teal")
}
