// Changes the shelf and reads the files again by pressing keys, at 80 by 24, in a copy of the
// sample on a fake disk.
import file_details
import io
import ./helpers { sample }
import ./keys { down, erase, escape, home }
import ./runs { Run, play }
import ./sheets { Sheet, Sheets }
import ./shop_folder {
  delete_hidden_sheets, disk_with, edit_by_hand, files, has_only_the_sheets, kill_a_save_after,
  mode_of, on_disk,
}

with Fs, Disk, FileInfo, FileControl = disk_with(sample)

// Starts on the files as they are, and searches for 750 g of teal on Black cotton.
fn start() -> Run {
  run_as_written()
  play(files(), "teal\r750\r{down}\r")
}

fn after_harbor_teal(texts: Sheets) -> Sheets {
  inks = texts.inks
    .replace("9200", "8961.2")
    .replace("2600", "2588.7")
    .replace("2200", "2015.3")
    .replace("120", "70.3")
  Sheets { ..texts, inks, tubs: texts.tubs.replace("A3,Lagoon,265.5\n", "") }
}

test "a mix is named, recorded and saved, and a restart gives the same list" {
  var run = start()
  run.open("Harbor Teal")
  run.press("x")
  expect run.shows("750.0 g of Harbor Teal, from 265.5 g of A3") and files() == sample
  run.press("\r")
  expect run.rows().has("[green] Recorded 750.0 g of Harbor Teal")
  expect run.shows("Harbor Teal No: 66.2 g short of Green (using A1)")
  expect files() == after_harbor_teal(sample)

  // The line goes at the next key, even one that does nothing else.
  run.press("z")
  restarted = start()
  expect run.rows().map(row => row.replace(" u undo", "")) == restarted.rows()
}

test "a tub that's partly used stays, and an ink that isn't added keeps its cell" {
  var run = start()
  run.record("Brewery Teal")
  expect files() == Sheets {
    ..sample,
    inks: sample.inks.replace("2200", "1995.0").replace("3100", "2950.0").replace("2600", "2585.0"),
    tubs: sample.tubs.replace("820", "440.0"),
  }

  expect run.highlighted().contains("Brewery Teal")
}

test "the way that's recorded is the chosen one" {
  var run = start()
  run.open("Brewery Teal")
  run.press("{down.repeat(9)}x")
  expect run.shows("750.0 g of Brewery Teal, from base inks alone")
  run.press("\r")
  expect files().tubs == sample.tubs and files().inks.contains("Mixing White,8915.0\n")
}

test "m stays on, and the list goes to the closest if its recipe drops out" {
  var run = start()
  run.press("m")
  run.record("Harbor Teal")
  expect run.shows("that can be made") and not run.highlighted().contains("Harbor Teal")

  var restarted = start()
  restarted.press("m")
  expect run.highlighted() == restarted.highlighted()
}

test "a way that's short can't be recorded, and Escape writes nothing" {
  var run = start()
  run.open("Harbor Teal")
  opened = run.rows()
  expect run.shows("x record")
  run.press(down)
  short = run.rows()
  expect run.highlighted().contains("16.5 g short") and not run.shows("x record")
  run.press("x\r")
  expect run.rows() == short

  run.press("{home}x{escape}")
  expect run.rows() == opened
  run.press("l180{each("", "\r", "\rD1")}{escape}")
  expect run.rows() == opened and Fs.changes_tried == 0
}

test "a change is refused once a file has changed" {
  var run = start()
  run.record("Brewery Teal")
  io.save("shop/inks.csv", files().inks.replace("Green,120", "Green,5000"))
  edited = files()
  match each(0..3) {
    0 => run.record("Harbor Teal")
    1 => run.keep("Harbor Teal", "180", "D1")
    else => run.press("u\r")
  }

  expect run.shows("inks.csv has changed. Press r to read it.") and files() == edited
}

test "if tubs.csv can't be saved, it says why, and nothing changes" {
  var run = start()
  listed = run.rows()
  file_details.chmod("shop/tubs.csv", 0o444)
  run.record("Harbor Teal")
  expect run.rows().has("[red] Nothing was saved: shop/tubs.csv: access is denied")
  run.press("z")
  expect run.rows().filter(row => not row.contains("Nothing was saved")) == listed
  expect files() == sample and not run.shows("u undo")

  file_details.chmod("shop/tubs.csv", 0o644)
  run.record("Harbor Teal")
  expect files() == after_harbor_teal(sample) and not run.shows("Nothing was saved")
}

test "browsing writes nothing, and works in a read-only folder" {
  run_as_written()
  file_details.chmod("shop", 0o555)
  changes = Fs.changes_tried
  var run = start()
  run.open("Harbor Teal")
  run.press("{down}wa500\r{escape}mcred\rq")
  expect run.session.has_quit() and Fs.changes_tried == changes
}

test "a leftover goes in a new tub, which the recipe can then be made from" {
  var run = start()
  run.record("Harbor Teal")
  run.press("a500\r")
  expect run.shows("Harbor Teal No: 16.3 g short of Green (using A1)")
  mixed = files()
  run.keep("Harbor Teal", "180", "D1")
  expect run.rows().has("[green] Kept 180.0 g of Harbor Teal in D1")
  expect files() == Sheets { ..mixed, tubs: "{mixed.tubs}D1,Harbor Teal,180.0\n" }
  expect run.shows("500.0 g of teal") and run.shows("Harbor Teal Yes, from a leftover")

  run.press("\r")
  for step in [
    "D1 (Harbor Teal) 180.0 g 180.0 g",
    "Mixing White 147.2 g",
    "Process Blue 99.2 g",
    "Green 68.8 g",
    "Black 4.8 g 500.0 g",
  ] {
    expect run.shows(step)
  }
}

test "a tub of another recipe is refused, and one of this recipe is added to" {
  var run = start()
  run.keep("Harbor Teal", "180", "D1")
  kept = files()
  run.keep("Harbor Teal", "0.05 kg", "a1")
  expect run.shows("A1 holds Seafoam") and files() == kept
  run.press("{erase}d1")
  expect not run.shows("holds Seafoam")
  run.press("\r")
  expect run.shows("Kept 50.0 g of Harbor Teal in D1")
  expect files() == Sheets { ..kept, tubs: "{sample.tubs}D1,Harbor Teal,230.0\n" }
}

test "a leftover's refusal says why, and can be corrected" {
  var run = start()
  run.keep("Lagoon", each("", "0", "0.05", "lots", "10000.1 kg"), "")
  expect run.shows("Give a weight")
  run.press("{erase}10000 kg\r  \r")
  expect run.shows("Give the tub a name")
  run.press("A3\r")
  expect run.shows("A3 would hold more than 10,000 kg") and Fs.changes_tried == 0
  run.press("{erase} D1 \r")
  expect files().tubs == "{sample.tubs}D1,Lagoon,10000000.0\n"
}

test "the leftover is of the opened recipe, even if m now hides it" {
  var run = start()
  run.press("m\ra1100\r")
  run.press("l600\rD1\r")
  expect files().tubs.ends_with("D1,Harbor Teal,600.0\n") and run.shows("Harbor Teal Yes")
}

// Gives a sheet a byte order mark, CR LF, semicolons, a blank row, a first column of notes and no
// last line break.
fn with_habits(text: Str) -> Text {
  rows = text.replace(",", ";").lines().map(line => Text(line))
  "\u{feff}note;{rows[0]}\r\n\r\n{rows[1..].map(row => "\"a; b\";{row}").join("\r\n")}"
}

test "a spreadsheet's own habits all stay" {
  run_as_written()
  io.save("shop/inks.csv", with_habits(sample.inks.replace("120", "0.12 kg")))
  io.save("shop/tubs.csv", with_habits(sample.tubs))
  var run = start()
  run.record("Harbor Teal")
  mixed = after_harbor_teal(sample)
  expect files() == Sheets { ..mixed, inks: with_habits(mixed.inks), tubs: with_habits(mixed.tubs) }

  run.keep("Harbor Teal", "180", `Big; "blue"`)
  expect files().tubs == "{with_habits(mixed.tubs)}\r\n{`;"Big; ""blue""";Harbor Teal;180.0`}"
  var restarted = start()
  restarted.open("Harbor Teal")
  expect restarted.shows(`Big; "blue" (Harbor Teal) 180.0 g`)
}

test "undo names each change, and goes back to the start of the run" {
  var run = start()
  run.record("Harbor Teal")
  run.press("a500\r")
  run.keep("Harbor Teal", "180", "D1")
  run.keep("Harbor Teal", "0.05 kg", "a1")
  run.press("{erase}d1\r")
  mixed = after_harbor_teal(sample)
  expect files().tubs == "{mixed.tubs}D1,Harbor Teal,230.0\n"

  for (name, left) in [
    (
      "leftover of 50.0 g of Harbor Teal in D1",
      Sheets { ..mixed, tubs: "{mixed.tubs}D1,Harbor Teal,180.0\n" },
    ),
    ("leftover of 180.0 g of Harbor Teal in D1", mixed),
    ("mix of 750.0 g of Harbor Teal", sample),
  ] {
    expect run.shows("u undo")
    run.press("u")
    expect run.shows("The {name}")
    run.press("\r")
    expect run.rows().has("[green] Took back the {name}") and files() == left
  }

  run.press("u")
  var restarted = start()
  restarted.press("a500\r")
  expect run.rows() == restarted.rows() and not run.shows("undo")
}

test "an undo that's canceled or can't be saved is still there to make" {
  var run = start()
  run.record("Harbor Teal")
  run.press("u{escape}")
  file_details.chmod("shop/tubs.csv", 0o444)
  run.press("u\r")
  expect run.shows("Nothing was saved") and files() == after_harbor_teal(sample)
  file_details.chmod("shop/tubs.csv", 0o644)
  run.press("u\r")
  expect files() == sample
}

test "at 80 by 24, all of the keys on offer can be read" {
  var run = start()
  run.keep("Sky", "3000 kg", "A2")
  expect run.rows().last()
    == "enter open m makeable only c color f fabric u undo r read a amount q quit"
  run.press("a500\r")
  run.open("Harbor Teal")
  expect run.shows(
    "escape back w use the whole tub (4,892,641.4 g batch) x record mix l keep leftover a amount q quit"
  )
}

fn deliver_green() { edit_by_hand(:inks, "Green,120", "Green,5000") }

test "r reads a delivery, stays on its recipe and writes nothing" {
  var run = start()
  run.press(down)
  expect run.highlighted().contains("Lagoon")
  expect run.shows("Lagoon No: 83.5 g short of Green (using A3)")
  deliver_green()
  changes = Fs.changes_tried
  run.press("r")
  expect run.rows().has("[green] Read the changes in inks.csv") and not run.shows("taken back")
  expect run.highlighted().contains("Lagoon") and run.shows("Lagoon Yes, from a leftover")
  expect run.rows().any(row => row.ends_with("Deep Sea [green] Yes"))
  run.press("r")
  expect run.rows().has("[green] No file has changed") and run.highlighted().contains("Lagoon")
  expect Fs.changes_tried == changes

  run.press("z")
  restarted = start()
  expect run.rows() == restarted.rows()
}

test "r reads a new recipe and a new fabric, and m and the chosen recipe stay" {
  var run = start()
  run.press("m{down}")
  expect run.highlighted().contains("Brewery Teal")
  edit_by_hand(:recipes, "parts\n", "parts\nPool,Mixing White,60\nPool,Process Blue,40\n")
  io.save(
    "shop/swatches.csv",
    "{sample.swatches}Pool,Black cotton,48 -30 -9\nPool,Red poly,45 -20 -5\n",
  )
  run.press("r")
  expect run.rows().has("[green] Read the changes in recipes.csv, swatches.csv")
  expect run.rows()[3].ends_with(" 0.2 match Pool [green] Yes, from a leftover")
  expect run.highlighted().contains("Brewery Teal") and not run.shows("Lagoon")
  run.press("f")
  expect run.shows("Red poly 1 recipe")
}

test "r names the files in order, even if only their bytes have changed" {
  var run = start()
  for sheet in reverse Sheet.all { edit_by_hand(sheet, "\n", "\r\n") }
  run.press("r")
  expect run.rows().has("[green] Read the changes in inks.csv, recipes.csv, swatches.csv, tubs.csv")
}

test "a fabric that's been respelled is still the job's, for a new color and in its question" {
  var run = start()
  edit_by_hand(:swatches, "Black cotton", "BLACK Cotton")
  run.press("r{each("", "cteal\r", "f\r")}z")
  restarted = start()
  expect run.rows() == restarted.rows() and run.shows("13 recipes measured on BLACK Cotton")
}

test "r takes nothing while one file has a mistake, and reads them once it's mended" {
  var run = start()
  edit_by_hand(:inks, "Green,120", "Green,lots")
  edit_by_hand(:tubs, "A3,Lagoon,265.5\n", "")
  run.press("r")
  expect run.shows(`Nothing was read: inks.csv, row 12: "lots" should be a weight`)
  run.open("Harbor Teal")
  expect run.highlighted().starts_with("A3")
  edit_by_hand(:inks, "Green,lots", "Green,120")
  run.press("{escape}")
  run.press("r")
  expect run.rows().has("[green] Read the changes in tubs.csv")
  expect run.shows("Harbor Teal No: 16.5 g short of Green (using A1)")
}

test "r says that a file is missing, and the program goes on with what it had" {
  var run = start()
  listed = run.rows()
  if each(false, true) { deliver_green() }
  io.remove("shop/tubs.csv")
  run.press("r")
  expect run.rows().has(`[red] Nothing was read: "shop/tubs.csv": no such file or folder`)
  run.press("z")
  expect run.rows() == listed and not run.session.has_quit()
}

test "r isn't offered in an opened recipe, and does nothing there" {
  var run = start()
  run.open("Harbor Teal")
  opened = run.rows()
  deliver_green()
  run.press("r")
  expect run.rows() == opened and not run.shows("r read")
  expect run.rows().any(row => row.starts_with("Green") and row.ends_with(" 120.0 g on the shelf"))
}

test "undo never writes over an edit that r has read" {
  var run = start()
  run.record("Harbor Teal")
  sheet = each(Sheet.all)
  edit_by_hand(sheet, "\n", "\n\n")
  edited = files()
  run.press("r")
  expect run.rows().has("[green] Read the changes in {sheet.file()}")
  expect run.shows("can no longer be taken back") and not run.shows("u undo")
  run.press("u")
  expect files() == edited and not run.shows("Take this back?")

  run.record("Brewery Teal")
  run.press("u\r")
  expect files() == edited and not run.shows("u undo")
}

test "a change can still be taken back after an r that's refused or finds nothing new" {
  var run = start()
  run.record("Harbor Teal")
  edit_by_hand(:tubs, "Seafoam", "Seafoan")
  run.press("r")
  expect run.shows("Nothing was read")
  edit_by_hand(:tubs, "Seafoan", "Seafoam")
  run.press("r")
  expect run.shows("No file has changed") and not run.shows("taken back")
  run.press("u\r")
  expect files() == sample
}

fn remove_black_cotton() {
  kept = sample.swatches.lines().filter(line => not line.contains("Black cotton"))
  io.save("shop/swatches.csv", kept.join("\n"))
}

test "if nothing is measured on the fabric any more, the list says so, and f offers the others" {
  var run = start()
  remove_black_cotton()
  run.press("{each("", "m")}r{each("", "cteal\r", "a750\r", "\r")}")
  expect run.rows()[1].starts_with("0 recipes measured on Black cotton")
  expect run.rows()[2].starts_with("No recipe has been measured on Black cotton.")
  run.press("f")
  expect run.rows().filter(row => row.ends_with(" recipes"))
    == ["White cotton 14 recipes", "Gray heather 8 recipes"]
  run.press("\r")
  expect run.shows("teal on White cotton") and run.rows()[3].contains(" 0.2 match Swim Club Teal ")
}

test "r is offered in an empty list, and can fill it again" {
  var run = start()
  run.press("m")
  listed = run.rows()
  if each(false, true) {
    remove_black_cotton()
  } else {
    io.save(
      "shop/inks.csv",
      "ink,grams\n{files().to_shop().inks.map(ink => "{ink.name},0\n").join("")}",
    )
    io.save("shop/tubs.csv", "tub,recipe,grams\n")
  }

  run.press("r")
  expect run.shows("0 recipes") and run.shows("r read")
  Fs.files = disk_with(sample).files
  run.press("rz")
  expect run.rows() == listed
  run.press(down)
  expect run.highlighted().contains("Brewery Teal")
}

test "a refused save says to press r, and after that the mix is recorded from the new stock" {
  var run = start()
  deliver_green()
  run.record("Harbor Teal")
  expect run.rows().has("[red] Nothing was saved, since inks.csv has changed. Press r to read it.")
  run.press("r")
  run.open("Harbor Teal")
  expect run.highlighted().starts_with("A2") and run.shows("A2 (Sky) 460.0 g")
  run.press("x\r")
  mixed = Sheets {
    ..sample,
    inks: sample.inks
      .replace("Green,120", "Green,4838.7")
      .replace("2200", "2082.5")
      .replace("2600", "2588.8"),
    tubs: sample.tubs.replace("820", "360.0"),
  }

  expect files() == mixed
  run.keep("Harbor Teal", "180", "D1")
  run.press("r")
  expect run.shows("No file has changed")
  expect files() == Sheets { ..mixed, tubs: "{mixed.tubs}D1,Harbor Teal,180.0\n" }
}

test "however long the cell that r refuses, its row is named and the keys can be read" {
  var run = start()
  run.record("Brewery Teal")
  keys = run.rows().last()
  cell = each("word ", "x", "line\n", "緑").repeat(each(1, 100, 2000))
  edit_by_hand(:inks, "Green,120", "Green,\"{cell}\"")
  run.press("r")
  expect run.shows("Nothing was read: inks.csv, row 12:") and run.rows().last() == keys
  run.press("z")
  expect run.highlighted().contains("Brewery Teal")
}

// Leaves the files as a kill would, once a mix of Harbor Teal has reached inks.csv alone.
fn cut_a_save_short() { kill_a_save_after(1, sample, after_harbor_teal(sample)) }

test "r takes back another copy's save that was cut short, as a start does" {
  var run = start()
  cut_a_save_short()
  run.press("r")
  expect run.shows("No file has changed") and on_disk() == sample
}

test "r gives a start's reason for half a save that can't be settled" {
  var run = start()
  cut_a_save_short()
  for sheet in [Sheet.inks, Sheet.tubs] { edit_by_hand(sheet, "\n", "\n\n") }
  run.press("r")
  expect run.shows("Nothing was read: a save that was cut short reached inks.csv but not tubs.csv")
  expect run.shows("delete .inkfinder-saving.json from their folder.") and run.shows("q quit")
}

test "a doubled or no-break space in a name drops no ink and hides no match" {
  run_as_written()
  edit_by_hand(:recipes, "Harbor Teal,Green", "Harbor  Teal,Green")
  edit_by_hand(:swatches, "Harbor Teal,Black cotton", "Harbor Teal,Black\u{a0}cotton")
  var run = start()
  expect run.shows("13 recipes measured on") and run.highlighted().contains("Harbor Teal")
  expect not run.shows("Misspelled?")
  run.press("f")
  expect run.state.fabrics.value.size == 3
  run.press(escape)
  run.press("\r")
  expect run.highlighted().starts_with("A3") and run.shows("Green 49.7 g")
}

test "a tub's name that's typed with other spacing is the same tub" {
  var run = start()
  run.keep("Harbor Teal", "100", "Top shelf")
  run.keep("Harbor Teal", "50", "top  shelf")
  expect files().tubs == "{sample.tubs}Top shelf,Harbor Teal,150.0\n"
}

test "a recipe with no swatch or tub is pointed out under the list, until it's mended" {
  tidy = start()
  expect not tidy.shows("Misspelled?")

  edit_by_hand(:recipes, "Harbor Teal,Green", "Harbour Teal,Green")
  var run = start()
  line = "Misspelled? Harbour Teal (recipes.csv, row 4) has no swatch or tub"
  expect run.shows(line)
  run.press(down)
  expect run.shows(line)

  edit_by_hand(:recipes, "parts\n", "parts\nPool,Mixing White,60\nPool,Process Blue,40\n")
  run.press("r")
  expect run.shows("Read the changes in recipes.csv")
  expect run.shows("Misspelled? Harbour Teal (recipes.csv, row 6) has no swatch or tub, +1 more")

  edit_by_hand(:recipes, "Harbour", "Harbor")
  run.press("r")
  expect run.rows().has("Misspelled? Pool (recipes.csv, row 2) has no swatch or tub")
}

test "a recipe is pointed out once its last tub is used up, and not after that's taken back" {
  run_as_written()
  edit_by_hand(:swatches, "Lagoon,White cotton,52 -38 -5\nLagoon,Black cotton,48.5 -32 -6.5\n", "")
  var run = start()
  expect not run.shows("Misspelled?")
  run.record("Harbor Teal")
  expect run.shows("Recorded") and run.shows("Misspelled? Lagoon (recipes.csv, row 6)")
  run.press("u\r")
  expect not run.shows("Misspelled?")
}

test "a refused save stays on the screen through a second Enter, until r" {
  var run = start()
  run.open("Harbor Teal")
  edit_by_hand(:inks, "Violet,0", "Violet,5")
  run.press("x\r\r")
  line = "[red] Nothing was saved, since inks.csv has changed. Press r to read it."
  expect run.shows("Harbor Teal: ΔE") and run.rows().has(line)
  for keys in [escape, down] {
    run.press(keys)
    expect run.shows("13 recipes") and run.rows().has(line)
  }

  run.press("r")
  expect run.shows("Read the changes in inks.csv") and not run.shows("Nothing was saved")
  run.record("Harbor Teal")
  expect run.shows("Recorded 750.0 g of Harbor Teal") and files().inks.contains("Green,70.3\n")
  run.press(down)
  expect not run.shows("Recorded")
}

// Whether Harbor Teal opens as it does in the sample, at A3 and with 120 g of Green.
fn Run.has_none_of_the_mix(edit self) -> Bool {
  @open("Harbor Teal")
  has_none = @highlighted().starts_with("A3") and @shows("120.0 g on the shelf")
  @press(escape)
  has_none
}

test "a save that was cut short is taken back without its hidden sheets, and saving works" {
  var run = start()
  cut_a_save_short()
  delete_hidden_sheets()
  if each(false, true) { run = start() } else { run.press("r") }
  expect run.has_none_of_the_mix() and on_disk() == sample
  run.record("Harbor Teal")
  expect files() == after_harbor_teal(sample) and has_only_the_sheets()
}

test "without its hidden sheets, and after an edit, it says what to check and what to delete" {
  var run = start()
  cut_a_save_short()
  delete_hidden_sheets()
  edit_by_hand(each(Sheet.inks, Sheet.tubs), "\n", "\n\n")
  left = copy Fs.files
  run.record("Harbor Teal")
  expect run.shows("has changed. Press r to read it.")
  run.press("r")
  expect run.shows("Nothing was read") and run.shows("Check both inks.csv and tubs.csv")
  expect run.shows("delete .inkfinder-saving.json") and Fs.files == left

  io.remove("shop/.inkfinder-saving.json")
  run.press("r")
  run.keep("Sky", "5", "D1")
  expect run.shows("Kept 5.0 g")
}

test "a sheet that's made read-only after a kill is left alone until it's writable again" {
  cut_a_save_short()
  file_details.chmod("shop/inks.csv", 0o444)
  left = copy Fs.files
  var run = start()
  expect run.has_none_of_the_mix() and Fs.files == left
  run.press("r")
  expect run.has_none_of_the_mix() and Fs.files == left
  if each(false, true) { run.record("Harbor Teal") } else { run.keep("Sky", "5", "D1") }
  expect run.shows("Nothing was saved: shop/inks.csv: access is denied") and Fs.files == left
  expect mode_of("shop/inks.csv") == 0o444

  file_details.chmod("shop/inks.csv", 0o644)
  run.press("r")
  run.record("Harbor Teal")
  expect files() == after_harbor_teal(sample) and has_only_the_sheets()
}
