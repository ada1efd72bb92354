// Records mixes, keeps leftovers and takes them back, by pressing keys in a copy of the sample.
import file_details
import io
import ./helpers { after_harbor_teal, sample }
import ./keys { down, erase, escape, home }
import ./runs { start }
import ./sheets { Sheets }
import ./shop_folder { disk_with, files }

with Fs, Disk, FileInfo, FileControl = disk_with(sample)

test "a mix is named, recorded and saved, and a restart gives the same list" {
  var run = start()
  run.open("Harbor Teal")
  run.press("x")
  expect run.shows("750.0 g of Harbor Teal, from 265.5 g of A3") and files() == sample
  run.press("\r")
  expect run.rows().has("[green] Recorded 750.0 g of Harbor Teal")
  expect run.shows("Harbor Teal No: 66.2 g short of Green (using A1)")
  expect files() == after_harbor_teal(sample)

  // The line goes at the next key, even one that does nothing else.
  run.press("z")
  restarted = start()
  expect run.rows().map(row => row.replace(" u undo", "")) == restarted.rows()
}

test "a tub that's partly used stays, and an ink that isn't added keeps its cell" {
  var run = start()
  run.record("Brewery Teal")
  expect files() == Sheets {
    ..sample,
    inks: sample.inks.replace("2200", "1995.0").replace("3100", "2950.0").replace("2600", "2585.0"),
    tubs: sample.tubs.replace("820", "440.0"),
  }

  expect run.highlighted().contains("Brewery Teal")
}

test "a whole tub is recorded, and its batch is still the job's for a new color" {
  var run = start()
  run.open("Brewery Teal")
  run.press("wx\r")
  expect run.rows().has("[green] Recorded 1,618.5 g of Brewery Teal")
  expect files() == Sheets {
    ..sample,
    inks: sample.inks.replace("2200", "1757.6").replace("3100", "2776.3").replace("2600", "2567.6"),
    tubs: sample.tubs.replace("A2,Sky,820\n", ""),
  }

  run.press("cteal\r")
  expect run.shows("1,618.5 g of teal on Black cotton")
}

test "the way that's recorded is the chosen one" {
  var run = start()
  run.open("Brewery Teal")
  run.press("{down.repeat(9)}x")
  expect run.shows("750.0 g of Brewery Teal, from base inks alone")
  run.press("\r")
  expect files().tubs == sample.tubs and files().inks.contains("Mixing White,8915.0\n")
}

test "m stays on, and the list goes to the closest if its recipe drops out" {
  var run = start()
  run.press("m")
  run.record("Harbor Teal")
  expect run.shows("that can be made") and not run.highlighted().contains("Harbor Teal")

  var restarted = start()
  restarted.press("m")
  expect run.highlighted() == restarted.highlighted()
}

test "a way that's short can't be recorded, and Escape writes nothing" {
  var run = start()
  run.open("Harbor Teal")
  opened = run.rows()
  expect run.shows("x record")
  run.press(down)
  short = run.rows()
  expect run.highlighted().contains("16.5 g short") and not run.shows("x record")
  run.press("x\r")
  expect run.rows() == short

  run.press("{home}x{escape}")
  expect run.rows() == opened
  run.press("l180{each("", "\r", "\rD1")}{escape}")
  expect run.rows() == opened and Fs.changes_tried == 0
}

test "a leftover goes in a new tub, which the recipe can then be made from" {
  var run = start()
  run.record("Harbor Teal")
  run.press("a500\r")
  expect run.shows("Harbor Teal No: 16.3 g short of Green (using A1)")
  mixed = files()
  run.keep("Harbor Teal", "180", "D1")
  expect run.rows().has("[green] Kept 180.0 g of Harbor Teal in D1")
  expect files() == Sheets { ..mixed, tubs: "{mixed.tubs}D1,Harbor Teal,180.0\n" }
  expect run.shows("500.0 g of teal") and run.shows("Harbor Teal Yes, from a leftover")

  run.press("\r")
  for step in [
    "D1 (Harbor Teal) 180.0 g 180.0 g",
    "Mixing White 147.2 g",
    "Process Blue 99.2 g",
    "Green 68.8 g",
    "Black 4.8 g 500.0 g",
  ] {
    expect run.shows(step)
  }
}

test "a new tub goes below any blank rows" {
  run_as_written()
  io.save("shop/tubs.csv", "{sample.tubs},,\n,,\n")
  var run = start()
  run.keep("Harbor Teal", "180", "D1")
  expect files().tubs == "{sample.tubs},,\n,,\nD1,Harbor Teal,180.0\n"
}

test "a tub of another recipe is refused, and one of this recipe is added to" {
  var run = start()
  run.keep("Harbor Teal", "180", "D1")
  kept = files()
  run.keep("Harbor Teal", "0.05 kg", "a1")
  expect run.shows("A1 holds Seafoam") and files() == kept
  run.press("{erase}d1")
  expect not run.shows("holds Seafoam")
  run.press("\r")
  expect run.shows("Kept 50.0 g of Harbor Teal in D1")
  expect files() == Sheets { ..kept, tubs: "{sample.tubs}D1,Harbor Teal,230.0\n" }
}

test "a leftover's refusal says why, and can be corrected" {
  var run = start()
  run.keep("Lagoon", each("", "0", "0.05", "lots", "10000.1 kg"), "")
  expect run.shows("Give a weight")
  run.press("{erase}10000 kg\r  \r")
  expect run.shows("Give the tub a name")
  run.press("A3\r")
  expect run.shows("A3 would hold more than 10,000 kg") and Fs.changes_tried == 0
  run.press("{erase} D1 \r")
  expect files().tubs == "{sample.tubs}D1,Lagoon,10000000.0\n"
}

test "a refusal doesn't carry over to a later question" {
  var run = start()
  run.keep("Harbor Teal", "180", "A1")
  expect run.shows("A1 holds Seafoam")
  run.press(escape)
  run.press("l0\r")
  expect run.shows("Give a weight from 0.1 g to 10000 kg, in steps of 0.1 g.")
  run.press("{erase}50\r")
  expect run.shows("In which tub?") and not run.shows("holds") and not run.shows("Give")
  run.press("\r")
  expect run.shows("Give the tub a name.")
}

test "the leftover is of the opened recipe, even if m now hides it" {
  var run = start()
  run.press("m\ra1100\r")
  run.press("l600\rD1\r")
  expect files().tubs.ends_with("D1,Harbor Teal,600.0\n") and run.shows("Harbor Teal Yes")
}

// Gives a sheet a byte order mark, CR LF, semicolons, a blank row, a first column of notes and no
// last line break.
fn with_habits(text: Str) -> Text {
  rows = text.replace(",", ";").lines().map(line => Text(line))
  "\u{feff}note;{rows[0]}\r\n\r\n{rows[1..].map(row => "\"a; b\";{row}").join("\r\n")}"
}

test "a spreadsheet's own habits all stay" {
  run_as_written()
  io.save("shop/inks.csv", with_habits(sample.inks.replace("120", "0.12 kg")))
  io.save("shop/tubs.csv", with_habits(sample.tubs))
  var run = start()
  run.record("Harbor Teal")
  mixed = after_harbor_teal(sample)
  expect files() == Sheets { ..mixed, inks: with_habits(mixed.inks), tubs: with_habits(mixed.tubs) }

  run.keep("Harbor Teal", "180", `Big; "blue"`)
  expect files().tubs == "{with_habits(mixed.tubs)}\r\n{`;"Big; ""blue""";Harbor Teal;180.0`}"
  var restarted = start()
  restarted.open("Harbor Teal")
  expect restarted.shows(`Big; "blue" (Harbor Teal) 180.0 g`)
}

test "undo names each change, and goes back to the start of the run" {
  var run = start()
  run.record("Harbor Teal")
  run.press("a500\r")
  run.keep("Harbor Teal", "180", "D1")
  run.keep("Harbor Teal", "0.05 kg", "a1")
  run.press("{erase}d1\r")
  mixed = after_harbor_teal(sample)
  expect files().tubs == "{mixed.tubs}D1,Harbor Teal,230.0\n"

  for (name, left) in [
    (
      "leftover of 50.0 g of Harbor Teal in D1",
      Sheets { ..mixed, tubs: "{mixed.tubs}D1,Harbor Teal,180.0\n" },
    ),
    ("leftover of 180.0 g of Harbor Teal in D1", mixed),
    ("mix of 750.0 g of Harbor Teal", sample),
  ] {
    expect run.shows("u undo")
    run.press("u")
    expect run.shows("The {name}")
    run.press("\r")
    expect run.rows().has("[green] Took back the {name}") and files() == left
  }

  run.press("u")
  var restarted = start()
  restarted.press("a500\r")
  expect run.rows() == restarted.rows() and not run.shows("undo")
}

test "browsing writes nothing, and works in a read-only folder" {
  run_as_written()
  file_details.chmod("shop", 0o555)
  changes = Fs.changes_tried
  var run = start()
  run.open("Harbor Teal")
  run.press("{down}wa500\r{escape}mcred\rq")
  expect run.session.has_quit() and Fs.changes_tried == changes
}

test "at 80 by 24, all of the keys on offer can be read" {
  var run = start()
  run.keep("Sky", "3000 kg", "A2")
  expect run.rows().last()
    == "enter open m makeable only c color f fabric u undo r read a amount q quit"
  run.press("a500\r")
  run.open("Harbor Teal")
  expect run.shows(
    "escape back w use the whole tub (4,892,641.4 g batch) x record mix l keep leftover a amount q quit"
  )
}
