// Presses keys in a copy of the sample, for changes that can't be saved.
import file_details
import io
import ./helpers { after_harbor_teal, sample }
import ./keys { down, escape }
import ./runs { start }
import ./sheets { Sheets }
import ./shop_folder { deliver_green, disk_with, edit_by_hand, files }

with Fs, Disk, FileInfo, FileControl = disk_with(sample)

test "a change is refused once a file has changed" {
  var run = start()
  run.record("Brewery Teal")
  io.save("shop/inks.csv", files().inks.replace("Green,120", "Green,5000"))
  edited = files()
  match each(0..3) {
    0 => run.record("Harbor Teal")
    1 => run.keep("Harbor Teal", "180", "D1")
    else => run.press("u\r")
  }

  expect run.shows("inks.csv has changed. Press r to read it.") and files() == edited
}

test "if tubs.csv can't be saved, it says why, and nothing changes" {
  var run = start()
  listed = run.rows()
  file_details.chmod("shop/tubs.csv", 0o444)
  run.record("Harbor Teal")
  expect run.rows().has("[red] Nothing was saved: shop/tubs.csv: access is denied")
  run.press("z")
  expect run.rows().filter(row => not row.contains("Nothing was saved")) == listed
  expect files() == sample and not run.shows("u undo")

  file_details.chmod("shop/tubs.csv", 0o644)
  run.record("Harbor Teal")
  expect files() == after_harbor_teal(sample) and not run.shows("Nothing was saved")
}

test "an undo that's canceled or can't be saved is still there to make" {
  var run = start()
  run.record("Harbor Teal")
  run.press("u{escape}")
  file_details.chmod("shop/tubs.csv", 0o444)
  run.press("u\r")
  expect run.shows("Nothing was saved") and files() == after_harbor_teal(sample)
  file_details.chmod("shop/tubs.csv", 0o644)
  run.press("u\r")
  expect files() == sample
}

test "a refused save says to press r, and after that the mix is recorded from the new stock" {
  var run = start()
  deliver_green()
  run.record("Harbor Teal")
  expect run.rows().has("[red] Nothing was saved, since inks.csv has changed. Press r to read it.")
  run.press("r")
  run.open("Harbor Teal")
  expect run.highlighted().starts_with("A2") and run.shows("A2 (Sky) 460.0 g")
  run.press("x\r")
  mixed = Sheets {
    ..sample,
    inks: sample.inks
      .replace("Green,120", "Green,4838.7")
      .replace("2200", "2082.5")
      .replace("2600", "2588.8"),
    tubs: sample.tubs.replace("820", "360.0"),
  }

  expect files() == mixed
  run.keep("Harbor Teal", "180", "D1")
  run.press("r")
  expect run.shows("No file has changed")
  expect files() == Sheets { ..mixed, tubs: "{mixed.tubs}D1,Harbor Teal,180.0\n" }
}

test "a refused save stays on the screen through a second Enter, until r" {
  var run = start()
  run.open("Harbor Teal")
  edit_by_hand(:inks, "Violet,0", "Violet,5")
  run.press("x\r\r")
  line = "[red] Nothing was saved, since inks.csv has changed. Press r to read it."
  expect run.shows("Harbor Teal: ΔE") and run.rows().has(line)
  for keys in [escape, down] {
    run.press(keys)
    expect run.shows("13 recipes") and run.rows().has(line)
  }

  run.press("r")
  expect run.shows("Read the changes in inks.csv") and not run.shows("Nothing was saved")
  run.record("Harbor Teal")
  expect run.shows("Recorded 750.0 g of Harbor Teal") and files().inks.contains("Green,70.3\n")
  run.press(down)
  expect not run.shows("Recorded")
}

test "a refused save outlasts r in an opened recipe, but not an r in the list that's refused" {
  var run = start()
  run.open("Harbor Teal")
  edit_by_hand(:inks, "Green,120", "Green,lots")
  run.press("x\r\rr")
  expect run.shows("Harbor Teal: ΔE")
  expect run.shows("Nothing was saved, since inks.csv has changed. Press r to read it.")
  run.press(escape)
  run.press("r")
  expect run.shows("Nothing was read: inks.csv, row 12:") and not run.shows("Nothing was saved")
  run.press(down)
  expect not run.shows("Nothing was")
}
