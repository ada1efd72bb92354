// Presses keys in a copy of the sample, after a save in it was cut short.
import file_details
import io
import ./helpers { after_harbor_teal, sample }
import ./keys { escape }
import ./runs { Run, start }
import ./sheets { Sheet }
import ./shop_folder {
  delete_hidden_sheets, disk_with, edit_by_hand, files, has_only_the_sheets, kill_a_save_after,
  mode_of, on_disk,
}

with Fs, Disk, FileInfo, FileControl = disk_with(sample)

// Leaves the files as a kill would, once a mix of Harbor Teal has reached inks.csv alone.
fn cut_a_save_short() { kill_a_save_after(1, sample, after_harbor_teal(sample)) }

// Whether Harbor Teal opens as it does in the sample, at A3 and with 120 g of Green.
fn Run.has_none_of_the_mix(edit self) -> Bool {
  @open("Harbor Teal")
  has_none = @highlighted().starts_with("A3") and @shows("120.0 g on the shelf")
  @press(escape)
  has_none
}

test "r takes back another copy's save that was cut short, as a start does" {
  var run = start()
  cut_a_save_short()
  run.press("r")
  expect run.shows("No file has changed") and on_disk() == sample
}

test "r gives a start's reason for half a save that can't be settled" {
  var run = start()
  cut_a_save_short()
  for sheet in [Sheet.inks, Sheet.tubs] { edit_by_hand(sheet, "\n", "\n\n") }
  run.press("r")
  expect run.shows("Nothing was read: a save that was cut short reached inks.csv but not tubs.csv")
  expect run.shows("delete .inkfinder-saving.json from their folder.") and run.shows("q quit")
}

test "a save that was cut short is taken back without its hidden sheets, and saving works" {
  var run = start()
  cut_a_save_short()
  delete_hidden_sheets()
  if each(false, true) { run = start() } else { run.press("r") }
  expect run.has_none_of_the_mix() and on_disk() == sample
  run.record("Harbor Teal")
  expect files() == after_harbor_teal(sample) and has_only_the_sheets()
}

test "without its hidden sheets, and after an edit, it says what to check and what to delete" {
  var run = start()
  cut_a_save_short()
  delete_hidden_sheets()
  edit_by_hand(each(Sheet.inks, Sheet.tubs), "\n", "\n\n")
  left = copy Fs.files
  run.record("Harbor Teal")
  expect run.shows("has changed. Press r to read it.")
  run.press("r")
  expect run.shows("Nothing was read") and run.shows("Check both inks.csv and tubs.csv")
  expect run.shows("delete .inkfinder-saving.json") and Fs.files == left

  io.remove("shop/.inkfinder-saving.json")
  run.press("r")
  run.keep("Sky", "5", "D1")
  expect run.shows("Kept 5.0 g")
}

test "a sheet that's made read-only after a kill is left alone until it's writable again" {
  cut_a_save_short()
  file_details.chmod("shop/inks.csv", 0o444)
  left = copy Fs.files
  var run = start()
  expect run.has_none_of_the_mix() and Fs.files == left
  run.press("r")
  expect run.has_none_of_the_mix() and Fs.files == left
  if each(false, true) { run.record("Harbor Teal") } else { run.keep("Sky", "5", "D1") }
  expect run.shows("Nothing was saved: shop/inks.csv: access is denied") and Fs.files == left
  expect mode_of("shop/inks.csv") == 0o444

  file_details.chmod("shop/inks.csv", 0o644)
  run.press("r")
  run.record("Harbor Teal")
  expect files() == after_harbor_teal(sample) and has_only_the_sheets()
}

// The files are written out here, so that this fails if their names or their format ever change.
test "a start takes back a save that an earlier version of the program left half done" {
  run_as_written()
  mixed = after_harbor_teal(sample)
  journal = `{"replacements":[{"sheet":"inks","before":"INKS","after":"LESS"},`
    + `{"sheet":"tubs","before":"TUBS","after":"FEWER"}]}`
  filled = journal
    .replace("INKS", sample.inks)
    .replace("LESS", mixed.inks)
    .replace("TUBS", sample.tubs)
    .replace("FEWER", mixed.tubs)
  io.save("shop/.inkfinder-saving.json", filled.replace("\n", `\n`))
  io.save("shop/.inkfinder-inks-before.csv", sample.inks)
  io.save("shop/.inkfinder-tubs-before.csv", sample.tubs)
  io.save("shop/.inkfinder-tubs-after.csv", mixed.tubs)
  io.save("shop/inks.csv", mixed.inks)

  var run = start()
  expect run.has_none_of_the_mix() and on_disk() == sample and has_only_the_sheets()
}
