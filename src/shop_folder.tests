// Makes the folder "shop" on a fake disk, and does to it what a printer or a kill would.
import file_details
import io
import system { FakeDisk }
import ./journal
import ./sheets { Sheet, Sheets }
import ./storage

// A test that uses these helpers gives its own disk.
with Fs, Disk, FileInfo, FileControl = FakeDisk.new()

pub fn disk_with(texts: Sheets) -> FakeDisk {
  var disk = FakeDisk.new()
  for sheet in Sheet.all {
    disk.files["shop/{sheet.file()}"] = copy texts.text(sheet).bytes
  }

  disk
}

// The sheets as a start finds them, which settles any save that was cut short.
pub fn files() -> Sheets { storage.load("shop") }

// The sheets as a spreadsheet finds them, even with half of a save.
pub fn on_disk() -> Sheets {
  Sheets {
    inks: io.read_text("shop/inks.csv"),
    recipes: io.read_text("shop/recipes.csv"),
    swatches: io.read_text("shop/swatches.csv"),
    tubs: io.read_text("shop/tubs.csv"),
  }
}

pub fn has_only_the_sheets() -> Bool {
  io.list_names("shop") == Sheet.all.map(sheet => sheet.file())
}

pub fn mode_of(file: Path) -> Int {
  (file_details.metadata(file, follow: true) else panic("there's no such file")).mode % 0o1000
}

pub fn edit_by_hand(sheet: Sheet, from: Str, to: Str) {
  path: Path = "shop/{sheet.file()}"
  text = io.read_text(path)
  expect text.contains(from)
  io.save(path, text.replace(from, to))
}

// In the sample, Green is what the teals are short of.
pub fn deliver_green() { edit_by_hand(:inks, "Green,120", "Green,5000") }

// Returns whether it was saved.
pub fn try_to_save(before: Sheets, after: Sheets) -> Bool {
  storage.save("shop", before, after) catch _ { return false }
  true
}

// Leaves the disk as a kill would, once a save of inks.csv and tubs.csv has written its journal
// and replaced this many of them, in that order.
pub fn kill_a_save_after(replaced: Int, before: Sheets, after: Sheets) {
  run_as_written()
  var left = copy before
  for sheet in [Sheet.inks, Sheet.tubs][..replaced] { left.text(sheet) = after.text(sheet) }
  for changes in 0..60 {
    var disk = disk_with(before)
    disk.snapshot_at = changes
    with Fs, Disk, FileInfo, FileControl = edit disk { storage.save("shop", before, after) }
    Fs.files = disk.at_snapshot().files
    if io.exists(journal.path("shop")) and on_disk() == left { return }
  }

  panic("no kill leaves that")
}

pub fn hidden_sheets() -> List<Text> {
  io.list_names("shop").filter(name => name.starts_with(".") and name.ends_with(".csv"))
}

pub fn delete_hidden_sheets() {
  for name in hidden_sheets() { io.remove("shop/{name}") }
}
