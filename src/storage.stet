// Reads and saves the files in a shop's folder.
//
// A save first writes a spare copy of each file as it was and as it will be. After that it only
// renames, so it can be taken back even on a full disk.
import file_details
import io
import ./sheets { Sheet, Sheets }

// Why there was no save. After `not_taken_back`, the files may have some of the change.
pub type Unsaved = changed(Sheet) | failed(io.Error) | not_taken_back(io.Error)

// How long to wait for another copy of the program to finish its save.
const time_to_wait = 5s

pub fn load(folder: Path) -> Sheets {
  Sheets {
    inks: read(folder, :inks),
    recipes: read(folder, :recipes),
    swatches: read(folder, :swatches),
    tubs: read(folder, :tubs),
  }
}

fn read(folder: Path, sheet: Sheet) -> Text { io.read_text("{folder}/{sheet.file()}") }

// Whether a file has just this text. One that's missing doesn't.
fn holds(folder: Path, sheet: Sheet, text: Str) -> Bool {
  found = read(folder, sheet) catch io.Error { reason: :missing | :not_utf8, .. } { return false }
  found == text
}

// Changes the files from `before` to `after`, if all four are still as `before` has them.
pub fn save(folder: Path, before: Sheets, after: Sheets) fails Unsaved {
  replacements = Sheet.all
    .filter(sheet => before.text(sheet) != after.text(sheet))
    .map(sheet => Replacement { sheet, before: before.text(sheet), after: after.text(sheet) })

  {
    _lock = io.lock("{folder}/", time_to_wait)
    for sheet in Sheet.all {
      if not holds(folder, sheet, before.text(sheet)) { fail Unsaved.changed(sheet) }
    }

    Change { replacements }.make(folder)
  } catch io.Error(e) {
    fail Unsaved.failed(e)
  }
}

type Version = before | after

data Change { replacements: List<Replacement> }
data Replacement { sheet: Sheet, before: Text, after: Text }

fn Change.make(self, folder: Path) {
  clear(folder)
  {
    for replacement in @replacements { replacement.stage(folder) }
    @switch_to(:after, folder)
    @sync(folder)
  } catch e {
    as_cleanup(() => @take_back(folder))
    fail e
  }

  // The change has been saved, and the next save clears anything that this leaves.
  clear(folder) catch _ {}
}

fn Change.take_back(self, folder: Path) {
  @switch_to(:before, folder) catch io.Error(e) { fail Unsaved.not_taken_back(e) }
  {
    @sync(folder)
    clear(folder)
  } catch _ {}
}

fn Change.switch_to(self, version: Version, folder: Path) {
  for replacement in @replacements {
    found = replacement.look(folder)
    if found.version == version { continue }
    if found.is_edited { fail Unsaved.changed(replacement.sheet) }
    sheet = replacement.sheet
    io.rename(spare(folder, sheet, version), real_file(folder, sheet), durable: false)
  }
}

fn Change.sync(self, folder: Path) {
  for replacement in @replacements { io.sync_parent(real_file(folder, replacement.sheet)) }
}

fn Replacement.stage(self, folder: Path) {
  file = real_file(folder, @sheet)

  // A rename would replace even a file that's read-only.
  _ = io.open_to_write(file, create: false)
  io.stage(file, @after, at: spare(folder, @sheet, :after))
  io.stage(file, @before, at: spare(folder, @sheet, :before))
}

// The version that a file has, or that it had when someone edited it.
data Found { version: Version, is_edited: Bool }

fn Replacement.look(self, folder: Path) -> Found {
  if holds(folder, @sheet, @before) { return Found { version: :before, is_edited: false } }
  if holds(folder, @sheet, @after) { return Found { version: :after, is_edited: false } }

  // A spare is gone once it has taken the file's place.
  is_replaced =
    io.exists(spare(folder, @sheet, :before)) and not io.exists(spare(folder, @sheet, :after))
  Found { version: if is_replaced { :after } else { :before }, is_edited: true }
}

// If a sheet is a link, it's the file behind it that's replaced.
fn real_file(folder: Path, sheet: Sheet) -> Path {
  file_details.resolve_inside(folder, sheet.file(), :follow)
}

fn spare(folder: Path, sheet: Sheet, version: Version) -> Path {
  "{folder}/.inkfinder-{sheet.name}-{version.name}.csv"
}

fn clear(folder: Path) {
  for sheet in Sheet.all {
    for version in Version.all { io.remove(spare(folder, sheet, version), durable: false) }
  }
}
