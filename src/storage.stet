// Reads and saves the files in a shop's folder.
//
// A save first writes a spare copy of each file as it was and as it will be, and then a journal of
// the change. After that it only renames, so it can be taken back even on a full disk. If a kill
// leaves the journal behind, the next start or save brings the files to one version. The journal
// has both versions in full, so a spare that's been deleted or spoiled by then is written again.
import file_details
import io
import json { Json }
import ./sheets { Sheet, Sheets }

// Why there was no save. After `not_taken_back`, the files may have the change, now or after a
// power cut.
pub type Unsaved = changed(Sheet) | failed(io.Error) | not_taken_back(io.Error)

// A save was cut short between two files, and both have been edited since. So finishing it or
// taking it back would lose an edit.
pub data HalfSaved { has_it: Sheet, lacks_it: Sheet }

// A save of two files was cut short, and nothing shows whether one that's been edited since has it.
pub data MaybeHalfSaved { edited: Sheet }

pub const journal_name = ".inkfinder-saving.json"

// How long to wait for another copy of the program to finish its save.
const time_to_wait = 5s

// Returns the sheets with all or none of a save that was cut short. It writes only to put that
// right on the disk too, and does without if it can't.
pub fn load(folder: Path) -> Sheets {
  // No file is replaced unless it has just been found writable.
  claim before io.rename(_, file, _) { last io.open_to_write(path: file) returned _ }

  lock: io.Lock? = io.lock("{folder}/", time_to_wait) catch _ { none }
  var texts = Sheets {
    inks: read(folder, :inks),
    recipes: read(folder, :recipes),
    swatches: read(folder, :swatches),
    tubs: read(folder, :tubs),
  }

  change = unfinished_change(folder) else return texts
  version = change.version_to_keep(folder)
  for replacement in change.replacements {
    if not replacement.look(folder).is_edited {
      texts.text(replacement.sheet) = replacement.text(version)
    }
  }

  if lock is not none {
    change.settle(version, folder) catch _ {}
  }

  texts
}

fn read(folder: Path, sheet: Sheet) -> Text { io.read_text("{folder}/{sheet.file()}") }

// Returns none if the file is missing, or isn't text.
fn text_in(file: Path) -> Text? {
  io.read_text(file) catch io.Error { reason: :missing | :not_utf8, .. } { return none }
}

fn holds(folder: Path, sheet: Sheet, text: Str) -> Bool {
  text_in("{folder}/{sheet.file()}") == text
}

// Changes the files from `before` to `after`, if all four are still as `before` has them.
pub fn save(folder: Path, before: Sheets, after: Sheets) fails Unsaved {
  claim before io.rename(_, file, _) { last io.open_to_write(path: file) returned _ }

  replacements = Sheet.all
    .filter(sheet => before.text(sheet) != after.text(sheet))
    .map(sheet => Replacement { sheet, before: before.text(sheet), after: after.text(sheet) })

  {
    _lock = io.lock("{folder}/", time_to_wait)
    if unfinished_change(folder) is some(change) {
      change.settle(change.version_to_keep(folder), folder)
    }

    for sheet in Sheet.all {
      if not holds(folder, sheet, before.text(sheet)) { fail Unsaved.changed(sheet) }
    }

    Change { replacements }.make(folder)
  } catch e {
    fail match e {
      Unsaved(why) => why
      io.Error(reason) => Unsaved.failed(reason)
      HalfSaved(half) => Unsaved.changed(half.has_it)
      MaybeHalfSaved(doubt) => Unsaved.changed(doubt.edited)
    }
  }
}

type Version = before | after

data Change { replacements: List<Replacement> }
data Replacement { sheet: Sheet, before: Text, after: Text }

Change is Json { is_saved = true }

fn journal(folder: Path) -> Path { "{folder}/{journal_name}" }

fn unfinished_change(folder: Path) -> Change? {
  saved = io.read(journal(folder)) catch io.Error { reason: :missing, .. } { return none }
  json.decode_saved<Change>(saved) catch _ { fail io.error(journal(folder), :invalid) }
}

// A file that someone has edited can't be replaced, so it decides. Otherwise a change is kept only
// if every file has it.
fn Change.version_to_keep(self, folder: Path) -> Version {
  found = @replacements.map(replacement => replacement.look(folder))
  if found.size > 1 and found.find_where(file => file.is_guess) is some(at) {
    fail MaybeHalfSaved { edited: @replacements[at].sheet }
  }

  has_it = found.find(Found { version: :after, is_edited: true })
  lacks_it = found.find(Found { version: :before, is_edited: true })
  match (has_it, lacks_it) {
    (some(one), some(other)) => fail HalfSaved {
      has_it: @replacements[one].sheet,
      lacks_it: @replacements[other].sheet,
    }
    (some(_), none) => :after
    else => if found.all(file => file.version is :after) { :after } else { :before }
  }
}

fn Change.settle(self, version: Version, folder: Path) {
  @switch_to(version, folder)
  clear(folder)
}

fn Change.make(self, folder: Path) {
  clear(folder)
  {
    for replacement in @replacements { replacement.stage(folder) }
    io.save(journal(folder), json.encode(self))
  } catch e {
    try_to_clear(folder)
    fail e
  }

  @switch_to(:after, folder) catch e {
    as_cleanup(() => @take_back(folder))
    fail e
  }

  try_to_clear(folder)
}

fn Change.take_back(self, folder: Path) {
  @switch_to(:before, folder) catch e {
    fail Unsaved.not_taken_back(match e {
      io.Error(reason) => reason
      Unsaved(_) => io.error(folder, :changed)
    })
  }

  try_to_clear(folder)
}

// Once this returns, every file has that version, even after a power cut.
fn Change.switch_to(self, version: Version, folder: Path) {
  for replacement in @replacements {
    found = replacement.look(folder)
    if found.version == version { continue }
    if found.is_edited { fail Unsaved.changed(replacement.sheet) }
    replacement.put(version, folder)
  }

  for replacement in @replacements { io.sync_parent(real_file(folder, replacement.sheet)) }
}

fn Replacement.text(self, version: Version) -> Str {
  if version is :after { @after } else { @before }
}

// A failure names the printer's own file, and not a spare.
fn Replacement.stage(self, folder: Path) {
  file = real_file(folder, @sheet)
  check_writable(file)
  for version in [Version.after, Version.before] {
    io.stage(file, @text(version), at: spare(folder, @sheet, version)) catch e {
      fail io.error(file, e.reason)
    }
  }
}

fn Replacement.put(self, version: Version, folder: Path) {
  (file, from) = (real_file(folder, @sheet), spare(folder, @sheet, version))
  check_writable(file)
  {
    if text_in(from) != @text(version) {
      io.remove(from, durable: false)
      io.stage(file, @text(version), at: from)
    }

    io.rename(from, file, durable: false)
  } catch e {
    fail io.error(file, e.reason)
  }
}

// A rename would replace even a file that's read-only, and root can open one to write.
fn check_writable(file: Path) {
  opened = io.open_to_write(file, create: false)
  if (file_details.metadata_of(opened).mode & 0o222) == 0 { fail io.error(file, :denied) }
}

// The version that a file has, or that it had when someone edited it.
data Found { version: Version, is_edited: Bool, is_guess: Bool = false }

fn Replacement.look(self, folder: Path) -> Found {
  text = text_in("{folder}/{@sheet.file()}")
  if text == @before { return Found { version: :before, is_edited: false } }
  if text == @after { return Found { version: :after, is_edited: false } }
  if io.exists(spare(folder, @sheet, :after)) { return Found { version: :before, is_edited: true } }

  // A spare is gone once it has taken the file's place, but also if someone has deleted it.
  is_guess = not io.exists(spare(folder, @sheet, :before)) or @is_absent_from(text else "")
  Found { version: :after, is_edited: true, is_guess }
}

// Whether a text has every line that this would take out, and none that it would put in.
fn Replacement.is_absent_from(self, text: Str) -> Bool {
  (before, after, now) = (Set.of(@before.lines()), Set.of(@after.lines()), Set.of(text.lines()))
  now.has_all(before.difference(after)) and not now.has_any(after.difference(before))
}

// If a sheet is a link, it's the file behind it that's replaced.
fn real_file(folder: Path, sheet: Sheet) -> Path {
  file_details.resolve_inside(folder, sheet.file(), :follow)
}

fn spare(folder: Path, sheet: Sheet, version: Version) -> Path {
  "{folder}/.inkfinder-{sheet.name}-{version.name}.csv"
}

// The journal has to go first, since `look` takes a missing spare for a rename.
fn clear(folder: Path) {
  io.remove(journal(folder))
  for sheet in Sheet.all {
    for version in Version.all { io.remove(spare(folder, sheet, version), durable: false) }
  }
}

// The files agree by now, and the next save clears whatever this leaves.
fn try_to_clear(folder: Path) {
  as_cleanup(() => clear(folder)) catch _ {}
}
