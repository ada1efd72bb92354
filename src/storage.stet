// Reads and saves the files in a shop's folder.
//
// A save first writes a spare copy of each file as it was and as it will be, and then a journal of
// the change. After that it only renames, so it can be taken back even on a full disk. If a kill
// leaves the journal behind, the next start or save brings the files to one version. The journal
// has both versions in full, so a spare that's been deleted or spoiled by then is written again.
import file_details
import io
import json { Json }
import ./sheets { Sheet, Sheets }

// Why there was no save. After `not_taken_back`, the files may have the change, now or after a
// power cut.
pub type Unsaved = changed(Sheet) | failed(io.Error) | not_taken_back(io.Error)

// Why a save that was cut short can be neither finished nor taken back.
pub type Unsettled =
  // It reached one sheet, and both have been edited since, so either course would lose an edit.
  | half_saved(has_it: Sheet, lacks_it: Sheet)
  // Nothing shows whether a sheet that's been edited since has it.
  | maybe_half_saved(edited: Sheet)

pub const journal_name = ".inkfinder-saving.json"

// How long to wait for another copy of the program to finish its save.
const time_to_wait = 5s

// Returns the sheets with all or none of a save that was cut short. It writes only to put that
// right on the disk too, and does without if it can't.
pub fn load(folder: Path) -> Sheets {
  // No file is replaced unless it has just been found writable.
  claim before io.rename(_, file, _) { last io.open_to_write(path: file) returned _ }

  lock: io.Lock? = io.lock("{folder}/", time_to_wait) catch _ { none }
  var texts = Sheets {
    inks: read(folder, :inks),
    recipes: read(folder, :recipes),
    swatches: read(folder, :swatches),
    tubs: read(folder, :tubs),
  }

  change = unfinished_change(folder) else return texts
  version = change.version_to_keep(folder)
  for replacement in change.replacements {
    if replacement.look(folder) is :unedited(_) {
      texts.text(replacement.sheet) = replacement.text(version)
    }
  }

  if lock is not none {
    change.settle(version, folder) catch _ {}
  }

  texts
}

fn read(folder: Path, sheet: Sheet) -> Text { io.read_text("{folder}/{sheet.file()}") }

// Returns none if the file is missing, or isn't text.
fn text_in(file: Path) -> Text? {
  io.read_text(file) catch io.Error { reason: :missing | :not_utf8, .. } { return none }
}

fn holds(folder: Path, sheet: Sheet, text: Str) -> Bool {
  text_in("{folder}/{sheet.file()}") == text
}

// Changes the files from `before` to `after`, if all four are still as `before` has them.
pub fn save(folder: Path, before: Sheets, after: Sheets) fails Unsaved {
  claim before io.rename(_, file, _) { last io.open_to_write(path: file) returned _ }

  replacements = Sheet.all
    .filter(sheet => before.text(sheet) != after.text(sheet))
    .map(sheet => Replacement { sheet, before: before.text(sheet), after: after.text(sheet) })

  {
    _lock = io.lock("{folder}/", time_to_wait)
    if unfinished_change(folder) is some(change) {
      change.settle(change.version_to_keep(folder), folder)
    }

    for sheet in Sheet.all {
      if not holds(folder, sheet, before.text(sheet)) { fail Unsaved.changed(sheet) }
    }

    Change { replacements }.make(folder)
  } catch e {
    fail match e {
      Unsaved(why) => why
      io.Error(reason) => Unsaved.failed(reason)

      // Either way this sheet has been edited. So the printer is told to press r, as for any edit,
      // and that tells him what to put right.
      Unsettled(:half_saved(edited, _)) | Unsettled(:maybe_half_saved(edited)) =>
        Unsaved.changed(edited)
    }
  }
}

type Version = before | after

data Change { replacements: List<Replacement> }
data Replacement { sheet: Sheet, before: Text, after: Text }

Change is Json { is_saved = true }

fn journal(folder: Path) -> Path { "{folder}/{journal_name}" }

fn unfinished_change(folder: Path) -> Change? {
  saved = io.read(journal(folder)) catch io.Error { reason: :missing, .. } { return none }
  json.decode_saved<Change>(saved) catch _ { fail io.error(journal(folder), :invalid) }
}

// A sheet that someone has edited can't be replaced, so it decides. Otherwise a change is kept only
// if every sheet has it.
fn Change.version_to_keep(self, folder: Path) -> Version {
  var has_it: Sheet? = none, lacks_it: Sheet? = none, is_complete = true
  for replacement in @replacements {
    match replacement.look(folder) {
      :unedited(:after) => {}
      :unedited(:before) => is_complete = false
      :edited_from(:after) => has_it = has_it else replacement.sheet
      :edited_from(:before) => lacks_it = lacks_it else replacement.sheet

      // A change to one sheet can't be half made, so it doesn't matter whether that has it.
      :edited_from_either if @replacements.size == 1 => {}
      :edited_from_either => fail Unsettled.maybe_half_saved(replacement.sheet)
    }
  }

  match (has_it, lacks_it) {
    (some(one), some(other)) => fail Unsettled.half_saved(one, other)
    (some(_), none) => :after
    (none, some(_)) => :before
    (none, none) => if is_complete { :after } else { :before }
  }
}

fn Change.settle(self, version: Version, folder: Path) {
  @switch_to(version, folder)
  clear(folder)
}

fn Change.make(self, folder: Path) {
  clear(folder)
  {
    for replacement in @replacements { replacement.stage(folder) }
    io.save(journal(folder), json.encode(self))
  } catch e {
    try_to_clear(folder)
    fail e
  }

  @switch_to(:after, folder) catch e {
    as_cleanup(() => @take_back(folder))
    fail e
  }

  try_to_clear(folder)
}

fn Change.take_back(self, folder: Path) {
  @switch_to(:before, folder) catch e {
    fail Unsaved.not_taken_back(match e {
      io.Error(reason) => reason
      Unsaved(_) => io.error(folder, :changed)
    })
  }

  try_to_clear(folder)
}

// Once this returns, every file has that version, even after a power cut.
fn Change.switch_to(self, version: Version, folder: Path) {
  for replacement in @replacements {
    match replacement.look(folder) {
      :unedited(found) => if found != version { replacement.put(version, folder) }
      :edited_from(found) if found == version => {}

      // Its new text is no longer waiting in a spare, so there's nothing left to finish.
      :edited_from_either if version is :after => {}
      :edited_from(_) | :edited_from_either => fail Unsaved.changed(replacement.sheet)
    }
  }

  for replacement in @replacements { io.sync_parent(real_file(folder, replacement.sheet)) }
}

fn Replacement.text(self, version: Version) -> Str {
  if version is :after { @after } else { @before }
}

// A failure names the printer's own file, and not a spare.
fn Replacement.stage(self, folder: Path) {
  file = real_file(folder, @sheet)
  check_writable(file)
  for version in [Version.after, Version.before] {
    io.stage(file, @text(version), at: spare(folder, @sheet, version)) catch e {
      fail io.error(file, e.reason)
    }
  }
}

fn Replacement.put(self, version: Version, folder: Path) {
  (file, from) = (real_file(folder, @sheet), spare(folder, @sheet, version))
  check_writable(file)
  {
    if text_in(from) != @text(version) {
      io.remove(from, durable: false)
      io.stage(file, @text(version), at: from)
    }

    io.rename(from, file, durable: false)
  } catch e {
    fail io.error(file, e.reason)
  }
}

// A rename would replace even a file that's read-only, and root can open one to write.
fn check_writable(file: Path) {
  opened = io.open_to_write(file, create: false)
  if (file_details.metadata_of(opened).mode & 0o222) == 0 { fail io.error(file, :denied) }
}

// What has become of a sheet that a change is about.
type Found =
  | unedited(Version)
  | edited_from(Version)  // It had that version when someone edited it.
  | edited_from_either    // Nothing shows which version it had.

fn Replacement.look(self, folder: Path) -> Found {
  text = text_in("{folder}/{@sheet.file()}")
  if text == @before { return :unedited(:before) }
  if text == @after { return :unedited(:after) }
  if io.exists(spare(folder, @sheet, :after)) { return :edited_from(:before) }

  // That spare is gone once it has taken the sheet's place, but also if someone has deleted it. So
  // it's doubted if the other spare is gone too, or if the sheet shows none of the change.
  if not io.exists(spare(folder, @sheet, :before)) or @is_absent_from(text else "") {
    return :edited_from_either
  }

  :edited_from(:after)
}

// Whether a text has every line that this would take out, and none that it would put in.
fn Replacement.is_absent_from(self, text: Str) -> Bool {
  (before, after, now) = (Set.of(@before.lines()), Set.of(@after.lines()), Set.of(text.lines()))
  now.has_all(before.difference(after)) and not now.has_any(after.difference(before))
}

// If a sheet is a link, it's the file behind it that's replaced.
fn real_file(folder: Path, sheet: Sheet) -> Path {
  file_details.resolve_inside(folder, sheet.file(), :follow)
}

fn spare(folder: Path, sheet: Sheet, version: Version) -> Path {
  "{folder}/.inkfinder-{sheet.name}-{version.name}.csv"
}

// The journal has to go first, since `look` takes a missing spare for a rename.
fn clear(folder: Path) {
  io.remove(journal(folder))
  for sheet in Sheet.all {
    for version in Version.all { io.remove(spare(folder, sheet, version), durable: false) }
  }
}

// The files agree by now, and the next save clears whatever this leaves.
fn try_to_clear(folder: Path) {
  as_cleanup(() => clear(folder)) catch _ {}
}
