// Changes several sheets, all or none.
//
// A change first writes a spare copy of each sheet as it was and as it will be, and then the
// journal. After that it only renames, so it can be taken back even on a full disk. The journal has
// both versions in full, so a spare that's been deleted or spoiled is written again when it's
// needed.
import io
import json { Json }
import ./sheet_files { check_writable, real_file, text_in }
import ./sheets { Sheet }

// Why there was no save. After `not_taken_back`, the files may have the change, now or after a
// power cut.
pub type Unsaved = changed(Sheet) | failed(io.Error) | not_taken_back(io.Error)

pub const file_name = ".inkfinder-saving.json"

pub type Version = before | after

pub data Change { replacements: List<Replacement> }
pub data Replacement { sheet: Sheet, before: Text, after: Text }

Change is Json { is_saved = true }

pub fn path(folder: Path) -> Path { "{folder}/{file_name}" }

// Returns the change that a kill has left behind, if there is one.
pub fn unfinished_change(folder: Path) -> Change? {
  saved = io.read(path(folder)) catch io.Error { reason: :missing, .. } { return none }
  json.decode_saved<Change>(saved) catch _ { fail io.error(path(folder), :invalid) }
}

pub fn Change.make(self, folder: Path) {
  clear(folder)
  {
    for replacement in @replacements { replacement.stage(folder) }
    io.save(path(folder), json.encode(self))
  } catch e {
    try_to_clear(folder)
    fail e
  }

  @switch_to(:after, folder) catch e {
    as_cleanup(() => @take_back(folder))
    fail e
  }

  try_to_clear(folder)
}

// Brings the sheets of an unfinished change to one version, and removes its hidden files.
pub fn Change.settle(self, version: Version, folder: Path) {
  @switch_to(version, folder)
  clear(folder)
}

fn Change.take_back(self, folder: Path) {
  @switch_to(:before, folder) catch e {
    fail Unsaved.not_taken_back(match e {
      io.Error(reason) => reason
      Unsaved(_) => io.error(folder, :changed)
    })
  }

  try_to_clear(folder)
}

// Once this returns, every file has that version, even after a power cut.
fn Change.switch_to(self, version: Version, folder: Path) {
  for replacement in @replacements {
    match replacement.look(folder) {
      :unedited(found) => if found != version { replacement.put(version, folder) }
      :edited_from(found) if found == version => {}

      // Its new text is no longer waiting in a spare, so there's nothing left to finish.
      :edited_from_either if version is :after => {}
      :edited_from(_) | :edited_from_either => fail Unsaved.changed(replacement.sheet)
    }
  }

  for replacement in @replacements { io.sync_parent(real_file(folder, replacement.sheet)) }
}

pub fn Replacement.text(self, version: Version) -> Str {
  if version is :after { @after } else { @before }
}

// A failure names the printer's own file, and not a spare.
fn Replacement.stage(self, folder: Path) {
  file = real_file(folder, @sheet)
  check_writable(file)
  for version in [Version.after, Version.before] {
    io.stage(file, @text(version), at: spare(folder, @sheet, version)) catch e {
      fail io.error(file, e.reason)
    }
  }
}

fn Replacement.put(self, version: Version, folder: Path) {
  (file, from) = (real_file(folder, @sheet), spare(folder, @sheet, version))
  check_writable(file)
  {
    if text_in(from) != @text(version) {
      io.remove(from, durable: false)
      io.stage(file, @text(version), at: from)
    }

    io.rename(from, file, durable: false)
  } catch e {
    fail io.error(file, e.reason)
  }
}

// What has become of a sheet that a change is about.
pub type Found =
  | unedited(Version)
  | edited_from(Version)  // It had that version when someone edited it.
  | edited_from_either    // Nothing shows which version it had.

pub fn Replacement.look(self, folder: Path) -> Found {
  text = text_in(sheet_files.path(folder, @sheet))
  if text == @before { return :unedited(:before) }
  if text == @after { return :unedited(:after) }
  if io.exists(spare(folder, @sheet, :after)) { return :edited_from(:before) }

  // That spare is gone once it has taken the sheet's place, but also if someone has deleted it. So
  // it's doubted if the other spare is gone too, or if the sheet shows none of the change.
  if not io.exists(spare(folder, @sheet, :before)) or @is_absent_from(text else "") {
    return :edited_from_either
  }

  :edited_from(:after)
}

// Whether a text has every line that this would take out, and none that it would put in.
fn Replacement.is_absent_from(self, text: Str) -> Bool {
  (before, after, now) = (Set.of(@before.lines()), Set.of(@after.lines()), Set.of(text.lines()))
  now.has_all(before.difference(after)) and not now.has_any(after.difference(before))
}

fn spare(folder: Path, sheet: Sheet, version: Version) -> Path {
  "{folder}/.inkfinder-{sheet.name}-{version.name}.csv"
}

// The journal has to go first, since `look` takes a missing spare for a rename.
fn clear(folder: Path) {
  io.remove(path(folder))
  for sheet in Sheet.all {
    for version in Version.all { io.remove(spare(folder, sheet, version), durable: false) }
  }
}

// The files agree by now, and the next save clears whatever this leaves.
fn try_to_clear(folder: Path) {
  as_cleanup(() => clear(folder)) catch _ {}
}
