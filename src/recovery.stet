// Decides whether a save that was cut short is finished or taken back, and does that.
import ./journal { Change, Version }
import ./sheets { Sheet, Sheets }

// Why a save that was cut short can be neither finished nor taken back.
pub type Unsettled =
  // It reached one sheet, and both have been edited since, so either course would lose an edit.
  | half_saved(has_it: Sheet, lacks_it: Sheet)
  // Nothing shows whether a sheet that's been edited since has it.
  | maybe_half_saved(edited: Sheet)

// Puts all of such a save, or none of it, in the texts that were read from the folder. If
// `may_write`, it tries to do the same to the files. That can wait, so it isn't a failure if it
// can't.
pub fn correct(edit texts: Sheets, folder: Path, may_write: Bool) {
  change = journal.unfinished_change(folder) else return
  version = version_to_keep(change, folder)
  for replacement in change.replacements {
    if replacement.look(folder) is :unedited(_) {
      texts.text(replacement.sheet) = replacement.text(version)
    }
  }

  if may_write {
    change.settle(version, folder) catch _ {}
  }
}

// Once this returns, the files have all of such a save or none of it.
pub fn settle(folder: Path) {
  change = journal.unfinished_change(folder) else return
  change.settle(version_to_keep(change, folder), folder)
}

// A sheet that someone has edited can't be replaced, so it decides. Otherwise a change is kept only
// if every sheet has it.
fn version_to_keep(change: Change, folder: Path) -> Version {
  var has_it: Sheet? = none, lacks_it: Sheet? = none, is_complete = true
  for replacement in change.replacements {
    match replacement.look(folder) {
      :unedited(:after) => {}
      :unedited(:before) => is_complete = false
      :edited_from(:after) => has_it = has_it else replacement.sheet
      :edited_from(:before) => lacks_it = lacks_it else replacement.sheet

      // A change to one sheet can't be half made, so it doesn't matter whether that has it.
      :edited_from_either if change.replacements.size == 1 => {}
      :edited_from_either => fail Unsettled.maybe_half_saved(replacement.sheet)
    }
  }

  match (has_it, lacks_it) {
    (some(one), some(other)) => fail Unsettled.half_saved(one, other)
    (some(_), none) => :after
    (none, some(_)) => :before
    (none, none) => if is_complete { :after } else { :before }
  }
}
