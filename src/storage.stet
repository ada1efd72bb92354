// Loads and saves a shop's sheets, taking turns with any other copy of the program. Both first deal
// with any save that was cut short.
import io
import ./journal { Change, Replacement, Unsaved }
import ./recovery { Unsettled }
import ./sheet_files { holds, read }
import ./sheets { Sheet, Sheets }

// How long to wait for another copy of the program to finish its save.
const time_to_wait = 5s

// Returns the sheets with all or none of a save that was cut short. It writes only to put that
// right on the disk too, and does without if it can't.
pub fn load(folder: Path) -> Sheets {
  // No file is replaced unless it has just been found writable.
  claim before io.rename(_, file, _) { last io.open_to_write(path: file) returned _ }

  lock: io.Lock? = io.lock("{folder}/", time_to_wait) catch _ { none }
  var texts = Sheets {
    inks: read(folder, :inks),
    recipes: read(folder, :recipes),
    swatches: read(folder, :swatches),
    tubs: read(folder, :tubs),
  }

  recovery.correct(edit texts, folder, may_write: lock is not none)
  texts
}

// Changes the files from `before` to `after`, if all four are still as `before` has them.
pub fn save(folder: Path, before: Sheets, after: Sheets) fails Unsaved {
  claim before io.rename(_, file, _) { last io.open_to_write(path: file) returned _ }

  replacements = Sheet.all
    .filter(sheet => before.text(sheet) != after.text(sheet))
    .map(sheet => Replacement { sheet, before: before.text(sheet), after: after.text(sheet) })

  {
    _lock = io.lock("{folder}/", time_to_wait)
    recovery.settle(folder)
    for sheet in Sheet.all {
      if not holds(folder, sheet, before.text(sheet)) { fail Unsaved.changed(sheet) }
    }

    Change { replacements }.make(folder)
  } catch e {
    fail match e {
      Unsaved(why) => why
      io.Error(reason) => Unsaved.failed(reason)

      // Either way this sheet has been edited. So the printer is told to press r, as for any edit,
      // and that tells him what to put right.
      Unsettled(:half_saved(edited, _)) | Unsettled(:maybe_half_saved(edited)) =>
        Unsaved.changed(edited)
    }
  }
}
