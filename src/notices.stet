// The words for what came of a change to the shelf, or of reading the files.
import system
import extra/term_ui as ui
import ./app { Notice }
import ./books { Deed, Unread }
import ./grams
import ./journal { Unsaved }
import ./widgets { bad, good }

pub fn show(notice: Notice) {
  match notice {
    :done(:mix(weight, recipe)) => ui.text("Recorded {grams.show(weight)} of {recipe}", style: good)
    :done(:leftover(weight, recipe, tub)) =>
      ui.text("Kept {grams.show(weight)} of {recipe} in {tub}", style: good)
    :undone(deed) => ui.text("Took back the {deed_name(deed)}", style: good)
    :unsaved(why) => ui.text(why_unsaved(why), style: bad)
    :reloaded(changed, _) if changed.is_empty() => ui.text("No file has changed", style: good)
    :reloaded(changed, has_ended_undo) => {
      ui.text("Read the changes in {changed.map(sheet => sheet.file()).join(", ")}", style: good)
      if has_ended_undo {
        ui.text("Earlier mixes and leftovers can no longer be taken back")
      }
    }
    :unread(why) => ui.text("Nothing was read: {why_unread(why)}", style: bad)
  }
}

pub fn deed_name(deed: Deed) -> Text {
  match deed {
    :mix(weight, recipe) => "mix of {grams.show(weight)} of {recipe}"
    :leftover(weight, recipe, tub) => "leftover of {grams.show(weight)} of {recipe} in {tub}"
  }
}

fn why_unsaved(why: Unsaved) -> Text {
  match why {
    :changed(sheet) => "Nothing was saved, since {sheet.file()} has changed. Press r to read it."
    :failed(reason) => "Nothing was saved: {reason.unquoted()}"
    :not_taken_back(reason) =>
      "The save failed, and so did taking it back: {reason.unquoted()}. Quit and restart."
  }
}

// A start that refuses the files gives the same reason as r does.
pub fn why_unread(why: Unread) -> LogLine {
  match why {
    :failed(reason) => "{reason}"
    :unsettled(:half_saved(has_it, lacks_it)) => system.unquoted_line(
      "a save that was cut short reached {has_it.file()} but not {lacks_it.file()}, and both have been edited since. Make them agree, and then delete {journal.file_name} from their folder."
    )
    :unsettled(:maybe_half_saved(edited)) => system.unquoted_line(
      "a save was cut short, and {edited.file()} has been edited since, so there's no telling whether it has the change. Check both inks.csv and tubs.csv, make them agree, and then delete {journal.file_name} from their folder."
    )
    :mistake(found) =>
      system.unquoted_line("{found.sheet.file()}, row {found.row}: {found.message}")
  }
}
