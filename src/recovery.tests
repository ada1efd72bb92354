// Kills a save, or cuts the power, and then loads or saves again.
import file_details
import io
import sim
import ./books { Books }
import ./helpers { small_shop }
import ./notices
import ./shop_folder {
  delete_hidden_sheets, disk_with, has_only_the_sheets, hidden_sheets, kill_a_save_after, mode_of,
  on_disk, try_to_save,
}
import ./storage { load, mixed, save }

with Fs, Disk, FileInfo, FileControl = disk_with(small_shop)

// Leaves the disk as a kill would, after some number of a save's changes to it.
fn kill_a_save() {
  run_as_written()
  changes = each(0..60)
  Fs.snapshot_at = changes
  save("shop", small_shop, mixed)
  if changes == 59 { expect not Fs.has_snapshot() }  // So no change was left out.
  if Fs.has_snapshot() { Fs.files = Fs.at_snapshot().files }
}

test "after a kill, the next start has all of the change or none, and can save" {
  kill_a_save()
  found = load("shop")
  expect (found == small_shop or found == mixed) and on_disk() == found
  save("shop", found, small_shop)
  expect on_disk() == small_shop and not io.exists(journal.path("shop"))
}

test "after a kill, a start in a read-only folder has all of the change or none" {
  kill_a_save()
  file_details.chmod("shop", 0o555)
  found = load("shop")
  expect found == small_shop or found == mixed
}

test "after a kill, a copy that was already running doesn't build on half of the change" {
  kill_a_save()
  other = Sheets { ..small_shop, inks: small_shop.inks.replace("Red,1000", "Red,5.0") }
  is_saved = try_to_save(small_shop, other)
  expect on_disk() == if is_saved { other } else { mixed }
}

fn add_row(texts: Sheets, sheet: Sheet) -> Sheets {
  var edited = copy texts
  edited.text(sheet).add(if sheet is :inks { "\nGold,5000" } else { "\nMine,Sky,1" })
  edited
}

fn add_row_on_disk(sheet: Sheet) {
  io.save("shop/{sheet.file()}", add_row(on_disk(), sheet).text(sheet))
}

test "an edit after a kill is kept, with all of the change or none" {
  kill_a_save()
  sheet = each(Sheet.inks, Sheet.tubs)
  add_row_on_disk(sheet)
  found = load("shop")
  expect (found == add_row(small_shop, sheet) or found == add_row(mixed, sheet))
    and on_disk() == found
}

test "if both files are edited after a kill, neither is replaced, and half a change is reported" {
  kill_a_save()
  is_half_saved = on_disk() != small_shop and on_disk() != mixed
  for sheet in [Sheet.inks, Sheet.tubs] { add_row_on_disk(sheet) }
  edited = on_disk()
  if is_half_saved {
    expect load("shop") fails Unsettled.half_saved(:inks, :tubs)
    io.remove(journal.path("shop"))
  }

  expect load("shop") == edited and on_disk() == edited
}

const saved_sheets = [Sheet.inks, Sheet.tubs]

// Deletes or empties any of the hidden sheets, and returns whether it did.
fn spoil_some_spares() -> Bool {
  spoiled = hidden_sheets().filter(_ => each(false, true))
  is_emptied = not spoiled.is_empty() and each(false, true)
  for name in spoiled {
    if is_emptied { io.save("shop/{name}", "") } else { io.remove("shop/{name}") }
  }

  not spoiled.is_empty()
}

// Edits any of the two sheets. Returns all four as they'd then be with none of the change, and with
// all of it.
fn edit_some_sheets() -> (Sheets, Sheets) {
  var without = small_shop, with_it = mixed
  for sheet in saved_sheets.filter(_ => each(false, true)) {
    add_row_on_disk(sheet)
    (without, with_it) = (add_row(without, sheet), add_row(with_it, sheet))
  }

  (without, with_it)
}

test "whatever becomes of the hidden sheets, there's all of the change or none, or a way to go on" {
  kill_a_save_after(each(0..=2), small_shop, mixed)
  is_spoiled = spoil_some_spares()
  (without, with_it) = edit_some_sheets()
  files = copy Fs.files
  if Books.load("shop") fails why {
    // It may refuse only if there's an edit to each sheet, or an edit and a spoiled spare.
    edits = saved_sheets.count(sheet => without.text(sheet) != small_shop.text(sheet))
    expect edits == 2 or (edits == 1 and is_spoiled)
    expect "{notices.why_unread(why)}".contains("delete {journal.file_name}") and Fs.files == files
    io.remove(journal.path("shop"))
  } else {
    expect on_disk() == without or on_disk() == with_it
  }

  found = load("shop")
  expect found == on_disk()
  next = add_row(found, :inks)
  save("shop", found, next)
  expect on_disk() == next and has_only_the_sheets()
}

test "after any kill, a read-only sheet is never replaced, and nothing is saved on half a change" {
  kill_a_save_after(each(0..=2), small_shop, mixed)
  if each(false, true) { delete_hidden_sheets() }
  (without, with_it) = edit_some_sheets()
  locked = saved_sheets.filter(_ => each(false, true))
  for sheet in locked { file_details.chmod("shop/{sheet.file()}", 0o444) }
  Fs.ignores_modes = each(false, true)  // as for root
  left = on_disk()

  // A start comes first, or else a save by a copy that was running all along.
  var found = without
  if each(false, true) {
    found = load("shop") catch _ { without }
    expect found == without or found == with_it
  }

  next = add_row(found, each(Sheet.inks, Sheet.tubs))
  is_saved = try_to_save(found, next)
  expect if is_saved { on_disk() == next } else { [left, without, with_it].has(on_disk()) }
  for sheet in locked {
    expect on_disk().text(sheet) == left.text(sheet) and mode_of("shop/{sheet.file()}") == 0o444
  }
}

test "a change to one sheet is whole in any case, so it's never refused" {
  run_as_written()
  Fs.snapshot_at = each(0..40)
  save("shop", small_shop, Sheets { ..small_shop, tubs: mixed.tubs })
  Fs.files = Fs.at_snapshot().files
  _ = spoil_some_spares()
  add_row_on_disk(:tubs)
  edited = on_disk()
  expect load("shop") == edited and on_disk() == edited and not io.exists(journal.path("shop"))
}

test "a start that's killed as it settles a save with no hidden sheets leaves it to the next" {
  kill_a_save_after(1, small_shop, mixed)
  delete_hidden_sheets()
  changes = each(0..40)
  Fs.snapshot_at = changes
  _ = load("shop")
  if changes == 39 { expect not Fs.has_snapshot() }  // So no change was left out.
  Fs.files = Fs.at_snapshot().files
  expect load("shop") == small_shop and on_disk() == small_shop
}

test "after a power cut, the next start has all of the change or none, and all if it was saved" {
  run_as_written()
  Fs.power_loss_after = each(0..60)
  is_saved = try_to_save(small_shop, mixed)
  Fs.restart(each(0..10))
  found = load("shop")
  expect found == mixed or (found == small_shop and not is_saved)
}

test "whatever fails, in a save or in the start after it, there's all of the change or none" {
  simulate(() => sim.with_crashes(() => {
    { save("shop", load("shop"), mixed) } catch _ {}
  }))

  found = load("shop")
  expect (found == small_shop or found == mixed) and on_disk() == found
}
