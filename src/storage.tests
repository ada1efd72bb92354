import file_details
import tasks
import ./helpers { small_shop }
import ./shop_folder { disk_with, has_only_the_sheets, mode_of, try_to_save }

with Fs, Disk, FileInfo, FileControl = disk_with(small_shop)

// As after a mix that uses up a tub, which changes two files.
pub const mixed = Sheets {
  ..small_shop,
  inks: small_shop.inks.replace("5000", "4850.0"),
  tubs: small_shop.tubs.replace("\nSky tub,Sky,400", ""),
}

test "a save changes the files, keeps their modes and leaves nothing else" {
  run_as_written()
  file_details.chmod("shop/tubs.csv", 0o640)
  save("shop", small_shop, mixed)
  expect load("shop") == mixed and has_only_the_sheets()
  expect mode_of("shop/tubs.csv") == 0o640
}

test "a sheet that's a link stays one" {
  run_as_written()
  io.rename("shop/inks.csv", "shop/2027.csv")
  file_details.make_symlink("2027.csv", "shop/inks.csv")
  save("shop", small_shop, mixed)
  expect load("shop") == mixed and io.read_text("shop/2027.csv") == mixed.inks
}

test "nothing is written if any file has changed, even one that the save isn't about" {
  run_as_written()
  sheet = each(Sheet.all)
  name = "shop/{sheet.file()}"
  match each(0..3) {
    0 => Fs.files[name] = concat([small_shop.text(sheet), "\n"])
    1 => Fs.files[name] = [0xff]
    else => _ = Fs.files.swap_remove(name)
  }

  files = copy Fs.files
  expect save("shop", small_shop, mixed) fails Unsaved.changed(named) and named == sheet
  expect Fs.files == files
}

test "nothing is saved if a file or the folder is read-only" {
  run_as_written()
  file_details.chmod("shop/{each("inks.csv", "tubs.csv")}", 0o444)
  if each(false, true) { file_details.chmod("shop", 0o555) }
  expect save("shop", small_shop, mixed) fails Unsaved.failed(io.Error { reason: :denied, .. })
  expect load("shop") == small_shop and has_only_the_sheets()
}

test "a full disk leaves the files as they were" {
  run_as_written()
  Fs.free_bytes = each(0, 60, 120, 170)
  expect save("shop", small_shop, mixed) fails Unsaved.failed(io.Error { reason: :full, .. })
  expect load("shop") == small_shop and has_only_the_sheets()
}

test "whichever call fails, the files are as the save says, and it can be tried again" {
  run_as_written()
  at = each(0..200)
  Fs.failing_calls = [at]
  is_saved = try_to_save(small_shop, mixed)
  if at == 199 { expect not Fs.failing_calls.is_empty() }  // So no call was left out.

  Fs.failing_calls = []
  expect load("shop") == if is_saved { mixed } else { small_shop }
  if not is_saved { save("shop", small_shop, mixed) }
  expect load("shop") == mixed
}

test "the files are put back even if syncs go on failing" {
  run_as_written()
  Fs.syncs_before_failure = each(0..20)
  is_saved = try_to_save(small_shop, mixed)
  expect load("shop") == if is_saved { mixed } else { small_shop }
}

test "a save isn't said to have been taken back if a power cut could bring it back" {
  run_as_written()
  Fs.syncs_before_failure = each(0..20)
  save("shop", small_shop, mixed) catch why {
    Fs.syncs_before_failure = none
    Fs.restart(each(0..10))
    expect why is :not_taken_back(_) or load("shop") == small_shop
  }
}

test "while another copy is stuck in a save, a start still works, and a save gives up" {
  run_as_written()
  _lock = io.lock("shop/")
  expect save("shop", small_shop, mixed) fails Unsaved.failed(io.Error { reason: :busy, .. })
  expect load("shop") == small_shop and has_only_the_sheets()
}

test "of two copies that save at once, one is saved and the other is told of the change" {
  other = Sheets { ..small_shop, tubs: "{small_shop.tubs}\nNew tub,Sky,5.0" }
  outcomes = simulate(only: [], () => tasks.map([mixed, other], wanted => {
    {
      save("shop", small_shop, wanted)
      "saved"
    } catch why {
      if why is :changed(_) { "changed" } else { "failed" }
    }
  }))

  expect outcomes.sorted() == ["changed", "saved"]
  expect load("shop") == if outcomes[0] == "saved" { mixed } else { other }
}
