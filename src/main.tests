// These tests run the real main on a fake terminal. Time is simulated, so waiting takes no time.
import sockets { FakeSignals }
import system { FakeEnv, FakeLog, FakeStdin, FakeStdout }
import unix { FakeTerminal }
import ./helpers { sample, small_shop }
import ./shop_folder { disk_with }

with Env = FakeEnv { vars: Map(), arguments: ["shop"] },
  Fs, Disk, FileInfo, FileControl = disk_with(small_shop),
  Log = FakeLog.new(),
  Signals = FakeSignals.new(),
  Stdin = FakeStdin { input: [], stays_open: true },
  Stdout, Console = FakeStdout.new(),
  Terminal = FakeTerminal.new()

test "q quits, and the terminal is put back" {
  // If the q were lost, the program would rightly keep running.
  run_as_written()
  Stdin.after(1s, "teal\r500\r\r")
  Stdin.after(2s, "q")
  expect main() == 0 and Terminal.mode is :normal
  expect Stdout.out.contains("Bullseye")
}

test "Ctrl-C isn't a success" {
  run_as_written()
  Stdin.after(1s, "\x03")
  expect main() == 130
}

test "the terminal is put back after SIGTERM" {
  run_as_written()  // If the signal were lost, the program would rightly keep running.
  Signals.after(1s, :term)
  _ = main()
  expect Terminal.mode is :normal and Signals.exit_signal == :term
}

test "it says so if there's no terminal" {
  Terminal.attached = false
  expect main() == 1 and Log.lines.any(line => line.contains("can't use the terminal"))
}

test "with no folder, it asks for one" {
  Env.arguments = []
  expect main() == 2 and Log.lines.any(line => line.contains("FOLDER"))
}

test "a mistake in a sheet is reported with its row" {
  run_as_written()
  Fs.files["shop/tubs.csv"] = copy "tub,recipe,grams\nT1,Skye,5".bytes
  expect main() == 1
  expect Log.lines == [`inkfinder: tubs.csv, row 2: "Skye" isn't in recipes.csv`]
  expect Stdout.out.is_empty()
}

test "a missing sheet is reported" {
  run_as_written()
  _ = Fs.files.swap_remove("shop/tubs.csv")
  expect main() == 1 and Log.lines.any(line => line.contains("shop/tubs.csv"))
  expect Stdout.out.is_empty()
}

test "a sheet that isn't UTF-8 is reported" {
  run_as_written()
  Fs.files["shop/inks.csv"] = concat([sample.inks, "Cr", [u8(0xe8)], "me,5\n"])
  expect main() == 1 and Stdout.out.is_empty()
  expect Log.lines.any(line => line.contains("inks.csv") and line.contains("it isn't UTF-8 text"))
}

test "a tub that's listed in two spacings is reported" {
  run_as_written()
  Fs.files = disk_with(sample).files
  Fs.files["shop/tubs.csv"] = concat([sample.tubs, "Top shelf,Sky,5\ntop  shelf,Fog,5\n"])
  expect main() == 1 and Stdout.out.is_empty()
  expect Log.lines == [`inkfinder: tubs.csv, row 10: "top  shelf" is listed twice`]
}

test "an empty journal is reported, and left in place" {
  run_as_written()
  Fs.files["shop/.inkfinder-saving.json"] = []
  expect main() == 1 and Stdout.out.is_empty() and Fs.files.has("shop/.inkfinder-saving.json")
  expect Log.lines.any(line => line.contains(".inkfinder-saving.json"))
}

// Leaves the journal of a save to two sheets, which have both been edited since.
fn leave_a_journal() {
  run_as_written()
  replacements =
    ["inks", "tubs"].map(name => `{"sheet":"NAME","before":"a","after":"b"}`.replace("NAME", name))
  Fs.files["shop/.inkfinder-saving.json"] =
    concat([`{"replacements":[`, replacements.join(","), "]}"])
}

test "a save that can be neither finished nor taken back is reported" {
  leave_a_journal()
  for (name, text) in [("inks-before", "a"), ("tubs-before", "a"), ("tubs-after", "b")] {
    Fs.files["shop/.inkfinder-{name}.csv"] = copy text.bytes
  }

  expect main() == 1 and Stdout.out.is_empty()
  expect Log.lines.any(
    line => line.contains("reached inks.csv but not tubs.csv")
      and line.contains("delete .inkfinder-saving.json")
  )
}

test "a save that an edited sheet may or may not have is reported" {
  leave_a_journal()
  expect main() == 1 and Stdout.out.is_empty()
  expect Log.lines.any(
    line => line.contains("Check both inks.csv and tubs.csv")
      and line.contains("delete .inkfinder-saving.json")
  )
}
