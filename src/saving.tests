// These tests run copies of the real main on a simulated machine, which can kill them, cut the
// power or fail the disk while they save.
import sim
import extra/tui
import server/scenarios {
  HostProcess, becomes_true, read_file, start_command, wait, wait_for, write_file,
}
import ./helpers { small_shop }
import ./keys { down }
import ./main
import ./sheets { Sheet, Sheets }

fn screen(running: HostProcess) -> Text {
  var pane = tui.Pane.new(80, 24, 0)
  _ = pane.push(running.terminal_output().bytes)
  pane.frame(0).text()
}

// Starts a copy of the program, and takes it as far as asking whether to record 500 g of Harbor.
fn about_to_record() -> HostProcess {
  running = start_command("shop", has_terminal: true)
  running.type_text("teal\r500\r{down}\r{down}\rx")
  expect becomes_true(10s, () => screen(running).contains("Record this mix?"))
  running
}

// Harbor uses up this tub, so the mix changes two files.
const stocked = Sheets { ..small_shop, tubs: "tub,recipe,grams\nT1,Sky,300\n" }

const mixed = Sheets {
  ..stocked,
  inks: "ink,grams\nWhite,4850.0\nBlue,1000\nGreen,0.0\nRed,1000",
  tubs: "tub,recipe,grams\n",
}

fn write_shop() {
  for sheet in Sheet.all { write_file("shop/{sheet.file()}", stocked.text(sheet)) }
}

fn has_files(texts: Sheets) -> Bool {
  Sheet.all.all(sheet => read_file("shop/{sheet.file()}") == texts.text(sheet))
}

test "when two copies record at once, one is saved and the other is told to press r"
    with scenarios {
  scenarios.run(main.main, autostart: false, () => {
    write_shop()

    // storage.tests has the case of a save that's held up for longer than the other will wait.
    sim.set_max_delay(20ms)
    copies = [about_to_record(), about_to_record()]
    simulate(only: [], () => {
      for running in copies { running.type_text("\r") }
      wait_for(1m, () => copies.all(running => not screen(running).contains("Record this mix?")))
    })

    expect copies.count(running => screen(running).contains("Recorded 500.0 g of Harbor")) == 1
    expect copies.count(running => screen(running).contains("inks.csv has changed. Press r")) == 1
    expect has_files(mixed)
    for running in copies { running.type_text("q") }
    expect copies.all(running => running.wait_for_exit(1s) == 0)
  })
}

test "r has all of the mix that another copy is saving, or none of it" with scenarios {
  scenarios.run(main.main, autostart: false, () => {
    write_shop()
    sim.set_max_delay(20ms)
    saver = about_to_record()
    reader = start_command("shop", has_terminal: true)
    reader.type_text("teal\r500\r{down}\r")
    expect becomes_true(10s, () => screen(reader).contains("r read"))
    simulate(only: [], () => {
      saver.type_text("\r")
      reader.type_text("r")
      wait(10s)
    })

    expect screen(saver).contains("Recorded 500.0 g of Harbor") and has_files(mixed)
    shown = screen(reader)
    expect shown.contains("No file has changed") or shown.contains("in inks.csv, tubs.csv")
    for running in [saver, reader] { running.signal(:kill) }
  })
}

test "whatever stops a mix from being saved, the next start has all of it or none" with scenarios {
  scenarios.run(main.main, autostart: false, () => {
    write_shop()
    running = about_to_record()
    simulate(() => {
      running.type_text("\r")
      wait(10s)
    })

    shown = screen(running)
    running.signal(:kill)
    restarted = start_command("shop", has_terminal: true)
    expect becomes_true(10s, () => screen(restarted).contains("What color?"))
    expect has_files(stocked) or has_files(mixed)
    if shown.contains("Recorded") { expect has_files(mixed) }
    if shown.contains("Nothing was saved") { expect has_files(stocked) }
    restarted.signal(:kill)
  })
}
