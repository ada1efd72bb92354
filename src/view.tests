// A Session runs the view with no terminal.
import ./helpers { sample }

const down = "\x1b[B"
const escape = "\x1b"
const teal_on_black = "teal\r500\r{down}\r"

fn render(edit session: ui.Session, edit state: App) -> tui.Frame {
  session.render((edit provider) => with ui.View = edit provider { show(edit state) })
}

// Returns the text on the screen after these groups of keys, with one space between words.
fn screen_after(groups: [Str]) -> Text {
  var state = App.new(sample.to_shop()), session = ui.Session.new((80, 24)), screen = ""
  for keys in groups {
    session.send_keys(keys)
    screen = render(edit session, edit state).text()
  }

  screen.lines().map(line => line.words().list().join(" ")).join("\n")
}

test "it asks for a color, an amount and a fabric in turn" {
  expect screen_after([""]).contains("What color?")
  expect screen_after(["teal"]).contains("L 48.0 a -30.4 b -9.0")
  expect screen_after(["teal\r"]).contains("How much ink?")
  expect screen_after(["teal\r500\r"]).contains("Black 4 recipes")
}

test "an answer that's refused stays on the screen to be corrected" {
  expect screen_after(["teel\r"]).contains("Give a name")
  expect screen_after(["teal\r{each("0", "lots", "0.05")}\r"]).contains("Give a weight")
  expect not screen_after(["teal\rlots\r", "\x7f"]).contains("Give a weight")
}

test "results are listed with their closeness and whether they can be made" {
  screen = screen_after([teal_on_black])
  expect screen.contains("500.0 g of teal on Black")
  expect screen.contains("close Lagoon No: 116.7 g short of Green")
  expect screen.contains("close Harbor Yes, from a leftover")
}

test "a recipe that was only measured on white is listed only for white" {
  expect not screen_after([teal_on_black]).contains("Bullseye")
  expect screen_after([teal_on_black, "f\x1b[A\r"]).contains("0.0 match Bullseye")
}

test "m hides what can't be made, and says so if that's everything" {
  expect not screen_after([teal_on_black, "m"]).contains("Lagoon")
  expect screen_after([teal_on_black, "ma50kg\r"]).contains("None can be made")
  expect screen_after([teal_on_black, "ma50kg\rm"]).contains("Lagoon")
}

test "one answer can be changed and the others stay" {
  expect screen_after([teal_on_black, "a1.5kg\rcpink\r"]).contains("1,500.0 g of pink on Black")
  expect screen_after([teal_on_black, "cpink{escape}"]) == screen_after([teal_on_black])
}
