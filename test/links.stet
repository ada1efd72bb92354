// Checks what README.md says of a sheet that's linked from outside the shop's folder.
import exec
import file_details
import io
import settings
import ./driver

const inks: Str = embed "../sample/inks.csv"
const recipes: Str = embed "../sample/recipes.csv"
const swatches: Str = embed "../sample/swatches.csv"
const tubs: Str = embed "../sample/tubs.csv"

fn main() {
  io.make_folders("shop")
  io.save("shop/inks.csv", inks)
  io.save("shop/recipes.csv", recipes)
  io.save("shop/swatches.csv", swatches)
  io.save("shop/tubs.csv", tubs)
  check_hard_link()
  check_symbolic_link()
}

fn check_hard_link() {
  file_details.make_hard_link("shop/inks.csv", "linked.csv")
  steps: List<(Str, Str)> = [
    ("", "What color?"),
    ("teal\r750\r\x1b[B\r\rx\r", "Recorded 750.0 g of Harbor Teal"),
  ]
  driver.play(steps, () => {}, [])
  if not io.read_text("shop/inks.csv").contains("Green,70.3\n") { panic("the mix wasn't saved") }
  if io.read_text("linked.csv") != inks { panic("the hard link has changed") }
}

fn check_symbolic_link() {
  io.rename("shop/inks.csv", "moved.csv")
  file_details.make_symlink("../moved.csv", "shop/inks.csv")
  program = settings.program("PROGRAM") else panic("PROGRAM isn't set")
  ended = exec.run("{program} shop", timeout: 30s)
  message = ended.error.utf8_lossy()
  if ended.status is not :exited(1) { panic("it didn't exit with 1") }
  if not (message.contains("inks.csv") and message.contains("access is denied")) {
    panic("it said {message}")
  }
}
