// Presses keys, and reads what's drawn. Nothing here touches the files.
import io
import ./helpers { sample, small_shop }
import ./journal { Unsaved }
import ./keys { backspace, down, escape, up }
import ./mix
import ./runs { play }
import ./sheets { Sheets }
import ./shelf

const teal_on_black = "teal\r500\r{down}\r"

// A window that's wide enough for each row to fit.
const wide = (100, 24)

test "behind the first question, it says what it has loaded" {
  expect play(sample, "").shows("Loaded 14 recipes, 11 base inks and 7 leftover tubs.")
}

test "it asks for a color, an amount and a fabric in turn" {
  expect play(small_shop, "").text().contains("What color?")
  expect play(small_shop, "teal").text().contains("L 48.0 a -30.4 b -9.0")
  expect play(small_shop, "teal\r").text().contains("How much ink?")
  expect play(small_shop, "teal\r500\r").text().contains("Black 4 recipes")
}

test "an answer that's refused stays on the screen to be corrected" {
  expect play(small_shop, "teel\r").text().contains("Give a name")
  expect play(small_shop, "teal\r{each("0", "lots", "0.05")}\r").text().contains("Give a weight")
  expect not play(small_shop, "teal\rlots\r").then(backspace).text().contains("Give a weight")
}

test "results are listed with their closeness and whether they can be made" {
  screen = play(small_shop, teal_on_black).text()
  expect screen.contains("500.0 g of teal on Black")
  expect screen.contains("close Lagoon No: 116.7 g short of Green")
  expect screen.contains("close Harbor Yes, from a leftover")
}

test "a recipe that was only measured on white is listed only for white" {
  expect not play(small_shop, teal_on_black).text().contains("Bullseye")
  expect play(small_shop, teal_on_black).then("f{up}\r").text().contains("0.0 match Bullseye")
}

test "the fabric that's searched is the one that was highlighted" {
  (moves, fabric) = each(("", "White"), (down, "Black"))
  expect play(small_shop, "teal\r500\r{moves}").highlighted().starts_with(fabric)
  expect play(small_shop, "teal\r500\r{moves}\r").text().contains("of teal on {fabric}")
}

test "the question about the fabric starts at the job's, even after one that was canceled" {
  expect play(small_shop, teal_on_black).then("f\r").text().contains("of teal on Black")
  expect play(small_shop, teal_on_black)
    .then("f{up}{escape}")
    .then("f\r")
    .text()
    .contains("of teal on Black")
}

test "Escape quits only if there's no search to go back to" {
  expect play(small_shop, "{each("", "teal\r", "teal\r500\r")}{escape}").session.has_quit()
  expect not play(small_shop, "{teal_on_black}{each("", "c", "a", "f", "\r")}{escape}").session
    .has_quit()
}

test "m hides what can't be made, and says so if that's everything" {
  expect not play(small_shop, teal_on_black).then("m").text().contains("Lagoon")
  expect play(small_shop, teal_on_black).then("ma50kg\r").text().contains("None can be made")
  expect play(small_shop, teal_on_black).then("ma50kg\rm").text().contains("Lagoon")
}

test "one answer can be changed and the others stay" {
  expect play(small_shop, teal_on_black)
    .then("a1.5kg\rcpink\r")
    .text()
    .contains("1,500.0 g of pink on Black")
  expect play(small_shop, teal_on_black).then("cpink{escape}").text()
    == play(small_shop, teal_on_black).text()
}

const open_harbor = "{teal_on_black}{down}\r"

test "an opened recipe starts from the leftover that can become it" {
  screen = play(small_shop, open_harbor).text()
  expect screen.contains("1 of 2 leftover tubs can be turned into it")
  expect not screen.contains("Pink tub")
  expect screen.contains("Sky tub (Sky) 300.0 g 300.0 g 100.0 g stays in the tub")
  expect screen.contains("White 150.0 g 450.0 g")
  expect screen.contains("Blue 0.0 g 450.0 g enough is in the leftover")
  expect screen.contains("Green 50.0 g 500.0 g")
}

test "it shows the color on the job's fabric and no other" {
  screen = play(small_shop, open_harbor).text()
  expect screen.contains("L 46.0 a -27.0 b -10.0 measured on Black")
  expect screen.contains("close (darker, redder, bluer)")
  expect not screen.contains("L 55.0")
}

test "the fresh mix stays chosen when the amount changes" {
  expect play(small_shop, open_harbor).then(down).text().contains("White 300.0 g 300.0 g")
  screen = play(small_shop, open_harbor).then(down).then("a1000\r").text()
  expect screen.contains("White 600.0 g 600.0 g")
  expect screen.contains("Green 100.0 g 1,000.0 g only 50.0 g on the shelf")
}

test "w grows the batch until it takes the whole tub" {
  expect play(small_shop, open_harbor).text().contains("use the whole tub (666.7 g batch)")
  screen = play(small_shop, open_harbor).then("w").text()
  expect screen.contains("666.7 g of teal") and screen.contains("400.0 g 400.0 g the whole tub")
  expect not screen.contains("use the whole tub")
}

// Harbor's swatch on white is both its first and the perfect match.
const two_fabrics = Sheets {
  ..small_shop,
  swatches: """
    recipe,fabric,color
    Harbor,White,#008080
    Sky,Black,#4070a0
    Harbor,Black,#106060
    Sky,White,#80c0f0
    """,
}

// Returns the patches on the screen, from the top down.
fn patches_after(keys: Str) -> List<Text> {
  play(two_fabrics, keys, wide).rows().flat_map(row => {
    row.words().filter(word => word.starts_with("[#")).map(word => Text(word))
  })
}

test "each patch in the list is the color on the job's fabric" {
  expect patches_after(teal_on_black) == ["[#008080]", "[#106060]", "[#4070a0]"]
  expect patches_after("{teal_on_black}f{up}\r") == ["[#008080]", "[#008080]", "[#80c0f0]"]
}

test "an opened recipe has a patch of the wanted color above its own on the job's fabric" {
  expect patches_after("{teal_on_black}\r") == ["[#008080]", "[#008080]", "[#106060]"]
  expect patches_after("{teal_on_black}{down}\r") == ["[#008080]", "[#008080]", "[#4070a0]"]
}

test "a color is previewed as it's typed" { expect patches_after("#ff8000") == ["[#ff8000]"] }

test "a way says yes only if nothing is in its way" {
  for (amount, from_tub, fresh) in [
    ("500", "300.0 g [green] Yes", "[green] Yes"),
    ("501", "300.6 g [red] No: 0.1 g short of Green", "[red] No: 0.1 g short of Green"),
    (
      "4000",
      "400.0 g [red] No: 350.0 g short of Green",
      "[red] No: 200.0 g short of Blue, +1 more",
    ),
  ] {
    rows = play(small_shop, "{open_harbor}a{amount}\r", wide).rows()
    expect rows.has("Sky tub (Sky) {from_tub}") and rows.has("Base inks alone {fresh}")
  }
}

test "an ink that's too little to weigh is named in the list, the ways and the sheet" {
  expect play(small_shop, "{open_harbor}a0.1\r{escape}", wide)
    .rows()
    .any(row => row.ends_with("Harbor [red] No: too little Blue to weigh, +1 more"))

  rows = play(small_shop, "{open_harbor}a0.3\r", wide).rows()
  expect rows.has("Base inks alone [red] No: too little Green to weigh")
  expect rows.has("Green 0.0 g 0.3 g [red] under 0.1 g: mix more")
}

test "README's job has the weights that it shows" {
  rows = play(sample, "teal\r750\r{down}\r\r").rows()
  expect rows.last_items(7)[..6] == [
    "Ingredient Add Scale reads",
    "A3 (Lagoon) 265.5 g 265.5 g the whole tub",
    "Mixing White 238.8 g 504.3 g 9,200.0 g on the shelf",
    "Process Blue 184.7 g 689.0 g 2,200.0 g on the shelf",
    "Green 49.7 g 738.7 g 120.0 g on the shelf",
    "Black 11.3 g 750.0 g 2,600.0 g on the shelf",
  ]
}

test "README's job opens Harbor Teal, which keeps its own weights once it can't be made" {
  expect play(sample, "teal\r750\r{down}\r\r", wide).rows()[1].starts_with("Harbor Teal: ")

  rows = play(sample, "teal\r750\r{down}\rm\ra1100\r{down.repeat(9)}", wide).rows()
  expect rows[0].ends_with("on Black cotton") and rows[1].starts_with("Harbor Teal: ")
  expect rows.has("Mixing White 506.0 g 506.0 g 9,200.0 g on the shelf")
  expect rows.has("Process Blue 341.0 g 847.0 g 2,200.0 g on the shelf")
  expect rows.has("Green 236.5 g 1,083.5 g [red] only 120.0 g on the shelf")
  expect rows.has("Black 16.5 g 1,100.0 g 2,600.0 g on the shelf")
}

test "the list gives the smallest shortage, and the tub that it's from" {
  (amount, ending) = each(
    ("1100", "Harbor Teal [red] No: 5.0 g short of Green (using A3)"),
    ("1100", "Lagoon [red] No: 230.5 g short of Green (using A3)"),
    ("1100", "Deep Sea [red] No: 265.0 g short of Green"),
    ("10 kg", "Harbor Teal [red] No: 695.0 g short of Process Blue, +1 more (using A2)"),
    ("750", "Harbor Teal [green] Yes, from a leftover"),
  )
  expect play(sample, "teal\r{amount}\r{down}\r", (120, 40))
    .rows()
    .any(row => row.ends_with(ending))
}

test "at 80 columns a reason wraps with its tub, and each recipe can still be scrolled to" {
  var run = play(sample, "teal\r10 kg\r{down}\r")
  rows = run.rows()
  expect rows[3].contains("Harbor Teal [red] No: 695.0 g short of Process Blue,")
  expect rows[4].starts_with("[red] +1 more (using A2)")

  for at in 0..13 {
    current = run.state.search else panic("there's no search")
    name = current.recipe_of(current.listings.value[at].found.swatch).name
    expect run.highlighted().contains(name)
    run.press(down)
  }
}

// Returns the rows of Harbor Teal's ways, and those of the sheet that it opens at.
fn harbor_teal_in(amount: Str) -> (List<Text>, List<Text>) {
  rows = play(sample, "teal\r{amount}\r{down}\r\r", (120, 40)).rows()
  ways = rows.find("Start from Uses Can it be made?") else panic("there are no ways")
  sheet = rows.find("Ingredient Add Scale reads") else panic("there's no sheet")
  (copy rows[ways + 1..sheet - 1], copy rows[sheet + 1..rows.size - 1])
}

test "a recipe that can't be made opens at the way that lacks the least" {
  (ways, sheet) = harbor_teal_in("1100")
  expect ways == [
    "A3 (Lagoon) 265.5 g [red] No: 5.0 g short of Green",
    "A1 (Seafoam) 310.0 g [red] No: 91.7 g short of Green",
    "A2 (Sky) 674.6 g [red] No: 116.5 g short of Green",
    "B2 (Fog) 95.0 g [red] No: 116.5 g short of Green",
    "Base inks alone [red] No: 116.5 g short of Green",
  ]
  expect sheet == [
    "A3 (Lagoon) 265.5 g 265.5 g the whole tub",
    "Mixing White 399.8 g 665.3 g 9,200.0 g on the shelf",
    "Process Blue 293.2 g 958.5 g 2,200.0 g on the shelf",
    "Green 125.0 g 1,083.5 g [red] only 120.0 g on the shelf",
    "Black 16.5 g 1,100.0 g 2,600.0 g on the shelf",
  ]
}

test "a way that's short of several inks goes by their total" {
  expect harbor_teal_in("10 kg").0.map(row => Text(row.cut(' ').0))
    == ["A2", "A3", "A1", "B2", "Base"]

  stocked = sample.to_shop()
  expect shelf.ways(stocked, stocked.recipes[0].formula, 10_000).map(way => way.lack)
    == [27_250, 27_707, 28_928, 29_300, 29_300]
}

test "a way that can be made leads, and the rest go by what they lack" {
  expect harbor_teal_in("750").0 == [
    "A3 (Lagoon) 265.5 g [green] Yes",
    "A1 (Seafoam) 310.0 g [red] No: 16.5 g short of Green",
    "B2 (Fog) 95.0 g [red] No: 41.2 g short of Green",
    "A2 (Sky) 460.0 g [red] No: 41.3 g short of Green",
    "Base inks alone [red] No: 41.3 g short of Green",
  ]
}

test "the closeness word goes by the ΔE that's shown, in the list and in an opened recipe" {
  (typed, shown, word) = each(
    ("50 -28 -10", "3.0", "near"),
    ("49.9 -28 -10", "2.9", "close"),
    ("48 -28 -10", "1.0", "close"),
    ("47.9 -28 -10", "0.9", "match"),
    ("57.1 -28 -10", "10.0", "far"),
  )
  keys = "{typed}\r100\r{down}\r"
  listed = play(sample, keys, wide).rows()[3..]
  at = listed.find_where(row => row.contains("Harbor Teal")) else panic("it isn't listed")
  expect listed[at].contains(" {shown} {word} Harbor Teal ")
  expect play(sample, "{keys}{down.repeat(at)}\r", wide)
    .rows()[1]
    .starts_with("Harbor Teal: ΔE {shown}, {word}")
}

test "a reading that rounds to zero has no minus sign, whether it's typed or a swatch's" {
  (typed, shown) =
    each(("50 -0.01 -0.04", "L 50.0 a 0.0 b 0.0"), ("50 -0.06 0", "L 50.0 a -0.1 b 0.0"))
  expect play(sample, typed, wide).rows().any(row => row.ends_with(shown))
  expect play(sample, "{typed}\r100\r{down}\r\r", wide).rows()[2].ends_with("{shown} wanted")

  gray = Sheets { ..small_shop, swatches: "recipe,fabric,color\nSky,Black,{typed}" }
  expect play(gray, "teal\r100\r\r\r", wide).rows()[3].ends_with("{shown} measured on Black")
}

test "in a short window, the last weight can be scrolled to" {
  var run = play(small_shop, open_harbor, (80, 15))
  expect run.text().contains("in 4 steps (Tab and arrows scroll)") and not run.shows("Green")
  run.press("\t{down}{down}{down}")
  expect run.shows("Green")
}

// Puts these words in front of the name of each ink, recipe, fabric and tub.
fn with_longer_names(words: Str) -> Sheets {
  var texts = small_shop
  for name in [
    "White", "Blue", "Green", "Red", "Harbor", "Lagoon", "Sky", "Rose", "Black", "Pink",
  ] {
    longer = "{words} {name}"
    texts = Sheets {
      inks: texts.inks.replace(name, longer),
      recipes: texts.recipes.replace(name, longer),
      swatches: texts.swatches.replace(name, longer),
      tubs: texts.tubs.replace(name, longer),
    }
  }

  texts
}

test "fabrics whose names differ only at the end can be told apart" {
  shop_sheets = with_longer_names("Heavy cotton 5.3 oz short sleeve crew neck tee in")
  screen = play(shop_sheets, "teal\r500\r").rows().join("\n")
  expect screen.contains("White") and screen.contains("Black")
}

test "inks whose names differ only at the end can be told apart on the sheet" {
  shop_sheets = with_longer_names("Low-cure plastisol mixing")
  screen = play(shop_sheets, "{open_harbor}{down}", (80, 30)).rows().join("\n")
  sheet = screen.cut_text("Weigh out").1 else panic("there's no sheet")
  expect sheet.contains("White") and sheet.contains("Blue") and sheet.contains("Green")
}

test "a shortage in the sample shop names its ink in full at 80 columns" {
  rows = play(sample, "teal\r25kg\r{down}\r\r").rows()
  expect not rows.any(row => row.contains("…"))
}

// Only a panel's title may be cut, since it has to fit in the border.
test "no name, weight or reason is cut off, from 80 columns up" (
  words: u8,
  letters: u8,
  spare_columns: u8,
  batch: grams.Batch,
) {
  word = "x".repeat(1 + letters % 30)
  texts = with_longer_names("{word} ".repeat(words % 4))
  var run = play(texts, "", (80 + spare_columns % 60, 80))
  for keys in ["teal\r{batch}\r", "{down}\r", "{down}\r", down] {
    run.press(keys)
    screen = run.frame.text()
    expect screen.lines().filter(line => line.contains("…") and not line.starts_with("╭")) == []
  }
}

test "the sheet says that it scrolls just when some of it is out of sight" {
  shop_sheets = with_longer_names("low-cure plastisol ".repeat(each(0..3)))
  rows = play(shop_sheets, open_harbor, (each(80, 81, 100), each(14..36))).rows()
  sheet = rows.join("\n").cut_text("Weigh out").1 else panic("there's no sheet")
  expect sheet.contains("Tab and arrows scroll") == not sheet.contains("Green")
}

test "wrapping leaves room for the weights in a narrow window" {
  expect play(small_shop, open_harbor, (each(40..80), 24))
    .rows()
    .any(row => row.contains("300.0 g 300.0 g"))
}

test "another way's sheet starts at its first step, though the last one was scrolled" {
  run = play(small_shop, "{open_harbor}{down}\t{down}{down}\t{up}", (80, 15))
  expect run.rows().any(row => row.contains("stays in the tub"))
}

test "whatever was pressed before, a new sheet starts at its first step" (choices: List<u8>) {
  keys = [down, up, "\t", "\t{down}{down}\t", "w", "a400\r", "a900\r"]
  var run = play(small_shop, open_harbor, (100, 15))
  var shown: mix.Mix? = none
  for choice in choices.first_items(30) {
    rows = run.rows()
    open = run.state.search?.opened else panic("it was closed")
    way = open.ways[open.chosen]
    if shown != way.plan {
      heading = rows.find("Ingredient Add Scale reads") else panic("there's no sheet")
      expect rows[heading + 1].starts_with(if way.tub is none { "White" } else { "Sky tub" })
    }

    shown = way.plan
    run.press(keys[choice % keys.size])
  }
}

test "Escape goes back to the same place in the list" {
  expect play(small_shop, open_harbor).then(escape).then("\r").text()
    == play(small_shop, open_harbor).text()
}

test "whatever is pressed, at any size, black never shows white's results" (
  choices: List<u8>,
  columns: u8,
  rows: u8,
) {
  keys = [down, up, "\r", escape, "\t", "m", "w", "a0.1\r", "a9000kg\r", "cred\r", "f", "a"]
  var run = play(small_shop, teal_on_black)
  run.session.resize((columns, rows % 60))
  for choice in choices.first_items(30) {
    run.press(keys[choice % keys.size])
    screen = run.text()
    if run.state.search?.job.fabric == "Black" {
      expect not screen.contains("Bullseye") and not screen.contains("L 55.0")
    }
  }
}

test "a slip in any row of a recipe is pointed out, by the row that a spreadsheet shows" {
  var lines = sample.recipes.lines().map(line => Text(line))
  at = each(1..lines.size)
  lines[at] = "X{lines[at]}"
  (gap, row) = each(("\n", at + 1), ("\n,,\n", 2 * at + 1))
  rows = play(Sheets { ..sample, recipes: lines.join(gap) }, "teal\r750\r{down}\r", wide).rows()
  expect rows.has(
    "Misspelled? {lines[at].cut(',').0} (recipes.csv, row {row}) has no swatch or tub"
  )
}

test "at 80 by 24, why a save failed can be read after any key, and so can all of the keys" {
  file: Path = "shop/{"a-long-name-".repeat(each(0, 16))}tubs.csv"
  (why, first, last) = each(
    (Unsaved.changed(:swatches), "Nothing was saved", "Press r to read it."),
    (Unsaved.failed(io.error(file, :denied)), "Nothing was saved", "access is denied"),
    (Unsaved.not_taken_back(io.error(file, :full)), "The save failed", "Quit and restart."),
  )

  // A huge tub makes the keys their longest, and a stray recipe adds a line to the list.
  var texts = small_shop
  texts.tubs = texts.tubs.replace("400", "3000 kg")
  texts.recipes.add("\nStray {"word ".repeat(each(0, 250, 2000))},Red,1")
  var run = play(texts, teal_on_black)

  run.state.notice = :unsaved(why)
  for keys in ["", down, "\r", "r", down, up, "a400\r", "x{escape}", escape, "m", "cred\r"] {
    run.press(keys)
    expect run.shows(first)
      and run.shows(last)
      and run.rows().join(" ").ends_with("a amount q quit")
  }
}

// Mist has 0.04 g of Black in 100 g. D1 would bring 0.001 g of that, and B2 all of it.
const misty = Sheets {
  ..sample,
  recipes: sample.recipes
    + "Mist,Mixing White,99.96\nMist,Black,0.04\nSnow,Mixing White,99.999\nSnow,Black,0.001\n",
  swatches: "{sample.swatches}Mist,Black cotton,90 0 0\n",
  tubs: "{sample.tubs}D1,Snow,100\n",
}

const find_mist = "90 0 0\r100\r{down}\r"
const no_black = "[red] No: too little Black to weigh"

test "a trace of an ink in a leftover isn't enough" {
  expect play(misty, find_mist, wide).rows()[3].ends_with("Mist [green] Yes, from a leftover")
  rows = play(misty, "{find_mist}\r", wide).rows()
  expect rows[6..9]
    == ["B2 (Fog) 1.6 g [green] Yes", "D1 (Snow) 99.9 g {no_black}", "Base inks alone {no_black}"]
  expect rows.has("Mixing White 98.4 g 100.0 g 9,200.0 g on the shelf")
  expect rows.has("Black 0.0 g 100.0 g enough is in the leftover")
  expect rows.any(row => row.contains("x record"))

  for moves in [1, 2] {
    others = play(misty, "{find_mist}\r{down.repeat(moves)}", wide).rows()
    expect others.has("Black 0.0 g 100.0 g [red] under 0.1 g: mix more")
    expect not others.any(row => row.contains("x record"))
  }

  without_fog = Sheets { ..misty, tubs: misty.tubs.replace("B2,Fog,95\n", "") }
  expect play(without_fog, find_mist, wide).rows()[3].ends_with("Mist {no_black} (using D1)")
}

test "just half of an ink's share in a leftover is enough, and less isn't" {
  texts = Sheets { ..misty, tubs: "{misty.tubs}D2,Mist,50\nD3,Mist,49.9\n" }
  expect play(texts, "{find_mist}\r", (100, 36)).rows()[6..11] == [
    "D2 (Mist) 50.0 g [green] Yes",
    "B2 (Fog) 1.6 g [green] Yes",
    "D1 (Snow) 99.9 g {no_black}",
    "D3 (Mist) 49.9 g {no_black}",
    "Base inks alone {no_black}",
  ]
}
