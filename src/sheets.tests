import random { Rng }

const good = Sheets {
  inks: "ink,grams\nWhite,1.5kg\nBlue,0\n",
  recipes: "recipe,ink,parts\nSky,White,90\nSnow,White,1\nSky,Blue,10.5\n",
  swatches: "recipe,fabric,color\nSky,Black,60 -10 -30\nSky,White,#88ccff\nSnow, black ,90 0 0\n",
  tubs: "tub,recipe,grams\nT1,sky,250.5\n",
}

fn mistake_in(texts: Sheets) -> Mistake? {
  _ = texts.to_shop() catch mistake { return mistake }
  none
}

// Returns what's reported when a row is added to a sheet.
fn complaint(sheet: Sheet, row: Str) -> Text {
  var changed = good
  match sheet {
    :inks => changed.inks.add(row)
    :recipes => changed.recipes.add(row)
    :swatches => changed.swatches.add(row)
    :tubs => changed.tubs.add(row)
  }

  mistake = mistake_in(changed) else return "none"
  "{mistake.sheet.file()} {mistake.row}: {mistake.message}"
}

// Returns the recipe and the lightness of each swatch on a fabric.
fn darkest_first(loaded: Shop, fabric: Str) -> List<(Int, F64)> {
  loaded.closest(color.Lab { lightness: 0.0, a: 0.0, b: 0.0 }, fabric)
    .map(found => (Int(found.swatch.recipe), found.swatch.color.lightness.round()))
}

test "the sheets are joined by name, whatever its case" {
  loaded = good.to_shop()
  expect loaded.inks == [Ink { name: "White", stock: 1500 }, Ink { name: "Blue", stock: 0 }]
  expect loaded.recipes[0].formula.ingredients
    == [Ingredient { ink: 0, parts: 900_000 }, Ingredient { ink: 1, parts: 105_000 }]
  expect loaded.fabrics() == [("Black", 2), ("White", 1)]
  expect darkest_first(loaded, "Black") == [(0, 60.0), (1, 90.0)]
  expect darkest_first(loaded, "White") == [(0, 79.0)]
  expect loaded.tubs[0].leftover == Leftover { formula: loaded.recipes[0].formula, weight: 250.5 }
}

test "each tub has its own name, recipe and weight" {
  loaded = Sheets { ..good, tubs: "tub,recipe,grams\nT1,Snow,5\nT2,Sky,7\nT3,snow,0" }.to_shop()
  expect loaded.tubs.map(tub => (tub.name, loaded.recipes[tub.recipe].name, tub.leftover.weight))
    == [("T1", "Snow", 5), ("T2", "Sky", 7), ("T3", "Snow", 0)]
  expect loaded.tubs.map(tub => tub.leftover.formula.ingredients.size) == [1, 2, 1]
}

test "a spreadsheet's habits are accepted" {
  inks = "\u{feff}Notes;Grams ;INK\r\nnew drum;1500;White\r\n;;\r\n;0;\"Blue\"\r\n"
  expect Sheets { ..good, inks }.to_shop() == good.to_shop()
}

test "a blank row is ignored, even above the headings" {
  inks = each(",\nink,grams\nWhite,1500\nBlue,0", "ink,grams\nWhite,1500\n \nBlue,0")
  expect Sheets { ..good, inks }.to_shop() == good.to_shop()
}

test "other columns are ignored, whatever their headings" {
  inks = each(
    "ink,grams,Notes,Notes\nWhite,1500,,\nBlue,0,,",
    "ink,grams,maker; code; lot; date\nWhite,1500,Rio; 110\nBlue,0,Rio; 240",
  )
  expect Sheets { ..good, inks }.to_shop() == good.to_shop()
}

test "a mistake is reported in the row that a spreadsheet shows it in" {
  (inks, row) = each(("\n\nink,gram", 3), ("ink,grams,note\nWhite,1,\"a\nb\nc\"\nBlue,1,5,", 3))
  expect mistake_in(Sheets { ..good, inks })?.row == row
}

const remarks: List<Text> = [
  "",
  " ",
  "Notes",
  "notes",
  "a; b; c; d",
  "a, b, c, d",
  "a\tb",
  "a\nb",
  `5"`,
]

// Writes a table as a spreadsheet might, with other columns and blank rows anywhere. Returns the
// text and the number of each of the table's rows.
fn with_clutter<n>(cells: [[Str; n]], edit rng: Rng) -> (Text, List<Int>) {
  separator: csv.Separator = match rng.below(3) {
    0 => ','
    1 => ';'
    else => '\t'
  }

  var columns: List<Int?> = List.filled_by(n, at => some(at)), numbers = List<Int>(), written = 0
  columns.grow_by(rng.below(4), none)
  rng.shuffle(edit columns)

  var writer = csv.Writer.for_programs(separator)
  for row in cells {
    for _ in 0..rng.below(3) {
      writer.write_row(List.filled(1 + rng.below(columns.size), Text(" ".repeat(rng.below(2)))))
      written += 1
    }

    for column in columns {
      writer.write_cell(if column is some(at) { row[at] } else { remarks[rng.below(remarks.size)] })
    }

    writer.end_row()
    written += 1
    numbers.push(written)
  }

  (writer.take_text(), numbers)
}

test "blank rows and other columns never change the shop" (seed: u64) {
  var rng = random.new(seed)
  (inks, _) = with_clutter([["ink", "grams"], ["White", "1500"], ["Blue", "0"]], edit rng)
  expect Sheets { ..good, inks }.to_shop() == good.to_shop()
}

test "blank rows and other columns never put a mistake in the wrong row" (seed: u64) {
  var rng = random.new(seed)
  (inks, numbers) = with_clutter([["ink", "grams"], ["White", "1500"], ["Blue", "0"]], edit rng)
  for (right, wrong, at) in [("grams", "gram", 0), ("1500", "lots", 1), ("Blue", `Bl"ue`, 2)] {
    expect mistake_in(Sheets { ..good, inks: inks.replace(right, wrong) })?.row == numbers[at]
  }
}

test "cells may be separated by tabs" {
  expect Sheets { ..good, recipes: good.recipes.replace(",", "\t") }.to_shop() == good.to_shop()
}

test "parts are kept exactly, from the least to the most" {
  recipes = "recipe,ink,parts\nSky,White,12.3456\nSky,Blue,0.0001\nSnow,White,10000000"
  loaded = Sheets { ..good, recipes }.to_shop()
  expect loaded.recipes[0].formula.ingredients.map(ingredient => ingredient.parts) == [123_456, 1]
  expect loaded.recipes[1].formula.total == 100_000_000_000
}

test "a shop may have no tubs, but needs a swatch" {
  expect Sheets { ..good, tubs: "tub,recipe,grams" }.to_shop().tubs.is_empty()
  expect Sheets { ..good, swatches: "recipe,fabric,color" }.to_shop() fails Mistake {
    sheet: :swatches,
    ..,
  }
}

test "a missing column is named" {
  expect Sheets { ..good, inks: each("", "name,grams\nWhite,1") }.to_shop() fails Mistake {
    sheet: :inks,
    row: 1,
    message: `there's no column headed "ink"`,
  }
}

test "a name that isn't defined is refused" {
  expect complaint(:recipes, "Sky,Bleu,1") == `recipes.csv 5: "Bleu" isn't in inks.csv`
  expect complaint(:swatches, "Sea,Red,1 1 1") == `swatches.csv 5: "Sea" isn't in recipes.csv`
  expect complaint(:tubs, "T2,Sea,1") == `tubs.csv 3: "Sea" isn't in recipes.csv`
}

test "nothing can be given twice" {
  expect complaint(:inks, "white,1") == `inks.csv 4: "white" is listed twice`
  expect complaint(:recipes, "Sky,Blue,1") == `recipes.csv 5: "Sky" already has "Blue"`
  expect complaint(:swatches, "Sky,BLACK,1 1 1")
    == `swatches.csv 5: "Sky" already has a color on "Black"`
  expect complaint(:tubs, "T1,Sky,1") == `tubs.csv 3: "T1" is listed twice`
}

test "a column can't be given twice" {
  expect Sheets { ..good, inks: "ink,grams,Grams\nWhite,1,2\nBlue,1,2" }.to_shop() fails Mistake {
    sheet: :inks,
    row: 1,
    ..,
  }
}

test "a color with no fabric is refused, and not given to the one above" {
  expect complaint(:swatches, "Snow,,90 0 0") == `swatches.csv 5: "fabric" is blank`
}

test "a bad number or color is refused" {
  expect complaint(:inks, "Red,-5").starts_with(`inks.csv 4: "-5" should be a weight`)
  expect complaint(:recipes, "Snow,Blue,{each("0", "-1", "0.00001", "1e8")}").contains("should be")
  expect complaint(:recipes, "Snow,Blue,10000000").contains("more than 10,000,000")
  expect complaint(:swatches, "Snow,Red,white").contains("should be L*a*b*")
  expect complaint(:tubs, "T2,Sky,1,500").starts_with("tubs.csv 3: ")
}

test "between semicolons, 1.250 is refused, since it may mean 1250" {
  recipes = "recipe;ink;parts\nSky;White;1.250\nSky;Blue;250\nSnow;White;1"
  expect mistake_in(Sheets { ..good, recipes })?.row == 2
  expect mistake_in(Sheets { ..good, inks: "ink;grams\nWhite;900\nBlue;5.000" })?.row == 3
}

test "between commas or tabs, 1.250 is read as 1.25" {
  recipes = "recipe|ink|parts\nSky|White|1.250\nSnow|White|1".replace("|", each(",", "\t"))
  expect Sheets { ..good, recipes }.to_shop().recipes[0].formula.total == 12_500
  expect complaint(:inks, "Red,1.250").ends_with("to 0.1 g")
}

test "a point that can only be a decimal point is still read between semicolons" {
  parts = each("12.5", "12.25", "0.125", "1.2500", "1250.125")
  recipes = "recipe;ink;parts\nSky;White;{parts}\nSnow;White;1"
  expect Sheets { ..good, recipes }.to_shop()
    == Sheets { ..good, recipes: recipes.replace(";", ",") }.to_shop()
  expect Sheets { ..good, inks: "ink;grams\nWhite;1.500 kg\nBlue;0.0" }.to_shop() == good.to_shop()
}

type Whole = Int where 1 <= it <= 999_999

test "a number with a mark between its thousands is never read as another" (number: Whole) {
  (separator, mark) = each((";", "."), (";", ","), (";", " "), (";", "'"), (",", ","), ("\t", ","))
  cell = number.with_commas().replace(",", mark)
  weight = "{cell}{each("", " g", "G")}"
  changed = each(
    Sheets { ..good, inks: "ink|grams\nWhite|\"{weight}\"\nBlue|0".replace("|", separator) },
    Sheets { ..good, tubs: "tub|recipe|grams\nT1|Sky|\"{weight}\"".replace("|", separator) },
    Sheets {
      ..good,
      recipes: "recipe|ink|parts\nSky|White|\"{cell}\"\nSnow|White|1".replace("|", separator),
    },
  )

  // It's refused, or else it's short enough to have no mark.
  expect (mistake_in(changed) is none) == (number < 1000)
}

test "no row can crash the reader" (sheet: Sheet, cells: List<Text>) {
  _ = complaint(sheet, cells.join(","))
}

// Returns `texts` with the stock that these other sheets have.
fn restocked(texts: Sheets, inks: Str, tubs: Str) -> Sheets {
  other = Sheets { ..texts, inks: "ink,grams\n{inks}", tubs: "tub,recipe,grams\n{tubs}" }
  texts.with_stock_of(other.to_shop())
}

test "a changed weight is in grams with one decimal, and the others stay as they were written" {
  expect good.with_stock_of(good.to_shop()) == good
  expect restocked(good, "White,1500\nBlue,10000kg", "T1,Sky,7") == Sheets {
    ..good,
    inks: "ink,grams\nWhite,1.5kg\nBlue,10000000.0\n",
    tubs: "tub,recipe,grams\nT1,sky,7.0\n",
  }
}

test "quotes, spaces and mixed line endings stay" {
  inks = "\u{feff}\"Grams\", ink \r\n\n\"1500\", white\n,\r\n 0 ,\"Blue\""
  expect restocked(Sheets { ..good, inks }, "White,0\nBlue,0", "T1,Sky,250.5").inks
    == inks.replace("1500", "0.0")
}

test "a tub's row is removed, and the blank rows around it stay" {
  (rows_before, rows_after) = each(
    ("|T1,Sky,1|T2,Sky,2|", "|T1,Sky,1|"),
    ("|T2,Sky,2||T1,Sky,1", "||T1,Sky,1"),
    ("|T1,Sky,1|T2,Sky,2", "|T1,Sky,1"),
    ("|T1,Sky,1|,,|T2,Sky,2", "|T1,Sky,1|,,"),
    ("|T1,Sky,1||T2,Sky,2", "|T1,Sky,1||"),
    ("|T1,Sky,1|||T2,Sky,2", "|T1,Sky,1|||"),
  )
  ending = each("\n", "\r\n")
  texts = Sheets { ..good, tubs: "tub,recipe,grams{rows_before}".replace("|", ending) }
  expect restocked(texts, "White,1500\nBlue,0", "T1,Sky,1").tubs
    == "tub,recipe,grams{rows_after}".replace("|", ending)
}

test "whatever else is in the sheets, only the changed weights are rewritten" (seed: u64) {
  var rng = random.new(seed)
  (inks, _) = with_clutter([["ink", "grams"], ["White", "1500"], ["Blue", "2 kg"]], edit rng)
  (tubs, _) =
    with_clutter([["tub", "recipe", "grams"], ["T1", "Sky", "77"], ["T2", "Sky", "88"]], edit rng)
  expect restocked(Sheets { ..good, inks, tubs }, "White,3\nBlue,2000", "T1,Sky,77\nT2,Sky,0.1")
    == Sheets { ..good, inks: inks.replace("1500", "3.0"), tubs: tubs.replace("88", "0.1") }
}

test "whatever else is in the sheet, only a used-up tub's row is removed" (seed: u64) {
  var rng = random.new(seed)
  (tubs, numbers) =
    with_clutter([["tub", "recipe", "grams"], ["T1", "Sky", "7"], ["T2", "Sky", "8"]], edit rng)
  (left, gone) = each(("T2,Sky,8", 1), ("T1,Sky,7", 2))

  // Only rows end in CR LF here, since a remark's line break is LF.
  var lines = tubs.split_text("\r\n").list()
  _ = lines.remove(numbers[gone] - 1)
  expect restocked(Sheets { ..good, tubs }, "White,1500\nBlue,0", left).tubs == lines.join("\r\n")
}

test "an empty tub that takes another recipe changes in those two cells" {
  texts = Sheets { ..good, tubs: "grams;note;tub;recipe\n0;cracked; t1 ;\"sky\"" }
  expect restocked(texts, "White,1500\nBlue,0", "t1,Snow,5").tubs
    == "grams;note;tub;recipe\n5.0;cracked; t1 ;\"Snow\""
}

test "a new row comes last, is blank in other columns, and ends as the others do" {
  (before, added) = each(
    ("tub,recipe,grams\n,,\n", "T1,Sky,5.0\n"),
    ("note;grams;tub;;recipe\r\nwashed;;;;", "\r\n;5.0;T1;;Sky"),
    ("tub\trecipe\tgrams", "\nT1\tSky\t5.0"),
  )
  expect restocked(Sheets { ..good, tubs: before }, "White,1500\nBlue,0", "T1,Sky,5").tubs
    == "{before}{added}"
}

test "a tub's name reads back as it was typed, whatever else is in the sheet" (
  seed: u64,
  typed: Text,
) {
  var rng = random.new(seed)
  (tubs, _) = with_clutter([["tub", "recipe", "grams"], ["T1", "Sky", "7"]], edit rng)
  texts = Sheets { ..good, tubs }
  var stocked = texts.to_shop()
  name = "{remarks[rng.below(remarks.size)]}{each("", "=", "'", "\u{feff}", "|")}{typed}"
  _ = stocked.put_away(0, 5, name) catch :blank_name { return }
  changed = texts.with_stock_of(stocked)
  expect changed.to_shop() == stocked
  if stocked.tubs.size == 2 {
    expect changed.tubs.starts_with(tubs) and stocked.tubs[1].name == unicode.trim(name)
  }
}
