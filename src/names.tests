// Respells names at random, wherever they're written or typed, and expects the same shop.
import random { Rng }
import ./plain_shop { pick }
import ./sheets { Sheet, Sheets }

// Each name in it has more than one word.
const tidy = Sheets {
  inks: "ink,grams\nMixing White,900\nDeep Sea Blue,50\nDeepSea Blue,7\n",
  recipes: """
    recipe,ink,parts
    Pale Sky,Mixing White,9
    Très Bleu,DeepSea Blue,1
    Pale Sky,Deep Sea Blue,1
    Très Bleu,Deep Sea Blue,3
    """,
  swatches: """
    recipe,fabric,color
    Pale Sky,Black cotton,60 -10 -30
    Pale Sky,Black cotton mesh,55 -10 -30
    Très Bleu,Black cotton,30 10 -50
    """,
  tubs: "tub,recipe,grams\nTop shelf,Pale Sky,250.5\nTop shelf 2,Très Bleu,10\n",
}

const spaces: List<Text> = [" ", "\t", "\u{a0}", "\u{202f}", "\u{2007}", "\u{2009}", "\u{3000}"]

fn gap(edit rng: Rng, least: Int) -> Text {
  var run = ""
  for _ in 0..least + rng.below(3) { run.add(pick(edit rng, spaces)) }
  run
}

fn respelled(name: Str, edit rng: Rng) -> Text {
  var spelling = gap(edit rng, 0)
  for at, word in name.split(' ').list() {
    if at > 0 { spelling.add(gap(edit rng, 1)) }
    spelling.add(pick(edit rng, [Text(word), word.upper_ascii(), word.lower_ascii()]))
  }

  spelling + gap(edit rng, 0)
}

// The names are in all but the last column.
fn untidy(edit rng: Rng) -> Sheets {
  var texts = tidy
  for sheet in Sheet.all {
    var text = ""
    for line in tidy.text(sheet).lines() {
      cells = line.split(',').list()
      for cell in cells[..cells.size - 1] { text.add("{respelled(cell, edit rng)},") }
      text.add("{cells[cells.size - 1]}\n")
    }

    texts.text(sheet) = text
  }

  texts
}

test "however its names are spaced or cased, it's the same shop" (seed: u64) {
  var rng = random.new(seed)
  (found, wanted) = (untidy(edit rng).to_shop(), tidy.to_shop())
  expect found.inks.map(ink => ink.stock) == [900, 50, 7]
  expect found.recipes.map(recipe => recipe.formula) == wanted.recipes.map(recipe => recipe.formula)
  expect found.tubs.map(tub => tub.recipe) == [0, 1]
  expect found.fabrics().map(((_, count)) => count) == [2, 1]
  expect found.find_recipe(respelled("Très Bleu", edit rng)) == 1
  expect found.find_fabric(respelled("Black cotton mesh", edit rng)) == found.fabrics()[1].0
}

test "however a tub is named, its leftover is added to it, and only its weight is rewritten" (
  seed: u64,
) {
  var rng = random.new(seed)
  texts = untidy(edit rng)
  var stocked = texts.to_shop()
  expect stocked.put_away(0, 5, respelled("Top shelf", edit rng)) == 0
  expect texts.with_stock_of(stocked) == Sheets { ..texts, tubs: texts.tubs.replace("250", "255") }
}

test "a row that's given again in another spelling is given twice" (seed: u64, sheet: Sheet) {
  var rng = random.new(seed)
  var texts = tidy
  again = copy untidy(edit rng).text(sheet).lines()[1]
  texts.text(sheet).add("\n{again}")
  expect texts.to_shop() fails sheets.Mistake { message, .. }
    and (message.contains("listed twice") or message.contains("already has"))
}
