// A small shop, and a slow, plain version of the rules to compare the program with.
// It mustn't call the program's mixing, stock or ranking code. Weights are in tenths of a gram.
import random { Rng }
import ./color { Difference, Lab }
import ./sheets { Sheets }

pub data PlainSwatch { recipe: Int, fabric: Text, hex: Text }
pub data PlainTub { name: Text, recipe: Int, weight: Int }

// Each recipe is its inks and their parts, in the order that they're written.
pub data PlainShop {
  stocks: List<Int>,
  recipes: List<List<(Int, Int)>>,
  swatches: List<PlainSwatch>,
  tubs: List<PlainTub>,
  recipe_order: List<Int> = [0, 1, 2, 3, 4],  // in recipes.csv
}

// There are few enough of these to tie, and they fall under each of the closeness words.
pub const palette: List<Text> = ["#008080", "#018181", "#088686", "#109090", "#2070a0", "#c04040"]

const fabrics: List<Text> = ["White", "Black", "Black mesh"]

pub fn pick<T: Copy>(edit rng: Rng, choices: [T]) -> T { choices[rng.below(choices.size)] }

pub fn random_shop(edit rng: Rng) -> PlainShop {
  var made = PlainShop { stocks: [], recipes: [], swatches: [], tubs: [] }
  for _ in 0..4 { made.stocks.push(pick(edit rng, [0, 5, 20, 50, 100, 999])) }
  for recipe in 0..5 {
    var inks: List<Int> = [0, 1, 2, 3]
    rng.shuffle(edit inks)
    made.recipes.push(inks[..1 + rng.below(4)].map(ink => (ink, pick(edit rng, [1, 1, 2, 3, 9]))))
    is_measured = rng.below(5) > 0
    for fabric in fabrics {
      if made.swatches.is_empty() or (is_measured and rng.below(4) > 0) {
        made.swatches.push(PlainSwatch { recipe, fabric, hex: pick(edit rng, palette) })
      }
    }
  }

  rng.shuffle(edit made.swatches)
  for at in 0..rng.below(5) {
    made.tubs.push(PlainTub {
      name: "Tub{at}",
      recipe: rng.below(5),
      weight: pick(edit rng, [0, 1, 7, 30, 100]),
    })
  }

  made
}

// Returns the shop after the printer has edited some of its sheets, or none of them.
pub fn PlainShop.edited(self, edit rng: Rng) -> PlainShop {
  other = random_shop(edit rng)
  var made = copy self
  if rng.below(3) == 0 { made.stocks = other.stocks }
  if rng.below(3) == 0 { made.tubs = other.tubs }
  if rng.below(4) == 0 { made.recipes = other.recipes }
  if rng.below(3) == 0 { rng.shuffle(edit made.recipe_order) }
  match rng.below(6) {
    0 => made.swatches = other.swatches
    1 => for edit swatch in made.swatches { swatch.fabric = swatch.fabric.upper_ascii() }
    2 if @fabrics().size > 1 => {
      dropped = pick(edit rng, @fabrics())
      made.swatches.retain(swatch => swatch.fabric != dropped)
    }
    else => {}
  }

  made
}

pub fn written(tenths: Int) -> Text { "{tenths / 10}.{tenths % 10} g" }

pub fn PlainShop.to_sheets(self) -> Sheets {
  var texts = Sheets {
    inks: "ink,grams\n",
    recipes: "recipe,ink,parts\n",
    swatches: "recipe,fabric,color\n",
    tubs: "tub,recipe,grams\n",
  }

  for ink, stock in @stocks { texts.inks.add("Ink{ink},{written(stock)}\n") }
  for recipe in @recipe_order {
    for (ink, parts) in @recipes[recipe] { texts.recipes.add("Mix{recipe},Ink{ink},{parts}\n") }
  }

  for swatch in @swatches {
    texts.swatches.add("Mix{swatch.recipe},{swatch.fabric},{swatch.hex}\n")
  }

  for tub in @tubs {
    texts.tubs.add("{tub.name},Mix{tub.recipe},{written(tub.weight)}\n")
  }

  texts
}

pub fn PlainShop.fabrics(self) -> List<Text> {
  var seen = List<Text>()
  for swatch in @swatches { _ = seen.push_unique(swatch.fabric) }
  seen
}

// Returns the line about recipes that have neither a swatch nor a tub, if there are any.
pub fn PlainShop.misspelled(self) -> Text? {
  unused = @recipe_order.filter(recipe => {
    @swatches.all(swatch => swatch.recipe != recipe) and @tubs.all(tub => tub.recipe != recipe)
  })

  named = copy try unused.sorted_by(recipe => @recipes[recipe].size).first()
  row = 1
    + (@to_sheets().recipes.lines().find_where(line => line.starts_with("Mix{named},"))
      else panic("it has no row"))
  more = if unused.size > 1 { ", +{unused.size - 1} more" } else { "" }
  "Misspelled? Mix{named} (recipes.csv, row {row}) has no swatch or tub{more}"
}

// Colors come from the program's own module, which color.tests compares with published values.
pub fn lab(hex: Str) -> Lab { color.parse_measured(hex) else panic("{hex} isn't a color") }

pub fn distance(one: Str, other: Str) -> Difference { color.difference(lab(one), lab(other)) }

pub fn PlainShop.ranking(self, wanted: Str, fabric: Str) -> List<PlainSwatch> {
  @swatches
    .filter(swatch => swatch.fabric == fabric)
    .sorted_by(swatch => distance(wanted, swatch.hex).units)
}

fn PlainShop.parts(self, recipe: Int, ink: Int) -> Int {
  @recipes[recipe].sum(((each_ink, parts)) => if each_ink == ink { parts } else { 0 })
}

fn PlainShop.total(self, recipe: Int) -> Int { @recipes[recipe].sum(((_, parts)) => parts) }

// Returns how much more of an ink the batch needs than `used` of the recipe `start` brings, times
// the totals of both recipes. It's negative if some would have to be taken out.
fn PlainShop.lack(self, ink: Int, recipe: Int, batch: Int, start: Int, used: Int) -> Int {
  batch * @parts(recipe, ink) * @total(start) - used * @parts(start, ink) * @total(recipe)
}

fn PlainShop.fits(self, recipe: Int, batch: Int, start: Int, used: Int) -> Bool {
  [0, 1, 2, 3].all(ink => @lack(ink, recipe, batch, start, used) >= 0)
}

pub data PlainLine { ink: Int, weight: Int, is_half_in_tub: Bool }

pub data PlainWay {
  tub: Int?,
  used: Int,
  lines: List<PlainLine>,
  problems: List<Text>,
  missing: Int,
}

fn PlainShop.way(self, recipe: Int, batch: Int, tub: Int?, used: Int) -> PlainWay {
  start = if tub is some(at) { @tubs[at].recipe } else { recipe }
  scale = @total(recipe) * @total(start)
  lacks = @recipes[recipe].map(((ink, _)) => @lack(ink, recipe, batch, start, used))
  spare = batch - used - lacks.sum(lack => lack / scale)
  rounded_up = List
    .filled_by(lacks.size, at => at)
    .filter(at => lacks[at] % scale > 0)
    .sorted_by(at => (lacks[at] / scale == @stocks[@recipes[recipe][at].0], -(lacks[at] % scale)))

  var lines = List<PlainLine>(), problems = List<Text>(), missing = 0
  for at, (ink, _) in @recipes[recipe] {
    weight = lacks[at] / scale + if rounded_up[..spare].has(at) { 1 } else { 0 }
    is_half_in_tub = 2 * lacks[at] <= @lack(ink, recipe, batch, start, used: 0)
    lines.push(PlainLine { ink, weight, is_half_in_tub })
    if weight > @stocks[ink] {
      problems.push("{written(weight - @stocks[ink])} short of Ink{ink}")
      missing += weight - @stocks[ink]
    }

    if weight == 0 and not is_half_in_tub {
      problems.push("too little Ink{ink} to weigh")
      missing += 1
    }
  }

  PlainWay { tub, used, lines, problems, missing }
}

pub fn PlainShop.ways(self, recipe: Int, batch: Int) -> List<PlainWay> {
  var found: List<PlainWay> = [@way(recipe, batch, tub: none, used: 0)]
  for at, tub in @tubs {
    var used = tub.weight
    while not @fits(recipe, batch, tub.recipe, used) { used -= 1 }
    if used > 0 { found.push(@way(recipe, batch, at, used)) }
  }

  found.sorted_by(way => (way.missing, -way.used))
}

// Returns the smallest batch that takes all of a tub. Some of it has to fit in the recipe.
pub fn PlainShop.batch_for_all(self, recipe: Int, tub: PlainTub) -> Int {
  var batch = 1
  while not @fits(recipe, batch, tub.recipe, tub.weight) { batch += 1 }
  batch
}

pub fn PlainShop.record(edit self, way: PlainWay) {
  for line in way.lines { @stocks[line.ink] -= line.weight }
  at = way.tub else return
  @tubs[at].weight -= way.used
  if @tubs[at].weight == 0 { _ = @tubs.remove(at) }
}

// Returns the tub's own name, or none if it holds another recipe.
pub fn PlainShop.keep(edit self, recipe: Int, weight: Int, name: Str) -> Text? {
  for edit tub in @tubs {
    if tub.name.lower_ascii() == name.lower_ascii() {
      if tub.weight > 0 and tub.recipe != recipe { return none }
      (tub.recipe, tub.weight) = (recipe, tub.weight + weight)
      return tub.name
    }
  }

  @tubs.push(PlainTub { name, recipe, weight })
  name
}
