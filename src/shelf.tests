import ./helpers { formula_of }
import ./mix { Leftover }
import ./shop { Recipe, Tub }

fn shop_with(stocks: [Grams], tubs: [(List<Int>, Grams)]) -> Shop {
  recipes = tubs.map(((parts, _)) => Recipe { name: "recipe", row: 2, formula: formula_of(parts) })
  filled = List.filled_by(tubs.size, at => {
    leftover = Leftover { formula: recipes[at].formula, weight: tubs[at].1 }
    Tub { name: "tub", recipe: at, leftover }
  })

  Shop.new(stocks.map(stock => Ink { name: "ink", stock }), recipes, swatches: [], tubs: filled)
}

// Returns the tub and the obstacles that the list gives for 100 g, or none if that can be made.
fn reason(stocked: Shop, recipe: Formula) -> (Size?, List<(InkId, Obstacle)>)? {
  :blocked(way) = supply(stocked, recipe, 100) else return none
  (way.tub, way.obstacles)
}

test "exactly enough ink is enough, and 0.1 g less isn't" {
  recipe = formula_of([3, 1])
  expect supply(shop_with([75, 25], []), recipe, 100) == :fresh
  expect reason(shop_with([75, 24.9], []), recipe) == (none, [(1, :short_by(0.1))])
}

test "a leftover can make up for an ink that has run out" {
  expect supply(shop_with([75, 0], [([1, 1], 50)]), formula_of([3, 1]), 100) == :with_leftover
}

test "rounding doesn't ask for an ink that has run out, when a tub has plenty of it" {
  stocked = shop_with([5000, 0], [([0, 1], 900)])
  recipe = formula_of([1, 2])
  expect supply(stocked, recipe, each(100, 100.1, 100.2)) == :with_leftover

  plan = ways(stocked, recipe, 100)[0].plan
  expect plan.from_leftover == 66.6
  expect plan.additions.map(addition => addition.weight) == [33.4, 0]
}

test "a leftover doesn't count if what it needs added isn't there" {
  stocked = shop_with([75, 0], [([1, 1], 40)])
  expect reason(stocked, formula_of([3, 1])) == (0, [(1, :short_by(5))])
}

test "a batch can't be made if one of its inks would be too little to weigh" {
  recipe = formula_of([9999, 1])
  expect reason(shop_with([5000, 5], []), recipe) == (none, [(1, :too_little)])
  expect supply(shop_with([5000, 5], []), recipe, 1000) == :fresh
  expect supply(shop_with([0, 0], [([9999, 1], 100)]), recipe, 100) == :with_leftover
}

test "ways that can be made come first, and then those that use more leftover" {
  stocked = shop_with([1000, 10, 1000], [([1], 70), ([1, 1], 30), ([1, 1, 1], 500), ([1, 1], 40)])
  expect ways(stocked, formula_of([3, 1]), 100).map(way => way.tub) == [3, 1, 0, none]
}

fn order_of(stocked: Shop, parts: [Int]) -> List<Size?> {
  ways(stocked, formula_of(parts), 100).map(way => way.tub)
}

test "a way's shortages are added up, so two small ones can lack more than one larger one" {
  // Tub 0 is used more, and leaves two inks 20 g short. Tub 1 leaves one ink 25 g short.
  stocked = shop_with([0, 0, 100], [([1, 1, 8], 50), ([1], 25)])
  expect order_of(stocked, [1, 1, 2]) == [1, 0, none]
}

test "an ink that's too little to weigh lacks as much as one that's 0.1 g short" {
  // Tub 0 has none of the last ink, which rounds to nothing. Tub 1 has some, but leaves the first
  // ink 0.1 g short. So they tie, and the one that's used more comes first.
  for (weight, first) in [(Grams(20), 0), (Grams(5), 1)] {
    stocked = shop_with([49.9, 50, 5], [([1], weight), ([0, 1000, 1], 10)])
    expect order_of(stocked, [5000, 4999, 1])[0] == first
  }
}

test "ways that lack the same go by the leftover that they use, and then by the order of the tubs" {
  stocked = shop_with([1000, 0], [([1], 10), ([1], 30), ([1], 10), ([1], 30)])
  expect order_of(stocked, [1, 1]) == [1, 3, 0, 2, none]
  expect reason(stocked, formula_of([1, 1])) == (1, [(1, :short_by(50))])
}

type Few = Int where 1 <= it <= 9
type Little = Grams where it <= 60

test "the list and the opened recipe agree" (stocks: [Little; 2], tubs: List<([Few; 2], Little)>) {
  stocked = shop_with(stocks, tubs.map(((parts, weight)) => (copy parts[..], weight)))
  recipe = formula_of([2, 1])
  best = ways(stocked, recipe, 60)[0]
  match supply(stocked, recipe, 60) {
    :with_leftover => expect best.obstacles.is_empty() and best.tub is not none
    :fresh => expect best.obstacles.is_empty() and best.tub is none
    :blocked(way) => expect not best.obstacles.is_empty() and way == best
  }
}
