import ./formula { Ingredient }
import ./helpers { formula_of }

const plenty = List.filled(3, Ink { name: "ink", stock: 10_000_000 })

fn Mix.weights(self) -> List<Grams> { @additions.map(addition => addition.weight) }

test "a recipe is scaled up or down to the batch" {
  expect fresh(formula_of([60, 30, 10]), 2500, plenty).weights() == [1500, 750, 250]
  expect fresh(formula_of([6000, 3000, 1000]), 5, plenty).weights() == [3, 1.5, 0.5]
}

test "thirds still add up" {
  expect fresh(formula_of([1, 1, 1]), 100, plenty).weights().sorted() == [33.3, 33.3, 33.4]
}

test "the largest batch of the largest recipe is exact" {
  mix = fresh(formula_of([99_999_999_000, 1000]), 10_000_000, plenty)
  expect mix.weights() == [9_999_999.9, 0.1]
}

fn tub(parts: [Int], weight: Grams) -> Leftover { Leftover { formula: formula_of(parts), weight } }

// Returns how much of the leftover is used, and what's added to it.
fn plan(parts: [Int], batch: Batch, leftover: Leftover) -> (Grams, List<Grams>)? {
  mix = try from_leftover(formula_of(parts), batch, leftover, plenty)
  (mix.from_leftover, mix.weights())
}

test "a leftover is topped up with what it lacks" {
  expect plan([60, 30, 10], 1000, tub([1, 1], 400)) == (400, [400, 100, 100])
}

test "a leftover with even a trace of a foreign ink isn't offered" {
  expect plan([60, 40], 1000, tub([6_000_000, 4_000_000, 1], 400)) is none
}

test "only part of a leftover is used if all of it would bring too much of an ink" {
  expect plan([90, 10], 1000, tub([1, 1], 400)) == (200, [800, 0])
}

test "a leftover of the same recipe needs nothing added, however it's written" {
  expect plan([1, 1, 1], 100, tub([7, 7, 7], 400)) == (100, [0, 0, 0])
}

test "an empty tub isn't offered, nor one of which less than 0.1 g fits" {
  expect plan([1, 1], 100, tub([1, 1], 0)) is none
  expect plan([9999, 1], 100, tub([0, 1], 400)) is none
}

test "the inks of a leftover may be listed in another order" {
  var backward = Formula.new(Ingredient { ink: 1, parts: 3 })
  backward.add(Ingredient { ink: 0, parts: 1 })
  expect plan([1, 1], 1000, Leftover { formula: backward, weight: 400 }) == (400, [400, 200])
}

test "the largest leftover goes into the largest batch" {
  leftover = tub([50_000_000_000, 50_000_000_000], 10_000_000)
  expect plan([75_000_000_000, 25_000_000_000], 10_000_000, leftover) == (5_000_000, [5_000_000, 0])
}

test "no batch uses up a leftover that's foreign, empty or far too strong" {
  expect batch_to_use_up(formula_of([1]), tub([1, 1], 5)) is none
  expect batch_to_use_up(formula_of([1]), tub([1], 0)) is none
  expect batch_to_use_up(formula_of([99_999_999_999, 1]), tub([0, 1], 10_000_000)) is none
}

type Few = Int where 1 <= it <= 200
type Small = Batch where it <= 5000

test "the batch to use up a tub is the least that does" (
  wanted: [Few; 3],
  held: [Few; 2],
  weight: Small,
) {
  leftover = tub(held, weight)
  batch = batch_to_use_up(formula_of(wanted), leftover) else panic("there's such a batch")
  expect plan(wanted, batch, leftover) is some((used, _)) and used == weight
  if batch > 0.1 and plan(wanted, batch - 0.1, leftover) is some((less, _)) { expect less < weight }
}

test "pouring out a plan gives the recipe" (
  wanted: [Few; 3],
  held: [Few; 3],
  weight: Small,
  batch: Small,
) {
  (used, added) = plan(wanted, batch, tub(held, weight)) else return
  for ink in 0..3 {
    poured = F64(added[ink].units) + F64(used.units) * F64(held[ink]) / F64(held.sum())
    expect (poured - F64(batch.units) * F64(wanted[ink]) / F64(wanted.sum())).abs() < 1.0
  }
}
