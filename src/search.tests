import ./helpers { sample }

fn teal_on(fabric: Str, batch: Batch) -> Search {
  wanted = Wanted { name: "teal", color: color.parse_wanted("teal") else panic("that's a color") }
  Search.new(Frozen.of(sample.to_shop()), Job { wanted, batch, fabric }, is_makeable_only: false)
}

fn Search.names(self) -> List<Text> {
  @listings.value.map(listing => copy @recipe_of(listing.found.swatch).name)
}

test "each result says whether it can be made" {
  search = teal_on("Black", 500)
  expect search.names() == ["Lagoon", "Harbor", "Sky", "Rose"]
  expect search.listings.value[0].supply is :blocked(way)
    and way.obstacles == [(2, :short_by(116.7))]
  expect search.listings.value[1].supply == :with_leftover
}

test "hiding what can't be made keeps the same recipe selected" {
  var search = teal_on("Black", 500)
  search.selected = 2
  search.toggle_makeable_only()
  expect search.names() == ["Harbor", "Sky", "Rose"] and search.selected == 1
}

test "a new amount changes what can be made" {
  var search = teal_on("Black", 500)
  search.toggle_makeable_only()
  search.set_batch(150)
  expect search.names() == ["Lagoon", "Harbor", "Sky", "Rose"] and search.selected == 1
  search.set_batch(50_000)
  expect search.names().is_empty() and search.selected == 0
}

test "a recipe stays open, with its own weights, when a new amount hides it from the list" {
  var search = teal_on("Black", 500)
  search.toggle_makeable_only()
  search.open_selected()
  search.set_batch(1100)
  expect search.names() == ["Sky", "Rose"] and search.selected == 0

  open = search.opened else panic("it was closed")
  expect search.recipe_of(open.found.swatch).name == "Harbor"
  expect open.ways[open.chosen].plan.additions.map(addition => addition.weight) == [460, 130, 110]
  expect open.ways[open.chosen].obstacles == [(2, :short_by(60))]
}

test "the batch for a whole tub is the opened recipe's, and not the selected one's" {
  var search = teal_on("Black", 500)
  search.toggle_makeable_only()
  search.open_selected()
  search.set_batch(600)
  expect search.names() == ["Sky", "Rose"] and search.batch_for_whole_tub() == 666.7
}
