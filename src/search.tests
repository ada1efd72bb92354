import ./helpers { small_shop }
import ./sheets { Sheets }

fn teal_on(fabric: Str, batch: Batch) -> Search {
  wanted = Wanted { name: "teal", color: color.parse_wanted("teal") else panic("that's a color") }
  Search.new(
    Frozen.of(small_shop.to_shop()),
    Job { wanted, batch, fabric },
    is_makeable_only: false,
  )
}

fn Search.names(self) -> List<Text> {
  @listings.value.map(listing => copy @recipe_of(listing.found.swatch).name)
}

test "each result says whether it can be made" {
  search = teal_on("Black", 500)
  expect search.names() == ["Lagoon", "Harbor", "Sky", "Rose"]
  expect search.listings.value[0].supply is :blocked(way)
    and way.obstacles == [(2, :short_by(116.7))]
  expect search.listings.value[1].supply == :with_leftover
}

test "hiding what can't be made keeps the same recipe selected" {
  var search = teal_on("Black", 500)
  search.selected = 2
  search.toggle_makeable_only()
  expect search.names() == ["Harbor", "Sky", "Rose"] and search.selected == 1
}

test "a new amount changes what can be made" {
  var search = teal_on("Black", 500)
  search.toggle_makeable_only()
  search.set_batch(150)
  expect search.names() == ["Lagoon", "Harbor", "Sky", "Rose"] and search.selected == 1
  search.set_batch(50_000)
  expect search.names().is_empty() and search.selected == 0
}

test "a recipe stays open, with its own weights, when a new amount hides it from the list" {
  var search = teal_on("Black", 500)
  search.toggle_makeable_only()
  search.open_selected()
  search.set_batch(1100)
  expect search.names() == ["Sky", "Rose"] and search.selected == 0

  open = search.opened else panic("it was closed")
  expect search.recipe_of(open.found.swatch).name == "Harbor"
  expect open.ways[open.chosen].plan.additions.map(addition => addition.weight) == [460, 130, 110]
  expect open.ways[open.chosen].obstacles == [(2, :short_by(60))]
}

test "the batch for a whole tub is the opened recipe's, and not the selected one's" {
  var search = teal_on("Black", 500)
  search.toggle_makeable_only()
  search.open_selected()
  search.set_batch(600)
  expect search.names() == ["Sky", "Rose"] and search.batch_for_whole_tub() == 666.7
}

fn Search.read(edit self, texts: Sheets) { @follow_edited_sheets(Frozen.of(texts.to_shop())) }

test "in an edited shop, the recipe of the same name stays selected, whatever its case or row" {
  var search = teal_on("Black", 500)
  search.selected = 2
  search.read(Sheets {
    ..small_shop,
    recipes: small_shop.recipes.replace("parts\n", "parts\nPool,Blue,1\n").replace("Sky", "SKY"),
    swatches: "{small_shop.swatches}\nPool,Black,#008080",
  })

  expect search.names() == ["Pool", "Lagoon", "Harbor", "SKY", "Rose"] and search.selected == 3
}

test "the closest is selected if an edit renames the recipe, drops its swatch or makes m hide it" {
  var search = teal_on("Black", 500)
  search.toggle_makeable_only()
  search.selected = 2
  expect search.names() == ["Harbor", "Sky", "Rose"]
  search.read(match each(0..3) {
    0 => Sheets {
      ..small_shop,
      recipes: small_shop.recipes.replace("Rose", "Blush"),
      swatches: small_shop.swatches.replace("Rose", "Blush"),
      tubs: small_shop.tubs.replace("Rose", "Blush"),
    }
    1 => Sheets { ..small_shop, swatches: small_shop.swatches.replace("Rose,Black", "Rose,White") }
    else => Sheets { ..small_shop, inks: small_shop.inks.replace("Red,1000", "Red,0") }
  })

  expect search.selected == 0 and search.names()[0] == "Harbor" and search.is_makeable_only
}

test "the fabric matches whatever its case, and no other takes its place" {
  var search = teal_on("Black", 500)
  search.read(Sheets { ..small_shop, swatches: small_shop.swatches.replace("Black", "Black mesh") })
  expect search.job.fabric == "Black" and search.names().is_empty()
  search.read(Sheets { ..small_shop, swatches: small_shop.swatches.replace("Black", "BLACK") })
  expect search.job.fabric == "BLACK" and search.names() == ["Lagoon", "Harbor", "Sky", "Rose"]
}
