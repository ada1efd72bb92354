// Presses keys in a copy of the sample, with names that are spaced or spelled in another way.
import ./helpers { sample }
import ./keys { down, escape }
import ./runs { start }
import ./shop_folder { disk_with, edit_by_hand, files }

with Fs, Disk, FileInfo, FileControl = disk_with(sample)

test "a doubled or no-break space in a name drops no ink and hides no match" {
  run_as_written()
  edit_by_hand(:recipes, "Harbor Teal,Green", "Harbor  Teal,Green")
  edit_by_hand(:swatches, "Harbor Teal,Black cotton", "Harbor Teal,Black\u{a0}cotton")
  var run = start()
  expect run.shows("13 recipes measured on") and run.highlighted().contains("Harbor Teal")
  expect not run.shows("Misspelled?")
  run.press("f")
  expect run.state.fabrics.value.size == 3
  run.press(escape)
  run.press("\r")
  expect run.highlighted().starts_with("A3") and run.shows("Green 49.7 g")
}

test "a tub's name that's typed with other spacing is the same tub" {
  var run = start()
  run.keep("Harbor Teal", "100", "Top shelf")
  run.keep("Harbor Teal", "50", "top  shelf")
  expect files().tubs == "{sample.tubs}Top shelf,Harbor Teal,150.0\n"
}

test "a recipe with no swatch or tub is pointed out under the list, until it's mended" {
  tidy = start()
  expect not tidy.shows("Misspelled?")

  edit_by_hand(:recipes, "Harbor Teal,Green", "Harbour Teal,Green")
  var run = start()
  line = "Misspelled? Harbour Teal (recipes.csv, row 4) has no swatch or tub"
  expect run.shows(line)
  run.press(down)
  expect run.shows(line)

  edit_by_hand(:recipes, "parts\n", "parts\nPool,Mixing White,60\nPool,Process Blue,40\n")
  run.press("r")
  expect run.shows("Read the changes in recipes.csv")
  expect run.shows("Misspelled? Harbour Teal (recipes.csv, row 6) has no swatch or tub, +1 more")

  edit_by_hand(:recipes, "Harbour", "Harbor")
  run.press("r")
  expect run.rows().has("Misspelled? Pool (recipes.csv, row 2) has no swatch or tub")
}

test "a recipe is pointed out once its last tub is used up, and not after that's taken back" {
  run_as_written()
  edit_by_hand(:swatches, "Lagoon,White cotton,52 -38 -5\nLagoon,Black cotton,48.5 -32 -6.5\n", "")
  var run = start()
  expect not run.shows("Misspelled?")
  run.record("Harbor Teal")
  expect run.shows("Recorded") and run.shows("Misspelled? Lagoon (recipes.csv, row 6)")
  run.press("u\r")
  expect not run.shows("Misspelled?")
}

test "a recipe is pointed out once its empty tub takes another, and not after that's taken back" {
  run_as_written()
  edit_by_hand(
    :recipes,
    "Fog,Black,2.5\n",
    "Fog,Black,2.5\nPool,Mixing White,60\nPool,Process Blue,40\n",
  )
  edit_by_hand(:tubs, "Bubblegum,220\n", "Bubblegum,220\nD1,Pool,0\n")
  var run = start()
  expect not run.shows("Misspelled?")
  run.keep("Harbor Teal", "180", "d1")
  expect files().tubs == "{sample.tubs}D1,Harbor Teal,180.0\n"
  expect run.shows("Kept 180.0 g of Harbor Teal in D1")
  expect run.shows("Misspelled? Pool (recipes.csv, row 43) has no swatch or tub")
  run.press("u\r")
  expect not run.shows("Misspelled?")
}
