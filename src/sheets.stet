// Reads a shop from the four spreadsheets that the printer keeps, and writes its stock back to
// them.
import csv
import unicode
import ./color
import ./formula { Formula, Ingredient, Parts }
import ./grams { Grams }
import ./mix { Ink, Leftover }
import ./names { name_key }
import ./shop { Recipe, Shop, Swatch, Tub }

pub type Sheet = inks | recipes | swatches | tubs

pub fn Sheet.file(self) -> Text { "{@name}.csv" }

// The text of each sheet, as CSV.
pub data Sheets { inks: Text, recipes: Text, swatches: Text, tubs: Text }

pub fn Sheets.text(self, sheet: Sheet) -> edit Text {
  match sheet {
    :inks => @inks
    :recipes => @recipes
    :swatches => @swatches
    :tubs => @tubs
  }
}

// `row` is the number that a spreadsheet shows beside the row.
pub data Mistake { sheet: Sheet, row: Size, message: Text }

const ink_columns: [Str; 2] = ["ink", "grams"]
const tub_columns: [Str; 3] = ["tub", "recipe", "grams"]

// Fails at the first mistake, since a recipe with a row left out would be mixed wrong.
pub fn Sheets.to_shop(self) -> Shop {
  (inks, ink_names) = read_inks(@inks)
  (recipes, recipe_names) = read_recipes(@recipes, ink_names)
  swatches = read_swatches(@swatches, recipe_names)
  tubs = read_tubs(@tubs, recipes, recipe_names)
  Shop.new(inks, recipes, swatches, tubs)
}

fn read_inks(text: Str) -> (List<Ink>, Names) {
  var inks = List<Ink>(), names = Names { sheet: :inks }
  for row in rows(:inks, text, ink_columns) {
    names.add(row, row.cell("ink"))
    inks.push(Ink { name: row.cell("ink"), stock: row.weight() })
  }

  (inks, names)
}

fn read_recipes(text: Str, inks: Names) -> (List<Recipe>, Names) {
  var recipes = List<Recipe>(), names = Names { sheet: :recipes }
  for row in rows(:recipes, text, ["recipe", "ink", "parts"]) {
    name = row.cell("recipe")
    ingredient = Ingredient { ink: inks.look_up(row, row.cell("ink")), parts: row.parts() }
    if names.find(name) is some(known) {
      recipes[known].formula.add(ingredient) catch refusal {
        fail row.mistake(match refusal {
          :repeated_ink => "\"{name}\" already has \"{row.cell("ink")}\""
          :too_large => "the parts of \"{name}\" come to more than 10,000,000"
        })
      }
    } else {
      names.add(row, name)
      recipes.push(Recipe { name, row: row.number, formula: Formula.new(ingredient) })
    }
  }

  (recipes, names)
}

fn read_swatches(text: Str, recipes: Names) -> List<Swatch> {
  var swatches = List<Swatch>(), spellings = Map<Text, Text>(), measured = Set<(Size, Text)>()
  for row in rows(:swatches, text, ["recipe", "fabric", "color"]) {
    recipe = recipes.look_up(row, row.cell("recipe"))
    typed = row.cell("fabric")
    fabric = copy spellings.get_or_insert(name_key(typed), typed)
    if not measured.add((recipe, fabric)) {
      fail row.mistake("\"{row.cell("recipe")}\" already has a color on \"{fabric}\"")
    }

    reading = color.parse_measured(row.cell("color"))
      else fail row.misfit("color", "L*a*b* such as 48 -30 -9, or hex such as #008080")
    swatches.push(Swatch { recipe, fabric, color: reading })
  }

  if swatches.is_empty() {
    fail Mistake { sheet: :swatches, row: 2, message: "there are no measured colors to search" }
  }

  swatches
}

fn read_tubs(text: Str, recipes: [Recipe], recipe_names: Names) -> List<Tub> {
  claim if succeeds {
    every tub in result { shop.holds_its_recipe(tub, recipes) }
  }

  var tubs = List<Tub>(), names = Names { sheet: :tubs }
  for row in rows(:tubs, text, tub_columns) {
    names.add(row, row.cell("tub"))
    recipe = recipe_names.look_up(row, row.cell("recipe"))
    leftover = Leftover { formula: recipes[recipe].formula, weight: row.weight() }
    tubs.push(Tub { name: row.cell("tub"), recipe, leftover })
  }

  tubs
}

// Returns these sheets with the weights and tubs of `stocked`, which has the same inks and recipes.
// Only the cells and rows that differ are rewritten.
pub fn Sheets.with_stock_of(self, stocked: Shop) -> Sheets {
  // A sheet with no line break in it takes the kind that inks.csv has.
  ending: csv.LineEnding = if @inks.contains("\r\n") { :crlf } else { :lf }
  Sheets {
    ..self,
    inks: rewrite_inks(@inks, stocked.inks, ending),
    tubs: rewrite_tubs(@tubs, stocked, ending),
  }
}

fn rewrite_inks(text: Str, inks: [Ink], ending: csv.LineEnding) -> Text {
  var editor = Editor.new(:inks, text, ink_columns)
  for at, row in rows(:inks, text, ink_columns) { editor.set_weight(row, inks[at].stock) }
  editor.finish(ending)
}

// The tubs that are kept have to be in the sheet's order, with any new ones after them.
fn rewrite_tubs(text: Str, stocked: Shop, ending: csv.LineEnding) -> Text {
  var editor = Editor.new(:tubs, text, tub_columns), kept = 0
  for row in rows(:tubs, text, tub_columns) {
    if stocked.tubs.get(kept) is some(tub) and tub.name == row.cell("tub") {
      recipe = stocked.recipes[tub.recipe].name
      if name_key(recipe) != name_key(row.cell("recipe")) { editor.set(row, "recipe", recipe) }

      editor.set_weight(row, tub.leftover.weight)
      kept += 1
    } else {
      editor.remove(row)
    }
  }

  for tub in stocked.tubs[kept..] {
    editor.append(tub_columns, [
      tub.name,
      stocked.recipes[tub.recipe].name,
      "{tub.leftover.weight}",
    ])
  }

  editor.finish(ending)
}

// Collects changes to a sheet that has been read without a mistake.
type Editor {
  text: Str,
  separator: csv.Separator,
  headings: List<Text>,
  changes: List<csv.Change> = [],
}

fn Editor.new(sheet: Sheet, text: Str, columns: [Str]) -> Editor {
  separator = separator_of(sheet, text, columns)
  var reader = Reader.new(sheet, text, separator)
  Editor { text, separator, headings: reader.headings() }
}

fn Editor.set(edit self, row: Row, column: Str, value: Str) {
  at = @headings.find_where(heading => heading == column) else panic("{column} wasn't read")
  @changes.push(:set(row.number, at, value))
}

// A weight that hasn't changed stays as it was written.
fn Editor.set_weight(edit self, row: Row, weight: Grams) {
  if row.weight() != weight { @set(row, "grams", "{weight}") }
}

fn Editor.remove(edit self, row: Row) { @changes.push(:remove(row.number)) }

// The new row is blank in the other columns.
fn Editor.append(edit self, columns: [Str], values: [Text]) {
  @changes.push(:append(@headings.map(heading => if columns.find(heading) is some(at) {
    values[at]
  } else {
    ""
  })))
}

// A new row ends as the first row does, or with `ending` if that has no line break.
fn Editor.finish(self, ending: csv.LineEnding) -> Text {
  writer = csv.Writer.for_programs(@separator, ending)
  var changed = csv.with_changes(@text, writer, @changes) catch e { panic("it was read: {e}") }

  // A last row with no line break is removed along with the break before it. That's all there is of
  // an empty row, so then it's put back.
  if changed.ends_with("\n") and not @text.ends_with("\n") {
    changed.add(if @text[changed.size..].starts_with("\r") { "\r\n" } else { "\n" })
  }

  changed
}

// The names that a sheet defines, and the position of each.
type Names { sheet: Sheet, positions: Map<Text, Size> = Map() }

fn Names.find(self, name: Str) -> Size? { @positions.get(name_key(name)) }

fn Names.add(edit self, row: Row, name: Str) {
  if @find(name) is not none { fail row.mistake("\"{name}\" is listed twice") }
  @positions[name_key(name)] = @positions.size
}

fn Names.look_up(self, row: Row, name: Str) -> Size {
  @find(name) else fail row.mistake("\"{name}\" isn't in {@sheet.file()}")
}

type Row { sheet: Sheet, number: Size, separator: csv.Separator, cells: Map<Text, Text> }

// Returns the rows that have anything in these columns, each of which must then be filled in.
fn rows(sheet: Sheet, text: Str, columns: [Str]) -> List<Row> {
  separator = separator_of(sheet, text, columns)
  var reader = Reader.new(sheet, text, separator)
  headings = reader.headings()
  for column in columns {
    count = headings.count(heading => heading == column)
    if count == 0 { fail reader.mistake("there's no column headed \"{column}\"") }
    if count > 1 {
      fail reader.mistake("more than one column is headed \"{column}\"")
    }
  }

  var found = List<Row>()
  while reader.next() is some(cells) {
    if cells.size != headings.size {
      fail reader.mistake("{csv.ErrorKind.wrong_cell_count.message()}")
    }

    var row = Row { sheet, number: reader.row_number, separator, cells: Map() }
    for at, heading in headings {
      if columns.has(heading) { row.cells[heading] = cells[at] }
    }

    if row.cells.all((_, cell) => cell.is_empty()) { continue }
    if columns.first_where(column => row.cell(column).is_empty()) is some(blank) {
      fail row.mistake("\"{blank}\" is blank")
    }

    found.push(row)
  }

  found
}

// Returns the separator that shows the most of these columns. A guess alone can be misled by what's
// in the other columns.
fn separator_of(sheet: Sheet, text: Str, columns: [Str]) -> csv.Separator {
  candidates: [csv.Separator; 4] = [csv.guess_separator(text), ',', ';', '\t']
  candidates.max_by(separator => {
    var reader = Reader.new(sheet, text, separator)
    headings = reader.headings() catch _ { return 0 }
    columns.count(column => headings.any(heading => heading == column))
  }) else panic("there are candidates")
}

// Reads the rows that aren't blank, and numbers them as a spreadsheet does.
type Reader { sheet: Sheet, source: csv.Reader, row_number: Size = 0 }

fn Reader.new(sheet: Sheet, text: Str, separator: csv.Separator) -> Reader {
  Reader { sheet, source: csv.reader_with_blank_lines(text.trim_prefix("\u{feff}"), separator) }
}

fn Reader.next(edit self) -> List<Text>? {
  loop {
    @row_number += 1
    has_row = @source.next() catch problem { fail @mistake("{problem.kind.message()}") }
    if not has_row { return none }
    cells = @source.row.map(cell => Text(unicode.trim(cell)))
    if cells.any(cell => not cell.is_empty()) { return cells }
  }
}

fn Reader.headings(edit self) -> List<Text> {
  names = @next() else return []
  names.map(name => name_key(name))
}

fn Reader.mistake(self, message: Str) -> Mistake {
  Mistake { sheet: @sheet, row: @row_number, message }
}

fn Row.cell(self, column: Str) -> Str { @cells.get(column) else panic("{column} wasn't read") }

// Spreadsheets use semicolons where the decimal mark is a comma, and there 1.250 means 1250.
fn Row.number_in(self, column: Str) -> Str {
  if @separator == ';' and may_be_thousands(@cell(column)) {
    fail @misfit(column, "written with no point if it's thousands, or else with one more decimal")
  }

  @cell(column)
}

fn may_be_thousands(cell: Str) -> Bool {
  number = cell.lower_ascii()
  (before, some(after)) = number.trim_suffix("g").trim().cut('.') else return false
  before.parse_digits(10) is some(1..=999)
    and after.size == 3
    and after.parse_digits(10) is not none
}

fn Row.weight(self) -> Grams {
  grams.parse(@number_in("grams"))
    else fail @misfit("grams", "a weight from 0 to 10000000, to 0.1 g")
}

type WrittenParts = Decimal(4)

fn Row.parts(self) -> Parts {
  if WrittenParts.read(@number_in("parts")) is some(written)
      and Parts.of(written.units) is some(parts)
      and parts > 0 {
    return parts
  }

  fail @misfit("parts", "a number from 0.0001 to 10000000, with at most four decimals")
}

fn Row.mistake(self, message: Str) -> Mistake { Mistake { sheet: @sheet, row: @number, message } }

fn Row.misfit(self, column: Str, expected: Str) -> Mistake {
  @mistake("\"{@cell(column)}\" should be {expected}")
}
