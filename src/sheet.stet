// Applies a CSV sheet of items to one scenario.
import csv
import ./cargo { Item, Kilograms, Quantity }
import ./edits
import ./tree { Name, Tree }

// The message names the line, if the fault is on one.
pub data BadSheet { message: Text }

type Column = item | quantity | unit_kg

// Where each column that's read is, from left to right.
type Header = Map<Column, Size>

// `quantity` should be a whole number, or the word "removed".
data Row { item: Item, quantity: Str, unit_kg: Kilograms? }

type BadRow = bad_item | bad_quantity | bad_weight | negative_weight | listed_twice(Item)

BadRow is Shown {
  fn text(self) -> Text {
    match self {
      :bad_item => "item: can't be empty, begin or end with a space, or have control characters"
      :bad_quantity => `a quantity is a whole number from 0 up, or "removed"`
      :bad_weight => "unit_kg: must be a number with at most 3 decimal places"
      :negative_weight => "unit_kg: can't be negative"
      :listed_twice(item) => "{item} is listed twice"
    }
  }
}

// If this fails, the rows above the bad one have been applied, so the tree mustn't be saved.
pub fn apply(edit tree: Tree, name: Name, text: Str) {
  tree.check_has(name)
  apply_rows(edit tree, name, without_spaces_around_quotes(text)) catch csv.ParseError(e) {
    fail BadSheet { message: "{e}" }
  }
}

// The library's `named_reader` won't do, since it refuses any two columns with the same name.
fn apply_rows(edit tree: Tree, name: Name, text: Str) {
  var reader = csv.reader(text, ','), seen = Set<Item>()
  header = read_header(edit reader)
  width = reader.row.size
  while next_row(edit reader, width) {
    {
      row = parse_row(header, reader.row)
      if seen.has(row.item) { fail BadRow.listed_twice(row.item) }
      seen.add(row.item)
      apply_row(edit tree, name, row)
    } catch problem {
      fail BadSheet { message: "{problem}, on line {reader.line}" }
    }
  }
}

fn apply_row(edit tree: Tree, name: Name, row: Row) {
  if row.quantity == "removed" {
    edits.exclude(edit tree, name, row.item)
  } else {
    quantity = parse_quantity(row.quantity) else fail BadRow.bad_quantity
    edits.set(edit tree, name, row.item, quantity, row.unit_kg)
  }
}

fn read_header(edit reader: csv.Reader) -> Header {
  var header = Map<Column, Size>()
  _ = reader.next()  // An empty sheet leaves the row empty.
  for at, cell in reader.row {
    column = Column.from_name(cell.trim()) else continue
    if header.has(column) {
      fail csv.ParseError { line: reader.line, kind: :duplicate_column }
    }

    header[column] = at
  }

  if header.size < Column.all.size {
    fail BadSheet { message: "the sheet needs a header with item, quantity and unit_kg" }
  }

  header
}

// Reads a row of just `width` cells, or returns false at the end of the sheet.
fn next_row(edit reader: csv.Reader, width: Size) -> Bool {
  reader.max_cells = width
  has_row = reader.next() catch e {
    fail if e.kind is :too_many_cells { csv.ParseError { ..e, kind: :wrong_cell_count } } else { e }
  }

  if has_row and reader.row.size < width {
    fail csv.ParseError { line: reader.line, kind: :wrong_cell_count }
  }

  has_row
}

const blanks = ascii_set(" \t")

fn parse_row(header: Header, cells: [Text]) -> Row {
  var item: Item? = none, quantity: Str = "", unit_kg: Kilograms? = none
  for column, at in header {
    cell = cells[at].trim_chars(blanks)
    match column {
      :item => item = Item.of(cell) else fail BadRow.bad_item
      :quantity => quantity = cell
      :unit_kg => if not cell.is_empty() { unit_kg = parse_weight(cell) }
    }
  }

  Row { item: item else panic("a header has every column"), quantity, unit_kg }
}

fn parse_quantity(text: Str) -> Quantity? { Quantity.of(try text.to_int()) }

type SignedKilograms = Decimal(3)

fn parse_weight(text: Str) -> Kilograms {
  // A spreadsheet that writes a large number as 1.2E+8 has rounded it, but 25E-3 is allowed.
  if text.find_in(exponent_marks) is some(at) and text.get(at + 1) != '-' { fail BadRow.bad_weight }
  weight = SignedKilograms.read(text) else fail BadRow.bad_weight
  if weight < 0 { fail BadRow.negative_weight }
  Kilograms.units(weight.units)
}

const exponent_marks = ascii_set("eE")

// Strict CSV has no spaces there. The library's `repair` would drop them, but tabs along with them.
fn without_spaces_around_quotes(text: Str) -> Text {
  var strict = ""
  last = text.count("\"")
  for at, piece in text.split('"') {
    is_quoted = at % 2 == 1
    strict.add(if is_quoted { piece } else { trim_beside_quotes(piece, at > 0, at < last) })
    if at < last { strict.push('"') }
  }

  strict
}

// `piece` is a stretch of text that's outside all quotes.
fn trim_beside_quotes(piece: Str, follows_quote: Bool, precedes_quote: Bool) -> Str {
  var rest = piece
  if follows_quote {
    rest = piece.trim_start_chars(" ")

    // Unless the cell ends here, its spaces stay, or "a" "b" would pass for one cell.
    ends_sheet = rest.is_empty() and not precedes_quote
    ends_cell = ends_sheet or [",", "\n", "\r\n"].any(ending => rest.starts_with(ending))
    if not ends_cell { return piece }
  }

  if precedes_quote { rest.trim_end_chars(" ") } else { rest }
}
