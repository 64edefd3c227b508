// Applies a CSV sheet of items to one scenario.
import csv
import ./cargo { Item, Kilograms, Quantity }
import ./edits
import ./tree { Name, Tree }

// `quantity` is a whole number, or the word "removed".
data Row is csv.Csv { item: Item, quantity: Text, unit_kg: Kilograms? }

const columns: List<Text> = ["item", "quantity", "unit_kg"]

// The message names the line.
pub data BadSheet { message: Text }

// If this fails, the rows above the bad one have been applied, so the tree mustn't be saved.
pub fn apply(edit tree: Tree, name: Name, text: Str) {
  tree.check_has(name)
  plain = with_plain_header(without_spaces_around_quotes(text)) catch e {
    fail BadSheet { message: "{e}" }
  }

  var reader = csv.named_reader(plain, ',') catch e { fail BadSheet { message: "{e}" } }
  if not columns.all(column => reader.names.has(column)) {
    fail BadSheet { message: "the sheet needs a header with item, quantity and unit_kg" }
  }

  var seen = Set<Item>()
  while (reader.next() catch e { fail BadSheet { message: "{e}" } }) {
    row = reader.decode<Row>(csv.RecordOptions { trim_cells: true }) catch e {
      fail BadSheet { message: "{e}" }
    }

    if seen.has(row.item) { fail at_line(reader.line, "{row.item} is listed twice") }
    seen.add(row.item)

    if row.quantity == "removed" {
      edits.exclude(edit tree, name, row.item) catch refusal {
        fail at_line(reader.line, refusal.text())
      }

      continue
    }

    quantity = parse_quantity(row.quantity)
      else fail at_line(reader.line, "a quantity is a whole number from 0 up, or \"removed\"")
    edits.set(edit tree, name, row.item, quantity, row.unit_kg) catch refusal {
      fail at_line(reader.line, refusal.text())
    }
  }
}

// The library would drop tabs there too, so each one is fenced in while it works.
fn without_spaces_around_quotes(text: Str) -> Text {
  leniency = csv.Leniency { trim_around_quotes: true }
  csv.repair(text.replace("\t", "|\t|"), ',', leniency).replace("|\t|", "\t")
}

// Trims the names of the columns that are read, and blanks the others, since a blank name may be
// repeated. Every row stays on its line.
fn with_plain_header(text: Str) -> Text {
  var header = csv.reader(text, ',')
  if not header.next() { return "" }
  names = header.row.map(cell => if columns.has(cell.trim()) { cell.trim() } else { `""` })

  (lines_above, height) = (header.line - 1, 1 + header.row.sum(cell => cell.count("\n")))
  var rows = text
  for _ in 0..lines_above + height { rows = rows.cut('\n').1 else "" }
  "\n".repeat(lines_above) + names.join(",") + "\n".repeat(height) + rows
}

fn parse_quantity(text: Str) -> Quantity? { Quantity.of(try text.to_int()) }

fn at_line(line: Int, problem: Str) -> BadSheet {
  BadSheet { message: "{problem}, on line {line}" }
}
