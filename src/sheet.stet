// Applies a CSV sheet of items to one scenario.
import csv
import ./cargo { Item, Kilograms, Quantity }
import ./edits
import ./tree { Name, Tree }

// `quantity` is a whole number, or the word "removed".
data Row is csv.Csv { item: Item, quantity: Text, unit_kg: Kilograms? }

// The message names the line.
pub data BadSheet { message: Text }

// If this fails, the rows above the bad one have been applied, so the tree mustn't be saved.
pub fn apply(edit tree: Tree, name: Name, text: Str) {
  tree.check_has(name)
  var reader = csv.named_reader(text, ',') catch e { fail BadSheet { message: "{e}" } }
  reader.rename_columns(column => column.trim()) catch e { fail BadSheet { message: "{e}" } }
  if not ["item", "quantity", "unit_kg"].all(column => reader.names.has(column)) {
    fail BadSheet { message: "the sheet needs a header with item, quantity and unit_kg" }
  }

  var seen = Set<Item>()
  while (reader.next() catch e { fail BadSheet { message: "{e}" } }) {
    row = reader.decode<Row>(csv.RecordOptions { trim_cells: true }) catch e {
      fail BadSheet { message: "{e}" }
    }

    if seen.has(row.item) { fail at_line(reader.line, "{row.item} is listed twice") }
    seen.add(row.item)

    if row.quantity == "removed" {
      edits.exclude(edit tree, name, row.item) catch refusal {
        fail at_line(reader.line, refusal.text())
      }

      continue
    }

    quantity = parse_quantity(row.quantity)
      else fail at_line(reader.line, "a quantity is a whole number from 0 up, or \"removed\"")
    edits.set(edit tree, name, row.item, quantity, row.unit_kg) catch refusal {
      fail at_line(reader.line, refusal.text())
    }
  }
}

fn parse_quantity(text: Str) -> Quantity? { Quantity.of(try text.to_int()) }

fn at_line(line: Int, problem: Str) -> BadSheet {
  BadSheet { message: "{problem}, on line {line}" }
}
