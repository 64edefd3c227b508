// The tables that the commands print.
import unicode
import ./cargo { kilograms_text, total_grams }
import ./tree { Name, Tree }

// One scenario's items, and their total weight.
pub fn manifest(tree: Tree, name: Name) -> Text {
  cargo = tree.cargo(name)
  var rows: List<List<Text>> = [["item", "quantity", "unit kg", "kg"]]
  for item in cargo.keys().sorted() {
    line = cargo[item]
    rows.push([item, "{line.quantity}", line.unit_kg.text(), kilograms_text(line.grams())])
  }

  rows.push(["total weight", "", "", kilograms_text(total_grams(cargo))])
  unicode.format_table(rows, [:left, :right, :right, :right])
}
