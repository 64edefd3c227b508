// The tables that the commands print.
import unicode
import ./cargo { kilograms_text, total_grams }
import ./tree { Entry, Name, Tree, base }

// One scenario's items, and their total weight.
pub fn manifest(tree: Tree, name: Name) -> Text {
  cargo = tree.cargo(name)
  var rows: List<List<Text>> = [["item", "quantity", "unit kg", "kg"]]
  for item in cargo.keys().sorted() {
    line = cargo[item]
    rows.push([item, "{line.quantity}", line.unit_kg.text(), kilograms_text(line.grams())])
  }

  rows.push(["total weight", "", "", kilograms_text(total_grams(cargo))])
  unicode.format_table(rows, [:left, :right, :right, :right])
}

// A line for each scenario, with each one below its parent.
pub fn overview(tree: Tree) -> Text {
  var rows: List<List<Text>> = [["scenario", "parent", "entries", "items", "total kg"]]
  for name in in_tree_order(tree) {
    layer = tree.layers[name]
    cargo = tree.cargo(name)
    weight = kilograms_text(total_grams(cargo))
    rows.push([name, layer.parent else "-", "{layer.entries.size}", "{cargo.size}", weight])
  }

  unicode.format_table(rows, [:left, :left, :right, :right, :right])
}

// The entries that one layer holds, beside what it would inherit without them.
pub fn differences(tree: Tree, name: Name) -> Text {
  layer = tree.layers[name]
  var rows: List<List<Text>> = [["item", "inherited", "here"]]
  for item in layer.entries.keys().sorted() {
    rows.push([item, figures(tree.find(layer.parent, item)), figures(layer.entries[item])])
  }

  unicode.format_table(rows, [:left, :right, :right])
}

fn figures(entry: Entry) -> Text {
  match entry {
    :carried(line) => "{line.quantity} x {line.unit_kg.text()} kg"
    :removed => "none"
  }
}

fn in_tree_order(tree: Tree) -> List<Name> {
  var names = List<Name>(), waiting: List<Name> = [base]
  while waiting.pop() is some(name) {
    waiting.append(tree.children(name).reversed())
    names.push(name)
  }

  names
}
