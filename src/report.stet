// The tables that the commands print.
import unicode
import ./cargo { Cargo, Item, Line, kilograms_text, total_grams }
import ./fold { Outcome }
import ./tree { Name, Tree, base }

// One scenario's items, and their total weight.
pub fn manifest(tree: Tree, name: Name) -> Text {
  cargo = tree.cargo(name)
  var rows: List<List<Text>> = [["item", "quantity", "unit kg", "kg"]]
  for item in cargo.keys().sorted() {
    line = cargo[item]
    rows.push([item, "{line.quantity}", line.unit_kg.text(), kilograms_text(line.grams())])
  }

  rows.push(["total weight", "", "", kilograms_text(total_grams(cargo))])
  unicode.format_table(rows, [:left, :right, :right, :right])
}

// A line for each scenario, with each one below its parent.
pub fn overview(tree: Tree) -> Text {
  var rows: List<List<Text>> = [["scenario", "parent", "entries", "items", "total kg"]]
  for name in in_tree_order(tree) {
    layer = tree.layers[name]
    cargo = tree.cargo(name)
    weight = kilograms_text(total_grams(cargo))
    var row: List<Text> = [
      name,
      layer.parent else "-",
      "{layer.entries.size}",
      "{cargo.size}",
      weight,
    ]
    if tree.is_behind(name) { row.push("behind") }
    rows.push(row)
  }

  unicode.format_table(rows, [:left, :left, :right, :right, :right])
}

// The entries of one layer, beside what it would inherit without them.
pub fn differences(tree: Tree, name: Name) -> Text {
  layer = tree.layers[name]
  var rows: List<List<Text>> = [["item", "inherited", "here"]]
  for item in layer.entries.keys().sorted() {
    (inherited, entry) = (tree.find(layer.parent, item), layer.entries[item])
    var row: List<Text> = [item, figures(inherited.line()), figures(entry.figures.line())]
    if entry.kind is :held | :contested { row.push(entry.kind.name) }
    rows.push(row)
  }

  unicode.format_table(rows, [:left, :right, :right])
}

// Reports a job: its steps, each scenario's items unless `is_brief`, and then their weights. It's
// passed to `add` a scenario at a time, since all of it can be far larger than the store.
pub fn comparison<E>(outcome: Outcome, is_brief: Bool, add: fn([u8]) fails E) {
  for step in outcome.steps { add("{step.action.name} {step.name}\n") }
  add(if outcome.steps.is_empty() { "nothing to do\n\n" } else { "\n" })

  var summary: List<List<Text>> = [["scenario", "kg before", "kg after", "figures"]]
  for name in in_tree_order(outcome.before) {
    before = outcome.before.cargo(name)
    weight = kilograms_text(total_grams(before))
    if not outcome.after.has(name) {
      if not is_brief { add(side_by_side(name, before, Map())) }
      summary.push([name, weight, "-", "deleted"])
      continue
    }

    after = outcome.after.cargo(name)
    if not is_brief { add(side_by_side(name, before, after)) }
    verdict = if before == after { "unchanged" } else { "changed" }
    summary.push([name, weight, kilograms_text(total_grams(after)), verdict])
  }

  add(unicode.format_table(summary, [:left, :right, :right, :left]))
}

fn side_by_side(name: Name, before: Cargo, after: Cargo) -> Text {
  var items: List<Item> = before.keys() + after.keys().filter(item => not before.has(item))
  items.sort()

  var rows: List<List<Text>> = [[name, "before", "after"]]
  for item in items {
    rows.push(["  {item}", figures(before.get(item)), figures(after.get(item))])
  }

  unicode.format_table(rows, [:left, :right, :right]) + "\n"
}

fn figures(line: Line?) -> Text {
  if line is some(carried) { "{carried.quantity} x {carried.unit_kg.text()} kg" } else { "none" }
}

fn in_tree_order(tree: Tree) -> List<Name> {
  var names = List<Name>(), waiting: List<Name> = [base]
  while waiting.pop() is some(name) {
    waiting.append(tree.children(name).reversed())
    names.push(name)
  }

  names
}
