// The changes that a planner makes to a single layer.
import ./cargo { Item, Kilograms, Line, Quantity }
import ./tree { Layer, Name, Refusal, Tree }

pub fn branch(edit tree: Tree, name: Name, parent: Name) {
  tree.check_has(parent)
  if tree.has(name) { fail Refusal.name_taken(name) }
  tree.add(name, Layer { parent, entries: Map() })
}

// Without a `unit_kg`, the item keeps the weight that it has in this scenario.
pub fn set(edit tree: Tree, name: Name, item: Item, quantity: Quantity, unit_kg: Kilograms?) {
  tree.check_has(name)
  weight =
    unit_kg else tree.find(name, item).line()?.unit_kg else fail Refusal.no_weight(name, item)
  tree.put(name, item, :carried(Line { quantity, unit_kg: weight }))
}

pub fn remove(edit tree: Tree, name: Name, item: Item) {
  tree.check_has(name)
  if tree.find(name, item) is :removed { fail Refusal.no_item(name, item) }
  tree.put(name, item, :removed)
}

// Drops what a layer says about an item, so that the item follows the parent again.
pub fn reset(edit tree: Tree, name: Name, item: Item) {
  parent = tree.parent(name)
  inherited = tree.find(parent, item)
  if inherited is :removed and not tree.layers[name].entries.has(item) {
    fail Refusal.no_item(name, item)
  }

  tree.put(name, item, inherited)
}
