// The changes that a planner makes to a single layer.
import ./cargo { Item, Kilograms, Line, Quantity }
import ./tree { Layer, Name, Refusal, Tree }

pub fn branch(edit tree: Tree, name: Name, parent: Name) {
  claim fails == ((old tree).has(name) or not (old tree).has(parent))
  claim if succeeds {
    tree.layers.get(name) is some(layer) and layer.parent == parent and layer.entries.is_empty()
  }

  claim every other: Name {
    other == name or identical(tree.layers.get(other), (old tree).layers.get(other))
  }

  tree.check_has(parent)
  if tree.has(name) { fail Refusal.name_taken(name) }
  tree.add(name, Layer { parent, entries: Map() })
}

// Without a `unit_kg`, the item keeps the weight that it has in this scenario, unless that's in
// doubt.
pub fn set(edit tree: Tree, name: Name, item: Item, quantity: Quantity, unit_kg: Kilograms?) {
  claim fails
    == (not (old tree).has(name)
      or (unit_kg is none and (old tree).resolved(name, item) is :removed)
      or (unit_kg is none and is_weight_in_doubt(old tree, name, item)))

  // A quantity alone never makes a weight a planner's own that wasn't, where the parent has
  // another.
  claim if succeeds and unit_kg is none and not (old tree).is_own(name, item) {
    if (old tree).beneath((old tree).layers[name].parent, item) is :carried(inherited) {
      tree.resolved(name, item) is :carried(line) and line.unit_kg == inherited.unit_kg
    }
  }

  // A weight that's given always wins. Otherwise it's this scenario's own, and not its parent's.
  claim if succeeds {
    tree.resolved(name, item) is :carried(line)
      and tree.is_edit(old tree, name, item, :carried(line))
      and line.quantity == quantity
      and match unit_kg {
        some(given) => line.unit_kg == given
        none => (old tree).resolved(name, item) is :carried(had) and line.unit_kg == had.unit_kg
      }
  }

  tree.check_has(name)
  if unit_kg is none { check_may_keep_weight(tree, name, item) }
  weight =
    unit_kg else tree.find(name, item).line()?.unit_kg else fail Refusal.no_weight(name, item)
  tree.put(name, item, :carried(Line { quantity, unit_kg: weight }))
}

// Fails if only a planner can say whether the scenario's unit weight or its parent's is right.
fn check_may_keep_weight(tree: Tree, name: Name, item: Item) {
  require tree.has(name)
  claim fails == is_weight_in_doubt(tree, name, item)

  layer = tree.layers[name]
  entry = layer.entries.get(item) else return
  if entry.kind is not :held | :contested { return }
  :carried(here) = entry.figures else return
  :carried(inherited) = tree.find(layer.parent, item) else return
  if here.unit_kg != inherited.unit_kg {
    fail Refusal.two_weights(
      name,
      item,
      entry.kind,
      here: here.unit_kg,
      inherited: inherited.unit_kg,
    )
  }
}

// Whether the scenario's entry is held or contested, and its parent ships the item at another
// weight.
spec fn is_weight_in_doubt(tree: Tree, name: Name, item: Item) -> Bool {
  tree.is_held_or_contested(name, item)
    and tree.resolved(name, item) is :carried(here)
    and tree.beneath(tree.layers.get(name)?.parent, item) is :carried(inherited)
    and here.unit_kg != inherited.unit_kg
}

pub fn remove(edit tree: Tree, name: Name, item: Item) {
  claim fails == ((old tree).resolved(name, item) is :removed)
  claim if succeeds { tree.is_edit(old tree, name, item, :removed) }

  tree.check_has(name)
  if tree.find(name, item) is :removed { fail Refusal.no_item(name, item) }
  tree.put(name, item, :removed)
}

// Like `remove`, but it also accepts an item that only the parent still ships, so that a sheet's
// removal can be loaded again.
pub fn exclude(edit tree: Tree, name: Name, item: Item) {
  claim succeeds
    == ((old tree).resolved(name, item) is :carried(_)
      or ((old tree).layers.get(name)?.parent is some(parent)
        and (old tree).resolved(parent, item) is :carried(_)))
  claim if succeeds { tree.is_edit(old tree, name, item, :removed) }

  tree.check_has(name)
  if tree.find(name, item) is :removed and tree.find(tree.layers[name].parent, item) is :removed {
    fail Refusal.nothing_to_remove(name, item)
  }

  tree.put(name, item, :removed)
}

// Drops what a layer says about an item, so that the item follows the parent again.
pub fn reset(edit tree: Tree, name: Name, item: Item) {
  claim succeeds
    == ((old tree).layers.get(name) is some(layer)
      and layer.parent is some(parent)
      and (layer.entries.has(item) or (old tree).resolved(parent, item) is :carried(_)))
  claim if succeeds {
    (old tree).layers.get(name)?.parent is some(parent)
      and tree.is_edit(old tree, name, item, (old tree).resolved(parent, item))
  }

  parent = tree.parent(name)
  inherited = tree.find(parent, item)
  if inherited is :removed and not tree.layers[name].entries.has(item) {
    fail Refusal.no_item(name, item)
  }

  tree.put(name, item, inherited)
}
