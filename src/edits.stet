// The changes that a planner makes to a single layer.
import ./cargo { Item, Kilograms, Line, Quantity }
import ./tree { Entry, Kind, Layer, Name, Refusal, Tree, base }

pub fn branch(edit tree: Tree, name: Name, parent: Name) {
  claim fails == ((old tree).has(name) or not (old tree).has(parent))
  claim if succeeds {
    tree.layers.get(name) is some(layer) and layer.parent == parent and layer.entries.is_empty()
  }

  claim every other: Name {
    other == name or identical(tree.layers.get(other), (old tree).layers.get(other))
  }

  tree.check_has(parent)
  if tree.has(name) { fail Refusal.name_taken(name) }
  tree.add(name, Layer { parent, entries: Map() })
}

// Makes the scenario `name`, directly on base, with the figures that `source` has.
pub fn copy_scenario(edit tree: Tree, source: Name, name: Name) {
  require tree.has(base)

  tree.check_has(source)
  if tree.has(name) { fail Refusal.name_taken(name) }
  tree.add(name, flattened(tree, source))
}

// Returns the one layer that gives the figures of `source` when it lies on base.
fn flattened(tree: Tree, source: Name) -> Layer {
  require tree.has(source) and tree.has(base)

  (wanted, inherited) = (tree.cargo(source), tree.cargo(base))
  var entries = Map<Item, Entry>()
  for item, line in wanted {
    if inherited.get(item) == line { continue }
    entries[item] = Entry { figures: :carried(line), kind: copied_kind(tree, source, item) }
  }

  for item, _ in inherited {
    if wanted.has(item) { continue }
    entries[item] = Entry { figures: :removed, kind: copied_kind(tree, source, item) }
  }

  Layer { parent: base, entries }
}

// A copy skips the layers between `source` and base. If one of them is behind on the item, the
// copy has to be too, or adopting it would undo an earlier adoption without a word.
fn copied_kind(tree: Tree, source: Name, item: Item) -> Kind {
  require tree.has(source)

  var nearest: Kind? = none, next: read Name? = source
  while next is some(name) {
    layer = tree.layers[name]
    if layer.entries.get(item) is some(entry) {
      if nearest is none { nearest = entry.kind }
      if entry.kind is not :own and entry.figures != tree.find(layer.parent, item) {
        return if nearest == Kind.held { :held } else { :contested }
      }
    }

    next = layer.parent
  }

  :own
}

// Without a `unit_kg`, the item keeps the weight that it has in this scenario.
pub fn set(edit tree: Tree, name: Name, item: Item, quantity: Quantity, unit_kg: Kilograms?) {
  claim fails
    == (not (old tree).has(name)
      or (unit_kg is none and (old tree).resolved(name, item) is :removed))

  // A weight that's given always wins. Otherwise it's this scenario's own, and not its parent's.
  claim if succeeds {
    tree.resolved(name, item) is :carried(line)
      and tree.is_edit(old tree, name, item, :carried(line))
      and line.quantity == quantity
      and match unit_kg {
        some(given) => line.unit_kg == given
        none => (old tree).resolved(name, item) is :carried(had) and line.unit_kg == had.unit_kg
      }
  }

  tree.check_has(name)
  weight =
    unit_kg else tree.find(name, item).line()?.unit_kg else fail Refusal.no_weight(name, item)
  tree.put(name, item, :carried(Line { quantity, unit_kg: weight }))
}

pub fn remove(edit tree: Tree, name: Name, item: Item) {
  claim fails == ((old tree).resolved(name, item) is :removed)
  claim if succeeds { tree.is_edit(old tree, name, item, :removed) }

  tree.check_has(name)
  if tree.find(name, item) is :removed { fail Refusal.no_item(name, item) }
  tree.put(name, item, :removed)
}

// Like `remove`, but it also accepts an item that only the parent still ships, so that a sheet's
// removal can be loaded again.
pub fn exclude(edit tree: Tree, name: Name, item: Item) {
  claim succeeds
    == ((old tree).resolved(name, item) is :carried(_)
      or ((old tree).layers.get(name)?.parent is some(parent)
        and (old tree).resolved(parent, item) is :carried(_)))
  claim if succeeds { tree.is_edit(old tree, name, item, :removed) }

  tree.check_has(name)
  if tree.find(name, item) is :removed and tree.find(tree.layers[name].parent, item) is :removed {
    fail Refusal.nothing_to_remove(name, item)
  }

  tree.put(name, item, :removed)
}

// Drops what a layer says about an item, so that the item follows the parent again.
pub fn reset(edit tree: Tree, name: Name, item: Item) {
  claim succeeds
    == ((old tree).layers.get(name) is some(layer)
      and layer.parent is some(parent)
      and (layer.entries.has(item) or (old tree).resolved(parent, item) is :carried(_)))
  claim if succeeds {
    (old tree).layers.get(name)?.parent is some(parent)
      and tree.is_edit(old tree, name, item, (old tree).resolved(parent, item))
  }

  parent = tree.parent(name)
  inherited = tree.find(parent, item)
  if inherited is :removed and not tree.layers[name].entries.has(item) {
    fail Refusal.no_item(name, item)
  }

  tree.put(name, item, inherited)
}
