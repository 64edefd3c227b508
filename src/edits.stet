// The changes that a planner makes to a single layer.
import ./cargo { Item, Kilograms, Line, Quantity }
import ./tree { Entry, Figures, Kind, Layer, Name, Refusal, Tree, base }

pub fn branch(edit tree: Tree, name: Name, parent: Name) {
  claim fails == ((old tree).has(name) or not (old tree).has(parent))
  claim if succeeds {
    tree.layers.get(name) is some(layer) and layer.parent == parent and layer.entries.is_empty()
  }

  claim every other: Name {
    other == name or identical(tree.layers.get(other), (old tree).layers.get(other))
  }

  tree.check_has(parent)
  if tree.has(name) { fail Refusal.name_taken(name) }
  tree.add(name, Layer { parent, entries: Map() })
}

// Makes the scenario `name`, directly on base, with the figures that `source` has.
pub fn copy_scenario(edit tree: Tree, source: Name, name: Name) {
  require tree.has(base)
  claim fails == ((old tree).has(name) or not (old tree).has(source))
  claim if fails { identical(tree, old tree) }

  // The copy has exactly its original's figures, and no other scenario's layer or figures change.
  claim if succeeds { tree.matches(name, old tree, source) }
  claim if succeeds {
    tree.keeps_others(old tree, name) and tree.has_other_layers_of(old tree, name)
  }

  // It has an entry for each item that differs from base, and no other.
  claim if succeeds {
    tree.layers.get(name)?.parent == base and every item: Item {
      tree.entry(name, item) == copied_entry(old tree, source, item)
    }
  }

  // It never passes a shield or a contested choice off as a planner's own.
  claim if succeeds {
    every item: Item {
      if tree.is_own(name, item) { is_chosen(old tree, source, item, tree.resolved(name, item)) }
    }
  }

  // It's behind just when it would carry into base an item that one of its layers is behind on.
  claim if succeeds {
    tree.counts_as_behind(name) == any item: Item {
      (old tree).has_layer_behind_on(source, item)
        and (old tree).resolved(source, item) != (old tree).resolved(base, item)
    }
  }

  tree.check_has(source)
  if tree.has(name) { fail Refusal.name_taken(name) }
  prove every item: Item {
    tree.has_layer_behind_on(source, item)
      or is_chosen(tree, source, item, tree.resolved(source, item))
  } by {
    chosen_unless_behind(tree, source, item)
  }

  tree.add(name, flattened(tree, source))
}

// What a copy of `source` says about an item.
spec fn copied_entry(tree: Tree, source: Name, item: Item) -> Entry? {
  figures = tree.resolved(source, item)
  if figures == tree.resolved(base, item) { return none }
  Entry { figures, kind: kind_in_copy(tree, source, item) }
}

spec fn kind_in_copy(tree: Tree, source: Name, item: Item) -> Kind {
  if not tree.has_layer_behind_on(source, item) { return :own }
  if tree.deciding_entry(source, item)?.kind == Kind.held { :held } else { :contested }
}

// Whether these figures are a planner's own entry in the scenario or one beneath it, with no entry
// above that one that says otherwise. An item that no layer mentions needs nobody to remove it.
spec fn is_chosen(tree: Tree, name: Name, item: Item, figures: Figures) -> Bool {
  decreases tree.rank(name)

  layer = tree.layers.get(name) else return false
  if layer.entries.get(item) is some(entry) {
    if entry.figures != figures { return false }
    if entry.kind is :own { return true }
  }

  parent = layer.parent else return figures is :removed
  is_chosen(tree, parent, item, figures)
}

proof fn chosen_unless_behind(tree: Tree, name: Name, item: Item) {
  require tree.layers.has(name)
  claim tree.has_layer_behind_on(name, item)
    or is_chosen(tree, name, item, tree.resolved(name, item))
  decreases tree.rank(name)

  if tree.layers[name].parent is some(parent) { chosen_unless_behind(tree, parent, item) }
}

// Returns the one layer that gives the figures of `source` when it lies on base.
fn flattened(tree: Tree, source: Name) -> Layer {
  require tree.has(source) and tree.has(base)
  claim result.parent == base
  claim every item: Item { result.entries.get(item) == copied_entry(tree, source, item) }

  (wanted, inherited) = (tree.cargo(source), tree.cargo(base))
  var entries = Map<Item, Entry>()
  for item, line in wanted {
    invariant every other: Item {
      entries.get(other)
        == if wanted.has(other) and not _rest.has(other) {
          copied_entry(tree, source, other)
        } else {
          none
        }
    }

    if inherited.get(item) == line { continue }
    entries[item] = Entry { figures: :carried(line), kind: copied_kind(tree, source, item) }
  }

  for item, _ in inherited {
    invariant every other: Item {
      entries.get(other)
        == if wanted.has(other) or not _rest.has(other) {
          copied_entry(tree, source, other)
        } else {
          none
        }
    }

    if wanted.has(item) { continue }
    entries[item] = Entry { figures: :removed, kind: copied_kind(tree, source, item) }
  }

  Layer { parent: base, entries }
}

// A copy skips the layers between `source` and base. If one of them is behind on the item, the
// copy has to be too, or adopting it would undo an earlier adoption without a word.
fn copied_kind(tree: Tree, source: Name, item: Item) -> Kind {
  require tree.has(source)
  claim result == kind_in_copy(tree, source, item)

  var nearest: Kind? = none, next: read Name? = source
  while next is some(name) {
    invariant tree.has_layer_behind_on(source, item)
      == (next is some(at) and tree.has_layer_behind_on(at, item))
    invariant tree.deciding_entry(source, item)?.kind
      == (nearest else if next is some(at) { tree.deciding_entry(at, item)?.kind } else { none })

    layer = tree.layers[name]
    if layer.entries.get(item) is some(entry) {
      if nearest is none { nearest = entry.kind }
      if tree.is_entry_behind(layer, item, entry) {
        return if nearest == Kind.held { :held } else { :contested }
      }
    }

    next = layer.parent
  }

  :own
}

// Without a `unit_kg`, the item keeps the weight that it has in this scenario, unless that's in
// doubt.
pub fn set(edit tree: Tree, name: Name, item: Item, quantity: Quantity, unit_kg: Kilograms?) {
  claim fails
    == (not (old tree).has(name)
      or (unit_kg is none and (old tree).resolved(name, item) is :removed)
      or (unit_kg is none and is_weight_in_doubt(old tree, name, item)))

  // A quantity alone never makes a weight a planner's own that wasn't, where the parent has
  // another.
  claim if succeeds and unit_kg is none and not (old tree).is_own(name, item) {
    if (old tree).beneath((old tree).layers[name].parent, item) is :carried(inherited) {
      tree.resolved(name, item) is :carried(line) and line.unit_kg == inherited.unit_kg
    }
  }

  // A weight that's given always wins. Otherwise it's this scenario's own, and not its parent's.
  claim if succeeds {
    tree.resolved(name, item) is :carried(line)
      and tree.is_edit(old tree, name, item, :carried(line))
      and line.quantity == quantity
      and match unit_kg {
        some(given) => line.unit_kg == given
        none => (old tree).resolved(name, item) is :carried(had) and line.unit_kg == had.unit_kg
      }
  }

  tree.check_has(name)
  if unit_kg is none { check_may_keep_weight(tree, name, item) }
  weight =
    unit_kg else tree.find(name, item).line()?.unit_kg else fail Refusal.no_weight(name, item)
  tree.put(name, item, :carried(Line { quantity, unit_kg: weight }))
}

// Fails if only a planner can say whether the scenario's unit weight or its parent's is right.
fn check_may_keep_weight(tree: Tree, name: Name, item: Item) {
  require tree.has(name)
  claim fails == is_weight_in_doubt(tree, name, item)

  layer = tree.layers[name]
  entry = layer.entries.get(item) else return
  if entry.kind is not :held | :contested { return }
  :carried(here) = entry.figures else return
  :carried(inherited) = tree.find(layer.parent, item) else return
  if here.unit_kg != inherited.unit_kg {
    fail Refusal.two_weights(
      name,
      item,
      entry.kind,
      here: here.unit_kg,
      inherited: inherited.unit_kg,
    )
  }
}

// Whether the scenario's entry is held or contested, and its parent ships the item at another
// weight.
spec fn is_weight_in_doubt(tree: Tree, name: Name, item: Item) -> Bool {
  tree.is_held_or_contested(name, item)
    and tree.resolved(name, item) is :carried(here)
    and tree.beneath(tree.layers.get(name)?.parent, item) is :carried(inherited)
    and here.unit_kg != inherited.unit_kg
}

pub fn remove(edit tree: Tree, name: Name, item: Item) {
  claim fails == ((old tree).resolved(name, item) is :removed)
  claim if succeeds { tree.is_edit(old tree, name, item, :removed) }

  tree.check_has(name)
  if tree.find(name, item) is :removed { fail Refusal.no_item(name, item) }
  tree.put(name, item, :removed)
}

// Like `remove`, but it also accepts an item that only the parent still ships, so that a sheet's
// removal can be loaded again.
pub fn exclude(edit tree: Tree, name: Name, item: Item) {
  claim succeeds
    == ((old tree).resolved(name, item) is :carried(_)
      or ((old tree).layers.get(name)?.parent is some(parent)
        and (old tree).resolved(parent, item) is :carried(_)))
  claim if succeeds { tree.is_edit(old tree, name, item, :removed) }

  tree.check_has(name)
  if tree.find(name, item) is :removed and tree.find(tree.layers[name].parent, item) is :removed {
    fail Refusal.nothing_to_remove(name, item)
  }

  tree.put(name, item, :removed)
}

// Drops what a layer says about an item, so that the item follows the parent again.
pub fn reset(edit tree: Tree, name: Name, item: Item) {
  claim succeeds
    == ((old tree).layers.get(name) is some(layer)
      and layer.parent is some(parent)
      and (layer.entries.has(item) or (old tree).resolved(parent, item) is :carried(_)))
  claim if succeeds {
    (old tree).layers.get(name)?.parent is some(parent)
      and tree.is_edit(old tree, name, item, (old tree).resolved(parent, item))
  }

  parent = tree.parent(name)
  inherited = tree.find(parent, item)
  if inherited is :removed and not tree.layers[name].entries.has(item) {
    fail Refusal.no_item(name, item)
  }

  tree.put(name, item, inherited)
}
