// Copies a scenario, however many layers up it is, into one new layer on base.
import ./cargo { Item }
import ./tree { Entry, Figures, Kind, Layer, Name, Refusal, Tree, base }

// Makes the scenario `name`, directly on base, with the figures that `source` has.
pub fn copy_scenario(edit tree: Tree, source: Name, name: Name) {
  require tree.has(base)
  claim fails == ((old tree).has(name) or not (old tree).has(source))
  claim if fails { identical(tree, old tree) }

  // The copy has exactly its original's figures, and no other scenario's layer or figures change.
  claim if succeeds { tree.matches(name, old tree, source) }
  claim if succeeds {
    tree.keeps_others(old tree, name) and tree.has_other_layers_of(old tree, name)
  }

  // It has an entry for each item that differs from base, and no other.
  claim if succeeds {
    tree.layers.get(name)?.parent == base and every item: Item {
      tree.entry(name, item) == copied_entry(old tree, source, item)
    }
  }

  // It never passes a shield or a contested choice off as a planner's own.
  claim if succeeds {
    every item: Item {
      if tree.is_own(name, item) { is_chosen(old tree, source, item, tree.resolved(name, item)) }
    }
  }

  // It's behind just when it would carry into base an item that one of its layers is behind on.
  claim if succeeds {
    tree.counts_as_behind(name) == any item: Item {
      (old tree).has_layer_behind_on(source, item)
        and (old tree).resolved(source, item) != (old tree).resolved(base, item)
    }
  }

  tree.check_has(source)
  if tree.has(name) { fail Refusal.name_taken(name) }
  prove every item: Item {
    tree.has_layer_behind_on(source, item)
      or is_chosen(tree, source, item, tree.resolved(source, item))
  } by {
    chosen_unless_behind(tree, source, item)
  }

  tree.add(name, flattened(tree, source))
}

// Returns the one layer that gives the figures of `source` when it lies on base.
fn flattened(tree: Tree, source: Name) -> Layer {
  require tree.has(source) and tree.has(base)
  claim result.parent == base
  claim every item: Item { result.entries.get(item) == copied_entry(tree, source, item) }

  (wanted, inherited) = (tree.cargo(source), tree.cargo(base))
  var entries = Map<Item, Entry>()
  for item, line in wanted {
    invariant every other: Item {
      entries.get(other)
        == if wanted.has(other) and not _rest.has(other) {
          copied_entry(tree, source, other)
        } else {
          none
        }
    }

    if inherited.get(item) == line { continue }
    entries[item] = Entry { figures: :carried(line), kind: copied_kind(tree, source, item) }
  }

  for item, _ in inherited {
    invariant every other: Item {
      entries.get(other)
        == if wanted.has(other) or not _rest.has(other) {
          copied_entry(tree, source, other)
        } else {
          none
        }
    }

    if wanted.has(item) { continue }
    entries[item] = Entry { figures: :removed, kind: copied_kind(tree, source, item) }
  }

  Layer { parent: base, entries }
}

// A copy skips the layers between `source` and base. If one of them is behind on the item, the
// copy has to be too, or adopting it would undo an earlier adoption without a word.
fn copied_kind(tree: Tree, source: Name, item: Item) -> Kind {
  require tree.has(source)
  claim result == kind_in_copy(tree, source, item)

  var nearest: Kind? = none, next: read Name? = source
  while next is some(name) {
    invariant tree.has_layer_behind_on(source, item)
      == (next is some(at) and tree.has_layer_behind_on(at, item))
    invariant tree.deciding_entry(source, item)?.kind
      == (nearest else if next is some(at) { tree.deciding_entry(at, item)?.kind } else { none })

    layer = tree.layers[name]
    if layer.entries.get(item) is some(entry) {
      if nearest is none { nearest = entry.kind }
      if tree.is_entry_behind(layer, item, entry) {
        return if nearest == Kind.held { :held } else { :contested }
      }
    }

    next = layer.parent
  }

  :own
}

// What a copy of `source` says about an item.
spec fn copied_entry(tree: Tree, source: Name, item: Item) -> Entry? {
  figures = tree.resolved(source, item)
  if figures == tree.resolved(base, item) { return none }
  Entry { figures, kind: kind_in_copy(tree, source, item) }
}

spec fn kind_in_copy(tree: Tree, source: Name, item: Item) -> Kind {
  if not tree.has_layer_behind_on(source, item) { return :own }
  if tree.deciding_entry(source, item)?.kind == Kind.held { :held } else { :contested }
}

// Whether these figures are a planner's own entry in the scenario or one beneath it, with no entry
// above that one that says otherwise. An item that no layer mentions needs nobody to remove it.
spec fn is_chosen(tree: Tree, name: Name, item: Item, figures: Figures) -> Bool {
  decreases tree.rank(name)

  layer = tree.layers.get(name) else return false
  if layer.entries.get(item) is some(entry) {
    if entry.figures != figures { return false }
    if entry.kind is :own { return true }
  }

  parent = layer.parent else return figures is :removed
  is_chosen(tree, parent, item, figures)
}

proof fn chosen_unless_behind(tree: Tree, name: Name, item: Item) {
  require tree.layers.has(name)
  claim tree.has_layer_behind_on(name, item)
    or is_chosen(tree, name, item, tree.resolved(name, item))
  decreases tree.rank(name)

  if tree.layers[name].parent is some(parent) { chosen_unless_behind(tree, parent, item) }
}
