// Works out the layers that a job's steps write. Nothing here changes the tree.
part of fold

// The new figures of each item that's about to change in a scenario.
type Changes = Map<Item, Figures>

// Returns what would change in a scenario, if this were its layer.
fn find_changes(tree: Tree, name: Name, layer: Layer) -> Changes {
  require tree.layers.get(name) is some(had) and had.parent == layer.parent
  claim every item: Item {
    result.get(item) == if_different(tree.resolved(name, item), tree.through(layer, item))
  }

  var changes = Map<Item, Figures>()
  for item, entry in layer.entries {
    invariant every other: Item {
      changes.get(other)
        == if layer.entries.has(other) and not _rest.has(other) {
          if_different(tree.resolved(name, other), tree.through(layer, other))
        } else {
          none
        }
    }

    if entry.figures != tree.find(name, item) { changes[item] = entry.figures }
  }

  current = tree.layers[name]
  for item, entry in current.entries {
    invariant every other: Item {
      changes.get(other)
        == if layer.entries.has(other) or not _rest.has(other) {
          if_different(tree.resolved(name, other), tree.through(layer, other))
        } else {
          none
        }
    }

    if layer.entries.has(item) { continue }
    inherited = tree.find(layer.parent, item)
    if inherited != entry.figures { changes[item] = inherited }
  }

  changes
}

spec fn if_different(from: Figures, to: Figures) -> Figures? {
  if from == to { none } else { to }
}

// Returns `child`'s layer, with a held entry for each item that it inherits and is about to change.
// For an item that's being added, that entry is a removal. An own entry that differs from the new
// figures is contested.
fn shielded(tree: Tree, child: Name, changes: Changes) -> Layer {
  require tree.has(child)
  claim result.parent == tree.layers[child].parent
  claim every item: Item { tree.through(result, item) == tree.resolved(child, item) }
  claim every item: Item {
    result.entries.get(item) == shielded_entry(tree, child, item, changes.get(item))
  }

  var layer = copy tree.layers[child]
  for item, figures in changes {
    if edit layer.entries.get(item) is some(entry) {
      if entry.kind is :own and entry.figures != figures { entry.kind = :contested }
    } else {
      layer.entries[item] = Entry.held(tree.find(layer.parent, item))
    }
  }

  layer
}

// Returns the entries that adopting `chosen` changes in its parent, each as a planner's own. One
// that only repeats the parent is left out, so that the entry there keeps its kind.
fn adopted_entries(tree: Tree, chosen: Name) -> Layer {
  require tree.has(chosen)
  claim every item: Item {
    result.entries.get(item)
      == if tree.resolved(chosen, item) == tree.beneath(tree.layers[chosen].parent, item) {
        none
      } else {
        some(Entry.own(tree.resolved(chosen, item)))
      }
  }

  var layer = pruned(tree, tree.layers[chosen])
  for _, edit entry in layer.entries { entry.kind = :own }
  layer
}

// Returns the entries that an update keeps, each as a planner's own.
fn kept_entries(layer: Layer, keep: Keep?) -> Layer {
  claim result.parent == layer.parent
  claim every item: Item {
    result.entries.get(item) == match layer.entries.get(item) {
      some(entry) if entry.kind is :own => some(entry)
      some(entry) if entry.kind is :contested and keep == Keep.own => some(Entry.own(entry.figures))
      else => none
    }
  }

  entries = layer.entries.filter((_, entry) => {
    entry.kind is :own or (entry.kind is :contested and keep == Keep.own)
  })

  var kept = Layer { parent: layer.parent, entries }
  for _, edit entry in kept.entries { entry.kind = :own }
  kept
}

// Returns one layer that says what the two say together. Removals are kept like any other entry,
// since a layer further down may still carry the item. An own entry that takes the place of a held
// or contested one is contested, since it was chosen without the change that that one hides.
fn merged(lower: Layer, upper: Layer) -> Layer {
  claim result.parent == lower.parent
  claim every item: Item {
    result.entries.get(item) == laid_over(lower.entries.get(item), upper.entries.get(item))
  }

  var layer = copy lower
  for item, entry in upper.entries {
    is_contested = entry.kind is :own
      and lower.entries.get(item) is some(under)
      and under.kind is :held | :contested
    layer.entries[item] = if is_contested { Entry.contested(entry.figures) } else { entry }
  }

  layer
}

// Returns the layer without the entries that it would inherit anyway.
fn pruned(tree: Tree, layer: Layer) -> Layer {
  require if layer.parent is some(parent) { tree.has(parent) }
  claim result.parent == layer.parent
  claim every item: Item { tree.through(result, item) == tree.through(layer, item) }
  claim tree.repeats_nothing(result)
  claim every item, entry in result.entries { layer.entries.get(item) == entry }

  entries = layer.entries.filter((item, entry) => tree.differs_from_inherited(layer, item, entry))
  Layer { parent: layer.parent, entries }
}
