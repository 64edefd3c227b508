// The rules for which kind each entry has after a job. Only claims use these, and they share
// nothing with the code that marks the entries.
part of fold

// Whether each of the receiver's entries is as it was, unless adopting `chosen` changes that item,
// and the other scenarios' entries have only been shielded.
spec fn has_adoption_marks(tree: Tree, was: Tree, chosen: Name) -> Bool {
  was.layers.get(chosen)?.parent is some(receiver)
    and has_shield_marks(tree, was, receiver)
    and every item: Item {
      if tree.entry(receiver, item) is some(entry) {
        if was.resolved(chosen, item) == was.resolved(receiver, item) {
          entry == was.entry(receiver, item)
        } else if was.is_held_or_contested(receiver, item) {
          entry.kind is :contested
        } else {
          entry.kind is :own
        }
      }
    }
}

// Whether `name` has only own entries, each of which a planner had chosen, and the other scenarios'
// entries have only been shielded.
spec fn has_update_marks(tree: Tree, was: Tree, name: Name) -> Bool {
  has_shield_marks(tree, was, name) and every item: Item {
    if tree.entry(name, item) is some(entry) {
      entry.kind is :own and was.entry(name, item)?.kind is some(:own | :contested)
    }
  }
}

// Whether each entry is as it was, or is handed to a child just as `doomed` had it, but for a
// child's own entry for an item that was held or contested in `doomed`, which is contested.
spec fn has_deletion_marks(tree: Tree, was: Tree, doomed: Name) -> Bool {
  every name: Name {
    every item: Item {
      if tree.entry(name, item) is some(entry) {
        if was.layers.get(name)?.parent == doomed and tree.layers.get(name)?.parent != doomed {
          entry == laid_over(was.entry(doomed, item), was.entry(name, item))
        } else {
          entry == was.entry(name, item)
        }
      }
    }
  }
}

// Whether each entry outside `parent` is as it was, but for its children's shields against the
// figures that it has now.
spec fn has_shield_marks(tree: Tree, was: Tree, parent: Name) -> Bool {
  every name: Name {
    every item: Item {
      if name != parent and tree.entry(name, item) is some(entry) {
        figures = tree.resolved(parent, item)
        if was.layers.get(name)?.parent == parent and figures != was.resolved(parent, item) {
          entry == shielded_entry(was, name, item, figures)
        } else {
          entry == was.entry(name, item)
        }
      }
    }
  }
}

// What a scenario's entry for an item becomes when its parent is about to get `new_figures`, if
// there are any.
spec fn shielded_entry(was: Tree, child: Name, item: Item, new_figures: Figures?) -> Entry? {
  figures = new_figures else return was.entry(child, item)
  entry = was.entry(child, item) else return Entry.held(was.resolved(child, item))
  if entry.kind is :own and entry.figures != figures {
    Entry.contested(entry.figures)
  } else {
    entry
  }
}

// The one entry that takes the place of these two.
spec fn laid_over(lower: Entry?, upper: Entry?) -> Entry? {
  top = upper else return lower
  if top.kind is :own and lower is some(under) and under.kind is :held | :contested {
    Entry.contested(top.figures)
  } else {
    top
  }
}

// Whether each own entry in `tree` was already one in `was`, in that layer or the one that this job
// folded into it. The only other ways are to keep my own, or to adopt a scenario that's behind.
spec fn Job.has_honest_own_entries(self, tree: Tree, was: Tree) -> Bool {
  every name: Name {
    every item: Item {
      if tree.is_own(name, item) and tree.entry(name, item) != was.entry(name, item) {
        match self {
          :adopt(chosen) =>
            tree.entry(name, item) == was.entry(chosen, item) or was.counts_as_behind(chosen)
          :update(updated, keep) => updated == name and keep == Keep.own
          :delete(doomed) => tree.entry(name, item) == was.entry(doomed, item)
        }
      }
    }
  }
}
