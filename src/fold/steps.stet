// The steps of each job, in the order that they're taken.
//
// A job may be cut off after any step. So the steps are ordered to leave every scenario's figures
// right at each one, and running the job again from there ends as an unbroken run would have.
part of fold

// Gives `chosen`'s parent the figures that `chosen` has, and changes nobody else's.
fn adopt<E>(edit tree: Tree, chosen: Name, save: fn(Tree, Step) fails E) {
  claim before hand_over(stage, _, _) { Job.adopt(chosen).allows(old tree, stage) }
  claim fails == ((old tree).layers.get(chosen)?.parent is none or hand_over failed _)
  claim before hand_over(stage, step, _) { follows_last_stage(stage, step.name, old tree) }
  claim if succeeds { is_last_stage(tree, old tree) }
  claim if succeeds {
    (old tree).layers.get(chosen)?.parent is some(receiver)
      and tree.keeps_others(old tree, receiver)
      and tree.matches(receiver, old tree, chosen)
      and tree.is_pruned(receiver)
      and has_pruned_children(tree, old tree, receiver)
  }

  claim if succeeds { has_adoption_marks(tree, old tree, chosen) }
  claim if succeeds { Job.adopt(chosen).has_honest_own_entries(tree, old tree) }

  receiver = copy tree.parent(chosen)
  folded = pruned(tree, merged(tree.layers[receiver], adopted_entries(tree, chosen)))
  prove every item: Item { tree.through(folded, item) == tree.resolved(chosen, item) }
  prove every item, entry in folded.entries {
    entry.kind is :held | :contested
      or entry == tree.entry(receiver, item)
      or entry == tree.entry(chosen, item)
      or tree.counts_as_behind(chosen)
  }

  change_figures(edit tree, Step { action: :fold, name: receiver }, folded, save)
}

// Lets `name` follow its parent, but for the entries that it keeps, and changes nobody else's
// figures.
fn update<E>(edit tree: Tree, name: Name, keep: Keep?, save: fn(Tree, Step) fails E) {
  proved require Job.update(name, keep).is_possible(tree)
  claim before hand_over(stage, _, _) { Job.update(name, keep).allows(old tree, stage) }
  claim fails == (hand_over failed _)
  claim before hand_over(stage, step, _) { follows_last_stage(stage, step.name, old tree) }
  claim if succeeds { is_last_stage(tree, old tree) }
  claim if succeeds {
    tree.keeps_others(old tree, name)
      and has_updated_figures(tree, old tree, name, keep)
      and tree.is_pruned(name)
      and has_pruned_children(tree, old tree, name)
  }

  claim if succeeds { has_update_marks(tree, old tree, name) }
  claim if succeeds {
    Job.update(name, keep).has_honest_own_entries(tree, old tree)
  }

  updated = pruned(tree, kept_entries(tree.layers[name], keep))
  prove every item: Item {
    tree.through(updated, item) == updated_figures(tree, name, item, keep)
  }

  prove every item, entry in updated.entries { entry == tree.entry(name, item) or keep == Keep.own }
  change_figures(edit tree, Step { action: :update, name }, updated, save)
}

// Removes the scenario `doomed`, and changes nobody else's figures. Its children move to its
// parent.
fn delete<E>(edit tree: Tree, doomed: Name, save: fn(Tree, Step) fails E) {
  require tree.has(doomed)
  claim before hand_over(stage, _, _) { Job.delete(doomed).allows(old tree, stage) }
  claim fails == (hand_over failed _)
  claim before hand_over(stage, step, _) { follows_last_stage(stage, step.name, old tree) }
  claim if succeeds { is_last_stage(tree, old tree) }
  claim if succeeds { tree.keeps_others(old tree, doomed) and not tree.has(doomed) }
  claim if succeeds { has_pruned_children(tree, old tree, doomed) }
  claim if succeeds { has_deletion_marks(tree, old tree, doomed) }

  children = tree.children(doomed)

  // A child gets its new parent and its new entries in the same write.
  for done, name in children {
    invariant tree.has(doomed) and tree.keeps_all(old tree)
    invariant is_last_stage(tree, old tree)
    invariant every i in 0..done { tree.is_pruned(children[i]) }
    invariant every child: Name {
      (tree.layers.get(child)?.parent == doomed) == children[done..].has(child)
    }

    invariant has_deletion_marks(tree, old tree, doomed)
    invariant every other: Name {
      if other == doomed or tree.layers.get(other)?.parent == doomed {
        identical(tree.layers.get(other), (old tree).layers.get(other))
      }
    }

    rebased = pruned(tree, merged(tree.layers[doomed], tree.layers[name]))

    // The child's figures don't change, so nothing on top of it needs a shield.
    prove every item: Item { tree.through(rebased, item) == tree.resolved(name, item) }
    prove tree.layers.get(name)?.parent == doomed
    prove every item, entry in rebased.entries {
      entry == laid_over((old tree).entry(doomed, item), (old tree).entry(name, item))
    }

    spec was = tree
    spec rebased_entries = rebased.entries
    rewrite(edit tree, Step { action: :rebase, name }, rebased, save)
    prove tree.keeps_all(was)
    prove tree.differs_only_in(was, name)
    prove (old tree).layers.get(name)?.parent == doomed and tree.layers.get(name)?.parent != doomed
    prove every item: Item { tree.entry(name, item) == rebased_entries.get(item) }
    prove has_deletion_marks(tree, old tree, doomed)
    prove tree.is_pruned(name)
    prove every i in 0..done { tree.is_pruned(children[i]) } by {
      stays_pruned(was, tree, name, children[i])
    }
  }

  spec rebased_all = tree
  tree.erase(doomed)
  prove only_drops_entries(tree, rebased_all)
  prove has_deletion_marks(tree, old tree, doomed)
  prove every name in children { tree.is_pruned(name) } by {
    stays_pruned(rebased_all, tree, doomed, name)
  }

  prove every name, layer in (old tree).layers {
    if layer.parent == doomed { children.has(name) }
  }

  hand_over(tree, Step { action: :erase, name: doomed }, save)
}

// Gives the step's scenario a new layer, whose figures may differ, and changes nobody else's. Its
// children are shielded first, and pruned last.
fn change_figures<E>(edit tree: Tree, step: Step, take layer: Layer, save: fn(Tree, Step) fails E) {
  proved require tree.layers.get(step.name) is some(had) and had.parent == layer.parent
  proved require tree.repeats_nothing(layer)
  claim before hand_over(stage, _, _) {
    stage.keeps_others(old tree, step.name)
      and (stage.matches(step.name, old tree, step.name)
        or stage.shows(step.name, old tree, old layer))
  }

  claim fails == (hand_over failed _)
  claim before hand_over(stage, taken, _) { follows_last_stage(stage, taken.name, old tree) }
  claim if succeeds { is_last_stage(tree, old tree) }
  claim if succeeds {
    tree.keeps_others(old tree, step.name)
      and tree.shows(step.name, old tree, old layer)
      and tree.is_pruned(step.name)
      and has_pruned_children(tree, old tree, step.name)
  }

  claim if succeeds {
    every item: Item { tree.entry(step.name, item) == (old layer).entries.get(item) }
  }

  claim if succeeds { has_shield_marks(tree, old tree, step.name) }

  changes = find_changes(tree, step.name, layer)
  shield_children(edit tree, step.name, changes, save)
  prove every item: Item { tree.through(layer, item) == (old tree).through(layer, item) }
  prove every item: Item {
    tree.through(layer, item) == tree.resolved(step.name, item) or changes.has(item)
  }

  prove every item, _ in changes { tree.is_covered(step.name, item) }
  prove tree.repeats_nothing(layer)

  // This is the only step that changes any figures, and it's a single write.
  spec shielded_all = tree
  rewrite(edit tree, step, layer, save)
  prove tree.keeps_others(old tree, step.name) and tree.shows(step.name, old tree, old layer)
  prove tree.is_pruned(step.name)
  prove has_same_parents(tree, old tree)
  prove every name: Name {
    every item: Item {
      name == step.name or tree.entry(name, item) == shielded_all.entry(name, item)
    }
  }

  prove has_shield_marks(tree, old tree, step.name)

  prune_children(edit tree, step.name, save)
}

fn shield_children<E>(
  edit tree: Tree,
  parent: Name,
  changes: Changes,
  save: fn(Tree, Step) fails E,
) {
  claim before hand_over(stage, _, _) { stage.keeps_all(old tree) }
  claim tree.keeps_all(old tree) and has_same_parents(tree, old tree)
  claim identical(tree.layers.get(parent), (old tree).layers.get(parent))
  claim fails == (hand_over failed _)
  claim before hand_over(stage, step, _) { follows_last_stage(stage, step.name, old tree) }
  claim if succeeds { is_last_stage(tree, old tree) }
  claim if succeeds {
    every item, _ in changes { tree.is_covered(parent, item) }
  }

  claim if succeeds {
    every name: Name {
      every item: Item {
        tree.entry(name, item)
          == if (old tree).layers.get(name)?.parent == parent {
            shielded_entry(old tree, name, item, changes.get(item))
          } else {
            (old tree).entry(name, item)
          }
      }
    }
  }

  children = tree.children(parent)
  for done, name in children {
    invariant tree.keeps_all(old tree) and has_same_parents(tree, old tree)
    invariant is_last_stage(tree, old tree)
    invariant every other: Name {
      children[..done].has(other) or identical(tree.layers.get(other), (old tree).layers.get(other))
    }

    invariant every i in 0..done {
      every item: Item {
        tree.entry(children[i], item)
          == shielded_entry(old tree, children[i], item, changes.get(item))
      }
    }

    rewrite(edit tree, Step { action: :shield, name }, shielded(tree, name, changes), save)
  }

  prove every name, layer in tree.layers {
    if layer.parent == parent {
      children.has(name) and every item, _ in changes { tree.entry(name, item) is not none }
    }
  }
}

fn prune_children<E>(edit tree: Tree, parent: Name, save: fn(Tree, Step) fails E) {
  claim before hand_over(stage, _, _) { stage.keeps_all(old tree) }
  claim tree.keeps_all(old tree)
  claim only_drops_entries(tree, old tree)
  claim fails == (hand_over failed _)
  claim before hand_over(stage, step, _) { follows_last_stage(stage, step.name, old tree) }
  claim if succeeds { is_last_stage(tree, old tree) }
  claim identical(tree.layers.get(parent), (old tree).layers.get(parent))
  claim if succeeds { has_pruned_children(tree, old tree, parent) }

  children = tree.children(parent)
  for done, name in children {
    invariant tree.keeps_all(old tree)
    invariant only_drops_entries(tree, old tree)
    invariant identical(tree.layers.get(parent), (old tree).layers.get(parent))
    invariant every i in 0..done { tree.is_pruned(children[i]) }
    invariant is_last_stage(tree, old tree)

    layer = pruned(tree, tree.layers[name])

    // No figure changes, so nothing on top of it needs a shield.
    prove every item: Item { tree.through(layer, item) == (old tree).resolved(name, item) }
    spec was = tree
    rewrite(edit tree, Step { action: :prune, name }, layer, save)
    prove tree.keeps_all(was)
    prove tree.is_pruned(name)
    prove every i in 0..done { tree.is_pruned(children[i]) } by {
      stays_pruned(was, tree, name, children[i])
    }
  }

  prove every name, layer in (old tree).layers {
    if layer.parent == parent { children.has(name) }
  }

  prove every name in children { tree.is_pruned(name) }
}

// Takes one step, unless it has nothing to do.
fn rewrite<E>(edit tree: Tree, step: Step, take layer: Layer, save: fn(Tree, Step) fails E) {
  proved require tree.can_replace(step.name, layer)
  claim tree.is_replacement(old tree, step.name, old layer)
  claim if (old tree).repeats_nothing(old layer) { tree.is_pruned(step.name) }
  claim before hand_over(stage, _, _) { stage.is_replacement(old tree, step.name, old layer) }
  claim fails == (hand_over failed _)
  claim before hand_over(stage, taken, _) { follows_last_stage(stage, taken.name, old tree) }
  claim if succeeds { is_last_stage(tree, old tree) }

  if layer == tree.layers[step.name] { return }
  tree.replace(step.name, layer)
  hand_over(tree, step, save)
}

// Every call of `save` goes through here, so that the claims above can name it.
fn hand_over<E>(stage: Tree, step: Step, save: fn(Tree, Step) fails E) { save(stage, step) }

// Whether `tree` has the layers that were last handed over, or `start`'s if none have been.
spec fn is_last_stage(tree: Tree, start: Tree) -> Bool {
  (hand_over never called and identical(tree, start))
    or (last hand_over(stage, _, _) returned _ and identical(tree, stage))
}

spec fn follows_last_stage(tree: Tree, rewritten: Name, start: Tree) -> Bool {
  (hand_over never called and tree.differs_only_in(start, rewritten))
    or (last hand_over(stage, _, _) returned _ and tree.differs_only_in(stage, rewritten))
}

spec fn only_drops_entries(tree: Tree, was: Tree) -> Bool {
  every name: Name {
    every item: Item {
      tree.entry(name, item) == was.entry(name, item) or tree.entry(name, item) is none
    }
  }
}

spec fn has_same_parents(tree: Tree, was: Tree) -> Bool {
  every name: Name {
    tree.layers.has(name) == was.layers.has(name)
      and tree.layers.get(name)?.parent == was.layers.get(name)?.parent
  }
}

// Rewriting or erasing one layer makes no entry redundant in another, if the figures stay the same.
proof fn stays_pruned(was: Tree, now: Tree, rewritten: Name, name: Name) {
  require now.differs_only_in(was, rewritten) and name != rewritten and was.is_pruned(name)
  require now.keeps_all(was) or (now.keeps_others(was, rewritten) and not now.layers.has(rewritten))
  claim now.is_pruned(name)
}
