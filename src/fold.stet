// Folds layers into each other, in steps that each rewrite one layer.
//
// A job may be cut off after any step. So the steps are ordered to leave every scenario's figures
// right at each one, and running the job again from there ends as an unbroken run would have.
import json { Json }
import ./tree { Layer, Name, Refusal, Tree }

pub type Job = adopt(Name) | delete(Name)
pub Job is Json { is_saved = true }

pub type Action =
  | shield  // gives a scenario the old values that an adoption is about to change beneath it
  | fold    // merges the adopted layer into its parent
  | prune   // removes entries that only repeat what's inherited
  | rebase  // moves a scenario off a layer that's being deleted, with the entries it needs from it
  | erase   // removes the deleted layer

pub data Step { action: Action, name: Name }

// What a job did, or would do.
pub data Outcome { before: Tree, steps: List<Step>, after: Tree }

// Fails if the job can't be done.
pub fn Job.check(self, tree: Tree) {
  match self {
    :adopt(name) => _ = tree.parent(name)
    :delete(name) => {
      tree.check_has(name)
      if tree.layers[name].parent is none { fail Refusal.undeletable(name) }
    }
  }
}

// Calls `save` after each step, with the whole tree as that step left it.
pub fn Job.run<E>(self, edit tree: Tree, save: fn(Tree, Step) fails E) {
  @check(tree)
  match self {
    :adopt(name) => adopt(edit tree, name, save)
    :delete(name) => delete(edit tree, name, save)
  }
}

// Gives `chosen`'s parent the figures that `chosen` has, and changes nobody else's.
fn adopt<E>(edit tree: Tree, chosen: Name, save: fn(Tree, Step) fails E) {
  receiver = copy tree.parent(chosen)
  children = tree.children(receiver)

  for name in children {
    rewrite(edit tree, Step { action: :shield, name }, shielded(tree, name, chosen), save)
  }

  // This is the only step that changes any figures, and it's a single write.
  folded = pruned(tree, merged(tree.layers[receiver], tree.layers[chosen]))
  rewrite(edit tree, Step { action: :fold, name: receiver }, folded, save)

  for name in children {
    rewrite(edit tree, Step { action: :prune, name }, pruned(tree, tree.layers[name]), save)
  }
}

// Removes the scenario `doomed`, and changes nobody else's figures. Its children move to its
// parent.
fn delete<E>(edit tree: Tree, doomed: Name, save: fn(Tree, Step) fails E) {
  require tree.has(doomed)

  // A child gets its new parent and its new entries in the same write.
  for name in tree.children(doomed) {
    rebased = pruned(tree, merged(tree.layers[doomed], tree.layers[name]))
    rewrite(edit tree, Step { action: :rebase, name }, rebased, save)
  }

  tree.erase(doomed)
  save(tree, Step { action: :erase, name: doomed })
}

// Takes one step, unless it has nothing to do.
fn rewrite<E>(edit tree: Tree, step: Step, take layer: Layer, save: fn(Tree, Step) fails E) {
  if layer == tree.layers[step.name] { return }
  tree.replace(step.name, layer)
  save(tree, step)
}

// Returns `sibling`'s layer, with an entry of its own for each item that it inherits and `chosen`
// changes. For an item that `chosen` adds, that entry is a removal.
fn shielded(tree: Tree, sibling: Name, chosen: Name) -> Layer {
  var layer = copy tree.layers[sibling]
  for item, entry in tree.layers[chosen].entries {
    if layer.entries.has(item) { continue }
    inherited = tree.find(layer.parent, item)
    if inherited != entry { layer.entries[item] = inherited }
  }

  layer
}

// Returns one layer that says what the two say together. Removals are kept like any other entry,
// since a layer further down may still carry the item.
fn merged(lower: Layer, upper: Layer) -> Layer {
  var layer = copy lower
  for item, entry in upper.entries { layer.entries[item] = entry }
  layer
}

// Returns the layer without the entries that it would inherit anyway.
fn pruned(tree: Tree, layer: Layer) -> Layer {
  entries = layer.entries.filter((item, entry) => entry != tree.find(layer.parent, item))
  Layer { parent: layer.parent, entries }
}
