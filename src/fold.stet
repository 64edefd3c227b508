// The jobs, which fold layers into each other in steps that each rewrite one layer. This file has
// what a job promises, and when it's refused.
part fold/layers, fold/marks, fold/steps

import json { Json }
import ./cargo { Item }
import ./tree { Entry, Figures, Kind, Layer, Name, Refusal, Tree }

// Whose figures an update keeps, where an entry is contested.
pub type Keep = own | parent

pub type Job = adopt(Name) | update(Name, keep: Keep?) | delete(Name)
pub Job is Json { is_saved = true }

pub type Action =
  | shield  // keeps a scenario's figures from a change beneath it, and marks those that conflict
  | fold    // merges the adopted layer into its parent
  | update  // lets a scenario follow its parent, but for the entries that it keeps
  | prune   // removes entries that only repeat what's inherited
  | rebase  // moves a scenario off a layer that's being deleted, with the entries it needs from it
  | erase   // removes the deleted layer

pub data Step { action: Action, name: Name }

// What a job did, or would do.
pub data Outcome { before: Tree, steps: List<Step>, after: Tree }

// Any scenario that has a parent can be adopted or deleted. It can be updated too, unless that
// would have to settle a conflict and hasn't been told how.
pub spec fn Job.is_possible(self, tree: Tree) -> Bool {
  match self {
    :adopt(name) | :delete(name) => tree.layers.get(name)?.parent is not none
    :update(name, keep) => tree.layers.get(name) is some(layer)
      and layer.parent is some(parent)
      and (keep is not none or every item, entry in layer.entries {
        entry.kind is not :contested or entry.figures == tree.resolved(parent, item)
      })
  }
}

// Fails if the job can't be done.
pub fn Job.check(self, tree: Tree) {
  claim succeeds == @is_possible(tree)

  match self {
    :adopt(name) => _ = tree.parent(name)
    :update(name, keep) => {
      _ = tree.parent(name)
      if keep is not none { return }
      contested = tree.differing(name, :contested)
      if contested.min() is some(first) {
        fail Refusal.contested(name, count: contested.size, first: first)
      }
    }
    :delete(name) => {
      tree.check_has(name)
      if tree.layers[name].parent is none { fail Refusal.undeletable(name) }
    }
  }
}

// Fails if the job can't be done, or would undo an earlier adoption without leave to overwrite it.
// This is only for a new job: one that's been recorded is finished even if its scenario is behind.
pub fn Job.check_new(self, tree: Tree, may_overwrite: Bool) {
  // It's refused just when it isn't possible, or would adopt a scenario that's behind.
  claim succeeds
    == (@is_possible(tree)
      and not (self is :adopt(name) and tree.counts_as_behind(name) and not may_overwrite))

  // So the receiver has nothing to take from the adopted scenario but a planner's own entries.
  claim if succeeds and self is :adopt(chosen) and not may_overwrite {
    tree.layers.get(chosen)?.parent is some(receiver) and every item: Item {
      tree.resolved(chosen, item) == tree.resolved(receiver, item) or tree.is_own(chosen, item)
    }
  }

  @check(tree)
  :adopt(chosen) = self else return
  if may_overwrite { return }

  (held, contested) = (tree.differing(chosen, :held), tree.differing(chosen, :contested))
  if (held + contested).min() is some(first) {
    fail Refusal.behind(chosen, held: held.size, contested: contested.size, first: first)
  }
}

// Whether `stage` is one that this job may leave on the disk, if it began with `was`.
pub spec fn Job.allows(self, was: Tree, stage: Tree) -> Bool {
  match self {
    :adopt(chosen) => was.layers.get(chosen)?.parent is some(receiver)
      and stage.keeps_others(was, receiver)
      and (stage.matches(receiver, was, receiver) or stage.matches(receiver, was, chosen))
    :update(name, keep) => stage.keeps_others(was, name)
      and (stage.matches(name, was, name) or has_updated_figures(stage, was, name, keep))
    :delete(doomed) => stage.keeps_others(was, doomed)
      and (not stage.layers.has(doomed) or stage.matches(doomed, was, doomed))
  }
}

// Calls `save` after each step, with the whole tree as that step left it.
pub fn Job.run<E>(self, edit tree: Tree, save: fn(Tree, Step) fails E) {
  // At every step, the other scenarios have exactly their old figures, and the one that receives an
  // adoption or is updated has either all of its old figures or all of its new ones.
  claim before hand_over(stage, _, _) { @allows(old tree, stage) }

  // No scenario ever regains an item, except the receiver, from an adopted scenario that ships it,
  // and an updated one, from its parent, where its removal was held or contested.
  claim before hand_over(stage, _, _) {
    every name: Name {
      every item: Item {
        if (old tree).resolved(name, item) is :removed
            and stage.resolved(name, item) is :carried(_) {
          match self {
            :adopt(chosen) => (old tree).layers.get(chosen)?.parent == name
              and (old tree).resolved(chosen, item) is :carried(_)
            :update(updated, _) => updated == name and (old tree).is_held_or_contested(name, item)
            :delete(_) => false
          }
        }
      }
    }
  }

  // Each step changes only the layer that it names, and no change is left without a step. So a
  // caller that saves just that layer each time has exactly these stages on its disk.
  claim before hand_over(stage, step, _) { follows_last_stage(stage, step.name, old tree) }
  claim if succeeds { is_last_stage(tree, old tree) }

  // It fails only if it isn't possible or a save fails, and it never hides a failed save.
  claim fails == (not @is_possible(old tree) or hand_over failed _)

  // A job that ends has done its work.
  claim if succeeds {
    @allows(old tree, tree) and match self {
      :adopt(chosen) => (old tree).layers.get(chosen)?.parent is some(receiver)
        and tree.matches(receiver, old tree, chosen)
      :update(name, keep) =>
        has_updated_figures(tree, old tree, name, keep) and not tree.counts_as_behind(name)
      :delete(doomed) => not tree.has(doomed)
    }
  }

  // Each entry that it leaves is of just the kind that the rules give it.
  claim if succeeds {
    match self {
      :adopt(chosen) => has_adoption_marks(tree, old tree, chosen)
      :update(name, _) => has_update_marks(tree, old tree, name)
      :delete(doomed) => has_deletion_marks(tree, old tree, doomed)
    }
  }

  // So no run of jobs can pass a contested choice, or a shield, off as a planner's own.
  claim if succeeds { @has_honest_own_entries(tree, old tree) }

  // It leaves no redundant entry in the scenario that it changes or that one's children, or in a
  // child that it moves.
  claim if succeeds {
    match self {
      :adopt(chosen) => (old tree).layers.get(chosen)?.parent is some(receiver)
        and tree.is_pruned(receiver)
        and has_pruned_children(tree, old tree, receiver)
      :update(name, _) => tree.is_pruned(name) and has_pruned_children(tree, old tree, name)
      :delete(doomed) => has_pruned_children(tree, old tree, doomed)
    }
  }

  @check(tree)
  match self {
    :adopt(name) => adopt(edit tree, name, save)
    :update(name, keep) => update(edit tree, name, keep, save)
    :delete(name) => delete(edit tree, name, save)
  }
}

// Runs the job on a copy of the tree, and saves nothing.
pub fn Job.rehearse(self, take before: Tree) -> Outcome {
  // Where no save can fail or hang, a valid job always gets to its end.
  claim terminates
  claim never panics
  claim succeeds == @is_possible(old before)

  var after = copy before, steps = List<Step>()
  @run(edit after, (_, step) => steps.push(step))
  Outcome { before, steps, after }
}

// An update leaves an item with the figures that a planner chose, unless they're contested and it
// was to keep the parent's. Every other item has the parent's.
spec fn updated_figures(was: Tree, name: Name, item: Item, keep: Keep?) -> Figures {
  match was.entry(name, item)?.kind {
    some(:own) => was.resolved(name, item)
    some(:contested) if keep != Keep.parent => was.resolved(name, item)
    else => was.beneath(was.layers.get(name)?.parent, item)
  }
}

spec fn has_updated_figures(tree: Tree, was: Tree, name: Name, keep: Keep?) -> Bool {
  tree.layers.has(name) and every item: Item {
    tree.resolved(name, item) == updated_figures(was, name, item, keep)
  }
}

// Whether no scenario that lay directly on `parent` in `was` has a redundant entry in `tree`.
spec fn has_pruned_children(tree: Tree, was: Tree, parent: Name) -> Bool {
  every name, layer in was.layers {
    if layer.parent == parent { tree.is_pruned(name) }
  }
}
