// Keeps the scenarios in a folder, with a file for each layer: STORE/scenarios/NAME.json.
// This file has what each kind of command does with the store, and its parts have how.
part store/checks, store/folders, store/loading, store/recovery, store/saving

import file_changes
import file_details
import file_trees
import io
import json
import system { OpenFile }
import unix { FileControl }
import ./deferred { Deferred }
import ./fold { Job, Outcome, Step }
import ./tree { Layer, Name, Refusal, Tree, base }

pub type Problem =
  | no_store
  | store_exists
  | damaged(file: Text, reason: Text)
  | unfinished(io.Error)
  | waiting(Job, io.Error)
  | unreadable_record(io.Error)

pub Problem is Shown {
  fn text(self) -> Text {
    match self {
      :no_store => "there's no store here: make one with `init`, or name one with --store"
      :store_exists => "there's already a store here"
      :damaged(file, reason) => "the store is damaged: {file}: {reason}"
      :unfinished(error) =>
        "{error.unquoted()}. The change is recorded, and the next one will finish saving it"
      :waiting(job, error) =>
        "a job is waiting, `{command_line(job)}`, and has to be finished first: {error.unquoted()}"
      :unreadable_record(error) =>
        "a job is waiting, but its record can't be read: {error.unquoted()}"
    }
  }
}

fn command_line(job: Job) -> Text {
  match job {
    :adopt(name) => "adopt {name}"
    :update(name, none) => "update {name}"
    :update(name, some(side)) => "update {name} --keep {side.name}"
    :delete(name) => "delete {name}"
  }
}

// Gives a new store its empty base.
pub fn init(store: Store) {
  _lock = lock(store, shared: false)
  if not layer_names(store).is_empty() { fail Problem.store_exists }
  if store.top.exists(pending_file) {
    fail Problem.damaged(pending_file, "its scenarios are missing")
  }

  save_layer(store, base, Layer { parent: none, entries: Map() }, replacing: :nothing)
}

// Returns all the scenarios as they were at one moment. It changes no file.
pub fn read(store: Store) -> Tree {
  claim never uses files except [files.read, io.Folder.lock, io.Folder.sync]

  _lock = lock(store, shared: true)
  var tree = load(store)
  if pending_job(store) is some(job) {
    resume(edit tree, job, (_, _) => {})
  }

  tree
}

// Lets `change` add or edit the layer `name`, and saves that layer.
pub fn change_layer<E>(store: Store, name: Name, change: fn(edit Tree) fails E) {
  claim if succeeds { is_nothing_pending() }

  _lock = lock(store, shared: false)
  var tree = recover(store)
  replacing: Replacing = if tree.has(name) { :writable_file } else { :nothing }
  change(edit tree)
  save_layer(store, name, tree.layers[name], replacing)
}

// Adopts, updates or deletes a scenario.
pub fn carry_out(store: Store, job: Job, may_overwrite: Bool) -> Outcome {
  // One job's record never replaces that of another, which would then never be finished.
  claim before record(_, _) { is_nothing_pending() }

  // It's checked against the store as the last job left it, and with no more leave than was given.
  claim before record(_, recorded) {
    last recover returned found and Job.check_new(recorded, found, may_overwrite) returned _
  }

  // A job isn't recorded if it's too large ever to be finished, or may not save one of its files.
  claim before record(_, _) { check_fits returned _ and check_may_save returned _ }

  _lock = lock(store, shared: false)
  before = recover(store)
  job.check_new(before, may_overwrite)
  check_fits(store.scenarios.name, before, job, json.max_size)
  check_may_save(store, before, job)

  record(store, job)
  var after = copy before
  steps = finish(store, edit after, job) catch io.Error(error) { fail Problem.unfinished(error) }
  Outcome { before, steps, after }
}

// Works out what `carry_out` would do, and writes nothing.
pub fn preview(store: Store, job: Job, may_overwrite: Bool) -> Outcome {
  // It sees the store only as every other reader does.
  claim never uses files except [read]

  before = read(store)
  job.check_new(before, may_overwrite)
  check_fits(store.scenarios.name, before, job, json.max_size)
  job.rehearse(before)
}
