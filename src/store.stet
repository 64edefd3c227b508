// Keeps the scenarios in a folder, with a file for each layer: STORE/scenarios/NAME.json.
// A file is only ever replaced whole, by a rename, and is synced before the next one is touched.
//
// An adoption, update or deletion changes several files. It's first recorded in STORE/pending.json,
// and counts as done from that moment. If it's cut off, a reader takes its remaining steps in
// memory, and the next writer takes them on the disk. Figures would be right without that record,
// but an abandoned shield would stop a branch from following later edits of its parent.
import file_changes
import file_details
import file_trees
import io
import json
import system { OpenFile }
import unix { FileControl }
import ./deferred { Deferred }
import ./fold { Job, Outcome, Step }
import ./tree { Layer, Name, Refusal, Tree, base }

pub type Problem =
  | no_store
  | store_exists
  | damaged(file: Text, reason: Text)
  | unfinished(io.Error)
  | waiting(Job, io.Error)
  | unreadable_record(io.Error)

pub Problem is Shown {
  fn text(self) -> Text {
    match self {
      :no_store => "there's no store here: make one with `init`, or name one with --store"
      :store_exists => "there's already a store here"
      :damaged(file, reason) => "the store is damaged: {file}: {reason}"
      :unfinished(error) =>
        "{error.unquoted()}. The change is recorded, and the next one will finish saving it"
      :waiting(job, error) =>
        "a job is waiting, `{command_line(job)}`, and has to be finished first: {error.unquoted()}"
      :unreadable_record(error) =>
        "a job is waiting, but its record can't be read: {error.unquoted()}"
    }
  }
}

fn command_line(job: Job) -> Text {
  match job {
    :adopt(name) => "adopt {name}"
    :update(name, none) => "update {name}"
    :update(name, some(side)) => "update {name} --keep {side.name}"
    :delete(name) => "delete {name}"
  }
}

const extension = ".json"
const pending_file = "pending.json"

// A store's two folders, held open. Files are only reached through these, so a command keeps to one
// store even if its path comes to name another.
pub type Store { top: io.Folder, scenarios: io.Folder }

pub fn open(path: Path) -> Store {
  claim never uses files except [files.read, io.Folder.open_to_edit]

  top = io.Folder.open_to_edit(path) catch io.Error { reason: :missing | :not_folder, .. } {
    fail Problem.no_store
  }

  if not top.exists("scenarios") { fail Problem.no_store }
  Store { scenarios: open_scenarios(top, path), top }
}

// Like `open`, but makes the folders if they're missing.
pub fn open_or_create(path: Path) -> Store {
  top = io.Folder.open_or_create(path)
  if not top.exists("scenarios") { top.make_folders("scenarios") }
  top.sync()  // An interrupted run may have made that folder, and not synced it.
  Store { scenarios: open_scenarios(top, path), top }
}

// The scenarios' folder may be a link to another one inside the store. `path` only serves to learn
// that one's name, which is then opened below `top`.
fn open_scenarios(top: io.Folder, path: Path) -> io.Folder {
  top.subfolder("scenarios") catch io.Error { reason: :link, .. } {
    target = io.real_path("{path}/scenarios")
    below = target.strip_prefix("{io.real_path(path)}/") else fail top.error("scenarios", :denied)
    top.subfolder(below)
  }
}

// Gives a new store its empty base.
pub fn init(store: Store) {
  _lock = lock(store, shared: false)
  if not layer_names(store).is_empty() { fail Problem.store_exists }
  if store.top.exists(pending_file) {
    fail Problem.damaged(pending_file, "its scenarios are missing")
  }

  save_layer(store, base, Layer { parent: none, entries: Map() }, replacing: :nothing)
}

// Returns all the scenarios as they were at one moment. It changes no file.
pub fn read(store: Store) -> Tree {
  claim never uses files except [files.read, io.Folder.lock, io.Folder.sync]

  _lock = lock(store, shared: true)
  var tree = load(store)
  if pending_job(store) is some(job) {
    resume(edit tree, job, (_, _) => {})
  }

  tree
}

// Lets `change` add or edit the layer `name`, and saves that layer.
pub fn change_layer<E>(store: Store, name: Name, change: fn(edit Tree) fails E) {
  claim if succeeds { is_nothing_pending() }

  _lock = lock(store, shared: false)
  var tree = recover(store)
  replacing: Replacing = if tree.has(name) { :writable_file } else { :nothing }
  change(edit tree)
  save_layer(store, name, tree.layers[name], replacing)
}

// Adopts, updates or deletes a scenario.
pub fn carry_out(store: Store, job: Job, may_overwrite: Bool) -> Outcome {
  // One job's record never replaces that of another, which would then never be finished.
  claim before record(_, _) { is_nothing_pending() }

  // It's checked against the store as the last job left it, and with no more leave than was given.
  claim before record(_, recorded) {
    last recover returned found and Job.check_new(recorded, found, may_overwrite) returned _
  }

  // A job isn't recorded if it's too large ever to be finished, or may not save one of its files.
  claim before record(_, _) { check_fits returned _ and check_may_save returned _ }

  _lock = lock(store, shared: false)
  before = recover(store)
  job.check_new(before, may_overwrite)
  check_fits(store.scenarios.name, before, job, json.max_size)
  check_may_save(store, before, job)

  record(store, job)
  var after = copy before
  steps = finish(store, edit after, job) catch io.Error(error) { fail Problem.unfinished(error) }
  Outcome { before, steps, after }
}

// Works out what `carry_out` would do, and writes nothing.
pub fn preview(store: Store, job: Job, may_overwrite: Bool) -> Outcome {
  // It sees the store only as every other reader does.
  claim never uses files except [read]

  before = read(store)
  job.check_new(before, may_overwrite)
  check_fits(store.scenarios.name, before, job, json.max_size)
  job.rehearse(before)
}

// Fails if the job would write a layer of more than `max_bytes`. That has to be known before the
// job is recorded, or every later writer would try to finish it, and fail.
fn check_fits(folder: Str, tree: Tree, job: Job, max_bytes: Int) {
  // A step only writes items that two layers mention, so nearly every store can skip the rehearsal.
  if tree.layers.all((_, layer) => 2 * size_bound(layer) <= max_bytes) { return }

  var rehearsal = copy tree
  job.run(edit rehearsal, (stage, step) => {
    if stage.layers.get(step.name) is some(layer) {
      _ = encode(folder, step.name, layer, max_bytes)
    }
  })
}

// Fails if the system won't let the job save one of its files, as when that's write-protected. It
// begins each save and then drops it, and asks about the rename or removal that would end the step.
// So it meets the same rules that the real one will.
fn check_may_save(store: Store, tree: Tree, job: Job) {
  claim never uses file_changes.PendingFile.commit

  var rehearsal = copy tree
  job.run(edit rehearsal, (_, step) => {
    file = layer_file(step.name)
    check_may_unlink(store.scenarios, file)

    // A file that's write-protected may still be removed.
    options = file_changes.SaveOptions {
      overwrite: if step.action is :erase { :anything } else { :writable },
    }

    file_changes.with_uncommitted_file_in(store.scenarios, file, options, _ => {})
  })
}

// Fails if the system won't let this user remove or replace a file, as when it's a colleague's and
// the folder is sticky. Linux's rmdir makes just those checks before it notices that it was given a
// file, so this leaves the file alone, and needs no copy of the rules on owners and privileges.
fn check_may_unlink(folder: io.Folder, file: Str) {
  match FileControl.remove_folder_in(folder.handle, file) {
    :failed(:not_folder) | :done => {}
    :failed(reason) => fail folder.error(file, reason)
  }
}

// No file that mentions just this layer's items is larger, whatever its parent and figures are.
// JSON writes a byte of a name as six at most, and the rest of an entry takes under 100.
fn size_bound(layer: Layer) -> Int {
  var bytes = 6 * 250 + 100
  for item, _ in layer.entries { bytes += 6 * item.size + 100 }
  bytes
}

// Takes an flock, which the kernel releases if the process dies. Everyone first passes a gate,
// which a writer holds shut while it waits, so that a stream of readers can't keep it out for ever.
fn lock(store: Store, shared: Bool) -> io.Lock {
  _gate = store.top.lock(shared: shared)
  store.scenarios.lock(shared: shared)
}

// Loads the store for a writer, and finishes what an earlier run left undone.
fn recover(store: Store) -> Tree {
  claim before finish(_, _, job) { last pending_job returned some(found) and found == job }

  // A damaged layer is reported at once, but a failure of the disk has to name any waiting job.
  loaded: Deferred<Tree, io.Error> = {
    tree = load(store)
    remove_drafts(store)
    :done(tree)
  } catch io.Error(error) {
    :failed(error)
  }

  job = pending_job(store) else return loaded.get()
  {
    var tree = loaded.get()
    _ = finish(store, edit tree, job)
    tree
  } catch io.Error(error) {
    fail Problem.waiting(job, error)
  }
}

// Removes the hidden files that killed saves left. None is in use, since this run holds the store.
fn remove_drafts(store: Store) {
  for file in store.scenarios.list_names() {
    if not file_trees.is_unfinished(file) or store.scenarios.stat(file)?.kind is not some(:file) {
      continue
    }

    // A colleague's has to stay, if the folder is sticky.
    store.scenarios.remove(file, durable: false) catch io.Error { reason: :denied, .. } {}
  }
}

// Takes the recorded job's remaining steps on the disk, and then removes the record.
fn finish(store: Store, edit tree: Tree, job: Job) -> List<Step> {
  claim if succeeds { resume(job: job) returned _ }

  var steps = List<Step>()
  resume(edit tree, job, (stage, step) => {
    match stage.layers.get(step.name) {
      some(layer) => save_layer(store, step.name, layer, replacing: :any_file)
      none => store.scenarios.remove(layer_file(step.name))
    }

    steps.push(step)
  })

  store.top.remove(pending_file)
  steps
}

fn resume<E>(edit tree: Tree, job: Job, save: fn(Tree, Step) fails E) {
  // Only a deletion whose scenario has gone may be passed over.
  claim if succeeds {
    Job.run(job) returned _ or (job is :delete(name) and not (old tree).has(name))
  }

  if job is :delete(name) and not tree.has(name) { return }  // Its last step was taken.
  job.run(edit tree, save) catch Refusal(refusal) {
    fail Problem.damaged(pending_file, refusal.text())
  }
}

// Whether this run has looked for an earlier job's record, and finished the job if there was one.
spec fn is_nothing_pending() -> Bool { last pending_job returned none or finish returned _ }

fn record(store: Store, job: Job) { store.top.save(pending_file, "{json.encode(job)}\n") }

fn pending_job(store: Store) -> Job? {
  contents = store.top.read(pending_file) catch error {
    if error.reason is :missing { return none }
    if error.reason is :denied { fail Problem.unreadable_record(error) }
    fail error
  }

  json.decode_saved<Job>(contents) catch e { fail Problem.damaged(pending_file, "{e}") }
}

fn layer_file(name: Name) -> Text { "{name}{extension}" }

fn layer_names(store: Store) -> List<Name> {
  var names = List<Name>()
  for file in store.scenarios.list_names() {
    if file.starts_with(".") { continue }  // A save in progress has a hidden name.
    stem = file.strip_suffix(extension) else continue

    // A link's figures would change with the file that it leads to, which may be another layer's.
    if store.scenarios.stat(file)?.kind is some(:link) {
      fail Problem.damaged(file, "it's a symbolic link, and each layer needs a file of its own")
    }

    names.push(Name.of(stem) else fail Problem.damaged(file, "that isn't a scenario's name"))
  }

  names
}

fn load(store: Store) -> Tree {
  // No layer that was listed is passed over.
  claim if succeeds {
    last layer_names returned names and every name in names { result.has(name) }
  }

  // An interrupted run may have renamed a file without syncing. Nothing may be shown or built on
  // that until it's durable, or a power cut could take back what someone has already relied on.
  store.top.sync()
  store.scenarios.sync()

  var layers = Map<Name, Layer>()
  for name in layer_names(store) {
    contents = store.scenarios.read(layer_file(name))
    layers[name] = json.decode_saved<Layer>(contents) catch e {
      fail Problem.damaged(layer_file(name), "{e}")
    }
  }

  if layers.is_empty() { fail Problem.no_store }
  stack(layers)
}

// Builds the tree from base upward. A layer that's left over has lost its parent, or is in a loop.
fn stack(take layers: Map<Name, Layer>) -> Tree {
  // The tree has exactly the layers that were read.
  claim if succeeds {
    every name: Name { identical(result.layers.get(name), (old layers).get(name)) }
  }

  var children = Map<Name?, List<Name>>()
  for name, layer in layers { children.get_or_insert(layer.parent, []).push(name) }

  if layers.get(base) is none or layers[base].parent is not none {
    fail Problem.damaged(layer_file(base), "it's missing, or has a parent")
  }

  var tree = Tree.empty(), waiting: List<Name> = [base]
  while waiting.pop() is some(name) {
    invariant every each_name: Name {
      not (tree.layers.has(each_name) and layers.has(each_name))
        and identical(
          tree.layers.get(each_name) else layers.get(each_name),
          (old layers).get(each_name),
        )
    }

    tree.add(name, layers.swap_remove(name) else panic("a layer has only one parent"))
    if children.swap_remove(name) is some(names) { waiting.append(names) }
  }

  if layers.keys().min() is some(stray) {
    fail Problem.damaged(layer_file(stray), "its parents don't lead down to {base}")
  }

  tree
}

// What a save may replace.
type Replacing =
  | nothing        // for a new layer, whose name may be another's on a disk that ignores case
  | writable_file  // for an edit
  | any_file       // for a step of a recorded job, which write protection mustn't stop

fn save_layer(store: Store, name: Name, layer: Layer, replacing: Replacing) {
  // A larger file could be written but never read back, which would lock everyone out.
  claim before io.Folder.save_new(_, _, contents, _, _) { contents.size <= json.max_size }
  claim before io.Folder.save(_, _, contents, _, _) { contents.size <= json.max_size }
  claim before take_over(_, _, contents) { contents.size <= json.max_size }

  // It replaces no more than it was told that it may.
  claim if replacing is :nothing { io.Folder.save never called }
  claim if replacing is not :any_file { take_over never called }

  file = layer_file(name)
  contents = encode(store.scenarios.name, name, layer, json.max_size)
  match replacing {
    :nothing => store.scenarios.save_new(file, contents) catch io.Error { reason: :exists, .. } {
      fail Refusal.name_alike(name)
    }
    :writable_file => store.scenarios.save(file, contents)

    // An ordinary save keeps more of the old file, such as its extended attributes, so it's the
    // better one wherever it's allowed. Trying it is the only sure way to learn whether it is.
    :any_file => store.scenarios.save(file, contents) catch io.Error { reason: :denied, .. } {
      take_over(store.scenarios, file, contents)
    }
  }
}

// Replaces a file whenever its folder allows that. `:read_only` wouldn't do: it refuses a file
// whose group this user can't keep, and a colleague's in a sticky folder that everyone may write.
fn take_over(folder: io.Folder, file: Str, contents: [u8]) {
  options = file_changes.SaveOptions { overwrite: :any_file }
  file_changes.with_uncommitted_file_in(folder, file, options, draft => {
    keep_permissions(folder.open(file), draft.file)
    draft.file.write_at(0, contents) catch reason { fail folder.error(file, reason) }
    draft.commit()
  })
}

// Gives the draft the original's mode, and its group and ACL too if this user may.
fn keep_permissions(original: io.File, draft: OpenFile) {
  if file_details.copy_permissions(original, draft) { return }
  file_details.set_metadata(draft, mode: file_details.metadata_of(original).mode & 0o777)
}

// Returns the contents of a layer's file. `folder` is only for the message.
fn encode(folder: Str, name: Name, layer: Layer, max_bytes: Int) -> Text {
  contents = "{json.encode(layer)}\n"
  if contents.size > max_bytes {
    fail io.Error { path: "{folder}/{layer_file(name)}", reason: :too_large }
  }

  contents
}
