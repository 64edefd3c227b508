// Keeps the scenarios in a folder, with a file for each layer: STORE/scenarios/NAME.json.
// A file is only ever replaced whole, by a rename, and is synced before the next one is touched.
import io
import json
import ./tree { Layer, Name, Tree, base }

pub type Problem = no_store | store_exists | damaged(file: Text, reason: Text)

pub Problem is Shown {
  fn text(self) -> Text {
    match self {
      :no_store => "there's no store here: make one with `init`, or name one with --store"
      :store_exists => "there's already a store here"
      :damaged(file, reason) => "the store is damaged: {file}: {reason}"
    }
  }
}

const extension = ".json"

// Makes a store with an empty base.
pub fn create(folder: Path) {
  io.make_folders(folder)
  io.make_folders("{folder}/scenarios")
  _lock = lock(folder, shared: false)
  if not layer_names(folder).is_empty() { fail Problem.store_exists }
  save_layer(folder, base, Layer { parent: none, entries: Map() })
}

// Returns all the scenarios as they were at one moment. It writes nothing.
pub fn read(folder: Path) -> Tree {
  _lock = lock(folder, shared: true)
  load(folder)
}

// Lets `change` add or edit the layer `name`, and saves that layer.
pub fn change_layer<E>(folder: Path, name: Name, change: fn(edit Tree) fails E) {
  _lock = lock(folder, shared: false)
  var tree = recover(folder)
  change(edit tree)
  save_layer(folder, name, tree.layers[name])
}

// Takes an flock, which the kernel releases if the process dies. Everyone first passes a gate,
// which a writer holds shut while it waits, so that a stream of readers can't keep it out for ever.
fn lock(folder: Path, shared: Bool) -> io.Lock {
  if not io.exists("{folder}/scenarios") { fail Problem.no_store }
  _gate = io.lock("{folder}/", shared: shared)
  io.lock("{folder}/scenarios/", shared: shared)
}

// Loads the store for a writer.
fn recover(folder: Path) -> Tree {
  // A killed run may have renamed a file without syncing. Nothing may be built on that until it's
  // durable, or a power cut could keep the later change and lose the earlier one.
  io.sync("{folder}/scenarios")
  load(folder)
}

fn layer_names(folder: Path) -> List<Name> {
  var names = List<Name>()
  for file in io.list_names("{folder}/scenarios") {
    if file.starts_with(".") { continue }  // A save in progress has a hidden name.
    stem = file.strip_suffix(extension) else continue
    names.push(Name.of(stem) else fail Problem.damaged(file, "that isn't a scenario's name"))
  }

  names
}

fn load(folder: Path) -> Tree {
  var layers = Map<Name, Layer>()
  for name in layer_names(folder) {
    contents = io.read("{folder}/scenarios/{name}{extension}")
    layers[name] = json.decode_saved<Layer>(contents) catch e {
      fail Problem.damaged("{name}{extension}", "{e}")
    }
  }

  if layers.is_empty() { fail Problem.no_store }
  stack(layers)
}

// Builds the tree from base upward. A layer that's left over has lost its parent, or is in a loop.
fn stack(take layers: Map<Name, Layer>) -> Tree {
  var children = Map<Name?, List<Name>>()
  for name, layer in layers { children.get_or_insert(layer.parent, []).push(name) }

  if layers.get(base) is none or layers[base].parent is not none {
    fail Problem.damaged("{base}{extension}", "it's missing, or has a parent")
  }

  var tree = Tree.empty(), waiting: List<Name> = [base]
  while waiting.pop() is some(name) {
    tree.add(name, layers.swap_remove(name) else panic("a layer has only one parent"))
    if children.swap_remove(name) is some(names) { waiting.append(names) }
  }

  if layers.keys().min() is some(stray) {
    fail Problem.damaged("{stray}{extension}", "its parents don't lead down to {base}")
  }

  tree
}

fn save_layer(folder: Path, name: Name, layer: Layer) {
  io.save("{folder}/scenarios/{name}{extension}", "{json.encode(layer)}\n")
}
