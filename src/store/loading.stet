// Reads the layers' files, and builds the tree from them.
part of store

const extension = ".json"

fn layer_file(name: Name) -> Text { "{name}{extension}" }

fn load(store: Store) -> Tree {
  // No layer that was listed is passed over.
  claim if succeeds {
    last layer_names returned names and every name in names { result.has(name) }
  }

  // An interrupted run may have renamed a file without syncing. Nothing may be shown or built on
  // that until it's durable, or a power cut could take back what someone has already relied on.
  store.top.sync()
  store.scenarios.sync()

  var layers = Map<Name, Layer>()
  for name in layer_names(store) {
    contents = store.scenarios.read(layer_file(name))
    layers[name] = json.decode_saved<Layer>(contents) catch e {
      fail Problem.damaged(layer_file(name), "{e}")
    }
  }

  if layers.is_empty() { fail Problem.no_store }
  stack(layers)
}

fn layer_names(store: Store) -> List<Name> {
  var names = List<Name>()
  for file in store.scenarios.list_names() {
    if file.starts_with(".") { continue }  // A save in progress has a hidden name.
    stem = file.strip_suffix(extension) else continue

    // A link's figures would change with the file that it leads to, which may be another layer's.
    if store.scenarios.stat(file)?.kind is some(:link) {
      fail Problem.damaged(file, "it's a symbolic link, and each layer needs a file of its own")
    }

    names.push(Name.of(stem) else fail Problem.damaged(file, "that isn't a scenario's name"))
  }

  names
}

// Builds the tree from base upward. A layer that's left over has lost its parent, or is in a loop.
fn stack(take layers: Map<Name, Layer>) -> Tree {
  // The tree has exactly the layers that were read.
  claim if succeeds {
    every name: Name { identical(result.layers.get(name), (old layers).get(name)) }
  }

  var children = Map<Name?, List<Name>>()
  for name, layer in layers { children.get_or_insert(layer.parent, []).push(name) }

  if layers.get(base) is none or layers[base].parent is not none {
    fail Problem.damaged(layer_file(base), "it's missing, or has a parent")
  }

  var tree = Tree.empty(), waiting: List<Name> = [base]
  while waiting.pop() is some(name) {
    invariant every each_name: Name {
      not (tree.layers.has(each_name) and layers.has(each_name))
        and identical(
          tree.layers.get(each_name) else layers.get(each_name),
          (old layers).get(each_name),
        )
    }

    tree.add(name, layers.swap_remove(name) else panic("a layer has only one parent"))
    if children.swap_remove(name) is some(names) { waiting.append(names) }
  }

  if layers.keys().min() is some(stray) {
    fail Problem.damaged(layer_file(stray), "its parents don't lead down to {base}")
  }

  tree
}
