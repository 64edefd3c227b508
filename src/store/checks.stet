// What a new job has to pass before it's recorded, since after that it's never given up.
part of store

// Fails if the job would write a layer of more than `max_bytes`. That has to be known before the
// job is recorded, or every later writer would try to finish it, and fail.
fn check_fits(folder: Str, tree: Tree, job: Job, max_bytes: Int) {
  // A step only writes items that two layers mention, so nearly every store can skip the rehearsal.
  if tree.layers.all((_, layer) => 2 * size_bound(layer) <= max_bytes) { return }

  var rehearsal = copy tree
  job.run(edit rehearsal, (stage, step) => {
    if stage.layers.get(step.name) is some(layer) {
      _ = encode(folder, step.name, layer, max_bytes)
    }
  })
}

// No file that mentions just this layer's items is larger, whatever its parent and figures are.
// JSON writes a byte of a name as six at most, and the rest of an entry takes under 100.
fn size_bound(layer: Layer) -> Int {
  var bytes = 6 * 250 + 100
  for item, _ in layer.entries { bytes += 6 * item.size + 100 }
  bytes
}

// Fails if the system won't let the job save one of its files, as when that's write-protected. It
// begins each save and then drops it, and asks about the rename or removal that would end the step.
// So it meets the same rules that the real one will.
fn check_may_save(store: Store, tree: Tree, job: Job) {
  claim never uses file_changes.PendingFile.commit

  var rehearsal = copy tree
  job.run(edit rehearsal, (_, step) => {
    file = layer_file(step.name)
    check_may_unlink(store.scenarios, file)

    // A file that's write-protected may still be removed.
    options = file_changes.SaveOptions {
      overwrite: if step.action is :erase { :anything } else { :writable },
    }

    file_changes.with_uncommitted_file_in(store.scenarios, file, options, _ => {})
  })
}

// Fails if the system won't let this user remove or replace a file, as when it's a colleague's and
// the folder is sticky. Linux's rmdir makes just those checks before it notices that it was given a
// file, so this leaves the file alone, and needs no copy of the rules on owners and privileges.
fn check_may_unlink(folder: io.Folder, file: Str) {
  match FileControl.remove_folder_in(folder.handle, file) {
    :failed(:not_folder) | :done => {}
    :failed(reason) => fail folder.error(file, reason)
  }
}
