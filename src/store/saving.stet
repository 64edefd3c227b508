// Saves a layer. Its file is only ever replaced whole, by a rename, and is synced before the next
// one is touched.
part of store

// What a save may replace.
type Replacing =
  | nothing        // for a new layer, whose name may be another's on a disk that ignores case
  | writable_file  // for an edit
  | any_file       // for a step of a recorded job, which write protection mustn't stop

fn save_layer(store: Store, name: Name, layer: Layer, replacing: Replacing) {
  // A larger file could be written but never read back, which would lock everyone out.
  claim before io.Folder.save_new(_, _, contents, _, _) { contents.size <= json.max_size }
  claim before io.Folder.save(_, _, contents, _, _) { contents.size <= json.max_size }
  claim before take_over(_, _, contents) { contents.size <= json.max_size }

  // It replaces no more than it was told that it may.
  claim if replacing is :nothing { io.Folder.save never called }
  claim if replacing is not :any_file { take_over never called }

  file = layer_file(name)
  contents = encode(store.scenarios.name, name, layer, json.max_size)
  match replacing {
    :nothing => store.scenarios.save_new(file, contents) catch io.Error { reason: :exists, .. } {
      fail Refusal.name_alike(name)
    }
    :writable_file => store.scenarios.save(file, contents)

    // An ordinary save keeps more of the old file, such as its extended attributes, so it's the
    // better one wherever it's allowed. Trying it is the only sure way to learn whether it is.
    :any_file => store.scenarios.save(file, contents) catch io.Error { reason: :denied, .. } {
      take_over(store.scenarios, file, contents)
    }
  }
}

// Returns the contents of a layer's file. `folder` is only for the message.
fn encode(folder: Str, name: Name, layer: Layer, max_bytes: Int) -> Text {
  contents = "{json.encode(layer)}\n"
  if contents.size > max_bytes {
    fail io.Error { path: "{folder}/{layer_file(name)}", reason: :too_large }
  }

  contents
}

// Replaces a file whenever its folder allows that. `:read_only` wouldn't do: it refuses a file
// whose group this user can't keep, and a colleague's in a sticky folder that everyone may write.
fn take_over(folder: io.Folder, file: Str, contents: [u8]) {
  options = file_changes.SaveOptions { overwrite: :any_file }
  file_changes.with_uncommitted_file_in(folder, file, options, draft => {
    keep_permissions(folder.open(file), draft.file)
    draft.file.write_at(0, contents) catch reason { fail folder.error(file, reason) }
    draft.commit()
  })
}

// Gives the draft the original's mode, and its group and ACL too if this user may.
fn keep_permissions(original: io.File, draft: OpenFile) {
  if file_details.copy_permissions(original, draft) { return }
  file_details.set_metadata(draft, mode: file_details.metadata_of(original).mode & 0o777)
}
