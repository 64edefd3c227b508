// Opens a store's folders, and takes turns with the other commands that use them.
part of store

// A store's two folders, held open. Files are only reached through these, so a command keeps to one
// store even if its path comes to name another.
pub type Store { top: io.Folder, scenarios: io.Folder }

pub fn open(path: Path) -> Store {
  claim never uses files except [files.read, io.Folder.open_to_edit]

  top = io.Folder.open_to_edit(path) catch io.Error { reason: :missing | :not_folder, .. } {
    fail Problem.no_store
  }

  if not top.exists("scenarios") { fail Problem.no_store }
  Store { scenarios: open_scenarios(top, path), top }
}

// Like `open`, but makes the folders if they're missing.
pub fn open_or_create(path: Path) -> Store {
  top = io.Folder.open_or_create(path)
  if not top.exists("scenarios") { top.make_folders("scenarios") }
  top.sync()  // An interrupted run may have made that folder, and not synced it.
  Store { scenarios: open_scenarios(top, path), top }
}

// The scenarios' folder may be a link to another one inside the store. `path` only serves to learn
// that one's name, which is then opened below `top`.
fn open_scenarios(top: io.Folder, path: Path) -> io.Folder {
  top.subfolder("scenarios") catch io.Error { reason: :link, .. } {
    target = io.real_path("{path}/scenarios")
    below = target.strip_prefix("{io.real_path(path)}/") else fail top.error("scenarios", :denied)
    top.subfolder(below)
  }
}

// Takes an flock, which the kernel releases if the process dies. Everyone first passes a gate,
// which a writer holds shut while it waits, so that a stream of readers can't keep it out for ever.
fn lock(store: Store, shared: Bool) -> io.Lock {
  _gate = store.top.lock(shared: shared)
  store.scenarios.lock(shared: shared)
}
