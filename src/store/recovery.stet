// Records a job, and finishes one that's been recorded.
//
// An adoption, update or deletion changes several files. It's first recorded in STORE/pending.json,
// and counts as done from that moment. If it's cut off, a reader takes its remaining steps in
// memory, and the next writer takes them on the disk. Figures would be right without that record,
// but an abandoned shield would stop a branch from following later edits of its parent.
part of store

const pending_file = "pending.json"

fn record(store: Store, job: Job) { store.top.save(pending_file, "{json.encode(job)}\n") }

fn pending_job(store: Store) -> Job? {
  contents = store.top.read(pending_file) catch error {
    if error.reason is :missing { return none }
    if error.reason is :denied { fail Problem.unreadable_record(error) }
    fail error
  }

  json.decode_saved<Job>(contents) catch e { fail Problem.damaged(pending_file, "{e}") }
}

// Loads the store for a writer, and finishes what an earlier run left undone.
fn recover(store: Store) -> Tree {
  claim before finish(_, _, job) { last pending_job returned some(found) and found == job }

  // A damaged layer is reported at once, but a failure of the disk has to name any waiting job.
  loaded: Deferred<Tree, io.Error> = {
    tree = load(store)
    remove_drafts(store)
    :done(tree)
  } catch io.Error(error) {
    :failed(error)
  }

  job = pending_job(store) else return loaded.get()
  {
    var tree = loaded.get()
    _ = finish(store, edit tree, job)
    tree
  } catch io.Error(error) {
    fail Problem.waiting(job, error)
  }
}

// Removes the hidden files that killed saves left. None is in use, since this run holds the store.
fn remove_drafts(store: Store) {
  for file in store.scenarios.list_names() {
    if not file_trees.is_unfinished(file) or store.scenarios.stat(file)?.kind is not some(:file) {
      continue
    }

    // A colleague's has to stay, if the folder is sticky.
    store.scenarios.remove(file, durable: false) catch io.Error { reason: :denied, .. } {}
  }
}

// Takes the recorded job's remaining steps on the disk, and then removes the record.
fn finish(store: Store, edit tree: Tree, job: Job) -> List<Step> {
  claim if succeeds { resume(job: job) returned _ }

  var steps = List<Step>()
  resume(edit tree, job, (stage, step) => {
    match stage.layers.get(step.name) {
      some(layer) => save_layer(store, step.name, layer, replacing: :any_file)
      none => store.scenarios.remove(layer_file(step.name))
    }

    steps.push(step)
  })

  store.top.remove(pending_file)
  steps
}

fn resume<E>(edit tree: Tree, job: Job, save: fn(Tree, Step) fails E) {
  // Only a deletion whose scenario has gone may be passed over.
  claim if succeeds {
    Job.run(job) returned _ or (job is :delete(name) and not (old tree).has(name))
  }

  if job is :delete(name) and not tree.has(name) { return }  // Its last step was taken.
  job.run(edit tree, save) catch Refusal(refusal) {
    fail Problem.damaged(pending_file, refusal.text())
  }
}

// Whether this run has looked for an earlier job's record, and finished the job if there was one.
spec fn is_nothing_pending() -> Bool { last pending_job returned none or finish returned _ }
