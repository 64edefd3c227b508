// The command line of sealift.
import cli
import file_changes
import io
import system
import ./cargo { Item, Kilograms, Quantity }
import ./copying
import ./deferred { defer }
import ./edits
import ./fold { Job, Keep }
import ./report
import ./sheet
import ./store
import ./tree { Name, Refusal, base }

// Only these call the saves, so no layer gets past their limit on its size.
claim never uses io.Folder.save except [store.save_layer, store.record]
claim never uses io.Folder.save_new except [store.save_layer]
claim never uses file_changes.PendingFile.commit except [store.save_layer]

// Nothing is saved by a path, which might have come to name another store.
claim never uses io.save
claim never uses io.save_new

// An entry is only ever changed by one of the proved edits, each of which says when it's refused.
claim never uses tree.Tree.put except [edits.set, edits.remove, edits.exclude, edits.reset]

// Keeps versions of a sea shipment, each as differences from another, and folds one into its
// parent.
data Options {
  store: cli.File?,  // the store's folder (default: plans)
  command: Command,
}

type Command =
  | init  // make a store with an empty base
  | branch(scenario: Name, Branch)  // start a scenario on top of another
  | copy(scenario: Name, new: Name)  // make a scenario on base with another's figures
  | set(scenario: Name, item: Item, quantity: Quantity, Weight)  // set an item's quantity
  | remove(scenario: Name, item: Item)  // take an item out of a scenario
  | reset(scenario: Name, item: Item)  // let an item follow the parent again
  | load(scenario: Name, file: cli.FileOrDash)  // set items from a CSV sheet
  | show(scenario: Name)  // print a scenario's items and weight
  | diff(scenario: Name)  // print the entries in its layer
  | list  // print a line for each scenario
  | adopt(scenario: Name, Reporting, Adopting)  // merge a scenario into its parent
  | update(scenario: Name, Reporting, Updating)  // let held items follow the parent again
  | delete(scenario: Name, Reporting)  // delete a scenario, and keep those on top of it

data Branch {
  from: Name = base,  // the parent
}

data Weight {
  kg: Kilograms?,  // the weight of one unit, which a new item needs
}

data Reporting {
  dry_run: Bool,  // print the report, and change nothing
  brief: Bool,    // leave the items out of the report
}

data Adopting {
  overwrite: Bool,  // adopt one that's behind, though that undoes an earlier adoption
}

data Updating {
  keep: Keep?,  // whose figures to keep for every contested item
}

Options is cli.Cli { store as "-s --store DIR", command as "COMMAND" }
Branch is cli.Cli { from as "--from SCENARIO" }
Weight is cli.Cli { kg as "--kg KG" }
Reporting is cli.Cli { dry_run as "-n --dry-run" }
Updating is cli.Cli { keep as "--keep" }

data LostOutput { cause: io.Error }

fn run(folder: Path, command: Command) {
  // The proved edits and jobs get just what the command line asked for, whatever the store holds.
  claim before edits.branch(_, name, parent) {
    command is :branch(asked, options) and name == asked and parent == options.from
  }

  claim before copying.copy_scenario(_, source, name) { command == :copy(source, name) }
  claim before edits.set(_, name, item, quantity, unit_kg) {
    command is :load(_, _) or command == :set(name, item, quantity, Weight { kg: unit_kg })
  }

  claim before edits.remove(_, name, item) { command == :remove(name, item) }
  claim before edits.exclude(_, name, _) { command is :load(asked, _) and name == asked }
  claim before edits.reset(_, name, item) { command == :reset(name, item) }

  // A dry run never starts a real job, and only --overwrite gives leave to overwrite.
  claim before store.carry_out(_, job, may_overwrite) {
    match command {
      :adopt(name, reporting, adopting) =>
        job == :adopt(name) and not reporting.dry_run and may_overwrite == adopting.overwrite
      :update(name, reporting, updating) =>
        job == :update(name, updating.keep) and not reporting.dry_run
      :delete(name, reporting) => job == :delete(name) and not reporting.dry_run
      else => false
    }
  }

  // All of a command is done in one open store, even if it first has to wait for its sheet.
  claim store.open.calls.size + store.open_or_create.calls.size <= 1

  // The sheet is read once the store is open, and before it's locked, so that a slow pipe holds
  // nobody else up. If both fail, it's the sheet that's reported.
  opened = defer(() => open_store(folder, command))
  sheet_text = if command is :load(_, file) { read_sheet(file) } else { "" }
  plans = opened.get()

  match command {
    :init => store.init(plans)
    :branch(name, options) => store.change_layer(plans, name, (edit tree) => {
      edits.branch(edit tree, name, options.from)
    })
    :copy(source, name) => store.change_layer(plans, name, (edit tree) => {
      copying.copy_scenario(edit tree, source, name)
    })
    :set(name, item, quantity, weight) => store.change_layer(plans, name, (edit tree) => {
      edits.set(edit tree, name, item, quantity, weight.kg)
    })
    :remove(name, item) =>
      store.change_layer(plans, name, (edit tree) => { edits.remove(edit tree, name, item) })
    :reset(name, item) =>
      store.change_layer(plans, name, (edit tree) => { edits.reset(edit tree, name, item) })
    :load(name, _) =>
      store.change_layer(plans, name, (edit tree) => sheet.apply(edit tree, name, sheet_text))
    :show(name) => {
      tree = store.read(plans)
      tree.check_has(name)
      print(report.manifest(tree, name))
    }
    :diff(name) => {
      tree = store.read(plans)
      tree.check_has(name)
      print(report.differences(tree, name))
    }
    :list => print(report.overview(store.read(plans)))
    :adopt(name, reporting, adopting) =>
      run_job(plans, :adopt(name), reporting, may_overwrite: adopting.overwrite)
    :update(name, reporting, updating) =>
      run_job(plans, :update(name, updating.keep), reporting, may_overwrite: false)
    :delete(name, reporting) => run_job(plans, :delete(name), reporting, may_overwrite: false)
  }
}

fn open_store(folder: Path, command: Command) -> store.Store {
  if command is :init { store.open_or_create(folder) } else { store.open(folder) }
}

// The store is unlocked again before the report is printed, so a pager holds nobody up.
fn run_job(plans: store.Store, job: Job, reporting: Reporting, may_overwrite: Bool) {
  outcome = if reporting.dry_run {
    store.preview(plans, job, may_overwrite)
  } else {
    store.carry_out(plans, job, may_overwrite)
  }

  if reporting.dry_run { print("dry run: nothing is saved\n\n") }
  report.comparison(outcome, reporting.brief, print)
}

fn read_sheet(file: cli.FileOrDash) -> Text {
  contents = io.reader_or_stdin(file.path()).read_all() catch e {
    fail sheet.BadSheet { message: e.unquoted() }
  }

  contents.into_text() else fail sheet.BadSheet { message: "the sheet isn't UTF-8" }
}

// A buffered print would end the program with 141 at a closed pipe, and leave no say in the code.
fn print(text: [u8]) {
  io.write_stdout(text) catch cause { fail LostOutput { cause } }
}

fn complain(exit_code: u8, message: Str) -> u8 {
  io.report(exit_code, "sealift: {system.unquoted_line(message)}")
}

fn main() -> u8 {
  options = cli.read<Options>("sealift") catch e { return cli.report(e) }
  folder: Path = if options.store is some(named) { named.path() } else { "plans" }
  run(folder, options.command) catch e {
    return match e {
      Refusal(refusal) => complain(1, refusal.text())
      sheet.BadSheet(bad) => complain(1, bad.message)
      store.Problem(problem) => complain(3, problem.text())
      io.Error(error) => complain(3, error.unquoted())
      LostOutput(lost) if lost.cause.reason is :closed => 4  // Its reader wanted no more.
      LostOutput(lost) =>
        complain(4, "the command was done, but its output was lost: {lost.cause.unquoted()}")
    }
  }

  0
}
