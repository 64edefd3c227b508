// These tests run the real main on a simulated machine.
import file_details
import sim
import server/scenarios {
  CommandResult, HostProcess, check_concurrent, read_file, run_command, set_disk_fault,
  start_command, wait, write_file,
}
import ./model { Good, Model, Request, Row, Scenario, Side }

pub fn with_empty_machine(scene: fn()) { scenarios.run(main, autostart: false, scene) }

// Runs a command that has to succeed, and returns what it prints.
pub fn output(command: Str) -> Text {
  ran = run_command(command)
  expect (ran.exit_code, ran.stderr) == (0, "")
  ran.stdout
}

pub fn expect_error(command: Str, exit_code: Int, message: Str) {
  expect run_command(command) == CommandResult { exit_code, stderr: "sealift: {message}\n" }
}

// Returns a table with one space between its columns.
pub fn single_spaced(text: Str) -> Text {
  text.lines().map(line => line.words().list().join(" ") + "\n").join("")
}

// Returns the items whose lines in a scenario's `diff` end with this mark.
fn marked_items(scenario: Str, mark: Str) -> List<Text> {
  lines = output("diff {scenario}").lines().filter(line => line.ends_with("  {mark}"))
  lines.map(line => Text(line.cut(' ').0))
}

pub fn held_items(scenario: Str) -> List<Text> { marked_items(scenario, "held") }
pub fn contested_items(scenario: Str) -> List<Text> { marked_items(scenario, "contested") }

// Returns the scenarios that `list` says are behind.
pub fn behind_scenarios() -> List<Text> {
  lines = output("list").lines().filter(line => line.ends_with("  behind"))
  lines.map(line => Text(line.cut(' ').0))
}

// The store's files, which are none where they're missing.
pub fn saved_files(folder: Str) -> List<Text?> {
  layers = ["base", "late", "lean", "leaner", "next"].map(name => "scenarios/{name}.json")
  (layers + ["pending.json"]).map(file => read_file("{folder}/{file}"))
}

// Expects a command to treat plans, where a job was interrupted, just as it treats `twin`.
pub fn expect_as_on_twin(command: Str) {
  was = saved_files("plans")
  expect run_command(command) == run_command("--store twin {command}")

  is_reader = ["list", "show", "diff", "--dry-run"].any(word => command.contains(word))
  expect saved_files("plans") == if is_reader { was } else { saved_files("twin") }
}

// Makes a store in which late and lean lie on base, and leaner on lean.
pub fn make_plans(folder: Str) {
  for command in [
    "init",
    "set base diesel 900 --kg 180",
    "set base lime 40 --kg 1000",
    "branch late",
    "set late diesel 950",
    "branch lean",
    "set lean diesel 700",
    "remove lean lime",
    "set lean tyres 8 --kg 2400.5",
    "branch leaner --from lean",
    "set leaner tyres 4",
  ] {
    expect output("--store {folder} {command}") == ""
  }
}

pub fn with_plans(scene: fn()) {
  with_empty_machine(() => {
    make_plans("plans")
    scene()
  })
}

// Commands that between them print the figures of all the plans.
pub const reads: List<Text> = [
  "list", "show base", "show late", "show lean", "show leaner", "diff late",
]

// Leaves late behind, with a child that inherits everything, one that chose other figures for lime,
// and one that chose those which an update will bring.
pub fn make_late_behind() {
  for command in [
    "branch later --from late",
    "set later lime 45",
    "branch latest --from late",
    "branch early --from late",
    "remove early lime",
  ] {
    expect output(command) == ""
  }

  _ = output("adopt lean")
}

// A sheet that any scenario can load.
pub const one_row = "item,quantity,unit_kg\nsalt,5,25\n"

// Why `adopt late` is refused.
pub fn behind_message(count: Str, first: Str) -> Text {
  "late is behind on {count}, starting with {first}, so it would undo an earlier adoption. "
    + "Use `update` or `reset` to follow the parent, or --overwrite to adopt those figures too"
}

// Why `update late` is refused.
pub fn contested_message(count: Str, first: Str) -> Text {
  "late is contested on {count}, starting with {first}. "
    + "Settle each by an edit, or all at once with --keep own or --keep parent"
}

// Otherwise the slower one could empty a base that someone had begun to fill.
test "of two inits at once, only one makes the store" with scenarios {
  with_empty_machine(() => check_concurrent("init", "init", reads: ["list"]))
}

test "a sheet that's slow to arrive holds nobody up, and loses no edit" with scenarios {
  with_plans(() => {
    loader = start_command("load late -")
    loader.type_text("item,quantity,unit_kg\n")
    wait(1s)
    expect start_command("set late salt 5 --kg 25").wait_for_exit(1m) == 0

    loader.type_text("salt,6,\n")
    loader.close_input()
    expect loader.wait_for_exit(1m) == 0
    expect output("diff late").contains(" 6 x 25.000 kg\n")
  })
}

// Makes the store y27, which has the names that the plans have, but other figures.
fn make_next_year() {
  for command in ["init", "set base tyres 8 --kg 2400", "branch late", "branch lean"] {
    expect output("--store y27 {command}") == ""
  }
}

test "an adoption leaves alone the store that its link is pointed at meanwhile" with scenarios {
  with_empty_machine(() => {
    make_plans("y26")
    make_next_year()
    file_details.make_symlink("y26", "plans")
    (lean, was) = (output("show lean"), output("--store y27 list"))

    set_disk_fault(:slow(1s))
    adoption = start_command("adopt lean")
    wait(4500ms)
    expect read_file("y26/pending.json") is not none
    io.remove("plans", durable: false)
    file_details.make_symlink("y27", "plans")

    expect adoption.wait_for_exit(5m) == 0
    expect output("--store y27 list") == was and output("--store y26 show base") == lean
  })
}

// Writes a small store, whose files all differ from those of another year.
fn write_store(folder: Str, year: Text, has_job: Bool) {
  for (name, layer) in [
    ("base", `{"entries":{"lime":{"carried":{"quantity":YEAR,"unit_kg":1}}}}`),
    ("late", `{"parent":"base","entries":{"YEAR":{"carried":{"quantity":1,"unit_kg":1}}}}`),
    ("lean", `{"parent":"base","entries":{"lime":{"carried":{"quantity":1,"unit_kg":YEAR}}}}`),
  ] {
    write_file("{folder}/scenarios/{name}.json", layer.replace("YEAR", year))
  }

  if has_job { write_file("{folder}/pending.json", `{"adopt":"late"}`) }
}

test "whenever its store is replaced, a command reads and changes just one of the two"
    with scenarios {
  set_time_limit(120s)
  with_empty_machine(() => {
    (command, has_job, is_linked) = each(
      ("list", true, true),
      ("set lean lime 2", true, false),
      ("copy lean next", false, true),
      ("adopt lean", false, true),
      ("delete lean", false, false),
    )
    write_store(if is_linked { "y26" } else { "plans" }, "26", has_job)
    if is_linked { file_details.make_symlink("y26", "plans") }
    write_store("y27", "27", has_job: false)
    write_store("twin26", "26", has_job)
    write_store("twin27", "27", has_job: false)
    (was26, was27) = (saved_files("twin26"), saved_files("twin27"))

    last_operation = 150
    operation = each(1..=last_operation)
    (ran, replaced) = sim.pause_at_file_operation(
      operation,
      1m,
      () => run_command(command),
      _ => {
        if is_linked {
          io.remove("plans")
          file_details.make_symlink("y27", "plans")
        } else {
          io.rename("plans", "y26")
          io.rename("y27", "plans")
        }

        true
      },
    )

    if replaced is none { return }
    expect operation < last_operation  // So no operation is left out.
    outcome = (ran, saved_files("y26"), saved_files(if is_linked { "y27" } else { "plans" }))
    in26 = (run_command("--store twin26 {command}"), saved_files("twin26"), was27)
    in27 = (run_command("--store twin27 {command}"), was26, saved_files("twin27"))
    expect outcome == in26 or outcome == in27
  })
}

test "a command that waits for a lock or a sheet keeps to the store that it began on"
    with scenarios {
  with_plans(() => {
    make_next_year()
    was = saved_files("y27")
    lock = io.lock(each("plans/", "plans/scenarios/"))
    loader = start_command("load late -")
    editor = start_command("set late rope 4 --kg 12.5")
    wait(1s)
    io.rename("plans", "y26")
    io.rename("y27", "plans")
    _ = take lock
    loader.type_text(one_row)
    loader.close_input()

    expect loader.wait_for_exit(1m) == 0 and editor.wait_for_exit(1m) == 0
    expect saved_files("plans") == was
    expect ["rope", "salt"].all(item => output("--store y26 diff late").contains(item))
  })
}

test "two edits at once are both kept" with scenarios {
  with_plans(() => check_concurrent("set lean diesel 600", "remove lean tyres", reads: reads))
}

test "a stream of readers can't keep a writer out" with scenarios {
  with_plans(() => {
    // A reader syncs twice while it holds the store, so with these each overlaps the next few.
    set_disk_fault(:slow(1s))
    var readers: List<HostProcess> = [start_command("show base")]
    wait(500ms)
    writer = start_command(each("set base diesel 700", "adopt lean"))
    for _ in 0..6 {
      wait(500ms)
      readers.push(start_command("show base"))
    }

    // Every reader that came after the writer waited for it, and so saw its change.
    for process in readers + [writer] { expect process.wait_for_exit(5m) == 0 }
    expect readers.map(reader => reader.stdout().contains(" 700 "))
      == [false, true, true, true, true, true, true]
  })
}

test "readers don't wait for each other" with scenarios {
  with_plans(() => {
    set_disk_fault(:slow(1s))
    readers = reads.map(read => start_command(read))
    wait(3s)
    expect readers.all(reader => reader.exit_code() == 0)
  })
}

table Concurrent | arguments: Str {
  adopt_lean     | "adopt lean"
  adopt_late     | "adopt late"
  overwrite      | "adopt late --overwrite"
  delete         | "delete lean"
  set            | "set base lime 41"
  branch         | "branch next --from lean"
  list           | "list"
}

test "two commands at once act as if one ran after the other" (
  first: Concurrent,
  second: Concurrent,
) with scenarios {
  with_plans(() => check_concurrent(first.arguments, second.arguments, reads: reads))
}

test "an update and another command at once act as if one ran after the other" with scenarios {
  with_plans(() => {
    make_late_behind()
    other =
      each("update late --keep parent", "adopt late", "adopt later", "set late lime 40", "list")
    check_concurrent("update late --keep own", other, reads: ["list", "diff late", "diff later"])
  })
}

test "a copy and another command at once act as if one ran after the other" with scenarios {
  with_plans(() => {
    other =
      each("copy late next", "branch next", "set lean diesel 1", "adopt late", "delete leaner")
    check_concurrent("copy leaner next", other, reads: ["list", "diff next"])
  })
}

// A tree in which c lies on b, b on a, and a and d on base, so that most requests are valid.
const opening: List<Request> = [
  :set(:base, :diesel, 2, :bag),
  :set(:base, :lime, 1, :sack),
  :branch(:a, :base),
  :branch(:b, :a),
  :branch(:c, :b),
  :branch(:d, :base),
  :set(:a, :diesel, 1, :sack),
  :remove(:b, :lime),
]

// After the opening, this leaves a with a contested entry and a held one, each with an own entry of
// b's on top of it. Few generated runs would get that far by themselves.
const conflict: List<Request> = [
  :set(:b, :diesel, 2, :tote),
  :set(:d, :diesel, 0, :bag),
  :set(:d, :lime, 2, :sack),
  :adopt(:d, overwrite: false),
]

fn lead_in(has_conflict: Bool) -> List<Request> {
  if has_conflict { opening + conflict } else { opening }
}

type Requests = List<Request> where it.size <= 24

test "every command agrees with a plain model" (requests: Requests) with scenarios {
  with_empty_machine(() => {
    expect output("init") == ""
    var plain = Model.new()
    for request in lead_in(each(false, true)) + requests {
      ran = run_command(request.arguments(), input: request.input())
      next = plain.after(request)
      expect ran.exit_code == if next is none { 1 } else { 0 }
      if next is some(changed) {
        if request is :adopt(_, _) | :update(_, _) | :delete(_) {
          (_, report) = ran.stdout.cut_text("\n\n")
          expect single_spaced(report else "") == plain.report(changed)
        }

        plain = changed
      }

      expect single_spaced(output("list")) == plain.list()
    }

    for name in plain.names() {
      expect single_spaced(output("show {name.name}")) == plain.show(name)
      expect single_spaced(output("diff {name.name}")) == plain.diff(name)
    }
  })
}

type FewRequests = List<Request> where it.size <= 8

// The opening takes every name, so few generated copies would succeed. This one frees d for it.
test "a copy agrees with the model, and is behind only if a layer that it came from is" (
  requests: FewRequests,
  source: Scenario,
) with scenarios {
  with_empty_machine(() => {
    expect output("init") == ""
    var plain = Model.new()
    for request in lead_in(each(false, true)) + requests + [Request.delete(:d)] {
      _ = run_command(request.arguments(), input: request.input())
      plain = plain.after(request) else continue
    }

    behind = behind_scenarios()
    ran = run_command("copy {source.name} d")
    next = plain.after(:copy(source, :d))
    expect ran.exit_code == if next is none { 1 } else { 0 }
    copied = next else return
    expect single_spaced(output("list")) == copied.list()
    expect single_spaced(output("diff d")) == copied.diff(:d)

    wanted = output("show {source.name}")
    expect output("show d") == wanted
    if plain.stack(source).all(layer => not behind.has(layer.name)) {
      _ = output("adopt d")
      expect output("show base") == wanted
    }
  })
}

// Few generated edits leave out the weight of a held or contested item, so this gives each item of
// each scenario a quantity alone.
test "a quantity alone agrees with the model, whatever entry it meets" (
  requests: FewRequests,
  is_sheet: Bool,
) with scenarios {
  with_empty_machine(() => {
    expect output("init") == ""
    var plain = Model.new()
    for request in lead_in(true) + requests {
      _ = run_command(request.arguments(), input: request.input())
      plain = plain.after(request) else continue
    }

    for name in plain.names().reversed() {
      for good in Good.all {
        request: Request = if is_sheet {
          :load(name, [Row { good, count: 1, packing: none }])
        } else {
          :set(name, good, 1, none)
        }

        ran = run_command(request.arguments(), input: request.input())
        expect ran.exit_code == if plain.after(request) is none { 1 } else { 0 }
        plain = plain.after(request) else continue
      }

      expect single_spaced(output("diff {name.name}")) == plain.diff(name)
    }
  })
}

// A good's line in what `show` prints, which is empty if the scenario doesn't ship it.
fn shown(name: Scenario, good: Good) -> Text {
  lines = single_spaced(run_command("show {name.name}").stdout).lines()
  lines.first_where(line => line.starts_with(good.name)) else ""
}

// This knows nothing of shields or holds, or of why an entry is contested. It only notes the
// figures that planners ask for, which go with a layer when that's copied or folded into another.
// Once `diff` has shown a choice as contested, it doesn't count until a planner settles it.
test "an adoption changes a figure only to one that a planner chose, and nobody contests" (
  requests: Requests,
) with scenarios {
  with_empty_machine(() => {
    expect output("init") == ""
    var parents = Map<Scenario, Scenario>(), chosen = Set<(Scenario, Good, Text)>()
    var contested = Set<(Scenario, Good)>()
    for request in lead_in(each(false, true))
        + requests
        + Scenario.all.map(name => Request.adopt(name, overwrite: false)) {
      receiver = if request is :adopt(name, _) { parents.get(name) } else { none }
      was = if receiver is some(name) { Good.all.map(good => shown(name, good)) } else { [] }
      if run_command(request.arguments(), input: request.input()).exit_code != 0 { continue }

      match request {
        :branch(name, from) => parents[name] = from
        :copy(source, name) => {
          parents[name] = :base
          var layer = source
          while parents.get(layer) is some(parent) {
            for (owner, good, line) in chosen.keys() {
              if owner == layer { chosen.add((name, good, line)) }
            }

            layer = parent
          }
        }
        :set(name, good, _, _) | :remove(name, good) =>
          _ = chosen.add((name, good, shown(name, good)))
        :load(name, rows) => for row in rows { chosen.add((name, row.good, shown(name, row.good))) }
        :reset(name, good) => chosen.retain(choice => (choice.0, choice.1) != (name, good))
        :adopt(name, overwrite) => {
          for at, good in Good.all {
            now = shown(parents[name], good)
            if now == was[at] { continue }
            expect overwrite or chosen.has((name, good, now))
            chosen.add((parents[name], good, now))
          }

          chosen.retain(choice => choice.0 != name)
        }
        :update(name, keep) => for good in Good.all {
          if keep == Side.own and contested.has((name, good)) {
            chosen.add((name, good, shown(name, good)))
          }
        }
        :delete(name) => {
          heirs = Scenario.all.filter(child => parents.get(child) == name)
          for heir in heirs { parents[heir] = parents[name] }
          for (owner, good, line) in chosen.keys() {
            if owner == name { chosen.extend(heirs.map(heir => (heir, good, line))) }
          }

          parents.swap_remove(name)
          chosen.retain(choice => choice.0 != name)
        }
      }

      if request is :adopt(_, _) | :update(_, _) | :delete(_) | :copy(_, _) {
        contested = Set()
        for name, _ in parents {
          items = contested_items(name.name)
          for good in Good.all {
            if items.has(good.name) { contested.add((name, good)) }
          }
        }

        chosen.retain(choice => not contested.has((choice.0, choice.1)))
      }
    }
  })
}
