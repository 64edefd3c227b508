// These tests run the real main on a simulated machine.
import file_details
import sim
import server/scenarios {
  CommandResult, HostProcess, check_all_or_nothing, check_concurrent, power_loss, read_file,
  run_command, set_disk_fault, start_command, wait, write_file,
}
import ./model { Good, Model, Request, Row, Scenario, Side }

pub fn with_empty_machine(scene: fn()) { scenarios.run(main, autostart: false, scene) }

// Runs a command that has to succeed, and returns what it prints.
pub fn output(command: Str) -> Text {
  ran = run_command(command)
  expect (ran.exit_code, ran.stderr) == (0, "")
  ran.stdout
}

pub fn expect_error(command: Str, exit_code: Int, message: Str) {
  expect run_command(command) == CommandResult { exit_code, stderr: "sealift: {message}\n" }
}

// Returns a table with one space between its columns.
pub fn single_spaced(text: Str) -> Text {
  text.lines().map(line => line.words().list().join(" ") + "\n").join("")
}

// Returns the items whose lines in a scenario's `diff` end with this mark.
fn marked_items(scenario: Str, mark: Str) -> List<Text> {
  lines = output("diff {scenario}").lines().filter(line => line.ends_with("  {mark}"))
  lines.map(line => Text(line.cut(' ').0))
}

pub fn held_items(scenario: Str) -> List<Text> { marked_items(scenario, "held") }
pub fn contested_items(scenario: Str) -> List<Text> { marked_items(scenario, "contested") }

// Returns the scenarios that `list` says are behind.
pub fn behind_scenarios() -> List<Text> {
  lines = output("list").lines().filter(line => line.ends_with("  behind"))
  lines.map(line => Text(line.cut(' ').0))
}

// The store's files, which are none where they're missing.
pub fn saved_files(folder: Str) -> List<Text?> {
  layers = ["base", "late", "lean", "leaner", "next"].map(name => "scenarios/{name}.json")
  (layers + ["pending.json"]).map(file => read_file("{folder}/{file}"))
}

// Makes a store in which late and lean lie on base, and leaner on lean.
pub fn make_plans(folder: Str) {
  for command in [
    "init",
    "set base diesel 900 --kg 180",
    "set base lime 40 --kg 1000",
    "branch late",
    "set late diesel 950",
    "branch lean",
    "set lean diesel 700",
    "remove lean lime",
    "set lean tyres 8 --kg 2400.5",
    "branch leaner --from lean",
    "set leaner tyres 4",
  ] {
    expect output("--store {folder} {command}") == ""
  }
}

pub fn with_plans(scene: fn()) {
  with_empty_machine(() => {
    make_plans("plans")
    scene()
  })
}

// Commands that between them print the figures of all the plans.
pub const reads: List<Text> = [
  "list", "show base", "show late", "show lean", "show leaner", "diff late",
]

// Leaves late behind, with a child that inherits everything, one that chose other figures for lime,
// and one that chose those which an update will bring.
pub fn make_late_behind() {
  for command in [
    "branch later --from late",
    "set later lime 45",
    "branch latest --from late",
    "branch early --from late",
    "remove early lime",
  ] {
    expect output(command) == ""
  }

  _ = output("adopt lean")
}

// A sheet that any scenario can load.
pub const one_row = "item,quantity,unit_kg\nsalt,5,25\n"

// Why `adopt late` is refused.
pub fn behind_message(count: Str, first: Str) -> Text {
  "late is behind on {count}, starting with {first}, so it would undo an earlier adoption. "
    + "Use `update` or `reset` to follow the parent, or --overwrite to adopt those figures too"
}

// Why `update late` is refused.
pub fn contested_message(count: Str, first: Str) -> Text {
  "late is contested on {count}, starting with {first}. "
    + "Settle each by an edit, or all at once with --keep own or --keep parent"
}

test "an adoption into a write-protected base is refused, and work goes on" with scenarios {
  with_plans(() => {
    file_details.chmod("plans/scenarios/base.json", 0o444)
    was = reads.map(read => output(read))
    expect_error("adopt lean", 3, "plans/scenarios/base.json: access is denied")
    expect reads.map(read => output(read)) == was
    expect output("set late diesel 1") == ""
  })
}

test "a reader sees a recorded job as done, and a writer finishes it first" with scenarios {
  with_plans(() => {
    lean = output("show lean")
    write_file("plans/pending.json", `{"adopt":"lean"}`)
    expect output("show base") == lean
    expect read_file("plans/pending.json") is not none

    // This edit comes after the adoption, so it mustn't be adopted with the rest.
    expect output("set lean diesel 1") == ""
    expect output("show base") == lean
    expect read_file("plans/pending.json") is none

    write_file("plans/pending.json", `{"adopt":"nil"}`)
    expect_error("list", 3, "the store is damaged: pending.json: there's no scenario named nil")
  })
}

test "whatever fails, a store is made whole or not at all" with scenarios {
  with_empty_machine(() => check_all_or_nothing("init", reads: ["show base"]))
}

test "whatever fails, an edit is made whole or not at all" with scenarios {
  with_plans(() => check_all_or_nothing("set lean diesel 600", reads: reads))
}

test "whatever fails, a copy is made whole or not at all" with scenarios {
  with_plans(() => check_all_or_nothing("copy leaner next", reads: reads + ["diff next"]))
}

test "whatever fails, an adoption is made whole or not at all" with scenarios {
  with_plans(() => check_all_or_nothing("adopt lean", reads: reads))
}

// The record doesn't say --overwrite, so whoever finishes the job mustn't ask for it.
test "whatever fails, an adoption that overwrites is made whole or not at all" with scenarios {
  with_plans(() => {
    _ = output("adopt lean")
    check_all_or_nothing("adopt late --overwrite", reads: reads + ["diff base", "diff lean"])
  })
}

test "whatever fails, an update is made whole or not at all" with scenarios {
  with_plans(() => {
    make_late_behind()
    check_all_or_nothing("update late --keep {each("own", "parent")}", reads: [
      "list", "show late", "diff late", "diff early", "diff later", "diff latest",
    ])
  })
}

test "whatever fails, a deletion is made whole or not at all" with scenarios {
  with_plans(() => {
    expect output("branch leanest --from lean") == ""
    check_all_or_nothing("delete lean", reads: reads + ["show leanest"])
  })
}

test "an interrupted adoption neither swallows a later edit nor blocks one" with scenarios {
  with_plans(() => {
    (old_base, new_base) = (output("show base"), output("show lean"))
    ran = simulate(() => run_command("adopt lean --brief"))
    seen = output("show base")
    expect seen == new_base or (seen == old_base and ran.exit_code != 0)

    expect output("set lean diesel 1") == ""
    power_loss()
    expect output("show base") == seen
    expect output("diff lean").contains(" 1 x 180.000 kg")

    // Late keeps an entry for lime only if the adoption happened.
    expect output("diff late").contains("lime") == (seen == new_base)
  })
}

// Expects a command to treat plans, where a job was interrupted, just as it treats `twin`.
fn expect_as_on_twin(command: Str) {
  was = saved_files("plans")
  expect run_command(command) == run_command("--store twin {command}")

  is_reader = ["list", "show", "diff", "--dry-run"].any(word => command.contains(word))
  expect saved_files("plans") == if is_reader { was } else { saved_files("twin") }
}

test "every command that follows a recorded job acts as if that had been finished" with scenarios {
  with_plans(() => {
    job = each("adopt", "delete")
    write_file("plans/pending.json", "\{\"{job}\":\"lean\"}")
    make_plans("twin")
    _ = output("--store twin {job} lean")

    for reader in ["list", "show base", "diff late", "diff leaner"] { expect_as_on_twin(reader) }
    for next in [
      "adopt late",
      "adopt late --overwrite",
      "adopt lean",
      "adopt leaner",
      "update late",
      "update late --keep parent",
      "delete late",
      "delete lean",
    ] {
      expect_as_on_twin("{next} --dry-run")
    }

    expect_as_on_twin(
      each(
        "adopt late",
        "adopt late --overwrite",
        "adopt lean",
        "adopt leaner",
        "update late",
        "update late --keep own",
        "delete late",
        "delete lean",
        "branch lean",
        "branch next --from leaner",
        "copy late next",
        "copy lean next",
        "copy leaner lean",
        "set base lime 41 --kg 1000",
        "remove late lime",
        "reset leaner diesel",
      )
    )
  })
}

test "a recorded update is finished with the side that it was told to keep" with scenarios {
  with_plans(() => {
    make_plans("twin")
    for folder in ["plans", "twin"] { _ = output("--store {folder} adopt lean") }
    side = each("own", "parent")
    write_file("plans/pending.json", `{"update":["late","SIDE"]}`.replace("SIDE", side))
    _ = output("--store twin update late --keep {side}")

    for command in ["list", "diff late", "adopt late --dry-run", "update late"] {
      expect_as_on_twin(command)
    }
  })
}

test "wherever a job is cut off, the next one starts from all of it or none" with scenarios {
  with_plans(() => {
    (first, next) = each(("adopt lean", "delete late"), ("delete lean", "adopt late"))
    make_plans("twin")
    ran = simulate(() => run_command("{first} --brief"))
    if ran.exit_code == 0 or output("list") != output("--store twin list") {
      _ = output("--store twin {first}")
    }

    expect_as_on_twin("{next} --dry-run")
    expect_as_on_twin(next)
  })
}

type Plan = base | late | lean | leaner

// What can keep a save from replacing a layer's file, however often it's tried.
type Obstacle = write_protected(Plan) | write_protected_folder

const obstacles: List<Obstacle> =
  Plan.all.map(plan => Obstacle.write_protected(plan)) + [Obstacle.write_protected_folder]

fn Plan.file(self, folder: Str) -> Text { "{folder}/scenarios/{@name}.json" }

fn Obstacle.put_in_place(self) {
  match self {
    :write_protected(plan) => file_details.chmod("plans/scenarios/{plan.name}.json", 0o444)
    :write_protected_folder => file_details.chmod("plans/scenarios", 0o555)
  }
}

test "a job is refused whole if it can't save one of its files, and is otherwise done"
    with scenarios {
  obstacle = each(obstacles)
  with_plans(() => {
    job = "{each("adopt", "delete")} {each(Plan.all).name}"
    make_plans("twin")
    unhindered = run_command("--store twin {job}")

    // As with rm, a file's own protection doesn't keep it from being removed.
    is_in_the_way = match obstacle {
      :write_protected(plan) =>
        read_file(plan.file("twin")) is some(saved) and read_file(plan.file("plans")) != saved
      :write_protected_folder => saved_files("twin") != saved_files("plans")
    }

    obstacle.put_in_place()
    (files, seen) = (saved_files("plans"), output("list"))
    ran = run_command(job)
    if is_in_the_way {
      expect (ran.exit_code, ran.stdout) == (3, "") and ran.stderr.ends_with("access is denied\n")
      expect saved_files("plans") == files and output("list") == seen
    } else {
      expect ran == unhindered and output("list") == output("--store twin list")
      expect read_file("plans/pending.json") is none
    }
  })
}

test "an update is refused whole if it can't save one of its files" with scenarios {
  with_plans(() => {
    make_late_behind()
    name = each("early", "later", "late")
    file_details.chmod("plans/scenarios/{name}.json", 0o444)
    was = output("list")
    _ = output("update late --keep own --dry-run")
    expect_error("update late --keep own", 3, "plans/scenarios/{name}.json: access is denied")
    expect output("list") == was and read_file("plans/pending.json") is none
  })
}

test "a recorded job is finished though I may not write its file" with scenarios {
  with_plans(() => {
    lean = output("show lean")
    write_file("plans/pending.json", `{"adopt":"lean"}`)
    file_details.chmod("plans/scenarios/late.json", 0o444)
    expect output("set leaner tyres 5") == ""
    expect output("show base") == lean and read_file("plans/pending.json") is none
    expect_error("set late diesel 1", 3, "plans/scenarios/late.json: access is denied")
  })
}

test "no write protection stops a recorded job, and every file keeps its mode" with scenarios {
  with_plans(() => {
    make_plans("twin")
    for folder in ["plans", "twin"] { _ = output("--store {folder} adopt late") }
    (record, job) = each(
      (`{"adopt":"lean"}`, "adopt lean --overwrite"),
      (`{"update":["lean","parent"]}`, "update lean --keep parent"),
      (`{"delete":"lean"}`, "delete lean"),
    )
    _ = output("--store twin {job}")
    write_file("plans/pending.json", record)
    file_details.chmod("plans/pending.json", 0o444)
    modes = Plan.all.map(_ => each(0o440, 0o664))
    for plan in Plan.all {
      file_details.chmod("plans/scenarios/{plan.name}.json", modes[Int(plan)])
    }

    expect_as_on_twin("branch next")
    for plan in Plan.all {
      saved = file_details.metadata("plans/scenarios/{plan.name}.json", follow: false) else continue
      expect saved.mode == modes[Int(plan)]
    }
  })
}

test "whatever fails, a job on write-protected files is finished whole or left waiting"
    with scenarios {
  with_plans(() => {
    write_file("plans/pending.json", `{"adopt":"lean"}`)
    for plan in Plan.all {
      file_details.chmod("plans/scenarios/{plan.name}.json", 0o444)
    }

    check_all_or_nothing("branch next", reads: reads)
  })
}

test "whatever keeps an earlier job from being finished, the message says that it's waiting"
    with scenarios {
  with_plans(() => {
    _ = output("adopt lean")
    write_file("plans/pending.json", `{"update":["late","own"]}`)
    var job = "`update late --keep own`"
    match each(0..6) {
      0 => file_details.chmod("plans", 0o555)
      1 => file_details.chmod("plans/scenarios", 0o555)
      2 => file_details.chmod("plans/scenarios/late.json", 0)
      3 => set_disk_fault(:full)
      4 => set_disk_fault(:error)
      else => {
        file_details.chmod("plans/pending.json", 0)
        job = "but its record can't be read"
      }
    }

    ran = run_command("set base diesel 1")
    expect ran.exit_code == 3 and ran.stderr.contains("sealift: a job is waiting, {job}")
  })
}

test "a command that can't finish an earlier job says which one is waiting" with scenarios {
  with_plans(() => {
    (record, job, file) = each(
      (`{"adopt":"lean"}`, "adopt lean", "late"),
      (`{"delete":"lean"}`, "delete lean", "leaner"),
    )
    write_file("plans/pending.json", record)
    file_details.chmod("plans/scenarios", 0o555)
    message = "a job is waiting, `{job}`, and has to be finished first: "
      + "plans/scenarios/{file}.json: access is denied"
    for command in ["set base lime 41", "branch next", "delete late"] {
      expect_error(command, 3, message)
    }
  })
}

test "a job that the disk stops says that it's recorded, and is then finished" with scenarios {
  with_plans(() => {
    lean = output("show lean")

    // Loading takes two syncs, and the record two more.
    set_disk_fault(:error_after(4))
    ran = run_command("adopt lean")
    expect (ran.exit_code, ran.stdout) == (3, "")
    expect ran.stderr.ends_with("The change is recorded, and the next one will finish saving it\n")

    set_disk_fault(:ok)
    expect output("branch next") == ""
    expect output("show next") == lean and read_file("plans/pending.json") is none
  })
}

// Otherwise the slower one could empty a base that someone had begun to fill.
test "of two inits at once, only one makes the store" with scenarios {
  with_empty_machine(() => check_concurrent("init", "init", reads: ["list"]))
}

test "a sheet that's slow to arrive holds nobody up, and loses no edit" with scenarios {
  with_plans(() => {
    loader = start_command("load late -")
    loader.type_text("item,quantity,unit_kg\n")
    wait(1s)
    expect start_command("set late salt 5 --kg 25").wait_for_exit(1m) == 0

    loader.type_text("salt,6,\n")
    loader.close_input()
    expect loader.wait_for_exit(1m) == 0
    expect output("diff late").contains(" 6 x 25.000 kg\n")
  })
}

// Makes the store y27, which has the names that the plans have, but other figures.
fn make_next_year() {
  for command in ["init", "set base tyres 8 --kg 2400", "branch late", "branch lean"] {
    expect output("--store y27 {command}") == ""
  }
}

test "an adoption leaves alone the store that its link is pointed at meanwhile" with scenarios {
  with_empty_machine(() => {
    make_plans("y26")
    make_next_year()
    file_details.make_symlink("y26", "plans")
    (lean, was) = (output("show lean"), output("--store y27 list"))

    set_disk_fault(:slow(1s))
    adoption = start_command("adopt lean")
    wait(4500ms)
    expect read_file("y26/pending.json") is not none
    io.remove("plans", durable: false)
    file_details.make_symlink("y27", "plans")

    expect adoption.wait_for_exit(5m) == 0
    expect output("--store y27 list") == was and output("--store y26 show base") == lean
  })
}

// Writes a small store, whose files all differ from those of another year.
fn write_store(folder: Str, year: Text, has_job: Bool) {
  for (name, layer) in [
    ("base", `{"entries":{"lime":{"carried":{"quantity":YEAR,"unit_kg":1}}}}`),
    ("late", `{"parent":"base","entries":{"YEAR":{"carried":{"quantity":1,"unit_kg":1}}}}`),
    ("lean", `{"parent":"base","entries":{"lime":{"carried":{"quantity":1,"unit_kg":YEAR}}}}`),
  ] {
    write_file("{folder}/scenarios/{name}.json", layer.replace("YEAR", year))
  }

  if has_job { write_file("{folder}/pending.json", `{"adopt":"late"}`) }
}

test "whenever its store is replaced, a command reads and changes just one of the two"
    with scenarios {
  set_time_limit(120s)
  with_empty_machine(() => {
    (command, has_job, is_linked) = each(
      ("list", true, true),
      ("set lean lime 2", true, false),
      ("copy lean next", false, true),
      ("adopt lean", false, true),
      ("delete lean", false, false),
    )
    write_store(if is_linked { "y26" } else { "plans" }, "26", has_job)
    if is_linked { file_details.make_symlink("y26", "plans") }
    write_store("y27", "27", has_job: false)
    write_store("twin26", "26", has_job)
    write_store("twin27", "27", has_job: false)
    (was26, was27) = (saved_files("twin26"), saved_files("twin27"))

    last_operation = 150
    operation = each(1..=last_operation)
    (ran, replaced) = sim.pause_at_file_operation(
      operation,
      1m,
      () => run_command(command),
      _ => {
        if is_linked {
          io.remove("plans")
          file_details.make_symlink("y27", "plans")
        } else {
          io.rename("plans", "y26")
          io.rename("y27", "plans")
        }

        true
      },
    )

    if replaced is none { return }
    expect operation < last_operation  // So no operation is left out.
    outcome = (ran, saved_files("y26"), saved_files(if is_linked { "y27" } else { "plans" }))
    in26 = (run_command("--store twin26 {command}"), saved_files("twin26"), was27)
    in27 = (run_command("--store twin27 {command}"), was26, saved_files("twin27"))
    expect outcome == in26 or outcome == in27
  })
}

test "a command that waits for a lock or a sheet keeps to the store that it began on"
    with scenarios {
  with_plans(() => {
    make_next_year()
    was = saved_files("y27")
    lock = io.lock(each("plans/", "plans/scenarios/"))
    loader = start_command("load late -")
    editor = start_command("set late rope 4 --kg 12.5")
    wait(1s)
    io.rename("plans", "y26")
    io.rename("y27", "plans")
    _ = take lock
    loader.type_text(one_row)
    loader.close_input()

    expect loader.wait_for_exit(1m) == 0 and editor.wait_for_exit(1m) == 0
    expect saved_files("plans") == was
    expect ["rope", "salt"].all(item => output("--store y26 diff late").contains(item))
  })
}

test "two edits at once are both kept" with scenarios {
  with_plans(() => check_concurrent("set lean diesel 600", "remove lean tyres", reads: reads))
}

test "a stream of readers can't keep a writer out" with scenarios {
  with_plans(() => {
    // A reader syncs twice while it holds the store, so with these each overlaps the next few.
    set_disk_fault(:slow(1s))
    var readers: List<HostProcess> = [start_command("show base")]
    wait(500ms)
    writer = start_command(each("set base diesel 700", "adopt lean"))
    for _ in 0..6 {
      wait(500ms)
      readers.push(start_command("show base"))
    }

    // Every reader that came after the writer waited for it, and so saw its change.
    for process in readers + [writer] { expect process.wait_for_exit(5m) == 0 }
    expect readers.map(reader => reader.stdout().contains(" 700 "))
      == [false, true, true, true, true, true, true]
  })
}

test "readers don't wait for each other" with scenarios {
  with_plans(() => {
    set_disk_fault(:slow(1s))
    readers = reads.map(read => start_command(read))
    wait(3s)
    expect readers.all(reader => reader.exit_code() == 0)
  })
}

table Concurrent | arguments: Str {
  adopt_lean     | "adopt lean"
  adopt_late     | "adopt late"
  overwrite      | "adopt late --overwrite"
  delete         | "delete lean"
  set            | "set base lime 41"
  branch         | "branch next --from lean"
  list           | "list"
}

test "two commands at once act as if one ran after the other" (
  first: Concurrent,
  second: Concurrent,
) with scenarios {
  with_plans(() => check_concurrent(first.arguments, second.arguments, reads: reads))
}

test "an update and another command at once act as if one ran after the other" with scenarios {
  with_plans(() => {
    make_late_behind()
    other =
      each("update late --keep parent", "adopt late", "adopt later", "set late lime 40", "list")
    check_concurrent("update late --keep own", other, reads: ["list", "diff late", "diff later"])
  })
}

test "a copy and another command at once act as if one ran after the other" with scenarios {
  with_plans(() => {
    other =
      each("copy late next", "branch next", "set lean diesel 1", "adopt late", "delete leaner")
    check_concurrent("copy leaner next", other, reads: ["list", "diff next"])
  })
}

// A tree in which c lies on b, b on a, and a and d on base, so that most requests are valid.
const opening: List<Request> = [
  :set(:base, :diesel, 2, :bag),
  :set(:base, :lime, 1, :sack),
  :branch(:a, :base),
  :branch(:b, :a),
  :branch(:c, :b),
  :branch(:d, :base),
  :set(:a, :diesel, 1, :sack),
  :remove(:b, :lime),
]

// After the opening, this leaves a with a contested entry and a held one, each with an own entry of
// b's on top of it. Few generated runs would get that far by themselves.
const conflict: List<Request> = [
  :set(:b, :diesel, 2, :tote),
  :set(:d, :diesel, 0, :bag),
  :set(:d, :lime, 2, :sack),
  :adopt(:d, overwrite: false),
]

fn lead_in(has_conflict: Bool) -> List<Request> {
  if has_conflict { opening + conflict } else { opening }
}

type Requests = List<Request> where it.size <= 24

test "every command agrees with a plain model" (requests: Requests) with scenarios {
  with_empty_machine(() => {
    expect output("init") == ""
    var plain = Model.new()
    for request in lead_in(each(false, true)) + requests {
      ran = run_command(request.arguments(), input: request.input())
      next = plain.after(request)
      expect ran.exit_code == if next is none { 1 } else { 0 }
      if next is some(changed) {
        if request is :adopt(_, _) | :update(_, _) | :delete(_) {
          (_, report) = ran.stdout.cut_text("\n\n")
          expect single_spaced(report else "") == plain.report(changed)
        }

        plain = changed
      }

      expect single_spaced(output("list")) == plain.list()
    }

    for name in plain.names() {
      expect single_spaced(output("show {name.name}")) == plain.show(name)
      expect single_spaced(output("diff {name.name}")) == plain.diff(name)
    }
  })
}

type FewRequests = List<Request> where it.size <= 8

// The opening takes every name, so few generated copies would succeed. This one frees d for it.
test "a copy agrees with the model, and is behind only if a layer that it came from is" (
  requests: FewRequests,
  source: Scenario,
) with scenarios {
  with_empty_machine(() => {
    expect output("init") == ""
    var plain = Model.new()
    for request in lead_in(each(false, true)) + requests + [Request.delete(:d)] {
      _ = run_command(request.arguments(), input: request.input())
      plain = plain.after(request) else continue
    }

    behind = behind_scenarios()
    ran = run_command("copy {source.name} d")
    next = plain.after(:copy(source, :d))
    expect ran.exit_code == if next is none { 1 } else { 0 }
    copied = next else return
    expect single_spaced(output("list")) == copied.list()
    expect single_spaced(output("diff d")) == copied.diff(:d)

    wanted = output("show {source.name}")
    expect output("show d") == wanted
    if plain.stack(source).all(layer => not behind.has(layer.name)) {
      _ = output("adopt d")
      expect output("show base") == wanted
    }
  })
}

// Few generated edits leave out the weight of a held or contested item, so this gives each item of
// each scenario a quantity alone.
test "a quantity alone agrees with the model, whatever entry it meets" (
  requests: FewRequests,
  is_sheet: Bool,
) with scenarios {
  with_empty_machine(() => {
    expect output("init") == ""
    var plain = Model.new()
    for request in lead_in(true) + requests {
      _ = run_command(request.arguments(), input: request.input())
      plain = plain.after(request) else continue
    }

    for name in plain.names().reversed() {
      for good in Good.all {
        request: Request = if is_sheet {
          :load(name, [Row { good, count: 1, packing: none }])
        } else {
          :set(name, good, 1, none)
        }

        ran = run_command(request.arguments(), input: request.input())
        expect ran.exit_code == if plain.after(request) is none { 1 } else { 0 }
        plain = plain.after(request) else continue
      }

      expect single_spaced(output("diff {name.name}")) == plain.diff(name)
    }
  })
}

// A good's line in what `show` prints, which is empty if the scenario doesn't ship it.
fn shown(name: Scenario, good: Good) -> Text {
  lines = single_spaced(run_command("show {name.name}").stdout).lines()
  lines.first_where(line => line.starts_with(good.name)) else ""
}

// This knows nothing of shields or holds, or of why an entry is contested. It only notes the
// figures that planners ask for, which go with a layer when that's copied or folded into another.
// Once `diff` has shown a choice as contested, it doesn't count until a planner settles it.
test "an adoption changes a figure only to one that a planner chose, and nobody contests" (
  requests: Requests,
) with scenarios {
  with_empty_machine(() => {
    expect output("init") == ""
    var parents = Map<Scenario, Scenario>(), chosen = Set<(Scenario, Good, Text)>()
    var contested = Set<(Scenario, Good)>()
    for request in lead_in(each(false, true))
        + requests
        + Scenario.all.map(name => Request.adopt(name, overwrite: false)) {
      receiver = if request is :adopt(name, _) { parents.get(name) } else { none }
      was = if receiver is some(name) { Good.all.map(good => shown(name, good)) } else { [] }
      if run_command(request.arguments(), input: request.input()).exit_code != 0 { continue }

      match request {
        :branch(name, from) => parents[name] = from
        :copy(source, name) => {
          parents[name] = :base
          var layer = source
          while parents.get(layer) is some(parent) {
            for (owner, good, line) in chosen.keys() {
              if owner == layer { chosen.add((name, good, line)) }
            }

            layer = parent
          }
        }
        :set(name, good, _, _) | :remove(name, good) =>
          _ = chosen.add((name, good, shown(name, good)))
        :load(name, rows) => for row in rows { chosen.add((name, row.good, shown(name, row.good))) }
        :reset(name, good) => chosen.retain(choice => (choice.0, choice.1) != (name, good))
        :adopt(name, overwrite) => {
          for at, good in Good.all {
            now = shown(parents[name], good)
            if now == was[at] { continue }
            expect overwrite or chosen.has((name, good, now))
            chosen.add((parents[name], good, now))
          }

          chosen.retain(choice => choice.0 != name)
        }
        :update(name, keep) => for good in Good.all {
          if keep == Side.own and contested.has((name, good)) {
            chosen.add((name, good, shown(name, good)))
          }
        }
        :delete(name) => {
          heirs = Scenario.all.filter(child => parents.get(child) == name)
          for heir in heirs { parents[heir] = parents[name] }
          for (owner, good, line) in chosen.keys() {
            if owner == name { chosen.extend(heirs.map(heir => (heir, good, line))) }
          }

          parents.swap_remove(name)
          chosen.retain(choice => choice.0 != name)
        }
      }

      if request is :adopt(_, _) | :update(_, _) | :delete(_) | :copy(_, _) {
        contested = Set()
        for name, _ in parents {
          items = contested_items(name.name)
          for good in Good.all {
            if items.has(good.name) { contested.add((name, good)) }
          }
        }

        chosen.retain(choice => not contested.has((choice.0, choice.1)))
      }
    }
  })
}
