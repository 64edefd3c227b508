// These tests run the real main on a simulated machine.
import server/scenarios { CommandResult, read_file, run_command }
import ./model { Good, Model, Request, Row, Scenario, Side }

pub fn with_empty_machine(scene: fn()) { scenarios.run(main, autostart: false, scene) }

// Runs a command that has to succeed, and returns what it prints.
pub fn output(command: Str) -> Text {
  ran = run_command(command)
  expect (ran.exit_code, ran.stderr) == (0, "")
  ran.stdout
}

pub fn expect_error(command: Str, exit_code: Int, message: Str) {
  expect run_command(command) == CommandResult { exit_code, stderr: "sealift: {message}\n" }
}

// Returns a table with one space between its columns.
pub fn single_spaced(text: Str) -> Text {
  text.lines().map(line => line.words().list().join(" ") + "\n").join("")
}

// Returns the items whose lines in a scenario's `diff` end with this mark.
fn marked_items(scenario: Str, mark: Str) -> List<Text> {
  lines = output("diff {scenario}").lines().filter(line => line.ends_with("  {mark}"))
  lines.map(line => Text(line.cut(' ').0))
}

pub fn held_items(scenario: Str) -> List<Text> { marked_items(scenario, "held") }
pub fn contested_items(scenario: Str) -> List<Text> { marked_items(scenario, "contested") }

// Returns the scenarios that `list` says are behind.
pub fn behind_scenarios() -> List<Text> {
  lines = output("list").lines().filter(line => line.ends_with("  behind"))
  lines.map(line => Text(line.cut(' ').0))
}

// The store's files, which are none where they're missing.
pub fn saved_files(folder: Str) -> List<Text?> {
  layers = ["base", "late", "lean", "leaner", "next"].map(name => "scenarios/{name}.json")
  (layers + ["pending.json"]).map(file => read_file("{folder}/{file}"))
}

// Expects a command to treat plans, where a job was interrupted, just as it treats `twin`.
pub fn expect_as_on_twin(command: Str) {
  was = saved_files("plans")
  expect run_command(command) == run_command("--store twin {command}")

  is_reader = ["list", "show", "diff", "--dry-run"].any(word => command.contains(word))
  expect saved_files("plans") == if is_reader { was } else { saved_files("twin") }
}

// Makes a store in which late and lean lie on base, and leaner on lean.
pub fn make_plans(folder: Str) {
  for command in [
    "init",
    "set base diesel 900 --kg 180",
    "set base lime 40 --kg 1000",
    "branch late",
    "set late diesel 950",
    "branch lean",
    "set lean diesel 700",
    "remove lean lime",
    "set lean tyres 8 --kg 2400.5",
    "branch leaner --from lean",
    "set leaner tyres 4",
  ] {
    expect output("--store {folder} {command}") == ""
  }
}

pub fn with_plans(scene: fn()) {
  with_empty_machine(() => {
    make_plans("plans")
    scene()
  })
}

// Commands that between them print the figures of all the plans.
pub const reads: List<Text> = [
  "list", "show base", "show late", "show lean", "show leaner", "diff late",
]

// Leaves late behind, with a child that inherits everything, one that chose other figures for lime,
// and one that chose those which an update will bring.
pub fn make_late_behind() {
  for command in [
    "branch later --from late",
    "set later lime 45",
    "branch latest --from late",
    "branch early --from late",
    "remove early lime",
  ] {
    expect output(command) == ""
  }

  _ = output("adopt lean")
}

// A sheet that any scenario can load.
pub const one_row = "item,quantity,unit_kg\nsalt,5,25\n"

// Why `adopt late` is refused.
pub fn behind_message(count: Str, first: Str) -> Text {
  "late is behind on {count}, starting with {first}, so it would undo an earlier adoption. "
    + "Use `update` or `reset` to follow the parent, or --overwrite to adopt those figures too"
}

// Why `update late` is refused.
pub fn contested_message(count: Str, first: Str) -> Text {
  "late is contested on {count}, starting with {first}. "
    + "Settle each by an edit, or all at once with --keep own or --keep parent"
}

// A tree in which c lies on b, b on a, and a and d on base, so that most requests are valid.
const opening: List<Request> = [
  :set(:base, :diesel, 2, :bag),
  :set(:base, :lime, 1, :sack),
  :branch(:a, :base),
  :branch(:b, :a),
  :branch(:c, :b),
  :branch(:d, :base),
  :set(:a, :diesel, 1, :sack),
  :remove(:b, :lime),
]

// After the opening, this leaves a with a contested entry and a held one, each with an own entry of
// b's on top of it. Few generated runs would get that far by themselves.
const conflict: List<Request> = [
  :set(:b, :diesel, 2, :tote),
  :set(:d, :diesel, 0, :bag),
  :set(:d, :lime, 2, :sack),
  :adopt(:d, overwrite: false),
]

fn lead_in(has_conflict: Bool) -> List<Request> {
  if has_conflict { opening + conflict } else { opening }
}

type Requests = List<Request> where it.size <= 24

test "every command agrees with a plain model" (requests: Requests) with scenarios {
  with_empty_machine(() => {
    expect output("init") == ""
    var plain = Model.new()
    for request in lead_in(each(false, true)) + requests {
      ran = run_command(request.arguments(), input: request.input())
      next = plain.after(request)
      expect ran.exit_code == if next is none { 1 } else { 0 }
      if next is some(changed) {
        if request is :adopt(_, _) | :update(_, _) | :delete(_) {
          (_, report) = ran.stdout.cut_text("\n\n")
          expect single_spaced(report else "") == plain.report(changed)
        }

        plain = changed
      }

      expect single_spaced(output("list")) == plain.list()
    }

    for name in plain.names() {
      expect single_spaced(output("show {name.name}")) == plain.show(name)
      expect single_spaced(output("diff {name.name}")) == plain.diff(name)
    }
  })
}

type FewRequests = List<Request> where it.size <= 8

// The opening takes every name, so few generated copies would succeed. This one frees d for it.
test "a copy agrees with the model, and is behind only if a layer that it came from is" (
  requests: FewRequests,
  source: Scenario,
) with scenarios {
  with_empty_machine(() => {
    expect output("init") == ""
    var plain = Model.new()
    for request in lead_in(each(false, true)) + requests + [Request.delete(:d)] {
      _ = run_command(request.arguments(), input: request.input())
      plain = plain.after(request) else continue
    }

    behind = behind_scenarios()
    ran = run_command("copy {source.name} d")
    next = plain.after(:copy(source, :d))
    expect ran.exit_code == if next is none { 1 } else { 0 }
    copied = next else return
    expect single_spaced(output("list")) == copied.list()
    expect single_spaced(output("diff d")) == copied.diff(:d)

    wanted = output("show {source.name}")
    expect output("show d") == wanted
    if plain.stack(source).all(layer => not behind.has(layer.name)) {
      _ = output("adopt d")
      expect output("show base") == wanted
    }
  })
}

// Few generated edits leave out the weight of a held or contested item, so this gives each item of
// each scenario a quantity alone.
test "a quantity alone agrees with the model, whatever entry it meets" (
  requests: FewRequests,
  is_sheet: Bool,
) with scenarios {
  with_empty_machine(() => {
    expect output("init") == ""
    var plain = Model.new()
    for request in lead_in(true) + requests {
      _ = run_command(request.arguments(), input: request.input())
      plain = plain.after(request) else continue
    }

    for name in plain.names().reversed() {
      for good in Good.all {
        request: Request = if is_sheet {
          :load(name, [Row { good, count: 1, packing: none }])
        } else {
          :set(name, good, 1, none)
        }

        ran = run_command(request.arguments(), input: request.input())
        expect ran.exit_code == if plain.after(request) is none { 1 } else { 0 }
        plain = plain.after(request) else continue
      }

      expect single_spaced(output("diff {name.name}")) == plain.diff(name)
    }
  })
}

// A good's line in what `show` prints, which is empty if the scenario doesn't ship it.
fn shown(name: Scenario, good: Good) -> Text {
  lines = single_spaced(run_command("show {name.name}").stdout).lines()
  lines.first_where(line => line.starts_with(good.name)) else ""
}

// This knows nothing of shields or holds, or of why an entry is contested. It only notes the
// figures that planners ask for, which go with a layer when that's copied or folded into another.
// Once `diff` has shown a choice as contested, it doesn't count until a planner settles it.
test "an adoption changes a figure only to one that a planner chose, and nobody contests" (
  requests: Requests,
) with scenarios {
  with_empty_machine(() => {
    expect output("init") == ""
    var parents = Map<Scenario, Scenario>(), chosen = Set<(Scenario, Good, Text)>()
    var contested = Set<(Scenario, Good)>()
    for request in lead_in(each(false, true))
        + requests
        + Scenario.all.map(name => Request.adopt(name, overwrite: false)) {
      receiver = if request is :adopt(name, _) { parents.get(name) } else { none }
      was = if receiver is some(name) { Good.all.map(good => shown(name, good)) } else { [] }
      if run_command(request.arguments(), input: request.input()).exit_code != 0 { continue }

      match request {
        :branch(name, from) => parents[name] = from
        :copy(source, name) => {
          parents[name] = :base
          var layer = source
          while parents.get(layer) is some(parent) {
            for (owner, good, line) in chosen.keys() {
              if owner == layer { chosen.add((name, good, line)) }
            }

            layer = parent
          }
        }
        :set(name, good, _, _) | :remove(name, good) =>
          _ = chosen.add((name, good, shown(name, good)))
        :load(name, rows) => for row in rows { chosen.add((name, row.good, shown(name, row.good))) }
        :reset(name, good) => chosen.retain(choice => (choice.0, choice.1) != (name, good))
        :adopt(name, overwrite) => {
          for at, good in Good.all {
            now = shown(parents[name], good)
            if now == was[at] { continue }
            expect overwrite or chosen.has((name, good, now))
            chosen.add((parents[name], good, now))
          }

          chosen.retain(choice => choice.0 != name)
        }
        :update(name, keep) => for good in Good.all {
          if keep == Side.own and contested.has((name, good)) {
            chosen.add((name, good, shown(name, good)))
          }
        }
        :delete(name) => {
          heirs = Scenario.all.filter(child => parents.get(child) == name)
          for heir in heirs { parents[heir] = parents[name] }
          for (owner, good, line) in chosen.keys() {
            if owner == name { chosen.extend(heirs.map(heir => (heir, good, line))) }
          }

          parents.swap_remove(name)
          chosen.retain(choice => choice.0 != name)
        }
      }

      if request is :adopt(_, _) | :update(_, _) | :delete(_) | :copy(_, _) {
        contested = Set()
        for name, _ in parents {
          items = contested_items(name.name)
          for good in Good.all {
            if items.has(good.name) { contested.add((name, good)) }
          }
        }

        chosen.retain(choice => not contested.has((choice.0, choice.1)))
      }
    }
  })
}
