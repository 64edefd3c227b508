// The helpers that the tests in src/end_to_end/ share. Those run the real main on a simulated
// machine.
import file_trees
import server/scenarios { CommandResult, read_file, run_command, write_file }

pub fn with_empty_machine(scene: fn()) { scenarios.run(main, autostart: false, scene) }

// Runs a command that has to succeed, and returns what it prints.
pub fn output(command: Str) -> Text {
  ran = run_command(command)
  expect (ran.exit_code, ran.stderr) == (0, "")
  ran.stdout
}

pub fn expect_error(command: Str, exit_code: Int, message: Str) {
  expect run_command(command) == CommandResult { exit_code, stderr: "sealift: {message}\n" }
}

// Returns a table with one space between its columns.
pub fn single_spaced(text: Str) -> Text {
  text.lines().map(line => line.words().list().join(" ") + "\n").join("")
}

// Returns the items whose lines in a scenario's `diff` end with this mark.
fn marked_items(scenario: Str, mark: Str) -> List<Text> {
  lines = output("diff {scenario}").lines().filter(line => line.ends_with("  {mark}"))
  lines.map(line => Text(line.cut(' ').0))
}

pub fn held_items(scenario: Str) -> List<Text> { marked_items(scenario, "held") }
pub fn contested_items(scenario: Str) -> List<Text> { marked_items(scenario, "contested") }

// Returns the scenarios that `list` says are behind.
pub fn behind_scenarios() -> List<Text> {
  lines = output("list").lines().filter(line => line.ends_with("  behind"))
  lines.map(line => Text(line.cut(' ').0))
}

// Returns the contents of all of a store's files, by their paths there.
pub fn saved_files(folder: Str) -> Map<Text, Text?> {
  top: Path = "./{folder}"
  files = saved_names("{top}/scenarios").map(name => "scenarios/{name}")
    + saved_names(top).filter(name => name != "scenarios")
  Map.of(files, file => (file, read_file("{folder}/{file}")))
}

// A killed save's draft is left out. It was never synced, so a power cut may change it at any time.
fn saved_names(folder: Path) -> List<Text> {
  io.list_names(folder).filter(name => not file_trees.is_unfinished(name))
}

// Expects a command to treat plans, where a job was interrupted, just as it treats `twin`.
pub fn expect_as_on_twin(command: Str) {
  was = saved_files("plans")
  expect run_command(command) == run_command("--store twin {command}")

  is_reader = ["list", "show", "diff", "--dry-run"].any(word => command.contains(word))
  expect saved_files("plans") == if is_reader { was } else { saved_files("twin") }
}

// Writes a layer's file by hand, as an earlier run would have left it. Each entry is an item and
// its JSON.
pub fn write_layer(name: Str, parent: Str?, entries: [(Str, Text)], folder: Str = "plans") {
  parent_field = if parent is some(beneath) { "\"parent\":\"{beneath}\"," } else { "" }
  fields = entries.map(((item, entry)) => "\"{item}\":{entry}").join(",")
  write_file("{folder}/scenarios/{name}.json", "\{{parent_field}\"entries\":\{{fields}}}\n")
}

pub fn carried(quantity: Int, unit_kg: Str) -> Text {
  "\{\"carried\":\{\"quantity\":{quantity},\"unit_kg\":{unit_kg}}}"
}

pub const removed = `"removed"`

// Makes an entry held or contested.
pub fn marked(kind: Str, figures: Str) -> Text { "\{\"{kind}\":{figures}}" }

// Makes a store in which late and lean lie on base, and leaner on lean.
pub fn make_plans(folder: Str) {
  for command in [
    "init",
    "set base diesel 900 --kg 180",
    "set base lime 40 --kg 1000",
    "branch late",
    "set late diesel 950",
    "branch lean",
    "set lean diesel 700",
    "remove lean lime",
    "set lean tyres 8 --kg 2400.5",
    "branch leaner --from lean",
    "set leaner tyres 4",
  ] {
    expect output("--store {folder} {command}") == ""
  }
}

pub fn with_plans(scene: fn()) {
  with_empty_machine(() => {
    make_plans("plans")
    scene()
  })
}

// Commands that between them print the figures of all the plans.
pub const reads: List<Text> = [
  "list", "show base", "show late", "show lean", "show leaner", "diff late",
]

// Leaves late behind, with a child that inherits everything, one that chose other figures for lime,
// and one that chose those which an update will bring.
pub fn make_late_behind() {
  for command in [
    "branch later --from late",
    "set later lime 45",
    "branch latest --from late",
    "branch early --from late",
    "remove early lime",
  ] {
    expect output(command) == ""
  }

  _ = output("adopt lean")
}

// A sheet that any scenario can load.
pub const one_row = "item,quantity,unit_kg\nsalt,5,25\n"

// Why `adopt late` is refused.
pub fn behind_message(count: Str, first: Str) -> Text {
  "late is behind on {count}, starting with {first}, so it would undo an earlier adoption. "
    + "Use `update` or `reset` to follow the parent, or --overwrite to adopt those figures too"
}

// Why `update late` is refused.
pub fn contested_message(count: Str, first: Str) -> Text {
  "late is contested on {count}, starting with {first}. "
    + "Settle each by an edit, or all at once with --keep own or --keep parent"
}
