// Making a store, and refusing one that's damaged or has a link for a layer.
import file_details
import io
import server/scenarios { read_file, remove_file, run_command, write_file }
import /src/main {
  expect_error, one_row, output, saved_files, single_spaced, with_empty_machine, with_plans,
}
import /src/model { Model }

test "a store is made once, where it's asked for" with scenarios {
  with_empty_machine(() => {
    expect output("--store 2027 init") == ""
    expect_error("--store 2027 init", 3, "there's already a store here")
    expect_error(
      "show base",
      3,
      "there's no store here: make one with `init`, or name one with --store",
    )
  })
}

test "init refuses a folder that has a job's record and no scenarios" with scenarios {
  with_empty_machine(() => {
    write_file("plans/pending.json", `{"adopt":"lean"}`)
    expect_error("init", 3, "the store is damaged: pending.json: its scenarios are missing")
  })
}

table Leftover   | file: Str                 | contents: Str {
  adoption       | "pending.json"            | `{"adopt":"lean"}`
  deletion       | "pending.json"            | `{"delete":"lean"}`
  foreign_record | "pending.json"            | "[]"
  layer          | "scenarios/lean.json"     | `{"parent":"base","entries":{}}`
  backup         | "scenarios/base.json.bak" | "mine"
  hidden         | "scenarios/.base.json"    | "mine"
  notes          | "notes.json"              | "mine"
}

type Leftovers = List<Leftover> where it.size <= 3

test "whatever is in its folder, init makes a store that works or none" (leftovers: Leftovers)
    with scenarios {
  with_empty_machine(() => {
    for leftover in leftovers { write_file("plans/{leftover.file}", leftover.contents) }
    was = Leftover.all.map(leftover => read_file("plans/{leftover.file}"))

    exit_code = run_command("init").exit_code
    expect Leftover.all.map(leftover => read_file("plans/{leftover.file}")) == was
    if exit_code == 0 {
      expect single_spaced(output("list")) == Model.new().list()
      expect output("branch lean") == ""
    } else {
      expect exit_code == 3 and read_file("plans/scenarios/base.json") is none
      expect leftovers.any(leftover => leftover is not :backup | :hidden | :notes)
    }
  })
}

test "a damaged store is refused, and not guessed at" with scenarios {
  with_plans(() => {
    stray = "the store is damaged: lean.json: its parents don't lead down to base"
    for layer in [
      `{"entries":{}}`,
      `{"parent":"nil","entries":{}}`,
      `{"parent":"leaner","entries":{}}`,
    ] {
      write_file("plans/scenarios/lean.json", layer)
      expect_error("show leaner", 3, stray)
    }

    write_file("plans/scenarios/lean.json", `{"parent":"base","entr`)
    expect run_command("set base lime 1").stderr
      .starts_with("sealift: the store is damaged: lean.json")

    remove_file("plans/scenarios/lean.json")
    remove_file("plans/scenarios/base.json")
    expect_error("show late", 3, "the store is damaged: base.json: it's missing, or has a parent")
    expect_error("init", 3, "there's already a store here")
  })
}

test "no command passes over a file that it can't read, or writes beside one" with scenarios {
  with_plans(() => {
    (file, contents, reason) = each(
      ("pending.json", `{"adopt":"le`, "must be JSON, but ends too soon"),
      ("pending.json", `{"delete":"base"}`, "base is the bottom layer, so it can't be deleted"),
      ("scenarios/next.json", "", "must be JSON, but is empty"),
      ("scenarios/ next.json", `{"parent":"base","entries":{}}`, "that isn't a scenario's name"),
      ("scenarios/base.json", `{"parent":"late","entries":{}}`, "it's missing, or has a parent"),
    )
    write_file("plans/{file}", contents)
    was = saved_files("plans")
    for command in [
      "list",
      "set late lime 1",
      "copy lean next",
      "adopt lean",
      "update lean",
      "delete lean",
      "adopt lean --dry-run",
    ] {
      expect_error(command, 3, "the store is damaged: {file.trim_prefix("scenarios/")}: {reason}")
    }

    expect saved_files("plans") == was
  })
}

test "a damaged layer is reported before a damaged record" with scenarios {
  with_plans(() => {
    write_file("plans/pending.json", "")
    write_file("plans/scenarios/late.json", "")
    for command in ["list", "branch next"] {
      expect_error(command, 3, "the store is damaged: late.json: must be JSON, but is empty")
    }
  })
}

fn link_message(file: Str) -> Text {
  "the store is damaged: {file}: it's a symbolic link, and each layer needs a file of its own"
}

test "an adoption doesn't change a scenario through a link to the receiver's file" with scenarios {
  with_plans(() => {
    expect output("branch trial --from late") == "" and output("set trial diesel 700") == ""
    file_details.make_symlink("late.json", "plans/scenarios/current.json")
    was = saved_files("plans")
    expect_error(each("adopt trial", "delete late"), 3, link_message("current.json"))
    expect saved_files("plans") == was
  })
}

// One of each kind, all of which succeed on a new copy of the plans.
const commands_on_plans: List<Text> = [
  "list",
  "show late",
  "diff late",
  "adopt lean --dry-run",
  "branch next",
  "copy lean next",
  "set late lime 1",
  "remove late lime",
  "reset late diesel",
  "load late sheet.csv",
  "adopt lean",
  "update late",
  "delete lean",
]

// Every name in a store. A file that's saved again has another Stat, even with the same contents.
fn listing(folder: Path) -> List<io.Entry> { io.list(folder) + io.list("{folder}/scenarios") }

test "every command refuses a store with a linked layer, wherever the link leads" with scenarios {
  with_plans(() => {
    write_file("sheet.csv", one_row)
    for file in ["plans/scenarios/real", "outside.json"] {
      write_file(file, `{"parent":"base","entries":{}}`)
    }

    if each(false, true) { write_file("plans/pending.json", `{"adopt":"lean"}`) }
    link: Path = each("plans/scenarios/base.json", "plans/scenarios/next.json")
    io.remove(link)
    file_details.make_symlink(
      each("late.json", "next.json", "real", "nothing", "..", "../../outside.json"),
      link,
    )

    // A killed save leaves this, and even it has to stay.
    write_file("plans/scenarios/.late.json.0123456789abcdef.saving~", "")
    was = listing("plans")
    for command in commands_on_plans + ["init"] {
      expect_error(command, 3, link_message(link.display().trim_prefix("plans/scenarios/")))
    }

    expect listing("plans") == was
  })
}

test "whichever files are linked, a report says unchanged just where that's so" with scenarios {
  with_plans(() => {
    file = each("late.json", "lean.json", "leaner.json")
    is_hard = each(false, true)
    folder = io.Folder.open_to_edit("plans/scenarios")
    if is_hard {
      file_details.make_hard_link_in(folder, file, "next.json")
    } else {
      file_details.make_symlink_below(folder, "next.json", to: file)
    }

    names = ["base", "late", "lean", "leaner", "next"]
    was = names.map(name => run_command("show {name}"))
    ran = run_command("{each("adopt lean", "adopt leaner", "delete late", "delete lean")} --brief")
    expect ran.exit_code == if is_hard { 0 } else { 3 }
    for at, name in names {
      line = ran.stdout.lines().first_where(line => line.starts_with("{name} "))
      is_reported = line is some(verdict) and not verdict.ends_with(" unchanged")
      expect is_reported == (run_command("show {name}") != was[at])
    }
  })
}

test "other files in the store's folder are left alone" with scenarios {
  with_plans(() => {
    was = output("list")
    others = ["plans/scenarios/lean.json.bak", "plans/scenarios/.lean.json", "plans/notes.json"]
    for file in others { write_file(file, "mine") }
    expect output("list") == was
    _ = output("delete lean")
    for file in others { expect read_file(file) == "mine" }
  })
}

test "a store's folder of scenarios may be a link to another inside it" with scenarios {
  with_plans(() => {
    lean = output("show lean")
    io.rename("plans/scenarios", "plans/real")
    file_details.make_symlink("real", "plans/scenarios")
    _ = output("adopt lean")
    expect output("show base") == lean
    expect_error("init", 3, "there's already a store here")
  })
}
