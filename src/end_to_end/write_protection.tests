// Write protection refuses a new job whole, and never stops one that's been recorded.
import file_details
import server/scenarios { check_all_or_nothing, read_file, run_command, write_file }
import /src/main {
  expect_as_on_twin, expect_error, make_late_behind, make_plans, output, reads, saved_files,
  with_plans,
}

test "an adoption into a write-protected base is refused, and work goes on" with scenarios {
  with_plans(() => {
    file_details.chmod("plans/scenarios/base.json", 0o444)
    was = reads.map(read => output(read))
    expect_error("adopt lean", 3, "plans/scenarios/base.json: access is denied")
    expect reads.map(read => output(read)) == was
    expect output("set late diesel 1") == ""
  })
}

type Plan = base | late | lean | leaner

// What can keep a save from replacing a layer's file, however often it's tried.
type Obstacle = write_protected(Plan) | write_protected_folder

const obstacles: List<Obstacle> =
  Plan.all.map(plan => Obstacle.write_protected(plan)) + [Obstacle.write_protected_folder]

fn Plan.file(self, folder: Str) -> Text { "{folder}/scenarios/{@name}.json" }

fn Obstacle.put_in_place(self) {
  match self {
    :write_protected(plan) => file_details.chmod("plans/scenarios/{plan.name}.json", 0o444)
    :write_protected_folder => file_details.chmod("plans/scenarios", 0o555)
  }
}

test "a job is refused whole if it can't save one of its files, and is otherwise done"
    with scenarios {
  obstacle = each(obstacles)
  with_plans(() => {
    job = "{each("adopt", "delete")} {each(Plan.all).name}"
    make_plans("twin")
    unhindered = run_command("--store twin {job}")

    // As with rm, a file's own protection doesn't keep it from being removed.
    is_in_the_way = match obstacle {
      :write_protected(plan) =>
        read_file(plan.file("twin")) is some(saved) and read_file(plan.file("plans")) != saved
      :write_protected_folder => saved_files("twin") != saved_files("plans")
    }

    obstacle.put_in_place()
    (files, seen) = (saved_files("plans"), output("list"))
    ran = run_command(job)
    if is_in_the_way {
      expect (ran.exit_code, ran.stdout) == (3, "") and ran.stderr.ends_with("access is denied\n")
      expect saved_files("plans") == files and output("list") == seen
    } else {
      expect ran == unhindered and output("list") == output("--store twin list")
      expect read_file("plans/pending.json") is none
    }
  })
}

test "an update is refused whole if it can't save one of its files" with scenarios {
  with_plans(() => {
    make_late_behind()
    name = each("early", "later", "late")
    file_details.chmod("plans/scenarios/{name}.json", 0o444)
    was = output("list")
    _ = output("update late --keep own --dry-run")
    expect_error("update late --keep own", 3, "plans/scenarios/{name}.json: access is denied")
    expect output("list") == was and read_file("plans/pending.json") is none
  })
}

test "a recorded job is finished though I may not write its file" with scenarios {
  with_plans(() => {
    lean = output("show lean")
    write_file("plans/pending.json", `{"adopt":"lean"}`)
    file_details.chmod("plans/scenarios/late.json", 0o444)
    expect output("set leaner tyres 5") == ""
    expect output("show base") == lean and read_file("plans/pending.json") is none
    expect_error("set late diesel 1", 3, "plans/scenarios/late.json: access is denied")
  })
}

test "no write protection stops a recorded job, and every file keeps its mode" with scenarios {
  with_plans(() => {
    make_plans("twin")
    for folder in ["plans", "twin"] { _ = output("--store {folder} adopt late") }
    (record, job) = each(
      (`{"adopt":"lean"}`, "adopt lean --overwrite"),
      (`{"update":["lean","parent"]}`, "update lean --keep parent"),
      (`{"delete":"lean"}`, "delete lean"),
    )
    _ = output("--store twin {job}")
    write_file("plans/pending.json", record)
    file_details.chmod("plans/pending.json", 0o444)
    modes = Plan.all.map(_ => each(0o440, 0o664))
    for plan in Plan.all {
      file_details.chmod("plans/scenarios/{plan.name}.json", modes[Int(plan)])
    }

    expect_as_on_twin("branch next")
    for plan in Plan.all {
      saved = file_details.metadata("plans/scenarios/{plan.name}.json", follow: false) else continue
      expect saved.mode == modes[Int(plan)]
    }
  })
}

test "whatever fails, a job on write-protected files is finished whole or left waiting"
    with scenarios {
  with_plans(() => {
    write_file("plans/pending.json", `{"adopt":"lean"}`)
    for plan in Plan.all {
      file_details.chmod("plans/scenarios/{plan.name}.json", 0o444)
    }

    check_all_or_nothing("branch next", reads: reads)
  })
}
