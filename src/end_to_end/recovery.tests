// Commands that are cut off by a kill, a power cut or the disk, and the ones that come next.
import file_details
import server/scenarios {
  check_all_or_nothing, power_loss, read_file, run_command, set_disk_fault, write_file,
}
import /src/main {
  expect_as_on_twin, expect_error, make_late_behind, make_plans, output, reads, with_empty_machine,
  with_plans,
}

test "whatever fails, a store is made whole or not at all" with scenarios {
  with_empty_machine(() => check_all_or_nothing("init", reads: ["show base"]))
}

test "whatever fails, an edit is made whole or not at all" with scenarios {
  with_plans(() => check_all_or_nothing("set lean diesel 600", reads: reads))
}

test "whatever fails, a copy is made whole or not at all" with scenarios {
  with_plans(() => check_all_or_nothing("copy leaner next", reads: reads + ["diff next"]))
}

test "whatever fails, an adoption is made whole or not at all" with scenarios {
  with_plans(() => check_all_or_nothing("adopt lean", reads: reads))
}

// The record doesn't say --overwrite, so whoever finishes the job mustn't ask for it.
test "whatever fails, an adoption that overwrites is made whole or not at all" with scenarios {
  with_plans(() => {
    _ = output("adopt lean")
    check_all_or_nothing("adopt late --overwrite", reads: reads + ["diff base", "diff lean"])
  })
}

test "whatever fails, an update is made whole or not at all" with scenarios {
  with_plans(() => {
    make_late_behind()
    check_all_or_nothing("update late --keep {each("own", "parent")}", reads: [
      "list", "show late", "diff late", "diff early", "diff later", "diff latest",
    ])
  })
}

test "whatever fails, a deletion is made whole or not at all" with scenarios {
  with_plans(() => {
    expect output("branch leanest --from lean") == ""
    check_all_or_nothing("delete lean", reads: reads + ["show leanest"])
  })
}

test "an interrupted adoption neither swallows a later edit nor blocks one" with scenarios {
  with_plans(() => {
    (old_base, new_base) = (output("show base"), output("show lean"))
    ran = simulate(() => run_command("adopt lean --brief"))
    seen = output("show base")
    expect seen == new_base or (seen == old_base and ran.exit_code != 0)

    expect output("set lean diesel 1") == ""
    power_loss()
    expect output("show base") == seen
    expect output("diff lean").contains(" 1 x 180.000 kg")

    // Late keeps an entry for lime only if the adoption happened.
    expect output("diff late").contains("lime") == (seen == new_base)
  })
}

test "a reader sees a recorded job as done, and a writer finishes it first" with scenarios {
  with_plans(() => {
    lean = output("show lean")
    write_file("plans/pending.json", `{"adopt":"lean"}`)
    expect output("show base") == lean
    expect read_file("plans/pending.json") is not none

    // This edit comes after the adoption, so it mustn't be adopted with the rest.
    expect output("set lean diesel 1") == ""
    expect output("show base") == lean
    expect read_file("plans/pending.json") is none

    write_file("plans/pending.json", `{"adopt":"nil"}`)
    expect_error("list", 3, "the store is damaged: pending.json: there's no scenario named nil")
  })
}

test "every command that follows a recorded job acts as if that had been finished" with scenarios {
  with_plans(() => {
    job = each("adopt", "delete")
    write_file("plans/pending.json", "\{\"{job}\":\"lean\"}")
    make_plans("twin")
    _ = output("--store twin {job} lean")

    for reader in ["list", "show base", "diff late", "diff leaner"] { expect_as_on_twin(reader) }
    for next in [
      "adopt late",
      "adopt late --overwrite",
      "adopt lean",
      "adopt leaner",
      "update late",
      "update late --keep parent",
      "delete late",
      "delete lean",
    ] {
      expect_as_on_twin("{next} --dry-run")
    }

    expect_as_on_twin(
      each(
        "adopt late",
        "adopt late --overwrite",
        "adopt lean",
        "adopt leaner",
        "update late",
        "update late --keep own",
        "delete late",
        "delete lean",
        "branch lean",
        "branch next --from leaner",
        "copy late next",
        "copy lean next",
        "copy leaner lean",
        "set base lime 41 --kg 1000",
        "remove late lime",
        "reset leaner diesel",
      )
    )
  })
}

test "a recorded update is finished with the side that it was told to keep" with scenarios {
  with_plans(() => {
    make_plans("twin")
    for folder in ["plans", "twin"] { _ = output("--store {folder} adopt lean") }
    side = each("own", "parent")
    write_file("plans/pending.json", `{"update":["late","SIDE"]}`.replace("SIDE", side))
    _ = output("--store twin update late --keep {side}")

    for command in ["list", "diff late", "adopt late --dry-run", "update late"] {
      expect_as_on_twin(command)
    }
  })
}

test "wherever a job is cut off, the next one starts from all of it or none" with scenarios {
  with_plans(() => {
    (first, next) = each(("adopt lean", "delete late"), ("delete lean", "adopt late"))
    make_plans("twin")
    ran = simulate(() => run_command("{first} --brief"))
    if ran.exit_code == 0 or output("list") != output("--store twin list") {
      _ = output("--store twin {first}")
    }

    expect_as_on_twin("{next} --dry-run")
    expect_as_on_twin(next)
  })
}

// What can keep a recorded update of late from being finished.
type Obstacle =
  | write_protected_store
  | write_protected_scenarios
  | unreadable_layer
  | unreadable_record
  | full_disk
  | failing_disk

fn Obstacle.put_in_place(self) {
  match self {
    :write_protected_store => file_details.chmod("plans", 0o555)
    :write_protected_scenarios => file_details.chmod("plans/scenarios", 0o555)
    :unreadable_layer => file_details.chmod("plans/scenarios/late.json", 0)
    :unreadable_record => file_details.chmod("plans/pending.json", 0)
    :full_disk => set_disk_fault(:full)
    :failing_disk => set_disk_fault(:error)
  }
}

test "whatever keeps an earlier job from being finished, the message says that it's waiting"
    with scenarios {
  with_plans(() => {
    _ = output("adopt lean")
    write_file("plans/pending.json", `{"update":["late","own"]}`)
    obstacle = each(Obstacle.all)
    obstacle.put_in_place()

    ran = run_command("set base diesel 1")
    job = if obstacle is :unreadable_record {
      "but its record can't be read"
    } else {
      "`update late --keep own`"
    }

    expect ran.exit_code == 3 and ran.stderr.contains("sealift: a job is waiting, {job}")
  })
}

test "a command that can't finish an earlier job says which one is waiting" with scenarios {
  with_plans(() => {
    (record, job, file) = each(
      (`{"adopt":"lean"}`, "adopt lean", "late"),
      (`{"delete":"lean"}`, "delete lean", "leaner"),
    )
    write_file("plans/pending.json", record)
    file_details.chmod("plans/scenarios", 0o555)
    message = "a job is waiting, `{job}`, and has to be finished first: "
      + "plans/scenarios/{file}.json: access is denied"
    for command in ["set base lime 41", "branch next", "delete late"] {
      expect_error(command, 3, message)
    }
  })
}

test "a job that the disk stops says that it's recorded, and is then finished" with scenarios {
  with_plans(() => {
    lean = output("show lean")

    // Loading takes two syncs, and the record two more.
    set_disk_fault(:error_after(4))
    ran = run_command("adopt lean")
    expect (ran.exit_code, ran.stdout) == (3, "")
    expect ran.stderr.ends_with("The change is recorded, and the next one will finish saving it\n")

    set_disk_fault(:ok)
    expect output("branch next") == ""
    expect output("show next") == lean and read_file("plans/pending.json") is none
  })
}
