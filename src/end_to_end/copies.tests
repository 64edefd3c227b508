// Copying a scenario onto base.
import server/scenarios { run_command }
import /src/main {
  contested_items, expect_error, held_items, make_late_behind, output, saved_files,
  with_empty_machine, with_plans,
}

test "a copy follows only base, and only where it has no entry" with scenarios {
  with_plans(() => {
    was = output("show leaner")
    expect output("copy leaner next") == ""
    for command in ["set lean diesel 1", "set leaner tyres 1", "set base lime 1"] {
      expect output(command) == "" and output("show next") == was
    }

    expect output("set base salt 5 --kg 25") == "" and output("show next").contains("salt")
  })
}

test "a refused copy says why, and changes nothing" with scenarios {
  with_plans(() => {
    was = saved_files("plans")
    expect_error("copy nil next", 1, "there's no scenario named nil")
    expect_error("copy next next", 1, "there's no scenario named next")
    for name in ["base", "late", "lean"] {
      expect_error("copy lean {name}", 1, "there's already a scenario named {name}")
    }

    for name in ["", "../up", ".hidden", "x".repeat(251)] {
      expect run_command("copy lean {name}").exit_code == 2
    }

    expect saved_files("plans") == was
  })
}

test "the help lists copy" with scenarios {
  with_empty_machine(() => { expect output("--help").contains("copy SCENARIO NEW") })
}

test "a copy of a plan that's behind is behind too, so the lime doesn't come back" with scenarios {
  with_plans(() => {
    expect output("set late rope 4 --kg 12.5") == ""
    make_late_behind()
    (source, held, contested) = each(
      ("late", "lime tyres", "diesel"),
      ("latest", "lime tyres", "diesel"),  // It only inherits them.
      ("later", "tyres", "diesel lime"),   // It raised the lime that late holds.
      ("early", "tyres", "diesel"),        // It removed the lime, as base has.
    )
    expect output("copy {source} next") == "" and output("show next") == output("show {source}")
    expect (held_items("next").join(" "), contested_items("next").join(" ")) == (held, contested)
    expect run_command("adopt next").exit_code == 1

    _ = output("update next --keep parent")
    _ = output("adopt next")
    expect not output("show base").contains("lime") and output("show base").contains("rope")
  })
}

test "a hold that no longer differs doesn't keep a copy from being adopted" with scenarios {
  with_plans(() => {
    // Leaner is left holding the tyres that a planner has since chosen for lean.
    for command in ["reset leaner tyres", "branch other --from lean", "set other tyres 9"] {
      expect output(command) == ""
    }

    _ = output("adopt other")
    expect output("set lean tyres 8") == "" and held_items("leaner") == ["tyres"]
    expect output("branch top --from leaner") == "" and output("set top tyres 2") == ""

    source = each("leaner", "top")
    expect output("copy {source} next") == ""
    _ = output("adopt next")
    expect output("show base") == output("show {source}")
  })
}
