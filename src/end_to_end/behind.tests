// Which entries are held or contested, and what that means for a scenario that's behind.
import server/scenarios { run_command }
import /src/main {
  behind_message, behind_scenarios, carried, contested_items, expect_error, held_items, marked,
  output, removed, saved_files, with_plans, write_layer,
}

test "diff marks the entries that an adoption wrote as shields, and no others" with scenarios {
  with_plans(() => {
    _ = output("adopt lean")
    expect output("diff late") == """
      item           inherited              here
      diesel  700 x 180.000 kg  950 x 180.000 kg  contested
      lime                none  40 x 1000.000 kg  held
      tyres    8 x 2400.500 kg              none  held

      """
    expect ["base", "lean", "leaner"].all(name => held_items(name).is_empty())
  })
}

test "an edit ends its item's hold if it succeeds, even with the same figures" with scenarios {
  with_plans(() => {
    _ = output("adopt lean")
    (command, row, exit_code, left) = each(
      ("set late lime 40", "", 0, "tyres"),
      ("remove late lime", "", 0, "tyres"),
      ("reset late lime", "", 0, "tyres"),
      ("load late -", "lime,40,", 0, "tyres"),
      ("load late -", "tyres,removed,", 0, "lime"),
      ("remove late tyres", "", 1, "lime tyres"),
      ("load late -", "lime,40,\ntyres,8,", 1, "lime tyres"),
      ("set base lime 40 --kg 1000", "", 0, "lime tyres"),
    )
    expect run_command(command, input: "item,quantity,unit_kg\n{row}\n").exit_code == exit_code
    expect held_items("late").join(" ") == left
  })
}

test "an edit settles a contested entry if it succeeds, even with the same figures" with scenarios {
  with_plans(() => {
    write_layer("late", "base", [
      ("diesel", marked("contested", carried(950, "180"))),
      ("lime", marked("contested", removed)),
    ])
    (command, row, exit_code, left) = each(
      ("set late diesel 950", "", 0, "lime"),
      ("remove late diesel", "", 0, "lime"),
      ("reset late diesel", "", 0, "lime"),
      ("load late -", "diesel,950,", 0, "lime"),
      ("load late -", "lime,removed,", 0, "diesel"),
      ("remove late lime", "", 1, "diesel lime"),
      ("load late -", "diesel,950,\nlime,8,", 1, "diesel lime"),
      ("set base diesel 950", "", 0, "diesel lime"),
    )
    expect run_command(command, input: "item,quantity,unit_kg\n{row}\n").exit_code == exit_code
    expect contested_items("late").join(" ") == left
    expect contested_items("lean").is_empty()
  })
}

test "a deletion hands entries on as they are, and contests a child's own over a hold"
    with scenarios {
  with_plans(() => {
    _ = output("adopt lean")
    expect output("branch later --from late") == "" and output("set later tyres 1 --kg 1") == ""
    _ = output("delete late")
    expect output("diff later") == """
      item           inherited              here
      diesel  700 x 180.000 kg  950 x 180.000 kg  contested
      lime                none  40 x 1000.000 kg  held
      tyres    8 x 2400.500 kg      1 x 1.000 kg  contested

      """
  })
}

test "an adoption ends a hold in the receiver only where it changes the figures" with scenarios {
  with_plans(() => {
    // Later is left with an entry for lime that only repeats the one that late holds.
    expect output("branch later --from late") == "" and output("set later lime 41") == ""
    expect output("set base lime 41") == ""
    _ = output("adopt lean")
    expect output("set later tyres 1 --kg 1") == ""
    expect held_items("late") == ["lime", "tyres"] and output("diff later").contains("lime")

    _ = output("adopt later")
    expect held_items("late") == ["lime"] and contested_items("late") == ["diesel", "tyres"]
  })
}

test "an adoption contests a sibling's own entry just when it changes that item to other figures"
    with scenarios {
  with_plans(() => {
    (choice, contested) = each(
      ("set late diesel 950", "diesel"),
      ("set late diesel 700", ""),
      ("set late diesel 700 --kg 181", "diesel"),
      ("remove late diesel", "diesel"),
      ("set late lime 45", "lime"),
      ("remove late lime", ""),
      ("set late tyres 9 --kg 2400.5", "tyres"),
      ("set late rope 4 --kg 12.5", ""),
    )
    expect output("reset late diesel") == "" and output(choice) == ""
    _ = output("adopt lean")
    expect contested_items("late").join(" ") == contested
    expect ["base", "lean", "leaner"].all(name => contested_items(name).is_empty())
  })
}

test "marking a conflict is a shield step, even with nothing to hold" with scenarios {
  with_plans(() => {
    expect output("adopt late --brief").starts_with("shield lean\nfold base\nprune late\n\n")
    expect contested_items("lean") == ["diesel"] and held_items("lean").is_empty()
    expect behind_scenarios() == ["lean"]
  })
}

test "lime that was raised on top of a hold doesn't come back, however the layers are folded"
    with scenarios {
  with_plans(() => {
    expect output("reset late diesel") == "" and output("branch later --from late") == ""
    expect output("set later lime 45") == ""
    _ = output("adopt lean")
    expect contested_items("later").is_empty()

    (job, heir) = each(("adopt later", "late"), ("delete late", "later"))
    _ = output(job)
    expect output("reset {heir} diesel") == "" and output("reset {heir} tyres") == ""
    expect contested_items(heir) == ["lime"]
    expect run_command("adopt {heir}").exit_code == 1
    expect not output("show base").contains("lime")
  })
}

test "a second adoption doesn't put back the lime that the first one removed" with scenarios {
  with_plans(() => {
    _ = output("adopt lean")
    was = saved_files("plans")
    ran = run_command(each("adopt late", "adopt late --dry-run"))
    expect not output("show base").contains("lime")
    expect (ran.exit_code, ran.stdout) == (1, "") and saved_files("plans") == was
  })
}

test "a scenario is behind while a held or contested entry differs from its parent" with scenarios {
  with_plans(() => {
    (kind, count) =
      each(("held", "1 item (1 held, 0 contested)"), ("contested", "1 item (0 held, 1 contested)"))
    write_layer("late", "base", [("lime", marked(kind, carried(40, "1000")))])
    expect behind_scenarios().is_empty()

    expect output(each("set base lime 41", "set base lime 40 --kg 999", "remove base lime")) == ""
    expect behind_scenarios() == ["late"]
    expect_error("adopt late", 1, behind_message(count, "lime"))
    expect_error("adopt late --dry-run", 1, behind_message(count, "lime"))

    expect output("set base lime 40 --kg 1000") == ""
    expect behind_scenarios().is_empty()
    _ = output("adopt late")
  })
}

test "a refused adoption counts both kinds of entry that differ, and names the first"
    with scenarios {
  with_plans(() => {
    // Salt is the last entry to be written, and the first in name order.
    expect output("set lean Salt 5 --kg 25") == ""
    _ = output("adopt lean")
    command = each("adopt late", "adopt late --dry-run")
    expect_error(command, 1, behind_message("4 items (3 held, 1 contested)", "Salt"))
    expect output("reset late Salt") == ""
    expect_error(command, 1, behind_message("3 items (2 held, 1 contested)", "diesel"))
    expect output("set late diesel 950") == ""
    expect_error(command, 1, behind_message("2 items (2 held, 0 contested)", "lime"))

    // Lime is still held, but adopting it would now change nothing.
    expect output("set base lime 40 --kg 1000") == ""
    expect_error(command, 1, behind_message("1 item (1 held, 0 contested)", "tyres"))
    expect output("reset late tyres") == "" and held_items("late") == ["lime"]
    _ = output(command)
  })
}

test "--overwrite adopts held and contested entries too, as the receiver's own" with scenarios {
  with_plans(() => {
    _ = output("adopt lean")
    late = output("show late")
    expect run_command("delete late --overwrite").exit_code == 2

    _ = output("adopt late --overwrite")
    expect output("show base") == late
    expect contested_items("base").is_empty()
    expect held_items("base").is_empty() and held_items("lean") == ["diesel", "lime", "tyres"]
  })
}
