// Adopting, deleting and updating a scenario, and the reports that those print.
import server/scenarios { read_file, run_command, start_command, write_file }
import /src/main {
  behind_scenarios, contested_items, contested_message, expect_error, held_items, make_late_behind,
  make_plans, output, reads, saved_files, single_spaced, with_plans,
}

test "an adoption gives the parent its child's figures, and changes no others" with scenarios {
  with_plans(() => {
    was = ["late", "lean", "leaner"].map(name => output("show {name}"))
    _ = output("adopt lean")
    expect ["late", "lean", "leaner", "base"].map(name => output("show {name}")) == was + [was[1]]
    expect output("diff lean") == "item  inherited  here\n"
    expect read_file("plans/pending.json") is none
  })
}

test "a deletion changes no other figures" with scenarios {
  with_plans(() => {
    was = ["base", "late", "leaner"].map(name => output("show {name}"))
    _ = output("delete lean")
    expect ["base", "late", "leaner"].map(name => output("show {name}")) == was
    expect read_file("plans/scenarios/lean.json") is none
  })
}

test "an adoption reports every scenario before and after" with scenarios {
  with_plans(() => {
    expect output("adopt lean") == """
      shield late
      fold base
      prune lean

      base                before             after
        diesel  900 x 180.000 kg  700 x 180.000 kg
        lime    40 x 1000.000 kg              none
        tyres               none   8 x 2400.500 kg

      late                before             after
        diesel  950 x 180.000 kg  950 x 180.000 kg
        lime    40 x 1000.000 kg  40 x 1000.000 kg

      lean                before             after
        diesel  700 x 180.000 kg  700 x 180.000 kg
        tyres    8 x 2400.500 kg   8 x 2400.500 kg

      leaner              before             after
        diesel  700 x 180.000 kg  700 x 180.000 kg
        tyres    4 x 2400.500 kg   4 x 2400.500 kg

      scenario   kg before    kg after  figures
      base      202000.000  145204.000  changed
      late      211000.000  211000.000  unchanged
      lean      145204.000  145204.000  unchanged
      leaner    135602.000  135602.000  unchanged

      """
  })
}

test "a deletion's report has the deleted items before, and none after" with scenarios {
  with_plans(() => {
    _ = output("delete late")
    expect output("delete lean") == """
      rebase leaner
      erase lean

      base                before             after
        diesel  900 x 180.000 kg  900 x 180.000 kg
        lime    40 x 1000.000 kg  40 x 1000.000 kg

      lean                before  after
        diesel  700 x 180.000 kg   none
        tyres    8 x 2400.500 kg   none

      leaner              before             after
        diesel  700 x 180.000 kg  700 x 180.000 kg
        tyres    4 x 2400.500 kg   4 x 2400.500 kg

      scenario   kg before    kg after  figures
      base      202000.000  202000.000  unchanged
      lean      145204.000           -  deleted
      leaner    135602.000  135602.000  unchanged

      """
  })
}

test "a report says that the figures changed, even if the weight didn't" with scenarios {
  with_plans(() => {
    rows = each(
      "lime,removed,\nsalt,40,1000",  // another item
      "lime,80,500",                  // other packing
      "diesel,1000,\nlime,22,",       // other quantities
      "salt,0,25",                    // none of a new item
    )
    write_file("even.csv", "item,quantity,unit_kg\n{rows}\n")
    expect output("branch even") == "" and output("load even even.csv") == ""
    expect output("adopt even --brief").contains("\nbase      202000.000  202000.000  changed\n")
  })
}

test "a brief report has only the weights" with scenarios {
  with_plans(() => {
    expect output("delete lean --brief") == """
      rebase leaner
      erase lean

      scenario   kg before    kg after  figures
      base      202000.000  202000.000  unchanged
      late      211000.000  211000.000  unchanged
      lean      145204.000           -  deleted
      leaner    135602.000  135602.000  unchanged

      """
    _ = output("adopt late")
    expect output("adopt late --brief").starts_with("nothing to do\n")
  })
}

test "a dry run prints the same report, and changes nothing" with scenarios {
  with_plans(() => {
    command = each("adopt lean", "delete lean")
    was = reads.map(read => output(read))
    preview = output("{command} --dry-run")
    expect reads.map(read => output(read)) == was
    expect preview == "dry run: nothing is saved\n\n{output(command)}"
  })
}

test "a command whose pipe is closed says by its exit code that it was done" with scenarios {
  with_plans(() => {
    command = each("list", "show base", "diff lean", "adopt lean", "delete lean", "adopt lean -n")
    make_plans("twin")
    _ = output("--store twin {command}")

    process = start_command(command)
    process.close_output()
    expect (process.wait_for_exit(1m), process.stderr()) == (4, "")
    expect saved_files("plans") == saved_files("twin")
  })
}

test "a refused job isn't recorded" with scenarios {
  with_plans(() => {
    expect_error("adopt base", 1, "base has no parent")
    expect_error("delete base", 1, "base is the bottom layer, so it can't be deleted")
    expect_error("adopt nil", 1, "there's no scenario named nil")
    expect_error("update base", 1, "base has no parent")
    expect_error("update nil --keep own", 1, "there's no scenario named nil")
    expect_error("delete nil", 1, "there's no scenario named nil")
    expect read_file("plans/pending.json") is none
  })
}

test "a refused update counts the contested entries that differ, and changes nothing"
    with scenarios {
  with_plans(() => {
    // Salt is the last entry to be written, and the first in name order.
    expect output("set lean Salt 5 --kg 25") == "" and output("set late Salt 6 --kg 25") == ""
    _ = output("adopt lean")
    command = each("update late", "update late --dry-run")
    was = saved_files("plans")
    expect_error(command, 1, contested_message("2 items", "Salt"))
    expect saved_files("plans") == was

    // Salt is still contested, but no longer differs.
    expect output("set base Salt 6") == ""
    expect_error(command, 1, contested_message("1 item", "diesel"))
    expect output("set late diesel 950") == ""
    _ = output(command)
  })
}

test "an update follows the parent where it held, and keeps the side that I name" with scenarios {
  with_plans(() => {
    expect output("set late rope 4 --kg 12.5") == ""
    _ = output("adopt lean")
    (side, diesel) = each(("own", "diesel 700 x 180.000 kg 950 x 180.000 kg\n"), ("parent", ""))
    expect output("update late --keep {side}").starts_with("update late\n\n")
    expect single_spaced(output("diff late"))
      == "item inherited here\n{diesel}rope none 4 x 12.500 kg\n"
    expect behind_scenarios().is_empty()

    for option in ["", "--keep own", "--keep parent"] {
      expect output("update late {option}").starts_with("nothing to do\n")
    }

    _ = output("adopt late")
    expect not output("show base").contains("lime") and output("show base").contains("rope")
  })
}

test "an update shields the scenario's children first, and prunes them last" with scenarios {
  with_plans(() => {
    make_late_behind()
    others = ["base", "early", "later", "latest", "lean", "leaner"]
    was = others.map(name => output("show {name}"))
    expect output("update late --keep own")
      .starts_with("shield early\nshield later\nshield latest\nupdate late\nprune early\n\n")

    expect others.map(name => output("show {name}")) == was
    children = ["early", "later", "latest"]
    expect children.map(name => held_items(name).join(" ")) == ["tyres", "tyres", "lime tyres"]
    expect children.map(name => contested_items(name).join(" ")) == ["", "lime", ""]
  })
}

test "--keep takes only own or parent, and only for an update" with scenarios {
  with_plans(() => {
    ran = run_command(
      each(
        "update late --keep both",
        "update late --keep Own",
        "update late --keep par",
        "update late --keep=",
        "update late --keep",
        "update late --overwrite",
        "adopt late --keep own",
      )
    )
    expect (ran.exit_code, ran.stdout) == (2, "")
  })
}
