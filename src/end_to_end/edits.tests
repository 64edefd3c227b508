// Making scenarios, changing their items one at a time, and printing them.
import server/scenarios { CommandResult, main_host, read_file, run_command, write_file }
import /src/main {
  expect_error, make_plans, output, reads, single_spaced, with_empty_machine, with_plans,
}

test "a scenario shows its own entries over its parents'" with scenarios {
  with_plans(() => {
    expect output("show leaner") == """
      item          quantity   unit kg          kg
      diesel             700   180.000  126000.000
      tyres                4  2400.500    9602.000
      total weight                      135602.000

      """
  })
}

test "list has each scenario below its parent" with scenarios {
  with_plans(() => {
    expect output("list") == """
      scenario  parent  entries  items    total kg
      base      -             2      2  202000.000
      late      base          1      2  211000.000
      lean      base          3      2  145204.000
      leaner    lean          1      2  135602.000

      """
  })
}

test "diff shows a layer's own entries" with scenarios {
  with_plans(() => {
    expect output("diff lean") == """
      item           inherited              here
      diesel  900 x 180.000 kg  700 x 180.000 kg
      lime    40 x 1000.000 kg              none
      tyres               none   8 x 2400.500 kg

      """
    expect_error("diff nil", 1, "there's no scenario named nil")
  })
}

test "an item that's reset follows the parent again" with scenarios {
  with_plans(() => {
    for item in ["diesel", "lime", "tyres"] { expect output("reset lean {item}") == "" }
    expect output("set base lime 41") == ""
    expect output("show lean") == output("show base")
  })
}

test "a weight that's given replaces the old one, and otherwise the scenario keeps its own"
    with scenarios {
  with_plans(() => {
    // Lean has its own entry for diesel, and late inherits its lime.
    expect output("set lean diesel 700 --kg 200") == ""
    expect output("set lean diesel 10") == ""
    expect output("set leaner diesel 11") == ""
    write_file("weights.csv", "item,quantity,unit_kg\ndiesel,950,0\nlime,40,25\n")
    write_file("counts.csv", "item,quantity,unit_kg\ndiesel,12,\nlime,13,\n")
    expect output("load late weights.csv") == ""
    expect output("load late counts.csv") == ""

    expect output("show lean").contains(" 10   200.000   2000.000\n")
    expect output("diff leaner").contains(" 11 x 200.000 kg\n")
    expect output("diff late") == """
      item           inherited            here
      diesel  900 x 180.000 kg   12 x 0.000 kg
      lime    40 x 1000.000 kg  13 x 25.000 kg

      """

    // A removed item's weight is gone, though the parent still has one.
    expect_error("set lean lime 1", 1, "lime is new to lean, so it needs a unit weight")
  })
}

test "a refused edit says why, and changes nothing" with scenarios {
  with_plans(() => {
    was = read_file("plans/scenarios/lean.json")
    expect_error("branch lean", 1, "there's already a scenario named lean")
    expect_error("branch next --from nil", 1, "there's no scenario named nil")
    expect_error("show nil", 1, "there's no scenario named nil")
    expect_error("set nil salt 1 --kg 1", 1, "there's no scenario named nil")
    expect_error("set lean salt 1", 1, "salt is new to lean, so it needs a unit weight")
    expect_error("remove lean lime", 1, "lean has no lime")
    expect_error("reset lean salt", 1, "lean has no salt")
    expect_error("reset base lime", 1, "base has no parent")
    for command in [
      "set lean diesel -1",
      "set lean diesel 1 --kg -1",
      "set lean diesel 1 --kg 0.0001",
      "branch ../up",
      "branch .hidden",
    ] {
      expect run_command(command).exit_code == 2
    }

    expect read_file("plans/scenarios/lean.json") == was
  })
}

test "on a disk that ignores case, a branch doesn't take another scenario's file" with scenarios {
  with_empty_machine(() => {
    main_host().edit_disk(disk => { disk.ignores_case = true })
    make_plans("plans")
    was = reads.map(read => output(read))
    name = each("LEAN", "Base")

    ran = run_command("{each("branch", "copy leaner")} {name}")
    expect reads.map(read => output(read)) == was
    expect ran == CommandResult {
      exit_code: 1,
      stderr: "sealift: this disk can't tell {name} from a name that's already in use\n",
    }
  })
}

// Spellings with the same `group` are one name on a disk that ignores case.
table Spelling | name_text: Str | group: Int {
  base         | "base"         | 0
  capital_base | "Base"         | 0
  lower        | "år"           | 1
  upper        | "ÅR"           | 1
  decomposed   | "a\u{30a}r"    | 1
  plain        | "ar"           | 2
}

type Spellings = List<Spelling> where it.size <= 6

test "a branch succeeds just when the disk has its name free, and changes no other scenario" (
  spellings: Spellings,
  ignores_case: Bool,
) with scenarios {
  with_empty_machine(() => {
    main_host().edit_disk(disk => { disk.ignores_case = ignores_case })
    expect output("init") == "" and output("set base lime 1 --kg 1") == ""
    var made: List<Spelling> = [:base]
    for at, spelling in spellings {
      was = made.map(other => output("show {other.name_text}"))
      ran = run_command("branch {spelling.name_text}")
      expect made.map(other => output("show {other.name_text}")) == was

      is_taken =
        made.any(other => other == spelling or (ignores_case and other.group == spelling.group))
      expect ran.exit_code == if is_taken { 1 } else { 0 }
      if not is_taken {
        made.push(spelling)
        expect output("set {spelling.name_text} lime {at + 2}") == ""
      }
    }
  })
}

// The model has only five names. Here s1 and s2 lie on base, s3 and s4 on s1, and so on.
test "a store of many scenarios keeps each one on its own parent" with scenarios {
  with_empty_machine(() => {
    names = List.filled_by(31, n => if n == 0 { "base" } else { "s{n}" })
    expect output("init") == ""
    var rows: List<Text> = [""]
    for n in 1..names.size {
      parent = (n - 1) / 2
      expect output("branch {names[n]} --from {names[parent]}") == ""
      expect output("set {names[n]} part{n.zero_pad(2)} 1 --kg 0") == ""
      rows.push("{rows[parent]}part{n.zero_pad(2)} 1 0.000 0.000\n")
    }

    _ = output("adopt s5")
    rows[2] = copy rows[5]
    _ = output("delete s3")
    for n, name in names {
      if name == "s3" { continue }
      expect single_spaced(output("show {name}"))
        == "item quantity unit kg kg\n{rows[n]}total weight 0.000\n"
    }

    expect single_spaced(output("list")).contains("\ns7 s1 2 3 0.000\n")
  })
}
