// A planner's longer sessions, from a store that's already on the disk, with all that they print.
import server/scenarios { CommandResult, run_command, write_file }
import /src/main {
  behind_message, carried, contested_message, expect_error, output, removed, saved_files,
  with_empty_machine, write_layer,
}

fn weight_message(item: Str, kind: Str, here: Str, inherited: Str) -> Text {
  "{item} is {kind} in late at {here} kg a unit, but its parent has {inherited} kg, "
    + "so it needs a unit weight"
}

test "a quantity alone doesn't bring back a weight that an adoption corrected" with scenarios {
  with_empty_machine(() => {
    write_layer("base", none, [
      ("diesel", carried(900, "180.000")),
      ("lime", carried(40, "1000.000")),
      ("rope", carried(4, "12.500")),
    ])
    write_layer("fix", "base", [
      ("diesel", carried(700, "180.000")),
      ("lime", carried(40, "1100.000")),
      ("rope", carried(4, "13.000")),
    ])
    write_layer("late", "base", [("rope", carried(6, "12.500"))])

    expect output("adopt fix --brief") == """
      shield late
      fold base
      prune fix

      scenario   kg before    kg after  figures
      base      202050.000  170052.000  changed
      fix       170052.000  170052.000  unchanged
      late      202075.000  202075.000  unchanged

      """
    was = saved_files("plans")
    expect_error("set late lime 45", 1, weight_message("lime", "held", "1000.000", "1100.000"))
    write_file("late.csv", "item,quantity,unit_kg\nsalt,2,25\nrope,7,\n")
    rope = weight_message("rope", "contested", "12.500", "13.000")
    expect_error("load late late.csv", 1, "{rope}, on line 3")
    expect saved_files("plans") == was

    write_file("late.csv", "quantity,item,unit_kg\n950,diesel,\n45,lime,1100\n5,\"bolts, M12\",2\n")
    expect output("load late late.csv") == ""
    expect output("diff late") == """
      item               inherited              here
      bolts, M12              none      5 x 2.000 kg
      diesel      700 x 180.000 kg  950 x 180.000 kg
      lime        40 x 1100.000 kg  45 x 1100.000 kg
      rope           4 x 13.000 kg     6 x 12.500 kg  contested

      """
    expect output("set late rope 6 --kg 12.5") == ""
    expect output("adopt late --brief") == """
      shield fix
      fold base
      prune late

      scenario   kg before    kg after  figures
      base      170052.000  220585.000  changed
      fix       170052.000  170052.000  unchanged
      late      220585.000  220585.000  unchanged

      """
  })
}

test "in a store with only own entries, a second plan is adopted once its holds are settled"
    with scenarios {
  with_empty_machine(() => {
    write_layer("base", none, [
      ("diesel", carried(900, "180.000")),
      ("lime", carried(40, "1000.000")),
    ])
    write_layer("lean", "base", [("lime", removed), ("tyres", carried(8, "2400.500"))])
    write_layer("late", "base", [("diesel", carried(950, "180.000"))])

    expect output("adopt lean --brief") == """
      shield late
      fold base
      prune lean

      scenario   kg before    kg after  figures
      base      202000.000  181204.000  changed
      late      211000.000  211000.000  unchanged
      lean      181204.000  181204.000  unchanged

      """
    expect_error("adopt late --brief", 1, behind_message("2 items (2 held, 0 contested)", "lime"))
    expect output("diff late") == """
      item           inherited              here
      diesel  900 x 180.000 kg  950 x 180.000 kg
      lime                none  40 x 1000.000 kg  held
      tyres    8 x 2400.500 kg              none  held

      """
    expect output("adopt late --overwrite --dry-run --brief") == """
      dry run: nothing is saved

      shield lean
      fold base
      prune late

      scenario   kg before    kg after  figures
      base      181204.000  211000.000  changed
      late      211000.000  211000.000  unchanged
      lean      181204.000  181204.000  unchanged

      """

    misspelt =
      run_command("load late -", input: "item,quantity,unit_kg\ntyres,removed,\nlmie,removed,\n")
    expect (misspelt.exit_code, misspelt.stdout) == (1, "") and misspelt.stderr.contains("lmie")
    expect output("reset late lime") == ""
    expect run_command("load late -", input: "item,quantity,unit_kg\ntyres,removed,\n")
      == CommandResult {}
    expect output("adopt late --brief") == """
      shield lean
      fold base
      prune late

      scenario   kg before    kg after  figures
      base      181204.000  171000.000  changed
      late      171000.000  171000.000  unchanged
      lean      181204.000  181204.000  unchanged

      """
  })
}

test "an update combines two plans, and leaves the scenario on top behind" with scenarios {
  with_empty_machine(() => {
    write_layer("base", none, [
      ("diesel", carried(900, "180.000")),
      ("lime", carried(40, "1000.000")),
    ])
    write_layer("lean", "base", [
      ("diesel", carried(700, "180.000")),
      ("lime", removed),
      ("tyres", carried(8, "2400.500")),
    ])
    write_layer("late", "base", [
      ("diesel", carried(950, "180.000")),
      ("rope", carried(4, "12.500")),
    ])
    write_layer("later", "late", [("lime", carried(45, "1000.000"))])
    write_layer("wet", "base", [])
    write_layer("wetter", "wet", [("diesel", carried(1000, "180.000"))])

    expect output("adopt lean --brief") == """
      shield late
      shield wet
      fold base
      prune lean

      scenario   kg before    kg after  figures
      base      202000.000  145204.000  changed
      late      211050.000  211050.000  unchanged
      later     216050.000  216050.000  unchanged
      lean      145204.000  145204.000  unchanged
      wet       202000.000  202000.000  unchanged
      wetter    220000.000  220000.000  unchanged

      """
    expect output("diff late") == """
      item           inherited              here
      diesel  700 x 180.000 kg  950 x 180.000 kg  contested
      lime                none  40 x 1000.000 kg  held
      rope                none     4 x 12.500 kg
      tyres    8 x 2400.500 kg              none  held

      """
    expect_error("update late --brief", 1, contested_message("1 item", "diesel"))
    expect output("update late --keep parent --dry-run --brief") == """
      dry run: nothing is saved

      shield later
      update late

      scenario   kg before    kg after  figures
      base      145204.000  145204.000  unchanged
      late      211050.000  145254.000  changed
      later     216050.000  216050.000  unchanged
      lean      145204.000  145204.000  unchanged
      wet       202000.000  202000.000  unchanged
      wetter    220000.000  220000.000  unchanged

      """
    expect output("update late --keep own --brief") == """
      shield later
      update late

      scenario   kg before    kg after  figures
      base      145204.000  145204.000  unchanged
      late      211050.000  190254.000  changed
      later     216050.000  216050.000  unchanged
      lean      145204.000  145204.000  unchanged
      wet       202000.000  202000.000  unchanged
      wetter    220000.000  220000.000  unchanged

      """
    expect output("list") == """
      scenario  parent  entries  items    total kg
      base      -             2      2  145204.000
      late      base          2      3  190254.000
      later     late          2      3  216050.000  behind
      lean      base          0      2  145204.000
      wet       base          3      2  202000.000  behind
      wetter    wet           1      2  220000.000

      """
    expect output("delete wet --brief") == """
      rebase wetter
      erase wet

      scenario   kg before    kg after  figures
      base      145204.000  145204.000  unchanged
      late      190254.000  190254.000  unchanged
      later     216050.000  216050.000  unchanged
      lean      145204.000  145204.000  unchanged
      wet       202000.000           -  deleted
      wetter    220000.000  220000.000  unchanged

      """
    expect output("diff wetter") == """
      item           inherited               here
      diesel  700 x 180.000 kg  1000 x 180.000 kg  contested
      lime                none   40 x 1000.000 kg  held
      tyres    8 x 2400.500 kg               none  held

      """
  })
}

test "a plan that's two layers up is copied, and one adoption takes the copy into base"
    with scenarios {
  with_empty_machine(() => {
    write_layer("base", none, [
      ("diesel", carried(900, "180.000")),
      ("lime", carried(40, "1000.000")),
      ("rope", carried(4, "12.500")),
    ])
    write_layer("late", "base", [
      ("diesel", carried(950, "180.000")),
      ("lime", removed),
      ("salt", carried(2, "25.000")),
      ("tyres", carried(8, "2400.500")),
    ])
    write_layer("later", "late", [
      ("diesel", carried(900, "180.000")),
      ("rope", carried(4, "13.000")),
      ("salt", removed),
    ])
    write_layer("latest", "later", [("tyres", carried(10, "2400.500"))])

    expect output("copy later trial") == ""
    expect output("diff trial") == """
      item          inherited             here
      lime   40 x 1000.000 kg             none
      rope      4 x 12.500 kg    4 x 13.000 kg
      tyres              none  8 x 2400.500 kg

      """
    expect_error("copy late trial", 1, "there's already a scenario named trial")
    expect_error("copy erly spare", 1, "there's no scenario named erly")
    expect output("set late tyres 6") == "" and output("copy base firm") == ""
    expect output("list") == """
      scenario  parent  entries  items    total kg
      base      -             3      3  202050.000
      firm      base          0      3  202050.000
      late      base          4      4  185503.000
      later     late          3      3  176455.000
      latest    later         1      3  186057.000
      trial     base          3      3  181256.000

      """
    expect output("adopt trial --brief") == """
      shield firm
      shield late
      fold base
      prune late
      prune trial

      scenario   kg before    kg after  figures
      base      202050.000  181256.000  changed
      firm      202050.000  202050.000  unchanged
      late      185503.000  185503.000  unchanged
      later     176455.000  176455.000  unchanged
      latest    186057.000  186057.000  unchanged
      trial     181256.000  181256.000  unchanged

      """
  })
}

test "work goes on after an adoption that was only recorded, until a layer loses its parent"
    with scenarios {
  with_empty_machine(() => {
    write_layer("base", none, [
      ("diesel", carried(900, "180.000")),
      ("lime", carried(40, "1000.000")),
    ])
    write_layer("lean", "base", [
      ("diesel", carried(700, "180.000")),
      ("lime", removed),
      ("tyres", carried(8, "2400.500")),
    ])
    write_layer("late", "base", [("rope", carried(0, "12.500"))])
    write_file("plans/pending.json", `{"adopt":"lean"}` + "\n")

    expect output("show base") == """
      item          quantity   unit kg          kg
      diesel             700   180.000  126000.000
      tyres                8  2400.500   19204.000
      total weight                      145204.000

      """
    expect output("update late") == """
      update late

      base                before             after
        diesel  700 x 180.000 kg  700 x 180.000 kg
        tyres    8 x 2400.500 kg   8 x 2400.500 kg

      late                before             after
        diesel  900 x 180.000 kg  700 x 180.000 kg
        lime    40 x 1000.000 kg              none
        rope       0 x 12.500 kg     0 x 12.500 kg
        tyres               none   8 x 2400.500 kg

      lean                before             after
        diesel  700 x 180.000 kg  700 x 180.000 kg
        tyres    8 x 2400.500 kg   8 x 2400.500 kg

      scenario   kg before    kg after  figures
      base      145204.000  145204.000  unchanged
      late      202000.000  145204.000  changed
      lean      145204.000  145204.000  unchanged

      """

    write_file(
      "late.csv",
      "\u{feff}\r\n\"two\r\nlines\",item,quantity,unit_kg\r\n\r\nx,salt,2,25\r\nx,rope,many,\r\n",
    )
    bad_quantity = `a quantity is a whole number from 0 up, or "removed", on line 6`
    expect_error("load late late.csv", 1, bad_quantity)
    tabbed = run_command("load late -", input: "item,quantity,unit_kg\n\"salt\"\t,2,25\n")
    expect (tabbed.exit_code, tabbed.stdout) == (1, "") and tabbed.stderr.contains("line 2")
    expect output("show late") == """
      item          quantity   unit kg          kg
      diesel             700   180.000  126000.000
      rope                 0    12.500       0.000
      tyres                8  2400.500   19204.000
      total weight                      145204.000

      """

    write_layer("stray", "gone", [])
    stray = "the store is damaged: stray.json: its parents don't lead down to base"
    expect_error("branch next", 3, stray)
  })
}
