// Loading a scenario's items from a CSV sheet.
import server/scenarios { CommandResult, run_command, write_file }
import /src/main {
  expect_error, one_row, output, saved_files, single_spaced, with_empty_machine, with_plans,
}

test "a sheet sets and removes items" with scenarios {
  with_plans(() => {
    write_file(
      "late.csv",
      "\u{feff}item,unit_kg,quantity\r\ndiesel,,900\r\nlime,,removed\r\n\"rod, 3 m\", 21.5, 10\r\n",
    )
    for _ in 0..2 {
      expect output("load late late.csv") == ""
      expect output("diff late") == """
        item             inherited            here
        lime      40 x 1000.000 kg            none
        rod, 3 m              none  10 x 21.500 kg

        """
    }
  })
}

test "a sheet may have a space after each comma, in its header too" with scenarios {
  with_plans(() => {
    write_file("late.csv", "item, quantity, unit_kg\nsalt, 5, 25\n")
    expect output("load late late.csv") == ""
    expect output("diff late").contains(" 5 x 25.000 kg\n")
  })
}

test "a sheet may repeat another column, and have spaces around a quoted cell" with scenarios {
  with_plans(() => {
    write_file(
      "late.csv",
      each(
        "item,quantity,unit_kg,note,note\n\"bolts, M12\",5,2,a,b\n",
        "quantity, item, unit_kg\n5, \"bolts, M12\", 2\n",
        "item,quantity,unit_kg\n\"bolts, M12\" ,5,2\n",
        "note, quantity, item, unit_kg, note\na, 950, diesel, , b\n"
          + "new, 5, \"bolts, M12\" , 2, \"by air, if late\"\n",
      ),
    )
    expect output("load late late.csv") == ""
    expect single_spaced(output("diff late")).contains("\nbolts, M12 none 5 x 2.000 kg\n")
  })
}

test "a sheet is still refused for a repeated column that's read, or a stray quote" with scenarios {
  with_plans(() => {
    was = saved_files("plans")
    twice = "two columns have the same name, on line 1"
    after = "there's text after a cell's closing quote, on line 2 "
      + "(a quote inside a quoted cell has to be doubled)"
    inside = "an unquoted cell contains a quote, on line 2 "
      + "(put the whole cell in quotes, and double any quote inside it)"
    for (columns, row, message) in [
      (", quantity", "salt,2,25,3", twice),
      (",item", "salt,2,25,salt", twice),
      (`, "unit_kg" `, "salt,2,25,25", twice),
      ("", `salt,2, "25`, "a quote isn't closed, on line 2"),
      ("", `"salt" x,2,25`, after),
      ("", `"sa" "lt",2,25`, after),
      ("", "\"salt\"\t,2,25", after),
      ("", "\"salt\" \r,2,25", after),
      ("", `x "salt",2,25`, inside),
      ("", "\t\"salt\",2,25", inside),
    ] {
      write_file("bad.csv", "item,quantity,unit_kg{columns}\n{row}\n")
      expect_error("load late bad.csv", 1, message)
    }

    expect saved_files("plans") == was
  })
}

// The ways to write a cell, none of which changes what it says.
type Padding = Int where 0 <= it <= 2
data Style { is_quoted: Bool, before: Padding, after: Padding }
type Styles = List<Style> where 1 <= it.size <= 7

fn Style.write(self, text: Str) -> Text {
  is_quoted = @is_quoted or [",", "\"", "\n"].any(special => text.contains(special))
  cell = if is_quoted { "\"{text.replace("\"", "\"\"")}\"" } else { Text(text) }
  " ".repeat(@before) + cell + " ".repeat(@after)
}

// A column that isn't read, with its name in the header and this text in every row.
table Remark | heading: Str | words: Str {
  note       | "note"       | "by air, if late"
  unnamed    | ""           | ""
  tall       | "two\nlines" | "a\n \"b\" ,\n"
  alike      | "Item"       | "x\tx"
}

type Remarks = List<(Remark, Padding)> where it.size <= 4

test "however a sheet is laid out, it loads the same, and a bad row's line is right" (
  styles: Styles,
  remarks: Remarks,
  blank_lines: Padding,
  has_bom: Bool,
  is_crlf: Bool,
) with scenarios {
  var rows: List<List<Text>> = [
    ["quantity", "item", "unit_kg"],
    ["5", `bolts, "M12" , x`, "2"],
    ["960", "diesel", ""],
    ["removed", "lime", ""],
    ["many", "salt", "1"],
  ]
  for (remark, column) in remarks {
    for at, edit row in rows {
      row.insert(column, if at == 0 { remark.heading } else { remark.words })
    }
  }

  var lines = List<Text>(), cell_count = 0
  for row in rows {
    var cells = List<Text>()
    for text in row {
      cells.push(styles[cell_count % styles.size].write(text))
      cell_count += 1
    }

    line = "\n".repeat(blank_lines) + cells.join(",") + "\n"
    lines.push(if is_crlf { line.replace("\n", "\r\n") } else { line })
  }

  sound = (if has_bom { "\u{feff}" } else { "" }) + lines[..4].join("")
  with_plans(() => {
    write_file("bad.csv", sound + lines[4])
    problem = `a quantity is a whole number from 0 up, or "removed"`
    expect_error("load late bad.csv", 1, "{problem}, on line {sound.count("\n") + blank_lines + 1}")

    expect run_command("load late -", input: sound) == CommandResult {}
    expect single_spaced(output("diff late")) == """
      item inherited here
      bolts, "M12" , x none 5 x 2.000 kg
      diesel 900 x 180.000 kg 960 x 180.000 kg
      lime 40 x 1000.000 kg none

      """
  })
}

test "one bad row refuses the whole sheet" with scenarios {
  with_plans(() => {
    was = output("diff late")
    for (row, message) in [
      ("lime,2,", "lime is listed twice"),
      ("salt,2,", "salt is new to late, so it needs a unit weight"),
      ("salt,,1", `a quantity is a whole number from 0 up, or "removed"`),
      ("salt,-2,1", `a quantity is a whole number from 0 up, or "removed"`),
      ("salt,2,-1", "unit_kg: can't be negative"),
      ("salt,2", "a row has a different number of cells than the header"),
    ] {
      expect run_command("load late -", input: "item,quantity,unit_kg\nlime,1,\n{row}\n")
        == CommandResult { exit_code: 1, stderr: "sealift: {message}, on line 3\n" }
    }

    expect_error("load late -", 1, "the sheet needs a header with item, quantity and unit_kg")
    write_file("bad.csv", "\"item,quantity,unit_kg\n")
    expect_error("load late bad.csv", 1, "a quote isn't closed, on line 1")
    write_file("bad.csv", concat(["item,quantity,unit_kg\nkj", [u8(0xf8)], "tt,1,1\n"]))
    expect_error("load late bad.csv", 1, "the sheet isn't UTF-8")
    expect_error("load late nil.csv", 1, "nil.csv: no such file or folder")
    expect output("diff late") == was
  })
}

test "a misspelt removal refuses the whole sheet" with scenarios {
  with_plans(() => {
    was = saved_files("plans")
    expect run_command("load late -", input: "item,quantity,unit_kg\ndiesel,1,\nlmie,removed,\n")
      == CommandResult {
        exit_code: 1,
        stderr: "sealift: there's no lmie to remove in late or its parent, on line 3\n",
      }

    expect saved_files("plans") == was
  })
}

test "a sheet may remove an item just when the scenario or its parent ships it" with scenarios {
  with_plans(() => {
    (scenario, item, exit_codes) = each(
      ("late", "lime", [0, 0]),   // inherited
      ("lean", "lime", [0, 0]),   // removed already
      ("lean", "tyres", [0, 1]),  // only its own
      ("base", "lime", [0, 1]),
      ("leaner", "lime", [1, 1]),  // only further down
      ("late", "tyres", [1, 1]),   // only in a sibling
    )
    write_file("out.csv", "item,quantity,unit_kg\n{item},removed,\n")
    for exit_code in exit_codes {
      expect run_command("load {scenario} out.csv").exit_code == exit_code
      expect not output("show {scenario}").contains(item)
    }
  })
}

test "a sheet that can't be read is reported before a missing store, and a bad row after it"
    with scenarios {
  with_empty_machine(() => {
    expect_error("load base nil.csv", 1, "nil.csv: no such file or folder")
    write_file("bad.csv", [0xf8])
    expect_error("load base bad.csv", 1, "the sheet isn't UTF-8")

    no_store = "sealift: there's no store here: make one with `init`, or name one with --store\n"
    for sheet in [one_row, "item,quantity,unit_kg\nsalt,many,25\n"] {
      expect run_command("load base -", input: sheet)
        == CommandResult { exit_code: 3, stderr: no_store }
    }
  })
}

test "a bad cell's message names its column, and the leftmost one wins" with scenarios {
  with_plans(() => {
    bad_item = "item: can't be empty, begin or end with a space, or have control characters"
    bad_weight = "unit_kg: must be a number with at most 3 decimal places"
    for (sheet, message) in [
      ("item,quantity,unit_kg\n,many,heavy", bad_item),
      ("quantity,unit_kg,item\nmany,heavy,", bad_weight),
      ("item,quantity,unit_kg\nsalt,1,0.0001", bad_weight),
      ("item,quantity,unit_kg\nsalt,1,1.5E+3", bad_weight),
      (
        "item,quantity,unit_kg\nsalt,1,1,\"",
        "a row has a different number of cells than the header",
      ),
    ] {
      write_file("bad.csv", sheet)
      expect_error("load late bad.csv", 1, "{message}, on line 2")
    }
  })
}

test "a column's name may end in a line break, and a weight have a negative exponent"
    with scenarios {
  with_plans(() => {
    write_file("late.csv", "\"item\n\",quantity,unit_kg\n\tsalt\t,5,25e-2\n")
    expect output("load late late.csv") == ""
    expect single_spaced(output("diff late")).contains("\nsalt none 5 x 0.250 kg\n")
  })
}
