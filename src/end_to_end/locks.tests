// Commands that run at the same time.
import server/scenarios { HostProcess, check_concurrent, set_disk_fault, start_command, wait }
import /src/main { make_late_behind, output, reads, with_empty_machine, with_plans }

// Otherwise the slower one could empty a base that someone had begun to fill.
test "of two inits at once, only one makes the store" with scenarios {
  with_empty_machine(() => check_concurrent("init", "init", reads: ["list"]))
}

test "a sheet that's slow to arrive holds nobody up, and loses no edit" with scenarios {
  with_plans(() => {
    loader = start_command("load late -")
    loader.type_text("item,quantity,unit_kg\n")
    wait(1s)
    expect start_command("set late salt 5 --kg 25").wait_for_exit(1m) == 0

    loader.type_text("salt,6,\n")
    loader.close_input()
    expect loader.wait_for_exit(1m) == 0
    expect output("diff late").contains(" 6 x 25.000 kg\n")
  })
}

test "two edits at once are both kept" with scenarios {
  with_plans(() => check_concurrent("set lean diesel 600", "remove lean tyres", reads: reads))
}

test "a stream of readers can't keep a writer out" with scenarios {
  with_plans(() => {
    // A reader syncs twice while it holds the store, so with these each overlaps the next few.
    set_disk_fault(:slow(1s))
    var readers: List<HostProcess> = [start_command("show base")]
    wait(500ms)
    writer = start_command(each("set base diesel 700", "adopt lean"))
    for _ in 0..6 {
      wait(500ms)
      readers.push(start_command("show base"))
    }

    // Every reader that came after the writer waited for it, and so saw its change.
    for process in readers + [writer] { expect process.wait_for_exit(5m) == 0 }
    expect readers.map(reader => reader.stdout().contains(" 700 "))
      == [false, true, true, true, true, true, true]
  })
}

test "readers don't wait for each other" with scenarios {
  with_plans(() => {
    set_disk_fault(:slow(1s))
    readers = reads.map(read => start_command(read))
    wait(3s)
    expect readers.all(reader => reader.exit_code() == 0)
  })
}

table Concurrent | arguments: Str {
  adopt_lean     | "adopt lean"
  adopt_late     | "adopt late"
  overwrite      | "adopt late --overwrite"
  delete         | "delete lean"
  set            | "set base lime 41"
  branch         | "branch next --from lean"
  list           | "list"
}

test "two commands at once act as if one ran after the other" (
  first: Concurrent,
  second: Concurrent,
) with scenarios {
  with_plans(() => check_concurrent(first.arguments, second.arguments, reads: reads))
}

test "an update and another command at once act as if one ran after the other" with scenarios {
  with_plans(() => {
    make_late_behind()
    other =
      each("update late --keep parent", "adopt late", "adopt later", "set late lime 40", "list")
    check_concurrent("update late --keep own", other, reads: ["list", "diff late", "diff later"])
  })
}

test "a copy and another command at once act as if one ran after the other" with scenarios {
  with_plans(() => {
    other =
      each("copy late next", "branch next", "set lean diesel 1", "adopt late", "delete leaner")
    check_concurrent("copy leaner next", other, reads: ["list", "diff next"])
  })
}
