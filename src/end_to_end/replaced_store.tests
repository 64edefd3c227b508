// A command keeps to one store, even if its path comes to name another.
import file_details
import io
import sim
import server/scenarios { read_file, run_command, set_disk_fault, start_command, wait, write_file }
import /src/main {
  carried, make_plans, one_row, output, saved_files, with_empty_machine, with_plans, write_layer,
}

// Makes the store y27, which has the names that the plans have, but other figures.
fn make_next_year() {
  for command in ["init", "set base tyres 8 --kg 2400", "branch late", "branch lean"] {
    expect output("--store y27 {command}") == ""
  }
}

test "an adoption leaves alone the store that its link is pointed at meanwhile" with scenarios {
  with_empty_machine(() => {
    make_plans("y26")
    make_next_year()
    file_details.make_symlink("y26", "plans")
    (lean, was) = (output("show lean"), output("--store y27 list"))

    set_disk_fault(:slow(1s))
    adoption = start_command("adopt lean")
    wait(4500ms)
    expect read_file("y26/pending.json") is not none
    io.remove("plans", durable: false)
    file_details.make_symlink("y27", "plans")

    expect adoption.wait_for_exit(5m) == 0
    expect output("--store y27 list") == was and output("--store y26 show base") == lean
  })
}

// Writes a small store, whose files all differ from those of another year.
fn write_store(folder: Str, year: Int, has_job: Bool) {
  write_layer("base", none, [("lime", carried(year, "1"))], folder)
  write_layer("late", "base", [("{year}", carried(1, "1"))], folder)
  write_layer("lean", "base", [("lime", carried(1, "{year}"))], folder)
  if has_job { write_file("{folder}/pending.json", `{"adopt":"late"}`) }
}

test "whenever its store is replaced, a command reads and changes just one of the two"
    with scenarios {
  set_time_limit(120s)
  with_empty_machine(() => {
    (command, has_job, is_linked) = each(
      ("list", true, true),
      ("set lean lime 2", true, false),
      ("copy lean next", false, true),
      ("adopt lean", false, true),
      ("delete lean", false, false),
    )
    write_store(if is_linked { "y26" } else { "plans" }, 26, has_job)
    if is_linked { file_details.make_symlink("y26", "plans") }
    write_store("y27", 27, has_job: false)
    write_store("twin26", 26, has_job)
    write_store("twin27", 27, has_job: false)
    (was26, was27) = (saved_files("twin26"), saved_files("twin27"))

    last_operation = 150
    operation = each(1..=last_operation)
    (ran, replaced) = sim.pause_at_file_operation(
      operation,
      1m,
      () => run_command(command),
      _ => {
        if is_linked {
          io.remove("plans")
          file_details.make_symlink("y27", "plans")
        } else {
          io.rename("plans", "y26")
          io.rename("y27", "plans")
        }

        true
      },
    )

    if replaced is none { return }
    expect operation < last_operation  // So no operation is left out.
    outcome = (ran, saved_files("y26"), saved_files(if is_linked { "y27" } else { "plans" }))
    in26 = (run_command("--store twin26 {command}"), saved_files("twin26"), was27)
    in27 = (run_command("--store twin27 {command}"), was26, saved_files("twin27"))
    expect outcome == in26 or outcome == in27
  })
}

test "a command that waits for a lock or a sheet keeps to the store that it began on"
    with scenarios {
  with_plans(() => {
    make_next_year()
    was = saved_files("y27")
    lock = io.lock(each("plans/", "plans/scenarios/"))
    loader = start_command("load late -")
    editor = start_command("set late rope 4 --kg 12.5")
    wait(1s)
    io.rename("plans", "y26")
    io.rename("y27", "plans")
    _ = take lock
    loader.type_text(one_row)
    loader.close_input()

    expect loader.wait_for_exit(1m) == 0 and editor.wait_for_exit(1m) == 0
    expect saved_files("plans") == was
    expect ["rope", "salt"].all(item => output("--store y26 diff late").contains(item))
  })
}
