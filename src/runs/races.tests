// Runs whose logs change as they go, or that meet other runs.
import io
import server/scenarios { check_concurrent, main_host, run_command, write_file }
import ./faults { copy_rounds, grow_to, log_after, shows }
import ./machine { at_each_file_operation, copied, extend_copy, extend_from, on_machine }
import ./source_tree { append, records, shift_files, whole_records }

test "at every instant of a run, the copy is a whole cut, even as the logs grow" with scenarios {
  set_time_limit(300s)
  on_machine(() => {
    copy_rounds(2)
    grow_to(3)

    (result, was_whole) = at_each_file_operation("extend live copy", 200, pause: 1m, () => {
      grow_to(4)
      shows(2) or shows(3) or shows(4)
    })

    expect was_whole != false
    expect result.exit_code == 0 and (shows(3) or shows(4))
  })
}

// The new records span several reads, so a run may see some padding and then what came after it.
test "a log that gains records in place at any instant of a run raises no alarm" with scenarios {
  set_time_limit(300s)
  (options, written) = (each("", "--rotated"), each(0, 6))
  all = "1 x\n2 {"x".repeat(300_000)}\n3 x\n"
  on_machine([("live/b", "1\n")], () => {
    write_file("live/a", concat([all[..written], List.filled(all.size + 9 - written, u8(0))]))

    (result, filled) = at_each_file_operation("extend {options} live copy", 200, () => {
      main_host().run_function(() => io.open_to_write("live/a").write_at(0, all))
    })

    expect result.exit_code == 0 and result.stderr == "" and copied("b") == "1\n"
    expect copied("a") == all or copied("a") == whole_records(all[..written]).join("")
    expect extend_copy().exit_code == 0 and (filled is none or copied("a") == all)
  })
}

test "a log that's cut back at any instant of a run leaves a whole cut" with scenarios {
  set_time_limit(300s)
  on_machine(() => {
    copy_rounds(2)
    grow_to(3)

    (result, _) = at_each_file_operation("extend live copy", 200, () => {
      write_file("live/a", log_after(2, "n/b"))
    })

    expect shows(2) or (result.exit_code == 0 and shows(3))
    expect run_command("verify copy").exit_code == 0
  })
}

// What may happen to a log as a run reads it. Each but the first adds the records 5 and 6.
type Turn = oldest_renamed | rotated | rotated_twice | dated | writer_moves_on

fn Turn.happen(self) {
  match self {
    :oldest_renamed => shift_files(from: 2)
    :rotated | :rotated_twice => for number in 5..=6 {
      if number == 5 or self is :rotated_twice { shift_files(from: 0) }
      append("a", records(number, number))
    }
    :dated => {
      append("a", "5\n")
      main_host().run_function(() => io.rename("live/a", "live/a-2027-01-09"))
      append("a", "6\n")
    }
    :writer_moves_on => {
      append("a-1", "5\n")
      append("a-2", "6\n")
    }
  }
}

test "a log that rotates at any instant of a run loses no record, even with --allow-gaps"
    with scenarios {
  set_time_limit(300s)
  (turn, has_copy) = (each(Turn.all), each(false, true))
  on_machine(() => {
    if has_copy {
      expect extend_from("--rotated", [("a", "1\n")]).exit_code == 0
    }

    for (name, text) in [("a.2", "1\n2\n"), ("a.1", "3\n"), ("a", "4\n")] {
      write_file("live/{name}", text)
    }

    if turn is :writer_moves_on {
      for (name, text) in [("a-1", "4\n"), ("a-2", ""), ("a", "")] {
        write_file("live/{name}", text)
      }
    }

    command = "extend --rotated --allow-gaps --quick live copy"
    (result, turned) = at_each_file_operation(command, 240, () => turn.happen())

    all = records(1, if turned is none or turn is :oldest_renamed { 4 } else { 6 })
    shown = copied("a") else ""
    expect all.starts_with(shown) and (result.exit_code != 0 or shown.starts_with(records(1, 4)))
    expect not result.stderr.contains("no longer begins")
    expect run_command(command).exit_code == 0 and copied("a") == all
  })
}

test "no record is lost if a part is rotated to or from an excluded name during a run"
    with scenarios {
  set_time_limit(300s)
  (turn, part) = (each(Turn.oldest_renamed, :rotated), each("a.2", "a.3"))
  on_machine(() => {
    for (name, text) in [("a.2", "1\n2\n"), ("a.1", "3\n"), ("a", "4\n")] {
      write_file("live/{name}", text)
    }

    command = "extend --rotated --allow-gaps --exclude {part} live copy"
    _ = at_each_file_operation(command, 240, () => turn.happen())
    expect records(1, 6).starts_with(copied("a") else "")
  })
}

test "two commands at once act as if one ran after the other" with scenarios {
  set_time_limit(300s)
  (first, second) = each(
    ("extend live copy", "extend live copy"),
    ("extend live copy", "verify copy"),
    ("verify copy", "extend live copy"),
    ("extend --dry-run live copy", "extend live copy"),
  )
  on_machine(() => {
    copy_rounds(2)
    grow_to(3)
    check_concurrent(first, second, reads: ["verify copy"])
  })
}

// It takes two runs to disturb a reader, since only the second extends the tree that it began with.
test "a reader sees one whole cut, however many runs come while it reads" with scenarios {
  set_time_limit(300s)
  reader = each("verify copy", "extend --dry-run live copy")
  on_machine(() => {
    copy_rounds(2)
    grow_to(3)
    before = run_command(reader)

    // The pause is long enough for both runs.
    (result, _) = at_each_file_operation(reader, 80, () => {
      for _ in 0..2 { expect extend_copy().exit_code == 0 }
    })

    expect result.exit_code == 0 and (result == before or result == run_command(reader))
  })
}
