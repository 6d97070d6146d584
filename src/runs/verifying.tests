// What `verify` finds in a copy.
import file_details
import io
import server/scenarios { CommandResult, main_host, remove_file, run_command, write_file }
import /src/manifest { Manifest }
import /src/prefix
import ./machine { extend_copy, on_machine }
import ./mending { Harm, with_two_cuts }
import ./source_tree { deny_access }

test "verify passes a whole copy, and names what's wrong with a changed one" with scenarios {
  (name, contents, faults) = each(
    (
      "logs/a",
      "1\nX\n",
      "a has changed since it was copied\nlogcut: b depends on a missing record, at record 1",
    ),
    ("logs/a", "1\n2\n3\n", "a has changed since it was copied"),
    ("logs/b", "removed", "b is missing"),
    ("logs/c", "1\n", "c isn't part of the copy"),
  )
  on_machine([("live/a", "1\n2\n"), ("live/b", "1 ack=a:2\n")], () => {
    expect extend_copy().exit_code == 0
    expect run_command("verify copy")
      == CommandResult { stdout: "the copy is whole and consistent: 3 records in 2 logs\n" }

    path = "copy/.logcut-a/{name}"
    if contents == "removed" { remove_file(path) } else { write_file(path, contents) }
    expect run_command("verify copy")
      == CommandResult { exit_code: 1, stderr: "logcut: {faults}\n" }
    expect extend_copy().exit_code == 0 and run_command("verify copy").exit_code == 0
  })
}

test "verify names the log, whatever has befallen it" with scenarios {
  with_two_cuts(() => {
    each(Harm.all).befall("b")
    result = run_command("verify copy")
    expect result.exit_code == 1 and result.stdout == "" and result.stderr.contains("logcut: n/a ")
  })
}

test "verify names damage in the tree that's out of sight" with scenarios {
  (harm, fault) = each(
    (Harm.older_record_changed, "has changed in the tree that's out of sight"),
    (Harm.unreadable, "can't be read in the tree that's out of sight: access is denied"),
  )
  with_two_cuts(() => {
    harm.befall("a")
    expect run_command("verify copy")
      == CommandResult { exit_code: 1, stderr: "logcut: n/a {fault}\n" }
  })
}

test "verify doesn't pass a copy that it can't read in full, or that has a link" with scenarios {
  (name, faults) = each(
    ("a", "a can't be read: access is denied"),
    ("link", "link isn't a regular file"),
    ("hidden", "hidden can't be read: access is denied"),
  )
  on_machine([("live/a", "1\n")], () => {
    expect extend_copy().exit_code == 0
    main_host().run_function(() => {
      logs = io.Folder.open_to_edit("copy/.logcut-a/logs")
      if name == "hidden" { logs.make_folders(name) }
      if name == "link" {
        file_details.make_symlink_below(logs, name, "a")
      } else {
        deny_access("copy/.logcut-a/logs", name)
      }
    })

    expect run_command("verify copy")
      == CommandResult { exit_code: 1, stderr: "logcut: {faults}\n" }
  })
}

test "verify doesn't take a folder for the log that had its name" with scenarios {
  on_machine([("live/a", "1\n")], () => {
    expect extend_copy().exit_code == 0
    remove_file("copy/.logcut-a/logs/a")
    main_host().run_function(() => io.make_folders("copy/.logcut-a/logs/a"))
    expect run_command("verify copy")
      == CommandResult { exit_code: 1, stderr: "logcut: a is missing\n" }
  })
}

test "verify doesn't pass a torn record, even if the manifest agrees with it" with scenarios {
  on_machine([("live/a", "1\n")], () => {
    expect extend_copy().exit_code == 0
    write_file("copy/.logcut-a/logs/a", "1\n2 to")
    main_host().run_function(() => {
      torn = prefix.Prefix {}.read_on(io.open("copy/current/logs/a"), 6, _ => {})
      forged = Manifest { logs: Map.of_pairs([("a", manifest.Entry { copied: torn })]) }
      io.save("copy/.logcut-a/manifest", forged.encode())
    })

    expect run_command("verify copy")
      == CommandResult { exit_code: 1, stderr: "logcut: a doesn't end at a whole record\n" }
  })
}

test "verify doesn't take an empty folder for a copy" with scenarios {
  on_machine(() => {
    main_host().run_function(() => io.make_folders("copy"))
    expect run_command("verify copy") == CommandResult {
      exit_code: 2,
      stderr: "logcut: the destination isn't a copy that logcut made\n",
    }
  })
}
