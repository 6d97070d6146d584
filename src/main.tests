// These tests run the real main on a simulated machine.
import server/scenarios { CommandResult, main_host, read_file, run_command, write_file }

fn with_logs(files: [(Str, [u8])], scene: fn()) {
  scenarios.run(main, autostart: false, files: files, scene)
}

// `read_file` follows no link, so this reads the copy as another program would.
fn copied(name: Str) -> Text? {
  main_host().run_function(() => {
    top: Path = "copy/current/logs"
    path = top.inside(name) else panic("a log's name stays below the top")
    some(io.read_text(path)) catch io.Error { reason: :missing, .. } { none }
  })
}

test "a reply is copied only once its request has been" with scenarios {
  with_logs([("live/n/a", "1 open\n2 clo"), ("live/b", "7 ack=n/a:1\n8 ack=n/a:2\n")], () => {
    expect run_command("extend live copy").stdout.starts_with("copied 2 records (19 bytes)\n")
    expect copied("n/a") == "1 open\n" and copied("b") == "7 ack=n/a:1\n"

    write_file("live/n/a", "1 open\n2 close\n3\n")
    expect run_command("extend live copy") == CommandResult {
      stdout: "copied 3 records (22 bytes)\n  b: 1 record, through 8\n  n/a: 2 records, through 3\n",
    }

    expect copied("n/a") == read_file("live/n/a") and copied("b") == read_file("live/b")
    expect run_command("extend live copy")
      == CommandResult { stdout: "copied 0 records (0 bytes)\n" }
  })
}

test "folders that can't be used are refused" with scenarios {
  (arguments, message) = each(
    ("nowhere copy", "nowhere: no such file or folder"),
    ("live live", "the source and the copy can't be inside each other"),
    ("live live/copy", "the source and the copy can't be inside each other"),
    ("live .", "the source and the copy can't be inside each other"),
    ("live other", "other isn't a copy that logcut made"),
  )
  with_logs([("live/a", "1\n"), ("other/notes", "")], () => {
    expect run_command("extend {arguments}")
      == CommandResult { exit_code: 2, stderr: "logcut: {message}\n" }
  })
}
